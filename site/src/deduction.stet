// The reasoning that a puzzle may ask of a person. They work one way from a known start, and rule a
// move out if it goes against a remark, or if every way on from it does within a few beats.
import ./clues { Clues, stick_before }
import ./remark { Beat }
import ./stick { Move, Stick, all_moves }

// Whether the move fits the remarks about its own beat, and leaves a way to fit those about the
// next `lookahead` beats.
pub fn survives(clues: Clues, index: Size, from: Stick, move: Move, lookahead: Size) -> Bool {
  require index < clues.length()
  decreases lookahead
  claim if result { clues.try_move(index, from, move) is not none }
  claim if lookahead == 0 { result == (clues.try_move(index, from, move) is not none) }

  // It looks just as far as it's told to, and misses no way on.
  claim result == any beats: List<Beat> { leads_on(clues, index, from, move, lookahead, beats) }

  beat = clues.try_move(index, from, move) else return false
  if lookahead == 0 or index + 1 == clues.length() {
    prove leads_on(clues, index, from, move, lookahead, [beat])
    return true
  }

  for next in all_moves {
    if survives(clues, index + 1, beat.stick, next, lookahead - 1) {
      prove every rest: List<Beat> {
        if leads_on(clues, index + 1, beat.stick, next, lookahead - 1, rest) {
          leads_on(clues, index, from, move, lookahead, [beat] + rest)
        }
      }

      return true
    }
  }

  prove every beats: List<Beat> {
    if leads_on(clues, index, from, move, lookahead, beats) {
      leads_on(clues, index + 1, beat.stick, beats[1].move, lookahead - 1, beats[1..])
    }
  }

  false
}

// The beats begin with this move, and fit the remarks for `lookahead` beats more, or to the last
// beat if that comes sooner.
pub spec fn leads_on(
  clues: Clues,
  index: Int,
  from: Stick,
  move: Move,
  lookahead: Int,
  beats: [Beat],
) -> Bool {
  beats.size == min(lookahead + 1, clues.length() - index)
    and beats.size > 0
    and beats[0].move == move
    and clues.allow_from(index, from, beats)
}

// Whether, at each beat of this flight, every other move can be ruled out.
pub fn is_deducible(clues: Clues, flight: [Beat], lookahead: Size) -> Bool {
  require flight.size == clues.length()
  claim result == every i in 0..flight.size {
    every move: Move {
      move == flight[i].move
        or not survives(clues, i, stick_before(clues.start, flight, i), move, lookahead)
    }
  }

  for i, beat in flight {
    from = stick_before(clues.start, flight, i)
    if all_moves.any(move => move != beat.move and survives(clues, i, from, move, lookahead)) {
      return false
    }
  }

  true
}

// The leads multiply with each beat of lookahead, and up to this many their count can't overflow.
pub const longest_lookahead = 8

// The most work that any one beat asks for. It's the number of wrong moves that seem to fit, at
// that beat or on the way on from it, since a person has to follow each of them to rule it out.
pub fn most_false_leads(clues: Clues, flight: [Beat], lookahead: Size) -> Int {
  require flight.size == clues.length() and lookahead <= longest_lookahead
  claim never panics except ["deep recursion"]

  // There are none if the remarks about each beat rule out every wrong move there.
  claim if is_deducible(clues, flight, 0) { result == 0 }

  var most = 0
  for i, beat in flight {
    from = stick_before(clues.start, flight, i)
    wrong = all_moves.filter(move => move != beat.move)
    prove if is_deducible(clues, flight, 0) {
      every move in wrong { not survives(clues, i, from, move, 0) }
    }

    prove if is_deducible(clues, flight, 0) {
      every move in wrong { count_leads(clues, i, from, move, lookahead) == 0 }
    }

    // This keeps the sum from overflowing.
    prove every move in wrong {
      0 <= count_leads(clues, i, from, move, lookahead) <= 9.pow(8)
    }

    most = max(most, wrong.sum(move => count_leads(clues, i, from, move, lookahead)))
  }

  most
}

fn count_leads(clues: Clues, index: Size, from: Stick, move: Move, lookahead: Size) -> Int {
  require index < clues.length() and lookahead <= longest_lookahead
  decreases lookahead
  claim 0 <= result <= 9.pow(lookahead)
  claim (result == 0) == (clues.try_move(index, from, move) is none)
  claim never panics except ["deep recursion"]

  beat = clues.try_move(index, from, move) else return 0
  if lookahead == 0 or index + 1 == clues.length() { return 1 }
  1 + all_moves.sum(next => count_leads(clues, index + 1, beat.stick, next, lookahead - 1))
}

// Beats that leave a deducible flight stop fitting within the lookahead, and before the last beat.
pub proof fn a_wrong_move_runs_out(
  clues: Clues,
  flight: List<Beat>,
  lookahead: Size,
  beats: List<Beat>,
  wrong: Size,
) {
  require clues.are_solved_by(flight) and is_deducible(clues, flight, lookahead)
  require clues.allow(beats) and wrong < beats.size and beats[wrong] != flight[wrong]
  decreases wrong
  claim beats.size - wrong <= lookahead and beats.size < flight.size

  if wrong > 0 and beats[wrong - 1] != flight[wrong - 1] {
    a_wrong_move_runs_out(clues, flight, lookahead, beats, wrong - 1)
  } else {
    spec from = stick_before(clues.start, flight, wrong)
    spec end = min(wrong + lookahead + 1, flight.size)

    // The move was ruled out, and beats that went on to `end` would be a way on from it.
    prove not survives(clues, wrong, from, beats[wrong].move, lookahead)
    if end <= beats.size {
      prove leads_on(clues, wrong, from, beats[wrong].move, lookahead, beats[wrong..end])
    }
  }
}

pub proof fn what_is_deducible_is_the_only_solution(
  clues: Clues,
  flight: List<Beat>,
  other: List<Beat>,
  lookahead: Size,
) {
  require clues.are_solved_by(flight) and clues.are_solved_by(other)
  require is_deducible(clues, flight, lookahead)
  claim other == flight

  prove every i in 0..flight.size { other[i] == flight[i] } by {
    if other[i] != flight[i] { a_wrong_move_runs_out(clues, flight, lookahead, other, i) }
  }
}
