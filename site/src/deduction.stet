// The reasoning that a puzzle may ask of a person. They work forward from the take-off, and rule a
// move out if it goes against a remark, or if every way on from it does within a few beats.
import ./clues { Clues, stick_before }
import ./remark { Beat }
import ./stick { Move, Stick, all_moves }

// Whether the move fits the remarks about its own beat, and leaves a way to fit those about the
// next `lookahead` beats.
pub fn survives(clues: Clues, index: Size, from: Stick, move: Move, lookahead: Size) -> Bool {
  require index < clues.length()
  decreases lookahead
  claim if result { clues.try_move(index, from, move) is not none }

  // This reasoning never rules out a move that's part of a solution.
  claim every solution: List<Beat> {
    if clues.are_solved_by(solution)
        and stick_before(clues.take_off, solution, index) == from
        and solution[index].move == move {
      result
    }
  }

  beat = clues.try_move(index, from, move) else return false
  if lookahead == 0 or index + 1 == clues.length() { return true }
  for next in all_moves {
    if survives(clues, index + 1, beat.stick, next, lookahead - 1) { return true }
  }

  false
}

// Whether, at each beat of this flight, every other move can be ruled out.
pub fn is_deducible(clues: Clues, flight: [Beat], lookahead: Size) -> Bool {
  require flight.size == clues.length()
  claim result == every i in 0..flight.size {
    every move: Move {
      move == flight[i].move
        or not survives(clues, i, stick_before(clues.take_off, flight, i), move, lookahead)
    }
  }

  for i, beat in flight {
    from = stick_before(clues.take_off, flight, i)
    if all_moves.any(move => move != beat.move and survives(clues, i, from, move, lookahead)) {
      return false
    }
  }

  true
}

// The most work that any one beat asks for. It's the number of wrong moves that seem to fit, at
// that beat or on the way on from it, since a person has to follow each of them to rule it out.
pub fn most_false_leads(clues: Clues, flight: [Beat], lookahead: Size) -> Int {
  var most = 0
  for i, beat in flight {
    from = stick_before(clues.take_off, flight, i)
    wrong = all_moves.filter(move => move != beat.move)
    most = max(most, wrong.sum(move => count_leads(clues, i, from, move, lookahead)))
  }

  most
}

fn count_leads(clues: Clues, index: Size, from: Stick, move: Move, lookahead: Size) -> Int {
  beat = clues.try_move(index, from, move) else return 0
  if lookahead == 0 or index + 1 == clues.length() { return 1 }
  1 + all_moves.sum(next => count_leads(clues, index + 1, beat.stick, next, lookahead - 1))
}

pub proof fn what_is_deducible_is_the_only_solution(
  clues: Clues,
  flight: List<Beat>,
  other: List<Beat>,
  lookahead: Size,
) {
  require clues.are_solved_by(flight) and clues.are_solved_by(other)
  require is_deducible(clues, flight, lookahead)
  claim other == flight

  agree_up_to(clues, flight, other, lookahead, flight.size)
}

// Two solutions that agree so far start the next beat from one place, where just one move survives.
proof fn agree_up_to(
  clues: Clues,
  flight: List<Beat>,
  other: List<Beat>,
  lookahead: Size,
  count: Size,
) {
  require clues.are_solved_by(flight) and clues.are_solved_by(other)
  require is_deducible(clues, flight, lookahead) and count <= flight.size
  claim every i in 0..count { other[i] == flight[i] }

  if count > 0 {
    spec last = count - 1
    agree_up_to(clues, flight, other, lookahead, last)
  }
}
