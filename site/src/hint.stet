// Hints, which take the player through the setter's own reasoning one step at a time.
import ./attempt { Attempt, Cross }
import ./deduction { leads_on }
import ./remark { Beat, Remark }
import ./stick { Move }

// A hint is about the first beat that isn't yet pinned rightly.
pub data Hint { index: Size, advice: Advice }

pub type Advice =
  // The move that's pinned here is wrong.
  | wrong_turn(Beat)
  // The right move has been crossed out.
  | too_hasty(Beat)
  // These moves would make a remark about this beat false.
  | against(Remark, List<Beat>)
  // This move fits, but nothing after it fits the remarks about a later beat.
  | dead_end(Beat, stuck_at: Int)
  | only_move(Beat)

// Returns none once the puzzle is solved.
pub fn next_for(work: Attempt) -> Hint? {
  claim never panics except ["deep recursion"]
  claim (result is none) == (work.pinned(:forward) == work.puzzle.flight)
  claim if result is some(hint) { is_sound(hint, work) }
  claim if result is some(hint) { gives_a_true_reason(hint, work) }

  index = count_right(work)
  right = try work.puzzle.flight.get(index)
  if work.pinned(:forward).get(index) is some(wrong) {
    return Hint { index, advice: :wrong_turn(wrong) }
  }

  if work.is_crossed(:forward, index, right.move) {
    return Hint { index, advice: :too_hasty(right) }
  }

  rivals = work.options(:forward, index)
    .filter(beat => beat != right and not work.is_crossed(:forward, index, beat.move))
  for said in work.puzzle.clues.commentary[index] {
    refuted = rivals.filter(beat => not said.is_true_of(beat, work.puzzle.clues.land))
    if not refuted.is_empty() { return Hint { index, advice: :against(said, refuted) } }
  }

  rival = rivals.first() else return Hint { index, advice: :only_move(right) }
  Hint { index, advice: :dead_end(rival, stuck_at(work, index, rival)) }
}

// A hint never recommends a wrong move or warns against the right one.
spec fn is_sound(hint: Hint, work: Attempt) -> Bool {
  right = work.puzzle.flight.get(hint.index) else return false
  hint.index <= work.pinned(:forward).size
    and (every i in 0..hint.index { work.pinned(:forward)[i] == work.puzzle.flight[i] })
    and (hint.advice is :wrong_turn(_) or hint.index == work.pinned(:forward).size)
    and match hint.advice {
      :wrong_turn(beat) => work.pinned(:forward).get(hint.index) == beat and beat.move != right.move
      :too_hasty(beat) | :only_move(beat) => beat == right
      :against(_, beats) => every beat in beats { beat.move != right.move }
      :dead_end(beat, _) => beat.move != right.move
    }
}

// What the turtle says as he gives a hint is so.
spec fn gives_a_true_reason(hint: Hint, work: Attempt) -> Bool {
  (clues, index) = (work.puzzle.clues, hint.index)
  from = work.stick_at(:forward, index)
  match hint.advice {
    :wrong_turn(_) => true
    :too_hasty(beat) => work.is_crossed(:forward, index, beat.move)
    :against(said, beats) => clues.commentary[index].has(said)
      and not beats.is_empty()
      and every beat in beats {
        from.after(beat.move) == beat.stick and not said.is_true_of(beat, clues.land)
      }
    :dead_end(beat, stuck_at) => clues.try_move(index, from, beat.move) == beat
      and runs_out_at(work, index, beat.move, stuck_at)
    :only_move(beat) => every other: Beat {
      if from.after(other.move) == other.stick {
        work.is_crossed(:forward, index, other.move) == (other != beat)
      }
    }
  }
}

// Some way on from this move fits every beat before the one at `last`, and none fits that too.
spec fn runs_out_at(work: Attempt, index: Size, move: Move, last: Int) -> Bool {
  (clues, from) = (work.puzzle.clues, work.stick_at(:forward, index))
  index < last <= index + work.puzzle.lookahead
    and last < clues.length()
    and (any way: List<Beat> { leads_on(clues, index, from, move, last - index - 1, way) })
    and not any way: List<Beat> { leads_on(clues, index, from, move, last - index, way) }
}

// How many beats are pinned rightly, counting from the take-off.
fn count_right(work: Attempt) -> Size {
  claim result <= work.pinned(:forward).size
    and every i in 0..result { work.pinned(:forward)[i] == work.puzzle.flight[i] }
  claim if result < work.pinned(:forward).size {
    work.pinned(:forward)[result] != work.puzzle.flight[result]
  }

  for index, beat in work.pinned(:forward) {
    if beat != work.puzzle.flight[index] { return index }
  }

  work.pinned(:forward).size
}

// The index of the first beat that no flight through this wrong move can fit.
fn stuck_at(work: Attempt, index: Size, wrong: Beat) -> Int {
  proved require index <= work.pinned(:forward).size and index < work.puzzle.clues.length()
  proved require work.puzzle.clues.try_move(index, work.stick_at(:forward, index), wrong.move)
    == wrong
  proved require not deduction.survives(
    work.puzzle.clues,
    index,
    work.stick_at(:forward, index),
    wrong.move,
    work.puzzle.lookahead,
  )
  claim runs_out_at(work, index, wrong.move, result)

  for ahead in 0..=work.puzzle.lookahead {
    invariant ahead == 0
      or deduction.survives(
        work.puzzle.clues,
        index,
        work.stick_at(:forward, index),
        wrong.move,
        ahead - 1,
      )

    if not deduction.survives(
      work.puzzle.clues,
      index,
      work.stick_at(:forward, index),
      wrong.move,
      ahead,
    ) {
      return index + ahead
    }
  }

  panic("every wrong move can be ruled out within the puzzle's lookahead")
}

// The one move that the hint singles out as wrong, if it does.
pub fn Hint.warns_against(self) -> Beat? {
  if @advice is :wrong_turn(beat) | :dead_end(beat, _) { beat } else { none }
}

// Whether the turtle speaks of crossing this move out, or of putting it back.
spec fn Hint.marks(self, move: Move) -> Bool {
  match @advice {
    :wrong_turn(beat) | :dead_end(beat, _) | :too_hasty(beat) => beat.move == move
    :against(_, beats) => any beat in beats { beat.move == move }
    :only_move(_) => false
  }
}

// Does what the hint says.
pub fn Hint.apply(self, edit work: Attempt) {
  proved require is_sound(self, work)

  // It never takes back a pin that was right, and whatever it pins is right.
  claim work.puzzle == old work.puzzle and work.grumbles == old work.grumbles
  claim every i in 0..work.pinned(:forward).size {
    work.pinned(:forward)[i] == work.puzzle.flight[i]
  }

  claim work.pinned(:forward).size == @index + if @advice is :only_move(_) { 1 } else { 0 }

  // It never crosses out the right move.
  claim if work.is_crossed(:forward, @index, work.puzzle.flight[@index].move) {
    @advice is not :too_hasty(_)
      and old work.is_crossed(:forward, @index, work.puzzle.flight[@index].move)
  }

  // It crosses out or puts back the moves that it names, and leaves every other cross alone.
  spec from = old work.stick_at(:forward, @index)
  claim every cross: Cross {
    work.crosses.has(cross)
      == if cross
            == Cross { index: @index, saffron: from.saffron, indigo: from.indigo, move: cross.move }
          and @marks(cross.move) {
            @advice is not :too_hasty(_)
          } else {
            (old work.crosses).has(cross)
          }
  }

  work.count_hint()
  match @advice {
    :wrong_turn(beat) | :dead_end(beat, _) => {
      work.unpin_from(:forward, @index)
      work.set_crossed(:forward, @index, beat.move, true)
    }
    :too_hasty(beat) => work.set_crossed(:forward, @index, beat.move, false)
    :against(_, beats) => for beat in beats { work.set_crossed(:forward, @index, beat.move, true) }
    :only_move(beat) => _ = work.pin(:forward, @index, beat.move)
  }
}
