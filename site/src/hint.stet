// Hints, which take the player through the setter's own reasoning one step at a time. These
// come once the geese are in the right place.
import ./attempt { Attempt, Cross }
import ./clues { Clues }
import ./deduction { leads_on }
import ./remark { Beat, Remark }
import ./setter
import ./stick { Move, Stick, Way }

// A hint is about the first step that isn't yet pinned rightly, going one way from the clearing.
pub data Hint { way: Way, index: Size, advice: Advice }

pub type Advice =
  // The move that's pinned here is wrong.
  | wrong_turn(Beat)
  // The right move has been crossed out.
  | too_hasty(Beat)
  // These moves would make a remark about this beat false.
  | against(Remark, List<Beat>)
  // This move fits, but nothing after it fits the step with this index.
  | dead_end(Beat, stuck_index: Int)
  | only_move(Beat)

// `way` is how the player is working. Returns none once the puzzle is solved.
pub fn next_for(work: Attempt, way: Way) -> Hint? {
  require work.place == work.puzzle.place()
  claim never panics except ["deep recursion"]
  claim (result is none) == every end: Way { work.pinned(end) == work.puzzle.steps(end) }
  claim if result is some(hint) { is_sound(hint, work) }
  claim if result is some(hint) { gives_a_true_reason(hint, work) }

  // A wrong pin at either end comes first. Otherwise it keeps to the player's, until that's
  // finished.
  claim if result is some(hint) {
    if any end: Way { is_astray(work, end) } {
      hint.advice is :wrong_turn(_)
    } else {
      (hint.way == way) == (work.pinned(way) != work.puzzle.steps(way))
    }
  }

  other = way.opposite()
  is_elsewhere = not is_astray(work, way) and (is_astray(work, other) or work.is_finished(way))
  next_at(work, if is_elsewhere { other } else { way })
}

fn is_astray(work: Attempt, way: Way) -> Bool {
  claim result
    == any i in 0..work.pinned(way).size { work.pinned(way)[i] != work.puzzle.steps(way)[i] }

  count_right(work, way) < work.pinned(way).size
}

fn next_at(work: Attempt, way: Way) -> Hint? {
  proved require work.place == work.puzzle.place()
  claim never panics except ["deep recursion"]
  claim (result is none) == (work.pinned(way) == work.puzzle.steps(way))
  claim if result is some(hint) { hint.way == way and is_sound(hint, work) }
  claim if result is some(hint) { gives_a_true_reason(hint, work) }
  claim if is_astray(work, way) { result?.advice is some(:wrong_turn(_)) }

  proof setter.the_right_steps_can_be_deduced(work.puzzle, way)
  index = count_right(work, way)
  right = try work.puzzle.steps(way).get(index)
  if work.pinned(way).get(index) is some(wrong) {
    return Hint { way, index, advice: :wrong_turn(wrong) }
  }

  if work.is_move_crossed(way, index, right.move) {
    return Hint { way, index, advice: :too_hasty(right) }
  }

  rivals = work.options(way, index)
    .filter(beat => beat != right and not work.is_move_crossed(way, index, beat.move))
  for said in work.clues(way).commentary[index] {
    refuted = rivals.filter(beat => not said.is_true_of(beat, work.puzzle.clues.land))
    if not refuted.is_empty() { return Hint { way, index, advice: :against(said, refuted) } }
  }

  rival = rivals.first() else return Hint { way, index, advice: :only_move(right) }
  stuck_index = find_stuck_index(
    work.clues(way),
    index,
    work.stick_at(way, index),
    rival.move,
    work.puzzle.lookahead,
  )
  Hint { way, index, advice: :dead_end(rival, stuck_index) }
}

// A hint never recommends a wrong move or warns against the right one.
spec fn is_sound(hint: Hint, work: Attempt) -> Bool {
  (pinned, steps) = (work.pinned(hint.way), work.puzzle.steps(hint.way))
  right = steps.get(hint.index) else return false
  work.place == work.puzzle.place()
    and hint.index <= pinned.size
    and (every i in 0..hint.index { pinned[i] == steps[i] })
    and (hint.advice is :wrong_turn(_) or hint.index == pinned.size)
    and match hint.advice {
      :wrong_turn(beat) => pinned.get(hint.index) == beat and beat.move != right.move
      :too_hasty(beat) | :only_move(beat) => beat == right
      :against(_, beats) => every beat in beats { beat.move != right.move }
      :dead_end(beat, _) => beat.move != right.move
    }
}

// What the turtle says as he gives a hint is so.
spec fn gives_a_true_reason(hint: Hint, work: Attempt) -> Bool {
  (way, index) = (hint.way, hint.index)
  (clues, from) = (work.clues(way), work.stick_at(way, index))
  match hint.advice {
    :wrong_turn(_) => true
    :too_hasty(beat) => work.is_move_crossed(way, index, beat.move)
    :against(said, beats) => clues.commentary[index].has(said)
      and not beats.is_empty()
      and every beat in beats {
        from.step(way, beat.move) == beat.stick and not said.is_true_of(beat, clues.land)
      }
    :dead_end(beat, stuck_index) => clues.try_move(index, from, beat.move) == beat
      and stuck_index <= index + work.puzzle.lookahead
      and runs_out_at(clues, index, from, beat.move, stuck_index)
    :only_move(beat) => every other: Beat {
      if from.step(way, other.move) == other.stick {
        work.is_move_crossed(way, index, other.move) == (other != beat)
      }
    }
  }
}

// Some way on from this move fits every step before the one at `last`, and none fits that too.
spec fn runs_out_at(clues: Clues, index: Size, from: Stick, move: Move, last: Int) -> Bool {
  index < last < clues.length()
    and (any beats: List<Beat> { leads_on(clues, index, from, move, last - index - 1, beats) })
    and not any beats: List<Beat> { leads_on(clues, index, from, move, last - index, beats) }
}

// How many steps are pinned rightly, counting from the clearing.
fn count_right(work: Attempt, way: Way) -> Size {
  spec pinned = work.pinned(way)
  claim result <= pinned.size and every i in 0..result { pinned[i] == work.puzzle.steps(way)[i] }
  claim if result < pinned.size { pinned[result] != work.puzzle.steps(way)[result] }

  right = work.puzzle.steps(way)
  for index, beat in work.pinned(way) {
    if beat != right[index] { return index }
  }

  work.pinned(way).size
}

// The index of the first step that no flight through this wrong move can fit.
fn find_stuck_index(clues: Clues, index: Size, from: Stick, wrong: Move, lookahead: Size) -> Int {
  proved require index < clues.length() and clues.try_move(index, from, wrong) is not none
  proved require not deduction.survives(clues, index, from, wrong, lookahead)
  claim result <= index + lookahead and runs_out_at(clues, index, from, wrong, result)

  for ahead in 0..=lookahead {
    // The move has lasted this far.
    invariant ahead == 0 or deduction.survives(clues, index, from, wrong, ahead - 1)

    if not deduction.survives(clues, index, from, wrong, ahead) { return index + ahead }
  }

  panic("every wrong move can be ruled out within the puzzle's lookahead")
}

// The one move that the hint singles out as wrong, if it does.
pub fn Hint.warns_against(self) -> Beat? {
  if @advice is :wrong_turn(beat) | :dead_end(beat, _) { beat } else { none }
}

// Whether the turtle speaks of crossing this move out, or of putting it back.
spec fn Hint.marks(self, move: Move) -> Bool {
  match @advice {
    :wrong_turn(beat) | :dead_end(beat, _) | :too_hasty(beat) => beat.move == move
    :against(_, beats) => any beat in beats { beat.move == move }
    :only_move(_) => false
  }
}

// Does what the hint says.
pub fn Hint.apply(self, edit work: Attempt) {
  proved require is_sound(self, work)

  // It never takes back a pin that was right, and whatever it pins is right.
  claim work.puzzle == old work.puzzle and work.grumbles == old work.grumbles
  claim work.place == old work.place
    and work.pinned(@way.opposite()) == old work.pinned(@way.opposite())
  claim every i in 0..work.pinned(@way).size { work.pinned(@way)[i] == work.puzzle.steps(@way)[i] }

  claim work.pinned(@way).size == @index + if @advice is :only_move(_) { 1 } else { 0 }

  // It never crosses out the right move.
  claim if work.is_move_crossed(@way, @index, work.puzzle.steps(@way)[@index].move) {
    @advice is not :too_hasty(_)
      and old work.is_move_crossed(@way, @index, work.puzzle.steps(@way)[@index].move)
  }

  // It crosses out or puts back the moves that it names, and leaves every other cross alone.
  claim every cross: Cross {
    work.crosses.has(cross)
      == if cross == (old work).cross(@way, @index, cross.move) and @marks(cross.move) {
        @advice is not :too_hasty(_)
      } else {
        (old work.crosses).has(cross)
      }
  }

  proof setter.the_right_steps_can_be_deduced(work.puzzle, @way)
  proof if @advice is :wrong_turn(beat) {
    attempt.backing_out_of_a_dead_end_never_asks(work, @way, @index, beat.move)
  }

  work.count_hint()
  match @advice {
    :wrong_turn(beat) | :dead_end(beat, _) => work.set_move_crossed(@way, @index, beat.move, true)
    :too_hasty(beat) => work.set_move_crossed(@way, @index, beat.move, false)
    :against(_, beats) => for beat in beats { work.set_move_crossed(@way, @index, beat.move, true) }
    :only_move(beat) => _ = work.pin_move(@way, @index, beat.move)
  }
}
