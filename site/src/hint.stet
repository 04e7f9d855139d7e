// Hints, which take the player through the setter's own reasoning one step at a time.
import ./attempt { Attempt }
import ./deduction
import ./remark { Beat, Remark }

// A hint is about the first beat that isn't yet pinned rightly.
pub data Hint { index: Size, advice: Advice }

pub type Advice =
  // The move that's pinned here is wrong.
  | wrong_turn(Beat)
  // The right move has been crossed out.
  | too_hasty(Beat)
  // These moves would make a remark about this beat false.
  | against(Remark, List<Beat>)
  // This move fits, but nothing after it fits the remarks about a later beat.
  | dead_end(Beat, stuck_at: Int)
  | only_move(Beat)

// Returns none once the puzzle is solved.
pub fn next_for(work: Attempt) -> Hint? {
  claim (result is none) == (work.pinned == work.puzzle.flight)
  claim if result is some(hint) { is_sound(hint, work) }

  index = count_right(work)
  right = try work.puzzle.flight.get(index)
  if work.pinned.get(index) is some(wrong) { return Hint { index, advice: :wrong_turn(wrong) } }
  if work.is_crossed(index, right.move) { return Hint { index, advice: :too_hasty(right) } }

  rivals =
    work.options(index).filter(beat => beat != right and not work.is_crossed(index, beat.move))
  for said in work.puzzle.clues.commentary[index] {
    refuted = rivals.filter(beat => not said.is_true_of(beat, work.puzzle.clues.land))
    if not refuted.is_empty() { return Hint { index, advice: :against(said, refuted) } }
  }

  rival = rivals.first() else return Hint { index, advice: :only_move(right) }
  Hint { index, advice: :dead_end(rival, stuck_at(work, index, rival)) }
}

// A hint never recommends a wrong move or warns against the right one.
spec fn is_sound(hint: Hint, work: Attempt) -> Bool {
  right = work.puzzle.flight.get(hint.index) else return false
  hint.index <= work.pinned.size
    and (every i in 0..hint.index { work.pinned[i] == work.puzzle.flight[i] })
    and match hint.advice {
      :wrong_turn(beat) => work.pinned.get(hint.index) == beat and beat != right
      :too_hasty(beat) | :only_move(beat) => beat == right
      :against(_, beats) => not beats.has(right)
      :dead_end(beat, _) => beat != right
    }
}

// How many beats are pinned rightly, counting from the take-off.
fn count_right(work: Attempt) -> Size {
  for index, beat in work.pinned {
    if beat != work.puzzle.flight[index] { return index }
  }

  work.pinned.size
}

// The index of the first beat that no flight through this wrong move can fit.
fn stuck_at(work: Attempt, index: Size, wrong: Beat) -> Int {
  for ahead in 0..=work.puzzle.lookahead {
    if not deduction.survives(work.puzzle.clues, index, work.stick_at(index), wrong.move, ahead) {
      return index + ahead
    }
  }

  panic("every wrong move can be ruled out within the puzzle's lookahead")
}

// The one move that the hint singles out as wrong, if it does.
pub fn Hint.warns_against(self) -> Beat? {
  if @advice is :wrong_turn(beat) | :dead_end(beat, _) { beat } else { none }
}

// Does what the hint says.
pub fn Hint.apply(self, edit work: Attempt) {
  work.hints += 1
  match @advice {
    :wrong_turn(beat) | :dead_end(beat, _) => {
      work.unpin_from(@index)
      work.set_crossed(@index, beat.move, true)
    }
    :too_hasty(beat) => work.set_crossed(@index, beat.move, false)
    :against(_, beats) => for beat in beats { work.set_crossed(@index, beat.move, true) }
    :only_move(beat) => _ = work.pin(@index, beat.move)
  }
}
