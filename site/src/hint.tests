import ./attempt { Notes }
import ./clues { Clues }
import ./handmade_fog { pins, step_to }
import ./model
import ./notation { ends }
import ./setter { Level, Unfogged }
import ./stick { Move }

// Each step pins a move if it's true, and crosses it out if it's false.
fn muddled(level: Level, seed: Int, steps: [(Move, Bool)]) -> Attempt {
  var work = attempt.resume(setter.set(level, seed), Notes {})
  for (move, is_pinned) in steps {
    index = work.pinned(:forward).size
    if is_pinned {
      _ = work.pin_move(:forward, index, move)
    } else {
      work.set_move_crossed(:forward, index, move, true)
    }
  }

  work
}

test "hints alone finish a puzzle from any muddle" (
  level: Unfogged,
  seed: u16,
  steps: List<(Move, Bool)>,
) {
  var work = muddled(level, seed, steps)
  while next_for(work, :forward) is some(hint) {
    hint.apply(edit work)
    expect work.hints <= 9 * level.beats
  }

  expect work.is_solved()
}

// Whether some flight goes through this beat and fits every remark up to the beat at `last`.
fn reaches(work: Attempt, index: Int, beat: Beat, last: Int) -> Bool {
  given = work.puzzle.clues
  rest = Clues { ..given, start: beat.stick, commentary: given.commentary[index + 1..last + 1] }
  not model.solutions(rest).is_empty()
}

test "each hint's reason is true" (level: Unfogged, seed: u16) {
  var work = muddled(level, seed, [])
  while next_for(work, :forward) is some(hint) {
    index = hint.index
    match hint.advice {
      :against(said, beats) => {
        expect work.puzzle.clues.commentary[index].has(said)
        expect not beats.any(beat => said.is_true_of(beat, work.puzzle.clues.land))
      }
      :dead_end(beat, last) => {
        expect index < last <= index + level.lookahead
        expect reaches(work, index, beat, last - 1) and not reaches(work, index, beat, last)
      }
      :only_move(beat) => {
        expect work.options(:forward, index)
            .filter(it => not work.is_move_crossed(:forward, index, it.move))
          == [beat]
      }
      :wrong_turn(_) | :too_hasty(_) => panic("hints alone make no mistakes")
    }

    hint.apply(edit work)
  }
}

test "a hint takes back a wrong pin at the far end before it reasons at the near one" {
  var work = handmade_fog.pinned_from(6, 7)
  expect work.pin_move(:backward, 0, step_to(work, :backward, 0, "H5-D7").move)
  hint = next_for(work, :forward) else panic("it isn't solved")
  expect hint.way == :backward and hint.advice is :wrong_turn(_)
  hint.apply(edit work)
  expect pins(work) == "H6-D8 H5-D7"
}

test "a hint keeps to the player's end, unless that's finished" (way: Way) {
  expect next_for(handmade_fog.pinned_from(5, 7), way)?.way == way
  expect next_for(handmade_fog.pinned_from(0, 7), way)?.way == :forward
  expect next_for(handmade_fog.pinned_from(5, 10), way)?.way == :backward
}

test "hints alone finish a Fog from its clearing, and say where a wrong step back runs out" (
  way: Way,
) {
  var work = handmade_fog.pinned_from(6, 6), dead_ends = List<(Text, Int)>()
  while next_for(work, way) is some(hint) {
    if hint.way == :backward and hint.advice is :dead_end(beat, last) {
      dead_ends.push((ends(beat.stick), last))
    }

    hint.apply(edit work)
  }

  expect pins(work) == handmade_fog.right_pins and dead_ends.has(("H5-D7", 1))
}
