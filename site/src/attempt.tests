import ./handmade_fog { pins, step_to }
import ./hint
import ./notation { ends, place, square }

fn fresh() -> Attempt { resume(setter.set(:crossing, 1), Notes {}) }

fn right_moves(attempt: Attempt) -> List<Move> { attempt.puzzle.flight.map(beat => beat.move) }

test "a puzzle is solved by its last beat, and takes no more" {
  var attempt = fresh()
  for index, move in right_moves(attempt) {
    expect not attempt.is_solved()
    expect attempt.pin_move(:forward, index, move)
  }

  expect attempt.is_solved()
  for move in stick.all_moves { expect not attempt.pin_move(:forward, 12, move) }
}

test "a move is refused just when the turtle has an objection" (seed: u16) {
  start = resume(setter.set(:errand, seed), Notes {})
  for beat in start.options(:forward, 0) {
    var attempt = copy start
    expect attempt.pin_move(:forward, 0, beat.move)
      == (start.objection_to_move(:forward, 0, beat) is none)
  }
}

test "pinning the same move again keeps the later beats, and another move drops them" {
  puzzle = fresh().puzzle
  solved = resume(puzzle, Notes { moves: right_moves(fresh()) })
  var detours = 0
  for index in 0..12 {
    for beat in solved.options(:forward, index) {
      var attempt = copy solved
      if not attempt.pin_move(:forward, index, beat.move, is_agreed: true) { continue }
      is_same = beat == puzzle.flight[index]
      expect attempt.pinned(:forward).size == if is_same { 12 } else { index + 1 }
      if not is_same { detours += 1 }
    }
  }

  expect detours > 0
}

test "it asks just when more pins would go than the level allows" (seed: u16) {
  for (level, most) in [(setter.Level.hop, 0), (:errand, 1), (:crossing, 2), (:migration, 3)] {
    var attempt = resume(setter.set(level, seed), Notes {})
    for count, right in right_moves(attempt) {
      expect attempt.pin_move(:forward, count, right)
      for index in 0..=count {
        for move in stick.all_moves {
          var changed = copy attempt
          _ = changed.pin_move(:forward, index, move, is_agreed: true)
          lost = List
            .filled_by(count + 1, i => i)
            .count(i => changed.pinned(:forward).get(i) != attempt.pinned(:forward)[i])
          expect attempt.should_ask_to_pin_move(:forward, index, move) == (lost > most)
        }
      }
    }
  }
}

test "a cross asks just when more pins would go than the level allows, and never about one" {
  (level, most) = each(
    (setter.Level.hop, 1),
    (setter.Level.errand, 1),
    (setter.Level.crossing, 2),
    (setter.Level.migration, 3),
  )
  puzzle = setter.set(level, 1)
  work = resume(puzzle, Notes { moves: puzzle.flight[..5].map(beat => beat.move) })
  for index in 0..=5 {
    for move in stick.all_moves {
      var changed = copy work
      changed.set_move_crossed(:forward, index, move, true, is_agreed: true)
      lost = 5 - changed.pinned(:forward).size
      expect work.cost_to_cross_move(:forward, index, move) == lost
      expect work.should_ask_to_cross_move(:forward, index, move) == (lost > most)
    }
  }
}

test "a cross belongs to one move of one beat, and can be rubbed out" {
  var attempt = fresh()
  expect attempt.pin_move(:forward, 0, right_moves(attempt)[0])
  attempt.set_move_crossed(:forward, 1, :glide(:east), true)
  expect attempt.is_move_crossed(:forward, 1, :glide(:east))
  expect not attempt.is_move_crossed(:forward, 1, :glide(:west))
    and not attempt.is_move_crossed(:forward, 0, :glide(:east))
  attempt.set_move_crossed(:forward, 1, :glide(:east), false)
  expect attempt.crosses.is_empty()
}

test "an attempt resumes from its notes" (moves: List<Move>) {
  var attempt = fresh()
  for move in moves {
    index = attempt.pinned(:forward).size
    if not attempt.pin_move(:forward, index, move) {
      attempt.set_move_crossed(:forward, index, move, true)
    }
  }

  attempt.grumbles = 2
  attempt.hints = 3
  saved = json.decode<Notes>(json.encode(attempt.notes()))
  expect resume(attempt.puzzle, saved) == attempt
}

test "any notes at all can be resumed, and hinted to the end" (notes: Notes) {
  var attempt = resume(fresh().puzzle, notes)
  attempt.count_grumble()
  for _ in 0..9 * 12 {
    if hint.next_for(attempt, :forward) is some(given) { given.apply(edit attempt) }
  }

  expect attempt.is_solved() and attempt.grumbles > 0
}

test "saved moves are kept only as far as they fit" {
  attempt = fresh()
  moves = right_moves(attempt)
  wrong = attempt.options(:forward, 0)
      .first_where(beat => attempt.objection_to_move(:forward, 0, beat) is not none)
    else panic("some move goes against a remark")
  expect resume(attempt.puzzle, Notes { moves: [wrong.move] + moves }).pinned(:forward).is_empty()
  expect resume(attempt.puzzle, Notes { moves: moves + moves }).is_solved()
}

test "a Fog opens with nothing placed, and refuses a place that goes against the clearing" {
  var work = resume(handmade_fog.fog(), Notes {})
  expect stick.sticks_from(square("H6")).map(it => it.indigo.name())
    == ["F2", "J2", "D4", "D8", "F10", "J10"]
  expect work.objection_to_place(place("H6-F2")) is not none and not work.pin_place(place("H6-F2"))
  expect work.place is none and not work.is_solved() and work.notes() == Notes {}
}

// The steps that could be pinned next at this end.
fn open_steps(work: Attempt, way: Way) -> List<Text> {
  index = work.pinned(way).size
  work.options(way, index)
    .filter(it => work.objection_to_move(way, index, it) is none)
    .map(it => ends(it.stick))
}

test "a wrong place runs out both ways, and is left without a question" {
  var work = resume(handmade_fog.fog(), Notes {})
  expect work.pin_place(place("E1-I3"))
  for way in Way.all {
    expect open_steps(work, way) == ["D1-H3"]
    expect work.pin_move(way, 0, step_to(work, way, 0, "D1-H3").move)
    expect open_steps(work, way) == []
  }

  expect pins(work) == "D1-H3 E1-I3 D1-H3" and not work.should_ask_to_pin_place(place("H6-D8"))
  expect work.pin_place(place("H6-D8")) and pins(work) == "H6-D8"
}

test "a step back fits its own beat's flying, and the ground of the beat before" {
  var work = handmade_fog.pinned_from(6, 6)
  expect step_to(work, :backward, 0, "H7-D9").move == :glide(:north)
  expect work.objection_to_move(:backward, 0, step_to(work, :backward, 0, "I6-E8"))
    == :turtle_over(:grass)
  expect work.objection_to_move(:backward, 0, step_to(work, :backward, 0, "F4-D8")) == :no_turn
  expect work.pin_move(:backward, 0, step_to(work, :backward, 0, "H5-D7").move)
  expect open_steps(work, :backward) == []
  expect work.pin_move(:backward, 0, :glide(:north)) and pins(work) == "H7-D9 H6-D8"
}

test "another step lets go of its own side's pins, and another place lets go of them all" {
  var work = handmade_fog.pinned_from(3, 8)
  (move, wrong) = (step_to(work, :backward, 0, "H5-D7").move, place("G5-E9"))
  expect work.should_ask_to_pin_move(:backward, 0, move)
    and work.cost_to_pin_move(:backward, 0, move) == 3
  expect not handmade_fog.pinned_from(4, 8).should_ask_to_pin_move(:backward, 0, move)
  expect work.should_ask_to_pin_place(wrong) and work.cost_to_pin_place(wrong) == 6
  expect work.cost_to_cross_place(place("H6-D8")) == 6 and work.cost_to_cross_place(wrong) == 0
  expect handmade_fog.pinned_from(4, 7).should_ask_to_pin_place(wrong)
  expect not handmade_fog.pinned_from(4, 6).should_ask_to_pin_place(wrong)
  expect not work.should_ask_to_pin_place(place("H6-D8"))
    and not work.should_ask_to_pin_place(place("H6-F2"))
  expect work.pin_move(:backward, 0, move, is_agreed: true)
    and pins(work) == "H5-D7 H6-D8 H5-D7 I5-E7"
  expect work.pin_place(place("H6-D8")) and pins(work) == "H5-D7 H6-D8 H5-D7 I5-E7"
  expect work.pin_place(wrong, is_agreed: true) and pins(work) == "G5-E9"
}

test "a Fog is solved once both ends are finished, and neither takes another step" {
  expect not handmade_fog.pinned_from(1, 10).is_solved()
    and not handmade_fog.pinned_from(0, 9).is_solved()
  var work = handmade_fog.pinned_from(0, 10)
  expect work.is_solved() and pins(work) == handmade_fog.right_pins
  expect work.options(:backward, 6).is_empty() and work.options(:forward, 4).is_empty()
  for move in stick.all_moves { expect not work.pin_move(:backward, 6, move) }
}

test "a cross belongs to one end, and a Fog's notes keep all its work" {
  var work = handmade_fog.pinned_from(4, 7)
  work.set_move_crossed(:backward, 0, :glide(:east), true)
  work.set_place_crossed(place("E1-I3"), true)
  work.shows_places = true
  expect work.is_move_crossed(:backward, 0, :glide(:east))
    and not work.is_move_crossed(:forward, 0, :glide(:east))
  expect resume(work.puzzle, json.decode<Notes>(json.encode(work.notes()))) == work
}

test "a saved place is kept only if it fits, and only in a Fog" {
  notes = Notes { ..handmade_fog.pinned_from(4, 7).notes(), place: place("H6-F2") }
  expect pins(resume(handmade_fog.fog(), notes)) == ""
  expect resume(fresh().puzzle, Notes { ..notes, moves: [] }) == fresh()
}

test "crossing out a pinned step takes back its own side from there, and rubbing out pins nothing" {
  (way, left) =
    each((Way.forward, "G7-C9 H7-D9 H6-D8 H5-D7"), (Way.backward, "H7-D9 H6-D8 H5-D7 I5-E7"))
  var work = handmade_fog.pinned_from(4, 8)
  move = work.pinned(way)[1].move
  for other in stick.all_moves.filter(it => it != move) {
    work.set_move_crossed(way, 1, other, true)
  }

  work.set_move_crossed(way, 1, move, false)
  expect pins(work) == "G7-C9 H7-D9 H6-D8 H5-D7 I5-E7"
  work.set_move_crossed(way, 1, move, true)
  expect pins(work) == left and work.crosses.size == 8
  work.set_move_crossed(way, 1, move, false)
  expect pins(work) == left and work.crosses.size == 7
}
