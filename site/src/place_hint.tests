import ./attempt { Notes }
import ./handmade_fog { pins }
import ./model
import ./notation { place }

fn hints_until_placed(edit work: Attempt) -> List<PlaceHint> {
  var given = List<PlaceHint>()
  while next_for(work) is some(hint) {
    hint.apply(edit work)
    given.push(hint)
  }

  given
}

test "hints draw the places, cross out the wrong ones, and pin the last" {
  var work = attempt.resume(handmade_fog.fog(), Notes {})
  expect hints_until_placed(edit work) == [
    :fitting(["E1-I3", "G5-E9", "H6-D8"].map(place)),
    :dead_end(place("E1-I3"), 8),
    :dead_end(place("G5-E9"), 8),
    :only_place(place("H6-D8")),
  ]
  expect pins(work) == "H6-D8" and work.hints == 4 and work.shows_places
  for wrong in ["E1-I3", "G5-E9"].map(place) {
    sevenths = model.steps(work.puzzle.clues, 6, wrong, :forward)
    expect not sevenths.is_empty()
    expect sevenths.all(it => model.steps(work.puzzle.clues, 7, it, :forward).is_empty())
  }
}

test "a hint takes back a wrong place with its pins, and puts back the right one" {
  notes = Notes {
    place: place("E1-I3"),
    moves: [:glide(:west)],
    moves_back: [:glide(:east)],
    crossed_places: [place("H6-D8"), place("G5-E9")],
    shows_places: true,
  }

  var work = attempt.resume(handmade_fog.fog(), notes)
  expect pins(work) == "D1-H3 E1-I3 D1-H3"
  expect hints_until_placed(edit work)
    == [:wrong_place(place("E1-I3")), :too_hasty(place("H6-D8")), :only_place(place("H6-D8"))]
  expect pins(work) == "H6-D8"
}
