import ./handmade_fog
import ./model
import ./notation { ends, place }
import ./setter

test "three places fit the handmade Fog's clearing, and one flight from any take-off fits it all" {
  fog = handmade_fog.fog()
  expect fog.places().map(ends) == ["E1-I3", "G5-E9", "H6-D8"] and ends(fog.place()) == "H6-D8"
  expect model.places(fog.clues, 6) == fog.places()
  expect model.solutions_from_anywhere(fog.clues).map(flight => flight.map(ends).join(" "))
    == [handmade_fog.right_pins]
}

test "a step back has to fit its beat's flying, and the ground of the beat before" {
  back = handmade_fog.fog().clues_from(place("H6-D8"), :backward).commentary
  expect back.size == 6 and back[0] == [:no_turn, :turtle_over(:grass)]
  expect back[2] == [] and back[3] == [:turned(:anticlockwise), :turtle_over(:trees)]
  expect back[5] == [:flew(:east)]
}

test "from any place, the steps that fit either way are the slow solver's" {
  given = handmade_fog.fog().clues
  for here in stick.all_sticks() {
    for (number, way) in [(1, Way.backward), (4, :backward), (5, :backward), (3, :forward)] {
      from = clues_from(given, number, here, way)
      found = all_moves.filter_map(move => from.try_move(0, here, move)?.stick)
      expect Set.of(found) == Set.of(model.steps(given, number, here, way))
    }
  }
}

test "clues aren't fair if a wrong place lasts, or a wrong take-off fits, or a ground isn't named" {
  fog = handmade_fog.fog()
  (index, said) = each((7, Remark.turtle_over(:roof)), (0, :flew(:east)), (5, :turtle_over(:trees)))
  var fewer = copy fog.clues
  fewer.commentary[index].retain(other => other != said)
  expect setter.if_fair(fewer, fog.flight, 6, :crossing) is none
}
