import ./notation { square, stick_at }

fn after(saffron: Str, indigo: Str, move: Move) -> Text {
  to = stick_at(saffron, indigo).after(move) else return "off the map"
  "{to.saffron.name()} {to.turtle().name()} {to.indigo.name()}"
}

test "both geese glide one square" {
  expect after("C3", "G5", :glide(:north)) == "C2 E3 G4"
  expect after("C3", "G5", :glide(:east)) == "D3 F4 H5"
  expect after("C3", "G5", :glide(:south)) == "C4 E5 G6"
  expect after("C3", "G5", :glide(:west)) == "B3 D4 F5"
}

test "one goose swings while the other stays" {
  expect after("C3", "G5", :swing(:saffron, :clockwise)) == "E1 F3 G5"
  expect after("C3", "G5", :swing(:saffron, :anticlockwise)) == "C7 E6 G5"
  expect after("C3", "G5", :swing(:indigo, :clockwise)) == "C3 D5 E7"
  expect after("C3", "G5", :swing(:indigo, :anticlockwise)) == "C3 E2 G1"
}

test "neither goose may leave the map" {
  expect after("A1", "E3", :glide(:west)) == "off the map"
  expect after("F8", "J10", :glide(:south)) == "off the map"
  expect after("A1", "E3", :swing(:indigo, :anticlockwise)) == "off the map"
}

test "eight swings go once round" (goose: Goose, spin: Spin) {
  (pivot, outer) = (square("E5"), square("G1"))
  start = match goose {
    :saffron => Stick { saffron: outer, indigo: pivot }
    :indigo => Stick { saffron: pivot, indigo: outer }
  }

  var stick = start, seen = Set<Square>()
  for _ in 0..8 {
    stick = stick.after(:swing(goose, spin)) else panic("there's room to swing")
    seen.add(stick.goose(goose))
  }

  expect stick == start and seen.size == 8
}
