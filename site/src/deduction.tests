import ./notation { land_with, stick_at }
import ./remark { Remark }

// The turtle takes off from E4. The only pond is two squares east of him.
fn clues_with(commentary: List<List<Remark>>) -> Clues {
  Clues { land: land_with([("G4", :pond)]), start: stick_at("C3", "G5"), commentary }
}

fn first_moves(clues: Clues, lookahead: Size) -> List<Move> {
  all_moves.filter(move => survives(clues, 0, clues.start, move, lookahead))
}

fn twice_east() -> List<Beat> {
  [
    Beat { move: :glide(:east), stick: stick_at("D3", "H5") },
    Beat { move: :glide(:east), stick: stick_at("E3", "I5") },
  ]
}

test "a later remark can settle a beat about which he said nothing" {
  clues = clues_with([[], [:no_turn, :turtle_over(:pond)]])
  expect first_moves(clues, 0) == all_moves[..]
  expect first_moves(clues, 1) == [:glide(:east)]
  expect not is_deducible(clues, twice_east(), 0)
  expect is_deducible(clues, twice_east(), 1)
}

test "a remark beyond the lookahead settles nothing" {
  clues = clues_with([[], [:flew(:south)], [:flew(:north)], [:flew(:east), :turtle_over(:pond)]])
  expect first_moves(clues, 2).has(:glide(:west))
  expect first_moves(clues, 3) == [:glide(:east)]
}

test "no amount of looking ahead settles a beat that two flights share" {
  clues = clues_with([[:no_turn], [:no_turn]])
  expect first_moves(clues, 5) == all_moves[..4]
  expect not is_deducible(clues, twice_east(), 5)
}

test "false leads are the wrong moves that fit, and the ways on from them that fit too" {
  // Three wrong glides fit the first beat, and each leads to four more.
  clues = clues_with([[:no_turn], [:no_turn]])
  expect most_false_leads(clues, twice_east(), 0) == 3
  expect most_false_leads(clues, twice_east(), 1) == 15
}

test "the edge of the map rules moves out too" {
  clues = Clues { ..clues_with([[:no_turn]]), start: stick_at("A1", "E3") }
  expect first_moves(clues, 0) == [:glide(:east), :glide(:south)]
}

test "working backward, a move is judged as it was flown, and the ground is where it began" {
  clues = Clues { ..clues_with([[:no_turn], [:flew(:west), :turtle_over(:pond)]]), way: :backward }
  expect first_moves(clues, 1) == [:glide(:west)]
  expect clues.try_move(0, clues.start, :glide(:west))?.stick == stick_at("D3", "H5")
}
