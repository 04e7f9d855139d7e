import ./model
import ./notation { land_with, stick_at }

// Saffron is over a pond, the turtle over a roof and Indigo over trees.
fn village() -> Land { land_with([("C3", :pond), ("E4", :roof), ("G5", :trees)]) }

fn is_true(remark: Remark, move: Move) -> Bool {
  remark.is_true_of(Beat { move, stick: stick_at("C3", "G5") }, village())
}

test "a remark about the ground looks under whoever it names" (move: Move, ground: Ground) {
  expect is_true(:turtle_over(ground), move) == (ground == :roof)
  expect is_true(:goose_over(:saffron, ground), move) == (ground == :pond)
  expect is_true(:goose_over(:indigo, ground), move) == (ground == :trees)
  expect is_true(:either_over(ground), move) == (ground == :pond or ground == :trees)
}

fn moves_that_fit(remark: Remark) -> List<Move> {
  stick.all_moves.filter(move => is_true(remark, move))
}

test "a remark about turning fits just the moves that it describes" {
  expect moves_that_fit(:no_turn) == stick.all_moves[..4]
  expect moves_that_fit(:some_turn) == stick.all_moves[4..]
  expect moves_that_fit(:flew(:west)) == [:glide(:west)]
  expect moves_that_fit(:turned(:clockwise))
    == [:swing(:saffron, :clockwise), :swing(:indigo, :clockwise)]
  expect moves_that_fit(:swung(:indigo))
    == [:swing(:indigo, :clockwise), :swing(:indigo, :anticlockwise)]
}

test "he doesn't say that one goose is over a pond when both are" {
  ponds = land_with([("C3", :pond), ("G5", :pond)])
  beat = Beat { move: :glide(:east), stick: stick_at("C3", "G5") }
  expect not all_about(beat, ponds).has(:either_over(:pond))
  expect all_about(beat, village()).has(:either_over(:pond))
}

test "from every place on the map, the moves are just those that the brief allows" {
  for saffron in stick.all_squares() {
    for from in stick.all_squares().filter_map(indigo => stick.between(saffron, indigo)) {
      (offered, allowed) = (beats_from(from).map(beat => beat.stick), model.next_sticks(from))
      expect offered.size == allowed.size and allowed.all(to => offered.has(to))
    }
  }
}

test "the steps back are just the moves that lead here, as they were flown" {
  for saffron in stick.all_squares() {
    for from in stick.all_squares().filter_map(indigo => stick.between(saffron, indigo)) {
      for beat in beats_from(from) {
        expect beats_from(beat.stick, :backward).has(Beat { move: beat.move, stick: from })
      }

      for step in beats_from(from, :backward) { expect step.stick.after(step.move) == from }
    }
  }
}
