import ./notation { stick_at }
import ./setter

fn is_near(a: Point, b: Point) -> Bool { (a - b).length() < 1e-9 }

test "the stick keeps its length all through a flight" (seed: u16, step: u8) {
  puzzle = setter.set(:hop, seed)
  pose = pose_at(puzzle.clues.start, puzzle.flight, F64(step) / 40.0)
  expect ((pose.saffron.at - pose.indigo.at).length() - F64(20).sqrt()).abs() < 1e-9
}

test "on the beat, all three are over their squares" (seed: u16) {
  puzzle = setter.set(:hop, seed)
  for index, beat in puzzle.flight {
    pose = pose_at(puzzle.clues.start, puzzle.flight, F64(index + 1))
    expect is_near(pose.saffron.at, point(beat.stick.saffron))
    expect is_near(pose.indigo.at, point(beat.stick.indigo))
    expect is_near(pose.turtle().at, point(beat.stick.turtle()))
  }
}

test "halfway through a swing, a goose is on the arc and faces along it" {
  beats = [Beat { move: :swing(:indigo, :anticlockwise), stick: stick_at("C3", "G1") }]
  indigo = pose_at(stick_at("C3", "G5"), beats, 0.5).indigo
  expect is_near(indigo.at, Point { x: 2.0 + F64(20).sqrt(), y: 2.0 })
  expect shortest_turn(indigo.heading, -pi / 2.0).abs() < 1e-9
}
