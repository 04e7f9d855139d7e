import ./attempt { Notes }
import ./clues { Clues }
import ./handmade_fog
import ./model
import ./notation { land_with, stick_at }
import ./setter { Level }
import ./stick { Move }

// The move leaves Saffron over a pond, the turtle over a roof and Indigo over trees.
fn objection_to(said: Remark, move: Move) -> Text {
  village = land_with([("C3", :pond), ("E4", :roof), ("G5", :trees)])
  beat = Beat { move, stick: stick_at("C3", "G5") }
  clues = Clues { land: village, start: beat.stick, commentary: [] }
  puzzle = setter.if_fair(clues, [], 0, :hop) else panic("with no beats, there's nothing unfair")
  text = objection(:move(:forward, 0, beat), said, puzzle).text
  text.cut_text("” ").1 else panic("he quotes himself first")
}

test objection_to {
  :turtle_over(:grass), :glide(:east)               => "That would put me over a roof at E4."
  :goose_over(:saffron, :grass), :glide(:east)      => "That would have her over a pond at C3."
  :goose_over(:indigo, :grass), :glide(:east)       => "That would have her over trees at G5."
  :either_over(:grass), :glide(:east)               => "They’d be over a pond at C3 and trees at G5."
  :flew(:west), :glide(:east)                       => "You have us flying straight east."
  :no_turn, :swing(:indigo, :clockwise)             => "You have Indigo swinging clockwise."
  :swung(:indigo), :swing(:saffron, :anticlockwise) => "You have Saffron swinging anticlockwise."
}

// Whether the slow solver finds, in any of some puzzles, two ways to pin this many beats.
fn can_go_astray(level: Level, count: Size) -> Bool {
  List.filled_by(30, seed => setter.set(level, seed).clues).any(given => {
    model.solutions(Clues { ..given, commentary: given.commentary[..count] }).size > 1
  })
}

test "a stuck player is sent back just where a pin at that level can be wrong" {
  (level, index) = (each(Level.hop, :errand, :crossing, :migration), each(0..4))
  puzzle = setter.set(level, 1)
  var work = attempt.resume(puzzle, Notes { moves: puzzle.flight[..index].map(beat => beat.move) })
  for move in stick.all_moves { work.set_move_crossed(:forward, index, move, true) }
  expect prompt(work, :forward, index).text
    .ends_with(if can_go_astray(level, index) { "go back a beat." } else { "Rub one out." })
}

// What he says of a step back from the handmade Fog's clearing, which is H6-D8 on beat 6.
fn reply_to_step_back(name: Str) -> Text {
  work = handmade_fog.pinned_from(6, 6)
  beat = handmade_fog.step_to(work, :backward, 0, name)
  said = work.objection_to_move(:backward, 0, beat) else return deed(beat, :backward)
  objection(:move(:backward, 0, beat), said, work.puzzle).text.cut_text("” ").0
}

test reply_to_step_back {
  "H7-D9" => "Both geese fly north"
  "I6-E8" => "No, no! On beat 5 I said “I’m over grass."
  "F4-D8" => "No, no! On beat 6 I said “We didn’t turn."
}

test "with every step from a Fog's clearing crossed out, he suggests another place" (way: Way) {
  var work = handmade_fog.pinned_from(6, 6)
  for move in stick.all_moves { work.set_move_crossed(way, 0, move, true) }
  expect prompt(work, way, 0).text.ends_with("try another place.")
  expect prompt(work, way.opposite(), 0).text.starts_with("That fits so far.")
}
