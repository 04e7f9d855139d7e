import ./helpers { land_with, stick_at }
import ./stick { Move }

// The move leaves Saffron over a pond, the turtle over a roof and Indigo over trees.
fn objection_to(said: Remark, move: Move) -> Text {
  village = land_with([("C3", :pond), ("E4", :roof), ("G5", :trees)])
  text = objection(Beat { move, stick: stick_at("C3", "G5") }, said, village).text
  text.cut_text("” ").1 else panic("he quotes himself first")
}

test objection_to {
  :turtle_over(:grass), :glide(:east)               => "That would put me over a roof at E4."
  :goose_over(:saffron, :grass), :glide(:east)      => "That would have her over a pond at C3."
  :goose_over(:indigo, :grass), :glide(:east)       => "That would have her over trees at G5."
  :either_over(:grass), :glide(:east)               => "They’d be over a pond at C3 and trees at G5."
  :flew(:west), :glide(:east)                       => "You have us flying straight east."
  :no_turn, :swing(:indigo, :clockwise)             => "You have Indigo swinging clockwise."
  :swung(:indigo), :swing(:saffron, :anticlockwise) => "You have Saffron swinging anticlockwise."
}
