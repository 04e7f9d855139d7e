// What a player can do with a ring, and when that lets go of so many pins that they're asked first.
import ./attempt { Attempt }
import ./choice { Choice }
import ./setter { Puzzle }

pub type Deed = pin | cross_out | rub_out

pub data Change { deed: Deed, choice: Choice }

// How many pins it would let go of.
pub fn Change.cost(self, work: Attempt) -> Int {
  match (@deed, @choice) {
    (:pin, :move(way, index, beat)) => work.cost_to_pin_move(way, index, beat.move)
    (:pin, :place(place)) => work.cost_to_pin_place(place)
    (:cross_out, :move(way, index, beat)) => work.cost_to_cross_move(way, index, beat.move)
    (:cross_out, :place(place)) => work.cost_to_cross_place(place)
    (:rub_out, _) => 0
  }
}

pub fn Change.should_ask(self, work: Attempt) -> Bool {
  match (@deed, @choice) {
    (:pin, :move(way, index, beat)) => work.should_ask_to_pin_move(way, index, beat.move)
    (:pin, :place(place)) => work.should_ask_to_pin_place(place)
    (:cross_out, :move(way, index, beat)) => work.should_ask_to_cross_move(way, index, beat.move)
    (:cross_out, :place(place)) => work.should_ask_to_cross_place(place)
    (:rub_out, _) => false
  }
}

// Tells the player which pins would go.
pub fn Change.warning(self, puzzle: Puzzle) -> Text {
  pins = match @choice {
    :move(way, index, _) => {
      onward = if way == :forward { "on" } else { "back" }
      "all that you’ve pinned from beat {puzzle.reached(way, index + 1)} {onward}"
    }
    :place(_) => "all that you’ve pinned, at both ends"
  }

  if @deed == :pin { return "“{@choice.in_words()}” would replace {pins}." }
  "Crossing out “{@choice.in_words()}” would take back {pins}."
}

// Returns false, and changes nothing, if it would pin something that doesn't fit.
pub fn Change.apply(self, edit work: Attempt, is_agreed: Bool) -> Bool {
  proved require is_agreed or not @should_ask(work)

  is_crossed = @deed == :cross_out
  match (@deed, @choice) {
    (:pin, :move(way, index, beat)) => return work.pin_move(way, index, beat.move, is_agreed)
    (:pin, :place(place)) => return work.pin_place(place, is_agreed)
    (_, :move(way, index, beat)) =>
      work.set_move_crossed(way, index, beat.move, is_crossed, is_agreed)
    (_, :place(place)) => work.set_place_crossed(place, is_crossed, is_agreed)
  }

  true
}
