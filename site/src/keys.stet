// The keyboard. Which ring Enter and X act on is decided in aim.stet.
import widgets/shortcuts { Command }
import ./aim
import ./geese
import ./hinting
import ./pinning
import ./placing
import ./stick { Move }
import ./targets

pub type Order = try_move(Move) | cross_out | back | forward | dead_end | change_ends | place | hint

pub const commands: List<Command<Order>> = [
  Command { id: :try_move(:glide(:north)), label: "Try flying north", keys: "up" },
  Command { id: :try_move(:glide(:east)), label: "Try flying east", keys: "right" },
  Command { id: :try_move(:glide(:south)), label: "Try flying south", keys: "down" },
  Command { id: :try_move(:glide(:west)), label: "Try flying west", keys: "left" },
  Command {
    id: :try_move(:swing(:saffron, :anticlockwise)),
    label: "Try Saffron anticlockwise",
    keys: "q",
  },
  Command {
    id: :try_move(:swing(:saffron, :clockwise)),
    label: "Try Saffron clockwise",
    keys: "w",
  },
  Command {
    id: :try_move(:swing(:indigo, :anticlockwise)),
    label: "Try Indigo anticlockwise",
    keys: "a",
  },
  Command { id: :try_move(:swing(:indigo, :clockwise)), label: "Try Indigo clockwise", keys: "s" },
  Command { id: :cross_out, label: "Cross out, or rub out a cross", keys: "x" },
  Command { id: :back, label: "Back a beat", keys: "b" },
  Command { id: :forward, label: "Forward a beat", keys: "f" },
  Command { id: :dead_end, label: "Dead end: cross out the pin that you’re at", keys: "d" },
  Command { id: :change_ends, label: "Change ends, in a Fog", keys: "e" },
  Command { id: :place, label: "Place the geese again, in a Fog", keys: "p" },
  Command { id: :hint, label: "Hint", keys: "h" },
]

var listener = shortcuts.Listener()

// This stands apart from `press`, so that the page's claims about crosses needn't look into it.
fn order_for(event: KeyEvent) -> Order? { @listener.press(event, commands) }

pub fn press(event: KeyEvent) {
  if event.key == "Enter" { return aim.press_enter(event) }
  order = order_for(event) else return

  // A key that's held down mustn't run through the hints or the pins.
  if event.repeat and order is :hint | :cross_out | :dead_end | :change_ends { return }
  match order {
    :try_move(:glide(direction)) if geese.is_placing => placing.move_cursor(direction)
    :try_move(move) => targets.focus(move)
    :cross_out => aim.press_cross()
    :back => geese.go_back()
    :forward => geese.go_forward()
    :dead_end => pinning.back_out()
    :change_ends => geese.work_toward(geese.way.opposite())
    :place => geese.place_again()
    :hint => hinting.take_hint()
  }
}
