// The keyboard. A key for a move tries it, and Enter pins whatever is being tried.
import browser
import page
import widgets/shortcuts { Command }
import ./aim
import ./geese
import ./hinting
import ./pinning
import ./placing
import ./stick { Move }
import ./targets

pub type Order = aim(Move) | cross_out | back | forward | dead_end | change_ends | place | hint

pub const commands: List<Command<Order>> = [
  Command { id: :aim(:glide(:north)), label: "Try flying north", keys: "up" },
  Command { id: :aim(:glide(:east)), label: "Try flying east", keys: "right" },
  Command { id: :aim(:glide(:south)), label: "Try flying south", keys: "down" },
  Command { id: :aim(:glide(:west)), label: "Try flying west", keys: "left" },
  Command {
    id: :aim(:swing(:saffron, :anticlockwise)),
    label: "Try Saffron anticlockwise",
    keys: "q",
  },
  Command { id: :aim(:swing(:saffron, :clockwise)), label: "Try Saffron clockwise", keys: "w" },
  Command {
    id: :aim(:swing(:indigo, :anticlockwise)),
    label: "Try Indigo anticlockwise",
    keys: "a",
  },
  Command { id: :aim(:swing(:indigo, :clockwise)), label: "Try Indigo clockwise", keys: "s" },
  Command { id: :cross_out, label: "Cross out, or rub out a cross", keys: "x" },
  Command { id: :back, label: "Back a beat", keys: "b" },
  Command { id: :forward, label: "Forward a beat", keys: "f" },
  Command { id: :dead_end, label: "Dead end: cross out the pin that you’re at", keys: "d" },
  Command { id: :change_ends, label: "Change ends, in a Fog", keys: "e" },
  Command { id: :place, label: "Place the geese again, in a Fog", keys: "p" },
  Command { id: :hint, label: "Hint", keys: "h" },
]

var listener = shortcuts.Listener()

// This stands apart from `press`, so that the page's claims about crosses needn't look into it.
fn order_for(event: KeyEvent) -> Order? { @listener.press(event, commands) }

fn is_focus_on_map() -> Bool { page.exists(".targets:focus-within") }

// A dialog keeps its own keys, but the phone's menu lets them through.
fn is_enter_taken() -> Bool {
  page.exists(".menu") or (aim.has_tabbed and not is_focus_on_map())
}

// Wherever this returns early, the browser presses whatever has the focus.
fn press_enter(event: KeyEvent) {
  choice = aim.tried else return
  if event.ctrl or event.alt or event.meta or is_enter_taken() { return }
  event.prevent_default()
  if not event.repeat { pinning.pin(choice) }
}

// The button or link that was last pressed or given the focus, outside any dialog or menu.
var last_control: Element? = none

fn target_outside_popups(handle: EventHandle) -> Element? {
  target = try browser.event_of(handle)?.target?.as<Element>()
  if target.closest("dialog, .menu") is none { target } else { none }
}

pub fn hear_pointer(handle: EventHandle) {
  target = target_outside_popups(handle) else return
  @last_control = target.closest("button, a")
}

// A screen reader tabs without the Tab key, so this goes by the focus. It's no tab if that comes
// with a click, or comes back from a dialog or another window.
pub fn hear_focus(handle: EventHandle) {
  control = target_outside_popups(handle)?.closest("button, a") else return
  if not control.is_same_node(@last_control) and not is_focus_on_map() { aim.tab_away() }
  @last_control = control
}

pub fn press(event: KeyEvent) {
  if event.key == "Enter" { return press_enter(event) }
  order = order_for(event) else return

  // A key that's held down mustn't run through the hints or the pins.
  if event.repeat and order is :hint | :cross_out | :dead_end | :change_ends { return }
  match order {
    :aim(:glide(direction)) if geese.is_placing => placing.move_cursor(direction)
    :aim(move) => targets.focus(move)
    :cross_out => if aim.tried is some(choice) { pinning.toggle_cross(choice) }
    :back => geese.go_back()
    :forward => geese.go_forward()
    :dead_end => pinning.back_out()
    :change_ends => geese.work_toward(geese.way.opposite())
    :place => geese.place_again()
    :hint => hinting.take_hint()
  }
}
