// What a press acts on. At most one ring is being tried, and that one is previewed.
//
// A mouse's click pins the ring that it's on. A finger's first tap tries a ring, and its second
// pins it. A key acts on the ring that's being tried, whichever button has the focus, except that a
// dialog, the phone's menu and a button that's been tabbed to all keep Enter.
import browser
import page
import ./choice { Choice }
import ./geese
import ./pinning
import ./stick { Square }

data Aim {
  // The ring that's under the pointer or has the focus.
  pointed: Choice? = none,

  // The ring that a finger has tapped once, which comes first.
  tapped: Choice? = none,

  // Whether the player has tabbed to a button off the map since they last tried a ring.
  has_tabbed: Bool = false,
}

type Gesture = point(Choice) | tap(Choice) | enter(Choice) | leave | tab_away | drop

var current = Aim {}

fn follow(gesture: Gesture) {
  @current = match gesture {
    // A key, the focus, a mouse that moves and a tap each take over from whatever came before.
    :point(choice) => Aim { pointed: choice }
    :tap(choice) => Aim { tapped: choice }

    // A ring may come up under a pointer that's at rest, so this takes over from nothing.
    :enter(choice) => Aim { ..@current, pointed: choice }
    :leave => Aim { ..@current, pointed: none }
    :tab_away => Aim { ..@current, pointed: none, has_tabbed: true }
    :drop => Aim { ..@current, pointed: none, tapped: none }
  }
}

// The move or the place that's previewed. It's always one that's on offer.
pub live tried =
  geese.choices.first_where(choice => choice == (@current.tapped else @current.pointed))

pub live is_tapped = @current.tapped is not none

pub fn point_at(choice: Choice) { follow(:point(choice)) }

pub fn clear() { follow(:drop) }

// A pen counts as a finger, though it may hover too.
type Means = mouse | finger | key

fn means_of(event: PointerEvent) -> Means {
  if event.touch or event.pen { :finger } else { :mouse }
}

// A button on the map is a ring, or a square for Saffron.
type MapButton = ring(Choice) | square(Square)

fn press(button: MapButton, means: Means) {
  if means == :key and @tried is some(choice) { return pinning.pin(choice) }
  match button {
    :ring(choice) if means == :finger and @current.tapped != choice => follow(:tap(choice))
    :ring(choice) => pinning.pin(choice)
    :square(square) => geese.pick(square)
  }
}

// Wherever this returns early, the browser presses whatever has the focus. A dialog's keys never
// come here.
pub fn press_enter(event: KeyEvent) {
  choice = @tried else return
  if event.ctrl or event.alt or event.meta { return }
  if page.exists(".menu") or (@current.has_tabbed and not is_focus_on_map()) { return }
  event.prevent_default()
  if not event.repeat { pinning.pin(choice) }
}

pub fn press_cross() {
  if @tried is some(choice) { pinning.toggle_cross(choice) }
}

pub view RingButton(choice: Choice, children: view(), ...button) {
  // This goes by the event before the click. With none, as from a screen reader, the click pins
  // this ring, as a mouse's would.
  var means = Means.mouse

  <button
    on.keydown={
      @means = :key
      if @tried is none { follow(:point(choice)) }
    }
    on.pointerdown={@means = means_of(event)}
    on.pointerenter={if not event.touch { follow(:enter(choice)) }}
    on.pointerleave={follow(:leave)}
    on.focus={if @current.tapped != choice { follow(:point(choice)) }}
    on.blur={follow(:leave)}
    on.click={
      press(:ring(choice), @means)
      @means = :mouse
    }
    on.contextmenu.prevent={pinning.toggle_cross(choice)}
    ...
  >
    children()
  </button>
}

// A finger picks a square just as a mouse does, so this only has to know a key's click.
pub view SquareButton(square: Square, children: view(), ...button) {
  <button
    on.focus={follow(:drop)}
    on.click={press(:square(square), if event.click_count == 0 { :key } else { :mouse })}
    ...
  >
    children()
  </button>
}

pub fn hear_move_on_map(event: PointerEvent) {
  if means_of(event) == :mouse and @current.pointed is some(choice) { follow(:point(copy choice)) }
}

fn is_focus_on_map() -> Bool { page.exists(".targets:focus-within") }

// The button or link that was last pressed or given the focus, outside any dialog or menu.
var last_control: Element? = none

fn target_outside_popups(handle: EventHandle) -> Element? {
  target = try browser.event_of(handle)?.target?.as<Element>()
  if target.closest("dialog, .menu") is none { target } else { none }
}

pub fn hear_pointer_down(handle: EventHandle) {
  target = target_outside_popups(handle) else return
  @last_control = target.closest("button, a")
}

// A screen reader tabs without the Tab key, so this goes by the focus. It's no tab if that comes
// with a click, or comes back from a dialog or another window.
pub fn hear_focus(handle: EventHandle) {
  control = target_outside_popups(handle)?.closest("button, a") else return
  if not control.is_same_node(@last_control) and not is_focus_on_map() { follow(:tab_away) }
  @last_control = control
}
