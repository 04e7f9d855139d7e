// What a press acts on. A player may change between mouse, keys and finger at any moment, and Enter
// is for the ring that's previewed, unless they've taken it somewhere else.
import random
import test_tabs { BrowserTab, becomes_true, css, open_tab, wait }
import ./playing { below, current_beat, errand_after, open_on, pins, question, tally }

with test_tabs

test "one tap tries a move, and a second pins it" {
  tab = open_on(:touch_screen, "/?level=errand&seed=1")
  tab.tap("Saffron to D5")
  tab.tap("Saffron to D7")
  expect pins(tab) == "D6-F2" and below(tab).starts_with("Saffron over a pond at D7")
  tab.tap("Saffron to D7")
  expect pins(tab) == "D6-F2 D7-F3" and tally(tab) == "0 grumbles, 0 hints"
  expect tab.count(css(".preview")) == 0
}

test "a finger has buttons to cross out, rub out and pin" {
  tab = open_on(:touch_screen, "/?level=errand&seed=1")
  tab.tap("Indigo to F3")
  tab.tap("Cross out")
  expect tab.count(css(".crossed")) == 2 and tab.is_disabled("Pin")
  tab.tap("Rub out")
  tab.tap("Pin")
  expect pins(tab) == "D6-F2 D7-F3" and not tab.is_visible("Pin")
}

test "a finger picks a square with one tap, and tries a ring before it pins it" {
  tab = open_on(:touch_screen, "/?level=fog&seed=1")
  for target in ["Saffron at E9", "Indigo at C5", "Cross out"] { tab.tap(target) }
  expect tab.is_disabled("Pin")
  tab.tap("Indigo at I7")
  expect pins(tab) == "" and tab.name_of(css(".readout .turtle")) == "Turtle over trees at G8"
  tab.tap(each("Pin", "Indigo at I7"))
  expect pins(tab) == "E9-I7" and tally(tab) == "0 grumbles, 0 hints"
}

test "Enter pins the move that the mouse is trying, and not one that a key tried before" {
  tab = errand_after(0)
  tab.press("up")
  tab.hover("Saffron to D7")
  expect tab.is_visible("Both geese fly south.")
  tab.press("enter")
  expect pins(tab) == "D6-F2 D7-F3" and tally(tab) == "0 grumbles, 0 hints"
}

test "after a hint, X still crosses out the ring that has the focus" {
  tab = errand_after(0)
  tab.press("down")
  tab.press("h")
  tab.press("x")
  expect tab.is_focused("Saffron to D7") and tab.count(css(".crossed:focus")) == 1
}

test "Tab takes over from a finger" {
  tab = errand_after(0)
  tab.tap("Saffron to D7")
  tab.press("shift+tab")
  expect tab.is_focused("Indigo to G2") and tab.is_visible("Both geese fly east.")
}

test "Enter pins a ring at once, even after a touch on it that came to nothing" {
  tab = errand_after(0)
  tab.finger_down("Saffron to D7", 20.0, 20.0)
  tab.cancel_touch()
  tab.press("down")
  tab.press("enter")
  expect pins(tab) == "D6-F2 D7-F3"
}

test "Enter pins the move under the mouse, and doesn't press the button that was clicked last" {
  tab = errand_after(3)
  (clicks, score) = each(
    (["Saffron to H3", "Dead end"][..], "0 grumbles, 0 hints"),
    (["Hint"][..], "0 grumbles, 1 hint"),
  )
  for target in clicks { tab.click(target) }
  tab.hover("Indigo to D9")
  tab.press("enter")
  expect pins(tab) == "D6-F2 D7-F3 H7-F3 H7-D5 H7-D9" and tally(tab) == score
}

test "Enter pins the move under the mouse on a page that has just opened, and after a click" {
  tab = errand_after(0)
  tab.hover("Saffron to D7")
  tab.press("enter")
  expect pins(tab) == "D6-F2 D7-F3"
  tab.click("Saffron to H7")
  tab.hover("Indigo to D5")
  tab.press("enter")
  expect pins(tab) == "D6-F2 D7-F3 H7-F3 H7-D5" and tally(tab) == "0 grumbles, 0 hints"
}

test "a button that's tabbed to keeps Enter, though the mouse rests on a ring" {
  tab = errand_after(0)
  tab.hover("Indigo to F1")
  key = each("tab", "shift+tab")
  while not tab.is_focused("Hint") { tab.press(key) }
  for _ in 0..2 { tab.press("enter") }
  expect pins(tab) == "D6-F2" and tally(tab) == "0 grumbles, 2 hints"
}

test "Enter pins the place that the mouse is trying" {
  tab = open_tab("/?level=fog&seed=1")
  tab.click("Saffron at E9")
  tab.hover("Indigo at I7")
  tab.press("enter")
  expect pins(tab) == "E9-I7"
}

// All that a press could change.
fn outcome(tab: BrowserTab) -> List<Text> {
  [tab.address(), pins(tab), current_beat(tab), tally(tab), question(tab)]
}

// There's one of each kind of button and link that's off the map.
const controls: [Str; 9] = [
  "Errand",
  "New map",
  "How to play",
  "Beat 2: Saffron at H7, Indigo at F3",
  "Back",
  "Forward",
  "Dead end",
  "Hint",
  "Start over",
]

// Every control works here, since the geese have gone back a beat.
fn errand_under_way(browser: Str) -> BrowserTab {
  tab = open_tab("/?level=errand&seed=1", browser)
  for target in playing.errand[..3] + ["Back"] { tab.click(target) }
  tab
}

test "whatever was clicked before, Enter does just what a click on the previewed ring does" {
  set_time_limit(120s)
  control = controls[each(0..9)]
  (tab, clicker) = (errand_under_way("keys"), errand_under_way("mouse"))
  tab.click(control)
  if control == "New map" { clicker.visit(tab.address()) } else { clicker.click(control) }
  for it in [tab, clicker] { it.press("escape") }

  ring = css(".target:nth-child(1 of :not(.crossed))")
  before = outcome(tab)
  wait(1s)
  tab.hover(ring)
  tab.key_down("enter")
  for _ in 0..2 { tab.key_repeat("enter") }
  clicker.click(ring)
  expect outcome(tab) == outcome(clicker) and outcome(tab) != before
}

test "whatever is tabbed to, Enter does just what a click on it does, with the mouse on a ring" {
  set_time_limit(120s)
  control = controls[each(0, 2, 3, 4, 5, 6, 7, 8)]
  (tab, clicker) = (errand_under_way("keys"), errand_under_way("mouse"))
  tab.hover("Saffron to H6")
  tab.press("tab")
  while not tab.is_focused(control) { tab.press("tab") }
  tab.press("enter")
  clicker.click(control)
  expect outcome(tab) == outcome(clicker)
}

// H6 has a ring on beat 1, and again on beat 3.
test "a ring that comes up under a resting mouse doesn't take Enter, and one that's tried does" {
  set_time_limit(120s)
  tab = errand_after(4)
  tab.click("Take-off: Saffron at D6, Indigo at F2")
  tab.hover("Saffron to H6")
  while not tab.is_focused("Forward") { tab.press("tab") }
  for _ in 0..2 { tab.press("enter") }
  expect becomes_true(1s, () => tab.count(css(".aimed:hover")) == 1)
  tab.press("enter")
  expect current_beat(tab) == "4" and tally(tab) == "0 grumbles, 0 hints"

  match each("mouse", "key", "finger") {
    "mouse" => tab.hover("Saffron to H3")
    "key" => tab.press("q")
    else => tab.tap("Saffron to H3")
  }

  tab.press("enter")
  expect pins(tab) == "D6-F2 D7-F3 H7-F3 H7-D5 H3-D5"
}

test "a button that a screen reader moves to keeps Enter, as if it were tabbed to" {
  tab = errand_after(0)
  tab.hover("Indigo to F1")
  tab.focus("Hint")
  tab.press("enter")
  expect pins(tab) == "D6-F2" and tally(tab) == "0 grumbles, 1 hint"
}

test "a screen reader's click pins its own ring, and not the one under the mouse" {
  tab = errand_after(0)
  tab.hover("Indigo to F1")
  tab.fire_event("Saffron to D7", "click")
  expect pins(tab) == "D6-F2 D7-F3" and tally(tab) == "0 grumbles, 0 hints"
}

test "a button that's tapped, or that gets the focus back from a dialog, doesn't take Enter" {
  tab = errand_after(1)
  tab.tap("Saffron to H7")
  for target in each(["Cross out", "Rub out"], ["How to play", "Let’s fly"]) {
    tab.tap(target)
    wait(1s)
  }

  tab.press("enter")
  expect pins(tab) == "D6-F2 D7-F3 H7-F3" and tab.count(css("dialog")) == 0
}

test "with nothing previewed, Enter presses the button that was clicked last" {
  tab = errand_after(3)
  tab.click("Back")
  for target in ["Indigo to D5", css("h1")] { tab.hover(target) }
  tab.press("enter")
  expect current_beat(tab) == "2" and pins(tab) == "D6-F2 D7-F3 H7-F3 H7-D5"
}

test "Enter pins a previewed place while the focus is off the map" {
  tab = open_tab("/?level=fog&seed=1")
  for target in ["Saffron at E9", "How to play", "Let’s fly"] { tab.click(target) }
  tab.hover("Indigo at I7")
  tab.press("enter")
  expect pins(tab) == "E9-I7" and tab.count(css("dialog")) == 0
}

// A ring that a finger has tapped stays previewed behind each of them.
test "an open question, help or menu keeps Enter" {
  set_time_limit(120s)
  tab = errand_after(1)
  (opener, popup) =
    each(("Start over", "dialog"), ("How to play", "dialog"), ("Errand: levels and more", ".menu"))
  if popup == ".menu" { tab.resize(360, 640) }
  for target in ["Saffron to H7", opener] { tab.tap(target) }
  expect tab.count(css(popup)) == 1 and tab.count(css(".aimed")) == 1
  tab.press("enter")
  expect pins(tab) == "D6-F2 D7-F3"
}

test "a finger's Cross out button can be tabbed to and pressed" {
  tab = errand_after(0)
  tab.tap(css(".target:last-child"))
  while not tab.is_focused("Cross out") { tab.press("tab") }
  tab.press("enter")
  expect tab.count(css(".crossed")) == 1 and tally(tab) == "0 grumbles, 0 hints"
}

test "Space pins the place that the mouse is trying, though Saffron's square has the focus" {
  tab = open_tab("/?level=fog&seed=1")
  tab.click("Saffron at E9")
  expect playing.speech(tab)
    == "That puts Saffron over a roof at E9. Now pick a ring for Indigo, or another square for Saffron."
  tab.hover("Indigo at I7")
  tab.press("space")
  expect pins(tab) == "E9-I7"
  expect playing.speech(tab) == "That fits so far. Working forward, where did we go on beat 5?"
}

test "Enter with a modifier and a Fog's keys leave the preview alone, and a held X crosses once" {
  tab = errand_after(0)
  tab.hover("Saffron to D7")
  for key in ["ctrl+enter", "alt+enter", "p", "e"] {
    tab.press(key)
    expect pins(tab) == "D6-F2" and playing.position(tab, ".preview .saffron") == "210 390"
  }

  playing.hold(tab, "x")
  expect tab.name_of(css(".crossed.saffron")) == "Saffron to D7"
  tab.press("enter")
  expect pins(tab) == "D6-F2"
  for key in ["x", "enter"] { tab.press(key) }
  expect pins(tab) == "D6-F2 D7-F3" and tally(tab) == "0 grumbles, 0 hints"
}

type Act = point | point_away | arrow | tab_key | tap | broken_touch | hint | cross_key | pin_key

fn label_of(tab: BrowserTab, selector: Str) -> Text? {
  for position in 1..=tab.count(css(".target")) {
    ring = css("{selector}:nth-child({position})")
    if tab.count(ring) == 1 { return tab.name_of(ring) }
  }

  none
}

// The ring that's previewed, or else the one that has the focus. It's none if the focus is
// elsewhere.
fn tried_ring(tab: BrowserTab) -> Text? {
  focused = try label_of(tab, ".target:focus")
  label_of(tab, ".target.aimed") else focused
}

fn is_crossed(tab: BrowserTab, ring: Str) -> Bool {
  tab.count(css(".crossed[aria-label=\"{ring}\"]")) == 1
}

fn expect_to_cross(tab: BrowserTab) {
  ring = tried_ring(tab) else return
  was_crossed = is_crossed(tab, ring)
  tab.press("x")
  expect is_crossed(tab, ring) != was_crossed
}

// The ring's move is either pinned, or refused and so crossed out.
fn expect_to_pin(tab: BrowserTab, key: Str) {
  ring = tried_ring(tab) else return
  beat = current_beat(tab)
  tab.press(key)
  if current_beat(tab) == beat {
    expect is_crossed(tab, ring)
  } else {
    expect tab.name_of(css(".beat:has(+ [aria-current]) .pins")).contains(ring.replace("to", "at"))
    tab.press("b")
  }
}

// A session takes some seconds, so there are only a few.
test "after any gestures, the keys act on the move that's being tried" {
  set_time_limit(120s)
  tab = errand_after(0)
  var rng = random.new(each(0..4))
  for _ in 0..60 {
    ring = css(".target:nth-child({1 + rng.below(tab.count(css(".target")))})")
    match Act.all[rng.below(Act.all.size)] {
      :point => tab.hover(ring)
      :point_away => tab.hover(css("h1"))
      :arrow => tab.press(["up", "right", "down", "left"][rng.below(4)])
      :tab_key => {
        tab.press(["tab", "shift+tab"][rng.below(2)])
        expect tab.count(css(".target:focus:not(.aimed)")) == 0
      }
      :tap => tab.tap(ring)
      :broken_touch => {
        tab.finger_down(ring, 30.0, 30.0)
        tab.cancel_touch()
      }
      :hint => tab.press("h")
      :cross_key => expect_to_cross(tab)
      :pin_key => expect_to_pin(tab, ["enter", "space"][rng.below(2)])
    }
  }
}
