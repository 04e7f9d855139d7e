// Enter is for the ring that's previewed, unless the player has taken it somewhere else.
import test_tabs { BrowserTab, becomes_true, css, open_tab, wait }
import ./playing { current_beat, errand_after, pins, question, tally }

with test_tabs

// All that a press could change.
fn outcome(tab: BrowserTab) -> List<Text> {
  [tab.address(), pins(tab), current_beat(tab), tally(tab), question(tab)]
}

// There's one of each kind of button and link that's off the map.
const controls: [Str; 9] = [
  "Errand",
  "New map",
  "How to play",
  "Beat 2: Saffron at H7, Indigo at F3",
  "Back",
  "Forward",
  "Dead end",
  "Hint",
  "Start over",
]

// Every control works here, since the geese have gone back a beat.
fn errand_under_way(browser: Str) -> BrowserTab {
  tab = open_tab("/?level=errand&seed=1", browser)
  for target in playing.errand[..3] + ["Back"] { tab.click(target) }
  tab
}

test "whatever was clicked before, Enter does just what a click on the previewed ring does" {
  set_time_limit(120s)
  control = controls[each(0..9)]
  (tab, clicker) = (errand_under_way("keys"), errand_under_way("mouse"))
  tab.click(control)
  if control == "New map" { clicker.visit(tab.address()) } else { clicker.click(control) }
  for it in [tab, clicker] { it.press("escape") }

  ring = css(".target:nth-child(1 of :not(.crossed))")
  before = outcome(tab)
  wait(1s)
  tab.hover(ring)
  tab.key_down("enter")
  for _ in 0..2 { tab.key_repeat("enter") }
  clicker.click(ring)
  expect outcome(tab) == outcome(clicker) and outcome(tab) != before
}

test "whatever is tabbed to, Enter does just what a click on it does, with the mouse on a ring" {
  set_time_limit(120s)
  control = controls[each(0, 2, 3, 4, 5, 6, 7, 8)]
  (tab, clicker) = (errand_under_way("keys"), errand_under_way("mouse"))
  tab.hover("Saffron to H6")
  tab.press("tab")
  while not tab.is_focused(control) { tab.press("tab") }
  tab.press("enter")
  clicker.click(control)
  expect outcome(tab) == outcome(clicker)
}

// H6 has a ring on beat 1, and again on beat 3.
test "a ring that comes up under a resting mouse doesn't take Enter, and one that's tried does" {
  set_time_limit(120s)
  tab = errand_after(4)
  tab.click("Take-off: Saffron at D6, Indigo at F2")
  tab.hover("Saffron to H6")
  while not tab.is_focused("Forward") { tab.press("tab") }
  for _ in 0..2 { tab.press("enter") }
  expect becomes_true(1s, () => tab.count(css(".aimed:hover")) == 1)
  tab.press("enter")
  expect current_beat(tab) == "4" and tally(tab) == "0 grumbles, 0 hints"

  match each("mouse", "key", "finger") {
    "mouse" => tab.hover("Saffron to H3")
    "key" => tab.press("q")
    else => tab.tap("Saffron to H3")
  }

  tab.press("enter")
  expect pins(tab) == "D6-F2 D7-F3 H7-F3 H7-D5 H3-D5"
}

test "a button that a screen reader moves to keeps Enter, as if it were tabbed to" {
  tab = errand_after(0)
  tab.hover("Indigo to F1")
  tab.focus("Hint")
  tab.press("enter")
  expect pins(tab) == "D6-F2" and tally(tab) == "0 grumbles, 1 hint"
}

test "a button that's tapped, or that gets the focus back from a dialog, doesn't take Enter" {
  tab = errand_after(1)
  tab.tap("Saffron to H7")
  for target in each(["Cross out", "Rub out"], ["How to play", "Let’s fly"]) {
    tab.tap(target)
    wait(1s)
  }

  tab.press("enter")
  expect pins(tab) == "D6-F2 D7-F3 H7-F3" and tab.count(css("dialog")) == 0
}

test "with nothing previewed, Enter presses the button that was clicked last" {
  tab = errand_after(3)
  tab.click("Back")
  for target in ["Indigo to D5", css("h1")] { tab.hover(target) }
  tab.press("enter")
  expect current_beat(tab) == "2" and pins(tab) == "D6-F2 D7-F3 H7-F3 H7-D5"
}

test "Enter pins a previewed place while the focus is off the map" {
  tab = open_tab("/?level=fog&seed=1")
  for target in ["Saffron at E9", "How to play", "Let’s fly"] { tab.click(target) }
  tab.hover("Indigo at I7")
  tab.press("enter")
  expect pins(tab) == "E9-I7" and tab.count(css("dialog")) == 0
}

// A ring that a finger has tapped stays previewed behind each of them.
test "an open question, help or menu keeps Enter" {
  set_time_limit(120s)
  tab = errand_after(1)
  (opener, popup) =
    each(("Start over", "dialog"), ("How to play", "dialog"), ("Errand: levels and more", ".menu"))
  if popup == ".menu" { tab.resize(360, 640) }
  for target in ["Saffron to H7", opener] { tab.tap(target) }
  expect tab.count(css(popup)) == 1 and tab.count(css(".aimed")) == 1
  tab.press("enter")
  expect pins(tab) == "D6-F2 D7-F3"
}

test "a finger's Cross out button can be tabbed to and pressed" {
  tab = errand_after(0)
  tab.tap(css(".target:last-child"))
  while not tab.is_focused("Cross out") { tab.press("tab") }
  tab.press("enter")
  expect tab.count(css(".crossed")) == 1 and tally(tab) == "0 grumbles, 0 hints"
}

test "Space pins the place that the mouse is trying, though Saffron's square has the focus" {
  tab = open_tab("/?level=fog&seed=1")
  tab.click("Saffron at E9")
  expect playing.speech(tab)
    == "That puts Saffron over a roof at E9. Now pick a ring for Indigo, or another square for Saffron."
  tab.hover("Indigo at I7")
  tab.press("space")
  expect pins(tab) == "E9-I7"
  expect playing.speech(tab) == "That fits so far. Working forward, where did we go on beat 5?"
}

test "Enter with a modifier and a Fog's keys leave the preview alone, and a held X crosses once" {
  tab = errand_after(0)
  tab.hover("Saffron to D7")
  for key in ["ctrl+enter", "alt+enter", "p", "e"] {
    tab.press(key)
    expect pins(tab) == "D6-F2" and playing.position(tab, ".preview .saffron") == "210 390"
  }

  playing.hold(tab, "x")
  expect tab.name_of(css(".crossed.saffron")) == "Saffron to D7"
  tab.press("enter")
  expect pins(tab) == "D6-F2"
  for key in ["x", "enter"] { tab.press(key) }
  expect pins(tab) == "D6-F2 D7-F3" and tally(tab) == "0 grumbles, 0 hints"
}
