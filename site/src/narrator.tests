import test_tabs { BrowserTab, css, open_tab }
import ./playing { current_beat, errand_after, pins, tally }

with test_tabs

test "the turtle begins by saying how far ahead the player must read" {
  tab = open_tab("/")
  expect playing.speech(tab).ends_with("pick the ring that fits beat 1.")
  for (level, beats) in [("Errand", "1 beat"), ("Crossing", "2 beats"), ("Migration", "3 beats")] {
    tab.click(level)
    expect playing.speech(tab).ends_with("read up to {beats} ahead.")
  }
}

test "the turtle says why he objects to a move" {
  tab = errand_after(0)
  tab.click("Saffron to D5")
  expect playing.speech(tab)
    == "No, no! I said “Indigo is over trees.” That would have her over a roof at F1."
  tab.click("Saffron to E6")
  expect playing.speech(tab)
    .ends_with("“A goose is over a pond.” They’d be over grass at E6 and trees at G2.")
  tab.click("Saffron to D7")
  expect playing.speech(tab) == "That fits what I’ve said so far. Where did we go on beat 2?"
  tab.click("Indigo to H5")
  expect playing.speech(tab).ends_with("“I’m over a roof.” That would put me over grass at F6.")
  tab.click("Saffron to H7")
  tab.click("Saffron to G7")
  expect playing.speech(tab).ends_with("“We turned.” You have us flying straight west.")
  expect tally(tab) == "4 grumbles, 0 hints"
}

test "the same mistake made twice earns one grumble" {
  tab = errand_after(0)
  tab.double_click("Saffron to D5")
  tab.click("Indigo to F1")
  expect tally(tab) == "1 grumble, 0 hints"
}

test "a dead end costs nothing, and Back and Forward step along the pins" {
  tab = errand_after(3)
  tab.click("Saffron to H3")
  expect tab.is_disabled("Forward")
  for _ in 0..4 { tab.click("Back") }
  expect tab.is_disabled("Back") and current_beat(tab) == "1"
  for _ in 0..3 { tab.click("Forward") }
  tab.click("Indigo to D9")
  expect pins(tab).ends_with("H7-D5 H7-D9") and tally(tab) == "0 grumbles, 0 hints"
}

test "the turtle notices when every move is crossed out" {
  tab = errand_after(8)
  for name in ["H4", "H6", "G5", "F7"] { tab.right_click("Saffron to {name}") }
  expect playing.speech(tab).starts_with("That fits")
  tab.right_click("Indigo to F9")
  expect playing.speech(tab).starts_with("You’ve crossed out every move from here.")
}

test "at the take-off, the turtle doesn't suggest going back" {
  tab = errand_after(0)
  for name in ["D5", "E6", "D7", "C6", "B4", "H6"] { tab.right_click("Saffron to {name}") }
  for name in ["H4", "B2"] { tab.right_click("Indigo to {name}") }
  expect playing.speech(tab).ends_with("we certainly went somewhere. Rub one out.")
}

test "on a Hop, where every pin is right, the turtle doesn't suggest going back" {
  tab = open_tab("/?level=hop&seed=1")
  while current_beat(tab) == "1" { tab.click("Hint") }
  for position in 1..=tab.count(css(".target")) {
    ring = ".target:nth-child({position})"
    if tab.count(css("{ring}.crossed")) == 0 { tab.right_click(css(ring)) }
  }

  expect playing.speech(tab).ends_with("we certainly went somewhere. Rub one out.")
}

// The mouths were matched to these names by eye.
fn face(tab: BrowserTab) -> Text {
  mouths: [(Str, Str); 3] = [
    ("talking", "M43 41q5 1.5"), ("frowning", "M42 46q6 -6"), ("beaming", "M40 40h16"),
  ]
  mouths
    .filter(it => tab.count(css(".narrator path[d*=\"{it.1}\"]")) == 1)
    .map(it => it.0)
    .join(" ")
}

test "the turtle frowns at a mistake, and beams when they land" {
  tab = errand_after(8)
  expect face(tab) == "talking"
  tab.click("Saffron to G5")
  expect face(tab) == "frowning"
  tab.click("Indigo to J8")
  expect face(tab) == "beaming"
}

test "on a Hop, where every pin is right, the turtle remembers each" {
  tab = open_tab("/?level=hop&seed=1")
  tab.click("Indigo to C6")
  expect tab.is_visible("Beat 1: Saffron at G8, Indigo at C6")
  expect playing.speech(tab) == "Yes, I remember that. Now, where did we go on beat 2?"
}
