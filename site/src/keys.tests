// The letters and the arrows. Enter and Space are tested in aim.tests.
import test_tabs { css }
import ./playing { current_beat, errand_after, pins, tally }

with test_tabs

test "a flight can be pinned by the keyboard alone" {
  tab = errand_after(0)
  for key in ["down", "q", "a", "a", "q", "a", "right", "right", "up"] {
    tab.press(key)
    tab.press("enter")
  }

  expect pins(tab).ends_with("H5-J9 H4-J8") and tally(tab) == "0 grumbles, 0 hints"
}

test "each key for a move tries the one that the help says" {
  tab = errand_after(0)
  for (key, label, ring) in [
    ("up", "Try flying north", "Saffron to D5"),
    ("right", "Try flying east", "Saffron to E6"),
    ("down", "Try flying south", "Saffron to D7"),
    ("left", "Try flying west", "Saffron to C6"),
    ("q", "Try Saffron anticlockwise", "Saffron to H6"),
    ("w", "Try Saffron clockwise", "Saffron to B4"),
    ("a", "Try Indigo anticlockwise", "Indigo to B2"),
    ("s", "Try Indigo clockwise", "Indigo to H4"),
  ] {
    tab.press(key)
    expect tab.is_focused(ring)
    expect commands.any(command => command.keys == key and command.label == label)
  }
}

test "keys cross out a move, go back and forward, and ask for a hint" {
  tab = errand_after(1)
  tab.press("s")
  expect tab.is_focused("Indigo to H5")
  tab.press("w")
  tab.press("x")
  expect tab.name_of(css(".crossed")) == "Saffron to B5"
  tab.press("b")
  tab.press("b")
  expect current_beat(tab) == "1"
  tab.press("f")
  tab.press("f")
  expect current_beat(tab) == "2"
  tab.key_down("h")
  tab.key_repeat("h")
  expect tally(tab) == "0 grumbles, 1 hint"
}

test "a key for a move that would leave the map does nothing" {
  tab = errand_after(8)
  tab.press("right")
  tab.press("x")
  tab.press("enter")
  expect current_beat(tab) == "9" and tab.count(css(".preview, .crossed")) == 0
}
