import test_tabs { css }
import ./playing { current_beat, errand_after, pins, tally }

with test_tabs

test "a flight can be pinned by the keyboard alone" {
  tab = errand_after(0)
  for key in ["down", "q", "a", "a", "q", "a", "right", "right", "up"] {
    tab.press(key)
    tab.press("enter")
  }

  expect pins(tab).ends_with("H5-J9 H4-J8") and tally(tab) == "0 grumbles, 0 hints"
}

test "each key for a move tries the one that the help says" {
  tab = errand_after(0)
  for (key, label, ring) in [
    ("up", "Try flying north", "Saffron to D5"),
    ("right", "Try flying east", "Saffron to E6"),
    ("down", "Try flying south", "Saffron to D7"),
    ("left", "Try flying west", "Saffron to C6"),
    ("q", "Try Saffron anticlockwise", "Saffron to H6"),
    ("w", "Try Saffron clockwise", "Saffron to B4"),
    ("a", "Try Indigo anticlockwise", "Indigo to B2"),
    ("s", "Try Indigo clockwise", "Indigo to H4"),
  ] {
    tab.press(key)
    expect tab.is_focused(ring)
    expect commands.any(command => command.keys == key and command.label == label)
  }
}

test "keys cross out a move, go back and forward, and ask for a hint" {
  tab = errand_after(1)
  tab.press("s")
  expect tab.is_focused("Indigo to H5")
  tab.press("w")
  tab.press("x")
  expect tab.name_of(css(".crossed")) == "Saffron to B5"
  tab.press("b")
  tab.press("b")
  expect current_beat(tab) == "1"
  tab.press("f")
  tab.press("f")
  expect current_beat(tab) == "2"
  tab.key_down("h")
  tab.key_repeat("h")
  expect tally(tab) == "0 grumbles, 1 hint"
}

test "a key for a move that would leave the map does nothing" {
  tab = errand_after(8)
  tab.press("right")
  tab.press("x")
  tab.press("enter")
  expect current_beat(tab) == "9" and tab.count(css(".preview, .crossed")) == 0
}

test "Enter pins the move that the mouse is trying, and not one that a key tried before" {
  tab = errand_after(0)
  tab.press("up")
  tab.hover("Saffron to D7")
  expect tab.is_visible("Both geese fly south.")
  tab.press("enter")
  expect pins(tab) == "D6-F2 D7-F3" and tally(tab) == "0 grumbles, 0 hints"
}

test "after a hint, X still crosses out the ring that has the focus" {
  tab = errand_after(0)
  tab.press("down")
  tab.press("h")
  tab.press("x")
  expect tab.is_focused("Saffron to D7") and tab.count(css(".crossed:focus")) == 1
}

test "Tab takes over from a finger" {
  tab = errand_after(0)
  tab.tap("Saffron to D7")
  tab.press("shift+tab")
  expect tab.is_focused("Indigo to G2") and tab.is_visible("Both geese fly east.")
}

test "Enter pins a ring at once, even after a touch on it that came to nothing" {
  tab = errand_after(0)
  tab.finger_down("Saffron to D7", 20.0, 20.0)
  tab.cancel_touch()
  tab.press("down")
  tab.press("enter")
  expect pins(tab) == "D6-F2 D7-F3"
}

test "Enter pins the move under the mouse, and doesn't press the button that was clicked last" {
  tab = errand_after(3)
  (clicks, score) = each(
    (["Saffron to H3", "Dead end"][..], "0 grumbles, 0 hints"),
    (["Hint"][..], "0 grumbles, 1 hint"),
  )
  for target in clicks { tab.click(target) }
  tab.hover("Indigo to D9")
  tab.press("enter")
  expect pins(tab) == "D6-F2 D7-F3 H7-F3 H7-D5 H7-D9" and tally(tab) == score
}

test "Enter pins the move under the mouse on a page that has just opened, and after a click" {
  tab = errand_after(0)
  tab.hover("Saffron to D7")
  tab.press("enter")
  expect pins(tab) == "D6-F2 D7-F3"
  tab.click("Saffron to H7")
  tab.hover("Indigo to D5")
  tab.press("enter")
  expect pins(tab) == "D6-F2 D7-F3 H7-F3 H7-D5" and tally(tab) == "0 grumbles, 0 hints"
}

test "a button that's tabbed to keeps Enter, though the mouse rests on a ring" {
  tab = errand_after(0)
  tab.hover("Indigo to F1")
  key = each("tab", "shift+tab")
  while not tab.is_focused("Hint") { tab.press(key) }
  for _ in 0..2 { tab.press("enter") }
  expect pins(tab) == "D6-F2" and tally(tab) == "0 grumbles, 2 hints"
}
