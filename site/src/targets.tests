import test_tabs { BrowserTab, css }
import ./looking { on_map, picture }
import ./motion { Point, point }
import ./notation { square }
import ./playing { errand_after }

with test_tabs

fn ring(label: Str) -> Text { ".target[aria-label=\"{label}\"]" }

fn middle_of(tab: BrowserTab, selector: Str) -> Point {
  on_map(tab, tab.bounding_box(css(selector)))
}

// Saffron takes off from D6, and Indigo from F2.
test "each ring is on its square, with an arrow and words that agree" {
  tab = errand_after(0)
  for (label, drawn, description) in [
    ("Saffron to D5", "saffron up", "Over grass. Both geese fly north."),
    ("Saffron to E6", "saffron right", "Over grass. Both geese fly east."),
    ("Saffron to D7", "saffron down", "Over a pond. Both geese fly south."),
    ("Saffron to C6", "saffron left", "Over grass. Both geese fly west."),
    ("Saffron to B4", "saffron clockwise", "Over grass. Saffron swings clockwise to B4."),
    ("Saffron to H6", "saffron anticlockwise", "Over a roof. Saffron swings anticlockwise to H6."),
    ("Indigo to F1", "indigo up", "Over a roof. Both geese fly north."),
    ("Indigo to G2", "indigo right", "Over trees. Both geese fly east."),
    ("Indigo to F3", "indigo down", "Over trees. Both geese fly south."),
    ("Indigo to E2", "indigo left", "Over grass. Both geese fly west."),
    ("Indigo to H4", "indigo clockwise", "Over a pond. Indigo swings clockwise to H4."),
    ("Indigo to B2", "indigo anticlockwise", "Over a roof. Indigo swings anticlockwise to B2."),
  ] {
    expect picture(tab, ring(label)) == drawn
    expect tab.attribute(label, "aria-description") == description
    expect (middle_of(tab, ring(label)) - point(square(label[label.size - 2..]))).length() < 0.05
  }
}

test "a glide's arrow is on the side of its ring that it points to" {
  tab = errand_after(0)
  for name in ["D5", "E6", "D7", "C6"] {
    (from, to) = (point(square("D6")), point(square(name)))
    arrow = middle_of(tab, "{ring("Saffron to {name}")} .mark")
    expect (arrow - (to + (to - from) * 0.4)).length() < 0.05
  }
}
