// A player may change between mouse, keys and finger at any moment.
import random
import test_tabs { BrowserTab, css }
import ./playing { current_beat, errand_after }

with test_tabs

type Gesture =
  | point
  | point_away
  | arrow
  | tab_key
  | tap
  | broken_touch
  | hint
  | cross_key
  | pin_key

fn label_of(tab: BrowserTab, selector: Str) -> Text? {
  for position in 1..=tab.count(css(".target")) {
    ring = css("{selector}:nth-child({position})")
    if tab.count(ring) == 1 { return tab.name_of(ring) }
  }

  none
}

// The ring that's previewed, or else the one that has the focus. It's none if the focus is
// elsewhere.
fn tried_ring(tab: BrowserTab) -> Text? {
  focused = try label_of(tab, ".target:focus")
  label_of(tab, ".target.aimed") else focused
}

fn is_crossed(tab: BrowserTab, ring: Str) -> Bool {
  tab.count(css(".crossed[aria-label=\"{ring}\"]")) == 1
}

fn expect_to_cross(tab: BrowserTab) {
  ring = tried_ring(tab) else return
  was_crossed = is_crossed(tab, ring)
  tab.press("x")
  expect is_crossed(tab, ring) != was_crossed
}

// The ring's move is either pinned, or refused and so crossed out.
fn expect_to_pin(tab: BrowserTab, key: Str) {
  ring = tried_ring(tab) else return
  beat = current_beat(tab)
  tab.press(key)
  if current_beat(tab) == beat {
    expect is_crossed(tab, ring)
  } else {
    expect tab.name_of(css(".beat:has(+ [aria-current]) .pins")).contains(ring.replace("to", "at"))
    tab.press("b")
  }
}

// A session takes some seconds, so there are only a few.
test "after any gestures, the keys act on the move that's being tried" {
  set_time_limit(120s)
  tab = errand_after(0)
  var rng = random.new(each(0..4))
  for _ in 0..60 {
    ring = css(".target:nth-child({1 + rng.below(tab.count(css(".target")))})")
    match Gesture.all[rng.below(Gesture.all.size)] {
      :point => tab.hover(ring)
      :point_away => tab.hover(css("h1"))
      :arrow => tab.press(["up", "right", "down", "left"][rng.below(4)])
      :tab_key => {
        tab.press(["tab", "shift+tab"][rng.below(2)])
        expect tab.count(css(".target:focus:not(.aimed)")) == 0
      }
      :tap => tab.tap(ring)
      :broken_touch => {
        tab.finger_down(ring, 30.0, 30.0)
        tab.cancel_touch()
      }
      :hint => tab.press("h")
      :cross_key => expect_to_cross(tab)
      :pin_key => expect_to_pin(tab, ["enter", "space"][rng.below(2)])
    }
  }
}
