// What a reload finds, whatever has been saved. Tabs that share a logbook are tested in
// other_tabs.tests, and saves that fail in unsaved.tests.
import test_tabs { BrowserTab, css, open_tab }
import ./playing { crossed, errand_after, pins, tally, ten_pins }

with test_tabs

test "a reload keeps the pins, the crosses and the tally" {
  tab = errand_after(1)
  tab.click("Saffron to B5")
  tab.reload()
  expect pins(tab) == "D6-F2 D7-F3" and tally(tab) == "1 grumble, 0 hints"
  expect tab.name_of(css(".crossed")) == "Saffron to B5"
}

test "a level is marked once it's solved" {
  tab = errand_after(8)
  expect not tab.is_visible("Errand, solved")
  tab.click("Indigo to J8")
  expect tab.is_visible("Errand, solved") and tab.is_visible("Hop")
}

fn saved_hop(moves: [Str]) -> Text {
  `{"entries":[{"edition":{"level":"hop","seed":1},"notes":{"moves":[` + moves.join(",") + "]}}]}"
}

test "a level is marked just when its saved moves solve it, whichever level is open" {
  north = `{"glide":"north"}`
  (indigo, saffron) = (`{"swing":["indigo","clockwise"]}`, `{"swing":["saffron","anticlockwise"]}`)
  right: List<Str> = [indigo, north, north, indigo, saffron, north]
  tab = open_tab("/?level=hop&seed=1")
  for (moves, pinned) in [
    (List.filled(6, north), 0),
    (right[..5] + [indigo], 5),
    (right, 6),
    (right + [north], 6),
  ] {
    tab.store(:local, "two-geese", saved_hop(moves))
    tab.visit("/?level=hop&seed=1")
    expect tab.count(css(".pins")) == 1 + pinned
    expect tab.is_visible("Hop, solved") == (pinned == 6)
    tab.click("Errand")
    expect tab.texts(css("nav small")) == [
      if pinned == 6 { "✓ solved" } else { "6 beats" },
      "9 beats",
      "12 beats",
      "16 beats",
      "10 beats",
    ]
    tab.visit("/?level=hop&seed=2")
    expect not tab.is_visible("Hop, solved")
  }
}

test "the game goes on from a saved tally that's impossible" {
  tab = errand_after(0)
  (entry, most) = (`{"entries":[{"edition":{"level":"errand","seed":1},"notes":`, Int.max_value())
  for (saved, shown) in [
    (-3, "1 grumble, 1 hint"),
    (most, "{most.with_commas()} grumbles, {most.with_commas()} hints"),
  ] {
    tab.store(:local, "two-geese", entry + "\{\"grumbles\":{saved},\"hints\":{saved}\}\}]\}")
    tab.reload()
    tab.click("Saffron to D5")
    tab.click("Hint")
    expect tally(tab) == shown
  }
}

test "the game goes on when what's saved is damaged, or nothing can be saved" {
  tab = errand_after(1)
  tab.store(:local, "two-geese", "\{ not json")
  tab.reload()
  tab.set_storage_full(true)
  for target in playing.errand[..2] { tab.click(target) }
  expect pins(tab) == "D6-F2 D7-F3 H7-F3"
}

test "a damaged logbook starts afresh, and its old text is kept" {
  tab = errand_after(2)
  tab.store(:local, "two-geese", "\{ not json")
  tab.reload()
  tab.click("Saffron to D7")
  expect pins(tab) == "D6-F2 D7-F3" and tab.stored(:local, "two-geese.unread") == "\{ not json"
}

// The page wrote this before there was a Fog, after ten pins and a cross.
const old_logbook = `{"entries":[{"edition":{"level":"migration","seed":7},"notes":{"moves":[{"glide":"east"},{"swing":["saffron","clockwise"]},{"swing":["saffron","clockwise"]},{"swing":["indigo","clockwise"]},{"swing":["indigo","clockwise"]},{"glide":"north"},{"swing":["saffron","clockwise"]},{"swing":["saffron","clockwise"]},{"swing":["indigo","clockwise"]},{"swing":["saffron","anticlockwise"]}],"crosses":[{"index":10,"saffron":{"x":9,"y":5},"indigo":{"x":5,"y":3},"move":{"glide":"south"}}],"grumbles":0,"hints":0}}]}`

test "a logbook from before the Fog keeps its Migration, which leads on to the Fog" {
  set_time_limit(120s)
  tab = open_tab("/?level=migration&seed=7")
  tab.store(:local, "two-geese", old_logbook)
  tab.reload()
  expect pins(tab) == ten_pins
  tab.click("Fog")
  for _ in 0..8 { tab.click("Hint") }
  expect not pins(tab).is_empty()
  tab.visit("/?level=migration&seed=7")
  expect pins(tab) == ten_pins and tab.name_of(css(".crossed.saffron")) == "Saffron to J7"
  for target in playing.migration[10..] { tab.click(target) }
  tab.click("Try the Fog")
  expect tab.address() == "/?level=fog&seed=7" and tally(tab) == "0 grumbles, 8 hints"
}

// In Errand 1, the old page saved this after two pins, and then a cross on the first.
const pinned_and_crossed = `{"entries":[{"edition":{"level":"errand","seed":1},"notes":{"moves":[{"glide":"south"},{"swing":["saffron","anticlockwise"]}],"crosses":[{"index":0,"saffron":{"x":3,"y":5},"indigo":{"x":5,"y":1},"move":{"glide":"south"}}],"grumbles":0,"hints":0}}]}`

fn old_errand() -> BrowserTab {
  tab = open_tab("/?level=errand&seed=1")
  tab.store(:local, "two-geese", pinned_and_crossed)
  tab.reload()
  tab
}

test "a pin that was saved with a cross on it opens with both, and outlasts the cross" {
  tab = old_errand()
  for _ in 0..2 { tab.click("Back") }
  expect pins(tab) == "D6-F2 D7-F3 H7-F3" and crossed(tab) == ["Saffron to D7", "Indigo to F3"]
  tab.right_click("Saffron to D7")
  expect pins(tab) == "D6-F2 D7-F3 H7-F3" and crossed(tab) == []
}

test "Dead end takes back a pin that was saved with a cross on it, and keeps the cross" {
  tab = old_errand()
  for _ in 0..2 { tab.click("Dead end") }
  expect pins(tab) == "D6-F2" and crossed(tab) == ["Saffron to D7", "Indigo to F3"]
}
