// Taking back a pin, by Dead end or by crossing out its ring.
import random
import test_tabs { BrowserTab, css, open_tab, wait }
import ./playing {
  Means, cross_out, crossed, current_beat, errand_after, fog_after, migration_astray, pins,
  position, speech, tally, three_pins, working,
}

with test_tabs

// Where the readout has the geese, once the mouse is off the map.
fn geese_read_out(tab: BrowserTab) -> Text {
  tab.hover(css("h1"))
  tab.texts(css(".readout :is(.saffron, .indigo)")).map(label => label.cut(' ').1 else "").join("-")
}

test "Dead end takes back the pin that the geese are at, and crosses it out for good" {
  tab = errand_after(3)
  for target in ["Saffron to H3", "Dead end"] { tab.click(target) }
  expect speech(tab)
    == "If you say so. I’ve crossed out “Saffron swings anticlockwise to H3” for beat 4."
  for _ in 0..2 {
    wait(1s)
    expect pins(tab) == "D6-F2 D7-F3 H7-F3 H7-D5" and geese_read_out(tab) == "H7-D5"
    expect position(tab, ".goose.saffron") == "450.0 390.0"
    expect crossed(tab) == ["Saffron to H3"] and tab.count(css(".trail.saffron .leg")) == 2
    expect tab.count(css(".preview")) == 0
    expect tab.is_disabled("Forward") and tally(tab) == "0 grumbles, 0 hints"
    tab.reload()
  }
}

test "a held key backs out one beat, and the crosses beyond are kept" {
  set_time_limit(120s)
  tab = migration_astray()
  key = each("d", "enter")
  if key == "enter" { tab.focus("Dead end") }
  playing.hold(tab, key)
  expect pins(tab) == "{three_pins} F7-J5 F3-J5"
  for _ in 0..2 { tab.press(key) }
  expect pins(tab) == three_pins
    and geese_read_out(tab) == "F3-J5"
    and crossed(tab) == ["Saffron to F7"]
  tab.right_click("Saffron to F7")
  expect pins(tab) == three_pins and crossed(tab) == []
  tab.click("Saffron to F7")
  expect crossed(tab) == ["Saffron to F3"]
}

test "Dead end at an earlier pin takes those beyond it too, and lets go of the ring being tried" {
  tab = migration_astray()
  for _ in 0..2 { tab.click("Back") }
  tab.tap("Saffron to F3")
  tab.click("Dead end")
  expect pins(tab) == three_pins and crossed(tab) == ["Saffron to F7"]
  expect tab.count(css(".aimed, .choices")) == 0
}

test "Dead end works backward in a Fog, and leaves the other end alone" {
  tab = fog_after(1)
  for target in [playing.backward, "Saffron from E10", "Indigo from G6", "Dead end"] {
    tab.click(target)
  }

  expect pins(tab) == "E10-I8 E9-I7 E5-I7" and geese_read_out(tab) == "E10-I8"
  expect working(tab) == playing.backward
  expect crossed(tab) == ["Indigo from G6"]
  expect speech(tab)
    == "If you say so. I’ve crossed out “Indigo swings clockwise from G6” for the step back to beat 2."
}

test "Dead end at the clearing takes back the place, and offers the places again" {
  tab = open_tab("/?level=fog&seed=1")
  playing.place_at(tab, "E5", "I7")
  for target in [playing.backward, "Saffron from F5", "Dead end"] { tab.click(target) }
  expect pins(tab) == "E5-I7" and crossed(tab) == ["Saffron from F5", "Indigo from J7"]
  tab.tap("Saffron from F5")
  tab.click("Dead end")
  expect pins(tab) == "" and tab.count(css(".fliers, .trail, .preview, .choices")) == 0
  expect working(tab) == "Place the geese"
  expect speech(tab).starts_with("If you say so. I’ve crossed out “Saffron at E5, Indigo at I7”.")
  tab.click("Saffron at E5")
  expect crossed(tab) == ["Indigo at I7"] and tally(tab) == "0 grumbles, 0 hints"
}

test "the turtle says the same of a right pin, and the next hint puts its ring back" {
  tab = errand_after(1)
  tab.click("Dead end")
  expect pins(tab) == "D6-F2" and crossed(tab) == ["Saffron to D7", "Indigo to F3"]
  expect speech(tab) == "If you say so. I’ve crossed out “Both geese fly south” for beat 1."
  expect tab.count(css(".narrator.chatty")) == 1

  // The button that had the focus is disabled now, and the keys still work.
  tab.press("h")
  expect crossed(tab) == [] and speech(tab).ends_with("so I’ve put it back.")
}

fn expect_no_way_to_back_out(tab: BrowserTab) {
  (shown, saved) = (tab.screen(), tab.stored(:local, "two-geese"))
  tab.press("d")
  expect tab.is_disabled("Dead end")
  expect tab.screen() == shown and tab.stored(:local, "two-geese") == saved
}

test "Dead end does nothing at a given take-off, while placing, or once the puzzle is solved" {
  set_time_limit(120s)
  fog = open_tab("/?level=fog&seed=1")
  expect_no_way_to_back_out(fog)
  playing.place_at(fog, "E9", "I7")
  fog.click("Back")
  expect_no_way_to_back_out(fog)

  tab = errand_after(0)
  expect_no_way_to_back_out(tab)
  for target in [playing.errand[0], "Back"] { tab.click(target) }
  expect_no_way_to_back_out(tab)
  for target in playing.errand { tab.click(target) }
  for _ in 0..=9 {
    expect_no_way_to_back_out(tab)
    tab.press("b")
  }
}

test "a Fog's take-off is a pin like any other, until the puzzle is solved" {
  tab = playing.fog_both_ways(0, 4)
  tab.press("d")
  expect pins(tab) == "D6-H8 D10-H8 E10-I8 E9-I7" and crossed(tab) == ["Indigo from F10"]
  expect speech(tab).ends_with("from F10” for the step back to the take-off.")
}

test "crossing out a pinned move's ring takes it back with those beyond, by any means" {
  set_time_limit(120s)
  tab = migration_astray()
  for _ in 0..3 { tab.click("Back") }
  cross_out(tab, "Saffron to F7", Means.all[each(0..3)])
  expect pins(tab) == three_pins and crossed(tab) == ["Saffron to F7"]
  expect speech(tab)
    == "If you say so. I’ve crossed out “Saffron swings anticlockwise to F7” for beat 4."
  expect tab.is_disabled("Forward") and tally(tab) == "0 grumbles, 0 hints"

  // The moves that were beyond it have no crosses.
  tab.right_click("Saffron to F7")
  expect pins(tab) == three_pins and speech(tab).starts_with("That fits")
  for target in playing.wrong_turn {
    expect crossed(tab) == []
    tab.click(target)
  }

  expect current_beat(tab) == "7"
}

test "crossing out another ring leaves the pins alone" {
  tab = migration_astray()
  for _ in 0..3 { tab.click("Back") }
  tab.right_click("Indigo to J1")
  expect pins(tab) == "{three_pins} F7-J5 F3-J5 F3-H7" and crossed(tab) == ["Indigo to J1"]
  expect speech(tab).starts_with("That fits")
}

test "crossing out the pinned place's ring takes back both ends, by any means" {
  set_time_limit(120s)
  tab = fog_after(1)
  for target in [playing.backward, "Saffron from E10", "Place the geese", "Saffron at E9"] {
    tab.click(target)
  }

  tab.right_click("Indigo at C5")
  expect pins(tab) == "E10-I8 E9-I7 E5-I7"
  cross_out(tab, "Indigo at I7", Means.all[each(0..3)])
  expect pins(tab) == "" and crossed(tab) == ["Indigo at C5", "Indigo at I7"]
  expect speech(tab)
    == "If you say so. I’ve crossed out “Saffron at E9, Indigo at I7”. Where else could we have been on beat 4?"
  tab.right_click("Indigo at I7")
  expect pins(tab) == "" and tally(tab) == "0 grumbles, 0 hints"
  tab.click("Indigo at I7")
  expect pins(tab) == "E9-I7"
}

test "the turtle says when the pin's ring was the last one left" {
  tab = errand_after(1)
  tab.click("Back")
  for name in ["D5", "E6", "C6", "B4", "H6"] { tab.right_click("Saffron to {name}") }
  for target in ["Indigo to H4", "Indigo to B2", "Saffron to D7"] { tab.right_click(target) }
  expect speech(tab)
    == "If you say so. I’ve crossed out “Both geese fly south” for beat 1. You’ve crossed out every move, and we certainly went somewhere. Rub one out."

  fog = fog_after(0)
  for target in ["Back", "Saffron at E9"] { fog.click(target) }
  for name in ["C5", "G5", "A7", "I7"] { fog.right_click("Indigo at {name}") }
  expect speech(fog).ends_with(
    "I7”. You’ve crossed out every ring for Indigo from there. Try another square for Saffron."
  )
}

// Hints make the pins here, since they put back a right move that's been crossed out.
test "whatever keys came before, D takes back just the pin that the geese are at, for nothing" {
  set_time_limit(240s)
  tab = open_tab("/?level={each("fog", "crossing")}&seed=7")
  var rng = random.new(0), times = 0
  for _ in 0..90 {
    key = ["h", "h", "h", "h", "h", "h", "b", "f", "e", "q", "x", "d"][rng.below(12)]
    if key != "d" or tab.is_disabled("Dead end") {
      tab.press(key)
    } else {
      (before, score, at) = (pins(tab), tally(tab), geese_read_out(tab))
      tab.press("d")
      if tab.count(css("dialog")) > 0 { tab.click("Let them go") }
      expect pins(tab).size < before.size and tally(tab) == score
      expect pins(tab) == ""
        or before.starts_with("{pins(tab)} {at}")
        or before.ends_with("{at} {pins(tab)}")
      times += 1
    }

    if tab.count(css("dialog")) > 0 { tab.click("Let them go") }
  }

  expect times >= 3
}
