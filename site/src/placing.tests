// Fog 1 has its clearing at beat 4, where four places fit: E4-G8, E5-I7, E9-I7 and F9-J7.
import test_tabs { BrowserTab, css, open_tab }
import ./looking { on_map }
import ./motion { point }
import ./notation { square }
import ./playing { current_beat, fog_after, pins, place_at, position, speech, tally }
import ./stick

with test_tabs

// The squares that are named anywhere on the screen, leaving out the table of the whole map.
fn squares_named(tab: BrowserTab) -> List<Text> {
  shown = tab.texts(css("header, .panel")).join(" ")
  stick.all_squares().map(square => square.name()).filter(name => shown.contains(name))
}

test "a Fog opens at its clearing, with no geese, and no square in the commentary" {
  tab = open_tab("/?level=fog&seed=1")
  expect tab.count(css(".beat")) == 11 and current_beat(tab) == "4"
  expect tab.texts(css(".beat:has(.clearing) .remark"))
    == ["I’m over trees.", "Saffron is over a roof.", "Indigo is over trees."]
  expect tab.count(css(".fliers, .trail, .arc, .preview, .target, .pins, .flown")) == 0
  expect squares_named(tab) == [] and tab.name_of(css(".readout .indigo")) == "Indigo isn’t placed"
  expect speech(tab).starts_with("Nobody saw the take-off, but the fog cleared on beat 4.")
  expect tab.is_disabled("Back") and tab.is_disabled("Forward") and tab.is_disabled("Start over")
  tab.click("Errand")
  expect squares_named(tab) == ["F2", "E4", "D6"] and tab.count(css(".clearing")) == 0
}

// Each of Indigo's rings, which has to be drawn on the square that it names.
fn rings(tab: BrowserTab) -> List<Text> {
  var names = List<Text>()
  for position, box in tab.bounding_boxes(css(".target")) {
    label = tab.name_of(css(".target:nth-child({1 + position} of .target)"))
    name = label.strip_prefix("Indigo at ") else panic("the ring is Indigo's")
    expect (on_map(tab, box) - point(square(name))).length() < 0.05
    names.push(name)
  }

  names
}

test "a square for Saffron rings every square where Indigo could be, and trying them is free" {
  tab = open_tab("/?level=fog&seed=1")
  tab.click("Saffron at H6")
  expect rings(tab) == ["F2", "J2", "D4", "D8", "F10", "J10"] and squares_named(tab) == ["H6"]
  tab.hover("Indigo at D8")
  expect position(tab, ".preview .turtle") == "330 390" and squares_named(tab) == ["H6", "F7", "D8"]
  tab.right_click("Indigo at D8")
  tab.click("Indigo at D8")
  tab.click("Saffron at A1")
  expect rings(tab) == ["E3", "C5"] and tab.count(css(".crossed")) == 0
  tab.click("Saffron at H6")
  expect tab.name_of(css(".crossed")) == "Indigo at D8"
  tab.click("Saffron at H6")
  expect tab.count(css(".target")) == 0 and tab.is_visible("Saffron at D8")
  expect pins(tab) == "" and tally(tab) == "0 grumbles, 0 hints"
}

test "a place that goes against the clearing earns one grumble, and places nothing" {
  tab = open_tab("/?level=fog&seed=1")
  place_at(tab, "H6", "F2")
  expect speech(tab)
    .starts_with("No, no! On beat 4 I said “I’m over trees.” That would put me over")
  expect tab.texts(css("[aria-current] .broken")) == ["I’m over trees."]
  expect tab.count(css(".preview.refused")) == 1 and tab.count(css(".fliers")) == 0
  tab.click("Indigo at F2")
  tab.reload()
  tab.click("Saffron at H6")
  expect tab.name_of(css(".crossed")) == "Indigo at F2"
  expect pins(tab) == "" and tally(tab) == "1 grumble, 0 hints"
}

test "a place that fits puts the geese on the map, to be flown on from there" {
  tab = fog_after(0)
  expect tab.name_of(css(".pins")) == "Beat 4: Saffron at E9, Indigo at I7"
  expect position(tab, ".goose.saffron") == "270.0 510.0" and current_beat(tab) == "5"
  expect tab.count(css(".spot")) == 0 and tab.is_visible("Saffron to E5")
}

test "the geese can be placed by keys alone, with one tab stop before the rings" {
  tab = open_tab("/?level=fog&seed=1")
  tab.press_in("How to play", "tab")
  expect tab.is_focused("Saffron at E5")
  for key in [
    "left", "down", "down", "down", "down", "down", "down", "up", "right", "enter", "tab",
  ] {
    tab.press(key)
  }

  expect tab.attribute("Saffron at E9", "aria-pressed") == "true" and tab.is_focused("Indigo at C5")
  expect tab.attribute("Saffron at E9", "aria-description") == "Over a roof."
  tab.press("x")
  expect tab.name_of(css(".crossed")) == "Indigo at C5"
  for key in ["down", "down", "right", "right", "right", "right", "right", "right"] {
    tab.press(key)
  }

  expect tab.attribute(css(".aimed:focus"), "aria-description")
    == "Over trees. With Saffron at E9, and the turtle at G8."
  tab.press("enter")
  tab.press("w")
  tab.press("enter")
  expect pins(tab) == "E9-I7 E5-I7" and tally(tab) == "0 grumbles, 0 hints"
}

test "Back from the clearing offers the places again, and only another one lets go of the pins" {
  tab = fog_after(2)
  for _ in 0..3 { tab.click("Back") }
  expect tab.is_disabled("Back") and current_beat(tab) == "4"
  tab.click("Forward")
  expect current_beat(tab) == "5"
  tab.click("Back")
  place_at(tab, "H6", "F2")
  place_at(tab, "E9", "I7")
  expect pins(tab) == "E9-I7 E5-I7 F5-J7" and current_beat(tab) == "5"
  tab.click("Back")
  place_at(tab, "E4", "G8")
  expect pins(tab) == "E4-G8" and tab.count(css("dialog")) == 0
}
