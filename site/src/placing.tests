// Fog 1 has its clearing at beat 4, where four places fit: E4-G8, E5-I7, E9-I7 and F9-J7.
import test_tabs { BrowserTab, css, open_tab }
import ./playing { current_beat, pins, speech, tally }
import ./stick

with test_tabs

// The squares that are named anywhere on the screen, leaving out the table of the whole map.
fn squares_named(tab: BrowserTab) -> List<Text> {
  shown = tab.texts(css("header, .panel")).join(" ")
  stick.all_squares().map(square => square.name()).filter(name => shown.contains(name))
}

test "a Fog opens at its clearing, with no geese, and no square in the commentary" {
  tab = open_tab("/?level=fog&seed=1")
  expect tab.count(css(".beat")) == 11 and current_beat(tab) == "4"
  expect tab.texts(css(".beat:has(.clearing) .remark"))
    == ["I’m over trees.", "Saffron is over a roof.", "Indigo is over trees."]
  expect tab.count(css(".fliers, .trail, .arc, .preview, .target, .pins, .flown")) == 0
  expect squares_named(tab) == [] and tab.name_of(css(".readout .indigo")) == "Indigo isn’t placed"
  expect speech(tab).starts_with("Nobody saw the take-off, but the fog cleared on beat 4.")
  expect tab.is_disabled("Back") and tab.is_disabled("Forward") and tab.is_disabled("Start over")
  tab.click("Errand")
  expect squares_named(tab) == ["F2", "E4", "D6"] and tab.count(css(".clearing")) == 0
}
