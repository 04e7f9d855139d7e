// What a screen reader can read of the map.
import test_tabs { BrowserTab, css, role }
import ./looking { picture }
import ./playing { errand_after }

with test_tabs

// The words for a square, which is found by its row and column, counting from 1.
fn read_out(tab: BrowserTab, row: Int, column: Int) -> Text {
  tab.texts(css("table tbody tr:nth-of-type({row}) td:nth-of-type({column})")).join("")
}

test "a screen reader can read the map before any move" {
  tab = errand_after(0)
  expect tab.count(role(:cell)) == 100 and tab.count(role(:table, "The map’s ground")) == 1
  expect [(1, 1), (1, 10), (5, 7), (8, 4), (10, 1)].map(
    ((row, column)) => read_out(tab, row, column)
  ) == ["A1, grass", "J1, a pond", "G5, a roof", "D8, trees", "A10, a roof"]
  tab.press("up")
  expect tab.is_focused("Saffron to D5") and tab.is_visible("Both geese fly north.")
}

table words_for(drawn: Str) -> Str {
  "tuft"   => "grass"
  "ripple" => "a pond"
  "tiles"  => "a roof"
  "leaves" => "trees"
  else     => "something else"
}

// This goes by the shapes on each square, and doesn't ask the page's code what the ground is.
fn expect_to_read_what_is_drawn(tab: BrowserTab) {
  letters = tab.texts(css(".letters span"))
  expect tab.texts(css("th[scope=col]")) == ["Row"] + letters
  expect tab.texts(css("th[scope=row]")) == tab.texts(css(".digits span"))
  expect tab.count(css("[aria-hidden] table, [role=img] table")) == 0
  for row in 1..=10 {
    drawn = letters.map(
      letter => "{letter}{row}, {words_for(picture(tab, "[data-square={letter}{row}]"))}"
    )
    expect tab.texts(css("tbody tr:nth-child({row}) td")) == drawn
  }
}

test "the ground that's read out is the ground that's drawn, on any map and at any beat" {
  set_time_limit(120s)
  tab = errand_after(each(0, 4, 9))
  tab.press("b")
  expect_to_read_what_is_drawn(tab)
  tab.click("New map")
  tab.click("Crossing")
  tab.resize(360, 640)
  expect_to_read_what_is_drawn(tab)
}

test "Tab still goes from the top of the page to the rings, and from those to the commentary" {
  tab = errand_after(0)
  tab.press_in("How to play", "tab")
  expect tab.is_focused(css(".target:first-child"))
  tab.press_in(css(".target:last-child"), "tab")
  expect tab.is_focused("Take-off: Saffron at D6, Indigo at F2")
}
