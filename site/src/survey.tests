// What a screen reader can read of the map.
import test_tabs { BrowserTab, css, role }
import ./playing { errand_after }

with test_tabs

// The words for a square, which is found by its row and column, counting from 1.
fn read_out(tab: BrowserTab, row: Int, column: Int) -> Text {
  tab.texts(css("table tbody tr:nth-of-type({row}) td:nth-of-type({column})")).join("")
}

test "a screen reader can read the map before any move" {
  tab = errand_after(0)
  expect tab.count(role(:cell)) == 100 and tab.count(role(:table, "The map’s ground")) == 1
  expect [(1, 1), (1, 10), (5, 7), (8, 4), (10, 1)].map(
    ((row, column)) => read_out(tab, row, column)
  ) == ["A1, grass", "J1, a pond", "G5, a roof", "D8, trees", "A10, a roof"]
  tab.press("up")
  expect tab.is_focused("Saffron to D5") and tab.is_visible("Both geese fly north.")
}
