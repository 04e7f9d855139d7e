import test_tabs { css, open_tab }
import ./setter
import ./stick

with test_tabs

test "every square is drawn with its own ground" {
  tab = open_tab("/")
  countryside = setter.set(:errand, 1).clues.land
  for square in stick.all_squares() {
    drawn = tab.attribute(css("[data-square={square.name()}] > g"), "class") else ""
    expect drawn.words().list().has(countryside.at(square).name)
  }
}
