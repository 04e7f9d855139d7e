import test_tabs { BrowserTab, css, wait }
import ./playing { migration, migration_after }

with test_tabs

const full = ":not(.older, .later)"

// The beats whose pins are drawn this way.
fn beats_drawn(tab: BrowserTab, how: Str) -> List<Int> {
  numbers = tab.texts(css(".pin{how}")).filter_map(number => number.to_int())
  List.filled_by(16, i => i + 1).filter(beat => numbers.has(beat))
}

test "only the last two beats flown are at full strength, until the puzzle is solved" {
  set_time_limit(120s)
  tab = migration_after(10)
  tab.set_reduced_motion(true)
  wait(2s)
  expect beats_drawn(tab, full) == [9, 10]
    and beats_drawn(tab, ".older") == [1, 2, 3, 4, 5, 6, 7, 8]
  tab.click("Back")
  expect beats_drawn(tab, full) == [8, 9] and beats_drawn(tab, ".later") == [10]
  for target in migration[9..] { tab.click(target) }
  expect beats_drawn(tab, full).size == 16 and tab.count(css(".older, .later")) == 0
}
