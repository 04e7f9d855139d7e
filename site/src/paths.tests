import test_tabs { BrowserTab, css, wait }
import ./looking { beats_drawn, on_map }
import ./playing { migration, migration_after }

with test_tabs

const full = ":not(.older, .later)"

test "only the last two beats flown are at full strength, until the puzzle is solved" {
  set_time_limit(120s)
  tab = migration_after(10)
  tab.set_reduced_motion(true)
  wait(2s)
  expect beats_drawn(tab, full) == [9, 10]
    and beats_drawn(tab, ".older") == [1, 2, 3, 4, 5, 6, 7, 8]
  tab.click("Back")
  expect beats_drawn(tab, full) == [8, 9] and beats_drawn(tab, ".later") == [10]
  for target in migration[9..] { tab.click(target) }
  expect beats_drawn(tab, full).size == 16 and tab.count(css(".older, .later")) == 0
}

// A ring's mark is a disc that's over a quarter of a square wide, and so is a pin at full strength.
fn expect_no_old_pin_in_the_way(tab: BrowserTab) {
  side = tab.bounding_box(css(".map > svg")).width / 10.0
  marks = tab.bounding_boxes(css(".mark")).map(mark => (on_map(tab, mark), mark.width / side / 2.0))
  for dot in tab.bounding_boxes(css(".pin.older circle, .start")) { expect dot.width < side / 8.0 }
  for number in tab.bounding_boxes(css(".pin.older text")) {
    point = on_map(tab, number)
    expect (point.y - point.y.round()).abs() > 0.2 and number.height < side / 4.0
    expect marks.all(((middle, radius)) => (middle - point).length() > radius)
  }
}

test "at every beat, all but the last two legs and pins keep out of the way" {
  set_time_limit(120s)
  tab = migration_after(15)
  tab.set_reduced_motion(true)
  wait(2s)
  for flown in reverse 0..=15 {
    recent = [flown - 1, flown].filter(beat => beat > 0)
    older = List.filled_by(max(flown - 2, 0), i => i + 1)
    expect beats_drawn(tab, full) == recent and beats_drawn(tab, ".older") == older
    if flown > 2 { expect_no_old_pin_in_the_way(tab) }
    for how in [full, ".older", ".later"] {
      expect tab.count(css(".trail > {how} > .leg")) == tab.count(css(".pin{how}"))
    }

    tab.press("b")
  }
}

test "no old pin's number hides another's where a goose has come back to a square" {
  tab = migration_after(3)
  tab.set_reduced_motion(true)
  for target in playing.wrong_turn { tab.click(target) }
  expect tab.texts(css(".saffron .pin.older")) == ["1", "2", "3", "4"]
  numbers = tab.bounding_boxes(css(".pin.older text"))
  for index, number in numbers {
    expect not numbers[..index].any(other => other.overlaps(number))
  }
}

test "nothing recedes on the way back through a solved puzzle" {
  set_time_limit(120s)
  tab = migration_after(16)
  tab.set_reduced_motion(true)
  tab.click("Beat 10: Saffron at J6, Indigo at F4")
  expect beats_drawn(tab, full) == [1, 2, 3, 4, 5, 6, 7, 8, 9, 10] and tab.count(css(".older")) == 0
}
