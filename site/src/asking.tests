// The question that comes before a new pin lets go of many others.
import test_tabs { BrowserTab, css }
import ./playing { current_beat, errand_after, migration_after, pins, tally }

with test_tabs

const take_off = "Take-off: Saffron at G9, Indigo at I5"
const ten_pins = "G9-I5 H9-J5 F7-J5 F3-J5 F3-H7 F3-D7 F2-D6 H4-D6 H8-D6 H8-F4 J6-F4"

// This is empty if nothing is being asked.
fn question(tab: BrowserTab) -> Text { tab.texts(css("dialog h2")).join("") }

test "a slip at the take-off asks before it lets go of ten pins" {
  tab = migration_after(10)
  tab.click(take_off)
  tab.click("Saffron to G8")
  expect pins(tab) == ten_pins and question(tab) == "Let go of 10 pins?"
  tab.click("Keep my pins")
  expect pins(tab) == ten_pins and current_beat(tab) == "1"
  tab.reload()
  expect pins(tab) == ten_pins and tally(tab) == "0 grumbles, 0 hints"
  tab.click(take_off)
  tab.click("Saffron to G8")
  tab.click("Let them go")
  expect pins(tab) == "G9-I5 G8-I4" and current_beat(tab) == "2"
}

test "backing out of a Migration's longest dead end doesn't ask" {
  tab = migration_after(3)
  for target in ["Saffron to F7", "Saffron to F3", "Indigo to H7"] { tab.click(target) }
  expect current_beat(tab) == "7"
  tab.click("Beat 3: Saffron at F3, Indigo at J5")
  tab.click("Indigo to H7")
  expect question(tab) == "" and pins(tab) == "G9-I5 H9-J5 F7-J5 F3-J5 F3-H7"
}

test "an Errand asks about two pins, but not about one, or about a move that's refused" {
  tab = errand_after(3)
  tab.click("Saffron to H3")
  tab.click("Back")
  tab.click("Indigo to D9")
  expect question(tab) == "" and current_beat(tab) == "5"
  tab.click("Saffron to F5")
  tab.click("Beat 3: Saffron at H7, Indigo at D5")
  tab.click("Saffron to H3")
  expect question(tab) == "Let go of 2 pins?"
  tab.click("Keep my pins")
  tab.click("Saffron to H6")
  expect question(tab) == "" and tab.texts(css(".broken")) == ["We turned anticlockwise."]
  expect tally(tab) == "1 grumble, 0 hints" and pins(tab) == "D6-F2 D7-F3 H7-F3 H7-D5 H7-D9 F5-D9"
}
