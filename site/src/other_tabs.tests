// Tabs share their work, and one that has fallen behind catches up in place of making its move.
import test_tabs { css, open_tab }
import ./playing {
  backward, crossed, current_beat, errand_after, fog_both_ways, forward, migration_after,
  migration_astray, pins, speech, tally, three_pins, working,
}

with test_tabs

test "tabs that play at the same time lose none of each other's work" {
  (first, second) = (errand_after(1), errand_after(0))
  third = open_tab("/?level=hop&seed=1")
  second.click("Saffron to H7")
  third.click("Hint")
  first.click("Indigo to D5")
  third.reload()
  expect pins(second) == "D6-F2 D7-F3 H7-F3 H7-D5" and tally(third) == "0 grumbles, 1 hint"
}

test "a tab that missed another's save doesn't write over it" {
  tab = errand_after(5)
  saved = tab.stored(:local, "two-geese")
  tab.store(:local, "two-geese", none)
  tab.store(:local, "two-geese", saved, is_heard: false)
  match each("cross", "grumble", "pin", "hint") {
    "cross" => tab.right_click("Saffron to D5")
    "grumble" => tab.click("Saffron to D5")
    "pin" => tab.click("Saffron to D7")
    else => tab.click("Hint")
  }

  expect current_beat(tab) == "6" and tally(tab) == "0 grumbles, 0 hints"
  expect speech(tab).ends_with("Where did we go on beat 6?")
  tab.reload()
  expect current_beat(tab) == "6"
}

test "playing another puzzle in another tab leaves the turtle's hint in this one" {
  tab = errand_after(3)
  tab.click("Hint")
  open_tab("/?level=hop&seed=1").click("Hint")
  expect speech(tab).starts_with("On beat 4 I said")
}

type Activity = gone_back | hinted | grumbled_at | trying

test "another tab changes this one's screen just when it works on the same puzzle" {
  tab = errand_after(1)
  tab.hover(css("h1"))  // Left on the map, the mouse would try a ring that appeared under it.
  match each(Activity.gone_back, Activity.hinted, Activity.grumbled_at, Activity.trying) {
    :gone_back => tab.click("Back")
    :hinted => tab.click("Hint")
    :grumbled_at => tab.click("Saffron to B5")
    :trying => tab.tap("Saffron to H7")
  }

  before = tab.screen()
  for address in ["/?level=hop&seed=1", "/?level=errand&seed=2"] {
    open_tab(address).click("Hint")
    expect tab.screen() == before
  }

  same = errand_after(0)
  same.click("Saffron to H7")
  same.reload()
  expect tab.screen() == same.screen() and tab.count(css(".preview, .broken")) == 0
}

test "another tab follows a dead end, and a tab that missed a save backs out of nothing" {
  (tab, other) = (migration_astray(), migration_after(0))
  saved = tab.stored(:local, "two-geese")
  tab.click("Dead end")
  expect pins(other) == "{three_pins} F7-J5 F3-J5" and crossed(other) == ["Indigo to H7"]
  tab.store(:local, "two-geese", saved, is_heard: false)
  tab.click("Dead end")
  expect tab.stored(:local, "two-geese") == saved and current_beat(tab) == "7"
  expect speech(tab).starts_with("That fits")
}

test "a reload and another tab have the pins and crosses at both ends" {
  tab = fog_both_ways(1, 1)
  other = open_tab("/?level=fog&seed=1")
  tab.right_click("Saffron from E9")
  other.right_click("Saffron to E4")
  expect working(tab) == backward and working(other) == forward
  tab.reload()
  expect pins(tab) == "E10-I8 E9-I7 E5-I7"
    and tab.name_of(css(".crossed.saffron")) == "Saffron to E4"
  tab.click(backward)
  expect tab.name_of(css(".crossed.saffron")) == "Saffron from E9"
}

// Fog 7's clearing is beat 7, so there are more steps behind it than ahead.
test "a tab that's trying a step back follows another that solves the Fog" {
  set_time_limit(240s)
  tab = open_tab("/?level=fog&seed=7")
  playing.place_at(tab, "G10", "C8")
  tab.click(backward)
  while current_beat(tab) != "1" { tab.press("h") }
  tab.tap(css(".target:first-child"))
  other = open_tab("/?level=fog&seed=7")
  while other.is_enabled("Hint") { other.press("h") }
  expect pins(tab) == pins(other) and tab.is_visible("Watch") and current_beat(tab) == "10"
}
