import test_tabs { css, open_tab, wait }
import ./playing { errand_after, pins, remarks, speech, tally }

with test_tabs

test "the last pin is cheered, and the next level is offered" {
  tab = errand_after(8)
  expect tab.count(css(".feathers")) == 0 and not tab.is_visible("Watch")
  tab.click("Indigo to J8")
  expect tab.count(css(".feathers")) == 1 and tab.is_disabled("Hint")
  expect speech(tab).contains("I never had to correct you")
  tab.click("Try the Crossing")
  expect tab.address().ends_with("?level=crossing&seed=1") and tab.count(css(".feathers")) == 0
}

test "the turtle's verdict remembers a grumble" {
  tab = errand_after(8)
  tab.click("Saffron to G5")
  tab.click("Indigo to J8")
  expect speech(tab).contains("with no hints. I’ll forget the grumbling")
}

test "hints alone finish a Migration, which leads to the Fog" {
  set_time_limit(120s)
  tab = open_tab("/?level=migration&seed=1")
  while tab.is_enabled("Hint") { tab.click("Hint") }
  expect speech(tab).contains("We make a fine team")
  tab.click("Try the Fog")
  expect tab.address() == "/?level=fog&seed=1"
}

test "what's shared has the score, and a link that opens the same puzzle on another day" {
  tab = open_tab("/")
  while tab.is_enabled("Hint") { tab.click("Hint") }
  tab.click("Share")
  [score, link] = (tab.copied() else "").lines() else panic("two lines are copied")
  expect score == "Two Geese and a Stick 🐢 Hop: {tally(tab)}" and link.starts_with("http")

  shared = remarks(tab)
  tab.close()
  wait(48h)
  friend = open_tab("/?{link.cut('?').1 else ""}", browser: "friend")
  expect remarks(friend) == shared
}

test "starting over asks first, and then clears everything" {
  tab = errand_after(2)
  tab.click("Hint")
  tab.click("Start over")
  tab.press("escape")
  expect pins(tab) == "D6-F2 D7-F3 H7-F3"
  tab.click("Start over")
  tab.click("Clear it")
  expect pins(tab) == "D6-F2"
    and tally(tab) == "0 grumbles, 0 hints"
    and tab.is_disabled("Start over")
}

test "leaving a puzzle while it asks about starting over clears neither it nor the next" {
  tab = errand_after(2)
  tab.click("Hop")
  tab.click("Hint")
  tab.click("Start over")
  expect tab.is_visible("Clear it")
  tab.back()
  expect not tab.is_visible("Clear it") and pins(tab) == "D6-F2 D7-F3 H7-F3"
  tab.click("Hop")
  expect tally(tab) == "0 grumbles, 1 hint"
}
