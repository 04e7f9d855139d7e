import test_tabs { css }
import ./playing { errand_after, pins }

with test_tabs

test "the commentary gives each beat's remarks" {
  tab = errand_after(0)
  facts = List.filled_by(9, i => tab.texts(css(".beat:nth-child({i + 2}) .remark")).join(" "))
  expect facts == [
    "Indigo is over trees. A goose is over a pond.",
    "I’m over a roof.",
    "We turned. Indigo is over grass.",
    "We turned anticlockwise.",
    "We turned. I’m over trees.",
    "I’m over a roof.",
    "Saffron is over a roof. Indigo is over trees.",
    "We didn’t turn. I’m over grass.",
    "A goose is over a pond.",
  ]
}

test "a whole flight can be pinned, and then there are no more moves" {
  tab = errand_after(9)
  expect pins(tab) == "D6-F2 D7-F3 H7-F3 H7-D5 H7-D9 F5-D9 F5-H9 G5-I9 H5-J9 H4-J8"
  expect tab.count(css(".target")) == 0
}

test "the game takes no keys while the help is open" {
  tab = errand_after(1)
  tab.click("How to play")
  expect tab.count(css(".help figure")) == 2
  tab.press("h")
  tab.click("Let’s fly")
  expect tab.count(css(".help")) == 0 and playing.tally(tab) == "0 grumbles, 0 hints"
}
