import test_tabs { BrowserTab, css, open_blank_tab }
import ./looking { picture }
import ./playing { errand_after, open_on, pins, tally }

with test_tabs

fn below(tab: BrowserTab) -> Text {
  ["saffron", "turtle", "indigo"].map(who => tab.name_of(css(".readout .{who}"))).join(", ")
}

test "the readout says what's under the fliers, or would be after a move" {
  tab = errand_after(0)
  expect below(tab) == "Saffron over a roof at D6, Turtle over grass at E4, Indigo over grass at F2"
  tab.hover("Saffron to D5")
  expect below(tab)
    == "Saffron over grass at D5, Turtle over a pond at E3, Indigo over a roof at F1"
  expect tab.is_visible("Both geese fly north.")
}

test "the readout's pictures and squares agree with what it says" {
  tab = errand_after(0)
  tab.hover("Indigo to F3")
  expect below(tab) == "Saffron over a pond at D7, Turtle over grass at E5, Indigo over trees at F3"
  expect [1, 2, 3].map(n => picture(tab, ".readout > :nth-child({n})"))
    == ["saffron water ripple", "turtle tuft", "indigo leaves"]
  expect tab.texts(css(".readout [role=img]")) == ["Saffron D7", "Turtle E5", "Indigo F3"]
}

test "one tap tries a move, and a second pins it" {
  tab = open_on(:touch_screen, "/?level=errand&seed=1")
  tab.tap("Saffron to D5")
  tab.tap("Saffron to D7")
  expect pins(tab) == "D6-F2" and below(tab).starts_with("Saffron over a pond at D7")
  tab.tap("Saffron to D7")
  expect pins(tab) == "D6-F2 D7-F3" and tally(tab) == "0 grumbles, 0 hints"
  expect tab.count(css(".preview")) == 0
}

test "a finger has buttons to cross out, rub out and pin" {
  tab = open_on(:touch_screen, "/?level=errand&seed=1")
  tab.tap("Indigo to F3")
  tab.tap("Cross out")
  expect tab.count(css(".crossed")) == 2 and tab.is_disabled("Pin")
  tab.tap("Rub out")
  tab.tap("Pin")
  expect pins(tab) == "D6-F2 D7-F3" and not tab.is_visible("Pin")
}
