import test_tabs { css }
import ./looking { picture }
import ./playing { below, errand_after }

with test_tabs

test "the readout says what's under the fliers, or would be after a move" {
  tab = errand_after(0)
  expect below(tab) == "Saffron over a roof at D6, Turtle over grass at E4, Indigo over grass at F2"
  tab.hover("Saffron to D5")
  expect below(tab)
    == "Saffron over grass at D5, Turtle over a pond at E3, Indigo over a roof at F1"
  expect tab.is_visible("Both geese fly north.")
}

test "the readout's pictures and squares agree with what it says" {
  tab = errand_after(0)
  tab.hover("Indigo to F3")
  expect below(tab) == "Saffron over a pond at D7, Turtle over grass at E5, Indigo over trees at F3"
  expect [1, 2, 3].map(n => picture(tab, ".readout > :nth-child({n})"))
    == ["saffron water ripple", "turtle tuft", "indigo leaves"]
  expect tab.texts(css(".readout [role=img]")) == ["Saffron D7", "Turtle E5", "Indigo F3"]
}
