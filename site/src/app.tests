import codec
import test_tabs { BrowserTab, css }
import ./playing { errand_after, fog_both_ways, pins }

with test_tabs

// The squares of this ground that some ring would put this flier over.
fn squares_over(tab: BrowserTab, flier: Str, ground: Str) -> Set<Text> {
  var squares = Set<Text>()
  for position in 1..=tab.count(css(".target")) {
    tab.hover(css(".target:nth-child({position})"))
    if tab.name_of(css(".readout .{flier}")).cut_text(" over {ground} at ").1 is some(name) {
      squares.add(name)
    }
  }

  squares
}

test "the README's two beats can be reasoned out as it says" {
  set_time_limit(120s)
  tab = errand_after(0)
  expect pins(tab) == "D6-F2"
    and playing.remarks(tab)[..3]
      == ["Indigo is over trees.", "A goose is over a pond.", "I’m over a roof."]
  expect squares_over(tab, "indigo", "trees") == Set.of(["G2", "F3"])
  for (ring, saffron) in [("G2", "grass at E6"), ("F3", "a pond at D7")] {
    tab.hover("Indigo to {ring}")
    expect playing.below(tab).starts_with("Saffron over {saffron}")
  }

  tab.click("Saffron to D7")
  expect squares_over(tab, "turtle", "a roof") == Set.of(["G5"])
  tab.click("Saffron to H7")
  expect pins(tab) == "D6-F2 D7-F3 H7-F3" and playing.tally(tab) == "0 grumbles, 0 hints"
}

test "a whole flight can be pinned, and then there are no more moves" {
  tab = errand_after(9)
  expect pins(tab) == "D6-F2 D7-F3 H7-F3 H7-D5 H7-D9 F5-D9 F5-H9 G5-I9 H5-J9 H4-J8"
  expect tab.count(css(".target")) == 0
}

test "clicking about at random breaks nothing" {
  set_time_limit(120s)
  for pinned in [0, 8] {
    tab = errand_after(pinned)
    tab.run_random_steps(60)
    is_unplaced = tab.address().contains("level=fog") and pins(tab).is_empty()
    expect tab.count(css(".map .goose")) == if is_unplaced { 0 } else { 2 }
    tab.close()
  }
}

test "clicking about at random in a Fog breaks nothing" {
  set_time_limit(240s)
  tab = fog_both_ways(2, 2)
  tab.run_random_steps(60)
  expect tab.count(css(".map .goose")) == if pins(tab).is_empty() { 0 } else { 2 }
}

const style_sheet: Str = embed "../style.css"

// The red, green and blue that the style sheet gives to whatever belongs to a flier.
fn color_of(flier: Str) -> (u8, u8, u8) {
  rest = style_sheet.cut_text(".{flier} \{ --flier: #").1 else panic("she has a color")
  some([red, green, blue]) = codec.from_hex(rest[..6]) else panic("it has six digits")
  (red, green, blue)
}

// The remarks name the geese, and on the map only their colors tell them apart.
test "Saffron's color is an orange, and Indigo's is a blue" {
  (saffron, indigo) = (color_of("saffron"), color_of("indigo"))
  expect saffron.0 > saffron.1 > saffron.2
  expect indigo.2 > indigo.0 and indigo.2 > indigo.1
}
