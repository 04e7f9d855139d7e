import codec
import test_tabs { css }
import ./playing { errand_after, fog_both_ways, pins }

with test_tabs

test "a whole flight can be pinned, and then there are no more moves" {
  tab = errand_after(9)
  expect pins(tab) == "D6-F2 D7-F3 H7-F3 H7-D5 H7-D9 F5-D9 F5-H9 G5-I9 H5-J9 H4-J8"
  expect tab.count(css(".target")) == 0
}

test "clicking about at random breaks nothing" {
  set_time_limit(120s)
  for pinned in [0, 8] {
    tab = errand_after(pinned)
    tab.run_random_steps(60)
    is_unplaced = tab.address().contains("level=fog") and pins(tab).is_empty()
    expect tab.count(css(".map .goose")) == if is_unplaced { 0 } else { 2 }
    tab.close()
  }
}

test "clicking about at random in a Fog breaks nothing" {
  set_time_limit(240s)
  tab = fog_both_ways(2, 2)
  tab.run_random_steps(60)
  expect tab.count(css(".map .goose")) == if pins(tab).is_empty() { 0 } else { 2 }
}

const style_sheet: Str = embed "../style.css"

// The red, green and blue that the style sheet gives to whatever belongs to a flier.
fn color_of(flier: Str) -> (u8, u8, u8) {
  rest = style_sheet.cut_text(".{flier} \{ --flier: #").1 else panic("she has a color")
  some([red, green, blue]) = codec.from_hex(rest[..6]) else panic("it has six digits")
  (red, green, blue)
}

// The remarks name the geese, and on the map only their colors tell them apart.
test "Saffron's color is an orange, and Indigo's is a blue" {
  (saffron, indigo) = (color_of("saffron"), color_of("indigo"))
  expect saffron.0 > saffron.1 > saffron.2
  expect indigo.2 > indigo.0 and indigo.2 > indigo.1
}
