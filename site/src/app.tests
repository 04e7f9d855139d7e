import codec
import test_tabs { css }
import ./playing { errand_after, pins, position }

with test_tabs

test "the commentary gives each beat's remarks" {
  tab = errand_after(0)
  facts = List.filled_by(9, i => tab.texts(css(".beat:nth-child({i + 2}) .remark")).join(" "))
  expect facts == [
    "Indigo is over trees. A goose is over a pond.",
    "I’m over a roof.",
    "We turned. Indigo is over grass.",
    "We turned anticlockwise.",
    "We turned. I’m over trees.",
    "I’m over a roof.",
    "Saffron is over a roof. Indigo is over trees.",
    "We didn’t turn. I’m over grass.",
    "A goose is over a pond.",
  ]
}

test "a whole flight can be pinned, and then there are no more moves" {
  tab = errand_after(9)
  expect pins(tab) == "D6-F2 D7-F3 H7-F3 H7-D5 H7-D9 F5-D9 F5-H9 G5-I9 H5-J9 H4-J8"
  expect tab.count(css(".target")) == 0
}

test "the game takes no keys while the help is open" {
  tab = errand_after(1)
  tab.click("How to play")
  expect tab.count(css(".help figure")) == 3
  tab.press("h")
  tab.click("Let’s fly")
  expect tab.count(css(".help")) == 0 and playing.tally(tab) == "0 grumbles, 0 hints"
}

test "the help explains Dead end, and lists its key" {
  tab = errand_after(0)
  for target in [css("button", text: "How to play"), css("summary")] { tab.click(target) }
  expect tab.has_text(css(".help"), "Dead end takes back the pin that the geese are at")
  expect tab.has_text(css(".help dl"), "Dead end") and tab.texts(css(".help kbd")).has("D")
}

test "the help's pictures show the moves that their captions describe" {
  tab = errand_after(0)
  tab.click("How to play")
  (glide, swing) = (".examples figure:first-child", ".examples figure:last-child")
  expect tab.has_text(css(glide), "both geese fly one square")
  expect tab.has_text(css(swing), "one swings round the other")
  for (figure, saffron, indigo) in [(glide, "90 210", "330 90"), (swing, "90 150", "330 270")] {
    expect position(tab, "{figure} .goose.saffron") == "90.0 150.0"
    expect position(tab, "{figure} .goose.indigo") == "330.0 30.0"
    expect position(tab, "{figure} .preview .saffron") == saffron
    expect position(tab, "{figure} .preview .indigo") == indigo
  }
}

test "the help's picture of a step back has the rings behind the geese, and arrows as they flew" {
  tab = errand_after(0)
  tab.click("How to play")
  figure = ".help .fog figure"
  expect tab.has_text(css(figure), "These two flew north, so their rings lie to the south.")
  for (goose, now, before) in [
    ("saffron", "90.0 150.0", "90 210"), ("indigo", "330.0 30.0", "330 90"),
  ] {
    expect tab.attribute(css("{figure} .goose.{goose}"), "transform")
        ?.starts_with("translate({now})")
      == true
    expect position(tab, "{figure} .preview .{goose}") == before
    expect tab.attribute(css("{figure} .arrow.{goose}"), "transform")
      == "translate({before}) rotate(-90)"
  }
}

test "clicking about at random breaks nothing" {
  set_time_limit(120s)
  for pinned in [0, 8] {
    tab = errand_after(pinned)
    tab.run_random_steps(60)
    is_unplaced = tab.address().contains("level=fog") and pins(tab).is_empty()
    expect tab.count(css(".map .goose")) == if is_unplaced { 0 } else { 2 }
    tab.close()
  }
}

const style_sheet: Str = embed "../style.css"

// The red, green and blue that the style sheet gives to whatever belongs to a flier.
fn color_of(flier: Str) -> (u8, u8, u8) {
  rest = style_sheet.cut_text(".{flier} \{ --flier: #").1 else panic("she has a color")
  some([red, green, blue]) = codec.from_hex(rest[..6]) else panic("it has six digits")
  (red, green, blue)
}

// The remarks name the geese, and on the map only their colors tell them apart.
test "Saffron's color is an orange, and Indigo's is a blue" {
  (saffron, indigo) = (color_of("saffron"), color_of("indigo"))
  expect saffron.0 > saffron.1 > saffron.2
  expect indigo.2 > indigo.0 and indigo.2 > indigo.1
}
