import test_tabs { css }
import ./playing { errand_after, position }

with test_tabs

test "the game takes no keys while the help is open" {
  tab = errand_after(1)
  tab.click("How to play")
  expect tab.count(css(".help figure")) == 3
  tab.press("h")
  tab.click("Let’s fly")
  expect tab.count(css(".help")) == 0 and playing.tally(tab) == "0 grumbles, 0 hints"
}

test "the help explains Dead end, and lists its key" {
  tab = errand_after(0)
  for target in [css("button", text: "How to play"), css("summary")] { tab.click(target) }
  expect tab.has_text(css(".help"), "Dead end takes back the pin that the geese are at")
  expect tab.has_text(css(".help dl"), "Dead end") and tab.texts(css(".help kbd")).has("D")
}

test "the help's pictures show the moves that their captions describe" {
  tab = errand_after(0)
  tab.click("How to play")
  (glide, swing) = (".examples figure:first-child", ".examples figure:last-child")
  expect tab.has_text(css(glide), "both geese fly one square")
  expect tab.has_text(css(swing), "one swings round the other")
  for (figure, saffron, indigo) in [(glide, "90 210", "330 90"), (swing, "90 150", "330 270")] {
    expect position(tab, "{figure} .goose.saffron") == "90.0 150.0"
    expect position(tab, "{figure} .goose.indigo") == "330.0 30.0"
    expect position(tab, "{figure} .preview .saffron") == saffron
    expect position(tab, "{figure} .preview .indigo") == indigo
  }
}

test "the help's picture of a step back has the rings behind the geese, and arrows as they flew" {
  tab = errand_after(0)
  tab.click("How to play")
  figure = ".help .fog figure"
  expect tab.has_text(css(figure), "These two flew north, so their rings lie to the south.")
  for (goose, now, before) in [
    ("saffron", "90.0 150.0", "90 210"), ("indigo", "330.0 30.0", "330 90"),
  ] {
    expect tab.attribute(css("{figure} .goose.{goose}"), "transform")
        ?.starts_with("translate({now})")
      == true
    expect position(tab, "{figure} .preview .{goose}") == before
    expect tab.attribute(css("{figure} .arrow.{goose}"), "transform")
      == "translate({before}) rotate(-90)"
  }
}
