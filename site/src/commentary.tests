import test_tabs { css, open_tab }
import ./looking { picture }
import ./playing { errand_after }
import ./setter

with test_tabs

test "the commentary gives each beat's remarks" {
  tab = errand_after(0)
  facts = List.filled_by(9, i => tab.texts(css(".beat:nth-child({i + 2}) .remark")).join(" "))
  expect facts == [
    "Indigo is over trees. A goose is over a pond.",
    "I’m over a roof.",
    "We turned. Indigo is over grass.",
    "We turned anticlockwise.",
    "We turned. I’m over trees.",
    "I’m over a roof.",
    "Saffron is over a roof. Indigo is over trees.",
    "We didn’t turn. I’m over grass.",
    "A goose is over a pond.",
  ]
}

// Every remark, with its words and the picture that belongs beside them.
const phrase_book: [(Remark, Str, Str); 26] = [
  (:turtle_over(:grass), "I’m over grass.", "turtle tuft"),
  (:turtle_over(:pond), "I’m over a pond.", "turtle water ripple"),
  (:turtle_over(:roof), "I’m over a roof.", "turtle tiles"),
  (:turtle_over(:trees), "I’m over trees.", "turtle leaves"),
  (:goose_over(:saffron, :grass), "Saffron is over grass.", "saffron tuft"),
  (:goose_over(:saffron, :pond), "Saffron is over a pond.", "saffron water ripple"),
  (:goose_over(:saffron, :roof), "Saffron is over a roof.", "saffron tiles"),
  (:goose_over(:saffron, :trees), "Saffron is over trees.", "saffron leaves"),
  (:goose_over(:indigo, :grass), "Indigo is over grass.", "indigo tuft"),
  (:goose_over(:indigo, :pond), "Indigo is over a pond.", "indigo water ripple"),
  (:goose_over(:indigo, :roof), "Indigo is over a roof.", "indigo tiles"),
  (:goose_over(:indigo, :trees), "Indigo is over trees.", "indigo leaves"),
  (:either_over(:grass), "A goose is over grass.", "tuft"),
  (:either_over(:pond), "A goose is over a pond.", "water ripple"),
  (:either_over(:roof), "A goose is over a roof.", "tiles"),
  (:either_over(:trees), "A goose is over trees.", "leaves"),
  (:no_turn, "We didn’t turn.", "four ways"),
  (:flew(:north), "We flew north.", "up"),
  (:flew(:east), "We flew east.", "right"),
  (:flew(:south), "We flew south.", "down"),
  (:flew(:west), "We flew west.", "left"),
  (:some_turn, "We turned.", "compasses"),
  (:turned(:clockwise), "We turned clockwise.", "clockwise"),
  (:turned(:anticlockwise), "We turned anticlockwise.", "anticlockwise"),
  (:swung(:saffron), "Saffron swung round Indigo.", "saffron compasses"),
  (:swung(:indigo), "Indigo swung round Saffron.", "indigo compasses"),
]

// A remark that's added to the game has to be added here too.
test "the phrase book has every remark" (said: Remark) {
  expect phrase_book.count(entry => entry.0 == said) == 1
}

// The seed of a Migration in which the turtle says this, and a selector for it there.
fn sighting(said: Remark) -> (Int, Text) {
  for seed in 0..200 {
    for index, remarks in setter.set(:migration, seed).clues.commentary {
      position = remarks.find(said) else continue
      return (seed, ".beat:nth-child({index + 2}) .remark:nth-child({position + 1})")
    }
  }

  panic("he never says it")
}

test "every remark has its own words, and a picture that agrees with them" {
  set_time_limit(120s)
  tab = open_tab("/")
  for (said, text, drawn) in phrase_book {
    (seed, selector) = sighting(said)
    tab.visit("/?level=migration&seed={seed}")
    expect tab.texts(css(selector)) == [text]
    expect picture(tab, selector) == drawn
  }
}

test "each goose's pins are in her own color" {
  tab = errand_after(2)
  expect tab.texts(css(".pins .saffron")) == ["D6", "D7", "H7"]
  expect tab.texts(css(".pins .indigo")) == ["F2", "F3", "F3"]
}

test "no two of a Migration's beats have the same aside or silence" {
  asides = open_tab("/?level=migration&seed=7").texts(css(".aside"))
  expect asides.count(aside => aside == "I feel a little green.") == 1
  expect Set.of(asides).size == asides.size
}

test "he doesn't say that he can't tell which goose, just after he has told" {
  expect errand_after(0).texts(css(".beat:nth-child(2) .said > *"))
    == ["Indigo is over trees.", "A goose is over a pond.", "Nice for some."]
}
