// Helpers for page tests. Most of those play the Errand with seed 1, which was solved by hand.
import test_tabs { BrowserTab, css, open_tab }

pub const errand: [Str; 9] = [
  "Saffron to D7",
  "Saffron to H7",
  "Indigo to D5",
  "Indigo to D9",
  "Saffron to F5",
  "Indigo to H9",
  "Indigo to I9",
  "Saffron to H5",
  "Indigo to J8",
]

// Opens the Errand, and pins this many of its beats.
pub fn errand_after(count: Size) -> BrowserTab {
  tab = open_tab("/?level=errand&seed=1")
  for target in errand[..count] { tab.click(target) }
  tab
}

pub const migration: [Str; 16] = [
  "Saffron to H9",
  "Saffron to F7",
  "Saffron to F3",
  "Indigo to H7",
  "Indigo to D7",
  "Saffron to F2",
  "Saffron to H4",
  "Saffron to H8",
  "Indigo to F4",
  "Saffron to J6",
  "Indigo to H2",
  "Saffron to J7",
  "Saffron to I7",
  "Saffron to E7",
  "Indigo to C3",
  "Saffron to E8",
]

// The same for the Migration with seed 7.
pub fn migration_after(count: Size) -> BrowserTab {
  tab = open_tab("/?level=migration&seed=7")
  for target in migration[..count] { tab.click(target) }
  tab
}

// The squares that the commentary shows for each pinned beat, from the take-off.
pub fn pins(tab: BrowserTab) -> Text {
  tab.texts(css(".pins span")).chunks(2).map(pair => pair.join("-")).join(" ")
}

pub fn current_beat(tab: BrowserTab) -> Text {
  tab.texts(css("[aria-current=step] .count")).join(" ")
}

// The part of an element's transform that says where on the map it is.
pub fn position(tab: BrowserTab, selector: Str) -> Text {
  transform = tab.attribute(css(selector), "transform") else panic("it has no transform")
  transform.cut(')').0.replace("translate(", "")
}

pub fn speech(tab: BrowserTab) -> Text { tab.texts(css(".narrator p")).join("") }

pub fn tally(tab: BrowserTab) -> Text { tab.texts(css(".tally")).join("") }
