// Helpers for page tests. Most of those play the Errand with seed 1, which was solved by hand.
import test_tabs { BrowserTab, css, open_blank_tab, open_tab }

pub const errand: [Str; 9] = [
  "Saffron to D7",
  "Saffron to H7",
  "Indigo to D5",
  "Indigo to D9",
  "Saffron to F5",
  "Indigo to H9",
  "Indigo to I9",
  "Saffron to H5",
  "Indigo to J8",
]

// Opens the Errand, and pins this many of its beats.
pub fn errand_after(count: Size) -> BrowserTab {
  tab = open_tab("/?level=errand&seed=1")
  for target in errand[..count] { tab.click(target) }
  tab
}

pub const migration: [Str; 16] = [
  "Saffron to H9",
  "Saffron to F7",
  "Saffron to F3",
  "Indigo to H7",
  "Indigo to D7",
  "Saffron to F2",
  "Saffron to H4",
  "Saffron to H8",
  "Indigo to F4",
  "Saffron to J6",
  "Indigo to H2",
  "Saffron to J7",
  "Saffron to I7",
  "Saffron to E7",
  "Indigo to C3",
  "Saffron to E8",
]

// The same for the Migration with seed 7.
pub fn migration_after(count: Size) -> BrowserTab {
  tab = open_tab("/?level=migration&seed=7")
  for target in migration[..count] { tab.click(target) }
  tab
}

// What's pinned after its first three beats, and after ten.
pub const three_pins = "G9-I5 H9-J5 F7-J5 F3-J5"
pub const ten_pins = "{three_pins} F3-H7 F3-D7 F2-D6 H4-D6 H8-D6 H8-F4 J6-F4"

// These moves fit its beats 4 to 6, and lead nowhere.
pub const wrong_turn: [Str; 3] = ["Saffron to F7", "Saffron to F3", "Indigo to H7"]

// The Migration with three right pins, and then the wrong turn.
pub fn migration_astray() -> BrowserTab {
  tab = migration_after(3)
  for target in wrong_turn { tab.click(target) }
  tab
}

// Fog 1 has its clearing at beat 4, where E4-G8, E5-I7, E9-I7 and F9-J7 fit, and E9-I7 is right.
pub const fog_pins = "D6-F10 D6-H8 D10-H8 E10-I8 E9-I7 E5-I7 F5-J7 F5-J3 F6-J4 F6-H2 F6-D2"

pub const fog_forward: [Str; 6] = [
  "Saffron to E5", "Saffron to F5", "Indigo to J3", "Saffron to F6", "Indigo to H2", "Indigo to D2",
]

pub const fog_backward: [Str; 4] = [
  "Saffron from E10", "Saffron from D10", "Saffron from D6", "Indigo from F10",
]

pub const backward = "Work backward to the take-off"
pub const forward = "Work forward to the landing"

pub fn place_at(tab: BrowserTab, saffron: Str, indigo: Str) {
  tab.click("Saffron at {saffron}")
  tab.click("Indigo at {indigo}")
}

// Opens the Fog, places the geese rightly, and pins this many beats after the clearing.
pub fn fog_after(count: Size) -> BrowserTab {
  tab = open_tab("/?level=fog&seed=1")
  place_at(tab, "E9", "I7")
  for target in fog_forward[..count] { tab.click(target) }
  tab
}

// Pins this many beats after the clearing, and then this many before it.
pub fn fog_both_ways(after: Size, before: Size) -> BrowserTab {
  tab = fog_after(after)
  tab.click(backward)
  for target in fog_backward[..before] { tab.click(target) }
  tab
}

// A phone is a touch screen of some width and height. Its motion is reduced, so that nothing is
// measured while it's moving.
pub type Device = laptop | touch_screen | phone((Int, Int))

pub fn open_on(device: Device, address: Str) -> BrowserTab {
  tab = open_blank_tab()
  if device != :laptop { tab.add_touch_screen() }
  if device is :phone((width, height)) {
    tab.set_reduced_motion(true)
    tab.resize(width, height)
  }

  tab.visit(address)
  tab
}

pub type Means = mouse | keys | touch

// Clicks or taps the target, or presses the key that it names.
pub fn press_by(tab: BrowserTab, target: Str, means: Means) {
  match means {
    :mouse => tab.click(target)
    :keys => tab.press(target)
    :touch => tab.tap(target)
  }
}

pub fn cross_out(tab: BrowserTab, ring: Str, means: Means) {
  match means {
    :mouse => tab.right_click(ring)
    :keys => {
      tab.focus(ring)
      tab.press("x")
    }
    :touch => for target in [ring, "Cross out"] { tab.tap(target) }
  }
}

// Holds the key until it has repeated three times.
pub fn hold(tab: BrowserTab, key: Str) {
  tab.key_down(key)
  for _ in 0..3 { tab.key_repeat(key) }
  tab.key_up(key)
}

// The squares that the commentary shows for each pinned beat, from the take-off.
pub fn pins(tab: BrowserTab) -> Text {
  tab.texts(css(".pins span")).chunks(2).map(pair => pair.join("-")).join(" ")
}

pub fn current_beat(tab: BrowserTab) -> Text {
  tab.texts(css("[aria-current=step] .count")).join(" ")
}

// The part of an element's transform that says where on the map it is.
pub fn position(tab: BrowserTab, selector: Str) -> Text {
  transform = tab.attribute(css(selector), "transform") else panic("it has no transform")
  transform.cut(')').0.replace("translate(", "")
}

pub fn speech(tab: BrowserTab) -> Text { tab.texts(css(".narrator p")).join("") }

pub fn tally(tab: BrowserTab) -> Text { tab.texts(css(".tally")).join("") }

pub fn remarks(tab: BrowserTab) -> List<Text> { tab.texts(css(".remark")) }

pub fn crossed(tab: BrowserTab) -> List<Text> {
  List.filled_by(
    tab.count(css(".crossed")),
    i => tab.name_of(css(":nth-child({i + 1} of .crossed)")),
  )
}

// The label of the button for the end of a Fog that's being worked at.
pub fn working(tab: BrowserTab) -> Text { tab.name_of(css(".ends [aria-pressed=true]")) }

// This is empty if nothing is being asked.
pub fn question(tab: BrowserTab) -> Text { tab.texts(css("dialog h2")).join("") }

pub fn question_detail(tab: BrowserTab) -> Text { tab.texts(css("dialog p")).join("") }

// What the readout tells a screen reader is under each flier.
pub fn below(tab: BrowserTab) -> Text {
  ["saffron", "turtle", "indigo"].map(who => tab.name_of(css(".readout .{who}"))).join(", ")
}
