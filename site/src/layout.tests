// The page has to fit every width from 360 up, with each button whole and inside its strip, and a
// small phone has to show all that play needs at once. Watch's bubble is tested in bubble.tests.
import random
import test_tabs { BrowserTab, css, open_tab, role, wait }
import ./looking { is_inside, window_of }
import ./playing {
  Device, current_beat, fog_after, fog_backward, fog_forward, migration, migration_after, open_on,
  speech,
}

with test_tabs

test "the page fits a phone, a tablet and a laptop" {
  tab = open_on(:touch_screen, "/?level=errand&seed=1")
  tab.tap("Saffron to D7")
  for (width, height) in [
    (360, 740), (390, 844), (844, 390), (820, 1180), (1024, 768), (1440, 900),
  ] {
    tab.resize(width, height)
    expect not tab.overflows_horizontally(css("html"))
    (map, ring) = (tab.bounding_box(css(".map")), tab.bounding_box("Saffron to D7"))
    expect (ring.x - map.x - 0.3 * map.width).abs() < 1.0
    expect (ring.y - map.y - 0.6 * map.width).abs() < 1.0
  }
}

test "the commentary scrolls to keep the current beat in view" {
  tab = open_tab("/?level=migration&seed=1")
  tab.resize(390, 844)
  tab.set_reduced_motion(true)
  while current_beat(tab) != "9" { tab.press("h") }
  wait(1s)
  (box, row) = (tab.bounding_box(css("#commentary")), tab.bounding_box(css("[aria-current=step]")))
  expect box.y <= row.y and row.y + row.height <= box.y + box.height
}

test "beside the map, the buttons keep to one line, and the commentary has the spare height" {
  set_time_limit(120s)
  tab = open_tab("/?level=fog&seed=1")
  for (width, height) in [(900, 700), (780, 700), (1024, 768), (1160, 700), (1280, 800)] {
    tab.resize(width, height)
    buttons =
      ["Back", "Forward", "Dead end", "Hint", "Start over"].map(label => tab.bounding_box(label))
    expect buttons.all(
      it => (it.y + it.height / 2.0 - buttons[0].y - buttons[0].height / 2.0).abs() < 1.0
    )
    expect tab.bounding_box(css("#commentary")).height >= 250.0
    expect tab.bounding_box(css("html")).height <= F64(height)
    expect not tab.overflows_horizontally(css("html, .controls"))
  }
}

test "at 900 by 700, the turtle's longest speech still leaves the commentary its height" {
  tab = fog_after(0)
  tab.resize(900, 700)
  for target in [playing.backward, "Saffron from E10"] { tab.click(target) }
  for square in ["E6", "E9", "D10", "F10"] { tab.right_click("Saffron from {square}") }
  for target in ["Indigo from G6", "Dead end"] { tab.click(target) }
  expect speech(tab).ends_with("Perhaps you should go back a beat.")
  expect tab.bounding_box(css("#commentary")).height >= 250.0
  expect tab.bounding_box(css("html")).height <= 700.0
}

fn expect_to_fit(tab: BrowserTab, strips: [Str]) {
  expect not tab.overflows_horizontally(css("html, button:not(.plain), a"))
  for strip in strips {
    outer = tab.bounding_box(css(strip))
    expect tab.bounding_boxes(css("{strip} :is(button, a)")).all(it => is_inside(it, outer))
  }
}

test "a Fog fits a window that's only just wide enough for the commentary beside the map" {
  (width, height, device) = each(
    (672, 650, Device.laptop),
    (683, 650, Device.laptop),
    (720, 700, Device.touch_screen),
    (772, 650, Device.touch_screen),
  )
  tab = open_on(device, "/?level=fog&seed=1")
  tab.resize(width, height)
  expect_to_fit(tab, [".ends", ".controls"])

  // The buttons and the tally share one line.
  parts = tab.bounding_boxes(css(".controls > *"))
  expect parts.size == 6 and parts.all(it => it.y < parts[0].y + parts[0].height)
}

// These are the widths at which the style sheets change the layout.
const breaks: [Int; 7] = [544, 672, 800, 896, 960, 1024, 1152]

// Each strip has its widest buttons in one of these two scenes.
test "the page fits at any width, with a mouse or a touch screen, in play and once solved" {
  set_time_limit(240s)
  (is_solved, device) = (each(false, true), each(Device.laptop, Device.touch_screen))
  tab = open_on(device, "/?level={if is_solved { "crossing" } else { "fog" }}&seed=1")
  if is_solved {
    while tab.is_enabled("Hint") { tab.press("h") }
  } else {
    for target in ["Saffron at H6", "Indigo at F10"] { tab.tap(target) }
  }

  strips: List<Str> = if is_solved { [".finale"] } else { [".ends", ".readout"] }
  for width in List.filled_by(24, i => 360 + 40 * i) + breaks.flat_map(at => [at - 1, at]) {
    for height in [360, 650, 1180] {
      tab.resize(width, height)
      expect_to_fit(tab, strips + ["header", ".controls"])
    }
  }
}

// The numbers of the beats whose whole rows show in the commentary.
fn beats_in_view(tab: BrowserTab) -> List<Int> {
  list = tab.bounding_box(css("#commentary"))
  var beats = List<Int>()
  for number, row in tab.bounding_boxes(css(".beat")) {
    if is_inside(row, list) { beats.push(number) }
  }

  beats
}

// Remarks that stand side by side make one line, and so does a silence.
fn lines_in_view(tab: BrowserTab) -> Int {
  list = tab.bounding_box(css("#commentary"))
  shown = tab.bounding_boxes(css(".said > *")).filter(it => is_inside(it, list))
  Set.of(shown.map(it => it.y.to_fixed(0))).size
}

fn expect_all_in_view(tab: BrowserTab, size: (Int, Int)) {
  window = window_of(size)
  expect is_inside(tab.bounding_box(css("html")), window)
  expect not tab.overflows_horizontally(css("html, .readout, .controls, #commentary"))

  var parts = [".map", ".narrator p", "#commentary"].map(part => tab.bounding_box(css(part)))
  parts.append(
    tab.bounding_boxes(css(".readout [role=img], .readout button, .controls button, .ends button"))
  )
  for index, part in parts {
    expect is_inside(part, window) and not parts[..index].any(other => other.overlaps(part))
  }

  expect ["Back", "Forward", "Dead end", "Hint", "Start over"].all(label => tab.is_visible(label))
  expect min(parts[0].width, parts[0].height) >= 260.0 and lines_in_view(tab) >= 4

  // The take-off's row has a flag in place of its 0.
  expect tab.count(css("[aria-current=step]")) == 1
  expect beats_in_view(tab).has(current_beat(tab).to_int() else 0)
}

test "a small phone shows a Migration's next four beats with all else, after a tap too" {
  size = each((360, 640), (390, 664))
  tab = open_on(:phone(size), "/?level=migration&seed=7")
  for target in migration[..10] { tab.click(target) }
  expect_all_in_view(tab, size)
  expect beats_in_view(tab).starts_with([11, 12, 13, 14])
  tab.tap("Indigo to H2")
  expect_all_in_view(tab, size)
  expect beats_in_view(tab).starts_with([11, 12, 13, 14])
  expect tab.is_visible("Pin") and tab.is_visible("Cross out")
}

test "the current beat still shows after the window is made a phone's size" {
  tab = migration_after(10)
  tab.set_reduced_motion(true)
  wait(1s)
  tab.resize(360, 640)
  wait(100ms)
  expect beats_in_view(tab).first() == 11
  expect_all_in_view(tab, (360, 640))
}

// The speeches, the tally and the rows all change size as a game goes on.
test "everything stays in view on a small phone, at each step of a whole game" {
  set_time_limit(180s)
  (level, size) = each(("migration", (360, 640)), ("hop", (360, 640)), ("errand", (390, 664)))
  tab = open_on(:phone(size), "/?level={level}&seed=3")
  var rng = random.new(0)
  while tab.is_enabled("Hint") {
    expect_all_in_view(tab, size)
    step = ["Hint", "Hint", "Hint", "Hint", "a ring", "Pin", "Back"][rng.below(7)]
    if step == "a ring" {
      tab.tap(css(".target:nth-child({1 + rng.below(tab.count(css(".target")))})"))
    } else if tab.is_visible(step) and tab.is_enabled(step) {
      tab.tap(step)
    }

    if tab.is_visible("Keep my pins") { tab.tap("Keep my pins") }
  }
}

test "the current beat stays in view from any size of window to any other" {
  set_time_limit(120s)
  tab = migration_after(each(4, 10, 15))
  tab.set_reduced_motion(true)
  sizes = [(360, 640), (844, 390), (820, 1180), (1280, 800)]
  for from in sizes {
    for (width, height) in sizes.filter(it => it != from).flat_map(to => [from, to]) {
      tab.resize(width, height)
      wait(100ms)
      expect beats_in_view(tab).any(number => "{number}" == current_beat(tab))
    }
  }
}

test "on a small phone, the levels and the other buttons are one tap deep" {
  tab = open_on(:phone((360, 640)), "/?level=migration&seed=7")
  expect not tab.is_visible("Errand") and not tab.is_visible("New map")
  tab.tap("Migration: levels and more")
  tab.tap("Errand")
  expect tab.address() == "/?level=errand&seed=7" and not tab.is_visible("New map")
  tab.tap("Errand: levels and more")
  tab.tap("Today")
  expect tab.address() == "/?level=errand"
  tab.tap("Errand: levels and more")
  tab.tap("New map")
  expect tab.address().starts_with("/?level=errand&seed=")
  tab.tap("Errand: levels and more")
  tab.tap("How to play")
  tab.tap("Let’s fly")
  expect tab.is_focused("Errand: levels and more")
  tab.resize(1280, 800)
  expect tab.is_visible("Errand") and not tab.is_visible("Errand: levels and more")
}

// Going backward, the step has to fit remarks on two rows.
fn expect_due_in_view(tab: BrowserTab) {
  if tab.count(css(".due")) == 0 { return }
  list = tab.bounding_box(css("#commentary"))
  for remark in tab.bounding_boxes(css(".due")) { expect is_inside(remark, list) }
}

test "a Fog can be solved forward first by touch on a small phone, with everything in view" {
  set_time_limit(180s)
  size = each((360, 640), (390, 664))
  tab = open_on(:phone(size), "/?level=fog&seed=1")
  for target in ["Saffron at E9", "Indigo at I7", "Pin"]
      + fog_forward.flat_map(ring => [ring, ring])
      + [playing.backward]
      + fog_backward.flat_map(ring => [ring, ring]) {
    expect_all_in_view(tab, size)
    expect_due_in_view(tab)
    tab.tap(target)
    wait(1s)  // Two taps at once on neighboring squares would be taken for one.
  }

  expect playing.pins(tab) == playing.fog_pins and tab.is_visible("Watch")
}

fn tap_all(tab: BrowserTab, size: (Int, Int), targets: [Str]) {
  for target in targets {
    tab.tap(target)
    wait(1s)
    expect_all_in_view(tab, size)
    expect_due_in_view(tab)
  }
}

test "a dead end can be backed out of by touch on a small phone, with everything in view" {
  set_time_limit(180s)
  size = (360, 640)
  tab = open_on(:phone(size), "/?level=fog&seed=1")
  tap_all(tab, size, [
    "Saffron at E9",
    "Indigo at I7",
    "Pin",
    "Saffron to E5",
    "Pin",
    playing.backward,
  ])
  tap_all(tab, size, ["Saffron from E10", "Pin", "Indigo from G6", "Pin", "Dead end"])
  expect playing.pins(tab) == "E10-I8 E9-I7 E5-I7"
  expect tab.name_of(css(".crossed")) == "Indigo from G6"

  // This leads to his longest speech, which also says that every ring is crossed out.
  tap_all(tab, size, ["Indigo from G6", "Rub out"])
  for square in ["E6", "E9", "D10", "F10"] {
    tap_all(tab, size, ["Saffron from {square}", "Cross out"])
  }

  tap_all(tab, size, ["Indigo from G6", "Pin"])
  tap_all(tab, size, each(["Dead end"][..], ["Back", "Indigo from G6", "Cross out"][..]))
  expect speech(tab).ends_with(
    "beat 2. You’ve crossed out every move from here. Perhaps you should go back a beat."
  )
}

// The sign's other tests are in unsaved.tests.
test "with storage full, a small phone shows the sign and all else to the end of a flight" {
  set_time_limit(180s)
  size = (360, 640)
  tab = open_on(:phone(size), "/?level=errand&seed=1")
  for target in playing.errand[..2] { tab.click(target) }
  map = tab.bounding_box(css(".map"))
  tab.set_storage_full(true)
  for target in playing.errand[2..] {
    expect_all_in_view(tab, size)
    tap_all(tab, size, [target])
    tab.tap("Pin")
    expect_sign_in_the_clear(tab, size)
    expect tab.bounding_box(css(".map")) == map
  }

  expect_all_in_view(tab, size)
  expect tab.is_visible("Watch")
}

fn expect_sign_in_the_clear(tab: BrowserTab, size: (Int, Int)) {
  window = window_of(size)
  sign = tab.bounding_box(role(:alert))
  expect is_inside(sign, window) and is_inside(tab.bounding_box(css("[role=alert] span")), sign)
  expect not tab.bounding_boxes(css("main, a, button")).any(part => part.overlaps(sign))
}

test "the sign that work isn't saved covers nothing, at any size" {
  tab = open_on(:phone((360, 640)), "/?level=migration&seed=7")
  tab.set_storage_full(true)
  tab.press("h")
  for size in [(360, 640), (360, 840), (683, 650), (844, 390), (820, 1180), (1280, 800)] {
    tab.resize(size.0, size.1)
    expect_sign_in_the_clear(tab, size)
  }
}

// Fog 7's clearing has four remarks, and Fog 2's has two places on the same squares.
test "everything stays in view on a small phone, as hints finish a Fog" {
  set_time_limit(180s)
  tab = open_on(:phone((360, 640)), "/?level=fog&seed={each(2, 7)}")
  while tab.is_enabled("Hint") {
    expect_all_in_view(tab, (360, 640))
    expect_due_in_view(tab)
    tab.tap("Hint")
  }
}

test "all five levels fit in the header, or in the phone's menu" {
  size = each(
    (360, 640),
    (360, 840),
    (680, 400),
    (810, 400),
    (1024, 768),
    (1100, 700),
    (1160, 700),
    (1280, 560),
  )
  tab = open_on(:phone(size), "/?level=fog&seed=1")
  if size == (360, 640) { tab.tap("Fog: levels and more") }
  expect not tab.overflows_horizontally(css("html, header, nav"))
  window = window_of(size)
  for label in ["Hop", "Fog", "How to play"] { expect is_inside(tab.bounding_box(label), window) }
}
