// The question that comes before a pin or a cross lets go of many pins.
import test_tabs { BoundingBox, BrowserTab, css, open_tab }
import ./playing {
  Means, current_beat, errand_after, fog_after, fog_both_ways, migration_after, migration_astray,
  pins, place_at, press_by, question, question_detail, speech, tally, ten_pins, three_pins,
}

with test_tabs

const take_off = "Take-off: Saffron at G9, Indigo at I5"

test "a slip at the take-off asks before it lets go of ten pins" {
  tab = migration_after(10)
  tab.click(take_off)
  tab.click("Saffron to G8")
  expect pins(tab) == ten_pins and question(tab) == "Let go of 10 pins?"
  tab.click("Keep my pins")
  expect pins(tab) == ten_pins and current_beat(tab) == "1"
  tab.reload()
  expect pins(tab) == ten_pins and tally(tab) == "0 grumbles, 0 hints"
  tab.click(take_off)
  tab.click("Saffron to G8")
  tab.click("Let them go")
  expect pins(tab) == "G9-I5 G8-I4" and current_beat(tab) == "2"
}

test "backing out of a Migration's longest dead end doesn't ask" {
  tab = migration_astray()
  expect current_beat(tab) == "7"
  tab.click("Beat 3: Saffron at F3, Indigo at J5")
  tab.click("Indigo to H7")
  expect question(tab) == "" and pins(tab) == "{three_pins} F3-H7"
}

test "an Errand asks about two pins, but not about one, or about a move that's refused" {
  tab = errand_after(3)
  tab.click("Saffron to H3")
  tab.click("Back")
  tab.click("Indigo to D9")
  expect question(tab) == "" and current_beat(tab) == "5"
  tab.click("Saffron to F5")
  tab.click("Beat 3: Saffron at H7, Indigo at D5")
  tab.click("Saffron to H3")
  expect question(tab) == "Let go of 2 pins?"
  tab.click("Keep my pins")
  tab.click("Saffron to H6")
  expect question(tab) == "" and tab.texts(css(".broken")) == ["We turned anticlockwise."]
  expect tally(tab) == "1 grumble, 0 hints" and pins(tab) == "D6-F2 D7-F3 H7-F3 H7-D5 H7-D9 F5-D9"
}

// The Errand with five pins, gone back to where "Saffron to H3" would let go of two.
fn errand_gone_back() -> BrowserTab {
  tab = errand_after(5)
  tab.click("Beat 3: Saffron at H7, Indigo at D5")
  tab
}

// The keys answer by the one that pinned, which is Enter or Space.
fn answer(tab: BrowserTab, means: Means, pinner: Str, is_yes: Bool) {
  if means == :keys and is_yes { tab.press("tab") }
  button = if is_yes { "Let them go" } else { "Keep my pins" }
  press_by(tab, if means == :keys { pinner } else { button }, means)
}

test "the question comes by mouse, keys or touch, and declining changes nothing" {
  set_time_limit(120s)
  tab = errand_gone_back()
  (means, pinner) = each(
    (Means.mouse, "Saffron to H3"),
    (Means.keys, "enter"),
    (Means.keys, "space"),
    (Means.touch, "Saffron to H3"),
    (Means.touch, "Pin"),
  )
  match means {
    :mouse => tab.hover("Saffron to H3")
    :keys => tab.press("q")
    :touch => tab.tap("Saffron to H3")
  }

  (shown, saved) = (tab.screen(), tab.stored(:local, "two-geese"))
  press_by(tab, pinner, means)
  expect question(tab) == "Let go of 2 pins?"
  expect tab.has_text(css("dialog"), "to H3” would replace all that you’ve pinned from beat 4 on.")
  tab.press("h")
  answer(tab, means, pinner, false)
  expect tab.screen() == shown and tab.stored(:local, "two-geese") == saved
  press_by(tab, pinner, means)
  answer(tab, means, pinner, true)
  expect pins(tab) == "D6-F2 D7-F3 H7-F3 H7-D5 H3-D5" and current_beat(tab) == "5"
}

test "neither a double click nor a held Enter agrees to it" {
  tab = migration_after(4)
  tab.resize(420, 804)
  tab.click(take_off)

  // At this size, the button that agrees comes up just under the pointer.
  ring = tab.bounding_box("Saffron to G10")
  pointer = BoundingBox { x: ring.x + 32.0, y: ring.y + 20.0, width: 1.0, height: 1.0 }
  tab.point_at("Saffron to G10", 32.0, 20.0)
  tab.double_click("Saffron to G10")
  expect question(tab) == "Let go of 4 pins?" and tab.bounding_box("Let them go").overlaps(pointer)
  tab.press("escape")
  tab.key_down("enter")
  for _ in 0..3 { tab.key_repeat("enter") }
  expect tab.count(css(".pins")) == 5
}

test "a hint never asks, even as it takes back a whole dead end" {
  tab = migration_astray()
  for target in [take_off, "Hint"] { tab.click(target) }
  expect question(tab) == "" and pins(tab) == three_pins
}

type Change = pinned | crossed | crossed_and_rubbed_out | started_over | unheard

test "accepting pins nothing if another tab has changed the puzzle meanwhile" {
  set_time_limit(120s)
  (tab, other) = (errand_gone_back(), errand_after(0))
  tab.click("Saffron to H3")
  match Change.all[each(0..5)] {
    :pinned => other.click("Indigo to H9")
    :crossed => other.right_click("Indigo to H9")
    :crossed_and_rubbed_out => for _ in 0..2 { other.right_click("Indigo to H9") }
    :started_over => for target in ["Start over", "Clear it"] { other.click(target) }
    :unheard => {
      hinted = tab.stored(:local, "two-geese")?.replace(`"hints":0`, `"hints":1`)
      tab.store(:local, "two-geese", hinted, is_heard: false)
    }
  }

  saved = tab.stored(:local, "two-geese")
  tab.click("Let them go")
  expect tab.stored(:local, "two-geese") == saved and pins(tab) == pins(other)
}

test "accepting still pins the move after another tab has played some other puzzle" {
  tab = errand_gone_back()
  tab.click("Saffron to H3")
  open_tab("/?level=hop&seed=1").click("Hint")
  tab.click("Let them go")
  expect pins(tab) == "D6-F2 D7-F3 H7-F3 H7-D5 H3-D5"
}

test "a slip that crosses out the first of ten pins asks before it lets go of them" {
  set_time_limit(120s)
  tab = migration_after(10)
  tab.click(take_off)
  saved = tab.stored(:local, "two-geese")
  tab.right_click("Saffron to H9")
  expect question(tab) == "Let go of 10 pins?"
  expect tab.has_text(css("dialog"), "east” would take back all that you’ve pinned from beat 1 on.")
  tab.click("Keep my pins")
  expect pins(tab) == ten_pins and tab.stored(:local, "two-geese") == saved
  tab.right_click("Saffron to H9")
  tab.click("Let them go")
  expect pins(tab) == "G9-I5" and tab.name_of(css(".crossed.saffron")) == "Saffron to H9"
}

test "crossing out a place asks about four pins, and does nothing if another tab has played meanwhile" {
  set_time_limit(120s)
  tab = fog_after(3)
  for target in ["Place the geese", "Saffron at E9"] { tab.click(target) }
  tab.right_click("Indigo at I7")
  expect question(tab) == "Let go of 4 pins?"
  reply = each("no", "yes", "too late")
  if reply == "too late" {
    other = open_tab("/?level=fog&seed=1")
    for _ in 0..2 { other.right_click("Saffron to F6") }
  }

  tab.click(if reply == "no" { "Keep my pins" } else { "Let them go" })
  expect pins(tab) == if reply == "yes" { "" } else { "E9-I7 E5-I7 F5-J7 F5-J3" }
  expect tab.count(css(".crossed")) == if reply == "yes" { 1 } else { 0 }
}

test "Dead end asks about two pins on an Errand, and does nothing if another tab has played meanwhile" {
  set_time_limit(120s)
  tab = errand_after(5)
  tab.click("Back")
  shown = tab.screen()
  tab.press("d")
  expect question(tab) == "Let go of 2 pins?" and tab.has_text(css("dialog"), "from beat 4 on.")
  tab.click("Keep my pins")
  expect tab.screen() == shown
  tab.click("Dead end")
  is_late = each(false, true)
  if is_late {
    other = errand_after(0)
    for _ in 0..2 { other.right_click("Indigo to H9") }
  }

  tab.click("Let them go")
  expect pins(tab) == "D6-F2 D7-F3 H7-F3 H7-D5{if is_late { " H7-D9 F5-D9" } else { "" }}"
  expect current_beat(tab) == if is_late { "6" } else { "4" }
}

test "Dead end at the clearing counts the pins at both ends, and asks about four but not three" {
  set_time_limit(120s)
  ahead = each(2, 3)
  tab = fog_after(ahead)
  for target in [playing.backward, "Dead end"] { tab.click(target) }
  if ahead == 3 {
    expect question(tab) == "Let go of 4 pins?"
    tab.click("Let them go")
  }

  expect pins(tab) == "" and question(tab) == ""
}

test "Dead end doesn't ask about one pin on a Hop" {
  tab = open_tab("/?level=hop&seed=1")
  while current_beat(tab) == "1" { tab.click("Hint") }
  tab.click("Dead end")
  expect question(tab) == "" and tab.count(css(".pins")) == 1
  expect speech(tab).ends_with("Rub one out.")
}

test "the questions about a place name it and both ends, and declining them keeps every pin" {
  tab = fog_after(3)
  tab.press("p")
  expect speech(tab)
    == "Where else could we have been on beat 4? Pick a square for Saffron. Another place lets go of every pin."
  place_at(tab, "E4", "G8")
  expect question(tab) == "Let go of 4 pins?"
  expect question_detail(tab)
    == "“Saffron at E4, Indigo at G8” would replace all that you’ve pinned, at both ends."
  for target in ["Keep my pins", "Saffron at E9"] { tab.click(target) }
  tab.right_click("Indigo at I7")
  expect question(tab) == "Let go of 4 pins?"
  expect question_detail(tab)
    == "Crossing out “Saffron at E9, Indigo at I7” would take back all that you’ve pinned, at both ends."
  tab.click("Keep my pins")
  expect pins(tab) == "E9-I7 E5-I7 F5-J7 F5-J3" and tab.count(css(".crossed")) == 0
  expect tab.stored(:local, "two-geese")?.contains(`"crossed_places":[]`) == true
}

test "Dead end asks about three steps back, and leaves the other end's pins" {
  tab = fog_both_ways(1, 3)
  expect speech(tab)
    == "That fits so far. Working backward, where did we take off? Go by how we flew on beat 1."
  for target in ["Back", "Back", "Dead end"] { tab.click(target) }
  expect question(tab) == "Let go of 3 pins?"
  expect question_detail(tab)
    == "Crossing out “Both geese fly north” would take back all that you’ve pinned from beat 3 back."
  tab.click("Let them go")
  expect pins(tab) == "E9-I7 E5-I7" and tally(tab) == "0 grumbles, 0 hints"
}

// A solved puzzle turns this tab to work forward, and the geese then come back to the clearing.
test "a yes outlasts a change of ends if it's about the place, but not if it's about a step" {
  set_time_limit(120s)
  (tab, solver) = (fog_both_ways(0, 3), open_tab("/?level=fog&seed=1", browser: "solver"))
  while solver.is_enabled("Hint") { solver.press("h") }
  for _ in 0..3 { tab.click("Back") }
  is_about_place = each(false, true)
  if is_about_place { tab.click("Dead end") } else { tab.right_click("Saffron from E10") }
  saved = tab.stored(:local, "two-geese")
  for text in [solver.stored(:local, "two-geese"), saved] { tab.store(:local, "two-geese", text) }
  tab.click("Let them go")
  expect pins(tab) == if is_about_place { "" } else { "D6-H8 D10-H8 E10-I8 E9-I7" }
}

test "another place asks about four pins, and pins nothing if another tab has played meanwhile" {
  tab = fog_after(3)
  for _ in 0..4 { tab.click("Back") }
  place_at(tab, "E4", "G8")
  expect question(tab) == "Let go of 4 pins?"
  match each("no", "yes", "too late") {
    "no" => {
      tab.click("Keep my pins")
      expect pins(tab) == "E9-I7 E5-I7 F5-J7 F5-J3" and tab.is_visible("Indigo at G8")
    }
    "yes" => {
      tab.click("Let them go")
      expect pins(tab) == "E4-G8"
    }
    else => {
      other = open_tab("/?level=fog&seed=1")
      for _ in 0..2 { other.right_click("Saffron to F6") }
      tab.click("Let them go")
      expect pins(tab) == "E9-I7 E5-I7 F5-J7 F5-J3"
    }
  }
}

test "another step back asks about three pins but not two, and leaves the other end alone" {
  before = each(3, 4)
  tab = fog_both_ways(2, before)
  tab.click("Beat 3: Saffron at E10, Indigo at I8")
  tab.click("Indigo from G6")
  if before == 4 {
    expect question(tab) == "Let go of 3 pins?"
    expect tab.has_text(
      css("dialog"),
      "from G6” would replace all that you’ve pinned from beat 2 back.",
    )
    tab.click("Let them go")
  }

  expect pins(tab) == "E10-G6 E10-I8 E9-I7 E5-I7 F5-J7" and tab.count(css("dialog")) == 0
}
