// Working both ways from the clearing of Fog 1, which is beat 4.
import random
import test_tabs { BrowserTab, css, open_tab, wait }
import ./looking { beats_drawn, on_map, picture }
import ./motion { Point }
import ./notation
import ./playing {
  backward, current_beat, fog_after, fog_backward, fog_both_ways, fog_forward, fog_pins, forward,
  pins, position, speech, tally, working,
}
import ./stick { Goose }

with test_tabs

test "going backward, the rings are where a goose came from, with each move as it was flown" {
  tab = fog_both_ways(0, 0)
  expect working(tab) == backward and current_beat(tab) == "3"
  expect speech(tab)
    .ends_with("where were we on beat 3? Go by its ground, and how we flew on beat 4.")
  for (key, label, drawn, words) in [
    ("up", "Saffron from E10", "saffron up", "Both geese fly north."),
    ("left", "Saffron from F9", "saffron left", "Both geese fly west."),
    ("q", "Saffron from E5", "saffron anticlockwise", "Saffron swings anticlockwise from E5."),
    ("s", "Indigo from G5", "indigo clockwise", "Indigo swings clockwise from G5."),
  ] {
    tab.press(key)
    expect tab.is_focused(label) and picture(tab, ".target:focus") == drawn
    expect tab.is_visible(words)
      and (tab.attribute(label, "aria-description") else "").ends_with(words)
  }

  expect tab.count(css(`.arc.indigo[d="M390 270A268.3 268.3 0 0 1 510 390"]`)) == 1
  arrow = on_map(tab, tab.bounding_box(css(`[aria-label="Saffron from E10"] .mark`)))
  expect (arrow - Point { x: 4.0, y: 9.4 }).length() < 0.05
  tab.click("Saffron from E10")
  wait(1s)
  expect pins(tab) == "E10-I8 E9-I7" and position(tab, ".goose.saffron") == "270.0 570.0"
}

test "a step back is refused by its beat's flying or the ground before, and he names the beat" {
  tab = fog_both_ways(0, 0)
  tab.click("Saffron from E5")
  expect speech(tab)
    == "No, no! On beat 3 I said “Saffron is over trees.” That would have her over a roof at E5."
  expect tab.count(css(".broken")) == 1 and tab.count(css(".beat:nth-child(4) .broken")) == 1
  for target in fog_backward[..2] { tab.click(target) }
  expect tab.texts(css(".due")) == ["I’m over a roof.", "We turned anticlockwise."]
  tab.click("Saffron from D9")
  expect speech(tab)
    == "No, no! On beat 2 I said “We turned anticlockwise.” You have us flying straight south."
  expect tab.texts(css(".broken")) == tab.texts(css(".beat:nth-child(3) .remark:first-child"))
  expect pins(tab) == "D10-H8 E10-I8 E9-I7" and tally(tab) == "2 grumbles, 0 hints"
}

test "Back and Forward go in and out at either end, and a pin across the clearing changes ends" {
  tab = fog_both_ways(2, 2)
  for (target, beat, end) in [
    ("Back", "2", backward),
    ("Back", "3", backward),
    ("Back", "4", "Place the geese"),
    ("Forward", "3", backward),
    ("Forward", "2", backward),
    ("Beat 5: Saffron at E5, Indigo at I7", "6", forward),
    ("Forward", "7", forward),
    ("Beat 4: Saffron at E9, Indigo at I7", "5", forward),
    (backward, "1", backward),
  ] {
    tab.click(target)
    expect current_beat(tab) == beat and working(tab) == end
  }

  expect tab.is_disabled("Forward") and pins(tab) == "D10-H8 E10-I8 E9-I7 E5-I7 F5-J7"
}

test "at either end, only the last two beats that the geese came by are at full strength" {
  tab = fog_both_ways(3, 3)
  tab.set_reduced_motion(true)
  rows: [(Str, List<Int>, List<Int>, Int); 3] = [
    (backward, [1, 2, 3], [], 3),
    ("Back", [3, 4], [1, 2], 4),
    (forward, [6, 7], [], 3),
  ]
  for (target, full, later, legs) in rows {
    tab.click(target)
    wait(2s)
    expect beats_drawn(tab, ":not(.older, .later)") == full
    expect beats_drawn(tab, ".later") == later
    expect tab.count(css(".trail > :not(.older, .later) > .leg")) == legs
  }
}

test "a Fog can be solved backward first by keys alone, and is then watched from its take-off" {
  set_time_limit(240s)
  tab = open_tab("/?level=fog&seed=1")
  for key in "down down down down enter tab tab tab tab enter e".words() { tab.press(key) }
  for key in "up right q a".words() {
    for pressed in [key, "enter"] { tab.press(pressed) }
  }

  expect speech(tab).starts_with("So that’s where we took off!") and tab.count(css(".target")) == 0
  tab.press("e")
  for key in "w right a down a a".words() {
    for pressed in [key, "enter"] { tab.press(pressed) }
  }

  expect pins(tab) == fog_pins and tally(tab) == "0 grumbles, 0 hints"
  expect tab.is_visible("Fog, solved") and tab.count(css(".ends, .older")) == 0

  tab.set_reduced_motion(true)
  tab.click("Watch")
  for (saffron, indigo) in [("210.0 330.0", "330.0 570.0"), ("210.0 330.0", "450.0 450.0")] {
    wait(1s)
    expect (position(tab, ".goose.saffron"), position(tab, ".goose.indigo")) == (saffron, indigo)
    wait(1s)
  }

  wait(20s)
  expect position(tab, ".goose.indigo") == "210.0 90.0"
}

test "pinning the take-off last lands the geese, and the Fog can be shared and started over" {
  set_time_limit(240s)
  tab = fog_after(6)
  expect speech(tab).starts_with("That’s where we landed!") and not tab.is_visible("Fog, solved")
  tab.reload()
  for target in fog_backward { tab.click(target) }
  expect tab.count(css(".feathers")) == 1 and current_beat(tab) == "10"
  for _ in 0..10 { tab.click("Back") }
  expect tab.is_disabled("Back") and tab.count(css(".spot")) == 0
  tab.click("Share")
  expect tab.copied()?.contains("Fog: 0 grumbles") == true
    and tab.copied()?.ends_with("?level=fog&seed=1") == true
  tab.click("Dismiss")
  tab.click("Start over")
  tab.click("Clear it")
  expect pins(tab) == "" and working(tab) == "Place the geese" and tab.is_disabled(backward)
}

// Where everything in a goose's color is drawn on the map, apart from the rings, which are just her
// moves.
fn expect_only_pins_drawn(tab: BrowserTab) {
  pinned = pins(tab).words().list().map(notation.place)
  for goose in Goose.all {
    parts = ".trail.{goose.name} :is(.pin circle, .start)"
    for box in tab.bounding_boxes(css(parts)) {
      expect pinned.any(it => (motion.point(it.goose(goose)) - on_map(tab, box)).length() < 0.05)
    }

    legs =
      List.filled_by(pinned.size - 1, i => pinned[i].goose(goose) != pinned[i + 1].goose(goose))
    expect tab.count(css(".trail.{goose.name} .leg")) == legs.count(has_moved => has_moved)
  }

  named = tab.texts(css(".readout [role=img]")).map(label => label.cut(' ').1 else "")
  expect pinned.any(it => named == [it.saffron.name(), it.turtle().name(), it.indigo.name()])
}

test "at each step, the map and the readout show only what has been pinned" {
  set_time_limit(240s)
  tab = fog_after(0)
  right = fog_pins.words().list()
  var first = 4, last = 4
  for is_forward in [false, true, true, false, false, true, true, true, false] {
    tab.click(if is_forward { forward } else { backward })
    tab.click(if is_forward { fog_forward[last - 4] } else { fog_backward[4 - first] })
    if is_forward { last += 1 } else { first -= 1 }
    tab.hover(css("h1"))
    expect pins(tab) == right[first..last + 1].join(" ")
    expect_only_pins_drawn(tab)
  }
}

// Random clicks soon leave the level, and these keys never do.
test "whatever keys are pressed in a Fog, the page shows what's saved, and where the work is" {
  set_time_limit(240s)
  (tab, other) = (open_tab("/?level=fog&seed=7"), open_tab("/?level=fog&seed=7"))
  var rng = random.new(each(0..2))
  for _ in 0..80 {
    keys = ["h", "h", "h", "b", "f", "e", "p", "up", "left", "q", "s", "enter", "enter", "x"]
    if rng.below(10) == 0 { other.press("h") } else { tab.press(keys[rng.below(keys.size)]) }
    if tab.count(css("dialog")) > 0 { tab.click("Let them go") }
    expect pins(tab) == pins(other) and tab.count(css("[aria-current=step]")) == 1
    expect tab.is_visible("Watch")
      or (working(tab) == "Place the geese") == (tab.count(css(".spot")) > 0)
  }
}

test "a held E changes ends once, and a screen reader is told which end is finished" {
  tab = fog_after(0)
  playing.hold(tab, "e")
  expect working(tab) == backward
  for target in fog_backward { tab.click(target) }
  expect tab.attribute(backward, "aria-description") == "Finished."
  expect tab.attribute(forward, "aria-description") is none
}
