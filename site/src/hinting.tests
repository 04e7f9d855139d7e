// Hints as the page gives them. Choosing one is tested in hint.tests and place_hint.tests.
import test_tabs { css, open_tab }
import ./playing {
  backward, current_beat, errand_after, fog_both_ways, fog_pins, forward, pins, place_at, position,
  speech, tally, working,
}

with test_tabs

test "hints reason their way through a beat" {
  tab = errand_after(3)
  tab.click("Hint")
  expect speech(tab) == "On beat 4 I said “We turned anticlockwise.” So I’ve crossed out 6 moves."
  expect tab.count(css(".target:not(.crossed)")) == 2
  tab.click("Hint")
  expect speech(tab)
    == "“Saffron swings anticlockwise to H3” fits beat 4, but it leaves no way to fit beat 5."
  expect position(tab, ".preview.refused .saffron") == "450 150"
  tab.click("Hint")
  expect speech(tab)
    .starts_with("“Indigo swings anticlockwise to D9” was the only move left for beat 4")
  expect current_beat(tab) == "5" and tally(tab) == "0 grumbles, 3 hints"
}

test "a hint takes back a wrong turn, and puts back a right move that was crossed out" {
  tab = errand_after(3)
  tab.right_click("Indigo to D9")
  tab.click("Saffron to H3")
  tab.click("Hint")
  expect speech(tab).starts_with("Beat 4 is where you went astray")
  expect pins(tab) == "D6-F2 D7-F3 H7-F3 H7-D5" and tab.count(css(".crossed")) == 2
  tab.click("Hint")
  expect speech(tab).starts_with("You were too quick to cross out “Indigo swings")
  expect tab.name_of(css(".crossed")) == "Saffron to H3"
}

test "hints draw the places that fit, cross out the wrong ones, and pin the last" {
  tab = open_tab("/?level=fog&seed=1")
  expect tab.count(css(".candidate, .targets li")) == 0
  tab.click("Hint")
  expect speech(tab).ends_with("could be at E4 and G8, or E5 and I7, or E9 and I7, or F9 and J7.")
  expect tab.count(css(".candidate")) == 4 and tab.count(css(".ruled-out, .fliers")) == 0
  tab.click("Hint")
  expect speech(tab)
    == "“Saffron at E4, Indigo at G8” fits the clearing, but it leaves no way to fit beat 5."
  tab.reload()
  expect position(tab, ".ruled-out .saffron") == "256 196"
  expect position(tab, ".ruled-out .indigo") == "404 464"
  expect tab.texts(css(".targets li"))[..2]
    == ["Saffron at E4, Indigo at G8, crossed out", "Saffron at E5, Indigo at I7"]
  for _ in 0..3 { tab.click("Hint") }
  expect speech(tab) == "“Saffron at E9, Indigo at I7” was the only place left, so I’ve pinned it."
  expect pins(tab) == "E9-I7" and tab.count(css(".candidate")) == 0
  expect tally(tab) == "0 grumbles, 5 hints"
}

test "a hint takes back a wrong place with its pins" {
  tab = open_tab("/?level=fog&seed=1")
  place_at(tab, "E5", "I7")
  for target in [backward, "Saffron from F5", "Hint"] { tab.click(target) }
  expect speech(tab)
    .starts_with("We were never there, so I’ve crossed out “Saffron at E5, Indigo at")
  expect pins(tab) == "" and tab.count(css(".fliers, .trail, .candidate")) == 0
  tab.click("Saffron at E5")
  expect tab.name_of(css(".crossed")) == "Indigo at I7"
}

test "a hint puts back the right place, once it has drawn those that fit" {
  tab = open_tab("/?level=fog&seed=1")
  tab.click("Saffron at E9")
  tab.right_click("Indigo at I7")
  tab.click("Hint")
  expect tab.count(css(".candidate")) == 4 and tab.count(css(".ruled-out")) == 1
  tab.click("Hint")
  expect speech(tab)
    == "You were too quick to cross out “Saffron at E9, Indigo at I7”, so I’ve put it back."
  expect tab.count(css(".ruled-out")) == 0
  expect pins(tab) == "" and tally(tab) == "0 grumbles, 2 hints"
}

test "hints reason backward, and name the beats that they mean" {
  tab = fog_both_ways(0, 0)
  tab.click("Hint")
  expect speech(tab).starts_with("On beat 3 I said “Saffron is over trees.”")
  tab.click("Hint")
  expect speech(tab)
    == "“Both geese fly north” was the only move left for the step back to beat 3, so I’ve pinned it."
  tab.click("Hint")
  tab.click("Hint")
  expect speech(tab)
    == "“Indigo swings clockwise from G6” fits the step back to beat 2, but it leaves no way back to beat 1."
  tab.click("Hint")
  tab.click("Hint")
  expect speech(tab).starts_with("On beat 2 I said “We turned anticlockwise.”")
  expect pins(tab) == "D10-H8 E10-I8 E9-I7" and working(tab) == backward
}

test "a hint goes to a wrong pin at the other end" {
  tab = fog_both_ways(1, 1)
  for target in ["Indigo from G6", forward, "Hint"] { tab.click(target) }
  expect speech(tab).starts_with("The step back to beat 2 is where you went astray")
  expect pins(tab) == "E10-I8 E9-I7 E5-I7" and working(tab) == backward
  expect tab.name_of(css(".crossed")) == "Indigo from G6"
}

test "hints alone finish a Fog, which leads to another map" {
  set_time_limit(240s)
  tab = open_tab("/?level=fog&seed=1")
  while tab.is_enabled("Hint") { tab.click("Hint") }
  expect pins(tab) == fog_pins
  tab.click("Fly another")
  expect pins(tab) == "" and tab.address().contains("level=fog")
}
