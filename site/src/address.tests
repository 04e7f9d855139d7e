import random
import test_tabs { BrowserTab, css, open_blank_tab, open_tab, wait }
import ./playing { current_beat, errand_after, pins, position, remarks, tally, ten_pins }

with test_tabs

fn remarks_on(date: time.Date) -> List<Text> {
  remarks(open_tab("/?level=hop&seed={"{date}".replace("-", "")}", browser: "other"))
}

test "the page opens on today's Hop, and Today moves on with the date" {
  tab = open_tab("/")
  first = remarks(tab)
  expect first == remarks_on(time.date(Clock.now()))
  wait(24h)
  tab.click("Today")
  expect remarks(tab) != first and remarks(tab) == remarks_on(time.date(Clock.now()))
}

test "today is the player's own date" {
  for (zone, offset) in [("Pacific/Kiritimati", 14h), ("Pacific/Pago_Pago", -11h)] {
    tab = open_blank_tab()
    tab.set_time_zone(zone)
    tab.visit("/")
    expect remarks(tab) == remarks_on(time.date(Clock.now() + offset))
  }
}

test "an address that makes no sense opens today's Hop, and any whole number is a seed" {
  expect remarks(open_tab("/?level=moon&seed=cheese")) == remarks(open_tab("/"))
  expect open_tab("/?seed=-9223372036854775808").count(css(".beat")) == 7
}

test "each level has the beats that it says, and keeps its own pins" {
  tab = errand_after(2)
  expect tab.texts(css("nav small")) == ["6 beats", "9 beats", "12 beats", "16 beats", "10 beats"]
  tab.click("Back")
  for (title, beats) in [("Hop", 6), ("Crossing", 12), ("Migration", 16)] {
    tab.click(title)
    expect tab.count(css(".beat")) == beats + 1 and current_beat(tab) == "1"
  }

  tab.click("Errand")
  expect pins(tab) == "D6-F2 D7-F3 H7-F3" and current_beat(tab) == "3"
  expect position(tab, ".goose.saffron") == "450.0 390.0"
}

test "a new map leaves the old one behind, and the browser's Back returns to it" {
  tab = errand_after(1)
  first = remarks(tab)
  tab.click("Saffron to C7")
  tab.click("New map")
  expect tab.address().contains("level=errand") and remarks(tab) != first
  expect tally(tab) == "0 grumbles, 0 hints" and tab.count(css(".preview, .crossed")) == 0
  tab.back()
  expect remarks(tab) == first and pins(tab) == "D6-F2 D7-F3"
}

test "each new map is another, and none is a day's" {
  tab = errand_after(0)
  var seeds = Set<Int>()
  for _ in 0..5 {
    tab.click("New map")
    seeds.add(tab.address().cut_text("seed=").1?.to_int() else panic("the address has the seed"))
  }

  expect seeds.size == 5
  for seed in seeds { expect 0 <= seed < 10_000_000 }
}

test "a reload keeps the pins, the crosses and the tally" {
  tab = errand_after(1)
  tab.click("Saffron to B5")
  tab.reload()
  expect pins(tab) == "D6-F2 D7-F3" and tally(tab) == "1 grumble, 0 hints"
  expect tab.name_of(css(".crossed")) == "Saffron to B5"
}

test "a level is marked once it's solved" {
  tab = errand_after(8)
  expect not tab.is_visible("Errand, solved")
  tab.click("Indigo to J8")
  expect tab.is_visible("Errand, solved") and tab.is_visible("Hop")
}

fn saved_hop(moves: [Str]) -> Text {
  `{"entries":[{"edition":{"level":"hop","seed":1},"notes":{"moves":[` + moves.join(",") + "]}}]}"
}

test "a level is marked just when its saved moves solve it, whichever level is open" {
  north = `{"glide":"north"}`
  (indigo, saffron) = (`{"swing":["indigo","clockwise"]}`, `{"swing":["saffron","anticlockwise"]}`)
  right: List<Str> = [indigo, north, north, indigo, saffron, north]
  tab = open_tab("/?level=hop&seed=1")
  for (moves, pinned) in [
    (List.filled(6, north), 0),
    (right[..5] + [indigo], 5),
    (right, 6),
    (right + [north], 6),
  ] {
    tab.store(:local, "two-geese", saved_hop(moves))
    tab.visit("/?level=hop&seed=1")
    expect tab.count(css(".pins")) == 1 + pinned
    expect tab.is_visible("Hop, solved") == (pinned == 6)
    tab.click("Errand")
    expect tab.texts(css("nav small")) == [
      if pinned == 6 { "✓ solved" } else { "6 beats" },
      "9 beats",
      "12 beats",
      "16 beats",
      "10 beats",
    ]
    tab.visit("/?level=hop&seed=2")
    expect not tab.is_visible("Hop, solved")
  }
}

test "tabs that play at the same time lose none of each other's work" {
  (first, second) = (errand_after(1), errand_after(0))
  third = open_tab("/?level=hop&seed=1")
  second.click("Saffron to H7")
  third.click("Hint")
  first.click("Indigo to D5")
  third.reload()
  expect pins(second) == "D6-F2 D7-F3 H7-F3 H7-D5" and tally(third) == "0 grumbles, 1 hint"
}

test "the game goes on from a saved tally that's impossible" {
  tab = errand_after(0)
  (entry, most) = (`{"entries":[{"edition":{"level":"errand","seed":1},"notes":`, Int.max_value())
  for (saved, shown) in [
    (-3, "1 grumble, 1 hint"),
    (most, "{most.with_commas()} grumbles, {most.with_commas()} hints"),
  ] {
    tab.store(:local, "two-geese", entry + "\{\"grumbles\":{saved},\"hints\":{saved}\}\}]\}")
    tab.reload()
    tab.click("Saffron to D5")
    tab.click("Hint")
    expect tally(tab) == shown
  }
}

test "the game goes on when what's saved is damaged, or nothing can be saved" {
  tab = errand_after(1)
  tab.store(:local, "two-geese", "\{ not json")
  tab.reload()
  tab.set_storage_full(true)
  for target in playing.errand[..2] { tab.click(target) }
  expect pins(tab) == "D6-F2 D7-F3 H7-F3"
}

test "a damaged logbook starts afresh, and its old text is kept" {
  tab = errand_after(2)
  tab.store(:local, "two-geese", "\{ not json")
  tab.reload()
  tab.click("Saffron to D7")
  expect pins(tab) == "D6-F2 D7-F3" and tab.stored(:local, "two-geese.unread") == "\{ not json"
}

test "a reload after midnight keeps the day's puzzle that was being worked on" {
  tab = open_tab("/")
  first = remarks(tab)
  tab.click("Hint")
  wait(24h)
  tab.reload()
  expect tally(tab) == "0 grumbles, 1 hint" and remarks(tab) == first
}

test "after midnight, Today isn't shown as open, and Back from it returns to yesterday's work" {
  tab = open_tab("/")
  tab.click("Hint")
  expect tab.attribute("Today", "aria-pressed") == "true"
  wait(24h)
  expect tab.attribute("Today", "aria-pressed") == "false"
  tab.click("Today")
  expect tab.attribute("Today", "aria-pressed") == "true" and tally(tab) == "0 grumbles, 0 hints"
  tab.back()
  expect tally(tab) == "0 grumbles, 1 hint"
}

test "a day's puzzle that another tab worked on is kept after midnight too" {
  tab = open_tab("/")
  open_tab("/").click("Hint")
  wait(24h)
  tab.reload()
  expect tally(tab) == "0 grumbles, 1 hint"
}

test "the seed goes into the address without disturbing the player" {
  tab = open_tab("/?level=errand&seed=1")
  tab.visit("/")
  tab.focus(css(".target:first-child"))
  tab.press("h")
  expect tab.address() == "/?level=hop&seed=20270301"
  expect tab.is_focused(css(".target:first-child")) and playing.speech(tab).starts_with("On beat 1")
  tab.click("Today")
  tab.back()
  expect tab.address() == "/?level=errand&seed=1"
}

type Step = hint | other_level | new_map | today | browser_back | reload | next_day | other_tab

// A session takes some seconds, so there are only a few.
test "whatever came before, work on the screen has an address that opens it on any day" {
  set_time_limit(240s)
  tab = open_tab("/")
  var rng = random.new(each(0..4)), has_history = false
  var worked_on = Set<(Text, List<Text>)>()
  for _ in 0..40 {
    step = Step.all[rng.below(Step.all.size)]
    match step {
      :hint => tab.press("h")
      :other_level => tab.click(css("nav a:nth-child(-n+2):not([aria-current])"))
      :new_map => tab.click("New map")
      :today => tab.click("Today")
      :browser_back => if has_history { tab.back() }
      :reload => tab.reload()
      :next_day => wait(24h)
      :other_tab => {
        other = open_tab(tab.address())
        other.press("h")
        other.close()
      }
    }

    has_history = step is :other_level | :new_map
    if tab.is_enabled("Start over") { worked_on.add((tab.address(), remarks(tab))) }
  }

  wait(24h)
  for (address, puzzle) in worked_on {
    tab.visit(address)
    expect remarks(tab) == puzzle and tab.is_enabled("Start over")
  }
}

test "a tab that missed another's save doesn't write over it" {
  tab = errand_after(5)
  saved = tab.stored(:local, "two-geese")
  tab.store(:local, "two-geese", none)
  tab.store(:local, "two-geese", saved, is_heard: false)
  match each("cross", "grumble", "pin", "hint") {
    "cross" => tab.right_click("Saffron to D5")
    "grumble" => tab.click("Saffron to D5")
    "pin" => tab.click("Saffron to D7")
    else => tab.click("Hint")
  }

  expect current_beat(tab) == "6" and tally(tab) == "0 grumbles, 0 hints"
  expect playing.speech(tab).ends_with("Where did we go on beat 6?")
  tab.reload()
  expect current_beat(tab) == "6"
}

test "playing another puzzle in another tab leaves the turtle's hint in this one" {
  tab = errand_after(3)
  tab.click("Hint")
  open_tab("/?level=hop&seed=1").click("Hint")
  expect playing.speech(tab).starts_with("On beat 4 I said")
}

type Activity = gone_back | hinted | grumbled_at | trying

test "another tab changes this one's screen just when it works on the same puzzle" {
  tab = errand_after(1)
  tab.hover(css("h1"))  // Left on the map, the mouse would try a ring that appeared under it.
  match each(Activity.gone_back, Activity.hinted, Activity.grumbled_at, Activity.trying) {
    :gone_back => tab.click("Back")
    :hinted => tab.click("Hint")
    :grumbled_at => tab.click("Saffron to B5")
    :trying => tab.tap("Saffron to H7")
  }

  before = tab.screen()
  for address in ["/?level=hop&seed=1", "/?level=errand&seed=2"] {
    open_tab(address).click("Hint")
    expect tab.screen() == before
  }

  same = errand_after(0)
  same.click("Saffron to H7")
  same.reload()
  expect tab.screen() == same.screen() and tab.count(css(".preview, .broken")) == 0
}

// The page wrote this before there was a Fog, after ten pins and a cross.
const old_logbook = `{"entries":[{"edition":{"level":"migration","seed":7},"notes":{"moves":[{"glide":"east"},{"swing":["saffron","clockwise"]},{"swing":["saffron","clockwise"]},{"swing":["indigo","clockwise"]},{"swing":["indigo","clockwise"]},{"glide":"north"},{"swing":["saffron","clockwise"]},{"swing":["saffron","clockwise"]},{"swing":["indigo","clockwise"]},{"swing":["saffron","anticlockwise"]}],"crosses":[{"index":10,"saffron":{"x":9,"y":5},"indigo":{"x":5,"y":3},"move":{"glide":"south"}}],"grumbles":0,"hints":0}}]}`

test "a logbook from before the Fog keeps its Migration, which leads on to the Fog" {
  set_time_limit(120s)
  tab = open_tab("/?level=migration&seed=7")
  tab.store(:local, "two-geese", old_logbook)
  tab.reload()
  expect pins(tab) == ten_pins
  tab.click("Fog")
  for _ in 0..8 { tab.click("Hint") }
  expect not pins(tab).is_empty()
  tab.visit("/?level=migration&seed=7")
  expect pins(tab) == ten_pins and tab.name_of(css(".crossed.saffron")) == "Saffron to J7"
  for target in playing.migration[10..] { tab.click(target) }
  tab.click("Try the Fog")
  expect tab.address() == "/?level=fog&seed=7" and tally(tab) == "0 grumbles, 8 hints"
}

test "each day has its Fog, whose seed goes into the address with the first work on it" {
  tab = open_tab("/?level=fog")
  first = remarks(tab)
  tab.click("Saffron at A1")
  tab.right_click("Indigo at C5")
  expect tab.address() == "/?level=fog&seed=20270301" and tab.is_visible("Indigo at C5")
  wait(24h)
  tab.click("Today")
  expect remarks(tab) != first and tab.count(css(".target")) == 0
}
