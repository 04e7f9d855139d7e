// Which puzzle an address opens, today and on a later day.
import random
import test_tabs { css, open_blank_tab, open_tab, wait }
import ./playing { current_beat, errand_after, pins, position, remarks, tally }

with test_tabs

fn remarks_on(date: time.Date) -> List<Text> {
  remarks(open_tab("/?level=hop&seed={"{date}".replace("-", "")}", browser: "other"))
}

test "the page opens on today's Hop, and Today moves on with the date" {
  tab = open_tab("/")
  first = remarks(tab)
  expect first == remarks_on(time.date(Clock.now()))
  wait(24h)
  tab.click("Today")
  expect remarks(tab) != first and remarks(tab) == remarks_on(time.date(Clock.now()))
}

test "today is the player's own date" {
  for (zone, offset) in [("Pacific/Kiritimati", 14h), ("Pacific/Pago_Pago", -11h)] {
    tab = open_blank_tab()
    tab.set_time_zone(zone)
    tab.visit("/")
    expect remarks(tab) == remarks_on(time.date(Clock.now() + offset))
  }
}

test "an address that makes no sense opens today's Hop, and any whole number is a seed" {
  expect remarks(open_tab("/?level=moon&seed=cheese")) == remarks(open_tab("/"))
  expect open_tab("/?seed=-9223372036854775808").count(css(".beat")) == 7
}

test "each level has the beats that it says, and keeps its own pins" {
  tab = errand_after(2)
  expect tab.texts(css("nav small")) == ["6 beats", "9 beats", "12 beats", "16 beats", "10 beats"]
  tab.click("Back")
  for (title, beats) in [("Hop", 6), ("Crossing", 12), ("Migration", 16)] {
    tab.click(title)
    expect tab.count(css(".beat")) == beats + 1 and current_beat(tab) == "1"
  }

  tab.click("Errand")
  expect pins(tab) == "D6-F2 D7-F3 H7-F3" and current_beat(tab) == "3"
  expect position(tab, ".goose.saffron") == "450.0 390.0"
}

test "a new map leaves the old one behind, and the browser's Back returns to it" {
  tab = errand_after(1)
  first = remarks(tab)
  tab.click("Saffron to C7")
  tab.click("New map")
  expect tab.address().contains("level=errand") and remarks(tab) != first
  expect tally(tab) == "0 grumbles, 0 hints" and tab.count(css(".preview, .crossed")) == 0
  tab.back()
  expect remarks(tab) == first and pins(tab) == "D6-F2 D7-F3"
}

test "each new map is another, and none is a day's" {
  tab = errand_after(0)
  var seeds = Set<Int>()
  for _ in 0..5 {
    tab.click("New map")
    seeds.add(tab.address().cut_text("seed=").1?.to_int() else panic("the address has the seed"))
  }

  expect seeds.size == 5
  for seed in seeds { expect 0 <= seed < 10_000_000 }
}

test "a reload after midnight keeps the day's puzzle that was being worked on" {
  tab = open_tab("/")
  first = remarks(tab)
  tab.click("Hint")
  wait(24h)
  tab.reload()
  expect tally(tab) == "0 grumbles, 1 hint" and remarks(tab) == first
}

test "after midnight, Today isn't shown as open, and Back from it returns to yesterday's work" {
  tab = open_tab("/")
  tab.click("Hint")
  expect tab.attribute("Today", "aria-pressed") == "true"
  wait(24h)
  expect tab.attribute("Today", "aria-pressed") == "false"
  tab.click("Today")
  expect tab.attribute("Today", "aria-pressed") == "true" and tally(tab) == "0 grumbles, 0 hints"
  tab.back()
  expect tally(tab) == "0 grumbles, 1 hint"
}

test "a day's puzzle that another tab worked on is kept after midnight too" {
  tab = open_tab("/")
  open_tab("/").click("Hint")
  wait(24h)
  tab.reload()
  expect tally(tab) == "0 grumbles, 1 hint"
}

test "the seed goes into the address without disturbing the player" {
  tab = open_tab("/?level=errand&seed=1")
  tab.visit("/")
  tab.focus(css(".target:first-child"))
  tab.press("h")
  expect tab.address() == "/?level=hop&seed=20270301"
  expect tab.is_focused(css(".target:first-child")) and playing.speech(tab).starts_with("On beat 1")
  tab.click("Today")
  tab.back()
  expect tab.address() == "/?level=errand&seed=1"
}

type Act = hint | other_level | new_map | today | browser_back | reload | next_day | other_tab

// A session takes some seconds, so there are only a few.
test "whatever came before, work on the screen has an address that opens it on any day" {
  set_time_limit(240s)
  tab = open_tab("/")
  var rng = random.new(each(0..4)), has_history = false
  var worked_on = Set<(Text, List<Text>)>()
  for _ in 0..40 {
    act = Act.all[rng.below(Act.all.size)]
    match act {
      :hint => tab.press("h")
      :other_level => tab.click(css("nav a:nth-child(-n+2):not([aria-current])"))
      :new_map => tab.click("New map")
      :today => tab.click("Today")
      :browser_back => if has_history { tab.back() }
      :reload => tab.reload()
      :next_day => wait(24h)
      :other_tab => {
        other = open_tab(tab.address())
        other.press("h")
        other.close()
      }
    }

    has_history = act is :other_level | :new_map
    if tab.is_enabled("Start over") { worked_on.add((tab.address(), remarks(tab))) }
  }

  wait(24h)
  for (address, puzzle) in worked_on {
    tab.visit(address)
    expect remarks(tab) == puzzle and tab.is_enabled("Start over")
  }
}

test "each day has its Fog, whose seed goes into the address with the first work on it" {
  tab = open_tab("/?level=fog")
  first = remarks(tab)
  tab.click("Saffron at A1")
  tab.right_click("Indigo at C5")
  expect tab.address() == "/?level=fog&seed=20270301" and tab.is_visible("Indigo at C5")
  wait(24h)
  tab.click("Today")
  expect remarks(tab) != first and tab.count(css(".target")) == 0
}
