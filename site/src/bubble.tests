// While a flight is watched, each bubble has to show whole, beside the turtle and not over him.
import json
import test_tabs { BoundingBox, BrowserTab, css, open_blank_tab, wait }
import ./attempt { Notes }
import ./logbook { Edition, Logbook }
import ./looking { is_inside, on_map, window_of }
import ./motion { Point }
import ./words

with test_tabs

// Opens a solved puzzle on a small phone, and watches it to the middle of the take-off's pause.
fn watch(edition: Edition) -> BrowserTab {
  puzzle = edition.puzzle()
  notes = Notes {
    place: if edition.level == :fog { puzzle.place() } else { none },
    moves: puzzle.steps(:forward).map(beat => beat.move),
    moves_back: puzzle.steps(:backward).map(beat => beat.move),
  }

  var book = Logbook()
  expect book.write(edition, notes, Notes {})
  tab = open_blank_tab()
  tab.store(:local, "two-geese", json.encode(book))
  tab.set_reduced_motion(true)
  tab.resize(360, 640)
  tab.visit("/?level={edition.level.name}&seed={edition.seed}")
  tab.set_frame_rate(4)
  tab.click("Watch")
  wait(1s)
  tab
}

fn expect_whole_bubble(tab: BrowserTab, room: BoundingBox) {
  bubble = tab.bounding_box(css(".bubble"))
  expect is_inside(bubble, room)

  // It's straight above or below the turtle, off his square and no further than the next.
  turtle = on_map(tab, tab.bounding_box(css(".map .fliers .shell")))
  square = tab.bounding_box(css(".map")).width / 10.0
  apart = on_map(tab, bubble) - Point { x: turtle.x.round(), y: turtle.y.round() }
  expect apart.x.abs() < bubble.width / square / 2.0
  expect 0.49 < apart.y.abs() - bubble.height / square / 2.0 < 1.0
}

test "on a small phone, every bubble of Fog 6 and Hop 5 is wholly on the screen" {
  edition = each(Edition { level: :fog, seed: 6 }, Edition { level: :hop, seed: 5 })
  tab = watch(edition)
  for number in 1..=edition.level.beats {
    wait(2s)
    expect_whole_bubble(tab, window_of((360, 640)))
    if number == 7 {
      said = tab.texts(css(".bubble")).join("")
      expect said.starts_with("We turned clockwise.") and said.ends_with("The crows are staring.")
    }
  }
}

// The Fogs have the most remarks on a beat. This gives the puzzle and the beat's number.
fn longest_speech_over(row: Int) -> (Edition, Int) {
  var longest = 0, found = (Edition { level: :fog, seed: 0 }, 0)
  for seed in 0..200 {
    edition = Edition { level: :fog, seed }
    puzzle = edition.puzzle()
    asides = words.asides(puzzle.clues.commentary)
    for index, beat in puzzle.flight {
      size = words.chatter(puzzle.clues.commentary[index], asides[index]).size
      if beat.stick.turtle().y == row and size > longest {
        (longest, found) = (size, (edition, index + 1))
      }
    }
  }

  found
}

// On the map it covers none of the buttons either, nor the sign that work isn't saved.
test "whichever row the turtle is over, his longest speech stays on the map, at any size" {
  set_time_limit(120s)
  (edition, number) = longest_speech_over(each(1..9))
  tab = watch(edition)
  wait(2s * number)
  for (width, height) in [(360, 640), (390, 844), (672, 650), (844, 390), (1280, 800)] {
    tab.resize(width, height)
    expect_whole_bubble(tab, tab.bounding_box(css(".map")))
  }
}
