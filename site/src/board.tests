import math
import test_tabs { BrowserTab, css, wait }
import ./looking { on_map }
import ./motion { Point }
import ./playing { current_beat, errand_after, pins, position }
import ./setter

with test_tabs

test "every square is drawn in its place, with its own ground" {
  tab = errand_after(0)
  countryside = setter.set(:errand, 1).clues.land
  for square in stick.all_squares() {
    drawn = tab.attribute(css("[data-square={square.name()}] > g"), "class") else ""
    expect drawn.words().list().has(countryside.at(square).name)
  }

  expect position(tab, "[data-square=C7]") == "150 390"
}

test "the letters and numbers stand beside their own columns and rows" {
  tab = errand_after(0)
  expect tab.texts(css(".letters span")).join(" ") == "A B C D E F G H I J"
  expect tab.texts(css(".digits span")).join(" ") == "1 2 3 4 5 6 7 8 9 10"
  for x, box in tab.bounding_boxes(css(".letters span")) {
    expect (on_map(tab, box).x - F64(x)).abs() < 0.05
  }

  for y, box in tab.bounding_boxes(css(".digits span")) {
    expect (on_map(tab, box).y - F64(y)).abs() < 0.05
  }
}

// An arc's last flag is 1 if it goes clockwise.
test "each swing's arc goes round the other goose, in the color of the one who swings" {
  tab = errand_after(0)
  for (goose, line) in [
    ("saffron", "M210 330A268.3 268.3 0 0 1 90 210"),
    ("saffron", "M210 330A268.3 268.3 0 0 0 450 330"),
    ("indigo", "M330 90A268.3 268.3 0 0 1 450 210"),
    ("indigo", "M330 90A268.3 268.3 0 0 0 90 90"),
  ] {
    expect tab.count(css(".arc.{goose}[d=\"{line}\"]")) == 1
  }
}

fn numbers(tab: BrowserTab, selector: Str, attribute: Str) -> List<F64> {
  var text = tab.attribute(css(selector), attribute) else panic("it has no {attribute}")
  for sign in ["(", ")", "M", "V"] { text = text.replace(sign, " ") }
  text.words().list().filter_map(word => word.to_float())
}

test "the stick that's drawn reaches from goose to goose, in the middle of a beat too" {
  tab = errand_after(1)
  tab.click("Saffron to H7")
  var points = List<Text>()
  for _ in 0..8 {
    [x, y, degrees] =
      numbers(tab, ".fliers .turtle", "transform") else panic("he's placed and turned")
    [_, top, bottom, ..] = numbers(tab, ".fliers .wood", "d") else panic("the stick is a line")
    angle = degrees * math.pi / 180.0
    for (goose, reach) in [("saffron", top), ("indigo", bottom)] {
      [goose_x, goose_y, _] = numbers(tab, ".goose.{goose}", "transform") else panic("she's placed")
      end = Point { x: x - reach * angle.sin(), y: y + reach * angle.cos() }
      expect (end - Point { x: goose_x, y: goose_y }).length() < 0.5
    }

    expect (bottom - top - 60.0 * F64(20).sqrt()).abs() < 0.01
    points.push(position(tab, ".goose.saffron"))
    wait(200ms)
  }

  expect Set.of(points).size >= 4 and points.last() == "450.0 390.0"
}

test "each goose is offered her four neighbors and her two swings" {
  tab = errand_after(0)
  expect tab.count(css(".target")) == 12 and tab.count(css(".arc")) == 4
  for name in ["D5", "E6", "D7", "C6", "B4", "H6"] { expect tab.is_visible("Saffron to {name}") }
  for name in ["F1", "G2", "F3", "E2", "B2", "H4"] { expect tab.is_visible("Indigo to {name}") }
}

test "a move isn't offered if either goose would leave the map" {
  tab = errand_after(8)
  expect tab.is_visible("Saffron to G5") and not tab.is_visible("Saffron to I5")
}

test "pointing at a move shows where all three would be" {
  tab = errand_after(0)
  tab.hover("Indigo to H4")
  expect position(tab, ".preview .saffron") == "210 330"
  expect position(tab, ".preview .turtle") == "330 270"
  expect position(tab, ".preview .indigo") == "450 210"
  tab.hover(css("h1"))
  expect tab.count(css(".preview")) == 0
}

test "the geese fly to each beat that's pinned, and leave their paths behind" {
  tab = errand_after(3)
  wait(2s)
  expect pins(tab) == "D6-F2 D7-F3 H7-F3 H7-D5" and current_beat(tab) == "4"
  expect position(tab, ".goose.saffron") == "450.0 390.0"
  expect position(tab, ".fliers .turtle") == "330.0 330.0"
  expect position(tab, ".goose.indigo") == "210.0 270.0"
  expect tab.texts(css(".trail.saffron .pin")) == ["1", "2"]
  expect tab.texts(css(".trail.indigo .pin")) == ["1", "3"]
  expect position(tab, ".trail.indigo .pin:last-child") == "210 270"
  expect tab.count(css(`.trail.saffron .leg[d="M210 330L210 390"]`)) == 1
  expect tab.count(css(`.trail.saffron .leg[d="M210 390A268.3 268.3 0 0 0 450 390"]`)) == 1
}

test "a move that goes against a remark is refused and crossed out" {
  tab = errand_after(0)
  tab.click("Indigo to G2")
  expect pins(tab) == "D6-F2"
  expect tab.texts(css(".broken")) == ["A goose is over a pond."]
  expect tab.count(css(".crossed")) == 2 and tab.count(css(".preview.refused")) == 1
}

test "a move that's crossed out can't be pinned until the cross is rubbed out" {
  tab = errand_after(0)
  tab.right_click("Indigo to F3")
  tab.click("Saffron to D7")
  expect pins(tab) == "D6-F2"
  tab.right_click("Saffron to D7")
  tab.click("Indigo to F3")
  expect pins(tab) == "D6-F2 D7-F3"
}

test "going back keeps the later beats until another move is pinned" {
  tab = errand_after(5)
  tab.click("Beat 2: Saffron at H7, Indigo at F3")
  wait(2s)
  expect current_beat(tab) == "3" and position(tab, ".goose.indigo") == "330.0 150.0"
  expect tab.texts(css(".pin.later")) == ["5", "3", "4"]
  tab.click("Indigo to D5")
  expect pins(tab) == "D6-F2 D7-F3 H7-F3 H7-D5 H7-D9 F5-D9" and current_beat(tab) == "4"
  tab.click("Saffron to H3")
  tab.click("Let them go")
  expect pins(tab) == "D6-F2 D7-F3 H7-F3 H7-D5 H3-D5" and current_beat(tab) == "5"
}
