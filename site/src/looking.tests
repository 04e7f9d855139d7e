// Helpers that say what a picture on the page shows, going by what's drawn in it.
import test_tabs { BoundingBox, BrowserTab, css }
import ./motion { Point }

// Each icon's strokes, which were matched to these names by eye.
table icon_name(strokes: Str) -> Str {
  "M5 12l7-7 7 7M12 19V5"   => "up"
  "M5 12h14M12 5l7 7-7 7"   => "right"
  "M12 5v14M19 12l-7 7-7-7" => "down"
  "M12 19l-7-7 7-7M19 12H5" => "left"
  "M21 12a9 9 0 1 1-9-9c2.52 0 4.93 1 6.74 2.74L21 8M21 3v5h-5" => "clockwise"
  "M3 12a9 9 0 1 0 9-9 9.75 9.75 0 0 0-6.74 2.74L3 8M3 3v5h5" => "anticlockwise"
  "M12 2v20M15 19l-3 3-3-3M19 9l3 3-3 3M2 12h20M5 9l-3 3 3 3M9 5l3-3 3 3" => "four ways"
  "M12.99 6.74l1.93 3.44M19.136 12a10 10 0 0 1-14.271 0M21 21l-2.16-3.84M3 21l8.02-14.26M10 5a2 2 0 1 0 4 0a2 2 0 1 0 -4 0z" => "compasses"
  else                      => "some other icon"
}

const fliers: [Str; 3] = ["saffron", "turtle", "indigo"]
const scenery_parts: [Str; 5] = ["tuft", "water", "ripple", "tiles", "leaves"]

// Whose colors an element has, and then the scenery or the icon in it, as in "indigo leaves".
pub fn picture(tab: BrowserTab, selector: Str) -> Text {
  var seen = List<Str>()
  for flier in fliers {
    if tab.count(css("{selector}.{flier}, {selector} .{flier}")) > 0 { seen.push(flier) }
  }

  for part in scenery_parts {
    if tab.count(css("{selector} .{part}")) > 0 { seen.push(part) }
  }

  icon = css("{selector} .glyph path")
  strokes = if tab.count(icon) > 0 { tab.attribute(icon, "d") else "" } else { "" }
  if not strokes.is_empty() { seen.push(icon_name(strokes)) }
  seen.join(" ")
}

// Where the middle of a box is on the map, in squares from the middle of A1.
pub fn on_map(tab: BrowserTab, box: BoundingBox) -> Point {
  map = tab.bounding_box(css(".map > svg"))
  Point {
    x: (box.x + box.width / 2.0 - map.x) * 10.0 / map.width - 0.5,
    y: (box.y + box.height / 2.0 - map.y) * 10.0 / map.height - 0.5,
  }
}

// Scrolling goes by whole pixels, so an edge may be out by part of one.
pub fn is_inside(inner: BoundingBox, outer: BoundingBox) -> Bool {
  inner.x > outer.x - 1.0
    and inner.y > outer.y - 1.0
    and inner.x + inner.width < outer.x + outer.width + 1.0
    and inner.y + inner.height < outer.y + outer.height + 1.0
}

// The beats whose pins are drawn as this selector says, such as ".older".
pub fn beats_drawn(tab: BrowserTab, how: Str) -> List<Int> {
  numbers = tab.texts(css(".pin{how}")).filter_map(number => number.to_int())
  List.filled_by(16, i => i + 1).filter(beat => numbers.has(beat))
}

pub fn window_of(size: (Int, Int)) -> BoundingBox {
  BoundingBox { x: 0.0, y: 0.0, width: F64(size.0), height: F64(size.1) }
}
