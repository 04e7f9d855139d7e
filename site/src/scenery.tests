import random
import test_tabs { css, open_tab }
import ./looking { on_map, picture }
import ./motion { point }
import ./notation { land_with }
import ./setter

// The squares that the water's pen touches. It starts each stroke with M, and goes on by h, v or l.
fn wet_squares(path: Str) -> Set<Square> {
  var wet = Set<Square>()
  for stroke in path.split('M').list()[1..] {
    spaced = stroke.replace("h", " ").replace("v", " 0 ").replace("l", " ") + " 0"
    [x, y, across, down, ..] = spaced.words().list().filter_map(word => word.to_int())
      else panic("a stroke has a start and a step")
    for square in stick.all_squares() {
      if x <= middle(square.x) <= x + across and y <= middle(square.y) <= y + down {
        wet.add(square)
      }
    }
  }

  wet
}

fn is_wet_just_on_ponds(land: Land, path: Str) -> Bool {
  wet = wet_squares(path)
  stick.all_squares().all(square => wet.has(square) == (land.at(square) == :pond))
}

test "water covers every pond and nothing else" (seed: u32) {
  var rng = random.new(seed)
  countryside = land.draw(edit rng)
  expect is_wet_just_on_ponds(countryside, water_path(countryside))
}

test "three ponds of a block leave the fourth square dry" {
  block = ["I9", "J9", "I10", "J10"]
  for dry in block {
    countryside = land_with(block.filter(name => name != dry).map(name => (name, Ground.pond)))
    expect is_wet_just_on_ponds(countryside, water_path(countryside))
  }
}

table drawing_of(ground: Ground) -> Str {
  :grass => "tuft"
  :pond  => "ripple"
  :roof  => "tiles"
  :trees => "leaves"
}

test "every square shows its own ground, and does so again on another map" with test_tabs {
  set_time_limit(120s)
  tab = open_tab("/?level=errand&seed=1")
  for level in [setter.Level.errand, :hop] {
    tab.click(level.title)
    countryside = setter.set(level, 1).clues.land
    expect is_wet_just_on_ponds(countryside, tab.attribute(css(".scenery > .water"), "d") else "M")
    for square in stick.all_squares() {
      selector = "[data-square={square.name()}]"
      expect picture(tab, selector) == drawing_of(countryside.at(square))
      expect (on_map(tab, tab.bounding_box(css(selector))) - point(square)).length() < 0.25
    }
  }
}
