// The countryside that the geese fly over.
import random { Rng }
import ./stick { Direction, Square, map_size }

pub type Ground = grass | pond | roof | trees

// The squares' grounds, row by row from the north.
pub data Land { rows: [[Ground; map_size]; map_size] = [[Ground.grass; map_size]; map_size] }

pub fn Land.at(self, square: Square) -> Ground { @rows[square.y][square.x] }

// Each ground but grass covers this many squares, so a remark about any of them tells as much.
const squares_of_each = 19

// Patches are small, since squares that are all alike would tell the player nothing.
const largest_patch = 4

pub fn draw(edit rng: Rng) -> Land {
  claim terminates
  claim never panics

  var land = Land {}
  for done, ground in [Ground.pond, Ground.roof, Ground.trees] {
    invariant land.grass_left() == map_size * map_size - done * squares_of_each

    var left = squares_of_each
    while left > 0 {
      invariant left >= 0
        and land.grass_left() == map_size * map_size - (done + 1) * squares_of_each + left
      decreases left

      left -= land.add_patch(ground, min(left, 1 + rng.below(largest_patch)), edit rng)
    }
  }

  land
}

spec fn Land.grass_left(self) -> Int { @rows.sum(row => row.count(ground => ground == :grass)) }

// Wanders over the grass for up to `size` squares, and returns how many it covered.
fn Land.add_patch(edit self, ground: Ground, size: Int, edit rng: Rng) -> Int {
  proved require ground != :grass and size > 0 and @grass_left() > 0
  claim 0 < result <= size and @grass_left() == old @grass_left() - result

  var choices = stick.all_squares()
  prove every y in 0..map_size {
    every x in 0..map_size { choices[y * map_size + x] == Square { x, y } }
  }

  prove any square in choices { @at(square) == :grass }
  for covered in 0..size {
    invariant @grass_left() == old @grass_left() - covered

    square = rng.choice(choices.filter(it => @at(it) == :grass)) else return covered
    @rows[square.y][square.x] = ground
    choices = Direction.all.filter_map(direction => square.next(direction))
  }

  size
}
