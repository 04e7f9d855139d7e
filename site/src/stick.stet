// The stick that the geese carry, and the moves that they can make with it.
import json { Json }

pub const map_size = 10

pub type Coordinate = Int where 0 <= it < map_size

// A square of the map. x grows to the east, and y grows to the south.
pub data Square { x: Coordinate, y: Coordinate }

fn square_at(x: Int, y: Int) -> Square? {
  Square { x: try Coordinate.of(x), y: try Coordinate.of(y) }
}

// A square's name is its column's letter and its row's number, as in "C7".
pub fn Square.name(self) -> Text { "{column_name(@x)}{@y + 1}" }

pub fn all_squares() -> List<Square> {
  List.filled_by(map_size * map_size, i => Square { x: i % map_size, y: i / map_size })
}

// Returns none at the edge of the map.
pub fn Square.next(self, direction: Direction) -> Square? {
  square_at(@x + direction.dx, @y + direction.dy)
}

pub fn column_name(x: Coordinate) -> Text { "ABCDEFGHIJ"[x..x + 1] }

pub table Goose | title: Str {
  saffron       | "Saffron"
  indigo        | "Indigo"
}

pub fn Goose.partner(self) -> Goose {
  if self == :saffron { :indigo } else { :saffron }
}

pub table Direction | dx: Int | dy: Int {
  north             | 0       | -1
  east              | 1       | 0
  south             | 0       | 1
  west              | -1      | 0
}

// The way that the stick turns, as it's seen on the map.
pub type Spin = clockwise | anticlockwise

// On a glide both geese fly one square. On a swing the goose that's named goes round her partner.
pub type Move = glide(Direction) | swing(Goose, Spin)

// The move that undoes this one.
pub table Move.reversed(self) -> Move {
  :glide(:north)                => :glide(:south)
  :glide(:east)                 => :glide(:west)
  :glide(:south)                => :glide(:north)
  :glide(:west)                 => :glide(:east)
  :swing(goose, :clockwise)     => :swing(goose, :anticlockwise)
  :swing(goose, :anticlockwise) => :swing(goose, :clockwise)
}

// The way that a player works along a flight: toward the landing, or toward the take-off.
pub type Way = forward | backward

pub fn Way.opposite(self) -> Way {
  if self == :forward { :backward } else { :forward }
}

// Whether this goose leaves her square.
pub fn Move.takes(self, goose: Goose) -> Bool {
  match self {
    :glide(_) => true
    :swing(swinger, _) => swinger == goose
  }
}

pub Square is Json
pub Goose is Json
pub Direction is Json
pub Spin is Json
pub Move is Json

pub const all_moves: [Move; 8] = [
  :glide(:north),
  :glide(:east),
  :glide(:south),
  :glide(:west),
  :swing(:saffron, :clockwise),
  :swing(:saffron, :anticlockwise),
  :swing(:indigo, :clockwise),
  :swing(:indigo, :anticlockwise),
]

claim every move: Move { all_moves.has(move) }

// Whether two squares are two apart one way and four the other.
fn fit_stick(a: Square, b: Square) -> Bool {
  (across, down) = ((a.x - b.x).abs(), (a.y - b.y).abs())
  (across == 2 and down == 4) or (across == 4 and down == 2)
}

// Where the two geese are. No code can make a Stick of any other length.
pub type Stick { pub readonly saffron: Square, pub readonly indigo: Square }
  claim fit_stick(@saffron, @indigo)

pub Stick is Json

// Returns none unless the stick reaches exactly from one square to the other.
pub fn between(saffron: Square, indigo: Square) -> Stick? {
  claim (result is none) == (distance_squared(saffron, indigo) != 2 * 2 + 4 * 4) by {
    cases saffron.x - indigo.x
    cases saffron.y - indigo.y
  }

  claim if result is some(stick) { stick.saffron == saffron and stick.indigo == indigo }

  if fit_stick(saffron, indigo) { Stick { saffron, indigo } } else { none }
}

// The squares that fit round a goose, measured from her, row by row.
const reaches: [(Int, Int); 8] = [
  (-2, -4), (2, -4), (-4, -2), (4, -2), (-4, 2), (4, 2), (-2, 4), (2, 4),
]

// The ways that the stick can lie with Saffron on this square.
pub fn sticks_from(saffron: Square) -> List<Stick> {
  claim every stick: Stick { result.has(stick) == (stick.saffron == saffron) }

  reaches.filter_map(((dx, dy)) => between(saffron, try square_at(saffron.x + dx, saffron.y + dy)))
}

pub fn all_sticks() -> List<Stick> {
  claim every stick: Stick { result.has(stick) }

  squares = all_squares()
  prove every square: Square { squares[square.y * map_size + square.x] == square }
  squares.flat_map(sticks_from)
}

pub fn Stick.goose(self, goose: Goose) -> Square {
  if goose == :saffron { @saffron } else { @indigo }
}

pub fn Stick.turtle(self) -> Square {
  // He's exactly halfway, so the division loses nothing.
  claim 2 * result.x == @saffron.x + @indigo.x and 2 * result.y == @saffron.y + @indigo.y

  Square { x: (@saffron.x + @indigo.x) / 2, y: (@saffron.y + @indigo.y) / 2 }
}

// Returns none if the move would take a goose off the map.
pub fn Stick.after(self, move: Move) -> Stick? {
  match move {
    :glide(direction) => @glided(direction)
    :swing(goose, spin) => @swung(goose, spin)
  }
}

// Going backward, it's where the stick was before this move brought it here.
pub fn Stick.step(self, way: Way, move: Move) -> Stick? {
  @after(if way == :forward { move } else { move.reversed() })
}

pub proof fn a_step_back_is_where_the_move_came_from(from: Stick, move: Move, to: Stick) {
  claim (to.step(:backward, move) == from) == (from.after(move) == to)
}

fn Stick.glided(self, direction: Direction) -> Stick? {
  Stick { saffron: try @saffron.next(direction), indigo: try @indigo.next(direction) }
}

fn Stick.swung(self, goose: Goose, spin: Spin) -> Stick? {
  (from, pivot) = (@goose(goose), @goose(goose.partner()))
  (dx, dy) = next_round(from.x - pivot.x, from.y - pivot.y, spin)
  to = try square_at(pivot.x + dx, pivot.y + dy)
  match goose {
    :saffron => Stick { saffron: to, indigo: pivot }
    :indigo => Stick { saffron: pivot, indigo: to }
  }
}

// Eight squares fit round a goose. Given one of them, measured from her, this returns the next.
fn next_round(dx: Int, dy: Int, spin: Spin) -> (Int, Int) {
  if spin == :clockwise { return next_clockwise(dx, dy) }

  // In a mirror, anticlockwise is clockwise.
  (mirrored_dx, next_dy) = next_clockwise(-dx, dy)
  (-mirrored_dx, next_dy)
}

table next_clockwise(dx: Int, dy: Int) -> (Int, Int) {
  2  | -4 => (4, -2)
  4  | -2 => (4, 2)
  4  | 2  => (2, 4)
  2  | 4  => (-2, 4)
  -2 | 4  => (-4, 2)
  -4 | 2  => (-4, -2)
  -4 | -2 => (-2, -4)
  _  | _  => (2, -4)
}

// This is in the brief's words, and doesn't lean on `fit_stick`.
pub proof fn the_ends_are_two_apart_one_way_and_four_the_other(stick: Stick) {
  spec apart = ((stick.saffron.x - stick.indigo.x).abs(), (stick.saffron.y - stick.indigo.y).abs())
  claim apart == (2, 4) or apart == (4, 2)
}

pub proof fn a_glide_takes_both_geese_one_square_the_same_way(from: Stick, direction: Direction) {
  claim direction.dx.abs() + direction.dy.abs() == 1
  claim every to: Stick {
    (from.after(:glide(direction)) == to) == every goose: Goose {
      to.goose(goose).x == from.goose(goose).x + direction.dx
        and to.goose(goose).y == from.goose(goose).y + direction.dy
    }
  }
}

// Whether `to` is less than half a turn from `from`, going this way round the pivot.
spec fn lies_ahead(pivot: Square, from: Square, to: Square, spin: Spin) -> Bool {
  cross = (from.x - pivot.x) * (to.y - pivot.y) - (from.y - pivot.y) * (to.x - pivot.x)
  if spin == :clockwise { cross > 0 } else { cross < 0 }
}

spec fn distance_squared(a: Square, b: Square) -> Int {
  (a.x - b.x) * (a.x - b.x) + (a.y - b.y) * (a.y - b.y)
}

pub proof fn a_swing_stops_at_the_nearest_fitting_square(
  from: Stick,
  to: Stick,
  goose: Goose,
  spin: Spin,
  other: Square,
) {
  require from.after(:swing(goose, spin)) == to

  spec pivot = from.goose(goose.partner())
  spec start = from.goose(goose)
  spec end = to.goose(goose)
  claim to.goose(goose.partner()) == pivot
  claim lies_ahead(pivot, start, end, spin)
  claim if other != end and fit_stick(pivot, other) and lies_ahead(pivot, start, other, spin) {
    distance_squared(start, end) < distance_squared(start, other)
  } by {
    cases start.x - pivot.x
    cases start.y - pivot.y
  }
}

// The nearest squares that fit, on either side of a goose, are at most four away, and the rest are
// further. So a swing is refused just when its square is off the map, and never skips to another.
pub proof fn a_swing_is_allowed_just_when_it_has_room(
  from: Stick,
  to: Stick,
  goose: Goose,
  spin: Spin,
) {
  spec pivot = from.goose(goose.partner())
  spec start = from.goose(goose)
  spec end = to.goose(goose)
  claim (from.after(:swing(goose, spin)) == to)
      == (to.goose(goose.partner()) == pivot
        and lies_ahead(pivot, start, end, spin)
        and distance_squared(start, end) <= 4 * 4) by {
    cases start.x - pivot.x
    cases start.y - pivot.y
  }
}
