// A slow solver that works from the brief's words. It shares none of the page's code for moves,
// remarks or deduction, so that one slip can't change both.
import ./clues { Clues }
import ./land { Land }
import ./remark { Remark }
import ./stick { Square, Stick, Way }
import ./words

// Where the stick is after each beat, for every flight that fits the clues.
pub fn solutions(clues: Clues) -> List<List<Stick>> {
  var flights: List<List<Stick>> = [[]]
  for remarks in clues.commentary {
    var longer = List<List<Stick>>()
    for flight in flights {
      from = flight.last() else clues.start
      for to in next_sticks(from) {
        if remarks.all(said => is_true(said, clues.land, from, to)) { longer.push(flight + [to]) }
      }
    }

    flights = longer
  }

  flights
}

// The same from every take-off, which comes first in each flight.
pub fn solutions_from_anywhere(clues: Clues) -> List<List<Stick>> {
  every_place().flat_map(start => solutions(Clues { ..clues, start }).map(rest => [start] + rest))
}

fn every_place() -> List<Stick> {
  squares = stick.all_squares()
  squares.flat_map(saffron => squares.filter_map(indigo => stick.between(saffron, indigo)))
}

// The places that fit the ground that he names at the beat with this number.
pub fn places(clues: Clues, number: Int) -> List<Stick> {
  every_place().filter(place => fits_ground(clues, number, place))
}

fn fits_ground(clues: Clues, number: Int, place: Stick) -> Bool {
  number == 0
    or clues.commentary[number - 1].all(
      said => not names_ground(said) or is_true(said, clues.land, place, place)
    )
}

fn names_ground(said: Remark) -> Bool { words.fact(said).contains(" over ") }

// Where one step can lead, with the geese here at the beat with this number.
pub fn steps(clues: Clues, number: Int, here: Stick, way: Way) -> List<Stick> {
  // Any move can be undone, so the squares behind the geese are those that are ahead of them.
  next_sticks(here).filter(there => match way {
    :forward =>
      number < clues.commentary.size and fits(clues.commentary[number], clues.land, here, there)
    :backward => number > 0
      and fits(
        clues.commentary[number - 1].filter(said => not names_ground(said)),
        clues.land,
        there,
        here,
      )
      and fits_ground(clues, number - 1, there)
  })
}

fn fits(remarks: [Remark], land: Land, from: Stick, to: Stick) -> Bool {
  remarks.all(said => is_true(said, land, from, to))
}

pub fn next_sticks(from: Stick) -> List<Stick> {
  var found = List<Stick?>()
  for square in stick.all_squares().filter(it => distance(it, from.saffron) == 1) {
    x = stick.Coordinate.of(from.indigo.x + square.x - from.saffron.x) else continue
    y = stick.Coordinate.of(from.indigo.y + square.y - from.saffron.y) else continue
    found.push(stick.between(square, Square { x, y }))
  }

  // The fitting squares on each side of a goose are at most four away, and all others are further.
  for square in stick.all_squares() {
    if 0 < distance(square, from.saffron) <= 16 { found.push(stick.between(square, from.indigo)) }
    if 0 < distance(square, from.indigo) <= 16 { found.push(stick.between(from.saffron, square)) }
  }

  found.filter_map(it => it)
}

// The square of the distance.
fn distance(a: Square, b: Square) -> Int { (a.x - b.x).pow(2) + (a.y - b.y).pow(2) }

// This is positive if the stick turned clockwise, and 0 if it didn't turn.
fn turn(from: Stick, to: Stick) -> Int {
  (from.indigo.x - from.saffron.x) * (to.indigo.y - to.saffron.y)
    - (from.indigo.y - from.saffron.y) * (to.indigo.x - to.saffron.x)
}

fn is_true(said: Remark, land: Land, from: Stick, to: Stick) -> Bool {
  (a, b) = (to.saffron, to.indigo)
  (under_saffron, under_indigo) = (land.rows[a.y][a.x], land.rows[b.y][b.x])
  match said {
    :turtle_over(ground) => land.rows[(a.y + b.y) / 2][(a.x + b.x) / 2] == ground
    :goose_over(:saffron, ground) => under_saffron == ground
    :goose_over(:indigo, ground) => under_indigo == ground
    :either_over(ground) => [under_saffron, under_indigo].has(ground)
    :no_turn => turn(from, to) == 0
    :flew(:north) => a.y < from.saffron.y and b.y < from.indigo.y
    :flew(:east) => a.x > from.saffron.x and b.x > from.indigo.x
    :flew(:south) => a.y > from.saffron.y and b.y > from.indigo.y
    :flew(:west) => a.x < from.saffron.x and b.x < from.indigo.x
    :some_turn => turn(from, to) != 0
    :turned(:clockwise) => turn(from, to) > 0
    :turned(:anticlockwise) => turn(from, to) < 0
    :swung(:saffron) => b == from.indigo
    :swung(:indigo) => a == from.saffron
  }
}
