// What the turtle can say about a beat, and when it's true.
import ./land { Ground, Land }
import ./stick { Direction, Goose, Move, Spin, Stick, Way }

// A move, and where it leaves the stick. On a step back, the move is still the one that was flown,
// and the stick is where that began.
pub data Beat { move: Move, stick: Stick }

// Every move from here that keeps both geese on the map.
pub fn beats_from(from: Stick, way: Way = :forward) -> List<Beat> {
  claim every beat: Beat {
    result.has(beat) == (from.step(way, beat.move) == beat.stick)
  }

  stick.all_moves.filter_map(move => Beat { move, stick: try from.step(way, move) })
}

// A remark about the ground is about where they are once the beat's move is over.
pub type Remark =
  | turtle_over(Ground)
  | goose_over(Goose, Ground)
  | either_over(Ground)
  | no_turn
  | flew(Direction)
  | some_turn
  | turned(Spin)
  | swung(Goose)

pub fn Remark.is_about_ground(self) -> Bool {
  self is :turtle_over(_) | :goose_over(_, _) | :either_over(_)
}

// Whether a beat could end here. A remark on flying or turning has nothing against anywhere.
pub fn Remark.allows(self, stick: Stick, land: Land) -> Bool {
  match self {
    :turtle_over(ground) => land.at(stick.turtle()) == ground
    :goose_over(goose, ground) => land.at(stick.goose(goose)) == ground
    :either_over(ground) => land.at(stick.saffron) == ground or land.at(stick.indigo) == ground
    else => true
  }
}

pub fn Remark.is_true_of(self, beat: Beat, land: Land) -> Bool {
  move = beat.move
  match self {
    :turtle_over(_) | :goose_over(_, _) | :either_over(_) => @allows(beat.stick, land)
    :no_turn => move is :glide(_)
    :flew(direction) => move == :glide(direction)
    :some_turn => move is :swing(_, _)
    :turned(spin) => move is :swing(_, flown_spin) and flown_spin == spin
    :swung(goose) => move is :swing(swinger, _) and swinger == goose
  }
}

pub fn all_true_of(remarks: [Remark], beat: Beat, land: Land) -> Bool {
  remarks.all(remark => remark.is_true_of(beat, land))
}

// Everything that the turtle could say about a beat.
pub fn all_about(beat: Beat, land: Land) -> List<Remark> {
  claim all_true_of(result, beat, land)

  // With nothing left out, his remarks give the move away.
  claim every other: Beat {
    if all_true_of(result, other, land) { other.move == beat.move }
  }

  (saffron, indigo) = (land.at(beat.stick.saffron), land.at(beat.stick.indigo))
  var remarks: List<Remark> = match beat.move {
    :glide(direction) => [:no_turn, :flew(direction)]
    :swing(goose, spin) => [:some_turn, :turned(spin), :swung(goose)]
  }

  remarks.push(:turtle_over(land.at(beat.stick.turtle())))
  remarks.push(:goose_over(:saffron, saffron))
  remarks.push(:goose_over(:indigo, indigo))

  // "One of them is over a pond" would mislead if both were.
  if saffron != indigo {
    remarks.push(:either_over(saffron))
    remarks.push(:either_over(indigo))
  }

  remarks
}

// This is above 0 if the stick turned clockwise, below 0 if anticlockwise, and 0 if it didn't turn.
spec fn turn(from: Stick, to: Stick) -> Int {
  (from.indigo.x - from.saffron.x) * (to.indigo.y - to.saffron.y)
    - (from.indigo.y - from.saffron.y) * (to.indigo.x - to.saffron.x)
}

// Both geese went this far east and south.
spec fn both_went(from: Stick, to: Stick, east: Int, south: Int) -> Bool {
  (to.saffron.x - from.saffron.x, to.saffron.y - from.saffron.y) == (east, south)
    and (to.indigo.x - from.indigo.x, to.indigo.y - from.indigo.y) == (east, south)
}

// What someone who watched the stick go from one place to the other would say. They aren't told the
// move, and use none of the code that the turtle does.
pub spec fn is_seen(said: Remark, from: Stick, to: Stick, land: Land) -> Bool {
  (a, b) = (to.saffron, to.indigo)
  match said {
    :turtle_over(ground) => land.rows[(a.y + b.y) / 2][(a.x + b.x) / 2] == ground
    :goose_over(:saffron, ground) => land.rows[a.y][a.x] == ground
    :goose_over(:indigo, ground) => land.rows[b.y][b.x] == ground
    :either_over(ground) => land.rows[a.y][a.x] == ground or land.rows[b.y][b.x] == ground
    :flew(:north) => both_went(from, to, 0, -1)
    :flew(:east) => both_went(from, to, 1, 0)
    :flew(:south) => both_went(from, to, 0, 1)
    :flew(:west) => both_went(from, to, -1, 0)
    :no_turn => turn(from, to) == 0
    :some_turn => turn(from, to) != 0
    :turned(:clockwise) => turn(from, to) > 0
    :turned(:anticlockwise) => turn(from, to) < 0
    :swung(:saffron) => a != from.saffron and b == from.indigo
    :swung(:indigo) => a == from.saffron and b != from.indigo
  }
}

pub proof fn a_remark_is_true_just_when_an_onlooker_would_agree(
  said: Remark,
  from: Stick,
  beat: Beat,
  land: Land,
) {
  require from.after(beat.move) == beat.stick
  claim said.is_true_of(beat, land) == is_seen(said, from, beat.stick, land)
}

// Each goose that moves gets a ring on the map, and no ring may hide another.
pub proof fn no_two_rings_share_a_square(
  from: Stick,
  a: Beat,
  b: Beat,
  first: Goose,
  second: Goose,
  way: Way,
) {
  require from.step(way, a.move) == a.stick and from.step(way, b.move) == b.stick
  require a.move.takes(first) and b.move.takes(second)
  claim if a.stick.goose(first) == b.stick.goose(second) { a == b and first == second }
}
