// Remarks to be followed from a known start, and what it takes for a flight to agree with them.
import ./land { Land }
import ./remark { Beat, Remark }
import ./stick { Move, Stick, Way }

// The commentary has a list of remarks for each beat, which is empty if the turtle said nothing.
// Beats are indexed from 0 in the code, and numbered from 1 on the page.
pub data Clues { land: Land, start: Stick, commentary: List<List<Remark>>, way: Way = :forward }

pub fn Clues.length(self) -> Size { @commentary.size }

// Where the stick is when the beat at `index` begins.
pub fn stick_before(start: Stick, beats: [Beat], index: Size) -> Stick {
  if index == 0 { start } else { beats[index - 1].stick }
}

// Returns none if the move leaves the map, or goes against a remark about this beat.
pub fn Clues.try_move(self, index: Size, from: Stick, move: Move) -> Beat? {
  beat = Beat { move, stick: try from.step(@way, move) }
  if remark.all_true_of(@commentary[index], beat, @land) { beat } else { none }
}

// Each beat is one legal move from the beat before.
pub spec fn is_flight(start: Stick, beats: [Beat], way: Way) -> Bool {
  every i in 0..beats.size {
    stick_before(start, beats, i).step(way, beats[i].move) == beats[i].stick
  }
}

// The beats are a flight, or the start of one, and each remark is true of the beat that it names.
pub spec fn Clues.allow(self, beats: [Beat]) -> Bool {
  beats.size <= @commentary.size and is_flight(@start, beats, @way) and every i in 0..beats.size {
    every said in @commentary[i] { said.is_true_of(beats[i], @land) }
  }
}

// The same for a stretch of beats that begins with the one at `index`, with the stick at `from`.
pub spec fn Clues.allow_from(self, index: Int, from: Stick, beats: [Beat]) -> Bool {
  0 <= index
    and index + beats.size <= @commentary.size
    and is_flight(from, beats, @way)
    and every i in 0..beats.size {
      every said in @commentary[index + i] { said.is_true_of(beats[i], @land) }
    }
}

pub spec fn Clues.are_solved_by(self, beats: [Beat]) -> Bool {
  @allow(beats) and beats.size == @commentary.size
}

pub proof fn the_moves_settle_a_flight(start: Stick, a: [Beat], b: [Beat], way: Way, count: Size) {
  require is_flight(start, a, way) and is_flight(start, b, way) and count <= min(a.size, b.size)
  require every i in 0..count { a[i].move == b[i].move }
  claim every i in 0..count { a[i] == b[i] }

  if count > 0 { the_moves_settle_a_flight(start, a, b, way, count - 1) }
}
