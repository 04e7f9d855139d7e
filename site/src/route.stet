// Makes up the flight that the player has to find.
import random { Rng }
import ./clues { is_flight }
import ./remark { Beat }
import ./stick { Stick }

pub fn pick_take_off(edit rng: Rng) -> Stick {
  claim never panics

  rng.choice(stick.all_sticks()) else panic("the stick fits on the map")
}

pub fn wander(take_off: Stick, length: Size, edit rng: Rng) -> List<Beat> {
  claim result.size == length and is_flight(take_off, result, :forward)

  var beats = List<Beat>(), visited: List<Stick> = [take_off]
  for i in 0..length {
    beat = pick_beat(clues.stick_before(take_off, beats, i), visited, edit rng)
    beats.push(beat)
    visited.push(beat.stick)
  }

  beats
}

// Picks at random among the moves that cross old ground least, which keeps the paths easy to read.
fn pick_beat(from: Stick, visited: [Stick], edit rng: Rng) -> Beat {
  claim never panics
  claim from.after(result.move) == result.stick

  var beats = remark.beats_from(from)
  rng.shuffle(edit beats)
  beats.min_by(beat => crowding(from, beat.stick, visited))
    else panic("there's always room to glide")
}

// How many times those who move have been where they're going.
fn crowding(from: Stick, to: Stick, visited: [Stick]) -> Int {
  arrivals =
    [to.saffron, to.indigo].filter(square => square != from.saffron and square != from.indigo)
  visited.count(past => past.turtle() == to.turtle())
    + visited.count(past => arrivals.has(past.saffron) or arrivals.has(past.indigo))
}
