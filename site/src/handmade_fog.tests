// A Fog that was worked out by hand, on the map of Errand 1. No seed gives it.
import ./attempt { Attempt, Notes }
import ./clues { Clues }
import ./notation { ends, place }
import ./remark { Beat, Remark }
import ./setter { Puzzle }
import ./stick { Way }

pub const right_pins = "E10-A8 F10-B8 G10-C8 G6-C8 G7-C9 H7-D9 H6-D8 H5-D7 I5-E7 I6-E8 I6-E4"

const commentary: List<List<Remark>> = [
  [:flew(:east), :turtle_over(:grass)],
  [:flew(:east), :turtle_over(:trees)],
  [:turned(:anticlockwise)],
  [:turtle_over(:trees), :goose_over(:saffron, :roof), :either_over(:grass)],
  [:no_turn, :turtle_over(:grass)],
  [:no_turn, :turtle_over(:trees), :goose_over(:saffron, :roof), :goose_over(:indigo, :trees)],
  [:no_turn, :turtle_over(:grass)],
  [:no_turn, :turtle_over(:roof), :goose_over(:indigo, :trees)],
  [:turtle_over(:roof), :goose_over(:indigo, :trees)],
  [:swung(:indigo), :turtle_over(:roof)],
]

pub fn fog() -> Puzzle {
  sticks = right_pins.words().list().map(place)
  flight = List.filled_by(10, index => {
    remark.beats_from(sticks[index]).first_where(beat => beat.stick == sticks[index + 1])
      else panic("each beat is a move")
  })

  clues = Clues { land: setter.set(:errand, 1).clues.land, start: sticks[0], commentary }
  setter.if_fair(clues, flight, 6, :crossing) else panic("it can be deduced")
}

// The Fog with these beats pinned rightly, which have to take in the clearing.
pub fn pinned_from(first: Size, last: Size) -> Attempt {
  puzzle = fog()
  attempt.resume(puzzle, Notes {
    place: puzzle.place(),
    moves: puzzle.flight[6..last].map(beat => beat.move),
    moves_back: puzzle.flight[first..6].reversed().map(beat => beat.move),
  })
}

// The step from the last pin at this end, or from an earlier one, to a place such as "H7-D9".
pub fn step_to(work: Attempt, way: Way, index: Size, name: Str) -> Beat {
  work.options(way, index).first_where(beat => ends(beat.stick) == name)
    else panic("it has no ring")
}

// All that's pinned, in the order that it was flown.
pub fn pins(work: Attempt) -> Text {
  clearing = work.place else return ""
  behind = work.pinned(:backward).reversed().map(beat => beat.stick)
  (behind + [clearing] + work.pinned(:forward).map(beat => beat.stick)).map(ends).join(" ")
}
