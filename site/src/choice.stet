// What a ring stands for. This lets the page treat a move and a Fog's place alike.
import ./attempt { Attempt }
import ./remark { Beat, Remark }
import ./stick { Stick, Way }
import ./words

// A move is tried for the step at one index, going one way from the clearing.
pub type Choice = move(way: Way, index: Size, beat: Beat) | place(Stick)

// Where it would have the geese.
pub fn Choice.stick(self) -> Stick {
  match self {
    :move(_, _, beat) => beat.stick
    :place(place) => place
  }
}

pub fn Choice.in_words(self) -> Text {
  match self {
    :move(way, _, beat) => words.deed(beat, way)
    :place(place) => words.place(place)
  }
}

// The first of the turtle's remarks that it would make false.
pub fn Choice.objection(self, work: Attempt) -> Remark? {
  require if self is :move(way, index, beat) { work.options(way, index).has(beat) }

  // Crossing out what he refuses takes nothing back.
  claim result is none or not @is_pinned(work)

  proof if self is :move(way, index, beat)
      and work.objection_to_move(way, index, beat) is not none {
    attempt.a_refused_move_is_not_pinned(work, way, index, beat)
  }

  match self {
    :move(way, index, beat) => work.objection_to_move(way, index, beat)
    :place(place) => work.objection_to_place(place)
  }
}

pub fn Choice.is_pinned(self, work: Attempt) -> Bool {
  match self {
    :move(way, index, beat) => work.is_move_pinned(way, index, beat.move)
    :place(place) => work.is_place_pinned(place)
  }
}

pub fn Choice.is_crossed(self, work: Attempt) -> Bool {
  match self {
    :move(way, index, beat) => work.is_move_crossed(way, index, beat.move)
    :place(place) => work.is_place_crossed(place)
  }
}

// Whether its ring is crossed out, and so is every other that's offered with it.
pub fn Choice.is_every_ring_crossed(self, work: Attempt) -> Bool {
  match self {
    :move(way, index, _) => work.is_every_move_crossed(way, index)
    :place(place) => work.is_every_place_crossed(place.saffron)
  }
}
