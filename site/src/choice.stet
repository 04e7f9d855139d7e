// What a ring stands for. This lets the page treat a move and a Fog's place alike.
import ./attempt { Attempt }
import ./remark { Beat }
import ./stick { Stick, Way }
import ./words

// A move is tried for the step at one index, going one way from the clearing.
pub type Choice = move(way: Way, index: Size, beat: Beat) | place(Stick)

// Where it would have the geese.
pub fn Choice.stick(self) -> Stick {
  match self {
    :move(_, _, beat) => beat.stick
    :place(place) => place
  }
}

pub fn Choice.in_words(self) -> Text {
  match self {
    :move(way, _, beat) => words.deed(beat, way)
    :place(place) => words.place(place)
  }
}

pub fn Choice.is_pinned(self, work: Attempt) -> Bool {
  match self {
    :move(way, index, beat) => work.is_move_pinned(way, index, beat.move)
    :place(place) => work.is_place_pinned(place)
  }
}

pub fn Choice.is_crossed(self, work: Attempt) -> Bool {
  match self {
    :move(way, index, beat) => work.is_move_crossed(way, index, beat.move)
    :place(place) => work.is_place_crossed(place)
  }
}
