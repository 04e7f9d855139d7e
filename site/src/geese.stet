// Which beat the geese are at, which end the player is working at, and the rings that are offered
// from there. None of this is saved.
import ./address
import ./aim
import ./choice { Choice }
import ./game
import ./news
import ./remark { Beat }
import ./replay
import ./stick { Square, Stick, Way }

// The number of the beat that the work goes outward from, where the take-off's is 0.
pub live home: Size = if game.is_unsolved_fog { game.puzzle.clearing } else { 0 }

// The end that the player is working at, and the number of the last beat that's pinned there.
var chosen_way = Way.forward
pub live way = if game.is_unsolved_fog { @chosen_way } else { Way.forward }
pub live end: Size = game.puzzle.reached(@way, game.work.pinned(@way).size)

// This is none while the geese are at the last beat that's pinned.
var rewound_to: Size? = none

pub live beat_number: Size = (@rewound_to else @end).clamp(min(@home, @end), max(@home, @end))

// The index of the step that's to be pinned next.
pub live step_index: Size = (@beat_number - game.puzzle.clearing).abs()

// Going back from a Fog's clearing offers every place again, and keeps the pins until one is taken.
var is_placing_again = false
pub live is_placing = game.work.place is none or (@is_placing_again and game.is_unsolved_fog)

// The square that's being tried for Saffron.
pub var picked: Square? = none

// The places that a hint has drawn.
pub live drawn_places: List<Stick> = if @is_placing and game.work.shows_places {
  game.puzzle.places()
} else {
  []
}

pub live place_options: List<Stick> = if @is_placing and @picked is some(square) {
  stick.sticks_from(square)
} else {
  []
}

pub live move_options: List<Beat> = if game.is_solved or @is_placing {
  []
} else {
  game.work.options(@way, @step_index)
}

// What the rings on the map stand for.
pub live choices =
  @move_options.map(beat => choice_of(beat)) + @place_options.map(place => Choice.place(place))

pub fn choice_of(beat: Beat) -> Choice { :move(@way, @step_index, beat) }

// The pin that the geese are at, if it can be taken back. A given take-off is no pin of the
// player's.
pub live current_pin: Choice? = if game.is_solved or @is_placing {
  none
} else if @step_index > 0 {
  :move(@way, @step_index - 1, game.work.pinned(@way)[@step_index - 1])
} else if game.is_unsolved_fog and game.work.place is some(place) {
  :place(place)
} else {
  none
}

task open_puzzle {
  restart on address.edition

  turn_to(if game.work.is_finished(:forward) { :backward } else { :forward })
}

// Going to a beat on the far side of the clearing changes ends.
pub fn go_to(number: Size) {
  replay.watch.stop()
  if number != @home {
    @chosen_way = if number < @home { :backward } else { :forward }
  }

  @rewound_to = if number == @end { none } else { number }
  @is_placing_again = false
  @picked = none
  news.clear()
  aim.clear()
}

pub fn go_to_end() { go_to(@end) }

// Goes to the last pin at this end.
pub fn turn_to(way: Way) {
  @chosen_way = way
  go_to_end()
}

// This is the player's own request, which only a Fog with its geese placed can grant.
pub fn work_toward(way: Way) {
  if game.is_unsolved_fog and game.work.place is not none { turn_to(way) }
}

// Moves the geese and nothing else, so a replay goes on. With none, they go back to the last pin.
pub fn rewind_to(number: Size?) { @rewound_to = number }

// Back and Forward go in toward the clearing and out again, whichever end that's at.
live outward = if @way == :forward { 1 } else { -1 }
pub live can_go_back = @beat_number != @home or (game.is_unsolved_fog and not @is_placing)

pub live can_go_forward = if @is_placing {
  game.work.place is not none
} else {
  @beat_number != @end
}

pub fn go_back() {
  if @beat_number != @home { go_to(@beat_number - @outward) } else if @can_go_back { place_again() }
}

pub fn go_forward() {
  if @can_go_forward {
    go_to(if @is_placing { @home } else { @beat_number + @outward })
  }
}

pub fn place_again() {
  if not game.is_unsolved_fog { return }
  go_to(@home)
  @is_placing_again = true
}

// Picking her square again lifts her off it, which frees the squares that had rings.
pub fn pick(square: Square) {
  @picked = if @picked == square { none } else { square }
  news.clear()
  aim.clear()
}
