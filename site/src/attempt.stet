// A player's work on one puzzle. The steps that go each way are indexed outward from the clearing.
// What can be done to a move can be done to a Fog's place, by a method that has "place" for "move"
// in its name. A cost is a number of pins that would be let go of.
import json { Json }
import ./clues { Clues }
import ./outward
import ./remark { Beat, Remark }
import ./setter { Puzzle }
import ./stick { Move, Square, Stick, Way }

// A move that has been crossed out. It stays so whenever that beat is tried from the same squares.
// The index is the beat's in the whole flight, which tells which way it was tried.
pub data Cross { index: Int, saffron: Square, indigo: Square, move: Move }

// What's saved of an attempt.
pub data Notes {
  moves: List<Move> = [],
  crosses: List<Cross> = [],
  grumbles: Int = 0,
  hints: Int = 0,

  // Only a Fog has these.
  place: Stick? = none,
  moves_back: List<Move> = [],
  crossed_places: List<Stick> = [],
  shows_places: Bool = false,
}

Cross is Json
pub Notes is Json

pub type Attempt {
  pub readonly puzzle: Puzzle,
  pub readonly place: Stick?,
  forward: List<Beat> = [],
  backward: List<Beat> = [],
  pub readonly crosses: List<Cross> = [],
  pub readonly crossed_places: List<Stick> = [],

  // Whether a hint has drawn the places that fit.
  pub shows_places: Bool = false,
  pub readonly grumbles: Int = 0,
  pub readonly hints: Int = 0,
}
  // What's pinned may be a dead end, but it's legal, and it agrees with the turtle so far.
  claim if @place is some(place) {
    outward.fits(@puzzle.clues, @puzzle.clearing, place)
      and @puzzle.clues_from(place, :forward).allow(@forward)
      and @puzzle.clues_from(place, :backward).allow(@backward)
  } else {
    @puzzle.is_fog() and @forward.is_empty() and @backward.is_empty()
  }
  claim @grumbles >= 0 and @hints >= 0

// Notes may have been tampered with, so their place and moves are kept only as far as they fit.
pub fn resume(puzzle: Puzzle, notes: Notes) -> Attempt {
  claim never panics
  claim result.puzzle == puzzle and result.crosses == notes.crosses
  claim result.crossed_places == notes.crossed_places and result.shows_places == notes.shows_places
  claim result.grumbles == max(notes.grumbles, 0) and result.hints == max(notes.hints, 0)
  claim result.place == place_in(notes, puzzle)
  claim if result.place is not none {
    result.keeps(:forward, notes.moves) and result.keeps(:backward, notes.moves_back)
  }

  var attempt = Attempt {
    puzzle,
    place: place_in(notes, puzzle),
    crosses: notes.crosses,
    crossed_places: notes.crossed_places,
    shows_places: notes.shows_places,
    grumbles: max(notes.grumbles, 0),
    hints: max(notes.hints, 0),
  }

  if attempt.place is not none {
    attempt.pin_all(:forward, notes.moves)
    attempt.pin_all(:backward, notes.moves_back)
  }

  attempt
}

fn place_in(notes: Notes, puzzle: Puzzle) -> Stick? {
  if not puzzle.is_fog() { return puzzle.clues.start }
  place = try notes.place
  if outward.fits(puzzle.clues, puzzle.clearing, place) { place } else { none }
}

// The pins that go this way are these moves, up to the first that doesn't fit.
spec fn Attempt.keeps(self, way: Way, moves: [Move]) -> Bool {
  kept = @pinned(way).size
  kept <= moves.size
    and (every i in 0..kept { @pinned(way)[i].move == moves[i] })
    and if kept < min(moves.size, @clues(way).length()) {
      @clues(way).try_move(kept, @stick_at(way, kept), moves[kept]) is none
    }
}

fn Attempt.pin_all(edit self, way: Way, moves: [Move]) {
  proved require @place is not none and @pinned(way).is_empty()
  claim @keeps(way, moves) and @differs_only_in_pins(old self, way)

  for index, move in moves {
    if not @pin_move(way, index, move) { break }
  }
}

pub fn Attempt.notes(self) -> Notes {
  Notes {
    moves: @forward.map(beat => beat.move),
    crosses: @crosses,
    grumbles: @grumbles,
    hints: @hints,
    place: if @puzzle.is_fog() { @place } else { none },
    moves_back: @backward.map(beat => beat.move),
    crossed_places: @crossed_places,
    shows_places: @shows_places,
  }
}

// The page keeps only the notes, so whatever they lost would be lost at once.
pub proof fn notes_lose_nothing(work: Attempt) {
  claim resume(work.puzzle, work.notes()) == work

  spec again = resume(work.puzzle, work.notes())
  if work.place is some(place) {
    clues.the_moves_settle_a_flight(
      place, again.forward, work.forward, :forward, again.forward.size,
    )
    clues.the_moves_settle_a_flight(
      place, again.backward, work.backward, :backward, again.backward.size,
    )
  }
}

pub fn Attempt.pinned(self, way: Way) -> [Beat] {
  if way == :forward { @forward } else { @backward }
}

// Whether the pins reach the landing, or going backward, the take-off.
pub fn Attempt.is_finished(self, way: Way) -> Bool { @pinned(way).size == @puzzle.steps(way).size }

pub fn Attempt.is_solved(self) -> Bool {
  claim result
    == (@place == @puzzle.place() and every way: Way { @pinned(way) == @puzzle.steps(way) })

  // No wrong place or step leads to either end.
  proof if @is_finished(:forward) and @is_finished(:backward) {
    finished_pins_are_right(self, :forward)
    finished_pins_are_right(self, :backward)
  }

  @is_finished(:forward) and @is_finished(:backward)
}

pub proof fn finished_pins_are_right(work: Attempt, way: Way) {
  require work.place is not none and work.is_finished(way)
  claim work.place == work.puzzle.place() and work.pinned(way) == work.puzzle.steps(way)

  setter.only_the_right_steps_reach_an_end(work.puzzle, work.start(), way, work.pinned(way))
}

fn Attempt.start(self) -> Stick { @place else panic("a step comes after the geese are placed") }

pub fn Attempt.clues(self, way: Way) -> Clues { @puzzle.clues_from(@start(), way) }

// Where the stick is after this many of the steps that are pinned.
pub fn Attempt.stick_at(self, way: Way, count: Size) -> Stick {
  clues.stick_before(@start(), @pinned(way), count)
}

// All that's pinned, in the order that it was flown, from where the beat numbered `first` ended.
pub data Stretch { first: Size, start: Stick, beats: List<Beat> }

// The page draws the geese and their paths from this alone. It's none until they're placed.
pub fn Attempt.stretch(self) -> Stretch? {
  claim (result is none) == (@place is none)

  // Flown forward, the pins at both ends are one legal flight, and each remark is true of its beat.
  claim if result is some(pins) {
    pins.first == @puzzle.clearing - @backward.size
      and pins.beats.size == @backward.size + @forward.size
      and @puzzle.clues.allow_from(pins.first, pins.start, pins.beats)
      and (pins.first == 0 or outward.fits(@puzzle.clues, pins.first, pins.start))
  }

  place = try @place
  count = @backward.size
  proof if @puzzle.is_fog() {
    outward.steps_back_make_a_flight(@puzzle.clues, @puzzle.clearing, place, @backward)
  }

  Stretch {
    first: @puzzle.clearing - count,
    start: @stick_at(:backward, count),
    beats: outward.steps(place, @backward, count, :backward) + @forward,
  }
}

pub proof fn solved_pins_are_the_whole_flight(work: Attempt) {
  spec whole = Stretch { first: 0, start: work.puzzle.clues.start, beats: work.puzzle.flight }
  claim work.is_solved() == (work.stretch() == whole)
}

// Where the beat with this number is pinned, if it is. The take-off's number is 0.
pub fn Stretch.stick_after(self, number: Size) -> Stick? {
  if not @first <= number <= @first + @beats.size { return none }
  clues.stick_before(@start, @beats, number - @first)
}

// This counts the pin that the move would replace.
pub fn Attempt.cost_to_pin_move(self, way: Way, index: Size, move: Move) -> Size {
  replaced = @pinned(way).get(index) else return 0
  fits = @clues(way).try_move(index, @stick_at(way, index), move) is not none
  if fits and move != replaced.move { @pinned(way).size - index } else { 0 }
}

// Whether the move would let go of more pins than a wrong turn can have.
pub fn Attempt.should_ask_to_pin_move(self, way: Way, index: Size, move: Move) -> Bool {
  @cost_to_pin_move(way, index, move) > @puzzle.lookahead
}

pub proof fn backing_out_of_a_dead_end_never_asks(
  work: Attempt,
  way: Way,
  index: Size,
  move: Move,
) {
  require index < work.pinned(way).size
  require work.place != work.puzzle.place()
    or work.pinned(way)[index] != work.puzzle.steps(way)[index]
  claim not work.should_ask_to_pin_move(way, index, move)
    and not work.should_ask_to_cross_move(way, index, move)

  if work.place == work.puzzle.place() {
    setter.a_wrong_move_runs_out_within_the_lookahead(work.puzzle, way, work.pinned(way), index)
  } else {
    setter.a_wrong_place_runs_out_within_two_steps(work.puzzle, work.start(), way, work.pinned(way))
  }
}

// All is as it was, apart from the pins that go this way.
spec fn Attempt.differs_only_in_pins(self, before: Attempt, way: Way) -> Bool {
  match way {
    :forward => identical(self, Attempt { ..before, forward: @forward })
    :backward => identical(self, Attempt { ..before, backward: @backward })
  }
}

// Returns false, and changes nothing, if the move doesn't fit. Pinning a step anew lets go of the
// steps beyond it, unless the move is the one that was there.
pub fn Attempt.pin_move(
  edit self,
  way: Way,
  index: Size,
  move: Move,
  is_agreed: Bool = false,
) -> Bool {
  require @place is not none and index <= @pinned(way).size
  proved require is_agreed or not @should_ask_to_pin_move(way, index, move)
  spec before = old @pinned(way)
  claim result
    == (index < @clues(way).length()
      and @clues(way).try_move(index, old @stick_at(way, index), move) is not none)
  claim if result {
    @pinned(way)[index].move == move and @pinned(way)[..index] == before[..index]
  }

  claim if not result { identical(self, old self) }
  claim @differs_only_in_pins(old self, way)
  claim if result {
    if before.get(index)?.move == move {
      @pinned(way) == before
    } else {
      @pinned(way).size == index + 1
    }
  }

  // It costs no more pins than a wrong turn can have, unless the player has agreed.
  claim is_agreed
    or every i in 0..before.size - @puzzle.lookahead { @pinned(way).get(i) == before[i] }

  // The pins that go are just the last ones, as many as it was said to cost.
  spec kept = before.size - old @cost_to_pin_move(way, index, move)
  claim every i in 0..before.size { (@pinned(way).get(i) == before[i]) == (i < kept) }

  given = @clues(way)
  if index == given.length() { return false }
  beat = given.try_move(index, @stick_at(way, index), move) else return false
  if @pinned(way).get(index) == beat { return true }
  match way {
    :forward => @forward = @forward[..index] + [beat]
    :backward => @backward = @backward[..index] + [beat]
  }

  true
}

// The place is a pin too.
fn Attempt.count_pins(self) -> Int {
  if @place is none { 0 } else { 1 + @forward.size + @backward.size }
}

pub fn Attempt.cost_to_pin_place(self, place: Stick) -> Int {
  if place != @place and outward.fits(@puzzle.clues, @puzzle.clearing, place) {
    @count_pins()
  } else {
    0
  }
}

// A wrong place can have one step on each side of it.
const most_pins_of_a_wrong_place = 3

pub fn Attempt.should_ask_to_pin_place(self, place: Stick) -> Bool {
  @cost_to_pin_place(place) > most_pins_of_a_wrong_place
}

pub proof fn leaving_a_wrong_place_never_asks(work: Attempt, place: Stick) {
  require work.place != work.puzzle.place()
  claim not work.should_ask_to_pin_place(place) and not work.should_ask_to_cross_place(place)

  if work.place is some(wrong) {
    setter.a_wrong_place_runs_out_within_two_steps(work.puzzle, wrong, :forward, work.forward)
    setter.a_wrong_place_runs_out_within_two_steps(work.puzzle, wrong, :backward, work.backward)
  }
}

// Returns false, and changes nothing, if the place doesn't fit. Another place lets go of every pin.
pub fn Attempt.pin_place(edit self, place: Stick, is_agreed: Bool = false) -> Bool {
  proved require is_agreed or not @should_ask_to_pin_place(place)
  claim result == outward.fits(@puzzle.clues, @puzzle.clearing, place)
  claim if result and place != old @place {
    identical(self, Attempt { ..old self, place, forward: [], backward: [] })
      and old @cost_to_pin_place(place) == old @count_pins()
  } else {
    identical(self, old self) and old @cost_to_pin_place(place) == 0
  }

  // It costs no more than three pins, unless the player has agreed.
  claim is_agreed or identical(self, old self) or old (@forward.size + @backward.size) <= 2

  if not outward.fits(@puzzle.clues, @puzzle.clearing, place) { return false }
  if place != @place { self = Attempt { ..self, place, forward: [], backward: [] } }
  true
}

// A saved tally may be any number, so one that can go no higher stays as it is.
pub fn Attempt.count_grumble(edit self) { @grumbles = @grumbles.checked_add(1) else @grumbles }
pub fn Attempt.count_hint(edit self) { @hints = @hints.checked_add(1) else @hints }

// The first of the turtle's remarks that this step would make false.
pub fn Attempt.objection_to_move(self, way: Way, index: Size, beat: Beat) -> Remark? {
  spec remarks = @clues(way).commentary[index]
  claim (result is none) == every said in remarks { said.is_true_of(beat, @puzzle.clues.land) }
  claim if result is some(said) {
    remarks.has(said) and not said.is_true_of(beat, @puzzle.clues.land)
  }

  @clues(way).commentary[index].first_where(said => not said.is_true_of(beat, @puzzle.clues.land))
}

// The same for a place, and his remarks about the clearing.
pub fn Attempt.objection_to_place(self, place: Stick) -> Remark? {
  require @puzzle.is_fog()
  claim (result is none) == outward.fits(@puzzle.clues, @puzzle.clearing, place)
  claim if result is some(said) {
    @puzzle.clues.commentary[@puzzle.clearing - 1].has(said)
      and not said.allows(place, @puzzle.clues.land)
  }

  @puzzle.clues.commentary[@puzzle.clearing - 1].first_where(
    said => not said.allows(place, @puzzle.clues.land)
  )
}

// Crossing out a move that the turtle refuses takes nothing back.
pub proof fn a_refused_move_is_not_pinned(work: Attempt, way: Way, index: Size, beat: Beat) {
  require work.place is not none and index <= work.pinned(way).size
  require work.options(way, index).has(beat)
    and work.objection_to_move(way, index, beat) is not none
  claim not work.is_move_pinned(way, index, beat.move)
}

// The moves that keep both geese on the map, whether or not they fit the remarks. There are none
// beyond the landing or the take-off.
pub fn Attempt.options(self, way: Way, index: Size) -> List<Beat> {
  if index == @puzzle.steps(way).size { return [] }
  remark.beats_from(@stick_at(way, index), way)
}

pub fn Attempt.is_move_crossed(self, way: Way, index: Size, move: Move) -> Bool {
  // A cross that was made on another way to this beat doesn't block the move.
  spec from = @stick_at(way, index)
  claim result == any cross in @crosses {
    cross.index + 1 == @puzzle.beat_flown(way, index)
      and cross.move == move
      and cross.saffron == from.saffron
      and cross.indigo == from.indigo
  }

  @crosses.has(@cross(way, index, move))
}

pub fn Attempt.is_every_move_crossed(self, way: Way, index: Size) -> Bool {
  @options(way, index).all(beat => @is_move_crossed(way, index, beat.move))
}

pub fn Attempt.is_move_pinned(self, way: Way, index: Size, move: Move) -> Bool {
  @pinned(way).get(index)?.move == move
}

pub fn Attempt.cost_to_cross_move(self, way: Way, index: Size, move: Move) -> Size {
  if @is_move_pinned(way, index, move) { @pinned(way).size - index } else { 0 }
}

// Whether crossing the move out would let go of more pins than a wrong turn can have. One pin is
// never worth a question, even on a Hop, since the cross shows which it was.
pub fn Attempt.should_ask_to_cross_move(self, way: Way, index: Size, move: Move) -> Bool {
  @cost_to_cross_move(way, index, move) > max(@puzzle.lookahead, 1)
}

// Crossing out a move that's pinned takes it back, with the steps beyond it.
pub fn Attempt.set_move_crossed(
  edit self,
  way: Way,
  index: Size,
  move: Move,
  is_crossed: Bool,
  is_agreed: Bool = false,
) {
  proved require is_agreed or not (is_crossed and @should_ask_to_cross_move(way, index, move))
  spec before = old @pinned(way)
  claim @pinned(way)
    == if is_crossed and before.get(index)?.move == move { before[..index] } else { before }
  claim @differs_only_in_pins(Attempt { ..old self, crosses: @crosses }, way)
  claim every other: Cross {
    @crosses.has(other)
      == if other == @cross(way, index, move) { is_crossed } else { (old @crosses).has(other) }
  }

  // No pin is left with a new cross on it, at either end, and backing out is free.
  claim every end: Way {
    every i, beat in @pinned(end) {
      if @is_move_crossed(end, i, beat.move) { (old @crosses).has(@cross(end, i, beat.move)) }
    }
  }

  claim @grumbles == old @grumbles and @hints == old @hints

  // It costs no more than one pin, or as many as a wrong turn can have, unless the player has
  // agreed.
  claim is_agreed or @pinned(way).size >= before.size - max(@puzzle.lookahead, 1)

  if is_crossed and @is_move_pinned(way, index, move) {
    if way == :forward { @forward.truncate(index) } else { @backward.truncate(index) }
  }

  cross = @cross(way, index, move)
  @crosses.retain(other => other != cross)
  if is_crossed { @crosses.push(cross) }
}

pub fn Attempt.cross(self, way: Way, index: Size, move: Move) -> Cross {
  from = @stick_at(way, index)
  Cross {
    index: @puzzle.beat_flown(way, index) - 1,
    saffron: from.saffron,
    indigo: from.indigo,
    move,
  }
}

pub fn Attempt.is_place_crossed(self, place: Stick) -> Bool { @crossed_places.has(place) }

pub fn Attempt.is_every_place_crossed(self, saffron: Square) -> Bool {
  stick.sticks_from(saffron).all(place => @is_place_crossed(place))
}

pub fn Attempt.is_place_pinned(self, place: Stick) -> Bool { place == @place }

pub fn Attempt.cost_to_cross_place(self, place: Stick) -> Int {
  if @is_place_pinned(place) { @count_pins() } else { 0 }
}

pub fn Attempt.should_ask_to_cross_place(self, place: Stick) -> Bool {
  @cost_to_cross_place(place) > most_pins_of_a_wrong_place
}

// Crossing out the place that's pinned takes back every pin.
pub fn Attempt.set_place_crossed(
  edit self,
  place: Stick,
  is_crossed: Bool,
  is_agreed: Bool = false,
) {
  require @puzzle.is_fog()
  proved require is_agreed or not (is_crossed and @should_ask_to_cross_place(place))
  claim if is_crossed and place == old @place {
    identical(self, Attempt {
      ..old self,
      crossed_places: @crossed_places,
      place: none,
      forward: [],
      backward: [],
    })
  } else {
    identical(self, Attempt { ..old self, crossed_places: @crossed_places })
  }

  claim every other: Stick {
    @crossed_places.has(other)
      == if other == place { is_crossed } else { (old @crossed_places).has(other) }
  }

  // The place isn't left pinned, and it costs no more than three pins unless the player has agreed.
  claim not is_crossed or @place != place
  claim is_agreed or @place == old @place or old (@forward.size + @backward.size) <= 2

  if is_crossed and @is_place_pinned(place) {
    self = Attempt { ..self, place: none, forward: [], backward: [] }
  }

  @crossed_places.retain(other => other != place)
  if is_crossed { @crossed_places.push(place) }
}
