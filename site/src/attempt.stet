// A player's work on one puzzle.
import json { Json }
import ./remark { Beat, Remark }
import ./setter { Puzzle }
import ./stick { Move, Square, Stick }
import ./clues

// A move that has been crossed out. It stays so whenever that beat starts from the same squares.
pub data Cross { index: Int, saffron: Square, indigo: Square, move: Move }

// What's saved of an attempt.
pub data Notes {
  moves: List<Move> = [],
  crosses: List<Cross> = [],
  grumbles: Int = 0,
  hints: Int = 0,
}

Cross is Json
pub Notes is Json

pub type Attempt {
  pub readonly puzzle: Puzzle,
  pub readonly pinned: List<Beat> = [],
  pub crosses: List<Cross> = [],
  pub readonly grumbles: Int = 0,
  pub readonly hints: Int = 0,
}
  // What's pinned may be a dead end, but it's legal, and it agrees with the turtle so far.
  claim @puzzle.clues.allow(@pinned)
  claim @grumbles >= 0 and @hints >= 0

// Notes may have been tampered with, so their moves are kept only as far as they fit.
pub fn resume(puzzle: Puzzle, notes: Notes) -> Attempt {
  claim never panics
  claim result.puzzle == puzzle and result.crosses == notes.crosses
  claim result.grumbles == max(notes.grumbles, 0) and result.hints == max(notes.hints, 0)
  spec kept = result.pinned.size
  claim kept <= notes.moves.size and every i in 0..kept { result.pinned[i].move == notes.moves[i] }
  claim if kept < min(notes.moves.size, puzzle.clues.length()) {
    puzzle.clues.try_move(kept, result.stick_at(kept), notes.moves[kept]) is none
  }

  var attempt = Attempt {
    puzzle,
    crosses: notes.crosses,
    grumbles: max(notes.grumbles, 0),
    hints: max(notes.hints, 0),
  }

  for index, move in notes.moves {
    if not attempt.pin(index, move) { break }
  }

  attempt
}

pub fn Attempt.notes(self) -> Notes {
  Notes {
    moves: @pinned.map(beat => beat.move),
    crosses: @crosses,
    grumbles: @grumbles,
    hints: @hints,
  }
}

// The page keeps only the notes, so whatever they lost would be lost at once.
pub proof fn notes_lose_nothing(work: Attempt) {
  claim resume(work.puzzle, work.notes()) == work

  spec again = resume(work.puzzle, work.notes()).pinned
  clues.the_moves_settle_a_flight(work.puzzle.clues.start, again, work.pinned, :forward, again.size)
}

pub fn Attempt.is_solved(self) -> Bool {
  claim result == (@pinned == @puzzle.flight)

  proof if @pinned.size == @puzzle.flight.size {
    setter.a_puzzle_has_just_one_solution(@puzzle, @pinned)
  }

  @pinned.size == @puzzle.flight.size
}

// Where the stick is once this many of the pinned beats have been flown.
pub fn Attempt.stick_at(self, count: Size) -> Stick {
  clues.stick_before(@puzzle.clues.start, @pinned, count)
}

// How many pins this move would let go of, counting the one that it replaces.
pub fn Attempt.pins_at_stake(self, index: Size, move: Move) -> Size {
  replaced = @pinned.get(index) else return 0
  fits = @puzzle.clues.try_move(index, @stick_at(index), move) is not none
  if fits and move != replaced.move { @pinned.size - index } else { 0 }
}

// Whether the move would let go of more pins than a wrong turn can have.
pub fn Attempt.should_ask(self, index: Size, move: Move) -> Bool {
  @pins_at_stake(index, move) > @puzzle.lookahead
}

pub proof fn backing_out_of_a_dead_end_never_asks(work: Attempt, index: Size, move: Move) {
  require index < work.pinned.size and work.pinned[index] != work.puzzle.flight[index]
  claim not work.should_ask(index, move)

  setter.a_wrong_move_runs_out_within_the_lookahead(work.puzzle, work.pinned, index)
}

// Returns false, and changes nothing, if the move doesn't fit. Pinning a beat anew lets go of the
// beats after it, unless the move is the one that was there.
pub fn Attempt.pin(edit self, index: Size, move: Move, is_agreed: Bool = false) -> Bool {
  require index <= @pinned.size
  proved require is_agreed or not @should_ask(index, move)
  claim result
    == (index < @puzzle.clues.length()
      and @puzzle.clues.try_move(index, old @stick_at(index), move) is not none)
  claim if result {
    @pinned[index].move == move and @pinned[..index] == (old @pinned)[..index]
  }

  claim if not result { identical(self, old self) }
  claim identical(self, Attempt { ..old self, pinned: @pinned })
  claim if result {
    if (old @pinned).get(index)?.move == move {
      @pinned == old @pinned
    } else {
      @pinned.size == index + 1
    }
  }

  // It costs no more pins than a wrong turn can have, unless the player has agreed.
  claim is_agreed
    or every i in 0..(old @pinned).size - @puzzle.lookahead { @pinned.get(i) == (old @pinned)[i] }

  // The pins that go are just the last ones, as many as were said to be at stake.
  spec kept = (old @pinned).size - old @pins_at_stake(index, move)
  claim every i in 0..(old @pinned).size { (@pinned.get(i) == (old @pinned)[i]) == (i < kept) }

  if index == @puzzle.clues.length() { return false }
  beat = @puzzle.clues.try_move(index, @stick_at(index), move) else return false
  if @pinned.get(index) != beat { @pinned = @pinned[..index] + [beat] }
  true
}

// A saved tally may be any number, so one that can go no higher stays as it is.
pub fn Attempt.count_grumble(edit self) { @grumbles = @grumbles.checked_add(1) else @grumbles }
pub fn Attempt.count_hint(edit self) { @hints = @hints.checked_add(1) else @hints }

pub fn Attempt.unpin_from(edit self, index: Size) { @pinned.truncate(index) }

// The first of the turtle's remarks that this move would make false.
pub fn Attempt.objection(self, index: Size, beat: Beat) -> Remark? {
  spec remarks = @puzzle.clues.commentary[index]
  claim (result is none) == every said in remarks { said.is_true_of(beat, @puzzle.clues.land) }
  claim if result is some(said) {
    remarks.has(said) and not said.is_true_of(beat, @puzzle.clues.land)
  }

  @puzzle.clues.commentary[index].first_where(said => not said.is_true_of(beat, @puzzle.clues.land))
}

// The moves that keep both geese on the map, whether or not they fit the remarks.
pub fn Attempt.options(self, index: Size) -> List<Beat> { remark.beats_from(@stick_at(index)) }

pub fn Attempt.is_crossed(self, index: Size, move: Move) -> Bool {
  // A cross that was made on another way to this beat doesn't block the move.
  spec from = @stick_at(index)
  claim result == any cross in @crosses {
    cross.index == index
      and cross.move == move
      and cross.saffron == from.saffron
      and cross.indigo == from.indigo
  }

  @crosses.has(@cross(index, move))
}

pub fn Attempt.set_crossed(edit self, index: Size, move: Move, is_crossed: Bool) {
  claim identical(self, Attempt { ..old self, crosses: @crosses })
  claim every other: Cross {
    @crosses.has(other)
      == if other == @cross(index, move) { is_crossed } else { (old @crosses).has(other) }
  }

  cross = @cross(index, move)
  @crosses.retain(other => other != cross)
  if is_crossed { @crosses.push(cross) }
}

fn Attempt.cross(self, index: Size, move: Move) -> Cross {
  from = @stick_at(index)
  Cross { index, saffron: from.saffron, indigo: from.indigo, move }
}
