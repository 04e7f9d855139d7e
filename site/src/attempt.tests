import ./hint

fn fresh() -> Attempt { resume(setter.set(:crossing, 1), Notes {}) }

fn right_moves(attempt: Attempt) -> List<Move> { attempt.puzzle.flight.map(beat => beat.move) }

test "a puzzle is solved by its last beat, and takes no more" {
  var attempt = fresh()
  for index, move in right_moves(attempt) {
    expect not attempt.is_solved()
    expect attempt.pin(index, move)
  }

  expect attempt.is_solved()
  for move in stick.all_moves { expect not attempt.pin(12, move) }
}

test "a move is refused just when the turtle has an objection" (seed: u16) {
  start = resume(setter.set(:errand, seed), Notes {})
  for beat in start.options(0) {
    var attempt = copy start
    expect attempt.pin(0, beat.move) == (start.objection(0, beat) is none)
  }
}

test "pinning the same move again keeps the later beats, and another move drops them" {
  puzzle = fresh().puzzle
  solved = resume(puzzle, Notes { moves: right_moves(fresh()) })
  var detours = 0
  for index in 0..12 {
    for beat in solved.options(index) {
      var attempt = copy solved
      if not attempt.pin(index, beat.move, is_agreed: true) { continue }
      is_same = beat == puzzle.flight[index]
      expect attempt.pinned.size == if is_same { 12 } else { index + 1 }
      if not is_same { detours += 1 }
    }
  }

  expect detours > 0
}

test "it asks just when more pins would go than the level allows" (seed: u16) {
  for (level, most) in [(setter.Level.hop, 0), (:errand, 1), (:crossing, 2), (:migration, 3)] {
    var attempt = resume(setter.set(level, seed), Notes {})
    for count, right in right_moves(attempt) {
      expect attempt.pin(count, right)
      for index in 0..=count {
        for move in stick.all_moves {
          var changed = copy attempt
          _ = changed.pin(index, move, is_agreed: true)
          lost =
            List.filled_by(count + 1, i => i).count(i => changed.pinned.get(i) != attempt.pinned[i])
          expect attempt.should_ask(index, move) == (lost > most)
        }
      }
    }
  }
}

test "a cross belongs to one move of one beat, and can be rubbed out" {
  var attempt = fresh()
  expect attempt.pin(0, right_moves(attempt)[0])
  attempt.set_crossed(1, :glide(:east), true)
  expect attempt.is_crossed(1, :glide(:east))
  expect not attempt.is_crossed(1, :glide(:west)) and not attempt.is_crossed(0, :glide(:east))
  attempt.set_crossed(1, :glide(:east), false)
  expect attempt.crosses.is_empty()
}

test "an attempt resumes from its notes" (moves: List<Move>) {
  var attempt = fresh()
  for move in moves {
    index = attempt.pinned.size
    if not attempt.pin(index, move) { attempt.set_crossed(index, move, true) }
  }

  attempt.grumbles = 2
  attempt.hints = 3
  saved = json.decode<Notes>(json.encode(attempt.notes()))
  expect resume(attempt.puzzle, saved) == attempt
}

test "any notes at all can be resumed, and hinted to the end" (notes: Notes) {
  var attempt = resume(fresh().puzzle, notes)
  attempt.count_grumble()
  for _ in 0..9 * 12 {
    if hint.next_for(attempt) is some(given) { given.apply(edit attempt) }
  }

  expect attempt.is_solved() and attempt.grumbles > 0
}

test "saved moves are kept only as far as they fit" {
  attempt = fresh()
  moves = right_moves(attempt)
  wrong = attempt.options(0).first_where(beat => attempt.objection(0, beat) is not none)
    else panic("some move goes against a remark")
  expect resume(attempt.puzzle, Notes { moves: [wrong.move] + moves }).pinned.is_empty()
  expect resume(attempt.puzzle, Notes { moves: moves + moves }).is_solved()
}
