import ./deduction { is_deducible, most_false_leads }
import ./model

// A level that gives the take-off. The Fog's own tests are in fog.tests.
pub type Unfogged = Level where it != :fog

test "a search of every flight finds the setter's, and no other" (level: Level, seed: u32) {
  puzzle = set(level, seed)
  expect puzzle.flight.size == level.beats
  expect model.solutions(puzzle.clues) == [puzzle.flight.map(beat => beat.stick)]
}

test "no remark that's left could be spared" (level: Unfogged, seed: u32) {
  puzzle = set(level, seed)
  for index, remarks in puzzle.clues.commentary {
    for position in 0..remarks.size {
      var fewer = copy puzzle.clues
      _ = fewer.commentary[index].remove(position)
      expect not is_deducible(fewer, puzzle.flight, level.lookahead)
        or most_false_leads(fewer, puzzle.flight, level.lookahead) > level.false_leads
    }
  }
}

test "no beat has more false leads than its level allows" (level: Unfogged, seed: u32) {
  puzzle = set(level, seed)
  expect most_false_leads(puzzle.clues, puzzle.flight, level.lookahead) <= level.false_leads
}

// The slow solver's count of the wrong flights from the beat at `index` that fit for just `size`
// beats.
fn wrong_flights(puzzle: Puzzle, index: Size, size: Size) -> Int {
  given = puzzle.clues
  if index + size > given.length() { return 0 }
  stretch = Clues {
    land: given.land,
    start: clues.stick_before(given.start, puzzle.flight, index),
    commentary: given.commentary[index..index + size],
  }

  model.solutions(stretch).count(sticks => sticks[0] != puzzle.flight[index].stick)
}

test "the slow solver finds the same false leads, and none beyond the lookahead" (
  level: Unfogged,
  seed: u32,
) {
  puzzle = set(level, seed)
  var most = 0
  for index in 0..level.beats {
    expect wrong_flights(puzzle, index, level.lookahead + 1) == 0
    leads = List.filled_by(level.lookahead, ahead => wrong_flights(puzzle, index, ahead + 1))
    most = max(most, leads.sum())
  }

  expect most == most_false_leads(puzzle.clues, puzzle.flight, level.lookahead)
}

test "nearly every puzzle needs all of its level's lookahead" {
  for level in Level.all.filter(it => it.lookahead > 0 and it != :fog) {
    puzzles = List.filled_by(50, seed => set(level, seed))
    expect puzzles.count(it => is_deducible(it.clues, it.flight, level.lookahead - 1)) <= 5
  }
}

test "a seed always sets the same puzzle, and another seed sets another" {
  expect set(:errand, 7) == set(:errand, 7)
  expect set(:errand, 7) != set(:errand, 8)
}

test "the spare Fog has just one flight too" {
  expect model.solutions_from_anywhere(spare_fog.clues).size == 1
}
