// What's kept in the browser: the player's notes on the puzzles that they've worked on lately.
import json { Json }
import ./attempt { Notes }
import ./setter { Level, Puzzle }
import ./stick { Way }

// A level and a seed are all that it takes to set a puzzle again.
pub data Edition { level: Level, seed: Int }

pub fn Edition.puzzle(self) -> Puzzle { setter.set(@level, @seed) }

// Saved moves may be anything, so they count only if they pin the whole flight.
pub fn Edition.is_solved_by(self, notes: Notes) -> Bool {
  claim if @puzzle() returns puzzle {
    if attempt.resume(puzzle, notes) returns work {
      result
        == (work.place == puzzle.place()
          and every way: Way { work.pinned(way) == puzzle.steps(way) })
    }
  }

  // Setting a puzzle takes a moment, which too few moves aren't worth.
  notes.moves.size + notes.moves_back.size >= @level.beats
    and attempt.resume(@puzzle(), notes).is_solved()
}

data Entry { edition: Edition, notes: Notes }

// The entry that was written last comes first.
pub type Logbook { entries: List<Entry> = [] }

pub Edition is Json
Entry is Json
pub Logbook is Json

// A browser's storage is small, and this is some months of daily play.
const most_entries = 400

pub fn Logbook.new() -> Logbook { Logbook {} }

pub fn Logbook.notes_on(self, edition: Edition) -> Notes {
  @entries.first_where(entry => entry.edition == edition)?.notes else Notes {}
}

// `seen` is the notes that the new ones were worked out from. Returns false if another tab has
// changed those since.
pub fn Logbook.write(edit self, edition: Edition, notes: Notes, seen: Notes) -> Bool {
  // Nobody writes over work that they haven't seen.
  claim result == (old @notes_on(edition) == seen)
  claim if result { @notes_on(edition) == notes } else { identical(self, old self) }

  // Writing about one puzzle loses nothing about another, unless that has dropped out of the 400
  // that were written about last.
  claim if result { @entries[0].edition == edition }
  claim every other: Edition {
    if other != edition and old @entries.size < 400 { @notes_on(other) == old @notes_on(other) }
  }

  spec recent = (old @entries)[..min(399, old @entries.size)]
  claim every other: Edition {
    if other != edition and recent.any(entry => entry.edition == other) {
      @notes_on(other) == old @notes_on(other)
    }
  }

  if @notes_on(edition) != seen { return false }

  // The recent entries stay at the front, behind the new one, so none of them is cut off.
  spec older = @entries[recent.size..]
  prove @entries == recent + older
  proof filter_join(recent, older, entry => entry.edition != edition)
  spec kept = recent.filter(entry => entry.edition != edition)
  @entries.retain(entry => entry.edition != edition)
  prove @entries[..kept.size] == kept
  @entries.insert(0, Entry { edition, notes })
  @entries.truncate(most_entries)
  prove @entries[1..kept.size + 1] == kept
  prove every other: Edition {
    if other != edition and recent.any(entry => entry.edition == other) {
      kept.first_where(entry => entry.edition == other)
          == recent.first_where(entry => entry.edition == other)
        and (old @entries).first_where(entry => entry.edition == other)
          == recent.first_where(entry => entry.edition == other)
        and @entries.first_where(entry => entry.edition == other)
          == kept.first_where(entry => entry.edition == other)
    }
  }

  true
}

test "the logbook forgets the puzzle that has been left alone longest" {
  var book = Logbook()
  for seed in 0..400 {
    expect book.write(Edition { level: :hop, seed }, Notes { hints: 1 }, Notes {})
  }

  expect book.write(Edition { level: :hop, seed: 0 }, Notes { hints: 2 }, Notes { hints: 1 })
  expect book.write(Edition { level: :errand, seed: 0 }, Notes { hints: 3 }, Notes {})
  expect [0, 1, 2].map(seed => book.notes_on(Edition { level: :hop, seed }).hints) == [2, 0, 1]
}
