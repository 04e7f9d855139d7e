// The puzzle that's open, and the player's work on it.
import ./address
import ./attempt
import ./saving
import ./words

pub live puzzle = address.edition.puzzle()
pub live asides = words.asides(@puzzle.clues.commentary)

// The attempt is worked out from what's saved, so a reload or a second tab always agrees with it.
pub live work = attempt.resume(@puzzle, saving.notes)

pub live stretch = @work.stretch()
pub live is_solved = @work.is_solved()

// Only this has a place to choose and two ends to work at. Once it's solved, a Fog is one flight
// from its take-off, like any other puzzle.
pub live is_unsolved_fog = @puzzle.is_fog() and not @is_solved
