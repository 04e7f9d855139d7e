// Keeps the player's notes in the browser, where every tab shares them.
import storage
import ./address
import ./attempt { Attempt, Notes }
import ./geese
import ./logbook { Logbook }

live saved =
  storage.slot("two-geese", Logbook(), shows_notice: false, on.outside_change: hear_other_tab())

pub live book = @saved.value
pub live notes = @book.notes_on(address.edition)

// Each save has the whole logbook, so one that succeeds makes up for any that failed.
pub live has_unsaved_work = @saved.has_failed

// Returns false if this tab was behind another. It then shows that tab's work, and saves nothing.
pub fn save(changed: Attempt) -> Bool {
  (edition, seen) = (address.edition, copy @notes)
  is_saved = @saved.change(it => it.write(edition, changed.notes(), seen))
  if is_saved { @known_notes = changed.notes() }
  is_saved
}

// The open puzzle's notes when this tab last opened, saved or heard about them.
var known_notes = Notes {}

task open_notes {
  restart on address.edition

  @known_notes = @notes
}

// Work on some other puzzle is no reason to move the geese in this one.
fn hear_other_tab() {
  if @notes == @known_notes { return }
  @known_notes = @notes
  geese.go_to_end()
}

// Once a day's puzzle has work on it, a reload or Back has to find it tomorrow too.
task keep_address {
  run while not address.has_seed and @notes != Notes {}

  address.add_seed()
}
