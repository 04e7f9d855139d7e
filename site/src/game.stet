// The state of the game, and everything that the player can do to it.
import storage
import widgets/dialog
import ./address
import ./attempt { Attempt, Notes }
import ./hint { Hint }
import ./logbook { Logbook }
import ./remark { Beat, Remark }
import ./stick { Move }
import ./words

// What the turtle has to say about the last thing that the player did.
pub type News = objection(Beat, Remark) | hinted(Hint) | landed

live saved = storage.slot("two-geese", Logbook(), on.outside_change: hear_other_tab())

pub live book = @saved.value
pub live puzzle = address.edition.puzzle()
pub live asides = words.asides(@puzzle.clues.commentary)

live notes = @book.notes_on(address.edition)

// The attempt is worked out from what's saved, so a reload or a second tab always agrees with it.
pub live work = attempt.resume(@puzzle, @notes)

pub var news: News? = none

pub live stretch = @work.stretch()
pub live is_solved = @work.is_solved()
pub live is_placing = @work.place is none

// This is none while the geese are at the last beat that's pinned.
var rewound_to: Size? = none

// A solved puzzle is one flight from its take-off, wherever its clearing was.
live home: Size = if @is_solved { 0 } else { @puzzle.clearing }
pub live end: Size = @puzzle.reached(:forward, @work.pinned(:forward).size)

// The number of the beat that the geese are at, where the take-off's is 0.
pub live at: Size = (@rewound_to else @end).clamp(@home, @end)

// The index of the step that's to be pinned next.
pub live step: Size = (@at - @puzzle.clearing).abs()

pub live options = if @is_solved or @is_placing {
  List<Beat>()
} else {
  @work.options(:forward, @step)
}

pub live can_go_back = @at != @home
pub live can_go_forward = @at != @end

// The move that's under the pointer or has the focus.
var hovered: Move? = none

// The move that a finger has tapped once. A second tap pins it.
pub var tapped: Move? = none

// The move that's previewed on the map.
pub live aimed =
  @options.first_where(beat => beat.move == (if @tapped is none { @hovered } else { @tapped }))

pub fn look_away() { @hovered = none }

// A mouse or a key takes over from a finger.
pub fn point_at(move: Move) {
  @hovered = move
  @tapped = none
}

pub fn tap(move: Move) {
  if @tapped == move { pin(move) } else { @tapped = move }
}

// The open puzzle's notes when this tab last opened, saved or heard about them.
var known_notes = Notes {}

task open_puzzle {
  restart on address.edition

  start_from_notes()
}

// Work on some other puzzle is no reason to lose the player's place in this one.
fn hear_other_tab() {
  if @notes != @known_notes { start_from_notes() }
}

fn start_from_notes() {
  @known_notes = @notes
  go_to_end()
}

// Once a day's puzzle has work on it, a reload or Back has to find it tomorrow too.
task keep_address {
  run while not address.has_seed and @notes != Notes {}

  address.add_seed()
}

// Returns false if this tab was behind another. It then shows that tab's work, and saves nothing.
fn save(changed: Attempt) -> Bool {
  (edition, seen) = (address.edition, copy @notes)
  is_saved = @saved.change(it => it.write(edition, changed.notes(), seen))
  if is_saved { @known_notes = changed.notes() }
  is_saved
}

pub fn go_to(number: Size) {
  replay.stop()
  @rewound_to = if number == @end { none } else { number }
  @news = none
  @hovered = none
  @tapped = none
}

pub fn go_to_end() { go_to(@end) }

pub fn go_back() {
  if @can_go_back { go_to(@at - 1) }
}

pub fn go_forward() {
  if @can_go_forward { go_to(@at + 1) }
}

// A move that goes against a remark earns a grumble, and is crossed out so that it can't earn two.
pub action pin(move: Move) {
  skip if running

  index = @step
  beat = @options.first_where(option => option.move == move) else return
  if @work.is_crossed(:forward, index, move) { return }

  var changed = copy @work
  if changed.objection(:forward, index, beat) is some(said) {
    changed.count_grumble()
    changed.set_crossed(:forward, index, move, true)
    if save(changed) { @news = :objection(beat, said) }
  } else if not changed.should_ask(:forward, index, move) {
    save_pin(changed, index, move, is_agreed: false)
  } else if await ask_to_let_go(changed.pins_at_stake(:forward, index, move), beat) {
    // Another tab's change takes the geese to the last pin, so it shows even if it's been undone.
    if @step == index and @work == changed { save_pin(changed, index, move, is_agreed: true) }
  }
}

fn ask_to_let_go(count: Size, beat: Beat) -> Bool {
  await dialog.confirm(
    "Let go of {count} pins?",
    detail: "“{words.deed(beat)}” would replace all that you’ve pinned from beat {@at + 1} on.",
    accept: "Let them go",
    decline: "Keep my pins",
    is_destructive: true,
  )
}

fn save_pin(take changed: Attempt, index: Size, move: Move, is_agreed: Bool) {
  proved require is_agreed or not changed.should_ask(:forward, index, move)

  if changed.pin(:forward, index, move, is_agreed) and save(changed) {
    go_to(@puzzle.reached(:forward, index + 1))
    if @is_solved { @news = :landed }
  }
}

pub fn toggle_cross(move: Move) {
  var changed = copy @work
  changed.set_crossed(:forward, @step, move, not changed.is_crossed(:forward, @step, move))
  if save(changed) { @news = none }
}

pub fn take_hint() {
  if @is_placing { return }
  var changed = copy @work
  given = hint.next_for(changed, :forward) else return
  given.apply(edit changed)
  if not save(changed) { return }
  go_to_end()
  @news = if @is_solved { :landed } else { :hinted(given) }
}

pub fn start_over() {
  if save(attempt.resume(@puzzle, Notes {})) { go_to_end() }
}

// Flies the whole flight again, slowly enough to read what the turtle says.
pub action replay() {
  restart if running

  @news = none
  for count in 0..=@end {
    @rewound_to = count
    await sleep(2s)
  }

  @rewound_to = none
}
