// The state of the game, and everything that the player can do to it.
import storage
import widgets/dialog
import ./address
import ./attempt { Attempt, Notes }
import ./choice { Choice }
import ./hint { Hint }
import ./logbook { Logbook }
import ./place_hint { PlaceHint }
import ./remark { Beat, Remark }
import ./stick { Move, Square, Stick, Way }
import ./words

// What the turtle has to say about the last thing that the player did.
pub type News =
  | refused(Choice, Remark)
  | hinted_move(Hint)
  | hinted_place(PlaceHint)
  | backed_out(Choice, was_last_ring: Bool)
  | landed

live saved =
  storage.slot("two-geese", Logbook(), shows_notice: false, on.outside_change: hear_other_tab())

pub live book = @saved.value

// Each save has the whole logbook, so one that succeeds makes up for any that failed.
pub live has_unsaved_work = @saved.has_failed

pub live puzzle = address.edition.puzzle()
pub live asides = words.asides(@puzzle.clues.commentary)

live notes = @book.notes_on(address.edition)

// The attempt is worked out from what's saved, so a reload or a second tab always agrees with it.
pub live work = attempt.resume(@puzzle, @notes)

pub var news: News? = none

pub live stretch = @work.stretch()
pub live is_solved = @work.is_solved()

// Only this has a place to choose and two ends to work at. Once it's solved, a Fog is one flight
// from its take-off, like any other puzzle.
pub live is_unsolved_fog = @puzzle.is_fog() and not @is_solved

// Going back from a Fog's clearing offers every place again, and keeps the pins until one is taken.
var is_placing_again = false
pub live is_placing = @work.place is none or (@is_placing_again and @is_unsolved_fog)

// The places that a hint has drawn.
pub live drawn_places: List<Stick> = if @is_placing and @work.shows_places {
  @puzzle.places()
} else {
  []
}

// The square that's being tried for Saffron.
pub var picked: Square? = none

pub live place_options: List<Stick> = if @is_placing and @picked is some(square) {
  stick.sticks_from(square)
} else {
  []
}

// This is none while the geese are at the last beat that's pinned.
var rewound_to: Size? = none

// The number of the beat that the work goes outward from.
live home: Size = if @is_unsolved_fog { @puzzle.clearing } else { 0 }

// The end that the player is working at. It's forward wherever there's nothing behind home.
var chosen_way = Way.forward
pub live way = if @is_unsolved_fog { @chosen_way } else { Way.forward }
pub live end: Size = @puzzle.reached(@way, @work.pinned(@way).size)

// The number of the beat that the geese are at, where the take-off's is 0.
pub live at: Size = (@rewound_to else @end).clamp(min(@home, @end), max(@home, @end))

// The index of the step that's to be pinned next.
pub live step: Size = (@at - @puzzle.clearing).abs()

pub live options = if @is_solved or @is_placing { List<Beat>() } else { @work.options(@way, @step) }

pub fn choice_of(beat: Beat) -> Choice { :move(@way, @step, beat) }

// What the rings on the map stand for.
live choices = @options.map(beat => choice_of(beat)) + @place_options.map(place => Choice.place(place))

live outward = if @way == :forward { 1 } else { -1 }
pub live can_go_back = @at != @home or (@is_unsolved_fog and not @is_placing)
pub live can_go_forward = if @is_placing { @work.place is not none } else { @at != @end }

// A given take-off is no pin of the player's.
pub live can_back_out = not @is_solved and not @is_placing and (@step > 0 or @is_unsolved_fog)

// The ring that's under the pointer or has the focus.
var hovered: Choice? = none

// The ring that a finger or a pen has tapped once. A second tap pins it.
pub var tapped: Choice? = none

// The move or the place that's previewed on the map.
live latest = if @tapped is none { @hovered } else { @tapped }
pub live tried = @choices.first_where(choice => choice == @latest)
pub live is_tapped = @tapped is not none

// Whether the player has tabbed to a button off the map since they last tried a ring.
pub var has_tabbed = false

pub fn look_away() { @hovered = none }

pub fn tab_away() {
  @has_tabbed = true
  look_away()
}

pub fn stop_trying() {
  @hovered = none
  @tapped = none
}

// A ring may come up under a pointer that's at rest, so this takes over from nothing.
pub fn hover(choice: Choice) { @hovered = choice }

pub fn move_mouse() {
  if @hovered is some(choice) { point_at(copy choice) }
}

// A key, or a mouse that moves, takes over from a finger, and takes Enter back from a button.
pub fn point_at(choice: Choice) {
  @hovered = choice
  @tapped = none
  @has_tabbed = false
}

pub fn tap(choice: Choice) {
  if @tapped == choice { return choose(choice) }
  @hovered = none
  @tapped = choice
  @has_tabbed = false
}

pub fn choose(choice: Choice) {
  match choice {
    :move(_, _, beat) => pin(beat.move)
    :place(place) => pin_place(place)
  }
}

// Picking her square again lifts her off it, which frees the squares that had rings.
pub fn pick(square: Square) {
  @picked = if @picked == square { none } else { square }
  @news = none
  stop_trying()
}

// The open puzzle's notes when this tab last opened, saved or heard about them.
var known_notes = Notes {}

task open_puzzle {
  restart on address.edition

  @chosen_way = if @work.is_finished(:forward) { :backward } else { :forward }
  start_from_notes()
}

// Work on some other puzzle is no reason to lose the player's place in this one.
fn hear_other_tab() {
  if @notes != @known_notes { start_from_notes() }
}

fn start_from_notes() {
  @known_notes = @notes
  go_to_end()
}

// Once a day's puzzle has work on it, a reload or Back has to find it tomorrow too.
task keep_address {
  run while not address.has_seed and @notes != Notes {}

  address.add_seed()
}

// Returns false if this tab was behind another. It then shows that tab's work, and saves nothing.
fn save(changed: Attempt) -> Bool {
  (edition, seen) = (address.edition, copy @notes)
  is_saved = @saved.change(it => it.write(edition, changed.notes(), seen))
  if is_saved { @known_notes = changed.notes() }
  is_saved
}

// Going to a beat on the far side of the clearing changes ends.
pub fn go_to(number: Size) {
  replay.stop()
  if number != @home {
    @chosen_way = if number < @home { :backward } else { :forward }
  }

  @rewound_to = if number == @end { none } else { number }
  @is_placing_again = false
  @picked = none
  @news = none
  stop_trying()
}

pub fn place_again() {
  if not @is_unsolved_fog { return }
  go_to(@home)
  @is_placing_again = true
}

pub fn go_to_end() { go_to(@end) }

pub fn work_toward(way: Way) {
  if @work.place is none or not @is_unsolved_fog { return }
  @chosen_way = way
  go_to_end()
}

// Back and Forward go in toward the clearing and out again, whichever end that's at.
pub fn go_back() {
  if @at != @home { go_to(@at - @outward) } else if @can_go_back { place_again() }
}

pub fn go_forward() {
  if @can_go_forward {
    go_to(if @is_placing { @home } else { @at + @outward })
  }
}

// A move that goes against a remark earns a grumble, and is crossed out so that it can't earn two.
action pin(move: Move) {
  skip if running

  (toward, index) = (@way, @step)
  if @options.is_empty() or @work.is_move_crossed(toward, index, move) { return }

  var changed = copy @work
  beat = changed.options(toward, index).first_where(option => option.move == move) else return
  if changed.objection_to_move(toward, index, beat) is some(said) {
    proof attempt.a_refused_move_is_not_pinned(changed, toward, index, beat)
    changed.count_grumble()
    changed.set_move_crossed(toward, index, move, true)
    if save(changed) { @news = :refused(choice_of(beat), said) }
  } else if not changed.should_ask_to_pin_move(toward, index, move) {
    save_pin(changed, toward, index, move, is_agreed: false)
  } else if await ask_to_let_go(changed.cost_to_pin_move(toward, index, move), warning(beat)) {
    // Another tab's change takes the geese to the last pin, so it shows even if it's been undone.
    if @way == toward and @step == index and @work == changed {
      save_pin(changed, toward, index, move, is_agreed: true)
    }
  }
}

fn warning(beat: Beat) -> Text {
  "“{words.deed(beat, @way)}” would replace {pins_from(@step)}."
}

// The step at this index and those beyond it, in words.
fn pins_from(index: Size) -> Text {
  onward = if @way == :forward { "on" } else { "back" }
  "all that you’ve pinned from beat {@puzzle.reached(@way, index + 1)} {onward}"
}

fn ask_to_let_go(count: Int, detail: Str) -> Bool {
  await dialog.confirm(
    "Let go of {count} pins?",
    detail,
    accept: "Let them go",
    decline: "Keep my pins",
    is_destructive: true,
  )
}

fn save_pin(take changed: Attempt, way: Way, index: Size, move: Move, is_agreed: Bool) {
  proved require is_agreed or not changed.should_ask_to_pin_move(way, index, move)

  if changed.pin_move(way, index, move, is_agreed) and save(changed) {
    go_to(if @is_solved { @end } else { @puzzle.reached(way, index + 1) })
    if @is_solved { @news = :landed }
  }
}

// A place is refused, or asked about, as a move is.
action pin_place(place: Stick) {
  skip if running

  if not @place_options.has(place) or @work.is_place_crossed(place) { return }

  var changed = copy @work
  if changed.objection_to_place(place) is some(said) {
    changed.count_grumble()
    changed.set_place_crossed(place, true)
    if save(changed) { @news = :refused(:place(place), said) }
  } else if not changed.should_ask_to_pin_place(place) {
    save_place(changed, place, is_agreed: false)
  } else if await ask_to_let_go(
    changed.cost_to_pin_place(place),
    "“{words.place(place)}” would replace all that you’ve pinned, at both ends.",
  ) {
    if @is_placing and @work == changed { save_place(changed, place, is_agreed: true) }
  }
}

fn save_place(take changed: Attempt, place: Stick, is_agreed: Bool) {
  proved require is_agreed or not changed.should_ask_to_pin_place(place)

  if changed.pin_place(place, is_agreed) and save(changed) { go_to(@home) }
}

pub fn toggle_cross(choice: Choice) {
  var changed = copy @work
  is_crossing = not choice.is_crossed(changed)
  match choice {
    :move(_, index, _) if is_crossing and choice.is_pinned(changed) => return take_back(index)
    :place(place) if is_crossing and choice.is_pinned(changed) => return take_back_place(place)
    :move(way, index, beat) => changed.set_move_crossed(way, index, beat.move, is_crossing)
    :place(place) => changed.set_place_crossed(place, is_crossing)
  }

  if save(changed) { @news = none }
}

// Crosses out the pin that the geese are at.
pub fn back_out() {
  if not @can_back_out { return }
  if @step > 0 {
    take_back(@step - 1)
  } else if @work.place is some(place) {
    take_back_place(copy place)
  }
}

// Crosses out the step that's pinned at this index. It's asked about as another move would be.
action take_back(index: Size) {
  skip if running

  (toward, from, seen) = (@way, @at, copy @work)
  beat = seen.pinned(toward)[index]
  if not seen.should_ask_to_cross_move(toward, index, beat.move) {
    save_cross(seen, toward, index, beat, is_agreed: false)
  } else if await ask_to_let_go(
    seen.cost_to_cross_move(toward, index, beat.move),
    "Crossing out “{words.deed(beat, toward)}” would take back {pins_from(index)}.",
  ) {
    if @way == toward and @at == from and @work == seen {
      save_cross(seen, toward, index, beat, is_agreed: true)
    }
  }
}

fn save_cross(take changed: Attempt, way: Way, index: Size, beat: Beat, is_agreed: Bool) {
  proved require is_agreed or not changed.should_ask_to_cross_move(way, index, beat.move)

  shows_its_ring = @step == index
  changed.set_move_crossed(way, index, beat.move, true, is_agreed)
  if not save(changed) { return }
  if not shows_its_ring { go_to_end() }
  @news = :backed_out(:move(way, index, beat), changed.is_every_move_crossed(way, index))
}

action take_back_place(place: Stick) {
  skip if running

  (was_placing, seen) = (@is_placing, copy @work)
  if not seen.should_ask_to_cross_place(place) {
    save_place_cross(seen, place, is_agreed: false)
  } else if await ask_to_let_go(
    seen.cost_to_cross_place(place),
    "Crossing out “{words.place(place)}” would take back all that you’ve pinned, at both ends.",
  ) {
    if @is_placing == was_placing and @at == @home and @work == seen {
      save_place_cross(seen, place, is_agreed: true)
    }
  }
}

fn save_place_cross(take changed: Attempt, place: Stick, is_agreed: Bool) {
  proved require is_agreed or not changed.should_ask_to_cross_place(place)

  shows_its_ring = @is_placing
  changed.set_place_crossed(place, true, is_agreed)
  if not save(changed) { return }
  if not shows_its_ring { go_to_end() }
  @news = :backed_out(:place(place), changed.is_every_place_crossed(place.saffron))
}

// A hint takes the geese to the end that it's about.
pub fn take_hint() {
  var changed = copy @work
  if place_hint.next_for(changed) is some(given) {
    given.apply(edit changed)
    if not save(changed) { return }
    go_to_end()
    @news = :hinted_place(given)
  } else if hint.next_for(changed, @way) is some(given) {
    given.apply(edit changed)
    if not save(changed) { return }
    @chosen_way = given.way
    go_to_end()
    @news = if @is_solved { :landed } else { :hinted_move(given) }
  }
}

pub fn start_over() {
  if not save(attempt.resume(@puzzle, Notes {})) { return }
  @chosen_way = :forward
  go_to_end()
}

// Flies the whole flight again, slowly enough to read what the turtle says.
pub action replay() {
  restart if running

  @news = none
  for count in 0..=@end {
    @rewound_to = count
    await sleep(2s)
  }

  @rewound_to = none
}
