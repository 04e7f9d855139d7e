// The state of the game, and everything that the player can do to it.
import storage
import widgets/dialog
import ./address
import ./attempt { Attempt, Notes }
import ./change { Change }
import ./choice { Choice }
import ./hint { Hint }
import ./logbook { Logbook }
import ./place_hint { PlaceHint }
import ./remark { Beat, Remark }
import ./stick { Square, Stick, Way }
import ./words

// What the turtle has to say about the last thing that the player did.
pub type News =
  | refused(Choice, Remark)
  | hinted_move(Hint)
  | hinted_place(PlaceHint)
  | backed_out(Choice, was_last_ring: Bool)
  | landed

live saved =
  storage.slot("two-geese", Logbook(), shows_notice: false, on.outside_change: hear_other_tab())

pub live book = @saved.value

// Each save has the whole logbook, so one that succeeds makes up for any that failed.
pub live has_unsaved_work = @saved.has_failed

pub live puzzle = address.edition.puzzle()
pub live asides = words.asides(@puzzle.clues.commentary)

live notes = @book.notes_on(address.edition)

// The attempt is worked out from what's saved, so a reload or a second tab always agrees with it.
pub live work = attempt.resume(@puzzle, @notes)

pub var news: News? = none

pub live stretch = @work.stretch()
pub live is_solved = @work.is_solved()

// Only this has a place to choose and two ends to work at. Once it's solved, a Fog is one flight
// from its take-off, like any other puzzle.
pub live is_unsolved_fog = @puzzle.is_fog() and not @is_solved

// Going back from a Fog's clearing offers every place again, and keeps the pins until one is taken.
var is_placing_again = false
pub live is_placing = @work.place is none or (@is_placing_again and @is_unsolved_fog)

// The places that a hint has drawn.
pub live drawn_places: List<Stick> = if @is_placing and @work.shows_places {
  @puzzle.places()
} else {
  []
}

// The square that's being tried for Saffron.
pub var picked: Square? = none

pub live place_options: List<Stick> = if @is_placing and @picked is some(square) {
  stick.sticks_from(square)
} else {
  []
}

// This is none while the geese are at the last beat that's pinned.
var rewound_to: Size? = none

// The number of the beat that the work goes outward from.
live home: Size = if @is_unsolved_fog { @puzzle.clearing } else { 0 }

// The end that the player is working at. It's forward wherever there's nothing behind home.
var chosen_way = Way.forward
pub live way = if @is_unsolved_fog { @chosen_way } else { Way.forward }
pub live end: Size = @puzzle.reached(@way, @work.pinned(@way).size)

// The number of the beat that the geese are at, where the take-off's is 0.
pub live at: Size = (@rewound_to else @end).clamp(min(@home, @end), max(@home, @end))

// The index of the step that's to be pinned next.
pub live step: Size = (@at - @puzzle.clearing).abs()

pub live options = if @is_solved or @is_placing { List<Beat>() } else { @work.options(@way, @step) }

pub fn choice_of(beat: Beat) -> Choice { :move(@way, @step, beat) }

// What the rings on the map stand for.
live choices = @options.map(beat => choice_of(beat)) + @place_options.map(place => Choice.place(place))

live outward = if @way == :forward { 1 } else { -1 }
pub live can_go_back = @at != @home or (@is_unsolved_fog and not @is_placing)
pub live can_go_forward = if @is_placing { @work.place is not none } else { @at != @end }

// A given take-off is no pin of the player's.
pub live can_back_out = not @is_solved and not @is_placing and (@step > 0 or @is_unsolved_fog)

// The ring that's under the pointer or has the focus.
var hovered: Choice? = none

// The ring that a finger or a pen has tapped once. A second tap pins it.
pub var tapped: Choice? = none

// The move or the place that's previewed on the map.
live latest = if @tapped is none { @hovered } else { @tapped }
pub live tried = @choices.first_where(choice => choice == @latest)
pub live is_tapped = @tapped is not none

// Whether the player has tabbed to a button off the map since they last tried a ring.
pub var has_tabbed = false

pub fn look_away() { @hovered = none }

pub fn tab_away() {
  @has_tabbed = true
  look_away()
}

pub fn stop_trying() {
  @hovered = none
  @tapped = none
}

// A ring may come up under a pointer that's at rest, so this takes over from nothing.
pub fn hover(choice: Choice) { @hovered = choice }

pub fn move_mouse() {
  if @hovered is some(choice) { point_at(copy choice) }
}

// A key, or a mouse that moves, takes over from a finger, and takes Enter back from a button.
pub fn point_at(choice: Choice) {
  @hovered = choice
  @tapped = none
  @has_tabbed = false
}

pub fn tap(choice: Choice) {
  if @tapped == choice { return pin(choice) }
  @hovered = none
  @tapped = choice
  @has_tabbed = false
}

// Picking her square again lifts her off it, which frees the squares that had rings.
pub fn pick(square: Square) {
  @picked = if @picked == square { none } else { square }
  @news = none
  stop_trying()
}

// The open puzzle's notes when this tab last opened, saved or heard about them.
var known_notes = Notes {}

task open_puzzle {
  restart on address.edition

  @chosen_way = if @work.is_finished(:forward) { :backward } else { :forward }
  start_from_notes()
}

// Work on some other puzzle is no reason to lose the player's place in this one.
fn hear_other_tab() {
  if @notes != @known_notes { start_from_notes() }
}

fn start_from_notes() {
  @known_notes = @notes
  go_to_end()
}

// Once a day's puzzle has work on it, a reload or Back has to find it tomorrow too.
task keep_address {
  run while not address.has_seed and @notes != Notes {}

  address.add_seed()
}

// Returns false if this tab was behind another. It then shows that tab's work, and saves nothing.
fn save(changed: Attempt) -> Bool {
  (edition, seen) = (address.edition, copy @notes)
  is_saved = @saved.change(it => it.write(edition, changed.notes(), seen))
  if is_saved { @known_notes = changed.notes() }
  is_saved
}

// Going to a beat on the far side of the clearing changes ends.
pub fn go_to(number: Size) {
  replay.stop()
  if number != @home {
    @chosen_way = if number < @home { :backward } else { :forward }
  }

  @rewound_to = if number == @end { none } else { number }
  @is_placing_again = false
  @picked = none
  @news = none
  stop_trying()
}

pub fn place_again() {
  if not @is_unsolved_fog { return }
  go_to(@home)
  @is_placing_again = true
}

pub fn go_to_end() { go_to(@end) }

pub fn work_toward(way: Way) {
  if @work.place is none or not @is_unsolved_fog { return }
  @chosen_way = way
  go_to_end()
}

// Back and Forward go in toward the clearing and out again, whichever end that's at.
pub fn go_back() {
  if @at != @home { go_to(@at - @outward) } else if @can_go_back { place_again() }
}

pub fn go_forward() {
  if @can_go_forward {
    go_to(if @is_placing { @home } else { @at + @outward })
  }
}

// A ring that goes against a remark earns a grumble, and is crossed out so that it can't earn two.
pub fn pin(choice: Choice) {
  if not @choices.has(choice) or choice.is_crossed(@work) { return }

  var changed = copy @work
  said = choice.objection(changed) else return propose(Change { deed: :pin, choice })
  changed.count_grumble()
  _ = Change { deed: :cross_out, choice }.apply(edit changed, is_agreed: false)
  if save(changed) { @news = :refused(choice, said) }
}

pub fn toggle_cross(choice: Choice) {
  propose(Change { deed: if choice.is_crossed(@work) { :rub_out } else { :cross_out }, choice })
}

// Crosses out the pin that the geese are at.
pub fn back_out() {
  if not @can_back_out { return }
  if @step > 0 {
    index = @step - 1
    propose(Change { deed: :cross_out, choice: :move(@way, index, @work.pinned(@way)[index]) })
  } else if @work.place is some(place) {
    propose(Change { deed: :cross_out, choice: :place(place) })
  }
}

// Makes the change, but asks first if it would let go of many pins.
action propose(change: Change) {
  skip if running

  seen = scene_of(change)
  if not change.should_ask(seen.work) { return carry_out(change, seen.work, is_agreed: false) }

  is_agreed = await dialog.confirm(
    "Let go of {change.cost(seen.work)} pins?",
    detail: change.warning(@puzzle),
    accept: "Let them go",
    decline: "Keep my pins",
    is_destructive: true,
  )

  if is_agreed and scene_of(change) == seen { carry_out(change, seen.work, is_agreed) }
}

// A yes counts only for the scene that it was asked about. That has more than the work, since
// another tab's change takes the geese to the last pin, and so shows even if it's been undone.
data Scene { work: Attempt, at: Size, is_placing: Bool, way: Way? }

fn scene_of(change: Change) -> Scene {
  // A place belongs to both ends, so it doesn't matter which the player is at.
  Scene {
    work: @work,
    at: @at,
    is_placing: @is_placing,
    way: if change.choice is :place(_) { none } else { @way },
  }
}

fn carry_out(change: Change, work: Attempt, is_agreed: Bool) {
  proved require is_agreed or not change.should_ask(work)

  choice = change.choice
  shows_its_ring = @choices.has(choice)
  var changed = copy work
  if not (change.apply(edit changed, is_agreed) and save(changed)) { return }
  match (change.deed, choice) {
    (:pin, :place(_)) => go_to(@home)
    (:pin, _) if @is_solved => {
      go_to_end()
      @news = :landed
    }
    (:pin, :move(way, index, _)) => go_to(@puzzle.reached(way, index + 1))
    (:cross_out, _) if choice.is_pinned(work) => {
      if not shows_its_ring { go_to_end() }
      @news = :backed_out(choice, choice.is_every_ring_crossed(changed))
    }
    else => @news = none
  }
}

// A hint takes the geese to the end that it's about.
pub fn take_hint() {
  var changed = copy @work
  if place_hint.next_for(changed) is some(given) {
    given.apply(edit changed)
    if not save(changed) { return }
    go_to_end()
    @news = :hinted_place(given)
  } else if hint.next_for(changed, @way) is some(given) {
    given.apply(edit changed)
    if not save(changed) { return }
    @chosen_way = given.way
    go_to_end()
    @news = if @is_solved { :landed } else { :hinted_move(given) }
  }
}

pub fn start_over() {
  if not save(attempt.resume(@puzzle, Notes {})) { return }
  @chosen_way = :forward
  go_to_end()
}

// Flies the whole flight again, slowly enough to read what the turtle says.
pub action replay() {
  restart if running

  @news = none
  for count in 0..=@end {
    @rewound_to = count
    await sleep(2s)
  }

  @rewound_to = none
}
