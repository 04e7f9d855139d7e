// The hints that come first in a Fog, until the geese are in the right place.
import ./attempt { Attempt }
import ./clues { Clues }
import ./outward
import ./remark { Beat }
import ./stick { Stick, all_moves }

pub type PlaceHint =
  // The place that's pinned is wrong.
  | wrong_place(Stick)
  // These are all that fit the clearing's ground.
  | fitting(List<Stick>)
  // The right place has been crossed out.
  | too_hasty(Stick)
  // This place fits, but nothing after it fits the beat with this number.
  | dead_end(Stick, stuck_number: Int)
  | only_place(Stick)

// Returns none once the right place is pinned.
pub fn next_for(work: Attempt) -> PlaceHint? {
  claim never panics
  claim (result is none) == (work.place == work.puzzle.place())
  claim if result is some(hint) { is_sound(hint, work) }

  (puzzle, right) = (work.puzzle, work.puzzle.place())
  if work.place == right { return none }
  if work.place is some(wrong) { return :wrong_place(wrong) }
  if not work.shows_places { return :fitting(puzzle.places()) }
  if work.is_place_crossed(right) { return :too_hasty(right) }

  rival = puzzle.places().first_where(place => place != right and not work.is_place_crossed(place))
    else return :only_place(right)
  :dead_end(rival, puzzle.clearing + steps_that_fit(puzzle.clues_from(rival, :forward)) + 1)
}

fn steps_that_fit(from: Clues) -> Int {
  proved require outward.runs_out_within_two(from)
  claim 0 <= result <= 1 and lasts(from, result) and not lasts(from, result + 1)

  for move in all_moves {
    if from.try_move(0, from.start, move) is some(beat) {
      spec one: List<Beat> = [beat]
      prove from.allow(one)
      return 1
    }
  }

  prove from.allow(List<Beat>())
  prove every beats: List<Beat> {
    if beats.size == 1 and from.allow(beats) {
      from.try_move(0, from.start, beats[0].move) is not none
    }
  }

  0
}

// It never recommends a wrong place or warns against the right one, and its reason is true.
spec fn is_sound(hint: PlaceHint, work: Attempt) -> Bool {
  (puzzle, right) = (work.puzzle, work.puzzle.place())
  puzzle.is_fog() and (hint is :wrong_place(_) or work.place is none) and match hint {
    :wrong_place(place) => work.place == place and place != right
    :fitting(places) => every place: Stick {
      places.has(place) == outward.fits(puzzle.clues, puzzle.clearing, place)
    }
    :too_hasty(place) => place == right and work.crossed_places.has(place)
    :dead_end(place, stuck_number) => place != right
      and outward.fits(puzzle.clues, puzzle.clearing, place)
      and lasts(puzzle.clues_from(place, :forward), stuck_number - puzzle.clearing - 1)
      and not lasts(puzzle.clues_from(place, :forward), stuck_number - puzzle.clearing)
    :only_place(place) => place == right and every other: Stick {
      if outward.fits(puzzle.clues, puzzle.clearing, other) {
        work.crossed_places.has(other) == (other != right)
      }
    }
  }
}

// Whether this many steps from the start can fit.
spec fn lasts(from: Clues, count: Int) -> Bool {
  any beats: List<Beat> { beats.size == count and from.allow(beats) }
}

// The place that the hint singles out as wrong, if it does.
pub fn PlaceHint.warns_against(self) -> Stick? {
  if self is :wrong_place(place) | :dead_end(place, _) { place } else { none }
}

// Does what the hint says.
pub fn PlaceHint.apply(self, edit work: Attempt) {
  proved require is_sound(self, work)
  claim work.puzzle == old work.puzzle and work.grumbles == old work.grumbles
  claim work.crosses == old work.crosses
  claim work.shows_places == (self is :fitting(_) or old work.shows_places)
  claim if self is :only_place(_) { work.place == work.puzzle.place() } else { work.place is none }

  // It crosses out or puts back the place that it names, and leaves every other alone.
  claim every place: Stick {
    work.crossed_places.has(place)
      == (place == @warns_against()
        or (self != :too_hasty(place) and (old work.crossed_places).has(place)))
  }

  proof if self is :wrong_place(place) { attempt.leaving_a_wrong_place_never_asks(work, place) }
  work.count_hint()
  match self {
    :wrong_place(place) | :dead_end(place, _) => work.set_place_crossed(place, true)
    :fitting(_) => work.shows_places = true
    :too_hasty(place) => work.set_place_crossed(place, false)
    :only_place(place) => _ = work.pin_place(place)
  }
}
