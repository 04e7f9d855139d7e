// Sets a puzzle. The turtle starts by saying everything, and his remarks are taken away one by one.
import json { Json }
import random { Rng }
import ./clues { Clues }
import ./deduction
import ./land
import ./outward
import ./remark { Beat, Remark }
import ./route
import ./stick { Stick, Way }

// The lookahead is how many beats further on a wrong move may first show itself. The limit on false
// leads keeps a beat from turning into a long search.
pub table Level | title: Str  | beats: Size | lookahead: Size | false_leads: Int {
  hop           | "Hop"       | 6           | 0               | 0
  errand        | "Errand"    | 9           | 1               | 7
  crossing      | "Crossing"  | 12          | 2               | 8
  migration     | "Migration" | 16          | 3               | 14
  fog           | "Fog"       | 10          | 2               | 8
}

// The help promises these numbers, and the other claims take them from the table.
claim Level.all.map(level => level.lookahead) == [0, 1, 2, 3, 2]
claim Level.fog.false_leads == Level.crossing.false_leads

pub Level is Json

// The clues start at the take-off, which the player is given only if the clearing is 0.
pub type Puzzle {
  pub readonly clues: Clues,
  pub readonly flight: List<Beat>,
  pub readonly lookahead: Size,
  pub readonly clearing: Size,
}
  // The flight is legal, and every remark is true of the beat that it names.
  claim @clues.way == :forward and @clues.are_solved_by(@flight)
  claim @clearing == 0 or (outward.is_clearing(@clues, @clearing) and @lookahead > 0)
  claim outward.is_deducible(@clues, @flight, @clearing, :forward, @lookahead)
  claim outward.is_deducible(@clues, @flight, @clearing, :backward, @lookahead)

// Every other puzzle gives the take-off, which serves as its clearing.
pub fn Puzzle.is_fog(self) -> Bool {
  claim result == outward.is_clearing(@clues, @clearing)

  @clearing > 0
}

// Where the geese really were at the clearing.
pub fn Puzzle.place(self) -> Stick { clues.stick_before(@clues.start, @flight, @clearing) }

pub fn Puzzle.places(self) -> List<Stick> { outward.places(@clues, @clearing) }

pub fn Puzzle.clues_from(self, place: Stick, way: Way) -> Clues {
  outward.clues_from(@clues, @clearing, place, way)
}

pub fn Puzzle.steps(self, way: Way) -> List<Beat> {
  outward.steps(@clues.start, @flight, @clearing, way)
}

// The number of the beat that's this many steps from the clearing, where the take-off's is 0.
pub fn Puzzle.reached(self, way: Way, count: Int) -> Int {
  if way == :forward { @clearing + count } else { @clearing - count }
}

// The number of the beat whose move is pinned by the step at `index`.
pub fn Puzzle.beat_flown(self, way: Way, index: Size) -> Int {
  if way == :forward { @clearing + index + 1 } else { @clearing - index }
}

// The number of the beat on which he made this remark, which the step at `index` has to fit.
pub fn Puzzle.beat_of(self, said: Remark, way: Way, index: Size) -> Int {
  if said.is_about_ground() { @reached(way, index + 1) } else { @beat_flown(way, index) }
}

fn Puzzle.most_false_leads(self, way: Way) -> Int {
  outward.most_false_leads(@clues, @flight, @clearing, way, @lookahead)
}

fn Puzzle.suits(self, level: Level) -> Bool {
  @lookahead == level.lookahead
    and @most_false_leads(:forward) <= level.false_leads
    and @most_false_leads(:backward) <= level.false_leads
}

// Returns none unless these clues make a puzzle that's fair at this level.
pub fn if_fair(given: Clues, flight: List<Beat>, clearing: Size, level: Level) -> Puzzle? {
  proved require given.way == :forward and given.are_solved_by(flight)
  proved require clearing == 0 or level.lookahead > 0
  claim if result is some(puzzle) {
    puzzle.clues == given
      and puzzle.flight == flight
      and puzzle.clearing == clearing
      and puzzle.suits(level)
  }

  if clearing > 0 and not outward.is_clearing(given, clearing) { return none }
  if not Way.all.all(way => outward.is_deducible(given, flight, clearing, way, level.lookahead)) {
    return none
  }

  puzzle = Puzzle { clues: given, flight, lookahead: level.lookahead, clearing }
  if puzzle.suits(level) { puzzle } else { none }
}

// In a Fog, the other flight may take off from anywhere.
pub proof fn a_puzzle_has_just_one_solution(puzzle: Puzzle, take_off: Stick, other: List<Beat>) {
  spec given = Clues { ..puzzle.clues, start: take_off }

  require given.are_solved_by(other) and (puzzle.is_fog() or take_off == puzzle.clues.start)

  claim take_off == puzzle.clues.start and other == puzzle.flight

  spec place = clues.stick_before(take_off, other, puzzle.clearing)
  spec onward = outward.steps(take_off, other, puzzle.clearing, :forward)
  spec back = outward.steps(take_off, other, puzzle.clearing, :backward)

  // The other flight's place fits the clearing, and its steps reach both ends.
  outward.a_flight_fits_both_ways(given, other, puzzle.clearing, :forward)
  outward.a_flight_fits_both_ways(given, other, puzzle.clearing, :backward)
  only_the_right_steps_reach_an_end(puzzle, place, :forward, onward)
  only_the_right_steps_reach_an_end(puzzle, place, :backward, back)
  outward.the_steps_settle_a_flight(
    take_off, other, puzzle.clues.start, puzzle.flight, puzzle.clearing,
  )
}

pub proof fn only_the_right_steps_reach_an_end(
  puzzle: Puzzle,
  place: Stick,
  way: Way,
  beats: List<Beat>,
) {
  require outward.fits(puzzle.clues, puzzle.clearing, place)
  require puzzle.clues_from(place, way).are_solved_by(beats)
  claim place == puzzle.place() and beats == puzzle.steps(way)

  if place != puzzle.place() {
    a_wrong_place_runs_out_within_two_steps(puzzle, place, way, beats)
  }

  the_right_steps_can_be_deduced(puzzle, way)
  deduction.what_is_deducible_is_the_only_solution(
    puzzle.clues_from(puzzle.place(), way),
    puzzle.steps(way),
    beats,
    puzzle.lookahead,
  )
}

pub proof fn the_right_steps_can_be_deduced(puzzle: Puzzle, way: Way) {
  spec given = puzzle.clues_from(puzzle.place(), way)
  claim outward.fits(puzzle.clues, puzzle.clearing, puzzle.place())
  claim given.are_solved_by(puzzle.steps(way))
  claim deduction.is_deducible(given, puzzle.steps(way), puzzle.lookahead)

  outward.a_flight_fits_both_ways(puzzle.clues, puzzle.flight, puzzle.clearing, way)
}

pub proof fn a_wrong_place_runs_out_within_two_steps(
  puzzle: Puzzle,
  place: Stick,
  way: Way,
  beats: List<Beat>,
) {
  require outward.fits(puzzle.clues, puzzle.clearing, place) and place != puzzle.place()
  require puzzle.clues_from(place, way).allow(beats)
  claim beats.size < 2 and beats.size < puzzle.steps(way).size

  outward.one_step_is_all_that_fits(puzzle.clues_from(place, way), beats)
}

pub proof fn an_onlooker_would_agree_with_every_remark(puzzle: Puzzle, index: Size, said: Remark) {
  require index < puzzle.flight.size and puzzle.clues.commentary[index].has(said)

  spec from = if index == 0 { puzzle.clues.start } else { puzzle.flight[index - 1].stick }
  claim from.after(puzzle.flight[index].move) == puzzle.flight[index].stick
  claim remark.is_seen(said, from, puzzle.flight[index].stick, puzzle.clues.land)

  remark.a_remark_is_true_just_when_an_onlooker_would_agree(
    said,
    from,
    puzzle.flight[index],
    puzzle.clues.land,
  )
}

// Whoever takes a wrong step can fit no more than the lookahead's worth of beats from there on, and
// reaches neither a landing nor a take-off.
pub proof fn a_wrong_move_runs_out_within_the_lookahead(
  puzzle: Puzzle,
  way: Way,
  beats: List<Beat>,
  wrong: Size,
) {
  spec given = puzzle.clues_from(puzzle.place(), way)

  require given.allow(beats)
  require wrong < beats.size and beats[wrong] != puzzle.steps(way)[wrong]

  claim beats.size - wrong <= puzzle.lookahead and beats.size < puzzle.steps(way).size

  the_right_steps_can_be_deduced(puzzle, way)
  deduction.a_wrong_move_runs_out(given, puzzle.steps(way), puzzle.lookahead, beats, wrong)
}

pub fn set(level: Level, seed: Int) -> Puzzle {
  claim result.flight.size == level.beats and result.lookahead == level.lookahead
  claim every way: Way { result.most_false_leads(way) <= level.false_leads }
  claim result.is_fog() == (level == :fog)
  claim terminates
  claim never panics except ["deep recursion"]

  var rng = random.stream(seed, Int(level))
  var puzzle = if level == :fog {
    find_fog(edit rng) else spare_fog
  } else {
    draw_puzzle(level, edit rng)
  }

  for (index, said) in removal_order(puzzle.clues, edit rng) {
    // Told in full there are no false leads, and no removal takes them over the limit.
    invariant puzzle.suits(level) and puzzle.flight.size == level.beats

    puzzle.remove_if_spare(index, said, level)
  }

  puzzle
}

// A map and a flight over it, with everything that the turtle could say.
fn told_in_full(length: Size, edit rng: Rng) -> (Clues, List<Beat>) {
  countryside = land.draw(edit rng)
  take_off = route.pick_take_off(edit rng)
  flight = route.wander(take_off, length, edit rng)
  commentary = flight.map(beat => remark.all_about(beat, countryside))
  (Clues { land: countryside, start: take_off, commentary }, flight)
}

fn draw_puzzle(level: Level, edit rng: Rng) -> Puzzle {
  claim not result.is_fog() and result.flight.size == level.beats and result.suits(level)
  claim never panics except ["deep recursion"]

  (given, flight) = told_in_full(level.beats, edit rng)
  proof outward.with_a_take_off_it_is_one_walk(given, flight, level.lookahead)
  if_fair(given, flight, 0, level) else panic("told in full, each beat gives its move away")
}

type Fog = Puzzle where it.is_fog() and it.flight.size == Level.fog.beats and it.suits(:fog)

// About half of all flights have no beat that will do for a clearing, and then it draws another.
fn find_fog(edit rng: Rng) -> Fog? {
  for _ in 0..200 {
    (given, flight) = told_in_full(Level.fog.beats, edit rng)
    var clearings: List<Size> = [4, 5, 6, 7]
    rng.shuffle(edit clearings)
    for clearing in clearings {
      if if_fair(given, flight, clearing, :fog) is some(fog) { return fog }
    }
  }

  none
}

// Far fewer than one seed is expected to draw 200 such flights in a row, but no proof can rule that
// out. It would get this flight, which is found as the page is built.
const spare_fog: Fog = {
  var rng = random.new(0)
  find_fog(edit rng) else panic("this seed has a Fog")
}

fn Puzzle.remove_if_spare(edit self, index: Size, said: Remark, level: Level) {
  proved require index < @flight.size and @lookahead == level.lookahead
  claim @flight == old @flight and @clearing == old @clearing
  claim identical(self, old self) or @suits(level)

  var fewer = copy @clues
  fewer.commentary[index].retain(other => other != said)
  if if_fair(fewer, @flight, @clearing, level) is some(sparer) { self = sparer }
}

// Each remark with the index of its beat. The dull ones tend to come first, and so are likeliest to
// go.
fn removal_order(given: Clues, edit rng: Rng) -> List<(Size, Remark)> {
  claim every pair in result { pair.0 < given.length() }

  var drawn = List<(Int, Size, Remark)>()
  for index, remarks in given.commentary {
    invariant every it in drawn { it.1 < given.length() }

    for said in remarks { drawn.push((interest(said) + rng.below(100), index, said)) }
  }

  drawn.sorted_by(it => it.0).map(it => (it.1, it.2))
}

table interest(said: Remark) -> Int {
  :flew(_)                             => 0
  :either_over(:grass)                 => 0
  :goose_over(_, :grass)               => 20
  :swung(_)                            => 40
  :turtle_over(:grass)                 => 50
  :either_over(_)                      => 60
  :goose_over(_, _)                    => 70
  :no_turn or :some_turn or :turned(_) => 80
  :turtle_over(_)                      => 110
}
