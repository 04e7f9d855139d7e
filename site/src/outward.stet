// A puzzle is worked outward from its clearing, and each way is a walk of its own from a known
// start. A clearing is the number of its beat. Where the take-off is given, that's the clearing, 0,
// and there's nothing behind it.
import ./clues { Clues, stick_before }
import ./deduction
import ./remark { Beat, Remark }
import ./stick { Stick, Way, all_moves }

// The clues for someone who has the geese here at the clearing, with a list for each step.
pub fn clues_from(given: Clues, clearing: Size, place: Stick, way: Way) -> Clues {
  require clearing <= given.length()

  commentary: List<List<Remark>> = match way {
    :forward => given.commentary[clearing..]
    :backward => remarks_back(given.commentary, clearing)
  }

  Clues { land: given.land, start: place, commentary, way }
}

// A step back over a beat has to fit how that was flown, and where the one before it ended.
fn remarks_back(commentary: [List<Remark>], clearing: Size) -> List<List<Remark>> {
  require clearing <= commentary.size
  claim result.size == clearing
  claim every step in 0..clearing {
    are_for_a_step_back(result[step], commentary, clearing - 1 - step)
  }

  var back = List<List<Remark>>()
  for step in 0..clearing {
    invariant back.size == step
    invariant every done in 0..step {
      are_for_a_step_back(back[done], commentary, clearing - 1 - done)
    }

    index = clearing - 1 - step
    var remarks = commentary[index].filter(said => not said.is_about_ground())
    if index > 0 {
      remarks.append(commentary[index - 1].filter(said => said.is_about_ground()))
    }

    back.push(remarks)
  }

  back
}

spec fn are_for_a_step_back(remarks: [Remark], commentary: [List<Remark>], index: Int) -> Bool {
  every said: Remark {
    remarks.has(said)
      == if said.is_about_ground() {
        index > 0 and commentary[index - 1].has(said)
      } else {
        commentary[index].has(said)
      }
  }
}

// A flight's steps from its clearing.
pub fn steps(take_off: Stick, flight: [Beat], clearing: Size, way: Way) -> List<Beat> {
  require clearing <= flight.size
  claim result.size == if way == :forward { flight.size - clearing } else { clearing }
  claim every i in 0..result.size {
    result[i] == match way {
      :forward => flight[clearing + i]
      :backward => Beat {
        move: flight[clearing - 1 - i].move,
        stick: stick_before(take_off, flight, clearing - 1 - i),
      }
    }
  }

  if way == :forward { return flight[clearing..] }
  List.filled_by(clearing, step => {
    index = clearing - 1 - step
    Beat { move: flight[index].move, stick: stick_before(take_off, flight, index) }
  })
}

// Whether the geese could be here at the clearing, going by what's given about that beat alone.
pub fn fits(given: Clues, clearing: Size, place: Stick) -> Bool {
  require clearing <= given.length()

  if clearing == 0 { return place == given.start }
  given.commentary[clearing - 1].all(said => said.allows(place, given.land))
}

// They're in the map's order, which says nothing of which is right.
pub fn places(given: Clues, clearing: Size) -> List<Stick> {
  require clearing <= given.length()
  claim every place: Stick { result.has(place) == fits(given, clearing, place) }

  if clearing == 0 { return [given.start] }
  stick.all_sticks().filter(place => fits(given, clearing, place))
}

// Whether the turtle names the ground under all three at this beat, and two to four places fit it.
pub fn is_clearing(given: Clues, number: Size) -> Bool {
  if not 4 <= number <= min(7, given.length()) { return false }
  remarks = given.commentary[number - 1]
  remarks.any(said => said is :turtle_over(_))
    and remarks.any(said => said is :goose_over(:saffron, _))
    and remarks.any(said => said is :goose_over(:indigo, _))
    and 2 <= places(given, number).size <= 4
}

// Whether no first step from the start leaves a second that fits.
pub fn runs_out_within_two(from: Clues) -> Bool {
  from.length() >= 2 and all_moves.all(move => not deduction.survives(from, 0, from.start, move, 1))
}

// Whether, going this way, every wrong place and every wrong step can be ruled out.
pub fn is_deducible(
  given: Clues,
  flight: [Beat],
  clearing: Size,
  way: Way,
  lookahead: Size,
) -> Bool {
  require clearing <= flight.size and flight.size == given.length()

  right = stick_before(given.start, flight, clearing)
  deduction.is_deducible(
    clues_from(given, clearing, right, way),
    steps(given.start, flight, clearing, way),
    lookahead,
  )
    and places(given, clearing)
      .all(place => place == right or runs_out_within_two(clues_from(given, clearing, place, way)))
}

pub fn most_false_leads(
  given: Clues,
  flight: [Beat],
  clearing: Size,
  way: Way,
  lookahead: Size,
) -> Int {
  require clearing <= flight.size and flight.size == given.length()
  require lookahead <= deduction.longest_lookahead

  deduction.most_false_leads(
    clues_from(given, clearing, stick_before(given.start, flight, clearing), way),
    steps(given.start, flight, clearing, way),
    lookahead,
  )
}

pub proof fn with_a_take_off_it_is_one_walk(given: Clues, flight: List<Beat>, lookahead: Size) {
  require given.way == :forward and flight.size == given.length()
  require lookahead <= deduction.longest_lookahead
  claim is_deducible(given, flight, 0, :forward, lookahead)
    == deduction.is_deducible(given, flight, lookahead)
  claim most_false_leads(given, flight, 0, :forward, lookahead)
    == deduction.most_false_leads(given, flight, lookahead)
  claim is_deducible(given, flight, 0, :backward, lookahead)
  claim most_false_leads(given, flight, 0, :backward, lookahead) == 0
}

// Whatever flight fits the clues also fits them when it's worked outward from its own place.
pub proof fn a_flight_fits_both_ways(given: Clues, flight: List<Beat>, clearing: Size, way: Way) {
  require given.way == :forward and given.are_solved_by(flight) and clearing <= flight.size

  spec place = stick_before(given.start, flight, clearing)
  claim fits(given, clearing, place)
  claim clues_from(given, clearing, place, way)
    .are_solved_by(steps(given.start, flight, clearing, way))
}

// Steps back that fit, flown the other way, are a flight that fits the remarks on their own beats.
pub proof fn steps_back_make_a_flight(
  given: Clues,
  clearing: Size,
  place: Stick,
  back: List<Beat>,
) {
  require given.way == :forward and 0 < clearing <= given.length() and fits(given, clearing, place)
  require clues_from(given, clearing, place, :backward).allow(back)

  spec first = clearing - back.size
  spec start = stick_before(place, back, back.size)
  spec flown = steps(place, back, back.size, :backward)
  claim stick_before(start, flown, flown.size) == place
  claim given.allow_from(first, start, flown)
  claim first == 0 or fits(given, first, start)

  prove every count in 0..=back.size {
    count == clearing or fits(given, clearing - count, stick_before(place, back, count))
  }

  prove every i in 0..flown.size {
    stick_before(start, flown, i) == back[back.size - 1 - i].stick
  }

  prove clues.is_flight(start, flown, :forward)
  prove every i in 0..flown.size { fits(given, first + i + 1, flown[i].stick) }
  prove every i in 0..flown.size {
    every said in given.commentary[first + i] {
      said.is_about_ground() or said.is_true_of(back[back.size - 1 - i], given.land)
    }
  }
}

pub proof fn one_step_is_all_that_fits(from: Clues, beats: List<Beat>) {
  require runs_out_within_two(from) and from.allow(beats)
  claim beats.size <= 1

  if beats.size > 1 {
    prove deduction.leads_on(from, 0, from.start, beats[0].move, 1, beats[..2])
  }
}

pub proof fn the_steps_settle_a_flight(
  a_start: Stick,
  a: List<Beat>,
  b_start: Stick,
  b: List<Beat>,
  clearing: Size,
) {
  require a.size == b.size and clearing <= a.size
  require stick_before(a_start, a, clearing) == stick_before(b_start, b, clearing)
  require steps(a_start, a, clearing, :forward) == steps(b_start, b, clearing, :forward)
  require steps(a_start, a, clearing, :backward) == steps(b_start, b, clearing, :backward)
  claim a_start == b_start and a == b
}
