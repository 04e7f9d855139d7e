// A puzzle is worked outward from its clearing, and each way is a walk of its own from a known
// start. A clearing is the number of its beat. Where the take-off is given, that's the clearing, 0,
// and there's nothing behind it.
import ./clues { Clues, stick_before }
import ./deduction
import ./remark { Beat, Remark }
import ./stick { Stick, Way, all_moves }

// The clues for someone who has the geese here at the clearing, with a list for each step.
pub fn clues_from(given: Clues, clearing: Size, place: Stick, way: Way) -> Clues {
  require clearing <= given.length()

  commentary: List<List<Remark>> = match way {
    :forward => given.commentary[clearing..]
    :backward => List.filled_by(clearing, step => remarks_back(given, clearing - 1 - step))
  }

  Clues { land: given.land, start: place, commentary, way }
}

// A step back over the beat at `index` has to fit how that was flown, and where the one before
// ended.
fn remarks_back(given: Clues, index: Size) -> List<Remark> {
  flying = given.commentary[index].filter(said => not said.is_about_ground())
  if index == 0 { return flying }
  flying + given.commentary[index - 1].filter(said => said.is_about_ground())
}

// A flight's steps from its clearing.
pub fn steps(take_off: Stick, flight: [Beat], clearing: Size, way: Way) -> List<Beat> {
  require clearing <= flight.size

  if way == :forward { return flight[clearing..] }
  List.filled_by(clearing, step => {
    index = clearing - 1 - step
    Beat { move: flight[index].move, stick: stick_before(take_off, flight, index) }
  })
}

// Whether the geese could be here at the clearing, going by what's given about that beat alone.
pub fn fits(given: Clues, clearing: Size, place: Stick) -> Bool {
  if clearing == 0 { return place == given.start }
  given.commentary[clearing - 1].all(said => said.allows(place, given.land))
}

// They're in the map's order, which says nothing of which is right.
pub fn places(given: Clues, clearing: Size) -> List<Stick> {
  require clearing <= given.length()
  claim every place: Stick { result.has(place) == fits(given, clearing, place) }

  if clearing == 0 { return [given.start] }
  stick.all_sticks.filter(place => fits(given, clearing, place))
}

// Whether the turtle names the ground under all three at this beat, and two to four places fit it.
pub fn is_clearing(given: Clues, number: Size) -> Bool {
  if not 4 <= number <= min(7, given.length()) { return false }
  remarks = given.commentary[number - 1]
  remarks.any(said => said is :turtle_over(_))
    and remarks.any(said => said is :goose_over(:saffron, _))
    and remarks.any(said => said is :goose_over(:indigo, _))
    and 2 <= places(given, number).size <= 4
}

// Whether no first step from the start leaves a second that fits.
pub fn runs_out_within_two(from: Clues) -> Bool {
  from.length() >= 2 and all_moves.all(move => not deduction.survives(from, 0, from.start, move, 1))
}

// Whether, going this way, every wrong place and every wrong step can be ruled out.
pub fn is_deducible(
  given: Clues,
  flight: [Beat],
  clearing: Size,
  way: Way,
  lookahead: Size,
) -> Bool {
  require clearing <= flight.size and flight.size == given.length()

  right = stick_before(given.start, flight, clearing)
  deduction.is_deducible(
    clues_from(given, clearing, right, way),
    steps(given.start, flight, clearing, way),
    lookahead,
  )
    and places(given, clearing)
      .all(place => place == right or runs_out_within_two(clues_from(given, clearing, place, way)))
}

pub fn most_false_leads(
  given: Clues,
  flight: [Beat],
  clearing: Size,
  way: Way,
  lookahead: Size,
) -> Int {
  require clearing <= flight.size and flight.size == given.length()
  require lookahead <= deduction.longest_lookahead

  deduction.most_false_leads(
    clues_from(given, clearing, stick_before(given.start, flight, clearing), way),
    steps(given.start, flight, clearing, way),
    lookahead,
  )
}
