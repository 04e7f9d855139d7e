// What the turtle says to the player, as opposed to what he said in the air.
import ./attempt { Attempt }
import ./choice { Choice }
import ./hint { Hint }
import ./land { Land }
import ./place_hint { PlaceHint }
import ./remark { Beat, Remark }
import ./setter { Puzzle }
import ./stick { Square, Stick, Way }
import ./words { deed, fact, ground_name }

pub type Mood = chatty | cross | pleased

pub data Speech { mood: Mood = :chatty, text: Text }

// What he says when there's no news, and the step at this index is the next to be pinned.
pub fn prompt(work: Attempt, way: Way, index: Size) -> Speech {
  if work.is_solved() {
    return Speech { mood: :pleased, text: verdict(work.grumbles, work.hints) }
  }

  if index == work.puzzle.steps(way).size { return Speech { mood: :pleased, text: at_an_end(way) } }

  text = if work.is_every_move_crossed(way, index) {
    way_out(work.puzzle, index)
  } else if work.puzzle.is_fog() {
    "That fits so far. {question(way, work.puzzle.beat_flown(way, index))}"
  } else if index == 0 {
    opening(work.puzzle.lookahead)
  } else if work.puzzle.lookahead == 0 {
    "Yes, I remember that. Now, where did we go on beat {index + 1}?"
  } else {
    "That fits what I’ve said so far. Where did we go on beat {index + 1}?"
  }

  Speech { text }
}

// What he suggests once every move for the step at this index is crossed out.
fn way_out(puzzle: Puzzle, index: Size) -> Text {
  if index > 0 and puzzle.lookahead > 0 {
    "You’ve crossed out every move from here. Perhaps you should go back a beat."
  } else if puzzle.is_fog() {
    "You’ve crossed out every move from here. Perhaps you should try another place."
  } else {
    "You’ve crossed out every move, and we certainly went somewhere. Rub one out."
  }
}

// What he says once a pin has been crossed out. He never lets on whether it was right.
pub fn backed_out(pin: Choice, was_last_ring: Bool, puzzle: Puzzle) -> Speech {
  var text = "If you say so. I’ve crossed out “{pin.in_words()}”"
  match pin {
    :move(way, index, _) => {
      text.add(" for {step_name(way, puzzle.reached(way, index + 1))}.")
      if was_last_ring { text.add(" {way_out(puzzle, index)}") }
    }
    :place(_) if was_last_ring => text.add(
      ". You’ve crossed out every ring for Indigo from there. Try another square for Saffron."
    )
    :place(_) => text.add(". Where else could we have been on beat {puzzle.clearing}?")
  }

  Speech { text }
}

table at_an_end(way: Way) -> Text {
  :forward  => "That’s where we landed! Now change ends, and work backward to the take-off."
  :backward => "So that’s where we took off! Now change ends, and work forward to the landing."
}

// The number is that of the beat whose move is to be found.
fn question(way: Way, number: Int) -> Text {
  if way == :forward { return "Working forward, where did we go on beat {number}?" }
  if number == 1 {
    return "Working backward, where did we take off? Go by how we flew on beat 1."
  }

  "Working backward, where were we on beat {number - 1}? Go by its ground, and how we flew on beat {number}."
}

// What he says while the geese are being placed at a Fog's clearing.
pub fn placing(work: Attempt, picked: Square?) -> Speech {
  text = if picked is some(square) {
    "That puts Saffron over {spot(square, work.puzzle.clues.land)}. Now pick a ring for Indigo, or another square for Saffron."
  } else if work.place is none {
    "Nobody saw the take-off, but the fog cleared on beat {work.puzzle.clearing}. Pick a square for Saffron that fits what I said then."
  } else {
    "Where else could we have been on beat {work.puzzle.clearing}? Pick a square for Saffron. Another place lets go of every pin."
  }

  Speech { text }
}

fn opening(lookahead: Size) -> Text {
  if lookahead == 0 {
    return "Where did my geese take me? Every word that I said was true, so pick the ring that fits beat 1."
  }

  "More than one ring may fit a beat on this flight. You’ll have to read up to {lookahead.with_noun("beat", "beats")} ahead."
}

table verdict(grumbles: Int, hints: Int) -> Text {
  0 | 0 => "That’s just how it went, and I never had to correct you. At last, somebody who listens!"
  _ | 0 => "That’s just how it went, and with no hints. I’ll forget the grumbling if you will."
  _ | _ => "That’s just how it went! We make a fine team. I do the talking."
}

// In a Fog he gives the number of the remark's beat, since a step back has to fit two.
pub fn objection(refused: Choice, said: Remark, puzzle: Puzzle) -> Speech {
  land = puzzle.clues.land
  (number, reason) = match refused {
    :move(way, index, beat) => (puzzle.beat_of(said, way, index), contradiction(beat, said, land))
    :place(place) => (puzzle.clearing, wrong_ground(place, said, land))
  }

  when = if puzzle.is_fog() { "On beat {number} " } else { "" }
  Speech { mood: :cross, text: "No, no! {when}I said “{fact(said)}” {reason}." }
}

// How this beat differs from what he said.
fn contradiction(beat: Beat, said: Remark, land: Land) -> Text {
  if said.is_about_ground() { return wrong_ground(beat.stick, said, land) }
  match beat.move {
    :glide(direction) => "You have us flying straight {direction.name}"
    :swing(goose, spin) => "You have {goose.title} swinging {spin.name}"
  }
}

fn wrong_ground(stick: Stick, said: Remark, land: Land) -> Text {
  match said {
    :turtle_over(_) => "That would put me over {spot(stick.turtle(), land)}"
    :goose_over(goose, _) => "That would have her over {spot(stick.goose(goose), land)}"
    else => "They’d be over {spot(stick.saffron, land)} and {spot(stick.indigo, land)}"
  }
}

fn spot(square: Square, land: Land) -> Text { "{ground_name(land.at(square))} at {square.name()}" }

pub fn advice_on_move(given: Hint, puzzle: Puzzle) -> Speech {
  (way, is_forward) = (given.way, given.way == :forward)
  number = puzzle.reached(way, given.index + 1)
  step = step_name(way, number)
  text = match given.advice {
    :wrong_turn(beat) => {
      pin = if is_forward { "Beat {number}" } else { "The step back to beat {number}" }
      "{pin} is where you went astray, so I’ve crossed out “{deed(beat, way)}”."
    }
    :too_hasty(beat) => "You were too quick to cross out “{deed(beat, way)}”, so I’ve put it back."
    :against(said, beats) => "On beat {puzzle.beat_of(said, way, given.index)} I said “{fact(said)}” So I’ve crossed out {beats.size.with_noun("move", "moves")}."
    :dead_end(beat, stuck_index) => {
      last = beat_name(puzzle.reached(way, stuck_index + 1))
      "“{deed(beat, way)}” fits {step}, but it leaves no way {if is_forward { "to fit" } else { "back to" }} {last}."
    }
    :only_move(beat) => "“{deed(beat, way)}” was the only move left for {step}, so I’ve pinned it."
  }

  Speech { text }
}

// The step that pins the beat with this number.
fn step_name(way: Way, number: Int) -> Text {
  if way == :forward { "beat {number}" } else { "the step back to {beat_name(number)}" }
}

fn beat_name(number: Int) -> Text {
  if number == 0 { "the take-off" } else { "beat {number}" }
}

pub fn advice_on_place(given: PlaceHint) -> Speech {
  text = match given {
    :wrong_place(place) =>
      "We were never there, so I’ve crossed out “{words.place(place)}”, and taken back your pins."
    :fitting(places) => {
      pairs = places.map(place => "{place.saffron.name()} and {place.indigo.name()}")
      "I’ve drawn the {places.size} places that fit. Saffron and Indigo could be at {pairs.join(", or ")}."
    }
    :too_hasty(place) =>
      "You were too quick to cross out “{words.place(place)}”, so I’ve put it back."
    :dead_end(place, stuck_number) =>
      "“{words.place(place)}” fits the clearing, but it leaves no way to fit beat {stuck_number}."
    :only_place(place) => "“{words.place(place)}” was the only place left, so I’ve pinned it."
  }

  Speech { text }
}
