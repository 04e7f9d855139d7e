// The turtle's remarks, in his own words.
import ./land { Ground }
import ./remark { Beat, Remark }
import ./stick { Stick, Way }

pub table ground_name(ground: Ground) -> Str {
  :grass => "grass"
  :pond  => "a pond"
  :roof  => "a roof"
  :trees => "trees"
}

// The part of a remark that the player can rely on.
pub fn fact(said: Remark) -> Text {
  match said {
    :turtle_over(ground) => "I’m over {ground_name(ground)}."
    :goose_over(goose, ground) => "{goose.title} is over {ground_name(ground)}."
    :either_over(ground) => "A goose is over {ground_name(ground)}."
    :no_turn => "We didn’t turn."
    :flew(direction) => "We flew {direction.name}."
    :some_turn => "We turned."
    :turned(spin) => "We turned {spin.name}."
    :swung(goose) => "{goose.title} swung round {goose.partner().title}."
  }
}

// A move as it was flown, in words that can begin a sentence.
pub fn deed(beat: Beat, way: Way) -> Text {
  match beat.move {
    :glide(direction) => "Both geese fly {direction.name}"
    :swing(goose, spin) =>
      "{goose.title} swings {spin.name} {to_or_from(way)} {beat.stick.goose(goose).name()}"
  }
}

// How a goose's move leads up to the square of her ring.
pub table to_or_from(way: Way) -> Str {
  :forward  => "to"
  :backward => "from"
}

pub fn place(stick: Stick) -> Text {
  "Saffron at {stick.saffron.name()}, Indigo at {stick.indigo.name()}"
}

// What he adds after each beat's remarks, or what stands for his silence. It goes by the remarks
// alone, so it's never a clue. Once he has used up the asides for a remark, he adds nothing.
pub fn asides(commentary: [List<Remark>]) -> List<Text?> {
  claim result.size == commentary.size
  claim every later in 0..result.size {
    every earlier in 0..later { result[later] is none or result[later] != result[earlier] }
  }

  var said = List<Text?>()
  for index, remarks in commentary {
    said.push(choices(remarks, index).first_where(aside => not said.has(aside)))
  }

  said
}

// The one that he'd rather use comes first, and varies with the beat's index.
fn choices(remarks: [Remark], index: Size) -> List<Text> {
  last = remarks.last() else return [silences[index % silences.size]]
  List.filled_by(3, turn => asides_after(last)[(index + turn) % 3])
}

// All that he said about a beat, as one speech.
pub fn chatter(remarks: [Remark], aside: Text?) -> Text {
  if remarks.is_empty() { return "…" }
  facts = remarks.map(fact).join(" ")
  if aside is some(added) { "{facts} {added}" } else { facts }
}

// There's one for each beat of the longest flight.
const silences: [Str; 16] = [
  "Not a word. He swallowed a fly.",
  "He has his eyes shut.",
  "He’s getting his breath back.",
  "Whatever he said, the wind took it.",
  "He’s busy with a yawn.",
  "He’s thinking about lettuce.",
  "He has the hiccups.",
  "He’s humming to himself.",
  "He has dozed off.",
  "He’s waiting for a sneeze.",
  "He has gone into his shell.",
  "He’s counting his toes.",
  "He’s sulking.",
  "A goose honked over him.",
  "He’s composing his memoirs.",
  "For once, he has nothing to say.",
]

// None pleads ignorance, since the beat's other remarks may tell what he'd claim not to know.
table asides_after(said: Remark) -> [Str; 3] {
  :turtle_over(:pond)     => ["Who’s that handsome fellow?", "I could drop in.", "Mine was nicer."]
  :turtle_over(:roof)     => ["They can’t even carry it about.", "Good morning, chimney!", "Someone’s baking."]
  :turtle_over(:trees)    => ["That tickles.", "So that’s what the tops are like.", "Big broccoli."]
  :turtle_over(:grass)    => ["Lunch, and I can’t reach it.", "That’s a week’s walk.", "It looks soft, at least."]
  :goose_over(_, :pond)   => ["No stopping for a swim!", "Admiring herself.", "Show-off."]
  :goose_over(_, :roof)   => ["Mind the washing!", "Do wave to the cat.", "I hope she behaves."]
  :goose_over(_, :trees)  => ["The crows are staring.", "We have a stick already.", "Feet up, dear."]
  :goose_over(_, :grass)  => ["No grazing!", "Eyes front, please.", "I’ve seen greener."]
  :either_over(_)         => ["Nice for some.", "Geese get all the fun.", "What a view."]
  :no_turn or :flew(_)    => ["Very dignified.", "I was born for this.", "More of that, please."]
  :some_turn              => ["Hold on, everybody!", "My stomach didn’t.", "Nobody warned me."]
  :turned(_) or :swung(_) => ["Wheee!", "I feel a little green.", "Is that allowed?"]
}

pub fn tally(grumbles: Int, hints: Int) -> Text {
  "{grumbles.with_noun("grumble", "grumbles")}, {hints.with_noun("hint", "hints")}"
}
