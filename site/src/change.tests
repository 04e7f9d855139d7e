import ./handmade_fog { pins }
import ./notation { place }
import ./stick { Way }

// The moves at every step that's pinned or next, and the places that fit.
fn every_choice(work: Attempt) -> List<Choice> {
  var choices = work.puzzle.places().map(fitting => Choice.place(fitting))
  for way in Way.all {
    for index in 0..=work.pinned(way).size {
      for beat in work.options(way, index) { choices.push(:move(way, index, beat)) }
    }
  }

  choices
}

// Each pin's squares, with the number of its beat.
fn numbered_pins(work: Attempt) -> List<(Int, Text)> {
  names = pins(work).words().list()
  first = work.puzzle.clearing - work.pinned(:backward).size
  List.filled_by(names.size, i => (first + i, "{names[i]}"))
}

test "a change costs just the pins that go, and asks about more than a wrong turn can have" {
  work = handmade_fog.pinned_from(each(2..=6), each(6..=9))
  for choice in every_choice(work) {
    for deed in Deed.all {
      change = Change { deed, choice }
      var changed = copy work
      _ = change.apply(edit changed, is_agreed: true)
      lost = numbered_pins(work).count(pin => not numbered_pins(changed).has(pin))
      expect change.cost(work) == lost
      expect change.should_ask(work) == (lost > if choice is :place(_) { 3 } else { 2 })
    }
  }
}

test "a warning names what would be pinned or crossed out, and the pins that would go" {
  work = handmade_fog.pinned_from(3, 8)
  step_back = Choice.move(:backward, 0, work.pinned(:backward)[0])
  expect Change { deed: :cross_out, choice: step_back }.warning(work.puzzle)
    == "Crossing out “Both geese fly north” would take back all that you’ve pinned from beat 5 back."
  expect Change { deed: :pin, choice: :place(place("G5-E9")) }.warning(work.puzzle)
    == "“Saffron at G5, Indigo at E9” would replace all that you’ve pinned, at both ends."
}
