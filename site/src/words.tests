import ./setter { Level }

test "a remark's words say what it means" {
  expect fact(:flew(:west)) == "We flew west."
  expect fact(:turned(:clockwise)) == "We turned clockwise."
  expect fact(:swung(:indigo)) == "Indigo swung round Saffron."
  expect fact(:goose_over(:saffron, :pond)) == "Saffron is over a pond."
}

test "a beat with no remarks is told as a silence" {
  expect aside([], 5) == "He has his eyes shut." and chatter([], 5) == "…"
}

// Each beat's aside or silence, in a puzzle that the setter has made.
fn asides_in(level: Level, seed: Int) -> List<Text> {
  commentary = setter.set(level, seed).clues.commentary
  List.filled_by(commentary.size, index => aside(commentary[index], index))
}

test "no aside or silence comes twice in a puzzle" (level: Level, seed: Int) {
  said = asides_in(level, seed)
  expect Set.of(said).size == said.size
}

// A beat's remarks can settle anything between them, as they all do on a Hop, so no plea is safe.
test "he never pleads ignorance" (level: Level, seed: Int) {
  pleas: List<Str> = ["ask", "which", "forg", "alike", "know", "tell", "remember", "sure", "idea"]
  for said in asides_in(level, seed) {
    expect not pleas.any(plea => said.lower_ascii().contains(plea))
  }
}
