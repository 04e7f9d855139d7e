import ./setter { Level }

test "a remark's words say what it means" {
  expect fact(:flew(:west)) == "We flew west."
  expect fact(:turned(:clockwise)) == "We turned clockwise."
  expect fact(:swung(:indigo)) == "Indigo swung round Saffron."
  expect fact(:goose_over(:saffron, :pond)) == "Saffron is over a pond."
}

test "a beat with no remarks is told as a silence" {
  expect asides([[:no_turn], []])[1] == "He has his eyes shut."
  expect chatter([], "He has his eyes shut.") == "…"
}

test "every silent beat has a line, whatever else is said" (said: [Remark?; 16]) {
  commentary = said.map(remark => [remark].filter_map(it => it))
  for index, aside in asides(commentary) { expect said[index] is not none or aside is not none }
}

test "a flight of any level could be silent all the way" (level: Level) {
  expect asides(List.filled(level.beats, List<Remark>())).all(aside => aside is not none)
}

test "he uses each of a remark's asides once, and then says just the remark" {
  turned: List<Remark> = [:turned(:clockwise)]
  expect asides([turned, [], [], turned, turned, turned]).map(aside => aside else "")
    == ["Wheee!", silences[1], silences[2], "I feel a little green.", "Is that allowed?", ""]
  expect chatter(turned, none) == "We turned clockwise."
}

// Each beat's aside or silence, in a puzzle that the setter has made.
fn asides_in(level: Level, seed: Int) -> List<Text> {
  asides(setter.set(level, seed).clues.commentary).filter_map(it => it)
}

test "no aside or silence comes twice in a puzzle" (level: Level, seed: Int) {
  said = asides_in(level, seed)
  expect Set.of(said).size == said.size
}

// A beat's remarks can settle anything between them, as they all do on a Hop, so no plea is safe.
test "he never pleads ignorance" (level: Level, seed: Int) {
  pleas: List<Str> = ["ask", "which", "forg", "alike", "know", "tell", "remember", "sure", "idea"]
  for said in asides_in(level, seed) {
    expect not pleas.any(plea => said.lower_ascii().contains(plea))
  }
}
