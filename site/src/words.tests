test "a remark's words say what it means" {
  expect fact(:flew(:west)) == "We flew west."
  expect fact(:turned(:clockwise)) == "We turned clockwise."
  expect fact(:swung(:indigo)) == "Indigo swung round Saffron."
  expect fact(:goose_over(:saffron, :pond)) == "Saffron is over a pond."
}

test "a beat with no remarks is told as a silence" {
  expect aside([], 5) == "He has his eyes shut." and chatter([], 5) == "…"
}
