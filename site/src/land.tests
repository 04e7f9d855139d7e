fn drawn_from(seed: Int) -> Land {
  var rng = random.new(seed)
  draw(edit rng)
}

test "every map has as many ponds as roofs and trees" (seed: u32) {
  land = drawn_from(seed)
  counts = Ground.all.map(ground => stick.all_squares().count(square => land.at(square) == ground))
  expect counts == [43, 19, 19, 19]
}

test "a seed always draws the same map, and another seed draws another" {
  expect drawn_from(7) == drawn_from(7)
  expect drawn_from(7) != drawn_from(8)
}
