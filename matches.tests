fn joined(found: [(Int, Int)]) -> List<(Int, Int)> {
  var matches = Matches.new()
  for (start, end) in found { matches.add(Stretch { start, end }) }
  matches.stretches.map(stretch => (Int(stretch.start), Int(stretch.end)))
}

test "a match that's found late can reach back over several others" {
  expect joined([(0, 1), (3, 4), (5, 6), (2, 8)]) == [(0, 1), (2, 8)]
  expect joined([(0, 1), (3, 9), (1, 4)]) == [(0, 9)]
  expect joined([(0, 1), (2, 3)]) == [(0, 1), (2, 3)]
}
