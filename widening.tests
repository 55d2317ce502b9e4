fn hidden(text: Str, matches: [(Int, Int)]) -> List<(Int, Int)> {
  var widened = Widened.new(text)
  for (start, end) in matches { widened.cover(Stretch { start, end }) }
  widened.matches.stretches.map(stretch => (Int(stretch.start), Int(stretch.end)))
}

test "matches that overlap, nest or touch are joined" {
  text = "0123456789"
  expect hidden(text, []) == []
  expect hidden(text, [(0, 2), (3, 10)]) == [(0, 2), (3, 10)]
  expect hidden(text, [(1, 4), (3, 6)]) == [(1, 6)]
  expect hidden(text, [(1, 8), (2, 3), (5, 9)]) == [(1, 9)]
  expect hidden(text, [(1, 4), (1, 2), (1, 5)]) == [(1, 5)]
  expect hidden(text, [(1, 4), (4, 6)]) == [(1, 6)]
}

test "a match grows to whole characters" {
  expect hidden("cafe\u{301}!", [(0, 4)]) == [(0, 6)]
  expect hidden("cafe\u{301}!", [(4, 7)]) == [(3, 7)]
  expect hidden("a\r\nb", [(0, 2)]) == [(0, 3)]

  // The fire engine is one of the three code points of a firefighter.
  expect hidden("a\u{1f469}\u{200d}\u{1f692}b", [(8, 12)]) == [(1, 12)]
}

test "matches that only touch once they've grown are joined" {
  expect hidden("e\u{301}e\u{301}", [(0, 1), (4, 6)]) == [(0, 6)]
}

test "flags are paired from the start of their run" {
  flags = "🇫🇷🇩🇪🇮🇹🇪🇸"
  expect hidden(flags, [(4, 12)]) == [(0, 16)]
  expect hidden(flags, [(0, 4), (20, 24)]) == [(0, 8), (16, 24)]
}
