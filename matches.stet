// Gathers a search's matches, and joins those that overlap or touch.

import ./blackout { Stretch, are_apart, covers }

// The bytes that some matches cover, as stretches that are in order and never touch.
pub type Matches { pub readonly stretches: List<Stretch> }
  claim are_apart(@stretches)

pub fn Matches.new() -> Matches { Matches { stretches: [] } }

// Adds a match, and joins it to those that it overlaps or touches. Matches aren't always found in
// order, so it may start before earlier ones, but it can't end before they start.
internal fn Matches.add(edit self, found: Stretch) {
  proved require if @stretches.last() is some(last) { last.start <= found.end }

  // The match is covered, and so is all that was covered before, and nothing else.
  claim holds(@stretches, found)
  claim every earlier in old @stretches { holds(@stretches, earlier) }
  claim every at: Int {
    covers(@stretches, at) == (covers(old @stretches, at) or found.has(at))
  }

  // Joining makes no new place for a stretch to start or end.
  claim every stretch in @stretches { has_ends_of(stretch, old @stretches, found) }

  // In a run of matches, each only makes the last stretch longer.
  if edit @stretches.last() is some(last)
      and found.start <= last.end
      and last.start <= found.start {
    last.end = max(last.end, found.end)
    return
  }

  var start = found.start, end = found.end
  while @stretches.last() is some(last) and start <= last.end {
    invariant if @stretches.last() is some(top) { top.start <= end }

    (start, end) = (min(start, last.start), max(end, last.end))
    @stretches.pop()
  }

  @stretches.push(Stretch { start, end })
}

// Adds the matches of a later piece of the text.
internal fn Matches.add_all(edit self, later: Matches) {
  proved require every earlier in @stretches {
    every stretch in later.stretches { earlier.start <= stretch.end }
  }

  claim is_union(self, old self, later)

  for stretch in later.stretches { @add(stretch) }
}

pub spec fn is_union(both: Matches, first: Matches, second: Matches) -> Bool {
  (every at: Int {
    covers(both.stretches, at) == (covers(first.stretches, at) or covers(second.stretches, at))
  })
    and every stretch in both.stretches {
      first.stretches.has(stretch) or any other in second.stretches { stretch.start <= other.start }
    }
}

spec fn has_ends_of(stretch: Stretch, earlier: [Stretch], found: Stretch) -> Bool {
  (stretch.start == found.start or any other in earlier { stretch.start == other.start })
    and (stretch.end == found.end or any other in earlier { stretch.end == other.end })
}

spec fn holds(stretches: [Stretch], inner: Stretch) -> Bool {
  any stretch in stretches { stretch.start <= inner.start and inner.end <= stretch.end }
}
