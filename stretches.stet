// Stretches of a text, and the joining of those that overlap or touch.

import ./characters { is_between_characters }

// The bytes from `start` up to, but not including, `end`.
pub data Stretch { start: Size, end: Size } where start < end

// Each stretch is a valid slice of the text, and some visible text separates it from the next.
pub spec fn can_be_drawn(stretches: [Stretch], text: Str) -> Bool {
  are_apart(stretches) and every stretch in stretches {
    stretch.end <= text.size and text.is_boundary(stretch.start) and text.is_boundary(stretch.end)
  }
}

spec fn are_apart(stretches: [Stretch]) -> Bool {
  every j in 0..stretches.size {
    every i in 0..j { stretches[i].end < stretches[j].start }
  }
}

pub spec fn Stretch.has(self, at: Int) -> Bool { @start <= at < @end }

pub spec fn covers(stretches: [Stretch], at: Int) -> Bool {
  any stretch in stretches { stretch.has(at) }
}

pub spec fn splits_no_character(stretches: [Stretch], text: Str) -> Bool {
  every stretch in stretches {
    is_between_characters(text, stretch.start) and is_between_characters(text, stretch.end)
  }
}

pub spec fn end_of(stretches: [Stretch]) -> Size { stretches.last()?.end else 0 }

// The bytes that some matches cover, as stretches that are in order and never touch.
pub type Matches { pub readonly stretches: List<Stretch> }
  claim are_apart(@stretches)

pub fn Matches.new() -> Matches { Matches { stretches: [] } }

// Adds a match, and joins it to those that it overlaps or touches. Matches aren't always found in
// order, so it may start before earlier ones, but it can't end before they start.
internal fn Matches.add(edit self, found: Stretch) {
  proved require if @stretches.last() is some(last) { last.start <= found.end }

  // The match is covered, and so is all that was covered before, and nothing else.
  claim holds(@stretches, found)
  claim every earlier in old @stretches { holds(@stretches, earlier) }
  claim every at: Int {
    covers(@stretches, at) == (covers(old @stretches, at) or found.has(at))
  }

  // Joining makes no new place for a stretch to start or end.
  claim every stretch in @stretches { stretch.has_ends_of(old @stretches, found) }

  var start = found.start, end = found.end
  while @stretches.last() is some(last) and start <= last.end {
    invariant if @stretches.last() is some(top) { top.start <= end }

    (start, end) = (min(start, last.start), max(end, last.end))
    @stretches.pop()
  }

  @stretches.push(Stretch { start, end })
}

// Adds the matches of a later piece of the text.
internal fn Matches.add_all(edit self, later: Matches) {
  proved require every earlier in @stretches {
    every stretch in later.stretches { earlier.start <= stretch.end }
  }

  claim is_union(self, old self, later)

  for stretch in later.stretches { @add(stretch) }
}

pub spec fn is_union(both: Matches, first: Matches, second: Matches) -> Bool {
  (every at: Int {
    covers(both.stretches, at) == (covers(first.stretches, at) or covers(second.stretches, at))
  })
    and every stretch in both.stretches {
      first.stretches.has(stretch) or any other in second.stretches { stretch.start <= other.start }
    }
}

spec fn Stretch.has_ends_of(self, earlier: [Stretch], found: Stretch) -> Bool {
  (@start == found.start or any other in earlier { @start == other.start })
    and (@end == found.end or any other in earlier { @end == other.end })
}

spec fn holds(stretches: [Stretch], inner: Stretch) -> Bool {
  any stretch in stretches { stretch.start <= inner.start and inner.end <= stretch.end }
}
