// Turns matches into the stretches that an app draws: whole characters, in order, and joined where
// they overlap or touch.

import unicode

// The bytes from `start` up to, but not including, `end`.
pub data Stretch { start: Size, end: Size } where start < end

// The bytes that matches cover, in order, before they've grown to whole characters.
pub type Matches { pub readonly stretches: List<Stretch> }

pub fn Matches.new() -> Matches { Matches { stretches: [] } }

// Adds a match, and joins it to those that it overlaps or touches. Matches are found in the order
// of their cues, so it may start before earlier ones, but it can't end before they start.
pub fn Matches.add(edit self, found: Stretch) {
  require if @stretches.last() is some(last) { last.start <= found.end }

  var start = found.start, end = found.end
  while @stretches.last() is some(last) and start <= last.end {
    (start, end) = (min(start, last.start), max(end, last.end))
    @stretches.pop()
  }

  @stretches.push(Stretch { start, end })
}

type Blackout { text: Str, stretches: List<Stretch> }
  claim can_be_drawn(@stretches, @text)

// Each stretch is a valid slice of the text, and some visible text separates it from the next.
pub spec fn can_be_drawn(stretches: [Stretch], text: Str) -> Bool {
  are_apart = every i in 1..stretches.size { stretches[i - 1].end < stretches[i].start }
  are_apart and every stretch in stretches {
    stretch.end <= text.size and text.is_boundary(stretch.start) and text.is_boundary(stretch.end)
  }
}

spec fn covers(stretches: [Stretch], at: Int) -> Bool {
  any stretch in stretches { stretch.start <= at < stretch.end }
}

// Returns the stretches to draw for these matches.
pub fn whole_characters(matches: Matches, text: Str) -> List<Stretch> {
  claim can_be_drawn(result, text)

  var blackout = Blackout.new(text)
  for i, stretch in matches.stretches {
    // In a large text, the matches have left the cache since they were found.
    if matches.stretches.get(i + 8) is some(later) {
      text.bytes.prefetch(later.start)
      text.bytes.prefetch(later.end)
    }

    blackout.hide(stretch)
  }

  blackout.stretches
}

fn Blackout.new(text: Str) -> Blackout { Blackout { text, stretches: [] } }

// Hides a match, along with the rest of any character that it splits. Matches have to arrive in
// the order of their starts.
fn Blackout.hide(edit self, found: Stretch) {
  require found.end <= @text.size
  require if @stretches.last() is some(last) { last.start <= found.start }

  // All of the match is hidden, and nothing that was hidden is shown again.
  claim every at in found.start..found.end { covers(@stretches, at) }
  claim every at in 0..@text.size {
    if covers(old @stretches, at) { covers(@stretches, at) }
  }

  // Only the text after the last stretch is searched for characters. Otherwise each match in a long
  // run of flags or accents would scan back over the whole run.
  done = @end()
  if found.end <= done { return }
  rest = @text[done..]
  start = done + unicode.grapheme_start(rest, max(found.start - done, 0))
  end = done + character_end(rest, found.end - done)
  @add(Stretch { start, end })
}

// Returns where the last stretch ends, or 0 if there's none.
fn Blackout.end(self) -> Size { @stretches.last()?.end else 0 }

fn Blackout.add(edit self, stretch: Stretch) {
  require @end() <= stretch.start, stretch.end <= @text.size
  proved require @text.is_boundary(stretch.start), @text.is_boundary(stretch.end)

  if edit @stretches.last() is some(last) and last.end == stretch.start {
    last.end = stretch.end
  } else {
    @stretches.push(stretch)
  }
}

// Returns the first boundary between characters that's at or after `at`.
fn character_end(text: Str, at: Size) -> Size {
  require at <= text.size

  var end = unicode.grapheme_start(text, at)
  while end < at { end += unicode.first_graphemes(text[end..], 1).size }
  end
}
