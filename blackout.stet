// Turns matches into the stretches that an app draws: whole characters, in order, and joined where
// they overlap or touch.

import ./characters { character_count, character_end, character_start }

const block = "█"
const blocks: Text = block.repeat(32)

// The bytes from `start` up to, but not including, `end`.
pub data Stretch { start: Size, end: Size } where start < end

// The bytes that matches cover, in order, before they've grown to whole characters.
pub type Matches { pub readonly stretches: List<Stretch> }

pub fn Matches.new() -> Matches { Matches { stretches: [] } }

// Adds a match, and joins it to those that it overlaps or touches. Matches are found in the order
// of their cues, so it may start before earlier ones, but it can't end before they start.
pub fn Matches.add(edit self, found: Stretch) {
  require if @stretches.last() is some(last) { last.start <= found.end }

  // The match is covered, and so is all that was covered before.
  claim holds(@stretches, found)
  claim every earlier in old @stretches { holds(@stretches, earlier) }

  var start = found.start, end = found.end
  while @stretches.last() is some(last) and start <= last.end {
    (start, end) = (min(start, last.start), max(end, last.end))
    @stretches.pop()
  }

  @stretches.push(Stretch { start, end })
}

spec fn holds(stretches: [Stretch], inner: Stretch) -> Bool {
  any stretch in stretches { stretch.start <= inner.start and inner.end <= stretch.end }
}

type Blackout { text: Str, stretches: List<Stretch> }
  claim can_be_drawn(@stretches, @text)

// Each stretch is a valid slice of the text, and some visible text separates it from the next.
pub spec fn can_be_drawn(stretches: [Stretch], text: Str) -> Bool {
  are_apart = every i in 1..stretches.size { stretches[i - 1].end < stretches[i].start }
  are_apart and every stretch in stretches {
    stretch.end <= text.size and text.is_boundary(stretch.start) and text.is_boundary(stretch.end)
  }
}

spec fn covers(stretches: [Stretch], at: Int) -> Bool {
  any stretch in stretches { stretch.start <= at < stretch.end }
}

// Returns the stretches to draw for these matches.
pub fn whole_characters(matches: Matches, text: Str) -> List<Stretch> {
  claim can_be_drawn(result, text)
  claim every found in matches.stretches {
    every at in found.start..found.end { covers(result, at) }
  }

  var blackout = Blackout.new(text)
  for i, stretch in matches.stretches {
    // In a large text, the matches have left the cache since they were found.
    if matches.stretches.get(i + 8) is some(later) {
      text.bytes.prefetch(later.start)
      text.bytes.prefetch(later.end)
    }

    blackout.hide(stretch)
  }

  blackout.stretches
}

fn Blackout.new(text: Str) -> Blackout { Blackout { text, stretches: [] } }

// Hides a match, along with the rest of any character that it splits. Matches have to arrive in
// the order of their starts.
fn Blackout.hide(edit self, found: Stretch) {
  require found.end <= @text.size
  require if @stretches.last() is some(last) { last.start <= found.start }

  // All of the match is hidden, and nothing that was hidden is shown again.
  claim every at in found.start..found.end { covers(@stretches, at) }
  claim every at in 0..@text.size {
    if covers(old @stretches, at) { covers(@stretches, at) }
  }

  // Only the text after the last stretch is searched for characters. Otherwise each match in a long
  // run of flags or accents would scan back over the whole run.
  done = @end()
  if found.end <= done { return }
  rest = @text[done..]
  start = done + character_start(rest, max(found.start - done, 0))
  end = done + character_end(rest, found.end - done)
  @add(Stretch { start, end })
}

// Returns where the last stretch ends, or 0 if there's none.
fn Blackout.end(self) -> Size { @stretches.last()?.end else 0 }

fn Blackout.add(edit self, stretch: Stretch) {
  require @end() <= stretch.start, stretch.end <= @text.size
  proved require @text.is_boundary(stretch.start), @text.is_boundary(stretch.end)

  if edit @stretches.last() is some(last) and last.end == stretch.start {
    last.end = stretch.end
  } else {
    @stretches.push(stretch)
  }
}

// Returns the text with a block in place of each character in these stretches.
pub fn with_blocks(text: Str, stretches: [Stretch]) -> Text {
  require stretches.all(each => text.slice(each.start, each.end) is not none)

  var shown = "", at: Size = 0
  shown.reserve(text.size + (block.size - 1) * stretches.sum(each => each.end - each.start))
  for stretch in stretches {
    shown.add(text[at..stretch.start])
    size = block.size * character_count(text[stretch.start..stretch.end])
    for done in 0..size by blocks.size { shown.add(blocks[..min(size - done, blocks.size)]) }
    at = stretch.end
  }

  shown.add(text[at..])
  shown
}
