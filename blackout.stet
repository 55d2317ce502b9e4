// Turns matches into the stretches that an app draws: whole characters, in order, and joined where
// they overlap or touch.

import unicode

// The bytes from `start` up to, but not including, `end`.
pub data Stretch { start: Size, end: Size } where start < end

pub type Blackout { text: Str, pub readonly stretches: List<Stretch> }
  // Some visible text separates each stretch from the next.
  claim every i in 1..@stretches.size { @stretches[i - 1].end < @stretches[i].start }

pub fn Blackout.new(text: Str) -> Blackout { Blackout { text, stretches: [] } }

// Hides a match, along with the rest of any character that it splits. Matches have to arrive in
// the order of their starts.
pub fn Blackout.hide(edit self, found: Stretch) {
  require found.end <= @text.size
  require if @stretches.last() is some(last) { last.start <= found.start }

  // Only the text after the last stretch is searched for characters. Otherwise each match in a long
  // run of flags or accents would scan back over the whole run.
  done = @end()
  if found.end <= done { return }
  rest = @text[done..]
  start = done + unicode.grapheme_start(rest, max(found.start - done, 0))
  end = done + character_end(rest, found.end - done)
  @add(Stretch { start, end })
}

// Returns where the last stretch ends, or 0 if there's none.
fn Blackout.end(self) -> Size { @stretches.last()?.end else 0 }

fn Blackout.add(edit self, stretch: Stretch) {
  require @end() <= stretch.start

  if edit @stretches.last() is some(last) and last.end == stretch.start {
    last.end = stretch.end
  } else {
    @stretches.push(stretch)
  }
}

// Returns the first boundary between characters that's at or after `at`.
fn character_end(text: Str, at: Size) -> Size {
  require at <= text.size

  start = unicode.grapheme_start(text, at)
  if start == at { return at }
  start + unicode.first_graphemes(text[start..], 1).size
}
