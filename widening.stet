// Widens matches to whole characters as a reader sees them, so that blacking out splits none.

import ./blackout { Stretch, can_be_drawn, covers, splits_no_character }
import ./characters { character_end, character_of, character_start, has_sound_characters }
import ./matches { Matches }

// Some byte of the character that has this one is covered.
spec fn touches_character(stretches: [Stretch], text: Str, at: Int) -> Bool {
  any other in 0..text.size {
    covers(stretches, other) and character_of(text, other) == character_of(text, at)
  }
}

// Returns the stretches to draw for these matches. Any that touch once they're widened are joined.
pub fn whole_characters(matches: Matches, text: Str) -> List<Stretch> {
  claim can_be_drawn(result, text)
  claim every found in matches.stretches {
    every at in found.start..found.end { covers(result, at) }
  }

  // Each stretch is made of whole characters, and each of those has a byte of a match.
  claim if has_sound_characters(text) { splits_no_character(result, text) }
  claim if has_sound_characters(text) {
    every at: Int {
      if covers(result, at) { touches_character(matches.stretches, text, at) }
    }
  }

  var widened = Widened.new(text)
  for i, stretch in matches.stretches {
    // In a large text, the matches have left the cache since they were found.
    if matches.stretches.get(i + 8) is some(later) {
      text.bytes.prefetch(later.start)
      text.bytes.prefetch(later.end)
    }

    widened.cover(stretch)
  }

  widened.matches.stretches
}

// The matches so far, each with the rest of its first character and its last.
type Widened { text: Str, matches: Matches }
  claim can_be_drawn(@matches.stretches, @text)
  claim if has_sound_characters(@text) { splits_no_character(@matches.stretches, @text) }

fn Widened.new(text: Str) -> Widened { Widened { text, matches: Matches.new() } }

// Covers a match, along with the rest of any character that it splits. Matches have to arrive in
// the order of their starts.
fn Widened.cover(edit self, found: Stretch) {
  require found.end <= @text.size
  require if @matches.stretches.last() is some(last) { last.start <= found.start }

  // All of the match is covered, and so is all that was covered before.
  claim every at in found.start..found.end { covers(@matches.stretches, at) }
  claim every at in 0..@text.size {
    if covers(old @matches.stretches, at) { covers(@matches.stretches, at) }
  }

  // All else that it covers is in the match's first character or its last.
  claim if has_sound_characters(@text) {
    every at: Int {
      if covers(@matches.stretches, at) and not covers(old @matches.stretches, at) {
        found.has(at)
          or character_of(@text, at) == character_of(@text, found.start)
          or character_of(@text, at) == character_of(@text, found.end - 1)
      }
    }
  }

  // Only the text after the last stretch is searched for characters. Otherwise each match in a long
  // run of flags or accents would scan back over the whole run.
  done = @end()
  if found.end <= done { return }
  rest = @text[done..]
  start = done + character_start(rest, max(found.start - done, 0))
  end = done + character_end(rest, found.end - done)
  prove if has_sound_characters(@text) { characters.reads_the_same_from(@text, done) }

  @matches.add(Stretch { start, end })
}

// Returns where the last stretch ends, or 0 if there's none.
fn Widened.end(self) -> Size { @matches.stretches.last()?.end else 0 }
