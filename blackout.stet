// Turns matches into the stretches that an app draws: whole characters, in order, and joined where
// they overlap or touch.

part proofs/blackout

import unicode
import ./characters {
  character_count, character_end, character_of, character_start, has_sound_characters,
  is_between_characters, size_of_first,
}

const block = "█"
const blocks_at_once = 32
const blocks: Text = block.repeat(blocks_at_once)
const ellipsis = "…"

// The bytes from `start` up to, but not including, `end`.
pub data Stretch { start: Size, end: Size } where start < end

// The bytes that matches cover, in order, before they've grown to whole characters.
pub type Matches { pub readonly stretches: List<Stretch> }
  claim are_apart(@stretches)

pub fn Matches.new() -> Matches { Matches { stretches: [] } }

// Adds a match, and joins it to those that it overlaps or touches. Matches are found in the order
// of their cues, so it may start before earlier ones, but it can't end before they start.
internal fn Matches.add(edit self, found: Stretch) {
  proved require if @stretches.last() is some(last) { last.start <= found.end }

  // The match is covered, and so is all that was covered before, and nothing else.
  claim holds(@stretches, found)
  claim every earlier in old @stretches { holds(@stretches, earlier) }
  claim every at: Int {
    covers(@stretches, at) == (covers(old @stretches, at) or found.has(at))
  }

  var start = found.start, end = found.end
  while @stretches.last() is some(last) and start <= last.end {
    invariant if @stretches.last() is some(top) { top.start <= end }

    (start, end) = (min(start, last.start), max(end, last.end))
    @stretches.pop()
  }

  @stretches.push(Stretch { start, end })
}

// Adds the matches of a later piece of the text.
internal fn Matches.add_all(edit self, later: Matches) {
  proved require every earlier in @stretches {
    every stretch in later.stretches { earlier.start <= stretch.end }
  }

  claim is_union(self, old self, later)

  for stretch in later.stretches { @add(stretch) }
}

pub spec fn is_union(both: Matches, first: Matches, second: Matches) -> Bool {
  (every at: Int {
    covers(both.stretches, at) == (covers(first.stretches, at) or covers(second.stretches, at))
  })
    and every stretch in both.stretches {
      first.stretches.has(stretch) or any other in second.stretches { stretch.start <= other.start }
    }
}

spec fn holds(stretches: [Stretch], inner: Stretch) -> Bool {
  any stretch in stretches { stretch.start <= inner.start and inner.end <= stretch.end }
}

type Blackout { text: Str, stretches: List<Stretch> }
  claim can_be_drawn(@stretches, @text)
  claim if has_sound_characters(@text) { splits_no_character(@stretches, @text) }

// Each stretch is a valid slice of the text, and some visible text separates it from the next.
pub spec fn can_be_drawn(stretches: [Stretch], text: Str) -> Bool {
  are_apart(stretches) and every stretch in stretches {
    stretch.end <= text.size and text.is_boundary(stretch.start) and text.is_boundary(stretch.end)
  }
}

spec fn are_apart(stretches: [Stretch]) -> Bool {
  every j in 0..stretches.size {
    every i in 0..j { stretches[i].end < stretches[j].start }
  }
}

pub spec fn Stretch.has(self, at: Int) -> Bool { @start <= at < @end }

pub spec fn covers(stretches: [Stretch], at: Int) -> Bool {
  any stretch in stretches { stretch.has(at) }
}

// Some byte of the character that has this one is covered.
pub spec fn touches_character(stretches: [Stretch], text: Str, at: Int) -> Bool {
  any other in 0..text.size {
    covers(stretches, other) and character_of(text, other) == character_of(text, at)
  }
}

pub spec fn splits_no_character(stretches: [Stretch], text: Str) -> Bool {
  every stretch in stretches {
    is_between_characters(text, stretch.start) and is_between_characters(text, stretch.end)
  }
}

// Returns the stretches to draw for these matches.
pub fn whole_characters(matches: Matches, text: Str) -> List<Stretch> {
  claim can_be_drawn(result, text)
  claim every found in matches.stretches {
    every at in found.start..found.end { covers(result, at) }
  }

  // Each stretch is made of whole characters, and each of those has a byte of a match.
  claim if has_sound_characters(text) { splits_no_character(result, text) }
  claim if has_sound_characters(text) {
    every at: Int {
      if covers(result, at) { touches_character(matches.stretches, text, at) }
    }
  }

  var blackout = Blackout.new(text)
  for i, stretch in matches.stretches {
    // In a large text, the matches have left the cache since they were found.
    if matches.stretches.get(i + 8) is some(later) {
      text.bytes.prefetch(later.start)
      text.bytes.prefetch(later.end)
    }

    blackout.hide(stretch)
  }

  blackout.stretches
}

fn Blackout.new(text: Str) -> Blackout { Blackout { text, stretches: [] } }

// Hides a match, along with the rest of any character that it splits. Matches have to arrive in
// the order of their starts.
fn Blackout.hide(edit self, found: Stretch) {
  require found.end <= @text.size
  require if @stretches.last() is some(last) { last.start <= found.start }

  // All of the match is hidden, and nothing that was hidden is shown again.
  claim every at in found.start..found.end { covers(@stretches, at) }
  claim every at in 0..@text.size {
    if covers(old @stretches, at) { covers(@stretches, at) }
  }

  // All else that it hides is in the match's first character or its last.
  claim if has_sound_characters(@text) {
    every at: Int {
      if covers(@stretches, at) and not covers(old @stretches, at) {
        found.has(at)
          or character_of(@text, at) == character_of(@text, found.start)
          or character_of(@text, at) == character_of(@text, found.end - 1)
      }
    }
  }

  // Only the text after the last stretch is searched for characters. Otherwise each match in a long
  // run of flags or accents would scan back over the whole run.
  done = @end()
  if found.end <= done { return }
  rest = @text[done..]
  start = done + character_start(rest, max(found.start - done, 0))
  end = done + character_end(rest, found.end - done)
  prove if has_sound_characters(@text) { characters.reads_the_same_from(@text, done) }

  @add(Stretch { start, end })
}

// Returns where the last stretch ends, or 0 if there's none.
fn Blackout.end(self) -> Size { @stretches.last()?.end else 0 }

fn Blackout.add(edit self, stretch: Stretch) {
  require @end() <= stretch.start, stretch.end <= @text.size
  proved require @text.is_boundary(stretch.start), @text.is_boundary(stretch.end)
  proved require if has_sound_characters(@text) { splits_no_character([stretch], @text) }
  claim every at: Int {
    covers(@stretches, at) == (covers(old @stretches, at) or stretch.has(at))
  }

  if edit @stretches.last() is some(last) and last.end == stretch.start {
    last.end = stretch.end
  } else {
    @stretches.push(stretch)
  }
}

// The text with a block for each character that's in a stretch.
pub spec fn blacked_out(text: Str, stretches: [Stretch]) -> [u8] {
  blacked_out_start(text, stretches) + text.bytes[min(end_of(stretches), text.size)..]
}

// The text up to the end of the last stretch, with a block for each character that's in one.
spec fn blacked_out_start(text: Str, stretches: [Stretch]) -> [u8] {
  last = stretches.last() else return []
  earlier = stretches[..stretches.size - 1]
  visible = text.slice(end_of(earlier), last.start) else ""
  hidden = text.slice(last.start, last.end) else ""
  blacked_out_start(text, earlier) + visible.bytes + block.bytes.repeat(character_count(hidden))
}

spec fn end_of(stretches: [Stretch]) -> Size { stretches.last()?.end else 0 }

// Returns the text with a block in place of each character in these stretches.
pub fn with_blocks(text: Str, stretches: [Stretch]) -> Text {
  require stretches.all(each => text.slice(each.start, each.end) is not none)
  claim result.bytes == blacked_out(text, stretches)

  var shown = "", at: Size = 0
  shown.reserve(text.size + (block.size - 1) * stretches.sum(each => each.end - each.start))
  for i, stretch in stretches {
    invariant at == end_of(stretches[..i])
    invariant shown.bytes == blacked_out_start(text, stretches[..i])

    shown.add(text[at..stretch.start])
    add_blocks(edit shown, character_count(text[stretch.start..stretch.end]))
    at = stretch.end
  }

  shown.add(text[at..])
  shown
}

inline fn add_blocks(edit shown: Text, count: Size) {
  claim shown.bytes == old shown.bytes + block.bytes.repeat(count)

  var left = count
  while left > 0 {
    invariant shown.bytes == old shown.bytes + block.bytes.repeat(count - left)

    now = min(left, blocks_at_once)
    proof repeats_join(now, blocks_at_once - now)
    proof repeats_join(count - left, now)
    prove blocks.bytes == block.bytes.repeat(blocks_at_once)
    shown.add(blocks[..now * block.size])
    left -= now
  }
}

proof fn repeats_join(a: Int, b: Int) {
  require a >= 0, b >= 0
  claim block.bytes.repeat(a) + block.bytes.repeat(b) == block.bytes.repeat(a + b)
}

// A preview of the text. Which bytes are kept depends on the text and the limit alone.
pub spec fn previewed(text: Str, stretches: [Stretch], limit: Int) -> [u8] {
  if limit <= 0 { return [] }
  if size_of_first(text, limit) == text.size { return previewed_start(text, stretches, text.size) }
  previewed_start(text, stretches, size_of_first(text, limit - 1)) + ellipsis.bytes
}

// The visible bytes before `end`, with a block where each run of hidden ones starts.
spec fn previewed_start(text: Str, stretches: [Stretch], end: Int) -> [u8] {
  at = end - 1
  byte = text.bytes.get(at) else return []
  earlier = previewed_start(text, stretches, at)
  if not covers(stretches, at) { return earlier + [byte] }
  if covers(stretches, at - 1) { earlier } else { earlier + block.bytes }
}

// Returns the text cut to `limit` characters, with one block for each stretch that starts before
// the cut. The stretches have to be the whole text's, or a spoiler that's cut in two would show.
internal fn preview(text: Str, stretches: [Stretch], limit: Int) -> Text {
  proved require can_be_drawn(stretches, text)
  claim result.bytes == previewed(text, stretches, limit)

  // A text that's within the limit, and has nothing to hide, is its own preview.
  claim if limit > 0 and size_of_first(text, limit) == text.size and stretches.is_empty() {
    result == text
  }

  if limit <= 0 { return "" }

  // The cut mustn't depend on the stretches. If the room that they save were filled, moving ahead
  // in the book would push words that were visible off the end.
  fits = unicode.first_graphemes(text, limit).size == text.size
  if fits { return with_single_blocks(text, stretches, text.size) }
  with_single_blocks(text, stretches, unicode.first_graphemes(text, limit - 1).size) + ellipsis
}

// Returns the text up to byte `cut`, with one block in place of each stretch or part of one.
fn with_single_blocks(text: Str, stretches: [Stretch], cut: Size) -> Text {
  proved require can_be_drawn(stretches, text), cut <= text.size
  claim result.bytes == previewed_start(text, stretches, cut)
  claim if stretches.is_empty() { result.bytes == text.bytes[..cut] }

  var shown = "", at: Size = 0
  for i, stretch in stretches {
    invariant at == min(end_of(stretches[..i]), cut)
    invariant shown.bytes == previewed_start(text, stretches, at)

    if stretch.start >= cut { break }
    proof visible_run_is_kept(text, stretches, at, stretch.start)
    proof hidden_run_is_one_block(text, stretches, stretch.start, min(stretch.end, cut))
    shown.add(text[at..stretch.start])
    shown.add(block)
    at = min(stretch.end, cut)
  }

  proof visible_run_is_kept(text, stretches, at, cut)
  shown.add(text[at..cut])
  shown
}
