// Cuts a text to fit a row of a list, with one block in place of each hidden stretch.

part proofs/previews

import unicode
import ./blackout { Stretch, can_be_drawn, covers, end_of }
import ./blocks { block }
import ./characters { size_of_first }

const ellipsis = "…"

// A preview of the text. Which bytes are kept depends on the text and the limit alone.
pub spec fn previewed(text: Str, stretches: [Stretch], limit: Int) -> [u8] {
  if limit <= 0 { return [] }
  if size_of_first(text, limit) == text.size { return previewed_start(text, stretches, text.size) }
  previewed_start(text, stretches, size_of_first(text, limit - 1)) + ellipsis.bytes
}

// The visible bytes before `end`, with a block where each run of hidden ones starts.
spec fn previewed_start(text: Str, stretches: [Stretch], end: Int) -> [u8] {
  at = end - 1
  byte = text.bytes.get(at) else return []
  earlier = previewed_start(text, stretches, at)
  if not covers(stretches, at) { return earlier + [byte] }
  if covers(stretches, at - 1) { earlier } else { earlier + block.bytes }
}

// Returns the text cut to `limit` characters, with one block for each stretch that starts before
// the cut. The stretches have to be the whole text's, or a spoiler that's cut in two would show.
internal fn preview(text: Str, stretches: [Stretch], limit: Int) -> Text {
  proved require can_be_drawn(stretches, text)
  claim result.bytes == previewed(text, stretches, limit)

  // A text that's within the limit, and has nothing to hide, is its own preview.
  claim if limit > 0 and size_of_first(text, limit) == text.size and stretches.is_empty() {
    result == text
  }

  if limit <= 0 { return "" }

  // The cut mustn't depend on the stretches. If the room that they save were filled, moving ahead
  // in the book would push words that were visible off the end.
  fits = unicode.first_graphemes(text, limit).size == text.size
  if fits { return with_single_blocks(text, stretches, text.size) }
  with_single_blocks(text, stretches, unicode.first_graphemes(text, limit - 1).size) + ellipsis
}

// Returns the text up to byte `cut`, with one block in place of each stretch or part of one.
fn with_single_blocks(text: Str, stretches: [Stretch], cut: Size) -> Text {
  proved require can_be_drawn(stretches, text), cut <= text.size
  claim result.bytes == previewed_start(text, stretches, cut)
  claim if stretches.is_empty() { result.bytes == text.bytes[..cut] }

  var shown = "", at: Size = 0
  for i, stretch in stretches {
    invariant at == min(end_of(stretches[..i]), cut)
    invariant shown.bytes == previewed_start(text, stretches, at)

    if stretch.start >= cut { break }
    proof visible_run_is_kept(text, stretches, at, stretch.start)
    proof hidden_run_is_one_block(text, stretches, stretch.start, min(stretch.end, cut))
    shown.add(text[at..stretch.start])
    shown.add(block)
    at = min(stretch.end, cut)
  }

  proof visible_run_is_kept(text, stretches, at, cut)
  shown.add(text[at..cut])
  shown
}
