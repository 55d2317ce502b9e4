// Writes a text with a block in place of each hidden character.

part proofs/blocks

import ./blackout { Stretch, end_of }
import ./characters { character_count }

pub const block = "█"
const blocks_at_once = 32
const blocks: Text = block.repeat(blocks_at_once)

// The text with a block for each character that's in a stretch.
pub spec fn blacked_out(text: Str, stretches: [Stretch]) -> [u8] {
  blacked_out_start(text, stretches) + text.bytes[min(end_of(stretches), text.size)..]
}

// The text up to the end of the last stretch, with a block for each character that's in one.
spec fn blacked_out_start(text: Str, stretches: [Stretch]) -> [u8] {
  last = stretches.last() else return []
  earlier = stretches[..stretches.size - 1]
  visible = text.slice(end_of(earlier), last.start) else ""
  hidden = text.slice(last.start, last.end) else ""
  blacked_out_start(text, earlier) + visible.bytes + block.bytes.repeat(character_count(hidden))
}

// Returns the text with a block in place of each character in these stretches.
pub inline fn with_blocks(text: Str, stretches: [Stretch]) -> Text {
  require stretches.all(each => text.slice(each.start, each.end) is not none)
  claim result.bytes == blacked_out(text, stretches)

  // Most comments have nothing to hide, and one copy is quicker than building the same text.
  if stretches.is_empty() { copy text } else { rebuilt_with_blocks(text, stretches) }
}

fn rebuilt_with_blocks(text: Str, stretches: [Stretch]) -> Text {
  proved require stretches.all(each => text.slice(each.start, each.end) is not none)
  claim result.bytes == blacked_out(text, stretches)

  var shown = "", at: Size = 0
  shown.reserve(text.size + (block.size - 1) * stretches.sum(each => each.end - each.start))
  for i, stretch in stretches {
    invariant at == end_of(stretches[..i])
    invariant shown.bytes == blacked_out_start(text, stretches[..i])

    shown.add(text[at..stretch.start])
    add_blocks(edit shown, character_count(text[stretch.start..stretch.end]))
    at = stretch.end
  }

  shown.add(text[at..])
  shown
}

inline fn add_blocks(edit shown: Text, count: Size) {
  claim shown.bytes == old shown.bytes + block.bytes.repeat(count)

  var left = count
  while left > 0 {
    invariant shown.bytes == old shown.bytes + block.bytes.repeat(count - left)

    now = min(left, blocks_at_once)
    proof repeats_join(now, blocks_at_once - now)
    proof repeats_join(count - left, now)
    prove blocks.bytes == block.bytes.repeat(blocks_at_once)
    shown.add(blocks[..now * block.size])
    left -= now
  }
}
