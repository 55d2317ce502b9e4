// The vector loops, which pick out the candidates in a text, 64 positions at a time.

import masks
import cpu/simd
import cpu/simd512
import ./banks { Bank }
import ./crowd { Crowd }
import ./cues { Stride, cue_size, first_lead_byte }
import ./prints { Prints }

// A block is the positions that are screened together.
const block_size = 64
const block_reach = block_size + cue_size - 1

// How many bytes ahead are fetched. Past the end of a comment, that's often a later one.
const read_ahead = 2048

// No cue covers more bytes than this.
pub const cue_reach = 2 * cue_size

// Row j has the letter that's j further on than each of a block's positions.
type Rows = [[u8; block_size]; cue_size]

// Most cues are among the prints. The banks have the rest, such as those of short phrases, unless
// there are so many that it takes a crowd.
pub data Filter {
  stride: Stride,
  prints: Prints,
  first_bank: Bank,  // Most books only need this one, so it stays in registers.
  overflow: Overflow?,
}

// What most books can do without.
pub data Overflow { more_banks: List<Bank>, crowd: Crowd? }

// Bit k of `candidates` is set if the block's position k is one. Screening goes on from byte
// `next`, and `matched` is what a pair of prints that ends there needs to know.
pub data Block { next: Size, candidates: u64, matched: u64 }

pub inline fn Block.is_empty(self) -> Bool { @candidates == 0 }

// Returns the first block that has a candidate, or else one that has none.
pub inline fn Filter.first_block(self, text: [u8]) -> Block {
  @block_after(text, Block { next: 0, candidates: 0, matched: 0 })
}

// The same from byte `start` on. A pair's first print may lie before it, so it's taken as matched.
pub fn Filter.first_block_from(self, text: [u8], start: Size) -> Block {
  require start % (block_size * @stride) == 0

  @block_after(text, Block { next: start, candidates: 0, matched: u64.max_value() })
}

inline fn Filter.block_after(self, text: [u8], last: Block) -> Block {
  if @stride == 1 {
    @screen_bytes(text, last.next, last.matched)
  } else {
    @screen_pairs(text, last.next, last.matched)
  }
}

// Visits the byte of each candidate from this block on, in order.
pub inline fn Filter.each_candidate(self, text: [u8], first: Block, visit: fn(Size)) {
  var block = first
  while not block.is_empty() {
    var left = block.candidates
    while left != 0 {
      visit(block.next - (block_size - left.trailing_zeros()) * @stride)
      left &= left - 1
    }

    block = @block_after(text, block)
  }
}

// Screens from byte `from` until a block has a candidate, with a letter for every byte.
simd fn Filter.screen_bytes(self, text: [u8], from: Size, before: u64) -> Block {
  simd.enable_gathers()
  simd512.enable()
  bank = @first_bank.loaded()
  var at = from, matched = before
  while at + block_reach <= text.size {
    text.prefetch(at + read_ahead)
    candidates = @screen_block(bank, rows_of(text[at..]), edit matched)
    at += block_size
    if candidates != 0 { return Block { next: at, candidates, matched } }
  }

  while at < text.size {
    text.prefetch(at + read_ahead)
    rest = text[at..]
    in_text = u64.max_value() >> max(block_size - rest.size, 0)
    candidates = @screen_block(bank, padded_rows_of(rest), edit matched) & in_text
    at += block_size
    if candidates != 0 { return Block { next: at, candidates, matched } }
  }

  Block { next: at, candidates: 0, matched }
}

// The same with a letter for every two bytes. A block's cues reach into the letters of the next.
simd fn Filter.screen_pairs(self, text: [u8], from: Size, before: u64) -> Block {
  simd.enable_gathers()
  simd512.enable()
  bank = @first_bank.loaded()
  var at = from, matched = before, letters = padded_pairs(text[min(from, text.size)..])
  while at + 4 * block_size <= text.size {
    next = letters_of_pairs(
      padded_bytes(text[at + 2 * block_size..at + 3 * block_size]),
      padded_bytes(text[at + 3 * block_size..at + 4 * block_size]),
    )

    text.prefetch(at + read_ahead)
    text.prefetch(at + read_ahead + block_size)
    candidates = @screen_block(bank, joined_rows(letters, next), edit matched)
    at += 2 * block_size
    if candidates != 0 { return Block { next: at, candidates, matched } }
    letters = next
  }

  while at < text.size {
    next = padded_pairs(text[min(at + 2 * block_size, text.size)..])
    in_text = u64.max_value() >> max(block_size - (text.size - at).ceil_div(2), 0)
    text.prefetch(at + read_ahead)
    text.prefetch(at + read_ahead + block_size)
    candidates = @screen_block(bank, joined_rows(letters, next), edit matched) & in_text
    at += 2 * block_size
    if candidates != 0 { return Block { next: at, candidates, matched } }
    letters = next
  }

  Block { next: at, candidates: 0, matched }
}

inline fn joined_rows(letters: [u8; block_size], next: [u8; block_size]) -> Rows {
  var later = [u8(0); block_size]
  for k in 0..block_size {
    later[k] = if k < 48 { letters[k + 16] } else { next[k - 48] }
  }

  shifted_rows(letters, later)
}

inline fn padded_pairs(text: [u8]) -> [u8; block_size] {
  letters_of_pairs(padded_bytes(text), padded_bytes(text[min(block_size, text.size)..]))
}

inline fn letters_of_pairs(first: [u8; block_size], second: [u8; block_size]) -> [u8; block_size] {
  pairs = [first, second]
  var wide = [[u16(0); 32]; 2], letters = [u8(0); block_size]
  for half in 0..2 {
    for k in 0..32 {
      pair = pairs[half].load_le16(2 * k)
      wide[half][k] = if (pair & 0xff) >= first_lead_byte { pair >> 8 } else { pair }
    }
  }

  for k in 0..block_size { letters[k] = u8.wrap(wide[k / 32][k % 32]) }
  letters
}

// Returns a block's candidates. `before` has the prints that matched in the last block, and is left
// with this one's.
inline fn Filter.screen_block(self, first_bank: Bank, rows: Rows, edit before: u64) -> u64 {
  var groups = first_bank.accepting(rows)
  if @overflow is some(overflow) {
    for bank in overflow.more_banks { add_to(edit groups, bank.accepting(rows)) }
    if overflow.crowd is some(many) { add_to(edit groups, many.accepting(rows)) }
  }

  matched = @prints.matching(rows)
  alone = matched.alone | masks.bitmask_x64(k => groups[k] != 0)
  alone | prints.paired(matched.any, replace(edit before, matched.any))
}

inline fn add_to(edit groups: [u8; block_size], more: [u8; block_size]) {
  for k in 0..block_size { groups[k] |= more[k] }
}

inline fn rows_of(text: [u8]) -> Rows {
  require text.size >= block_reach

  var rows = [[u8(0); block_size]; cue_size]
  for j in 0..cue_size {
    for k in 0..block_size { rows[j][k] = text[j + k] }
  }

  rows
}

// The same for a block that runs past the end of the text, where it has zeros.
inline fn padded_rows_of(text: [u8]) -> Rows {
  shifted_rows(padded_bytes(text), padded_bytes(text[min(16, text.size)..]))
}

inline fn padded_bytes(text: [u8]) -> [u8; block_size] {
  var bytes = [u8(0); block_size]
  size = min(text.size, block_size)
  bytes[..size].copy_from(text[..size])
  bytes
}

// `later` starts 16 letters after `first`, since processors shift bytes within each 16.
inline fn shifted_rows(first: [u8; block_size], later: [u8; block_size]) -> Rows {
  var rows = [[u8(0); block_size]; cue_size]
  for j in 0..cue_size {
    for k in 0..block_size {
      rows[j][k] = if k % 16 + j < 16 { first[k + j] } else { later[k + j - 16] }
    }
  }

  rows
}
