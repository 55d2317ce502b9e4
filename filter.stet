// The vector loops, which pick out the candidates in a text, a block of positions at a time.
// sieve.stet explains the terms.

part proofs/filter

import masks
import cpu/simd
import cpu/simd512
import ./banks { Bank }
import ./crowd { Crowd }
import ./cues { Cue }
import ./prints { Phase, Prints, pair_gap }
import ./windows {
  Rows, Stride, are_shifted, block_size, cue_size, first_lead_byte, letter_at, letter_bits,
  window_in, window_of,
}

// How many letters the cues at a block's positions cover between them.
const block_reach = block_size + cue_size - 1

// How many bytes ahead are fetched. Past the end of a comment, that's often a later one.
const read_ahead = 2048

// No cue covers more bytes than this.
pub const cue_reach = 2 * cue_size

// Most cues are among the prints. The banks have the rest, such as those of short phrases, unless
// there are so many that it takes a crowd.
pub data Filter {
  stride: Stride,
  prints: Prints,
  first_bank: Bank,  // Most books only need this one, so it stays in registers.
  overflow: Overflow?,
}

// What most books can do without.
pub data Overflow { more_banks: List<Bank>, crowd: Crowd? }

// Bit k of `candidates` is set if the block's position k is one. Screening goes on from byte
// `next`, and `matched` is what a pair of prints that ends there needs to know.
pub data Block { next: Size, candidates: u64, matched: u64 }

pub inline fn Block.is_empty(self) -> Bool { @candidates == 0 }

// What the vector loops must find, said for one position.
pub spec fn Filter.is_candidate(self, text: [u8], at: Int) -> Bool {
  opaque

  claim if result { 0 <= at < text.size and at % @stride == 0 }

  partner = at - pair_gap * @stride
  0 <= at < text.size
    and at % @stride == 0
    and (@passes_alone(window_of(text, at, @stride), at / @stride % 4)
      or (partner >= 0 and @has_print_at(text, at) and @has_print_at(text, partner)))
}

spec fn Filter.passes_alone(self, window: u64, phase: Phase) -> Bool {
  @passes_without_prints(window) or @prints.matches_alone(window, phase)
}

// A bank or the crowd looks for this cue.
pub spec fn Filter.looks_for(self, cue: Cue) -> Bool {
  every window: u64 {
    if cue.fits(window) { @passes_without_prints(window) }
  }
}

spec fn Filter.passes_without_prints(self, window: u64) -> Bool {
  @first_bank.passes(window) or (@overflow is some(overflow) and overflow.passes(window))
}

spec fn Overflow.passes(self, window: u64) -> Bool {
  (any bank in @more_banks { bank.passes(window) })
    or (@crowd is some(many) and many.passes(window))
}

spec fn Filter.has_print_at(self, text: [u8], at: Int) -> Bool {
  opaque
  at >= 0 and @prints.matches(window_of(text, at, @stride), at / @stride % 4)
}

// Going on from this block will give every candidate from byte `from` on, and none before it.
pub spec fn Filter.resumes_at(self, block: Block, text: [u8], from: Int) -> Bool {
  start = block.next - block_size * @stride
  if block.is_empty() { return @has_none_in(text, from, text.size) }
  @can_resume(text, block.next, block.matched)
    and @has_none_in(text, from, start)
    and every k in 0..block_size {
      at = start + k * @stride
      if at < from {
        not has_bit(block.candidates, k)
      } else {
        has_bit(block.candidates, k) or not @is_candidate(text, at)
      }
    }
}

pub spec fn Filter.has_none_in(self, text: [u8], from: Int, to: Int) -> Bool {
  every at in from..to { not @is_candidate(text, at) }
}

// Returns the first block that has a candidate, or else one that has none.
pub inline fn Filter.first_block(self, text: [u8]) -> Block {
  claim @resumes_at(result, text, 0)

  @block_after(text, Block { next: 0, candidates: 0, matched: 0 })
}

// The same from byte `start` on. A pair's first print may lie before it, so it's taken as matched.
pub fn Filter.first_block_from(self, text: [u8], start: Size) -> Block {
  require start % (block_size * @stride) == 0
  claim @resumes_at(result, text, start)

  @block_after(text, Block { next: start, candidates: 0, matched: u64.max_value() })
}

inline fn Filter.block_after(self, text: [u8], last: Block) -> Block {
  proved require @can_resume(text, last.next, last.matched)
  claim @resumes_at(result, text, last.next)

  if @stride == 1 {
    @screen_bytes(text, last.next, last.matched)
  } else {
    @screen_pairs(text, last.next, last.matched)
  }
}

// Returns the byte of the block's first candidate, and leaves it with those that follow.
internal inline fn Filter.next_candidate(
  self,
  text: [u8],
  edit block: Block,
  from: ProofOnly<Size>,
) -> Size {
  require not block.is_empty()
  proved require @resumes_at(block, text, from)
  claim from <= result, @has_none_in(text, from, result)
  claim @resumes_at(block, text, result + 1)

  spec whole = block
  at = block.next - (block_size - masks.first_set_bit(block.candidates)) * @stride
  block.candidates = masks.clear_first_set_bit(block.candidates)
  proof first_is_taken(self, text, whole, block, from, at)
  if block.is_empty() { block = @block_after(text, block) }
  at
}

// Screens from byte `from` until a block has a candidate, with a letter for every byte.
simd fn Filter.screen_bytes(self, text: [u8], from: Size, before: u64) -> Block {
  proved require @stride == 1, @can_resume(text, from, before)
  claim @resumes_at(result, text, from)

  simd.enable_gathers()
  simd512.enable()
  bank = @first_bank.loaded()
  var at = from, matched = before
  while at + block_reach <= text.size {
    text.prefetch(at + read_ahead)
    candidates =
      @screen_at(proof_only(text), proof_only(at), bank, rows_of(text[at..]), edit matched)
    at += block_size
    proof block_is_screened(self, text, from, at, candidates, matched)
    if candidates != 0 { return Block { next: at, candidates, matched } }
  }

  while at < text.size {
    text.prefetch(at + read_ahead)
    rest = text[at..]
    candidates = lowest_bits(
      @screen_at(proof_only(text), proof_only(at), bank, padded_rows_of(rest), edit matched),
      rest.size,
    )
    at += block_size
    proof block_is_screened(self, text, from, at, candidates, matched)
    if candidates != 0 { return Block { next: at, candidates, matched } }
  }

  Block { next: at, candidates: 0, matched }
}

// The same with a letter for every two bytes. A block's cues reach into the letters of the next.
simd fn Filter.screen_pairs(self, text: [u8], from: Size, before: u64) -> Block {
  proved require @stride == 2, @can_resume(text, from, before)
  claim @resumes_at(result, text, from)

  simd.enable_gathers()
  simd512.enable()
  bank = @first_bank.loaded()
  var at = from, matched = before, letters = padded_pairs(text, from)
  while at + 4 * block_size <= text.size {
    invariant are_letters(letters, text, at)

    next = letters_of_pairs(
      padded_bytes(text[at + 2 * block_size..at + 3 * block_size]),
      padded_bytes(text[at + 3 * block_size..at + 4 * block_size]),
    )

    text.prefetch(at + read_ahead)
    text.prefetch(at + read_ahead + block_size)
    candidates =
      @screen_at(proof_only(text), proof_only(at), bank, joined_rows(letters, next), edit matched)
    at += 2 * block_size
    proof block_is_screened(self, text, from, at, candidates, matched)
    if candidates != 0 { return Block { next: at, candidates, matched } }
    letters = next
  }

  while at < text.size {
    invariant are_letters(letters, text, at)

    next = padded_pairs(text, at + 2 * block_size)
    in_text = (text.size - at).ceil_div(2)
    text.prefetch(at + read_ahead)
    text.prefetch(at + read_ahead + block_size)
    candidates = lowest_bits(
      @screen_at(proof_only(text), proof_only(at), bank, joined_rows(letters, next), edit matched),
      in_text,
    )
    at += 2 * block_size
    proof block_is_screened(self, text, from, at, candidates, matched)
    if candidates != 0 { return Block { next: at, candidates, matched } }
    letters = next
  }

  Block { next: at, candidates: 0, matched }
}

inline fn lowest_bits(mask: u64, count: Int) -> u64 {
  require count > 0
  claim every k in 0..block_size { has_bit(result, k) == (k < count and has_bit(mask, k)) }

  mask & (u64.max_value() >> max(block_size - count, 0))
}

inline fn joined_rows(letters: [u8; block_size], next: [u8; block_size]) -> Rows {
  claim every j in 0..cue_size {
    every k in 0..block_size {
      result[j][k] == if j + k < block_size { letters[j + k] } else { next[j + k - block_size] }
    }
  }

  var later = [u8(0); block_size]
  for k in 0..block_size {
    later[k] = if k < 48 { letters[k + 16] } else { next[k - 48] }
  }

  shifted_rows(letters, later)
}

inline fn padded_pairs(text: [u8], at: Size) -> [u8; block_size] {
  claim are_letters(result, text, at)

  rest = text[min(at, text.size)..]
  letters_of_pairs(padded_bytes(rest), padded_bytes(rest[min(block_size, rest.size)..]))
}

inline fn letters_of_pairs(first: [u8; block_size], second: [u8; block_size]) -> [u8; block_size] {
  claim every k in 0..32 { result[k] == letter_of_pair(first[2 * k], first[2 * k + 1]) }
  claim every k in 32..64 {
    result[k] == letter_of_pair(second[2 * k - 64], second[2 * k - 63])
  }

  pairs = [first, second]
  var wide = [[u16(0); 32]; 2], letters = [u8(0); block_size]
  for half in 0..2 {
    invariant every h in 0..half {
      every i in 0..32 {
        u8.wrap(wide[h][i]) == letter_of_pair(pairs[h][2 * i], pairs[h][2 * i + 1])
      }
    }

    for k in 0..32 {
      pair = pairs[half].load_le16(2 * k)
      wide[half][k] = if (pair & 0xff) >= first_lead_byte { pair >> 8 } else { pair }
    }
  }

  for k in 0..block_size { letters[k] = u8.wrap(wide[k / 32][k % 32]) }
  letters
}

// Returns the candidates of the block at this byte. `before` has the prints that matched in the
// last block, and is left with this one's.
inline fn Filter.screen_at(
  self,
  text: ProofOnly<List<u8>>,
  at: ProofOnly<Size>,
  first_bank: Bank,
  rows: Rows,
  edit before: u64,
) -> u64 {
  proved require first_bank == @first_bank, are_rows(rows, text, at, @stride)
  proved require @can_resume(text, at, before)
  claim @can_resume(text, at + block_size * @stride, before)
  claim @has_all_from(text, at, result)

  proof rows_are_windows(rows, text, at, @stride)
  groups = @groups_accepting(first_bank, rows)
  matched = @prints.matching(rows)
  in_groups = masks.bitmask_x64(k => groups[k] != 0)
  pairs = prints.paired(matched.any, replace(edit before, matched.any))
  candidates = matched.alone | in_groups | pairs
  proof prints_are_remembered(self, text, at, matched.any)

  prove every k in 0..block_size {
    if @is_candidate(text, at + k * @stride) { has_bit(candidates, k) }
  } by {
    prove (at + k * @stride) / @stride % 4 == k % 4
  }

  candidates
}

// Returns something other than 0 for each position that a bank or the crowd accepts.
inline fn Filter.groups_accepting(self, first_bank: Bank, rows: Rows) -> [u8; block_size] {
  proved require first_bank == @first_bank, are_shifted(rows)
  claim every k in 0..block_size {
    (result[k] != 0) == @passes_without_prints(window_in(rows, k))
  }

  var groups = first_bank.accepting(rows)
  if @overflow is some(overflow) {
    for i, bank in overflow.more_banks {
      invariant every k in 0..block_size {
        (groups[k] != 0)
          == (first_bank.passes(window_in(rows, k))
            or any b in 0..i { overflow.more_banks[b].passes(window_in(rows, k)) })
      }

      add_to(edit groups, bank.accepting(rows))
    }

    if overflow.crowd is some(many) { add_to(edit groups, many.accepting(rows)) }
  }

  groups
}

inline fn add_to(edit groups: [u8; block_size], more: [u8; block_size]) {
  claim every k in 0..block_size { (groups[k] != 0) == ((old groups)[k] != 0 or more[k] != 0) }

  for k in 0..block_size { groups[k] |= more[k] }
}

inline fn rows_of(text: [u8]) -> Rows {
  require text.size >= block_reach
  claim are_rows_of_bytes(result, text)

  var rows = [[u8(0); block_size]; cue_size]
  for j in 0..cue_size {
    for k in 0..block_size { rows[j][k] = text[j + k] }
  }

  rows
}

// The same for a block that runs past the end of the text, where it has zeros.
inline fn padded_rows_of(text: [u8]) -> Rows {
  claim are_rows_of_bytes(result, text)

  shifted_rows(padded_bytes(text), padded_bytes(text[min(16, text.size)..]))
}

inline fn padded_bytes(text: [u8]) -> [u8; block_size] {
  claim every k in 0..block_size { result[k] == (text.get(k) else 0) }

  var bytes = [u8(0); block_size]
  size = min(text.size, block_size)
  bytes[..size].copy_from(text[..size])
  bytes
}

// `later` starts 16 letters after `first`, since processors shift bytes within each 16.
inline fn shifted_rows(first: [u8; block_size], later: [u8; block_size]) -> Rows {
  claim every j in 0..cue_size {
    every k in 0..block_size {
      result[j][k] == if k % 16 + j < 16 { first[k + j] } else { later[k + j - 16] }
    }
  }

  var rows = [[u8(0); block_size]; cue_size]
  for j in 0..cue_size {
    for k in 0..block_size {
      rows[j][k] = if k % 16 + j < 16 { first[k + j] } else { later[k + j - 16] }
    }
  }

  rows
}
