// Screens a text for the cues of a book's phrases, 64 positions at a time.

import hint
import masks
import cpu/simd
import cpu/simd512
import ./banks { Bank, bank_letters, banks_for }
import ./cues { Cue, Spelling, Stride, Tally, cue_size, first_lead_byte, window_bits }
import ./index { Index }
import ./prints { Phase, Prints, pair_gap }

// A block is the positions that are screened together.
const block_size = 64
const block_reach = block_size + cue_size - 1

// Row j has the letter that's j further on than each of a block's positions.
type Rows = [[u8; block_size]; cue_size]

// Each different cue has a number of its own.
pub type Mark = u32

type MarkedCue { cue: Cue, mark: Mark }

// Cues are filed under the bits that all of them know.
type CueIndex { shared_bits: u64, cues: Index<MarkedCue> }

// Most cues are among the prints. The banks have the rest, such as those of short phrases.
pub type Sieve {
  stride: Stride,
  prints: Prints,
  print_cues: CueIndex,
  first_bank: Bank,  // Most books only need this one, so it stays in registers.
  more_banks: List<Bank>,
  bank_cues: CueIndex,
}

// Returns a sieve for these phrases, and each phrase's number with the mark that will announce it.
// With a stride of 2, a phrase has one mark for where it starts at an even byte, and one for odd.
pub fn Sieve.new(phrases: [Str]) -> (Sieve, List<(Size, Mark)>) {
  stride = cues.stride_for(phrases)
  spellings = List.filled_by(phrases.size * stride, i => {
    Spelling.new(phrases[i / stride], i % stride, stride)
  })

  tally = Tally.new(spellings)
  var all_prints = Prints.new(spellings.size), announced = List<(Size, Mark)>()
  var in_prints = Map<Cue, Mark>(), in_banks = Map<Cue, Mark>()

  // The shortest go first, since they have the fewest cues to choose from.
  for i in spellings.sorted_indexes((a, b) => a.size() < b.size()) {
    spelling = spellings[i]
    if add_prints(edit all_prints, spelling, tally) is some(chosen) {
      for cue in chosen {
        mark = in_prints.get_or_insert(cue, Mark(in_prints.size + in_banks.size))
        announced.push((i / stride, mark))
      }
    } else {
      cue = spelling.cue(tally.rarest(spelling, bank_letters).first() else 0, bank_letters)
      mark = in_banks.get_or_insert(cue, Mark(in_prints.size + in_banks.size))
      announced.push((i / stride, mark))
    }
  }

  var all_banks = banks_for(in_banks.keys(), tally.letter_shares())
  sieve = Sieve {
    stride,
    prints: all_prints,
    print_cues: CueIndex.new(in_prints),
    first_bank: all_banks.remove(0),
    more_banks: all_banks,
    bank_cues: CueIndex.new(in_banks),
  }

  (sieve, announced)
}

// For each phase that the phrase could start in, adds the rarest pair of cues that has room, or
// else the rarest single one. Returns the cues that the screen will report, unless a phase has
// none.
fn add_prints(edit all: Prints, spelling: Spelling, tally: Tally) -> List<Cue>? {
  pairs = tally.rarest(spelling, pair_gap + cue_size)
  singles = tally.rarest(spelling, cue_size)
  var chosen = List<Cue>()
  for phase in 0..4 {
    chosen.push_unique(try add_print(edit all, spelling, phase, pairs, singles))
  }

  chosen
}

fn add_print(
  edit all: Prints,
  spelling: Spelling,
  phase: Phase,
  pairs: [Size],
  singles: [Size],
) -> Cue? {
  for at in pairs {
    second = spelling.cue(at + pair_gap, cue_size)
    if all.add_pair(spelling.cue(at, cue_size), second, (phase + at) % 4) { return second }
  }

  for at in singles {
    cue = spelling.cue(at, cue_size)
    if all.add_alone(cue, (phase + at) % 4) { return cue }
  }

  none
}

fn CueIndex.new(marks: Map<Cue, Mark>) -> CueIndex {
  var shared_bits = window_bits
  for cue, _ in marks { shared_bits &= cue.known }
  all = marks.map((cue, mark) => MarkedCue { cue, mark })
  CueIndex { shared_bits, cues: Index.new(all, marked => marked.cue.letters & shared_bits) }
}

inline fn CueIndex.each_fitting(self, window: u64, at: Size, visit: fn(Size, Mark)) {
  for marked in @cues.near(window & @shared_bits) {
    cue = marked.cue
    if cue.fits(window) and cue.distance <= at { visit(at - cue.distance, marked.mark) }
  }
}

// Bit k of `candidates` is set if the block's position k is one. Screening goes on from `next`, and
// `matched` is what a pair that ends there needs to know.
pub type Block { next: Size, candidates: u64, matched: u64 }

// Returns the first block that has a candidate, or else one that has none.
pub inline fn Sieve.first_block(self, text: [u8]) -> Block {
  @block_after(text, Block { next: 0, candidates: 0, matched: 0 })
}

pub inline fn Block.is_empty(self) -> Bool { @candidates == 0 }

// Visits each cue in the text from this block on, in order, with the byte that its phrase would
// start at and its mark. Returns how many positions got past the vector instructions.
pub inline fn Sieve.each_cue(self, text: [u8], first: Block, visit: fn(Size, Mark)) -> Int {
  var block = first, count = 0
  while not block.is_empty() {
    var left = block.candidates
    while left != 0 {
      at = block.next - (block_size - left.trailing_zeros()) * @stride
      window = cues.window_at(text, at, @stride)
      @print_cues.each_fitting(window, at, visit)
      @bank_cues.each_fitting(window, at, visit)
      count += 1
      left &= left - 1
    }

    block = @block_after(text, block)
  }

  count
}

inline fn Sieve.block_after(self, text: [u8], last: Block) -> Block {
  if @stride == 1 {
    @screen_bytes(text, last.next, last.matched)
  } else {
    @screen_pairs(text, last.next, last.matched)
  }
}

simd fn Sieve.screen_bytes(self, text: [u8], from: Size, before: u64) -> Block {
  simd.enable_gathers()
  simd512.enable()
  bank = @first_bank.loaded()
  var at = from, matched = before
  while at + block_reach <= text.size {
    candidates = @screen_block(bank, rows_of(text[at..]), edit matched)
    at += block_size
    if candidates != 0 { return Block { next: at, candidates, matched } }
  }

  while at < text.size {
    rest = text[at..]
    in_text = u64.max_value() >> max(block_size - rest.size, 0)
    candidates = @screen_block(bank, padded_rows_of(rest), edit matched) & in_text
    at += block_size
    if candidates != 0 { return Block { next: at, candidates, matched } }
  }

  Block { next: at, candidates: 0, matched }
}

simd fn Sieve.screen_pairs(self, text: [u8], from: Size, before: u64) -> Block {
  simd.enable_gathers()
  simd512.enable()
  bank = @first_bank.loaded()
  var at = from, matched = before, letters = padded_pairs(text[min(from, text.size)..])
  while at + 4 * block_size <= text.size {
    next = letters_of_pairs(
      padded_bytes(text[at + 2 * block_size..at + 3 * block_size]),
      padded_bytes(text[at + 3 * block_size..at + 4 * block_size]),
    )

    candidates = @screen_block(bank, joined_rows(letters, next), edit matched)
    at += 2 * block_size
    if candidates != 0 { return Block { next: at, candidates, matched } }
    letters = next
  }

  while at < text.size {
    next = padded_pairs(text[min(at + 2 * block_size, text.size)..])
    in_text = u64.max_value() >> max(block_size - (text.size - at).ceil_div(2), 0)
    candidates = @screen_block(bank, joined_rows(letters, next), edit matched) & in_text
    at += 2 * block_size
    if candidates != 0 { return Block { next: at, candidates, matched } }
    letters = next
  }

  Block { next: at, candidates: 0, matched }
}

inline fn joined_rows(letters: [u8; block_size], next: [u8; block_size]) -> Rows {
  var later = [u8(0); block_size]
  for k in 0..block_size {
    later[k] = if k < 48 { letters[k + 16] } else { next[k - 48] }
  }

  shifted_rows(letters, later)
}

inline fn padded_pairs(text: [u8]) -> [u8; block_size] {
  letters_of_pairs(padded_bytes(text), padded_bytes(text[min(block_size, text.size)..]))
}

inline fn letters_of_pairs(first: [u8; block_size], second: [u8; block_size]) -> [u8; block_size] {
  pairs = [first, second]
  var wide = [[u16(0); 32]; 2], letters = [u8(0); block_size]
  for half in 0..2 {
    for k in 0..32 {
      pair = pairs[half].load_le16(2 * k)
      wide[half][k] = if (pair & 0xff) >= first_lead_byte { pair >> 8 } else { pair }
    }
  }

  for k in 0..block_size { letters[k] = u8.wrap(wide[k / 32][k % 32]) }
  letters
}

inline fn Sieve.screen_block(self, first_bank: Bank, rows: Rows, edit before: u64) -> u64 {
  var groups = first_bank.accepting(rows)
  for bank in @more_banks {
    hint.cold_path()
    accepting = bank.accepting(rows)
    for k in 0..block_size { groups[k] |= accepting[k] }
  }

  matched = @prints.matching(rows)
  alone = matched.alone | masks.bitmask_x64(k => groups[k] != 0)
  alone | prints.paired(matched.any, replace(edit before, matched.any))
}

inline fn rows_of(text: [u8]) -> Rows {
  require text.size >= block_reach

  var rows = [[u8(0); block_size]; cue_size]
  for j in 0..cue_size {
    for k in 0..block_size { rows[j][k] = text[j + k] }
  }

  rows
}

// The same for a block that runs past the end of the text, where it has zeros.
inline fn padded_rows_of(text: [u8]) -> Rows {
  shifted_rows(padded_bytes(text), padded_bytes(text[min(16, text.size)..]))
}

inline fn padded_bytes(text: [u8]) -> [u8; block_size] {
  var bytes = [u8(0); block_size]
  size = min(text.size, block_size)
  bytes[..size].copy_from(text[..size])
  bytes
}

// `later` starts 16 letters after `first`, since processors shift bytes within each 16.
inline fn shifted_rows(first: [u8; block_size], later: [u8; block_size]) -> Rows {
  var rows = [[u8(0); block_size]; cue_size]
  for j in 0..cue_size {
    for k in 0..block_size {
      rows[j][k] = if k % 16 + j < 16 { first[k + j] } else { later[k + j - 16] }
    }
  }

  rows
}
