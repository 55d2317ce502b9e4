// Screens a text for the cues of a book's phrases, 64 positions at a time.

import masks
import cpu/simd
import cpu/simd512
import ./banks { Bank, bank_letters, banks_for }
import ./cues { Cue, Spelling, Stride, Tally, cue_size, first_lead_byte, window_bits }
import ./index { Index }
import ./prints { Phase, Prints, pair_gap }

// A block is the positions that are screened together, and a batch is the blocks that are screened
// before any of their candidates is looked at.
const block_size = 64
const block_reach = block_size + cue_size - 1
const blocks_per_batch = 32
const batch_size = blocks_per_batch * block_size

// Row j has the letter that's j further on than each of a block's positions.
type Rows = [[u8; block_size]; cue_size]

// Each different cue has a number of its own.
pub type Mark = u32

type MarkedCue { cue: Cue, mark: Mark }

// Cues are filed under the bits that all of them know.
type CueIndex { shared_bits: u64, cues: Index<MarkedCue> }

// Most cues are among the prints. The banks have the rest, such as those of short phrases.
pub type Sieve {
  stride: Stride,
  prints: Prints,
  print_cues: CueIndex,
  banks: List<Bank>,
  bank_cues: CueIndex,
}

// Returns a sieve for these phrases, and each phrase's number with the mark that will announce it.
// With a stride of 2, a phrase has one mark for where it starts at an even byte, and one for odd.
pub fn Sieve.new(phrases: [Str]) -> (Sieve, List<(Size, Mark)>) {
  stride = cues.stride_for(phrases)
  spellings = List.filled_by(phrases.size * stride, i => {
    Spelling.new(phrases[i / stride], i % stride, stride)
  })

  tally = Tally.new(spellings)
  var all_prints = Prints.new(spellings.size), announced = List<(Size, Mark)>()
  var in_prints = Map<Cue, Mark>(), in_banks = Map<Cue, Mark>()

  // The shortest go first, since they have the fewest cues to choose from.
  for i in spellings.sorted_indexes((a, b) => a.size() < b.size()) {
    spelling = spellings[i]
    if add_prints(edit all_prints, spelling, tally) is some(chosen) {
      for cue in chosen {
        mark = in_prints.get_or_insert(cue, Mark(in_prints.size + in_banks.size))
        announced.push((i / stride, mark))
      }
    } else {
      cue = spelling.cue(tally.rarest(spelling, bank_letters).first() else 0, bank_letters)
      mark = in_banks.get_or_insert(cue, Mark(in_prints.size + in_banks.size))
      announced.push((i / stride, mark))
    }
  }

  sieve = Sieve {
    stride,
    prints: all_prints,
    print_cues: CueIndex.new(in_prints),
    banks: banks_for(in_banks.keys(), tally.letter_shares()),
    bank_cues: CueIndex.new(in_banks),
  }

  (sieve, announced)
}

// For each phase that the phrase could start in, adds the rarest pair of cues that has room, or
// else the rarest single one. Returns the cues that the screen will report, unless a phase has
// none.
fn add_prints(edit all: Prints, spelling: Spelling, tally: Tally) -> List<Cue>? {
  pairs = tally.rarest(spelling, pair_gap + cue_size)
  singles = tally.rarest(spelling, cue_size)
  var chosen = List<Cue>()
  for phase in 0..4 {
    chosen.push_unique(try add_print(edit all, spelling, phase, pairs, singles))
  }

  chosen
}

fn add_print(
  edit all: Prints,
  spelling: Spelling,
  phase: Phase,
  pairs: [Size],
  singles: [Size],
) -> Cue? {
  for at in pairs {
    second = spelling.cue(at + pair_gap, cue_size)
    if all.add_pair(spelling.cue(at, cue_size), second, (phase + at) % 4) { return second }
  }

  for at in singles {
    cue = spelling.cue(at, cue_size)
    if all.add_alone(cue, (phase + at) % 4) { return cue }
  }

  none
}

fn CueIndex.new(marks: Map<Cue, Mark>) -> CueIndex {
  var shared_bits = window_bits
  for cue, _ in marks { shared_bits &= cue.known }
  all = marks.map((cue, mark) => MarkedCue { cue, mark })
  CueIndex { shared_bits, cues: Index.new(all, marked => marked.cue.letters & shared_bits) }
}

inline fn CueIndex.each_fitting(self, window: u64, at: Size, visit: fn(Size, Mark)) {
  for marked in @cues.near(window & @shared_bits) {
    cue = marked.cue
    if cue.fits(window) and cue.distance <= at { visit(at - cue.distance, marked.mark) }
  }
}

// Visits each cue in the text, in order, with the byte that its phrase would start at and its mark.
// Returns how many positions got past the vector instructions.
pub inline fn Sieve.each_cue(self, text: [u8], visit: fn(Size, Mark)) -> Int {
  var hits = [u64(0); blocks_per_batch], candidates = 0
  for start in 0..text.size by batch_size * @stride {
    var blocks = @screen_batch(text[start..], edit hits)
    while blocks != 0 {
      block = blocks.trailing_zeros()
      var left = hits[block]
      while left != 0 {
        at = start + (block * block_size + left.trailing_zeros()) * @stride
        window = cues.window_at(text, at, @stride)
        @print_cues.each_fitting(window, at, visit)
        @bank_cues.each_fitting(window, at, visit)
        candidates += 1
        left &= left - 1
      }

      blocks &= blocks - 1
    }
  }

  candidates
}

// Screens the batch that `text` starts with. Each block gets a bit in `hits` for each candidate,
// and a bit in the result if it has any.
inline fn Sieve.screen_batch(self, text: [u8], edit hits: [u64; blocks_per_batch]) -> u32 {
  if @stride == 1 { @screen_bytes(text, edit hits) } else { @screen_pairs(text, edit hits) }
}

simd fn Sieve.screen_bytes(self, text: [u8], edit hits: [u64; blocks_per_batch]) -> u32 {
  simd.enable_gathers()
  simd512.enable()
  var blocks: u32 = 0, before = u64.max_value()
  for block in 0..min(text.size.ceil_div(block_size), blocks_per_batch) {
    rest = text[block * block_size..]
    found = if rest.size >= block_reach {
      @screen_block(rows_of(rest), edit before)
    } else {
      @screen_block(padded_rows_of(rest), edit before)
        & (u64.max_value() >> max(block_size - rest.size, 0))
    }

    // An `if` here would be hard to predict, and each wrong guess would stall the next blocks.
    hits[block] = found
    blocks |= u32(found != 0) << block
  }

  blocks
}

simd fn Sieve.screen_pairs(self, text: [u8], edit hits: [u64; blocks_per_batch]) -> u32 {
  simd.enable_gathers()
  simd512.enable()
  size = text.size.ceil_div(2)
  var blocks: u32 = 0, before = u64.max_value(), letters = letters_of_pairs(text)
  for block in 0..min(size.ceil_div(block_size), blocks_per_batch) {
    next = letters_of_pairs(text[min(2 * (block + 1) * block_size, text.size)..])
    var later = [u8(0); block_size]
    for k in 0..block_size {
      later[k] = if k < 48 { letters[k + 16] } else { next[k - 48] }
    }

    in_text = u64.max_value() >> max((block + 1) * block_size - size, 0)
    found = @screen_block(shifted_rows(letters, later), edit before) & in_text
    hits[block] = found
    blocks |= u32(found != 0) << block
    letters = next
  }

  blocks
}

inline fn letters_of_pairs(text: [u8]) -> [u8; block_size] {
  var pairs = [padded_bytes(text), padded_bytes(text[min(block_size, text.size)..])]
  var wide = [[u16(0); 32]; 2], letters = [u8(0); block_size]
  for half in 0..2 {
    for k in 0..32 {
      pair = pairs[half].load_le16(2 * k)
      wide[half][k] = if (pair & 0xff) >= first_lead_byte { pair >> 8 } else { pair }
    }
  }

  for k in 0..block_size { letters[k] = u8.wrap(wide[k / 32][k % 32]) }
  letters
}

inline fn Sieve.screen_block(self, rows: Rows, edit before: u64) -> u64 {
  var groups = [u8(0); block_size]
  for bank in @banks {
    accepting = bank.accepting(rows)
    for k in 0..block_size { groups[k] |= accepting[k] }
  }

  matched = @prints.matching(rows)
  alone = matched.alone | masks.bitmask_x64(k => groups[k] != 0)
  alone | prints.paired(matched.any, replace(edit before, matched.any))
}

inline fn rows_of(text: [u8]) -> Rows {
  require text.size >= block_reach

  var rows = [[u8(0); block_size]; cue_size]
  for j in 0..cue_size {
    for k in 0..block_size { rows[j][k] = text[j + k] }
  }

  rows
}

// The same for a block that runs past the end of the text, where it has zeros.
inline fn padded_rows_of(text: [u8]) -> Rows {
  shifted_rows(padded_bytes(text), padded_bytes(text[min(16, text.size)..]))
}

inline fn padded_bytes(text: [u8]) -> [u8; block_size] {
  var bytes = [u8(0); block_size]
  size = min(text.size, block_size)
  bytes[..size].copy_from(text[..size])
  bytes
}

// `later` starts 16 letters after `first`, since processors shift bytes within each 16.
inline fn shifted_rows(first: [u8; block_size], later: [u8; block_size]) -> Rows {
  var rows = [[u8(0); block_size]; cue_size]
  for j in 0..cue_size {
    for k in 0..block_size {
      rows[j][k] = if k % 16 + j < 16 { first[k + j] } else { later[k + j - 16] }
    }
  }

  rows
}
