// Screens a text for the cues of a book's phrases, 64 positions at a time.

import masks
import cpu/simd
import cpu/simd512
import ./banks { Bank, bank_letters, banks_for }
import ./cues { Cue, Spelling, Tally, cue_size, letter_bits, window_bits }
import ./index { Index }
import ./prints { Prints }

// A block is the positions that are screened together, and a batch is the blocks that are screened
// before any of their candidates is looked at.
const block_size = 64
const block_reach = block_size + cue_size - 1
const blocks_per_batch = 32
const batch_size = blocks_per_batch * block_size

// Row j has the letter that's j further on than each of a block's positions.
type Rows = [[u8; block_size]; cue_size]

// Each different cue has a number of its own.
pub type Mark = u32

type MarkedCue { cue: Cue, mark: Mark }

// Cues are filed under the bits that all of them know.
type CueIndex { shared_bits: u64, cues: Index<MarkedCue> }

// Most cues are among the prints. The banks have the rest, such as those of short phrases.
pub type Sieve { prints: Prints, print_cues: CueIndex, banks: List<Bank>, bank_cues: CueIndex }

// Returns a sieve for these phrases, and each phrase's number with the mark that will announce it.
pub fn Sieve.new(phrases: [Str]) -> (Sieve, List<(Size, Mark)>) {
  spellings = phrases.map(Spelling.new)
  tally = Tally.new(spellings)
  var prints = Prints.new(spellings.size), announced = List<(Size, Mark)>()
  var in_prints = Map<Cue, Mark>(), in_banks = Map<Cue, Mark>()

  // The shortest go first, since they have the fewest cues to choose from.
  for phrase in spellings.sorted_indexes((a, b) => a.size() < b.size()) {
    spelling = spellings[phrase]
    new_mark = Mark(in_prints.size + in_banks.size)
    mark = if add_first(edit prints, tally.cues(spelling, cue_size)) is some(cue) {
      in_prints.get_or_insert(cue, new_mark)
    } else {
      in_banks.get_or_insert(tally.cues(spelling, bank_letters)[0], new_mark)
    }

    announced.push((phrase, mark))
  }

  sieve = Sieve {
    prints,
    print_cues: CueIndex.new(in_prints),
    banks: banks_for(in_banks.keys(), tally.letter_shares()),
    bank_cues: CueIndex.new(in_banks),
  }

  (sieve, announced)
}

// Adds the first cue that the prints will take, and returns it.
fn add_first(edit prints: Prints, choices: [Cue]) -> Cue? {
  for cue in choices {
    if prints.add(cue) { return cue }
  }

  none
}

fn CueIndex.new(marks: Map<Cue, Mark>) -> CueIndex {
  var shared_bits = window_bits
  for cue, _ in marks { shared_bits &= cue.known }
  cues = marks.map((cue, mark) => MarkedCue { cue, mark })
  CueIndex { shared_bits, cues: Index.new(cues, marked => marked.cue.letters & shared_bits) }
}

inline fn CueIndex.each_fitting(self, window: u64, at: Size, visit: fn(Size, Mark)) {
  for marked in @cues.near(window & @shared_bits) {
    cue = marked.cue
    if cue.fits(window) and cue.distance <= at { visit(at - cue.distance, marked.mark) }
  }
}

// Visits each cue in the text, in order, with the byte that its phrase would start at and its mark.
// Returns how many positions got past the vector instructions.
pub inline fn Sieve.each_cue(self, text: [u8], visit: fn(Size, Mark)) -> Int {
  var hits = [u64(0); blocks_per_batch], candidates = 0
  for start in 0..text.size by batch_size {
    var blocks = @screen_batch(text[start..], edit hits)
    while blocks != 0 {
      block = blocks.trailing_zeros()
      var left = hits[block]
      while left != 0 {
        at = start + block * block_size + left.trailing_zeros()
        window = text.le64(at) else text[at..].load_le64_padded()
        @print_cues.each_fitting(window, at, visit)
        @bank_cues.each_fitting(window, at, visit)
        candidates += 1
        left &= left - 1
      }

      blocks &= blocks - 1
    }
  }

  candidates
}

// Screens the batch that `text` starts with. Each block gets a bit in `hits` for each candidate,
// and a bit in the result if it has any.
simd fn Sieve.screen_batch(self, text: [u8], edit hits: [u64; blocks_per_batch]) -> u32 {
  simd.enable_gathers()
  simd512.enable()
  var blocks: u32 = 0
  for block in 0..min(text.size.ceil_div(block_size), blocks_per_batch) {
    rest = text[block * block_size..]
    found = if rest.size >= block_reach {
      @screen_block(rows_of(rest))
    } else {
      @screen_block(padded_rows_of(rest)) & (u64.max_value() >> max(block_size - rest.size, 0))
    }

    // An `if` here would be hard to predict, and each wrong guess would stall the next blocks.
    hits[block] = found
    blocks |= u32(found != 0) << block
  }

  blocks
}

inline fn Sieve.screen_block(self, rows: Rows) -> u64 {
  var groups = [u8(0); block_size]
  for bank in @banks {
    accepting = bank.accepting(rows)
    for k in 0..block_size { groups[k] |= accepting[k] }
  }

  @prints.passing(rows) | masks.bitmask_x64(k => groups[k] != 0)
}

inline fn rows_of(text: [u8]) -> Rows {
  require text.size >= block_reach

  var rows = [[u8(0); block_size]; cue_size]
  for j in 0..cue_size {
    for k in 0..block_size { rows[j][k] = text[j + k] & letter_bits }
  }

  rows
}

// The same for a block that runs past the end of the text, where it has zeros.
inline fn padded_rows_of(text: [u8]) -> Rows {
  shifted_rows(padded_letters(text), padded_letters(text[min(16, text.size)..]))
}

inline fn padded_letters(text: [u8]) -> [u8; block_size] {
  var bytes = [u8(0); block_size], letters = [u8(0); block_size]
  size = min(text.size, block_size)
  bytes[..size].copy_from(text[..size])
  for k in 0..block_size { letters[k] = bytes[k] & letter_bits }
  letters
}

// `later` starts 16 letters after `first`, since processors shift bytes within each 16.
inline fn shifted_rows(first: [u8; block_size], later: [u8; block_size]) -> Rows {
  var rows = [[u8(0); block_size]; cue_size]
  for j in 0..cue_size {
    for k in 0..block_size {
      rows[j][k] = if k % 16 + j < 16 { first[k + j] } else { later[k + j - 16] }
    }
  }

  rows
}
