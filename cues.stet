// Chooses the few letters of each phrase that the vector screen looks for, which are its cue.
//
// A phrase's opening makes a poor cue, since it's often a name or "the", and comments are full of
// those. So the cue is the part that seems rarest, and it comes with its distance from the start.
//
// A letter here is the low five bits of a byte. That ignores ASCII capitals at no cost, and it only
// adds false candidates, since each one is compared in full afterward.

import ./letter_case

pub const letter_count = 32
pub const letter_bits: u8 = letter_count - 1
pub const cue_size = 7

// A window is eight letters, one in each byte, with the first in the lowest.
pub const window_bits: u64 = 0x1f1f_1f1f_1f1f_1f1f

// A window fits a cue if it equals `letters` in the bits of `known`. The other bits lie past the
// phrase's end, or depend on its capitals. The phrase starts `distance` bytes before the window.
pub data Cue { letters: u64, known: u64, distance: Size }

pub inline fn Cue.fits(self, window: u64) -> Bool { (window & @known) == @letters }

// How many bytes there are from one letter to the next. Half of the bytes in a script such as
// Cyrillic say almost nothing, so there only the even positions are read. Each of its characters
// covers one of those, and gives the letter of its second byte.
pub type Stride = Int where 1 <= it <= 2

// The lowest byte that begins a character of several.
pub const first_lead_byte: u8 = 0xc0

pub fn stride_for(phrases: [Str]) -> Stride {
  // A single byte could fall between the even positions.
  if phrases.any(phrase => phrase.size < 2) { return 1 }

  two_byte_count = phrases.sum(phrase => phrase.bytes.count(byte => byte is 0xc0..=0xdf))
  if 3 * two_byte_count > phrases.sum(phrase => phrase.size) { 2 } else { 1 }
}

// Returns the window at this byte, with zeros for the letters past the end of the text.
pub inline fn window_at(text: [u8], at: Size, stride: Stride) -> u64 {
  if stride == 1 { return bytes_at(text, at) & window_bits }
  letters_of_pairs(bytes_at(text, at)) | (letters_of_pairs(bytes_at(text, at + 8)) << 32)
}

inline fn bytes_at(text: [u8], at: Int) -> u64 {
  text.le64(at) else text[min(at, text.size)..].load_le64_padded()
}

// Returns the letters of four pairs of bytes.
inline fn letters_of_pairs(pairs: u64) -> u64 {
  leads = (pairs >> 7) & (pairs >> 6) & 0x0001_0001_0001_0001
  wide = (pairs ^ ((pairs ^ (pairs >> 8)) & (leads * 0xff))) & 0x001f_001f_001f_001f
  halves = (wide | (wide >> 8)) & 0x0000_ffff_0000_ffff
  (halves | (halves >> 16)) & 0xffff_ffff
}

// The letters that are read from a phrase if the first is at byte `skipped`, and the bits of each
// that no change of case would alter.
pub type Spelling { phrase: Str, skipped: Size, stride: Stride, letters: List<u8>, known: List<u8> }
  where known.size == letters.size

pub fn Spelling.new(phrase: Str, skipped: Size, stride: Stride) -> Spelling {
  fixed = letter_case.fixed_bits(phrase)
  var letters = List<u8>(), known = List<u8>()
  for at in skipped..phrase.size by stride {
    source = if stride == 2 and phrase[at] >= first_lead_byte { at + 1 } else { at }
    letters.push(phrase[source] & fixed[source] & letter_bits)
    known.push(fixed[source] & letter_bits)
  }

  Spelling { phrase, skipped, stride, letters, known }
}

pub fn Spelling.size(self) -> Size { @letters.size }

// Returns the cue of up to `size` letters that starts at this one.
pub fn Spelling.cue(self, at: Size, size: Size) -> Cue {
  end = min(at + size, @letters.size)
  Cue {
    letters: @letters[at..end].load_le64_padded(),
    known: @known[at..end].load_le64_padded(),
    distance: @byte_of(at),
  }
}

fn Spelling.byte_of(self, letter: Size) -> Size { @skipped + letter * @stride }

fn Spelling.has_space(self, from: Size, to: Size) -> Bool {
  @phrase.bytes[@byte_of(from)..@byte_of(to)].has(' ')
}

// Counts what a book's phrases are made of. They're the only sample of its language that we have,
// and the names and words that recur in them are the ones that recur in comments.
pub type Tally { letters: [Int; letter_count], runs: List<Int> } where runs.size >= 2

const run_size = 4

pub fn Tally.new(spellings: [Spelling]) -> Tally {
  total = spellings.sum(spelling => spelling.letters.size)
  var tally = Tally { letters: [1; letter_count], runs: List.filled(2 * total + 2, 0) }
  for spelling in spellings {
    for letter in spelling.letters { tally.letters[letter] += 1 }
    for at in 0..=spelling.letters.size - run_size {
      tally.runs[tally.run_number(spelling, at)] += 1
    }
  }

  tally
}

// Runs of four letters are counted by their hashes, since the counts only guide a guess.
fn Tally.run_number(self, spelling: Spelling, at: Size) -> Int {
  Int((u64(spelling.letters.load_le32(at)) *% 0x9e37_79b9_7f4a_7c15).mul_high(u64(@runs.size)))
}

// Returns the share of a text that each letter is expected to make up.
pub fn Tally.letter_shares(self) -> List<F64> {
  total = F64(@letters.sum())
  @letters.map(count => F64(count) / total)
}

// Some letters in a row from a phrase, and a guess at how often a text will have them.
pub data Choice { at: Size, size: Size, commonness: F64 }

// Returns each choice of this many letters that the phrase offers.
pub fn Tally.choices(self, spelling: Spelling, size: Size) -> List<Choice> {
  require size >= run_size

  counts = List.filled_by(max(spelling.size() - run_size + 1, 0), at => {
    @runs[@run_number(spelling, at)]
  })

  List.filled_by(max(spelling.size() - size + 1, 0), at => {
    by_runs = commonness_of(counts[at..=at + size - run_size])
    by_size = if size > cue_size { 1.0 } else { 20.0 }
    Choice { at, size, commonness: by_runs * by_size * spelling.commonness_by_words(at, size) }
  })
}

// A cue is no more common than its rarest run. In a pair, both cues have to be rare, since a common
// one also makes a pair with those of other phrases.
fn commonness_of(counts: [Int]) -> F64 {
  runs_per_cue = cue_size - run_size + 1
  first = counts.first_items(runs_per_cue).min() else 0
  last = counts.last_items(runs_per_cue).min() else 0
  F64(max(first, last)) * F64(counts.sum())
}

// Letters from two words are far rarer together than those of one, which turn up whenever it does.
fn Spelling.commonness_by_words(self, at: Size, size: Size) -> F64 {
  if @has_space(at + 2, at + size - 2) { return 1.0 }
  if @has_space(at + 1, at + size - 1) { 3.0 } else { 6.0 }
}
