// Reads a text as the vector screen sees it: as letters, as a window of them at each position, and
// as a block of positions at a time.
//
// A letter is the low five bits of a byte. That ignores ASCII capitals at no cost, and it only adds
// false candidates, since each one is compared in full afterward.

part proofs/windows

pub const letter_count = 32
pub const letter_bits: u8 = letter_count - 1
pub const cue_size = 7

// A window is eight letters, one in each byte, with the first in the lowest.
pub const window_bits = u64(letter_bits) * 0x0101_0101_0101_0101

// The bits of a window's first seven, four and three letters.
pub const cue_bits = window_bits >> 8
pub const four_letter_bits = u32.wrap(window_bits)
pub const three_letter_bits = four_letter_bits >> 8

// A block is the positions that are screened together. Each has one bit of a u64.
pub const block_size = 64

// A gather has a lane for each run of four letters.
pub const runs_per_block = block_size / 4

// Row j has the letter that's j further on than each of a block's positions.
pub type Rows = [[u8; block_size]; cue_size]

// How many bytes there are from one letter to the next. Half of the bytes in a script such as
// Cyrillic say almost nothing, so there only the even positions are read. Each of its characters
// covers one of those, and gives the letter of its second byte.
pub type Stride = Int where 1 <= it <= 2

// The lowest byte that begins a character of several.
pub const first_lead_byte: u8 = 0xc0

pub fn stride_for(phrases: [Str]) -> Stride {
  claim every phrase in phrases { phrase.is_empty() or result <= phrase.size }

  // A single byte could fall between the even positions.
  if phrases.any(phrase => phrase.size < 2) { return 1 }

  two_byte_count = phrases.sum(phrase => phrase.bytes.count(byte => byte is 0xc0..=0xdf))
  if 3 * two_byte_count > phrases.sum(phrase => phrase.size) { 2 } else { 1 }
}

// The letter that's read at this byte, which is 0 past the end of the text.
pub spec fn letter_at(text: [u8], at: Int, stride: Stride) -> u8 {
  byte = text.get(at) else 0
  (if stride == 2 and byte >= first_lead_byte { text.get(at + 1) else 0 } else { byte })
    & letter_bits
}

// The seven letters from this byte on, which are all that a cue can know.
pub spec fn window_of(text: [u8], at: Int, stride: Stride) -> u64 {
  opaque

  claim (result & ~cue_bits) == 0
  claim every j in 0..cue_size {
    letter_in(result, j) == letter_at(text, at + j * stride, stride)
  }

  packed(
    letter_at(text, at, stride),
    letter_at(text, at + stride, stride),
    letter_at(text, at + 2 * stride, stride),
    letter_at(text, at + 3 * stride, stride),
    letter_at(text, at + 4 * stride, stride),
    letter_at(text, at + 5 * stride, stride),
    letter_at(text, at + 6 * stride, stride),
  )
}

pub spec fn letter_in(window: u64, j: Int) -> u8 {
  if 0 <= j < 8 { u8.wrap(window >> (8 * j)) } else { 0 }
}

// The window at position k of a block.
pub spec fn window_in(rows: Rows, k: Int) -> u64 {
  opaque

  require 0 <= k < block_size
  claim (result & ~cue_bits) == 0
  claim every j in 0..cue_size { letter_in(result, j) == (rows[j][k] & letter_bits) }

  packed(rows[0][k], rows[1][k], rows[2][k], rows[3][k], rows[4][k], rows[5][k], rows[6][k])
}

// Each row is the first one, moved along by its number.
pub spec fn are_shifted(rows: Rows) -> Bool {
  every j in 0..cue_size {
    every k in 0..block_size { (rows[j][k] & letter_bits) == letter_among(rows, j + k) }
  }
}

pub spec fn letter_among(rows: Rows, at: Int) -> u8 {
  require 0 <= at < block_size + cue_size - 1

  last = block_size - 1
  (if at < block_size { rows[0][at] } else { rows[at - last][last] }) & letter_bits
}

// Returns the window at this byte, with zeros for the letters past the end of the text.
pub inline fn window_at(text: [u8], at: Size, stride: Stride) -> u64 {
  claim (result & cue_bits) == window_of(text, at, stride) by {
    prove every j in 0..cue_size {
      letter_in(result, j) == letter_at(text, at + j * stride, stride)
    }

    same_letters(result, window_of(text, at, stride))
  }

  if stride == 1 { return bytes_at(text, at) & window_bits }
  letters_of_pairs(bytes_at(text, at)) | (letters_of_pairs(bytes_at(text, at + 8)) << 32)
}

inline fn bytes_at(text: [u8], at: Int) -> u64 {
  require at >= 0
  claim every j in 0..8 { letter_in(result, j) == (text.get(at + j) else 0) }

  text.le64(at) else text[min(at, text.size)..].load_le64_padded()
}

// Returns the letters of four pairs of bytes.
inline fn letters_of_pairs(pairs: u64) -> u64 {
  claim result >> 32 == 0
  claim every j in 0..4 {
    first = letter_in(pairs, 2 * j)
    letter_in(result, j)
      == ((if first >= first_lead_byte { letter_in(pairs, 2 * j + 1) } else { first })
        & letter_bits)
  }

  leads = (pairs >> 7) & (pairs >> 6) & 0x0001_0001_0001_0001
  kept = window_bits & 0x00ff_00ff_00ff_00ff
  wide = (pairs ^ ((pairs ^ (pairs >> 8)) & (leads * 0xff))) & kept
  halves = (wide | (wide >> 8)) & 0x0000_ffff_0000_ffff
  (halves | (halves >> 16)) & 0xffff_ffff
}
