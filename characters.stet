// Finds the characters that a reader sees, with short cuts for those that need no tables.
//
// The short cuts are for basic code points, which are ASCII apart from CR, and the Latin, Greek and
// Cyrillic letters. Two of those never join into one character.

part proofs/characters

import unicode

// Every basic code point is below this.
pub const basic_limit = 0x480

// Where the character that has this byte starts, according to the unicode library.
pub spec fn character_of(text: Str, at: Int) -> Int { unicode.grapheme_start(text, at) }

pub spec fn is_between_characters(text: Str, at: Int) -> Bool { character_of(text, at) == at }

// How many bytes the first `count` characters take, according to the unicode library.
pub spec fn size_of_first(text: Str, count: Int) -> Int {
  unicode.first_graphemes(text, count).size
}

// The unicode library's claims say little about characters, so the claims that need more have this
// as a condition. It should be true of every text, but that's only tested.
pub spec fn has_sound_characters(text: Str) -> Bool {
  is_divided(text) and every from in 0..=text.size {
    if is_between_characters(text, from) { reads_the_same_from(text, from) }
  }
}

// Each character is one run of bytes, and the library's calls and the short cuts agree on its ends.
pub spec fn is_divided(text: Str) -> Bool {
  every at in 0..=text.size {
    start = character_of(text, at)
    (every inside in start..at { character_of(text, inside) == start })
      and (start == at or not is_basic_boundary(text, at))
      and (start != at or is_one_character(text, at, at + first_character_size(text, at)))
  }
}

pub spec fn is_one_character(text: Str, start: Int, end: Int) -> Bool {
  is_between_characters(text, end) and every at in start..end { character_of(text, at) == start }
}

spec fn first_character_size(text: Str, from: Int) -> Int {
  rest = text.slice(from, text.size) else return 0
  unicode.first_graphemes(rest, 1).size
}

// The characters after `from` are the same whether or not the text before it is cut off.
pub spec fn reads_the_same_from(text: Str, from: Int) -> Bool {
  rest = text.slice(from, text.size) else return false
  is_divided(rest) and every at in from..=text.size {
    character_of(text, at) == from + character_of(rest, at - from)
  }
}

// Returns whether this byte begins a basic code point.
inline fn begins_basic(byte: u8) -> Bool {
  ((byte < 0x80) & (byte != '\r')) | (byte is 0xc2..=0xcb | 0xce..=0xd1)
}

inline fn continues(byte: u8) -> Bool { (byte & 0xc0) == 0x80 }

// Returns whether this byte is between two basic code points, or at either end of the text.
inline fn is_basic_boundary(text: Str, at: Size) -> Bool {
  require at <= text.size

  if at == 0 or at == text.size { return true }
  before = if at >= 2 and continues(text[at - 1]) { text[at - 2] } else { text[at - 1] }
  begins_basic(before) & begins_basic(text[at])
}

pub fn character_count(text: Str) -> Size {
  var count: Size = 0
  for byte in text.bytes {
    if not (begins_basic(byte) | continues(byte)) { return unicode.grapheme_count(text) }
    count += Int(not continues(byte))
  }

  count
}

// Returns the last boundary between characters that's at or before `at`.
pub inline fn character_start(text: Str, at: Size) -> Size {
  require at <= text.size
  claim result <= at, text.is_boundary(result)
  claim if is_divided(text) { result == character_of(text, at) }

  if is_basic_boundary(text, at) { at } else { unicode.grapheme_start(text, at) }
}

// Returns the first boundary between characters that's at or after `at`.
pub fn character_end(text: Str, at: Size) -> Size {
  require at <= text.size
  claim at <= result, text.is_boundary(result)
  claim if is_divided(text) { is_between_characters(text, result) }
  claim if is_divided(text) {
    every later in at..result { character_of(text, later) == character_of(text, at - 1) }
  }

  var end = character_start(text, at)
  while end < at { end += unicode.first_graphemes(text[end..], 1).size }

  end
}

// Reading on from `start` to `end` splits no code point or character that wasn't split already.
pub spec fn steps_to(text: Str, start: Int, end: Int) -> Bool {
  0 <= start < end <= text.size
    and text.is_boundary(end)
    and if is_divided(text) and is_between_characters(text, start) {
      is_between_characters(text, end)
    }
}

// Returns the code point at `start` and where it ends, if it's basic and so is what follows. It's
// then the last of its character.
pub inline fn basic_code_at(text: Str, start: Size) -> (Size, Size)? {
  require start < text.size
  claim if result is some((_, end)) { steps_to(text, start, end) }

  first = text[start]
  if not begins_basic(first) { return none }
  (code, end) = if first < 0x80 {
    (Int(first), start + 1)
  } else {
    ((Int(first & 0x1f) << 6) | Int(text[start + 1] & 0x3f), start + 2)
  }

  proof basic_codes_are_whole(text, start)
  if end == text.size or begins_basic(text[end]) { (code, end) } else { none }
}

// Returns the end of the character that starts at `start`. It never scans back, so going through a
// whole text by this takes time in step with its size.
pub fn end_of_character_at(text: Str, start: Size) -> Size {
  require start < text.size
  claim steps_to(text, start, result)

  start + unicode.first_graphemes(text[start..], 1).size
}
