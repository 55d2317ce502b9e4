// Finds the characters that a reader sees, with short cuts for those that need no tables.

import unicode

// Returns whether this byte begins a simple code point. Two of those never join into one character.
// They're ASCII apart from CR, and the Latin, Greek and Cyrillic letters.
inline fn begins_simple(byte: u8) -> Bool {
  ((byte < 0x80) & (byte != '\r')) | (byte is 0xc2..=0xcb | 0xce..=0xd1)
}

inline fn continues(byte: u8) -> Bool { (byte & 0xc0) == 0x80 }

// Returns whether this byte is between two simple code points, or at either end of the text.
inline fn is_simple_boundary(text: Str, at: Size) -> Bool {
  require at <= text.size

  if at == 0 or at == text.size { return true }
  before = if at >= 2 and continues(text[at - 1]) { text[at - 2] } else { text[at - 1] }
  begins_simple(before) & begins_simple(text[at])
}

pub fn character_count(text: Str) -> Int {
  var count = 0
  for byte in text.bytes {
    if not (begins_simple(byte) | continues(byte)) { return unicode.grapheme_count(text) }
    count += Int(not continues(byte))
  }

  count
}

// Returns the last boundary between characters that's at or before `at`.
pub inline fn character_start(text: Str, at: Size) -> Size {
  require at <= text.size

  if is_simple_boundary(text, at) { at } else { unicode.grapheme_start(text, at) }
}

// Returns the first boundary between characters that's at or after `at`.
pub fn character_end(text: Str, at: Size) -> Size {
  require at <= text.size

  var end = character_start(text, at)
  while end < at { end += unicode.first_graphemes(text[end..], 1).size }
  end
}
