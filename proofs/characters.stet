part of characters

proof fn basic_codes_are_whole(text: Str, start: Int) {
  require 0 <= start < text.size <= Size.max_items(), begins_basic(text[start])

  spec end = if text[start] < 0x80 { start + 1 } else { start + 2 }
  claim end <= text.size, text.is_boundary(end)
  claim if end == text.size or begins_basic(text[end]) { is_basic_boundary(text, end) }

  utf8_chars_cut(text, start)
  prove utf8_whole(text.bytes[start..], 0)
}

// If a range of whole characters has one byte of a character, it has them all.
pub proof fn stays_inside(text: Str, start: Int, end: Int, inside: Int, at: Int) {
  require is_divided(text), is_between_characters(text, start), is_between_characters(text, end)
  require 0 <= start <= inside < end <= text.size, 0 <= at < text.size
  require character_of(text, inside) == character_of(text, at)
  claim start <= at < end
}
