// Reads a text's words, one at a time.

import ./characters { end_of_character_at, simple_code_at }
import ./simplify { Role, add_character, add_simple }

// Few words have more bytes than this.
const usual_size = 32

// The bytes from a word's first character to the end of its last, and their simplified code points
// in UTF-8.
pub data Word { start: Size, end: Size, letters: List<u8> } where start < end

// Returns the first word at or after byte `from`, which is 0 or the end of a word.
pub fn word_after(text: Str, from: Size) -> Word? {
  var start = from, end = from, at = from, letters = List<u8>()
  letters.reserve(usual_size)
  while at < text.size {
    size = letters.size
    if size == 0 { start = at }
    (role, next) = read_character(text, at, edit letters)
    match role {
      :skipped => {}
      :word_part => end = next
      :whole_word if size == 0 => return Word { start, end: next, letters }
      :whole_word | :separator => {
        letters.truncate(size)
        if size > 0 { break }
      }
    }

    at = next
  }

  if letters.is_empty() { none } else { Word { start, end, letters } }
}

// Simplifies the character at `at` onto the end of `letters`. Returns its role, and where it ends.
inline fn read_character(text: Str, at: Size, edit letters: List<u8>) -> (Role, Size) {
  if simple_code_at(text, at) is some((code, end)) { return (add_simple(edit letters, code), end) }
  end = end_of_character_at(text, at)
  (add_character(edit letters, text[at..end]), end)
}
