// Reads a text's words, one at a time.

import ./characters { end_of_character_at }
import ./simplify { role_of, simplified }

// The bytes from a word's first character to the end of its last, and their simplified code points.
pub data Word { start: Size, end: Size, letters: Text } where start < end

// Returns the first word at or after byte `from`, which is 0 or the end of a word.
pub fn word_after(text: Str, from: Size) -> Word? {
  var start = from, end = from, at = from, letters = ""
  while at < text.size {
    next = end_of_character_at(text, at)
    added = simplified(text[at..next])
    role = role_of(added)
    if letters.is_empty() { start = at } else if role is :separator | :whole_word { break }

    if role is :word_part | :whole_word {
      letters.add(added)
      end = next
      if role is :whole_word { break }
    }

    at = next
  }

  if letters.is_empty() { none } else { Word { start, end, letters } }
}
