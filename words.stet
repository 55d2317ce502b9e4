// Reads a text's words, one at a time.

import ./characters {
  basic_code_at, end_of_character_at, is_between_characters, is_divided, steps_to,
}
import ./simplify { Role, add_basic, add_character }

// Few words have more bytes than this.
const usual_size = 32

// The bytes from a word's first character to the end of its last, and their simplified code points
// in UTF-8.
pub data Word { start: Size, end: Size, letters: List<u8> } where start < end

// All of a text's words. What `word_after` takes to be a word is only tested.
pub spec fn words_of(text: Str) -> [Word] { words_from(text, 0) }

pub spec fn words_from(text: Str, from: Size) -> [Word] {
  require from <= text.size, text.is_boundary(from)
  decreases text.size - from
  claim every word in result { word.lies_after(text, from) }
  claim are_in_order(result)

  // Only a proof's text can be this large.
  if text.size > Size.max_items() { return [] }
  word = word_after(text, from) else return []
  [word] + words_from(text, word.end)
}

pub spec fn are_in_order(words: [Word]) -> Bool {
  every j in 0..words.size {
    every i in 0..j { words[i].end <= words[j].start }
  }
}

// The word is a run of whole characters in the rest of the text.
pub spec fn Word.lies_after(self, text: Str, from: Int) -> Bool {
  from <= @start
    and @end <= text.size
    and text.is_boundary(@start)
    and text.is_boundary(@end)
    and if is_divided(text) and is_between_characters(text, from) {
      is_between_characters(text, @start) and is_between_characters(text, @end)
    }
}

// Returns the first word at or after byte `from`, which is 0 or the end of a word.
pub fn word_after(text: Str, from: Size) -> Word? {
  require from <= text.size, text.is_boundary(from)
  claim if result is some(word) { word.lies_after(text, from) }

  var start = from, end = from, at = from, letters = List<u8>()
  letters.reserve(usual_size)
  while at < text.size {
    invariant at == from or steps_to(text, from, at)

    size = letters.size
    if size == 0 { start = at }
    (role, next) = read_character(text, at, edit letters)
    match role {
      :skipped => {}
      :word_part => end = next
      :whole_word if size == 0 => return Word { start, end: next, letters }
      :whole_word | :separator => {
        letters.truncate(size)
        if size > 0 { break }
      }
    }

    at = next
  }

  if letters.is_empty() { none } else { Word { start, end, letters } }
}

// Simplifies the character at `at` onto the end of `letters`. Returns its role, and where it ends.
inline fn read_character(text: Str, at: Size, edit letters: List<u8>) -> (Role, Size) {
  claim steps_to(text, at, result.1)

  if basic_code_at(text, at) is some((code, end)) { return (add_basic(edit letters, code), end) }
  end = end_of_character_at(text, at)
  (add_character(edit letters, text[at..end]), end)
}
