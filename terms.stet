// Reads a phrase as the words that it asks for.

import unicode
import ./simplify { simplified }
import ./words { word_after }

// One simplified word of a phrase. A stem had a `*` after it, and fits any word that starts with
// it.
pub data Term { letters: List<u8>, is_stem: Bool }

pub fn terms_of(phrase: Str) -> List<Term> {
  var terms = List<Term>(), at: Size = 0
  while word_after(phrase, at) is some(word) {
    at = word.end
    terms.push(Term { letters: word.letters, is_stem: starts_with_star(phrase[at..]) })
  }

  terms
}

// A character that's skipped doesn't come between a word and its star.
fn starts_with_star(text: Str) -> Bool {
  for character in unicode.graphemes(text) {
    letters = simplified(character)
    if not letters.is_empty() { return letters == "*" }
  }

  false
}
