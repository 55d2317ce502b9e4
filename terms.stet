// Reads a phrase as the words that it asks for.

import unicode
import ./simplify { simplified }
import ./words { Word, word_after, words_from, words_of }

// One simplified word of a phrase. A stem had a `*` after it, or ends the phrase in Hangul.
pub data Term { letters: List<u8>, is_stem: Bool }

pub spec fn Term.fits(self, word: [u8]) -> Bool {
  if @is_stem { @letters.is_prefix_of(word) } else { @letters == word }
}

// These terms fit the words from `first` up to, but not including, `end`, one each.
pub spec fn all_fit(terms: [Term], written: [Word], first: Int, end: Int) -> Bool {
  0 <= first
    and end <= written.size
    and terms.size == end - first
    and every i in 0..terms.size { terms[i].fits(written[first + i].letters) }
}

pub spec fn wanted_by(phrase: Str) -> [Term] {
  words_of(phrase).map(word => {
    has_star = character_after(phrase, word.end) == "*"
    is_last = words_from(phrase, word.end).size == 0
    Term { letters: word.letters, is_stem: has_star or (is_last and ends_in_hangul(word.letters)) }
  })
}

pub fn terms_of(phrase: Str) -> List<Term> {
  claim result == wanted_by(phrase)

  var terms = List<Term>(), next = word_after(phrase, 0)
  spec var at: Size = 0
  while next.take() is some(word) {
    invariant words_of(phrase)[terms.size..] == words_from(phrase, at)
    invariant next == word_after(phrase, at), terms == wanted_by(phrase)[..terms.size]

    spec at = word.end
    next = word_after(phrase, word.end)

    // Korean joins particles and the like to the word before them.
    is_korean_ending = next is none and ends_in_hangul(word.letters)
    is_stem = is_korean_ending or character_after(phrase, word.end) == "*"
    terms.push(Term { letters: word.letters, is_stem })
  }

  terms
}

// Returns the next character that isn't skipped, simplified.
fn character_after(phrase: Str, at: Size) -> Text? {
  for character in unicode.graphemes(phrase[at..]) {
    letters = simplified(character)
    if not letters.is_empty() { return letters }
  }

  none
}

fn ends_in_hangul(letters: [u8]) -> Bool {
  var word = letters.utf8() else panic("a code point was cut")
  word.next_back() is some(last) and unicode.script(last) == :hangul
}
