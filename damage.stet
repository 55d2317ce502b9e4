// Tells whether a phrase was damaged on its way in, as by a file's line endings or its encoding.
// Such a phrase would hide almost nothing, or every space.

// Only a word screen refuses a phrase for having no words.
pub type Damage =
  | empty
  | only_whitespace
  | starts_with_stray(Char)
  | ends_with_stray(Char)
  | contains(Char)
  | no_words

// An empty phrase counts as all whitespace.
pub spec fn is_damaged(phrase: Str) -> Bool {
  chars = phrase.char_list()
  chars.all(char => char.is_space())
    or is_stray(chars[0])
    or is_stray(chars[chars.size - 1])
    or is_misread(chars)
}

spec fn is_misread(chars: [Char]) -> Bool { chars.has('\u{0}') or chars.has('\u{fffd}') }

// This is one of the plain screen's reasons. It's true of the phrase, and no earlier one is.
pub spec fn Damage.is_first_reason_for(self, phrase: Str) -> Bool {
  chars = phrase.char_list()
  has_content = not chars.all(char => char.is_space())
  match self {
    :empty => phrase.is_empty()
    :only_whitespace => not phrase.is_empty() and not has_content
    :starts_with_stray(char) => has_content and is_stray(char) and chars[0] == char
    :ends_with_stray(char) =>
      has_content and not is_stray(chars[0]) and is_stray(char) and chars.last() == char
    :contains(char) => has_content
      and not is_stray(chars[0])
      and not is_stray(chars[chars.size - 1])
      and is_misread([char])
      and any at in 0..chars.size { chars[at] == char and not is_misread(chars[..at]) }
    :no_words => false
  }
}

pub fn damage_to(phrase: Str) -> Damage? {
  claim (result is not none) == is_damaged(phrase)
  claim if result is some(reason) { reason.is_first_reason_for(phrase) }

  var from_start = phrase, from_end = phrase
  first = from_start.next_char() else return :empty

  // `is_blank` won't do, since it counts zero-width characters too.
  if phrase.chars.all(char => char.is_space()) { return :only_whitespace }
  if is_stray(first) { return :starts_with_stray(first) }

  last = from_end.next_back() else never

  // Reading from the end gives the last of the characters that are read from the start.
  proof utf8_chars_cut(phrase, from_end.size)
  if is_stray(last) { return :ends_with_stray(last) }

  // Read as UTF-8, UTF-16 leaves U+0000 beside its letters, and Latin-1 turns some into U+FFFD.
  for char in phrase.char_list() {
    if char is '\u{0}' | '\u{fffd}' { return :contains(char) }
  }

  none
}

// A space isn't one of these, since " heir " may be meant.
fn is_stray(char: Char) -> Bool { char is '\t' | '\n' | '\r' | '\u{feff}' }
