// The reasons that a phrase is refused: what they are, which comes first, and how each is worded.
// A damaged phrase would hide almost nothing, or every space.

import ./terms { Term, wanted_by }
import ./words { words_of }

// These are in the order that they're looked for.
pub type Damage =
  | empty
  | only_whitespace
  | starts_with_stray(Char)
  | ends_with_stray(Char)
  | contains(Char)
  | no_words

// Returns the words that follow "the phrase" in a refusal.
internal fn Damage.complaint(self) -> Text {
  match self {
    :empty => "is empty"
    :only_whitespace => "is only whitespace"
    :starts_with_stray(char) => "starts with a stray {code_point_of(char)}"
    :ends_with_stray(char) => "ends with a stray {code_point_of(char)}"
    :contains(char) => "contains {code_point_of(char)}"
    :no_words => "has no words"
  }
}

fn code_point_of(char: Char) -> Text { "U+{Int(char).hex(4).upper_ascii()}" }

// What counts as damage depends on the screen, since only a word screen needs words.
pub type ScreenKind = plain_screen | word_screen

// This kind of screen refuses the phrase. An empty one counts as all whitespace.
pub spec fn is_damaged(phrase: Str, kind: ScreenKind) -> Bool {
  chars = phrase.char_list()
  chars.all(char => char.is_space())
    or is_stray(chars[0])
    or is_stray(chars[chars.size - 1])
    or is_misread(chars)
    or (kind == :word_screen and words_of(phrase).size == 0)
}

spec fn is_misread(chars: [Char]) -> Bool { chars.has('\u{0}') or chars.has('\u{fffd}') }

// This reason is true of the phrase, and no earlier one is.
pub spec fn Damage.is_first_reason_for(self, phrase: Str) -> Bool {
  chars = phrase.char_list()
  has_content = not chars.all(char => char.is_space())
  has_clean_ends = has_content and not is_stray(chars[0]) and not is_stray(chars[chars.size - 1])
  match self {
    :empty => phrase.is_empty()
    :only_whitespace => not phrase.is_empty() and not has_content
    :starts_with_stray(char) => has_content and is_stray(char) and chars[0] == char
    :ends_with_stray(char) =>
      has_content and not is_stray(chars[0]) and is_stray(char) and chars.last() == char
    :contains(char) => has_clean_ends
      and is_misread([char])
      and any at in 0..chars.size { chars[at] == char and not is_misread(chars[..at]) }
    :no_words => has_clean_ends and not is_misread(chars) and words_of(phrase).size == 0
  }
}

pub fn damage_for_plain_screen(phrase: Str) -> Damage? {
  claim (result is not none) == is_damaged(phrase, :plain_screen)
  claim if result is some(reason) { reason.is_first_reason_for(phrase) }

  chars = phrase.char_list()
  if chars.is_empty() { return :empty }

  // `is_blank` won't do, since it counts zero-width characters too.
  if chars.all(char => char.is_space()) { return :only_whitespace }

  (first, last) = (chars[0], chars[chars.size - 1])
  if is_stray(first) { return :starts_with_stray(first) }
  if is_stray(last) { return :ends_with_stray(last) }

  // Read as UTF-8, UTF-16 leaves U+0000 beside its letters, and Latin-1 turns some into U+FFFD.
  for char in chars {
    if char is '\u{0}' | '\u{fffd}' { return :contains(char) }
  }

  none
}

// The caller passes the phrase's terms, since it needs them too and they're slow to read.
internal fn damage_for_word_screen(phrase: Str, wanted: [Term]) -> Damage? {
  proved require wanted == wanted_by(phrase)
  claim (result is not none) == is_damaged(phrase, :word_screen)
  claim if result is some(reason) { reason.is_first_reason_for(phrase) }

  if damage_for_plain_screen(phrase) is some(reason) { return reason }
  if wanted.is_empty() { :no_words } else { none }
}

// A space isn't one of these, since " heir " may be meant.
fn is_stray(char: Char) -> Bool { char is '\t' | '\n' | '\r' | '\u{feff}' }
