// Takes the capitals, accents and invisible parts out of a character, and says what part it plays
// in a word.

import unicode

// A `word_part` joins those beside it, and a `whole_word` doesn't.
pub type Role = skipped | separator | word_part | whole_word

// Returns the code points that a word screen compares, for one character as a reader sees it.
pub fn simplified(character: Str) -> Text {
  var kept = ""
  for char in unicode.nfd(character).chars {
    if not is_dropped(char) { kept.push_char(char) }
  }

  unicode.fold_full(kept).replace("ı", "i")
}

fn is_dropped(char: Char) -> Bool {
  char is '\u{300}'..='\u{36f}' or unicode.is_default_ignorable(char)
}

// Returns the role of a character that has been simplified.
pub fn role_of(letters: Str) -> Role {
  (first, _) = letters.bytes.decode_char(0) else return :skipped
  if not is_letter_or_number(first) { return :separator }
  if is_written_without_spaces(first) { :whole_word } else { :word_part }
}

fn is_letter_or_number(char: Char) -> Bool {
  unicode.is_letter(char)
    or unicode.category(char) is :decimal_number | :letter_number | :other_number
}

fn is_written_without_spaces(char: Char) -> Bool {
  unicode.script(char) is :han | :hiragana | :katakana | :thai | :lao | :khmer | :myanmar
}
