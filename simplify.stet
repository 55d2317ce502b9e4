// Takes the capitals, accents and invisible parts out of a character, and says what part it plays
// in a word.

import unicode
import ./characters { basic_limit }

// A `word_part` joins those beside it, and a `whole_word` doesn't.
pub type Role = skipped | separator | word_part | whole_word

// One character once it's simplified, and its role.
type SimplifiedCharacter { letters: Text, role: Role }

// Has an entry for each basic code point (see characters.stet), as a character by itself.
const simplified_basics: List<SimplifiedCharacter> = List.filled_by(basic_limit, code => {
  letters = simplified("{Char.of(u32(code)) else panic("not a character")}")
  SimplifiedCharacter { letters, role: role_of(letters) }
})

// Adds a character's simplified code points to `letters`, and returns its role.
pub fn add_character(edit letters: List<u8>, character: Str) -> Role {
  added = simplified(character)
  letters.extend(added)
  role_of(added)
}

// Does the same much faster, for a character that's one basic code point.
pub inline fn add_basic(edit letters: List<u8>, code: Size) -> Role {
  if code < 0x80 {
    letters.push(u8(code).lower_ascii())
  } else {
    for byte in simplified_basics[code].letters.bytes { letters.push(byte) }
  }

  simplified_basics[code].role
}

// Returns the code points that a word screen compares, for one character as a reader sees it.
pub fn simplified(character: Str) -> Text {
  var kept = ""
  for char in unicode.nfd(character).chars {
    if not is_dropped(char) { kept.push_char(bare_form(char)) }
  }

  unicode.fold_full(kept)
}

fn is_dropped(char: Char) -> Bool {
  match char {
    '\u{300}'..='\u{36f}' => true

    // Hebrew has punctuation among its marks.
    '\u{591}'..='\u{5c7}' => unicode.category(char) == :nonspacing_mark

    // Arabic has its marks, and the tatweel, which only stretches a word.
    '\u{64b}'..='\u{65f}' | '\u{670}' | '\u{640}' => true
    else => unicode.is_default_ignorable(char)
  }
}

// NFD doesn't take these letters apart. Listing their capitals saves a second pass after folding.
table bare_form(char: Char) -> Char {
  'ı'        => 'i'
  'ł' or 'Ł' => 'l'
  'ø' or 'Ø' => 'o'
  'đ' or 'Đ' => 'd'
  'ħ' or 'Ħ' => 'h'
  else       => char
}

// Returns the role of a character that has been simplified.
fn role_of(letters: Str) -> Role {
  (first, _) = letters.bytes.decode_char(0) else return :skipped
  if is_apostrophe_letter(first) or not is_letter_or_number(first) { return :separator }
  if is_written_without_spaces(first) { :whole_word } else { :word_part }
}

// Unicode calls these letters, but they look like ' and are typed in its place.
fn is_apostrophe_letter(char: Char) -> Bool { char is '\u{2bb}' | '\u{2bc}' }

fn is_letter_or_number(char: Char) -> Bool {
  unicode.is_letter(char)
    or unicode.category(char) is :decimal_number | :letter_number | :other_number
}

// These scripts put no spaces between words, so each of their characters counts as a word.
fn is_written_without_spaces(char: Char) -> Bool {
  // Hiragana and Katakana share the long vowel mark, so Unicode gives it to neither.
  unicode.script(char) is :han | :hiragana | :katakana | :thai | :lao | :khmer | :myanmar
    or char is 'ー' | 'ｰ'
}
