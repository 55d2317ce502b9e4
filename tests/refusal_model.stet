// Which phrases each screen should refuse, and in what words. It shares none of the package's code.

import ./word_model

// Unicode's White_Space, written out.
fn is_white_space(char: Char) -> Bool {
  Int(char) is 0x9..=0xd | 0x20 | 0x85 | 0xa0 | 0x1680 | 0x2000..=0x200a | 0x2028 | 0x2029 | 0x202f
    | 0x205f | 0x3000
}

const strays: List<(Text, Text)> = [
  ("\t", "U+0009"),
  ("\n", "U+000A"),
  ("\r", "U+000D"),
  ("\u{feff}", "U+FEFF"),
]

// Returns the words that a plain screen's refusal should end with, or none if it should accept.
pub fn plain_screen_complaint(phrase: Str) -> Text? {
  if phrase.is_empty() { return "is empty" }
  if phrase.char_list().all(is_white_space) { return "is only whitespace" }
  for (stray, name) in strays {
    if phrase.starts_with(stray) { return "starts with a stray {name}" }
  }

  for (stray, name) in strays {
    if phrase.ends_with(stray) { return "ends with a stray {name}" }
  }

  for char in phrase.chars {
    if Int(char) == 0 { return "contains U+0000" }
    if Int(char) == 0xfffd { return "contains U+FFFD" }
  }

  none
}

// Does the same for a word screen.
pub fn word_screen_complaint(phrase: Str) -> Text? {
  if plain_screen_complaint(phrase) is some(complaint) { return complaint }
  if word_model.words(phrase).is_empty() { "has no words" } else { none }
}
