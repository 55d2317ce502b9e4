// Compares text without regard to capitals.
//
// Two characters are alike if Unicode's simple case folding makes them equal, and they're the same
// size in UTF-8. So a match is always as long as its phrase. That leaves out a few rare forms, such
// as the Kelvin sign for k.

part proofs/letter_case

import unicode

// Each pair of characters that are alike, in both orders, sorted by the first.
const alike_pairs: List<(Char, Char)> = find_alike_pairs()

fn find_alike_pairs() -> List<(Char, Char)> {
  chars = unicode.case_pairs().map(code => Char.of(u32(code)) else panic("not a character"))
  pairs = List.filled_by(chars.size / 2, i => (chars[2 * i], chars[2 * i + 1]))
  pairs.filter(((a, b)) => a.utf8_size() == b.utf8_size())
}

// What a plain search looks for: the text starts with a character that's alike for each of the
// phrase's.
pub spec fn starts_like(text: [u8], phrase: [u8]) -> Bool {
  decreases phrase.size
  claim if result { phrase.size <= text.size }

  if phrase.size == 0 { return true }
  wanted = first_char(phrase) else return false
  written = first_char(text) else return false
  size = utf8_width(phrase[0])
  utf8_width(text[0]) == size
    and unicode.fold_char(written) == unicode.fold_char(wanted)
    and starts_like(text[size..], phrase[size..])
}

spec fn first_char(text: [u8]) -> Char? {
  if text.size > 0 and utf8_whole(text, 0) { Char.of(u32(utf8_point(text, 0))) } else { none }
}

pub spec fn is_written_at(phrase: [u8], text: [u8], at: Int) -> Bool {
  0 <= at <= text.size and starts_like(text[at..], phrase)
}

// Returns whether `phrase` is written at byte `at` of `text`.
pub fn is_at(phrase: Str, text: Str, at: Size) -> Bool {
  claim if not phrase.is_empty() { result == is_written_at(phrase, text, at) }

  proof if at <= text.size and phrase.size > 0 { match_is_a_slice(phrase, text, at) }
  found = text.slice(at, at + phrase.size) else return false
  proof only_the_start_matters(text.bytes[at..], phrase)
  proof ascii_capitals(found, phrase)
  if found.bytes.equals_no_case_ascii(phrase) { return true }
  if phrase.bytes.is_ascii() { return false }

  var rest = found
  for wanted in phrase.chars {
    invariant starts_like(found, phrase) == starts_like(rest, _rest)

    written = rest.next_char() else return false
    if not are_alike(wanted, written) { return false }
  }

  true
}

fn are_alike(a: Char, b: Char) -> Bool {
  a == b or (a.utf8_size() == b.utf8_size() and unicode.fold_char(a) == unicode.fold_char(b))
}

// Returns each way to write the first `size` bytes of `phrase`, or all of it if it's shorter. ASCII
// letters are left as they are, since their two cases differ in a bit that's easy to ignore.
pub fn openings(phrase: Str, size: Size) -> List<List<u8>> {
  var spellings: List<List<u8>> = [[]], written = 0
  for char in phrase.chars {
    if written >= size { break }
    forms = forms_of(char)
    spellings = spellings.flat_map(spelling => forms.map(form => concat([spelling, "{form}"])))
    written += char.utf8_size()
  }

  for edit spelling in spellings { spelling.truncate(size) }
  spellings
}

// Returns a mask for each byte of `phrase`, of the bits that no change of case would alter.
pub fn fixed_bits(phrase: Str) -> List<u8> {
  var fixed = phrase.bytes.map(byte => if byte.is_letter() { u8(0xdf) } else { u8(0xff) })
  for (at, char) in unicode.char_indices(phrase) {
    if char.utf8_size() == 1 { continue }
    for form in forms_of(char) {
      written = "{form}"
      for i, byte in written.bytes { fixed[at + i] &= ~(byte ^ phrase[at + i]) }
    }
  }

  fixed
}

fn forms_of(char: Char) -> List<Char> {
  var forms: List<Char> = [char]
  if char.utf8_size() == 1 { return forms }

  first = alike_pairs.partition_point(pair => pair.0 < char)
  for (letter, form) in alike_pairs[first..] {
    if letter != char { break }
    forms.push(form)
  }

  forms
}
