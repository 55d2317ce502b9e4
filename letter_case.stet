// Compares text without regard to capitals.
//
// Two characters are alike if Unicode's simple case folding makes them equal, and they're the same
// size in UTF-8. So a match is always as long as its phrase. That leaves out a few rare forms, such
// as the Kelvin sign for k.

part proofs/letter_case

import unicode

// Each pair of characters that are alike, in both orders, sorted by the first.
const alike_pairs: List<(Char, Char)> = find_alike_pairs()

fn find_alike_pairs() -> List<(Char, Char)> {
  chars = unicode.case_pairs().map(code => Char.of(u32(code)) else panic("not a character"))
  pairs = List.filled_by(chars.size / 2, i => (chars[2 * i], chars[2 * i + 1]))
  pairs.filter(((a, b)) => a.utf8_size() == b.utf8_size())
}

// What a plain search looks for: the text starts with a character that's alike for each of the
// phrase's.
pub spec fn starts_like(text: [u8], phrase: [u8]) -> Bool {
  decreases phrase.size
  claim if result { phrase.size <= text.size }

  if phrase.size == 0 { return true }
  wanted = first_char(phrase) else return false
  written = first_char(text) else return false
  size = utf8_width(phrase[0])
  utf8_width(text[0]) == size
    and unicode.fold_char(written) == unicode.fold_char(wanted)
    and starts_like(text[size..], phrase[size..])
}

spec fn first_char(text: [u8]) -> Char? {
  if text.size > 0 and utf8_whole(text, 0) { Char.of(u32(utf8_point(text, 0))) } else { none }
}

pub spec fn is_written_at(phrase: [u8], text: [u8], at: Int) -> Bool {
  0 <= at <= text.size and starts_like(text[at..], phrase)
}

// The unicode library doesn't claim that its list of pairs agrees with its folding. So the claims
// that a match is found have this as a condition, and a test tries it on every code point.
pub spec fn has_every_form() -> Bool {
  opaque
  is_sorted = every j in 0..alike_pairs.size {
    every i in 0..j { alike_pairs[i].0 <= alike_pairs[j].0 }
  }

  is_sorted and every char: Char {
    every form: Char { is_listed(char, form) }
  }
}

spec fn is_listed(char: Char, form: Char) -> Bool {
  if char != form and char.utf8_size() > 1 and are_alike(char, form) {
    alike_pairs.has((char, form))
  }
}

// Returns whether `phrase` is written at byte `at` of `text`.
pub fn is_at(phrase: Str, text: Str, at: Size) -> Bool {
  claim if not phrase.is_empty() { result == is_written_at(phrase, text, at) }

  proof if at <= text.size and phrase.size > 0 { match_is_a_slice(phrase, text, at) }
  found = text.slice(at, at + phrase.size) else return false
  proof only_the_start_matters(text.bytes[at..], phrase)
  proof ascii_capitals(found, phrase)
  if found.bytes.equals_no_case_ascii(phrase) { return true }
  if phrase.bytes.is_ascii() { return false }

  var rest = found
  for wanted in phrase.chars {
    invariant starts_like(found, phrase) == starts_like(rest, _rest)

    written = rest.next_char() else return false
    if not are_alike(wanted, written) { return false }
  }

  true
}

fn are_alike(a: Char, b: Char) -> Bool {
  a == b or (a.utf8_size() == b.utf8_size() and unicode.fold_char(a) == unicode.fold_char(b))
}

// Returns each way to write the first `size` bytes of `phrase`, or all of it if it's shorter. ASCII
// letters are left as they are, since their two cases differ in a bit that's easy to ignore.
pub fn openings(phrase: Str, size: Size) -> List<List<u8>> {
  claim every text: List<u8> {
    if has_every_form() and starts_like(text, phrase) {
      has_opening(result, text, min(size, phrase.size))
    }
  }

  var spellings: List<List<u8>> = [[]], written: Size = 0
  for char in phrase.chars {
    invariant written + _rest.size == phrase.size
    invariant every text: List<u8> {
      if has_every_form() and starts_like(text, phrase) {
        starts_like(text[written..], _rest) and has_opening(spellings, text, written)
      }
    }

    if written >= size { break }
    spellings = with_each_form(spellings, char, proof_only(written))
    written += char.utf8_size()
  }

  spec whole = spellings
  for edit spelling in spellings { spelling.truncate(size) }
  prove every k in 0..whole.size { spellings[k] == whole[k][..min(size, whole[k].size)] }
  spellings
}

// One of the openings is the text's first `size` bytes, apart from ASCII capitals.
pub spec fn has_opening(openings: [List<u8>], text: [u8], size: Int) -> Bool {
  0 <= size <= text.size and any opening in openings { text[..size].equals_no_case_ascii(opening) }
}

fn with_each_form(spellings: [List<u8>], char: Char, done: ProofOnly<Size>) -> List<List<u8>> {
  claim every text: List<u8> {
    if has_every_form()
        and has_opening(spellings, text, done)
        and starts_with_form(text[done..], char) {
      has_opening(result, text, done + char.utf8_size())
    }
  }

  forms = forms_of(char)
  longer = spellings.flat_map(spelling => forms.map(form => concat([spelling, "{form}"])))

  prove every text: List<u8> {
    if has_every_form()
        and has_opening(spellings, text, done)
        and starts_with_form(text[done..], char) {
      has_opening(longer, text, done + char.utf8_size())
    }
  } by {
    opening_grows(spellings, longer, forms, char, text, done)
  }

  longer
}

// Returns a mask for each byte of `phrase`, of the bits that no change of case would alter.
pub fn fixed_bits(phrase: Str) -> List<u8> {
  claim result.size == phrase.size
  claim every text: List<u8> {
    if has_every_form() and starts_like(text, phrase) { has_fixed_bits(text, phrase, result) }
  }

  var fixed = List<u8>()
  for char in phrase.chars {
    invariant fixed.size <= phrase.size and _rest == phrase.bytes[fixed.size..]
    invariant every text: List<u8> {
      if has_every_form() and starts_like(text, phrase) {
        starts_like(text[fixed.size..], _rest) and has_fixed_bits(text, phrase, fixed)
      }
    }

    spec done = fixed
    masks = fixed_bits_of(char)
    fixed.extend(masks[..char.utf8_size()])
    prove every text: List<u8> {
      if has_every_form() and starts_like(text, phrase) { has_fixed_bits(text, phrase, fixed) }
    } by {
      first_char_is_encoded(text[done.size..])
      first_char_is_encoded(phrase.bytes[done.size..])
      prove starts_with_form(text[done.size..], char)
    }
  }

  fixed
}

// The text has the phrase's bits under each mask, and begins its longer characters at the same
// bytes.
pub spec fn has_fixed_bits(text: [u8], phrase: [u8], masks: [u8]) -> Bool {
  masks.size <= min(text.size, phrase.size) and every i in 0..masks.size {
    ((text[i] ^ phrase[i]) & masks[i]) == 0 and (text[i] >= 0xc0) == (phrase[i] >= 0xc0)
  }
}

fn fixed_bits_of(char: Char) -> [u8; 4] {
  claim every form: Char {
    if has_every_form() and are_alike(char, form) {
      has_fixed_bits(utf8_of(Int(form)), utf8_of(Int(char)), result[..char.utf8_size()])
    }
  }

  if char.utf8_size() == 1 {
    prove every form: Char {
      if are_alike(char, form) { u8(form).lower_ascii() == u8(char).lower_ascii() }
    } by {
      ascii_folds_plainly(u8(form))
      ascii_folds_plainly(u8(char))
    }

    return [if u8(char).is_letter() { u8(0xdf) } else { u8(0xff) }; 4]
  }

  var fixed = [u8(0xff); 4]
  own = "{char}"
  forms = forms_of(char)
  for k, form in forms {
    invariant every earlier in forms[..k] {
      every i in 0..min(own.size, earlier.utf8_size()) {
        ((utf8_of(Int(earlier))[i] ^ own[i]) & fixed[i]) == 0
      }
    }

    written = "{form}"
    spec before = fixed
    for i, byte in written.bytes {
      invariant every j in i..4 { fixed[j] == before[j] }
      invariant every j in 0..i {
        j < own.size and fixed[j] == (before[j] & ~(written[j] ^ own[j]))
      }

      fixed[i] &= ~(byte ^ own[i])
    }
  }

  fixed
}

fn forms_of(char: Char) -> List<Char> {
  claim result.has(char)
  claim if has_every_form() and char.utf8_size() > 1 {
    every form: Char {
      if are_alike(char, form) { result.has(form) }
    }
  }

  var forms: List<Char> = [char]
  if char.utf8_size() == 1 { return forms }

  first = alike_pairs.partition_point(pair => pair.0 < char)
  for k, (letter, form) in alike_pairs[first..] {
    invariant every i in first..first + k {
      alike_pairs[i].0 == char and forms.has(alike_pairs[i].1)
    }

    if letter != char { break }
    forms.push(form)
  }

  forms
}
