part of letter_case

proof fn ascii_folds_plainly(byte: u8) {
  require byte < 128
  claim unicode.fold_char(Char(byte)) == Char(byte.lower_ascii())
}

// Where only ASCII capitals can differ, comparing the bytes is enough.
proof fn ascii_capitals(text: [u8], phrase: [u8]) {
  require is_utf8(phrase), text.size == phrase.size
  decreases phrase.size
  claim if text.equals_no_case_ascii(phrase) { starts_like(text, phrase) }
  claim if starts_like(text, phrase) and every byte in phrase { byte < 128 } {
    text.equals_no_case_ascii(phrase)
  }

  if phrase.size > 0 {
    size = utf8_width(phrase[0])
    ascii_capitals(text[size..], phrase[size..])
  }
}

proof fn only_the_start_matters(text: [u8], phrase: [u8]) {
  require phrase.size <= text.size
  decreases phrase.size
  claim starts_like(text, phrase) == starts_like(text[..phrase.size], phrase)

  if first_char(phrase) is not none {
    size = utf8_width(phrase[0])
    only_the_start_matters(text[size..], phrase[size..])
  }
}

// A match starts and ends between code points.
proof fn match_is_a_slice(phrase: [u8], text: [u8], at: Int) {
  require is_utf8(text), 0 <= at <= text.size, phrase.size > 0
  claim if starts_like(text[at..], phrase) {
    text.is_boundary(at) and text.is_boundary(at + phrase.size)
  }

  if starts_like(text[at..], phrase) { rest_is_text(text[at..], phrase) }
}

proof fn rest_is_text(text: [u8], phrase: [u8]) {
  require is_utf8(text), starts_like(text, phrase)
  decreases phrase.size
  claim text.is_boundary(phrase.size)

  if phrase.size > 0 {
    size = utf8_width(phrase[0])
    rest_is_text(text[size..], phrase[size..])
  }
}

spec fn starts_with_form(text: [u8], char: Char) -> Bool {
  first_char(text) is some(form) and are_alike(char, form)
}

proof fn first_char_is_encoded(text: [u8]) {
  claim if first_char(text) is some(char) {
    char.utf8_size() == utf8_width(text[0]) and text[..char.utf8_size()] == utf8_of(Int(char))
  }
}

proof fn opening_grows(
  spellings: [List<u8>],
  longer: [List<u8>],
  forms: [Char],
  char: Char,
  text: [u8],
  done: Int,
) {
  require has_opening(spellings, text, done) and starts_with_form(text[done..], char)
  require forms.has(char)
  require every form: Char {
    if char.utf8_size() > 1 and are_alike(char, form) { forms.has(form) }
  }

  require every spelling in spellings {
    every form in forms { longer.has(spelling + utf8_of(Int(form))) }
  }

  claim has_opening(longer, text, done + char.utf8_size())

  if spellings.first_where(each => text[..done].equals_no_case_ascii(each)) is some(spelling)
      and first_char(text[done..]) is some(form) {
    if char.utf8_size() > 1 {
      prove text[..done + char.utf8_size()].equals_no_case_ascii(spelling + utf8_of(Int(form)))
    }
  }
}
