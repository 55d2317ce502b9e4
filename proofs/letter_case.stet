part of letter_case

// The unicode library doesn't claim what's in its tables, so the build works out these facts.
const folds_ascii_plainly: Bool = check_ascii_folding()

fn check_ascii_folding() -> Bool {
  claim if result {
    every code in 0..128 { folds_plainly(code) }
  }

  for code in 0..128 {
    if unicode.fold_char(Char(u8(code))) != Char(u8(code).lower_ascii()) { return false }
  }

  true
}

spec fn folds_plainly(code: Int) -> Bool {
  0 <= code < 128 and unicode.fold_char(Char(u8(code))) == Char(u8(code).lower_ascii())
}

proof fn ascii_folds_plainly(byte: u8) {
  require byte < 128
  claim unicode.fold_char(Char(byte)) == Char(byte.lower_ascii())

  prove folds_ascii_plainly
  prove folds_plainly(byte)
}

// Where only ASCII capitals can differ, comparing the bytes is enough.
proof fn ascii_capitals(text: [u8], phrase: [u8]) {
  require is_utf8(phrase), text.size == phrase.size
  decreases phrase.size
  claim if text.equals_no_case_ascii(phrase) { starts_like(text, phrase) }
  claim if starts_like(text, phrase) and every byte in phrase { byte < 128 } {
    text.equals_no_case_ascii(phrase)
  }

  if phrase.size > 0 {
    size = utf8_width(phrase[0])
    utf8_rest(phrase)
    ascii_capitals(text[size..], phrase[size..])
    if phrase[0] < 128 { ascii_folds_plainly(phrase[0]) }
    if text[0] < 128 { ascii_folds_plainly(text[0]) }
    prove if text.equals_no_case_ascii(phrase) and size > 1 {
      every i in 0..size { text[i] == phrase[i] }
    }
  }
}

proof fn only_the_start_matters(text: [u8], phrase: [u8]) {
  require phrase.size <= text.size
  decreases phrase.size
  claim starts_like(text, phrase) == starts_like(text[..phrase.size], phrase)

  if first_char(phrase) is not none {
    size = utf8_width(phrase[0])
    only_the_start_matters(text[size..], phrase[size..])
    prove text[..phrase.size][size..] == text[size..][..phrase.size - size]
  }
}

// A match starts and ends between code points.
proof fn match_is_a_slice(phrase: [u8], text: [u8], at: Int) {
  require is_utf8(text), 0 <= at <= text.size, phrase.size > 0
  claim if starts_like(text[at..], phrase) {
    text.is_boundary(at) and text.is_boundary(at + phrase.size)
  }

  if starts_like(text[at..], phrase) {
    utf8_chars_cut(text, at)
    rest_is_text(text[at..], phrase)
  }
}

proof fn rest_is_text(text: [u8], phrase: [u8]) {
  require is_utf8(text), starts_like(text, phrase)
  decreases phrase.size
  claim text.is_boundary(phrase.size)

  if phrase.size > 0 {
    size = utf8_width(phrase[0])
    utf8_rest(text)
    rest_is_text(text[size..], phrase[size..])
  }
}
