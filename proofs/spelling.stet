part of spelling

// From byte `skipped` on, the text has these letters in the bits that are known.
spec fn has_letters(text: [u8], skipped: Int, stride: Stride, letters: [u8], known: [u8]) -> Bool {
  known.size == letters.size and every i in 0..letters.size {
    (letter_at(text, skipped + i * stride, stride) & known[i]) == letters[i]
  }
}

spec fn is_word_of(word: u64, letters: [u8]) -> Bool {
  every j in 0..8 { letter_in(word, j) == (letters.get(j) else 0) }
}

proof fn letter_is_fixed(
  text: [u8],
  phrase: [u8],
  fixed: [u8],
  at: Int,
  stride: Stride,
  source: Int,
) {
  require letter_case.has_fixed_bits(text, phrase, fixed), fixed.size == phrase.size
  require 0 <= at <= source < phrase.size
  require source == if stride == 2 and phrase[at] >= first_lead_byte { at + 1 } else { at }
  claim (letter_at(text, at, stride) & (fixed[source] & letter_bits))
    == (phrase[source] & fixed[source] & letter_bits)

  prove letter_at(text, at, stride) == (text[source] & letter_bits)
}

proof fn letters_fit(
  text: [u8],
  skipped: Int,
  stride: Stride,
  letters: [u8],
  known: [u8],
  at: Int,
  end: Int,
  cue: Cue,
) {
  require has_letters(text, skipped, stride, letters, known), 0 <= at <= end <= letters.size
  require is_word_of(cue.letters, letters[at..end]), is_word_of(cue.known, known[at..end])
  require cue.distance == skipped + at * stride
  claim cue.fits(window_of(text, cue.distance, stride))

  window = window_of(text, cue.distance, stride)

  fits_by_letters(window, cue)
}

proof fn fits_by_letters(window: u64, cue: Cue) {
  require every j in 0..cue_size {
    (letter_in(window, j) & letter_in(cue.known, j)) == letter_in(cue.letters, j)
  }

  claim cue.fits(window)
}
