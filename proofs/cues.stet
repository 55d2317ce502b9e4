part of cues

pub proof fn cue_is_there(cue: Cue, phrase: [u8], stride: Stride, text: Str, start: Int) {
  require cue.is_in(phrase, stride),
    has_every_form(),
    letter_case.is_written_at(phrase, text, start)
  require text.size <= Size.max_items()
  claim cue.distance < phrase.size, cue.fits(window_of(text, start + cue.distance, stride))

  // The cue is in the text that starts with the phrase.
  rest = text.bytes[start..]
  prove cue.fits(window_of(rest, cue.distance, stride)) by { unfold cue.is_in(phrase, stride) }

  // What comes before that changes none of its letters.
  prove every j in 0..cue_size {
    letter_at(rest, cue.distance + j * stride, stride)
      == letter_at(text, start + cue.distance + j * stride, stride)
  }

  windows.same_letters(
    window_of(rest, cue.distance, stride),
    window_of(text, start + cue.distance, stride),
  )
}

// It differs from `letters` only in unknown bits below this one.
spec fn is_variant(variant: u32, letters: u32, unknown: u32, bit: Int) -> Bool {
  0 <= bit <= 32 and (variant & ~(unknown & u32.wrap(~(u64.max_value() <<% bit)))) == letters
}

proof fn one_more_bit(variant: u32, letters: u32, unknown: u32, bit: Int) {
  require 0 <= bit < 32, is_variant(variant, letters, unknown, bit + 1)

  spec without = variant & ~(u32(1) <<% bit)
  claim is_variant(variant, letters, unknown, bit)
    or (((unknown >> bit) & 1) == 1
      and is_variant(without, letters, unknown, bit)
      and variant == (without | (u32(1) << bit)))
}
