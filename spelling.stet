// Reads a phrase as the letters that a filter would see, and cuts cues out of them.

part proofs/spelling

import ./cues { Cue }
import ./letter_case { has_every_form, starts_like }
import ./windows { Stride, cue_size, first_lead_byte, letter_at, letter_bits, letter_in, window_of }

// The letters that are read from a phrase if the first is at byte `skipped`, and the bits of each
// that no change of case would alter.
pub type Spelling {
  pub readonly phrase: Str,
  pub readonly skipped: Size,
  pub readonly stride: Stride,
  pub readonly letters: List<u8>,
  known: List<u8>,
} where known.size == letters.size
  claim @letters.size == 0 or @skipped + (@letters.size - 1) * @stride < @phrase.size
  claim @skipped >= @phrase.size or @letters.size > 0
  claim every text: List<u8> {
    if has_every_form() and starts_like(text, @phrase) {
      has_letters(text, @skipped, @stride, @letters, @known)
    }
  }

pub fn Spelling.new(phrase: Str, skipped: Size, stride: Stride) -> Spelling {
  claim result.phrase == phrase, result.skipped == skipped, result.stride == stride

  fixed = letter_case.fixed_bits(phrase)
  var letters = List<u8>(), known = List<u8>()
  while skipped + letters.size * stride < phrase.size {
    invariant letters.size == 0 or skipped + (letters.size - 1) * stride < phrase.size
    invariant every text: List<u8> {
      if letter_case.has_fixed_bits(text, phrase, fixed) {
        has_letters(text, skipped, stride, letters, known)
      }
    }

    at = skipped + letters.size * stride
    source = if stride == 2 and phrase[at] >= first_lead_byte { at + 1 } else { at }
    letters.push(phrase[source] & fixed[source] & letter_bits)
    known.push(fixed[source] & letter_bits)
    prove every text: List<u8> {
      if letter_case.has_fixed_bits(text, phrase, fixed) {
        has_letters(text, skipped, stride, letters, known)
      }
    } by {
      letter_is_fixed(text, phrase, fixed, at, stride, source)
    }
  }

  Spelling { phrase, skipped, stride, letters, known }
}

pub fn Spelling.size(self) -> Size { @letters.size }

// Returns the cue of up to `size` letters that starts at this one.
pub fn Spelling.cue(self, at: Size, size: Size) -> Cue {
  require at < @size(), size <= cue_size
  claim result.is_in(@phrase, @stride), result.distance == @skipped + at * @stride

  end = min(at + size, @letters.size)
  cue = Cue {
    letters: word_of(@letters[at..end]),
    known: word_of(@known[at..end]),
    distance: @byte_of(at),
  }

  prove every text: List<u8> {
    if has_letters(text, @skipped, @stride, @letters, @known) {
      cue.fits(window_of(text, cue.distance, @stride))
    }
  } by {
    letters_fit(text, @skipped, @stride, @letters, @known, at, end, cue)
  }

  cue
}

fn word_of(letters: [u8]) -> u64 {
  claim is_word_of(result, letters)

  letters.load_le64_padded()
}

fn Spelling.byte_of(self, letter: Size) -> Size { @skipped + letter * @stride }

// Returns whether there's a space among the letters from `from` up to `to`.
pub fn Spelling.has_space(self, from: Size, to: Size) -> Bool {
  @phrase.bytes[@byte_of(from)..@byte_of(to)].has(' ')
}
