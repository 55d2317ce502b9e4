// A cue is the few letters of a phrase that the vector screen looks for.

part proofs/cues

import ./letter_case { has_every_form, starts_like }
import ./windows { Stride, cue_bits, cue_size, letter_at, three_letter_bits, window_of }

// A window fits a cue if it equals `letters` in the bits of `known`. The other bits lie past the
// phrase's end, or depend on its capitals. The phrase starts `distance` bytes before the window.
pub data Cue { letters: u64, known: u64, distance: Size }
  where (known & ~cue_bits) == 0 and (letters & ~known) == 0

pub inline fn Cue.fits(self, window: u64) -> Bool { (window & @known) == @letters }

// Returns a cue for each way to fill in what this one doesn't know of its start, which is its first
// three letters. A window fits one of them if it fits this one.
pub fn Cue.with_each_start(self) -> List<Cue> {
  claim every window: u64 {
    if @fits(window) { result.has(@with_start_of(window)) }
  }

  starts = variants(u32.wrap(@letters) & three_letter_bits, three_letter_bits & ~u32.wrap(@known))
  filled = starts.map(start => @with_start_of(u64(start)))
  prove every window: u64 {
    if @fits(window) { filled.has(@with_start_of(window)) }
  } by {
    start = u32.wrap(window) & three_letter_bits
    prove starts.has(start)
    prove @with_start_of(u64(start)) == @with_start_of(window)
  }

  filled
}

pub fn Cue.with_start_of(self, window: u64) -> Cue {
  claim result.distance == @distance, not @fits(window) or result.fits(window)

  Cue {
    ..self,
    letters: @letters | (window & three_letter_bits),
    known: @known | three_letter_bits,
  }
}

// Returns `letters` with each combination of the `unknown` bits set.
pub fn variants(letters: u32, unknown: u32) -> List<u32> {
  claim every variant: u32 {
    if (variant & ~unknown) == letters { result.has(variant) }
  }

  var all: List<u32> = [letters]
  for bit in 0..32 {
    spec fewer = all
    if ((unknown >> bit) & 1) == 1 { all += all.map(variant => variant | (u32(1) << bit)) }
    prove if ((unknown >> bit) & 1) == 1 {
      every variant in fewer { all.has(variant | (u32(1) << bit)) }
    }

    prove every variant: u32 {
      if is_variant(variant, letters, unknown, bit + 1) { all.has(variant) }
    } by {
      one_more_bit(variant, letters, unknown, bit)
    }
  }

  all
}

// However a text writes this phrase, the cue is there, at its distance from the start.
pub spec fn Cue.is_in(self, phrase: [u8], stride: Stride) -> Bool {
  opaque
  @distance < phrase.size and every text: List<u8> {
    if has_every_form() and starts_like(text, phrase) { @fits(window_of(text, @distance, stride)) }
  }
}
