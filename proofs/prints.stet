part of prints

spec fn Prints.byte(self, slot: Int, phase: Int) -> u8 { letter_in(@slots.get(slot) else 0, phase) }

spec fn Prints.print(self, slot: Int, phase: Int) -> u8 { @byte(slot, phase) & print_bits }

spec fn Prints.is_alone(self, slot: Int, phase: Int) -> Bool { @byte(slot, phase) >= passes_alone }

spec fn Prints.slot_for(self, window: u64, phase: Phase) -> Int {
  claim 0 <= result < @slots.size

  slot_at(window, phase, @shift)
}

spec fn slot_at(window: u64, phase: Phase, shift: Shift) -> Int {
  opaque

  claim 0 <= result <= u32.max_value() >> shift

  Int(((u32.wrap(window >> (8 * (3 - phase))) & four_letter_bits) *% multiplier) >> shift)
}

spec fn print_of(window: u64) -> u8 {
  opaque

  claim result <= print_bits

  flipped(
    0,
    letter_in(window, 0),
    letter_in(window, 1),
    letter_in(window, 2),
    letter_in(window, 4),
    letter_in(window, 5),
    letter_in(window, 6),
  )
}

spec fn Prints.has_print(self, cue: Cue, phase: Phase) -> Bool {
  cue.known == cue_bits
    and print_of(cue.letters) != vacant
    and @print(@slot_for(cue.letters, phase), phase) == print_of(cue.letters)
}

proof fn signs_stay(part: Prints, full: Prints, sign: Sign) {
  require part.is_part_of(full), part.looks_for(sign)
  claim full.looks_for(sign)
}

proof fn lane_is_window(prints: Prints, rows: Rows, k: Int, held: u8, left: u8) {
  require are_shifted(rows), 0 <= k < block_size
  require held == prints.byte(prints.slot_of(rows[3].load_le32(k - k % 4)), k % 4)
  require left
    == flipped(held, rows[0][k], rows[1][k], rows[2][k], rows[4][k], rows[5][k], rows[6][k])
  claim ((left & print_bits) == 0 and held != vacant) == prints.matches(window_in(rows, k), k % 4)
  claim (left == passes_alone) == prints.matches_alone(window_in(rows, k), k % 4)

  window = window_in(rows, k)
  windows.run_is_in_window(rows, 3, k)
  prove left == (held ^ print_of(window))
  flipping_compares(held, print_of(window))
}

proof fn flipping_compares(held: u8, print: u8) {
  require print <= print_bits
  claim (((held ^ print) & print_bits) == 0) == ((held & print_bits) == print)
  claim ((held ^ print) == passes_alone) == (held == (print | passes_alone))
}

// A sign is found wherever the text has its cue, and any partner before that.
pub proof fn sign_matches(prints: Prints, sign: Sign, window: u64, earlier: u64) {
  require prints.looks_for(sign), (window & ~cue_bits) == 0, (earlier & ~cue_bits) == 0
  require sign.cue.fits(window), if sign.partner is some(partner) { partner.fits(earlier) }
  claim if sign.partner is none {
    prints.matches_alone(window, sign.phase)
  } else {
    prints.matches(window, sign.phase) and prints.matches(earlier, sign.phase)
  }

  prove window == sign.cue.letters
  prove if sign.partner is some(partner) { earlier == partner.letters }
}
