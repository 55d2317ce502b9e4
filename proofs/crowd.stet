part of crowd

spec fn Crowd.has(self, hash: u32, tail: u8) -> Bool {
  has_bit32(@words[hash >> @shift], bit_of(hash, tail))
}

spec fn tail_of(window: u64) -> u8 { hash_of_tail(u32.wrap(window >> 32) & three_letter_bits) }

spec fn has_entry(entries: [(u32, u8)], window: u64) -> Bool {
  hash = hash_of(u32.wrap(window))
  entries.has((hash, 0)) or entries.has((hash, tail_of(window)))
}

spec fn are_enough(entries: [(u32, u8)], cue: Cue) -> Bool {
  every window: u64 {
    if cue.fits(window) { has_entry(entries, window) }
  }
}

proof fn entries_suffice(crowd: Crowd, entries: [(u32, u8)], cue: Cue) {
  require are_enough(entries, cue), every entry in entries { crowd.has(entry.0, entry.1) }
  claim crowd.looks_for(cue)
}

// Byte p of the word says whether position 4k + p passes, for the first `count` of them.
spec fn Crowd.has_phases(self, word: u32, rows: Rows, k: Int, count: Int) -> Bool {
  0 <= k < runs_per_block and every p in 0..4 {
    (letter_in(word, p) != 0) == (p < count and @passes(window_in(rows, 4 * k + p)))
  }
}

proof fn one_more_byte(word: u32, bit: u32, phase: Int) {
  require 0 <= phase < 4, bit <= 1
  claim every p in 0..4 {
    (letter_in(word | (bit <<% (8 * phase)), p) != 0)
      == (letter_in(word, p) != 0 or (p == phase and bit != 0))
  }
}

proof fn lane_is_window(crowd: Crowd, rows: Rows, k: Int, phase: Int) {
  require are_shifted(rows), 0 <= k < runs_per_block, 0 <= phase < 4

  spec at = 4 * k + phase
  spec hash = hash_of(rows[phase].load_le32(4 * k))
  spec tail = tail_hash(rows[4][at], rows[5][at], rows[6][at])
  claim crowd.passes(window_in(rows, at)) == (crowd.has(hash, 0) or crowd.has(hash, tail))

  window = window_in(rows, at)
  windows.run_is_in_window(rows, phase, at)
  same_tail(window, rows[4][at], rows[5][at], rows[6][at])
  same_bit(hash, tail, tail_of(window))
}

proof fn same_tail(window: u64, x: u8, y: u8, z: u8) {
  require letter_in(window, 4) == (x & letter_bits),
    letter_in(window, 5) == (y & letter_bits),
    letter_in(window, 6) == (z & letter_bits)
  claim (tail_hash(x, y, z) & bit_number_bits) == (tail_of(window) & bit_number_bits)
}

proof fn same_bit(hash: u32, a: u8, b: u8) {
  require (a & bit_number_bits) == (b & bit_number_bits)
  claim bit_of(hash, a) == bit_of(hash, b)
}
