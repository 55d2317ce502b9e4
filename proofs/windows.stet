part of windows

pub spec fn packed(a: u8, b: u8, c: u8, d: u8, e: u8, f: u8, g: u8) -> u64 {
  low = u64(a) | (u64(b) <<% 8) | (u64(c) <<% 16) | (u64(d) <<% 24)
  (low | (u64(e) <<% 32) | (u64(f) <<% 40) | (u64(g) <<% 48)) & cue_bits
}

pub proof fn same_letters(a: u64, b: u64) {
  require every j in 0..cue_size {
    (letter_in(a, j) & letter_bits) == (letter_in(b, j) & letter_bits)
  }

  claim (a & cue_bits) == (b & cue_bits)
}

// Four letters that are side by side in a row are also four of one position's window.
pub proof fn run_is_in_window(rows: Rows, row: Int, k: Int) {
  require are_shifted(rows), 0 <= k < block_size, k % 4 <= row < 4

  spec skipped = row - k % 4
  claim (rows[row].load_le32(k - k % 4) & four_letter_bits)
    == (u32.wrap(window_in(rows, k) >> (8 * skipped)) & four_letter_bits)

  run = rows[row].load_le32(k - k % 4)
  window = window_in(rows, k)
  prove every i in 0..4 { letter_in(run, i) == rows[row][k - k % 4 + i] }
  prove every i in 0..4 {
    (letter_in(run, i) & letter_bits) == letter_in(window, skipped + i)
  } by {
    prove (rows[row][k - k % 4 + i] & letter_bits) == letter_among(rows, k + skipped + i)
  }

  same_run(run, window, skipped)
}

proof fn same_run(run: u32, window: u64, skipped: Int) {
  require 0 <= skipped < 4
  require every i in 0..4 {
    (letter_in(run, i) & letter_bits) == letter_in(window, skipped + i)
  }

  claim (run & four_letter_bits) == (u32.wrap(window >> (8 * skipped)) & four_letter_bits) by {
    cases skipped
  }
}
