// Looks for any number of seven-letter cues, with one gather for 64 positions.
//
// Wherever a cue lies, it covers one of the text's aligned runs of four letters, with up to three
// more before it. So only every fourth position is hashed. That picks a slot of four bytes, one for
// each position that such a cue could start at, and each holds the print of a cue's other letters.

import arrays
import masks
import ./cues { Cue, cue_size, window_bits }

const cue_bits = window_bits >> 8
const multiplier: u32 = 0x9e37_79b1

// An emptier table passes fewer positions by chance, and a fuller one leaves more of the cache.
const slots_per_cue = 16

// No print is this.
const vacant: u8 = 0

pub type Prints { pub readonly shift: Shift, pub readonly slots: List<u32> }
  where (u32.max_value() >> shift) < slots.size

pub type Shift = Int where 0 <= it < 32

// Returns an empty table with room for this many cues.
pub fn Prints.new(cue_count: Size) -> Prints {
  bits = min((max(cue_count, 1) * slots_per_cue - 1).bit_width(), 32)
  Prints { shift: 32 - bits, slots: List.filled(1 << bits, u32(vacant)) }
}

// Adds the cue, and returns true. It returns false if the cue isn't seven letters that capitals
// leave alone, or another print has one of its four places.
pub fn Prints.add(edit self, cue: Cue) -> Bool {
  if cue.known != cue_bits { return false }

  letters = cue.letters.le_bytes()
  print = print_of(letters[0], letters[1], letters[2], letters[4], letters[5], letters[6])
  places = arrays.map([0, 1, 2, 3], byte => (@slot_of(letters.load_le32(3 - byte)), 8 * byte))
  is_free = places.all(((slot, shift)) => {
    held = u8.wrap(@slots[slot] >> shift)
    held == vacant or held == print
  })

  if is_free {
    for (slot, shift) in places { @slots[slot] |= u32(print) << shift }
  }

  is_free
}

inline fn Prints.slot_of(self, run: u32) -> u32 { (run *% multiplier) >> @shift }

// Hashes a cue's first three letters and its last three. The run always covers the middle one.
inline fn print_of(a: u8, b: u8, c: u8, x: u8, y: u8, z: u8) -> u8 {
  max((a ^ c ^ y) ^ ((b ^ x ^ z) <<% 3), vacant + 1)
}

// Returns a bit for each of 64 positions where a cue might be. Row j has the letter j further on.
pub inline fn Prints.passing(self, rows: [[u8; 64]; cue_size]) -> u64 {
  var slots = [u32(0); 16], gathered = [u32(0); 16], held = [u8(0); 64]
  for k in 0..16 { slots[k] = @slot_of(rows[3].load_le32(4 * k)) }
  for k in 0..16 { gathered[k] = @slots[slots[k]] }
  for k in 0..16 { held.store_le32(4 * k, gathered[k]) }
  masks.bitmask_x64(k => {
    held[k] == print_of(rows[0][k], rows[1][k], rows[2][k], rows[4][k], rows[5][k], rows[6][k])
  })
}
