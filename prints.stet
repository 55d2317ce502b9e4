// Looks for any number of seven-letter cues, with one gather for 64 positions.
//
// Wherever a cue lies, it covers one of the text's aligned runs of four letters, with up to three
// more before it. So only every fourth position is hashed. That picks a slot of four bytes, one for
// each position that such a cue could start at, and each holds the print of a cue's other letters.
//
// Seven letters still turn up by chance in most comments. So where a phrase is long enough, it has
// a pair of prints, and a position only passes if the one four letters before it matched too.

import masks
import ./cues { Cue, cue_bits, cue_size }

pub const pair_gap = 4

const multiplier: u32 = 0x9e37_79b1

// An emptier table has room for more pairs, and a fuller one leaves more of the cache.
const slots_per_cue = 16
const fewest_slots = 256

// A print is seven bits, and the eighth says that it passes without a partner.
const print_bits: u8 = 0x7f
const passes_alone: u8 = 0x80

// No cue may have this print, and it matches nothing.
const vacant: u8 = 0x7f

pub type Prints { pub readonly shift: Shift, pub readonly slots: List<u32> }
  where (u32.max_value() >> shift) < slots.size

pub type Shift = Int where 1 <= it < 32

// How many letters a position is past a multiple of four.
pub type Phase = Int where 0 <= it < 4

// A cue to look for at the positions in one phase, and any that has to be `pair_gap` before it.
pub data Sign { cue: Cue, partner: Cue?, phase: Phase }

// One byte of a slot, and the print that a cue needs there.
type Place { slot: i32, phase: Phase, print: u8 }

// Bit k says that a print matched at position k of a block, or one that needs no partner did.
pub data Matched { any: u64, alone: u64 }

// Returns an empty table with room for this many cues.
pub fn Prints.new(cue_count: Size) -> Prints {
  bits = min((max(cue_count * slots_per_cue, fewest_slots) - 1).bit_width(), 31)
  Prints { shift: 32 - bits, slots: List.filled(1 << bits, u32(vacant) * 0x0101_0101) }
}

// Adds the sign, and returns true. It returns false, and changes nothing, if one of its cues has no
// place or another print is there.
pub fn Prints.add(edit self, sign: Sign) -> Bool {
  place = @free_place(sign.cue, sign.phase) else return false
  if sign.partner is some(partner) {
    other = @free_place(partner, sign.phase) else return false
    if other.slot == place.slot and other.print != place.print { return false }
    @fill(other, other.print)
    @fill(place, place.print)
  } else {
    @fill(place, place.print | passes_alone)
  }

  true
}

fn Prints.fill(edit self, place: Place, held: u8) {
  edit slot = @slots[place.slot]
  shift = 8 * place.phase
  slot = (slot & ~(u32(print_bits) << shift)) | (u32(held) << shift)
}

// A cue only has a place if it's seven letters that capitals leave alone.
fn Prints.free_place(self, cue: Cue, phase: Phase) -> Place? {
  [a, b, c, _, x, y, z, _] = cue.letters.le_bytes()
  print = flipped(0, a, b, c, x, y, z)
  if cue.known != cue_bits or print == vacant { return none }

  slot = @slot_of(u32.wrap(cue.letters >> (8 * (3 - phase))))
  held = @slots[slot].le_bytes()[phase] & print_bits
  if held == vacant or held == print { Place { slot, phase, print } } else { none }
}

// A gather takes signed indexes.
inline fn Prints.slot_of(self, run: u32) -> i32 {
  i32(((run & 0x1f1f_1f1f) *% multiplier) >> @shift)
}

// Flips the bits of `held` that are set in the print of a cue's first three letters and its last
// three. The run always covers the middle one.
inline fn flipped(held: u8, a: u8, b: u8, c: u8, x: u8, y: u8, z: u8) -> u8 {
  (held ^ ((a ^ c ^ y) & 0x1f)) ^ (((b ^ x ^ z) <<% 2) & 0x7c)
}

// Looks up 64 positions. Row j has the letter that's j further on.
pub inline fn Prints.matching(self, rows: [[u8; 64]; cue_size]) -> Matched {
  var slots = [i32(0); 16], gathered = [u32(0); 16], held = [u8(0); 64], left = [u8(0); 64]
  for k in 0..16 { slots[k] = @slot_of(rows[3].load_le32(4 * k)) }
  for k in 0..16 { gathered[k] = @slots[slots[k]] }
  for k in 0..16 { held.store_le32(4 * k, gathered[k]) }
  for k in 0..64 {
    left[k] =
      flipped(held[k], rows[0][k], rows[1][k], rows[2][k], rows[4][k], rows[5][k], rows[6][k])
  }

  Matched {
    any: masks.bitmask_x64(k => ((left[k] & print_bits) == 0) & (held[k] != vacant)),
    alone: masks.bitmask_x64(k => left[k] == passes_alone),
  }
}

// Returns the positions that end a pair, given the matches in this block and in the one before.
pub inline fn paired(matched: u64, before: u64) -> u64 {
  matched & ((matched <<% pair_gap) | (before >> (64 - pair_gap)))
}
