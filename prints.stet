// Looks for any number of seven-letter cues, with one gather for a block.
//
// Wherever a cue lies, it covers one of the text's aligned runs of four letters, with up to three
// more before it. So only every fourth position is hashed. That picks a slot of four bytes, one for
// each position that such a cue could start at, and each holds the print of a cue's other letters.
//
// Seven letters still turn up by chance in most comments. So where a phrase is long enough, it has
// a pair of prints, and a position only passes if the one four letters before it matched too.

part proofs/prints

import masks
import ./cues { Cue }
import ./windows {
  Rows, are_shifted, block_size, cue_bits, four_letter_bits, letter_bits, letter_in, runs_per_block,
  window_in,
}

pub const pair_gap = 4

const multiplier: u32 = 0x9e37_79b1

// An emptier table has room for more pairs, and a fuller one leaves more of the cache.
const slots_per_cue = 16
const fewest_slots = 256

// A print is seven bits, and the eighth says that it passes without a partner.
const print_bits: u8 = 0x7f
const passes_alone: u8 = 0x80

// No cue may have this print, and it matches nothing.
const vacant: u8 = 0x7f
const vacant_slot = u32(vacant) * 0x0101_0101

pub type Prints { pub readonly shift: Shift, pub readonly slots: List<u32> }
  where (u32.max_value() >> shift) < slots.size

pub type Shift = Int where 1 <= it < 32

// How many letters a position is past a multiple of four.
pub type Phase = Int where 0 <= it < 4

// A cue to look for at the positions in one phase, and any that has to be `pair_gap` before it.
pub data Sign { cue: Cue, partner: Cue?, phase: Phase }

// One byte of a slot, and the print that a cue needs there.
type Place { slot: i32, phase: Phase, print: u8 }

// Bit k says that a print matched at position k of a block, or one that needs no partner did.
pub data Matched { any: u64, alone: u64 }

// The window's print is in its slot.
pub spec fn Prints.matches(self, window: u64, phase: Phase) -> Bool {
  held = @byte(@slot_for(window, phase), phase)
  (held & print_bits) == print_of(window) and held != vacant
}

pub spec fn Prints.matches_alone(self, window: u64, phase: Phase) -> Bool {
  @byte(@slot_for(window, phase), phase) == (print_of(window) | passes_alone)
}

pub spec fn Prints.looks_for(self, sign: Sign) -> Bool {
  @has_print(sign.cue, sign.phase) and match sign.partner {
    some(partner) => @has_print(partner, sign.phase)
    none => @is_alone(@slot_for(sign.cue.letters, sign.phase), sign.phase)
  }
}

// Each print that's here is in the same place in `other`.
pub spec fn Prints.is_part_of(self, other: Prints) -> Bool {
  @shift == other.shift and @slots.size == other.slots.size and every slot in 0..@slots.size {
    every phase in 0..4 {
      (@print(slot, phase) == vacant or @print(slot, phase) == other.print(slot, phase))
        and (not @is_alone(slot, phase) or other.is_alone(slot, phase))
    }
  }
}

// Returns an empty table with room for this many cues.
pub fn Prints.new(cue_count: Size) -> Prints {
  bits = min((max(cue_count * slots_per_cue, fewest_slots) - 1).bit_width(), 31)
  Prints { shift: 32 - bits, slots: List.filled(1 << bits, vacant_slot) }
}

// Returns an empty table of the same size, which has room for any of this one's signs.
pub fn Prints.emptied(self) -> Prints {
  claim result.is_part_of(self)

  Prints { shift: @shift, slots: List.filled(@slots.size, vacant_slot) }
}

// Adds the sign, and returns true. It returns false, and changes nothing, if one of its cues has no
// place or another print is there.
pub fn Prints.add(edit self, sign: Sign) -> Bool {
  claim if result { @looks_for(sign) }
  claim every other: Sign {
    if (old self).looks_for(other) { @looks_for(other) }
  } by {
    signs_stay(old self, self, other)
  }

  // If a fuller table has this sign, there's room for it here.
  claim every full: Prints {
    if (old self).is_part_of(full) and full.looks_for(sign) { result and @is_part_of(full) }
  }

  place = @free_place(sign.cue, sign.phase) else return false
  if sign.partner is some(partner) {
    other = @free_place(partner, sign.phase) else return false
    if other.slot == place.slot and other.print != place.print { return false }
    @fill(other, other.print)
    @fill(place, place.print)
  } else {
    @fill(place, place.print | passes_alone)
  }

  true
}

// Adds a sign from the table that this one was emptied from, so there's always room for it.
internal fn Prints.add_again(edit self, sign: Sign, full: ProofOnly<Prints>) {
  proved require @is_part_of(full), full.looks_for(sign)
  claim @is_part_of(full), @looks_for(sign)
  claim every other: Sign {
    if (old self).looks_for(other) { @looks_for(other) }
  }

  _ = @add(sign)
}

fn Prints.fill(edit self, place: Place, held: u8) {
  claim @shift == old @shift, @slots.size == old @slots.size
  claim every slot in 0..@slots.size {
    every phase in 0..4 {
      is_filled = slot == place.slot and phase == place.phase
      @print(slot, phase)
          == (if is_filled { held & print_bits } else { (old self).print(slot, phase) })
        and @is_alone(slot, phase)
          == ((old self).is_alone(slot, phase) or (is_filled and held >= passes_alone))
    }
  }

  @slots[place.slot] = with_byte(@slots[place.slot], place.phase, held)
}

// A print that passes alone goes on doing so.
fn with_byte(slot: u32, phase: Phase, held: u8) -> u32 {
  claim every each in 0..4 {
    letter_in(result, each)
      == if each == phase {
        (letter_in(slot, each) & passes_alone) | held
      } else {
        letter_in(slot, each)
      }
  }

  (slot & ~(u32(print_bits) << (8 * phase))) | (u32(held) << (8 * phase))
}

// A cue only has a place if it's seven letters that capitals leave alone.
fn Prints.free_place(self, cue: Cue, phase: Phase) -> Place? {
  spec wanted = print_of(cue.letters)
  spec home = @slot_for(cue.letters, phase)
  claim (result is not none)
    == (cue.known == cue_bits
      and wanted != vacant
      and (@print(home, phase) == vacant or @print(home, phase) == wanted))
  claim if result is some(place) {
    place.slot == home and place.phase == phase and place.print == wanted
  }

  [a, b, c, _, x, y, z, _] = cue.letters.le_bytes()
  print = flipped(0, a, b, c, x, y, z)
  prove print == wanted
  if cue.known != cue_bits or print == vacant { return none }

  proof unfold slot_at(cue.letters, phase, @shift)
  slot = @slot_of(u32.wrap(cue.letters >> (8 * (3 - phase))))
  held = @slots[slot].le_bytes()[phase] & print_bits
  if held == vacant or held == print { Place { slot, phase, print } } else { none }
}

// A gather takes signed indexes.
inline fn Prints.slot_of(self, run: u32) -> i32 {
  i32(((run & four_letter_bits) *% multiplier) >> @shift)
}

// Flips the bits of `held` that are set in the print of a cue's first three letters and its last
// three. The run always covers the middle one.
inline fn flipped(held: u8, a: u8, b: u8, c: u8, x: u8, y: u8, z: u8) -> u8 {
  (held ^ ((a ^ c ^ y) & letter_bits)) ^ (((b ^ x ^ z) <<% 2) & (letter_bits << 2))
}

// Looks up each position of a block.
pub inline fn Prints.matching(self, rows: Rows) -> Matched {
  claim if are_shifted(rows) {
    every k in 0..block_size {
      has_bit(result.any, k) == @matches(window_in(rows, k), k % 4)
        and has_bit(result.alone, k) == @matches_alone(window_in(rows, k), k % 4)
    }
  }

  var slots = [i32(0); runs_per_block]
  var gathered = [u32(0); runs_per_block]
  var held = [u8(0); block_size]
  var left = [u8(0); block_size]
  for k in 0..runs_per_block { slots[k] = @slot_of(rows[3].load_le32(4 * k)) }
  for k in 0..runs_per_block { gathered[k] = @slots[slots[k]] }
  for k in 0..runs_per_block { held.store_le32(4 * k, gathered[k]) }
  for k in 0..block_size {
    left[k] =
      flipped(held[k], rows[0][k], rows[1][k], rows[2][k], rows[4][k], rows[5][k], rows[6][k])
  }

  prove every k in 0..block_size {
    held[k] == @byte(@slot_of(rows[3].load_le32(k - k % 4)), k % 4)
  }

  prove every k in 0..block_size {
    if are_shifted(rows) {
      ((left[k] & print_bits) == 0 and held[k] != vacant) == @matches(window_in(rows, k), k % 4)
        and (left[k] == passes_alone) == @matches_alone(window_in(rows, k), k % 4)
    }
  } by {
    lane_is_window(self, rows, k, held[k], left[k])
  }

  Matched {
    any: masks.bitmask_x64(k => ((left[k] & print_bits) == 0) & (held[k] != vacant)),
    alone: masks.bitmask_x64(k => left[k] == passes_alone),
  }
}

// Returns the positions that end a pair, given the matches in this block and in the one before.
pub inline fn paired(matched: u64, before: u64) -> u64 {
  claim every k in 0..block_size {
    has_partner = if k >= pair_gap {
      has_bit(matched, k - pair_gap)
    } else {
      has_bit(before, k + block_size - pair_gap)
    }

    has_bit(result, k) == (has_bit(matched, k) and has_partner)
  }

  matched & ((matched <<% pair_gap) | (before >> (block_size - pair_gap)))
}
