// Looks for cues that are too many for the banks, and that the prints can't take, as when a book
// has hundreds of very short phrases. It hashes every position, so it takes four gathers to a
// block.
//
// A cue's first four letters, its head, pick a word of 32 bits. A cue of seven letters sets the bit
// that the other three, its tail, pick. A shorter one sets a bit that depends on the head alone.

part proofs/crowd

import ./cues { Cue, variants }
import ./windows {
  Rows, are_shifted, block_size, four_letter_bits, letter_bits, letter_in, runs_per_block,
  three_letter_bits, window_in,
}

const multiplier: u32 = 0x9e37_79b1
const words_per_entry = 16
const max_words_per_cue = 32

// It takes this many bits of a hash to pick one bit of a word.
const bit_number_size = 5
const bit_number_bits: u32 = (1 << bit_number_size) - 1

// Those bits start here, in the hash of a cue's first four letters. A product's lowest bits depend
// on only the first letter, and its highest already pick the word. Bits 11 to 15 are the highest
// that a table of up to 65,536 words leaves unused.
const bit_number_shift = 11

// A cue is added once for each value of the bits that it doesn't know, so they have to be few.
const max_unknown_bits = 6

pub type Crowd { shift: Shift, words: List<u32> } where (u32.max_value() >> shift) < words.size

type Shift = Int where 1 <= it < 32

pub spec fn Crowd.passes(self, window: u64) -> Bool {
  opaque
  hash = hash_of(u32.wrap(window))
  @has(hash, 0) or @has(hash, tail_of(window))
}

pub spec fn Crowd.looks_for(self, cue: Cue) -> Bool {
  every window: u64 {
    if cue.fits(window) { @passes(window) }
  }
}

pub fn can_take(cue: Cue) -> Bool {
  (four_letter_bits & ~u32.wrap(cue.known)).count_ones() <= max_unknown_bits
}

pub fn Crowd.new(members: [Cue]) -> Crowd {
  require members.all(can_take)
  claim every cue in members { result.looks_for(cue) }

  entries = members.flat_map(cue => entries_for(cue))
  prove every cue in members {
    every entry in entries_for(cue) { entries.has(entry) }
  }

  prove every cue in members { are_enough(entries, cue) }
  size = min(entries.size * words_per_entry, members.size * max_words_per_cue)
  bits = size.bit_width().clamp(1, 31)
  var crowd = Crowd { shift: 32 - bits, words: List.filled(1 << bits, u32(0)) }
  for (hash, tail) in entries { crowd.add(hash, tail) }

  prove every cue in members { crowd.looks_for(cue) } by { entries_suffice(crowd, entries, cue) }
  crowd
}

fn Crowd.add(edit self, hash: u32, tail: u8) {
  claim @has(hash, tail)
  claim every other: (u32, u8) {
    if (old self).has(other.0, other.1) { @has(other.0, other.1) }
  }

  @words[hash >> @shift] |= u32(1) << bit_of(hash, tail)
}

// Returns the hashes of the first four letters and of the last three, for each way to fit the cue.
fn entries_for(cue: Cue) -> List<(u32, u8)> {
  claim are_enough(result, cue)

  heads = variants(u32.wrap(cue.letters), four_letter_bits & ~u32.wrap(cue.known))
  tails = tail_hashes(cue)
  entries = heads.flat_map(head => tails.map(tail => (hash_of(head), tail)))
  prove every head in heads {
    every tail in tails { entries.has((hash_of(head), tail)) }
  }

  prove every window: u64 {
    if cue.fits(window) { has_entry(entries, window) }
  } by {
    head = u32.wrap(window) & four_letter_bits
    prove heads.has(head)
    prove hash_of(head) == hash_of(u32.wrap(window))
  }

  entries
}

// Every position is also looked up with a hash of 0, so that stands for any last three letters.
fn tail_hashes(cue: Cue) -> List<u8> {
  claim every window: u64 {
    if cue.fits(window) { result.has(0) or result.has(tail_of(window)) }
  }

  unknown = three_letter_bits & ~u32.wrap(cue.known >> 32)

  // With this many unknown bits, as when the cue is a letter short, the tails could take up a whole
  // word. The one bit for any tail passes no more positions than that would.
  if unknown.count_ones() >= bit_number_size { return [0] }
  tails = variants(u32.wrap(cue.letters >> 32), unknown)
  hashes = tails.map(tail => hash_of_tail(tail))
  prove every window: u64 {
    if cue.fits(window) { hashes.has(tail_of(window)) }
  } by {
    tail = u32.wrap(window >> 32) & three_letter_bits
    prove tails.has(tail)
  }

  hashes
}

fn hash_of_tail(tail: u32) -> u8 {
  [x, y, z, _] = tail.le_bytes()
  tail_hash(x, y, z)
}

inline fn hash_of(head: u32) -> u32 { (head & four_letter_bits) *% multiplier }

// Only its low five bits are used, and they depend only on those of the letters.
inline fn tail_hash(x: u8, y: u8, z: u8) -> u8 { x +% (y *% 5) +% (z *% 9) }

inline fn bit_of(hash: u32, tail: u8) -> u32 {
  ((hash >> bit_number_shift) +% u32(tail)) & bit_number_bits
}

// Returns 1 for each position of a block where a cue might be.
pub inline fn Crowd.accepting(self, rows: Rows) -> [u8; block_size] {
  claim if are_shifted(rows) {
    every k in 0..block_size { (result[k] != 0) == @passes(window_in(rows, k)) }
  }

  var tails = [u8(0); block_size], passed = [u32(0); runs_per_block], accepted = [u8(0); block_size]
  for k in 0..block_size { tails[k] = tail_hash(rows[4][k], rows[5][k], rows[6][k]) }
  for phase in 0..4 {
    invariant if are_shifted(rows) {
      every k in 0..runs_per_block { @has_phases(passed[k], rows, k, phase) }
    }

    found = @accepting_phase(rows, tails, phase)
    spec before = passed
    for k in 0..runs_per_block { passed[k] |= found[k] << (8 * phase) }
    prove if are_shifted(rows) {
      every k in 0..runs_per_block { @has_phases(passed[k], rows, k, phase + 1) }
    } by {
      prove every k in 0..runs_per_block { @has_phases(passed[k], rows, k, phase + 1) } by {
        one_more_byte(before[k], found[k], phase)
      }
    }
  }

  for k in 0..runs_per_block { accepted.store_le32(4 * k, passed[k]) }
  prove every k in 0..block_size { accepted[k] == letter_in(passed[k / 4], k % 4) }
  accepted
}

// The same for every fourth position, starting from `phase`.
inline fn Crowd.accepting_phase(
  self,
  rows: Rows,
  tails: [u8; block_size],
  phase: Size,
) -> [u32; runs_per_block] {
  require phase < 4
  proved require every k in 0..block_size {
    tails[k] == tail_hash(rows[4][k], rows[5][k], rows[6][k])
  }

  claim every k in 0..runs_per_block { result[k] <= 1 }
  claim if are_shifted(rows) {
    every k in 0..runs_per_block { (result[k] != 0) == @passes(window_in(rows, 4 * k + phase)) }
  }

  var hashes = [u32(0); runs_per_block]
  var slots = [i32(0); runs_per_block]
  var words = [u32(0); runs_per_block]
  var found = [u32(0); runs_per_block]
  for k in 0..runs_per_block { hashes[k] = hash_of(rows[phase].load_le32(4 * k)) }
  for k in 0..runs_per_block { slots[k] = i32(hashes[k] >> @shift) }
  for k in 0..runs_per_block { words[k] = @words[slots[k]] }
  for k in 0..runs_per_block {
    invariant every i in 0..k {
      found[i] <= 1
        and (found[i] != 0) == (@has(hashes[i], 0) or @has(hashes[i], tails[4 * i + phase]))
    }

    tail = u8.wrap(tails.load_le32(4 * k) >> (8 * phase))
    prove tail == tails[4 * k + phase]
    prove words[k] == @words[hashes[k] >> @shift]
    either = (words[k] >> bit_of(hashes[k], 0)) | (words[k] >> bit_of(hashes[k], tail))
    found[k] = either & 1
  }

  prove every k in 0..runs_per_block {
    if are_shifted(rows) { (found[k] != 0) == @passes(window_in(rows, 4 * k + phase)) }
  } by {
    lane_is_window(self, rows, k, phase)
  }

  found
}
