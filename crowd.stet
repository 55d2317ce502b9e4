// Looks for cues that are too many for the banks, and that the prints can't take, as when a book
// has hundreds of very short phrases. It hashes every position, so it takes four gathers to a
// block.
//
// A cue's first four letters pick a word of 32 bits. A cue of seven letters sets the bit that the
// other three pick, and a shorter one sets a bit that depends on the four alone.

import ./cues { Cue, cue_size }

const multiplier: u32 = 0x9e37_79b1
const words_per_entry = 16
const max_words_per_cue = 32
const head_bits: u32 = 0x1f1f_1f1f
const tail_bits: u32 = 0x1f_1f1f

// A cue is added once for each value of the bits that it doesn't know, so they have to be few.
const max_unknown_bits = 6

pub type Crowd { shift: Shift, words: List<u32> } where (u32.max_value() >> shift) < words.size

type Shift = Int where 1 <= it < 32

pub fn can_take(cue: Cue) -> Bool {
  (head_bits & ~u32.wrap(cue.known)).count_ones() <= max_unknown_bits
}

pub fn Crowd.new(members: [Cue]) -> Crowd {
  require members.all(can_take)

  var entries = List<(u32, u8)>()
  for cue in members {
    tails = tail_hashes(cue)
    for head in variants(u32.wrap(cue.letters), head_bits & ~u32.wrap(cue.known)) {
      for tail in tails { entries.push((hash_of(head), tail)) }
    }
  }

  size = min(entries.size * words_per_entry, members.size * max_words_per_cue)
  bits = size.bit_width().clamp(1, 31)
  var crowd = Crowd { shift: 32 - bits, words: List.filled(1 << bits, u32(0)) }
  for (hash, tail) in entries {
    crowd.words[hash >> crowd.shift] |= u32(1) << bit_of(hash, tail)
  }

  crowd
}

// Every position is also looked up with a hash of 0, so that stands for any last three letters.
fn tail_hashes(cue: Cue) -> List<u8> {
  unknown = tail_bits & ~u32.wrap(cue.known >> 32)
  if unknown.count_ones() >= 5 { return [0] }
  variants(u32.wrap(cue.letters >> 32), unknown).map(tail => {
    [x, y, z, _] = tail.le_bytes()
    tail_hash(x, y, z)
  })
}

// Returns `letters` with each combination of the `unknown` bits set.
fn variants(letters: u32, unknown: u32) -> List<u32> {
  var all: List<u32> = [letters]
  for bit in 0..32 {
    if ((unknown >> bit) & 1) == 1 { all += all.map(variant => variant | (u32(1) << bit)) }
  }

  all
}

inline fn hash_of(head: u32) -> u32 { (head & head_bits) *% multiplier }

// Only its low five bits are used, and they depend only on those of the letters.
inline fn tail_hash(x: u8, y: u8, z: u8) -> u8 { x +% (y *% 5) +% (z *% 9) }

inline fn bit_of(hash: u32, tail: u8) -> u32 { ((hash >> 11) +% u32(tail)) & 31 }

// Returns 1 for each of 64 positions where a cue might be. Row j has the letter j further on.
pub inline fn Crowd.accepting(self, rows: [[u8; 64]; cue_size]) -> [u8; 64] {
  var tails = [u8(0); 64], passed = [u32(0); 16], accepted = [u8(0); 64]
  for k in 0..64 { tails[k] = tail_hash(rows[4][k], rows[5][k], rows[6][k]) }
  for phase in 0..4 {
    var hashes = [u32(0); 16], slots = [i32(0); 16], words = [u32(0); 16]
    for k in 0..16 { hashes[k] = hash_of(rows[phase].load_le32(4 * k)) }
    for k in 0..16 { slots[k] = i32(hashes[k] >> @shift) }
    for k in 0..16 { words[k] = @words[slots[k]] }
    for k in 0..16 {
      tail = u8.wrap(tails.load_le32(4 * k) >> (8 * phase))
      either = (words[k] >> bit_of(hashes[k], 0)) | (words[k] >> bit_of(hashes[k], tail))
      passed[k] |= (either & 1) << (8 * phase)
    }
  }

  for k in 0..16 { accepted.store_le32(4 * k, passed[k]) }
  accepted
}
