import random

// The same lookup, for one position.
pub fn accepts(crowd: Crowd, letters: [u8]) -> Bool {
  hash = letters.load_le32(0) *% 0x9e37_79b1
  word = crowd.words[hash >> crowd.shift]
  tail = Int(letters[4]) + 5 * Int(letters[5]) + 9 * Int(letters[6])
  [0, tail].any(added => ((word >> ((Int(hash >> 11) + added) % 32)) & 1) == 1)
}

test "a cue is accepted whatever its unknown bits are" (seed: Int) {
  var rng = random.new(seed)
  known = (windows.window_bits >> (8 * rng.between(1, 5))) & ~(rng.next() & rng.next() & rng.next())
  window = rng.next() & windows.window_bits
  cue = Cue { letters: window & known, known, distance: 0 }
  if can_take(cue) { expect accepts(Crowd.new([cue]), window.le_bytes()) }
}
