// A hash table that's built once, and keeps all the items for one key side by side.

const multiplier: u64 = 0x9e37_79b9_7f4a_7c15

// Slot k has the items from `starts[k]` up to `starts[k + 1]`.
pub type Index<T: Plain> { shift: Shift, starts: List<u32>, items: List<T> }

type Shift = Int where 0 <= it < 64

// Items with the same key stay in the order given.
pub fn Index.new(items: [T], key_of: fn(T) -> u64) -> Index<T> {
  bits = u64(2 * items.size + 1).bit_width()
  shift = 64 - bits
  var starts = List.filled((1 << bits) + 1, u32(0))
  for item in items { starts[slot_of(key_of(item), shift)] += 1 }
  for k in 1..starts.size { starts[k] += starts[k - 1] }

  var placed = copy items
  for item in reverse items {
    edit start = starts[slot_of(key_of(item), shift)]
    start -= 1
    placed[start] = item
  }

  Index { shift, starts, items: placed }
}

// Returns the items that have this key, and perhaps a few that don't.
pub inline fn Index.near(self, key: u64) -> [T] {
  slot = slot_of(key, @shift)
  @items[@starts[slot]..@starts[slot + 1]]
}

inline fn slot_of(key: u64, shift: Shift) -> Int { Int((key *% multiplier) >> shift) }
