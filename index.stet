// A hash table that's built once, and keeps all the items for one key side by side.

part proofs/index

const multiplier: u64 = 0x9e37_79b9_7f4a_7c15

// Slot k has the items from `starts[k]` up to `starts[k + 1]`.
pub type Index<T: Plain> { shift: Shift, starts: List<u32>, items: List<T> }

type Shift = Int where 1 <= it < 64

// Items with the same key stay in the order given.
pub fn Index.new(items: [T], key_of: pure fn(T) -> u64) -> Index<T> {
  claim every key: u64 {
    identical(result.items_near(key), items.filter(item => result.share_a_slot(key_of(item), key)))
  }

  bits = u64(2 * items.size + 1).bit_width()
  shift = 64 - bits
  var starts = List.filled((1 << bits) + 1, u32(0))
  for i, item in items {
    invariant every k in 0..starts.size { starts[k] == in_slot(items[..i], key_of, shift, k).size }

    starts[slot_of(key_of(item), shift)] += 1
  }

  proof slots_add_up(items, key_of, shift)
  for k in 1..starts.size {
    invariant every j in 0..k { starts[j] == up_to_slot(items, key_of, shift, j) }
    invariant every j in k..starts.size { starts[j] == in_slot(items, key_of, shift, j).size }

    starts[k] += starts[k - 1]
  }

  var placed = copy items
  for i, item in reverse items {
    invariant placed.size == items.size
    invariant every k in 0..starts.size {
      starts[k] == up_to_slot(items, key_of, shift, k) - in_slot(items[i..], key_of, shift, k).size
    }

    invariant every k in 0..starts.size {
      is_at(placed, starts[k], in_slot(items[i..], key_of, shift, k))
    }

    slot = slot_of(key_of(item), shift)
    starts[slot] -= 1
    placed[starts[slot]] = item
    prove every k in 0..starts.size {
      is_at(placed, starts[k], in_slot(items[i..], key_of, shift, k))
    } by {
      one_more(items, key_of, shift, i, k)
      one_more(items, key_of, shift, i, slot)
      cases k == slot, k < slot
    }
  }

  prove every k in 0..starts.size { starts[k] == up_to_slot(items, key_of, shift, k - 1) }
  prove every k in 1..starts.size {
    identical(placed[starts[k - 1]..starts[k]], in_slot(items, key_of, shift, k - 1))
  }

  prove every key: u64 { 0 <= slot_of(key, shift) < starts.size - 1 }

  Index { shift, starts, items: placed }
}

// Returns the items that have this key, and perhaps a few that don't.
pub inline fn Index.near(self, key: u64) -> [T] {
  claim identical(result, @items_near(key))

  slot = slot_of(key, @shift)
  @items[@starts[slot]..@starts[slot + 1]]
}

inline fn slot_of(key: u64, shift: Shift) -> Int { Int((key *% multiplier) >> shift) }

pub spec fn Index.items_near(self, key: u64) -> [T] {
  start = Int(@starts.get(slot_of(key, @shift)) else 0)
  end = Int(@starts.get(slot_of(key, @shift) + 1) else 0)
  if start <= end <= @items.size { @items[start..end] } else { [] }
}

pub spec fn Index.share_a_slot(self, a: u64, b: u64) -> Bool {
  slot_of(a, @shift) == slot_of(b, @shift)
}
