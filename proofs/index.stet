part of index

spec fn in_slot<T: Exact>(items: [T], key_of: fn(T) -> u64, shift: Shift, slot: Int) -> [T] {
  items.filter(item => slot_of(key_of(item), shift) == slot)
}

spec fn up_to_slot<T: Exact>(items: [T], key_of: fn(T) -> u64, shift: Shift, slot: Int) -> Int {
  items.count(item => slot_of(key_of(item), shift) <= slot)
}

spec fn is_at<T: Exact>(all: [T], start: Int, part: [T]) -> Bool {
  0 <= start
    and start + part.size <= all.size
    and every j in 0..part.size { identical(all[start + j], part[j]) }
}

proof fn one_more<T: Exact>(items: [T], key_of: fn(T) -> u64, shift: Shift, i: Int, slot: Int) {
  require 0 <= i < items.size

  spec later = in_slot(items[i + 1..], key_of, shift, slot)
  claim identical(
    in_slot(items[i..], key_of, shift, slot),
    if slot_of(key_of(items[i]), shift) == slot { [items[i]] + later } else { later },
  )
  claim in_slot(items[i..], key_of, shift, slot).size <= in_slot(items, key_of, shift, slot).size
}

proof fn slots_add_up<T: Exact>(items: [T], key_of: fn(T) -> u64, shift: Shift) {
  claim up_to_slot(items, key_of, shift, -1) == 0
  claim every k: Size {
    up_to_slot(items, key_of, shift, k)
      == up_to_slot(items, key_of, shift, k - 1) + in_slot(items, key_of, shift, k).size
  }

  claim every k: Size {
    every j in 0..k {
      up_to_slot(items, key_of, shift, j) <= up_to_slot(items, key_of, shift, k - 1)
    }
  }

  if items.size > 0 { slots_add_up(items[..items.size - 1], key_of, shift) }
}
