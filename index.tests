test "a key's items are found in the order given" (items: List<(u8, Int)>, wanted: u8) {
  index = Index.new(items, item => u64(item.0 % 16))
  key = wanted % 16
  found = index.near(u64(key)).filter(item => item.0 % 16 == key)
  expect found == items.filter(item => item.0 % 16 == key)
}
