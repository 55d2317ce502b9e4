test "a stretch of any length gets a block for each character" {
  size = each(1, 31, 32, 33, 64, 100)
  stretch = Stretch { start: 1, end: 1 + 2 * size }
  expect with_blocks("({"я".repeat(size)})", [stretch]) == "({"█".repeat(size)})"
}
