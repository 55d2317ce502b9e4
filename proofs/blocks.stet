part of blocks

proof fn repeats_join(a: Int, b: Int) {
  require a >= 0, b >= 0
  claim block.bytes.repeat(a) + block.bytes.repeat(b) == block.bytes.repeat(a + b)
}
