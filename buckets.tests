import random

fn Buckets.candidates(self, text: [u8]) -> List<Size> {
  var found = List<Size>()
  @each_candidate(text, at => found.push(at))
  found
}

// The same screen, one position at a time.
fn Buckets.plain_candidates(self, text: [u8]) -> List<Size> {
  padded = concat([text, [u8(0); 8]])
  var found = List<Size>()
  for at in 0..text.size {
    set = @marks[bucket_of(padded.load_le32(at))]
    if ((set >> mark_of(padded.load_le32(at + 3))) & 1) == 1 { found.push(at) }
  }

  found
}

// Sets about half of the marks, so that a lane in the wrong place changes the answer.
fn half_marked(edit rng: random.Rng) -> Buckets {
  var grouped = Buckets.new()
  for edit set in grouped.marks { set = u32.wrap(rng.next()) }
  grouped
}

test "the vector screen agrees with a plain one" (seed: Int, size: u8) {
  var rng = random.new(seed)
  grouped = half_marked(edit rng)
  text = rng.bytes(size)
  expect grouped.candidates(text) == grouped.plain_candidates(text)
}

test "no position is lost or repeated where one batch ends and the next begins" {
  var rng = random.new(1)
  grouped = half_marked(edit rng)
  for size in 2 * batch_size - block_reach..=2 * batch_size + block_reach {
    text = rng.bytes(size)
    expect grouped.candidates(text) == grouped.plain_candidates(text)
  }
}

test "every position can be a candidate" {
  var grouped = Buckets.new()
  grouped.add(0, "a")
  size = batch_size + 1
  expect grouped.candidates("a".repeat(size)) == List.filled_by(size, at => at)
}
