import random

fn Sieve.candidates(self, text: [u8]) -> List<Int> {
  var found = List<Int>(), hits = [u64(0); blocks_per_batch]
  for start in 0..text.size by batch_size {
    blocks = @screen_batch(text[start..], edit hits)
    for at in 0..batch_size {
      (block, bit) = (at / block_size, at % block_size)
      if ((blocks >> block) & 1) == 1 and ((hits[block] >> bit) & 1) == 1 { found.push(start + at) }
    }
  }

  found
}

// The same screen, one position at a time.
fn Sieve.plain_candidates(self, text: [u8]) -> List<Int> {
  letters = concat([text, [u8(0); cue_size]]).map(byte => byte % 32)
  var found = List<Int>()
  for at in 0..text.size {
    is_in_bank = @banks.any(bank => bank.accepts(letters[at..]))
    if is_in_bank or @prints.accepts(letters, at) { found.push(at) }
  }

  found
}

fn Prints.accepts(self, letters: [u8], at: Size) -> Bool {
  slot = @slots[(letters.load_le32(at - at % 4 + 3) *% 0x9e37_79b1) >> @shift]
  cue = letters[at..]
  print = cue[0] ^ cue[2] ^ cue[5] ^ ((cue[1] ^ cue[4] ^ cue[6]) * 8)
  slot.le_bytes()[at % 4] == max(print, 1)
}

fn Bank.accepts(self, letters: [u8]) -> Bool {
  var groups: u8 = 0xff
  for place in 0..bank_letters { groups &= @tables[place][letters[place]] }
  groups != 0
}

// Has so few letters that many positions pass, and a lane in the wrong place changes the answer.
fn any_text(edit rng: random.Rng, size: Int) -> Text {
  Text.from_chars(List.filled_by(size, _ => Char(" aB"[rng.below(3)])))
}

fn any_sieve(edit rng: random.Rng) -> Sieve {
  phrases = List.filled_by(rng.between(1, 60), _ => any_text(edit rng, rng.between(3, 12)))
  Sieve.new(phrases.map(phrase => phrase[..])).0
}

test "the vector screen agrees with a plain one" (seed: Int, size: u8) {
  var rng = random.new(seed)
  sieve = any_sieve(edit rng)
  for text in [rng.bytes(size), any_text(edit rng, size).into_bytes()] {
    expect sieve.candidates(text) == sieve.plain_candidates(text)
  }
}

test "no position is lost or repeated where one batch ends and the next begins" {
  var rng = random.new(1)
  sieve = any_sieve(edit rng)
  for size in 2 * batch_size - block_reach..=2 * batch_size + block_reach {
    text = any_text(edit rng, size)
    expect sieve.candidates(text) == sieve.plain_candidates(text)
  }
}

test "every position can be a candidate" {
  (sieve, _) = Sieve.new(["a"])
  size = batch_size + 1
  var starts = List<Int>()
  expect sieve.each_cue("a".repeat(size), (at, _) => starts.push(at)) == size
  expect starts == List.filled_by(size, at => at)
}
