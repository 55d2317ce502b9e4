import random

fn Sieve.candidates(self, text: [u8]) -> List<Int> {
  var found = List<Int>(), block = @first_block(text)
  while not block.is_empty() {
    for k in 0..block_size {
      if ((block.candidates >> k) & 1) == 1 { found.push(block.next / @stride - block_size + k) }
    }

    block = @block_after(text, block)
  }

  found
}

// The same screen, one position at a time.
fn Sieve.plain_candidates(self, text: [u8]) -> List<Int> {
  letters = plain_letters(text, @stride)
  all_banks = [@first_bank] + @more_banks
  var found = List<Int>()
  for at in 0..text.size.ceil_div(@stride) {
    is_in_bank = all_banks.any(bank => bank.accepts(letters[at..]))
    if is_in_bank or @prints.accepts(letters, at) { found.push(at) }
  }

  found
}

// Ends with enough zeros for the last letter's window.
fn plain_letters(text: [u8], stride: Stride) -> List<u8> {
  padded = concat([text, [u8(0); 16]])
  List.filled_by(text.size.ceil_div(stride) + 7, i => {
    is_lead = stride == 2 and padded[2 * i] >= 0xc0
    padded[stride * i + Int(is_lead)] % 32
  })
}

fn Prints.accepts(self, letters: [u8], at: Size) -> Bool {
  held = @matching_byte(letters, at) else return false
  held >= 0x80 or (at >= 4 and @matching_byte(letters, at - 4) is not none)
}

fn Prints.matching_byte(self, letters: [u8], at: Size) -> u8? {
  slot = @slots[(letters.load_le32(at - at % 4 + 3) *% 0x9e37_79b1) >> @shift]
  held = slot.le_bytes()[at % 4]
  cue = letters[at..]
  print = cue[0] ^ cue[2] ^ cue[5] ^ ((cue[1] ^ cue[4] ^ cue[6]) * 4)
  if held % 0x80 == print { held } else { none }
}

fn Bank.accepts(self, letters: [u8]) -> Bool {
  var groups: u8 = 0xff
  for place in 0..bank_letters { groups &= @tables[place][letters[place]] }
  groups != 0
}

// Has so few letters that many positions pass, and a lane in the wrong place changes the answer.
fn any_text(edit rng: random.Rng, stride: Stride, size: Int) -> Text {
  letters = if stride == 1 { " aB".char_list() } else { " яЯд".char_list() }
  Text.from_chars(List.filled_by(size, _ => letters[rng.below(letters.size)]))
}

fn any_sieve(edit rng: random.Rng, stride: Stride) -> Sieve {
  phrases = List.filled_by(rng.between(1, 60), _ => {
    size = rng.between(3, 16)
    if stride == 1 { any_text(edit rng, 1, size) } else { "ДЯ{any_text(edit rng, 2, size - 3)}дяд" }
  })

  (sieve, _) = Sieve.new(phrases.map(phrase => phrase[..]))
  expect sieve.stride == stride
  sieve
}

test "the vector screen agrees with a plain one" (seed: Int, size: u8, stride: Stride) {
  var rng = random.new(seed)
  sieve = any_sieve(edit rng, stride)
  for text in [rng.bytes(size), any_text(edit rng, stride, size).into_bytes()] {
    expect sieve.candidates(text) == sieve.plain_candidates(text)
  }
}

test "a window has the letters that the screen reads" (text: List<u8>, stride: Stride) {
  letters = plain_letters(text, stride)
  for at in 0..text.size by stride {
    expect cues.window_at(text, at, stride) == letters.load_le64(at / stride)
  }
}

test "no position is lost or repeated where whole blocks end and padded ones begin" {
  stride = each(1, 2)
  var rng = random.new(1)
  sieve = any_sieve(edit rng, stride)
  longest = any_text(edit rng, stride, 700).into_bytes()
  for size in 0..=700 {
    expect sieve.candidates(longest[..size]) == sieve.plain_candidates(longest[..size])
  }
}

test "every position can be a candidate" {
  (sieve, _) = Sieve.new(["a"])
  size = 5 * block_size + 1
  text = "a".repeat(size)
  var starts = List<Int>()
  expect sieve.each_cue(text, sieve.first_block(text), (at, _) => starts.push(at)) == size
  expect starts == List.filled_by(size, at => at)
}
