import random
import ./banks { bank_letters }
import ./sieve { Sieve }

fn Filter.candidates(self, text: [u8]) -> List<Int> {
  var found = List<Int>(), block = @first_block(text)
  while not block.is_empty() { found.push(@next_candidate(text, edit block, proof_only(0))) }
  found
}

// The same screen, one position at a time.
fn Filter.model_candidates(self, text: [u8]) -> List<Int> {
  letters = model_letters(text, @stride)
  overflow = @overflow else Overflow { more_banks: [], crowd: none }
  all_banks = [@first_bank] + overflow.more_banks
  var found = List<Int>()
  for at in 0..text.size.ceil_div(@stride) {
    is_in_bank = all_banks.any(bank => bank.accepts(letters[at..]))
    is_in_crowd = overflow.crowd is some(many) and crowd.accepts(many, letters[at..])
    if is_in_bank or is_in_crowd or @prints.accepts(letters, at) { found.push(at * @stride) }
  }

  found
}

// Ends with enough zeros for the last letter's window.
fn model_letters(text: [u8], stride: Stride) -> List<u8> {
  padded = concat([text, [u8(0); 16]])
  List.filled_by(text.size.ceil_div(stride) + 7, i => {
    is_lead = stride == 2 and padded[2 * i] >= 0xc0
    padded[stride * i + Int(is_lead)] % 32
  })
}

fn Prints.accepts(self, letters: [u8], at: Size) -> Bool {
  held = @matching_byte(letters, at) else return false
  held >= 0x80 or (at >= 4 and @matching_byte(letters, at - 4) is not none)
}

fn Prints.matching_byte(self, letters: [u8], at: Size) -> u8? {
  slot = @slots[(letters.load_le32(at - at % 4 + 3) *% 0x9e37_79b1) >> @shift]
  held = slot.le_bytes()[at % 4]
  cue = letters[at..]
  print = cue[0] ^ cue[2] ^ cue[5] ^ ((cue[1] ^ cue[4] ^ cue[6]) * 4)
  if held != 0x7f and held % 0x80 == print { held } else { none }
}

fn Bank.accepts(self, letters: [u8]) -> Bool {
  var groups: u8 = 0xff
  for place in 0..bank_letters { groups &= @tables[place][letters[place]] }
  groups != 0
}

// Has so few letters that many positions pass, and a lane in the wrong place changes the answer.
fn any_text(edit rng: random.Rng, stride: Stride, size: Int) -> Text {
  letters = if stride == 1 { " aB".char_list() } else { " яЯд".char_list() }
  Text.from_chars(List.filled_by(size, _ => letters[rng.below(letters.size)]))
}

fn any_filter(edit rng: random.Rng, stride: Stride) -> Filter {
  phrases = List.filled_by(rng.between(1, 60), _ => {
    size = rng.between(3, 16)
    if stride == 1 { any_text(edit rng, 1, size) } else { "ДЯ{any_text(edit rng, 2, size - 3)}дяд" }
  })

  made = filter_of(phrases.map(phrase => phrase[..]))
  expect made.stride == stride
  made
}

fn filter_of(phrases: [Str]) -> Filter {
  (made, _) = Sieve.new(phrases, List.filled(phrases.size, 1))
  copy made.full_filter()
}

test "the vector screen agrees with its model" (seed: Int, size: u8, stride: Stride) {
  var rng = random.new(seed)
  screen = any_filter(edit rng, stride)
  for text in [rng.bytes(size), any_text(edit rng, stride, size).into_bytes()] {
    expect screen.candidates(text) == screen.model_candidates(text)
  }
}

test "the vector screen agrees with its model, where short phrases overflow the banks" {
  (count, stride) = (each(60, 300), each(1, 2))
  var rng = random.new(1)
  alphabet = ["abcdefghijkl", "абвгдежзийкл"][stride - 1].char_list()
  words = List.filled_by(400, _ => {
    Text.from_chars(List.filled_by(rng.between(3, 6), _ => alphabet[rng.below(alphabet.size)]))
  })

  screen = filter_of(words[..count / stride].map(word => word[..]))
  expect screen.overflow is some(overflow) and (overflow.crowd is none) == (count == 60)
  text = words.join("")
  expect screen.candidates(text) == screen.model_candidates(text)
}

test "a window has the letters that the screen reads" (text: List<u8>, stride: Stride) {
  letters = model_letters(text, stride)
  for at in 0..text.size by stride {
    expect windows.window_at(text, at, stride) == letters.load_le64(at / stride)
  }
}

test "no position is lost or repeated where whole blocks end and padded ones begin" {
  stride = each(1, 2)
  var rng = random.new(1)
  screen = any_filter(edit rng, stride)
  longest = any_text(edit rng, stride, 700).into_bytes()
  for size in 0..=700 {
    expect screen.candidates(longest[..size]) == screen.model_candidates(longest[..size])
  }
}

test "every position can be a candidate" {
  size = 5 * block_size + 1
  expect filter_of(["a"]).candidates("a".repeat(size)) == List.filled_by(size, at => at)
}
