// Times the inputs that the reading day leaves out, so that tuning for it can't make them slow
// unnoticed. As there, the answers go to standard output and the times to standard error.

import random
import spoilers { Phrase, Screen }

const text_size = 8_000_000

fn main() {
  twin = [Phrase { text: "the twin", chapter: 1 }]
  time("a new screen of one phrase", 2000, () => Screen.new(twin).hidden("the twin", 0).size)

  screen = Screen.new(twin)
  for text in ["", "Loved it", "The twin!"] {
    time("a text of {text.size} bytes", 1_000_000, () => screen.blacked_out(text, 0).size)
  }

  latin = "abcdefghijklmnopqrstuvwxyz".char_list()
  chinese = List.filled_by(3000, i => Char.of(u32(0x4e00 + i)) else panic("not a character"))
  time_alphabet("500 phrases of 4 to 6 letters", latin, 500, 4, 6)
  time_alphabet("20,000 phrases", latin, 20_000, 8, 30)
  time_alphabet("Chinese", chinese, 500, 2, 6)
  time_alphabet("Polish", "aąbcćdeęfghijklłmnńoóprsśtuwyzźż".char_list(), 500, 8, 30)
  time_alphabet("Armenian", "աբգդեզէըթժիլխծկհձղճմյնշոչպջռսվտրցւփքօֆ".char_list(), 500, 8, 30)
  time_alphabet("Greek", "αβγδεζηθικλμνξοπρςστυφχψω".char_list(), 500, 8, 30)
  time_alphabet("Japanese kana", "のにはをたがでてとしれさあるいうかなっ".char_list(), 500, 8, 30)
  russian = "абвгдеёжзийклмнопрстуфхцчшщъыьэюя".char_list()
  time_alphabet("Russian and Q", russian, 500, 8, 30, also: [Phrase { text: "Q", chapter: 1 }])
  time_alphabet("DNA", "ACGT".char_list(), 500, 12, 30)

  all_a = "a".repeat(text_size)
  nine_a = Screen.new([Phrase { text: "aaaaaaaaa", chapter: 1 }])
  time("a match at every position", 1, () => nine_a.blacked_out(all_a, 0).size)
}

// Searches random letters for random phrases, in pieces that are too small to share among cores.
fn time_alphabet(
  name: Str,
  letters: [Char],
  count: Int,
  shortest: Int,
  longest: Int,
  also: [Phrase] = [],
) {
  var rng = random.new(1)
  phrases = List.filled_by(count, _ => {
    size = rng.between(shortest, longest)
    Phrase { text: any_text(edit rng, letters, size), chapter: 1 }
  }) + also

  piece_count = text_size / (1000 * letters[0].utf8_size())
  pieces = List.filled_by(piece_count, _ => any_text(edit rng, letters, 1000))
  screen = Screen.new(phrases)
  time("{name}, new", 3, () => Screen.new(phrases).hidden(phrases[0].text, 0).size)
  time("{name}, 8 MB", 3, () => pieces.sum(piece => screen.hidden(piece, 0).size))
}

fn any_text(edit rng: random.Rng, letters: [Char], size: Int) -> Text {
  Text.from_chars(List.filled_by(size, _ => letters[rng.below(letters.size)]))
}

fn time<E>(name: Str, count: Int, work: fn() -> Int fails E) fails E {
  start = Clock.monotonic()
  var total = 0
  for _ in 0..count { total += work() }
  each = (Clock.monotonic() - start).float_seconds() * 1e6 / F64(count)
  Console.print("{name}: {total}")
  Log.line("  {each} microseconds")
}
