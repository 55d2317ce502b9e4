import random
import ./tests/samples { any_text, word_alphabets }
import ./tests/word_model { ModelWord }

fn read_words(text: Str) -> List<ModelWord> {
  var words = List<ModelWord>()
  while word_after(text, words.last()?.end else 0) is some(word) {
    letters = word.letters.utf8() else panic("a code point was cut")
    words.push(ModelWord { start: word.start, end: word.end, letters })
  }

  words
}

fn spelled(text: Str) -> Text { read_words(text).map(word => word.letters).join("|") }

test "capitals, accents and invisible code points are taken out" {
  expect spelled("Élodie E\u{301}lodie KATİL kızı") == "elodie|elodie|katil|kizi"
  expect spelled("Groß GROẞ ΟΔΟΣ οδός ᾳ Ёй") == "gross|gross|οδοσ|οδοσ|α|еи"
  expect spelled("a\u{200d}b\u{feff}c\u{fe0f}") == "abc"
}

test "other marks and widths are kept" { expect spelled("ば कि Ａ²") == "は\u{3099}|कि|ａ²" }

test "anything but a letter or a number divides words" {
  expect spelled("Mara's half-brother_2💀Ⅷ\r\nR2D2") == "mara|s|half|brother|2|ⅷ|r2d2"
  expect spelled(each("", " ", "?!", "\u{ad}", "\u{301}", "、")) == ""
}

test "in a script without spaces, each character is a word" {
  expect spelled("Mara犯人はカ2") == "mara|犯|人|は|カ|2"
  expect spelled("กิน๑ກກកកကက") == "กิ|น|๑|ກ|ກ|ក|ក|က|က"
}

test "a skipped character doesn't start, end or divide a word" {
  expect read_words("\u{ad}ka\u{ad}til\u{ad}!")
    == [ModelWord { start: 2, end: 9, letters: "katil" }]
}

test "the words of a generated text are the model's" (seed: Int) {
  var rng = random.new(seed)
  for alphabet in word_alphabets {
    text = any_text(edit rng, alphabet, 40)
    expect read_words(text) == word_model.words(text)
  }
}

test "so are those of any text" (text: Text) { expect read_words(text) == word_model.words(text) }

test "every code point is read as the model reads it, alone and inside a word" {
  set_time_limit(120s)
  for code in 0..=0x10ffff {
    char = Char.of(u32(code)) else continue
    text = "{char} a{char}b{char}я"
    expect read_words(text) == word_model.words(text)
  }
}
