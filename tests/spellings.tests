// A word screen hides a spoiler in the ways that people ordinarily type it. These tests don't use
// the model, which would share a mistake in the rules.

import random
import spoilers { Phrase, Stretch, WordScreen }
import unicode
import ./books { any_text }

// Returns each code point from `first` to `last`, as an alphabet.
fn span(first: Char, last: Char) -> List<Text> {
  List.filled_by(Int(last) - Int(first) + 1, i => {
    "{Char.of(u32(Int(first) + i)) else panic("not a character")}"
  })
}

fn any_word(edit rng: random.Rng, alphabet: [Text]) -> Text {
  any_text(edit rng, alphabet, rng.between(1, 5))
}

fn hidden_by(phrase: Str, text: Str) -> List<Stretch> {
  WordScreen.new([Phrase { text: phrase, chapter: 7 }]).hidden(text, 4)
}

fn expect_all_hidden(phrase: Str, text: Str) {
  expect hidden_by(phrase, text) == [Stretch { start: 0, end: text.size }]
}

const syllables = span('가', '힣')
const jamo = span('ㄱ', 'ㅣ')
const latin = span('a', 'z') + span('A', 'Z') + span('0', '9')

test "nothing that's joined to the end of a Korean phrase lets it through" (seed: Int) {
  var rng = random.new(seed)
  for opening in ["", "007", "Mara ", "{any_word(edit rng, syllables)} "] {
    phrase = opening + any_word(edit rng, if rng.below(4) == 0 { jamo } else { syllables })
    for endings in [syllables, jamo, latin] {
      text = phrase + any_word(edit rng, endings)
      expect_all_hidden(phrase, text)
      expect_all_hidden("“{phrase}!”", unicode.nfd(text))
    }
  }
}
