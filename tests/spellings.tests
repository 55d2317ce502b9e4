// A word screen hides a spoiler in the ways that people ordinarily type it. These tests don't use
// the model, which would share a mistake in the rules.

import random
import spoilers { Stretch }
import unicode
import ./samples { any_text }
import ./screens { check_all_hidden, plain_screen_of, word_screen_of }

// Returns each code point from `first` to `last`, as an alphabet.
fn span(first: Char, last: Char) -> List<Text> {
  List.filled_by(Int(last) - Int(first) + 1, i => {
    "{Char.of(u32(Int(first) + i)) else panic("not a character")}"
  })
}

fn any_word(edit rng: random.Rng, alphabet: [Text]) -> Text {
  any_text(edit rng, alphabet, rng.between(1, 5))
}

const syllables = span('가', '힣')
const jamo = span('ㄱ', 'ㅣ')
const latin = span('a', 'z') + span('A', 'Z') + span('0', '9')

test "nothing that's joined to the end of a Korean phrase lets it through" (seed: Int) {
  var rng = random.new(seed)
  for opening in ["", "007", "Mara ", "{any_word(edit rng, syllables)} "] {
    phrase = opening + any_word(edit rng, if rng.below(4) == 0 { jamo } else { syllables })
    for endings in [syllables, jamo, latin] {
      text = phrase + any_word(edit rng, endings)
      check_all_hidden(:word_screen, text, phrase)
      check_all_hidden(:word_screen, unicode.nfd(text), "“{phrase}!”")
    }
  }
}

// All of a language's accented letters, and what's typed for each on a keyboard that lacks them.
const accented: List<(Text, Text)> = [
  ("ąćęłńóśźż", "acelnoszz"),              // Polish
  ("áčďéěíňóřšťúůýž", "acdeeinorstuuyz"),  // Czech
  ("čćđšž", "ccdsz"),                      // Croatian
  ("åøǿéòô", "aooeoo"),                    // Danish and Norwegian
  ("ċġħżàèìòù", "cghzaeiou"),              // Maltese
  ("çğıöşüâîû", "cgiosuaiu"),              // Turkish
  ("ăâđêôơư", "aadeoou"),                  // Vietnamese, before its tones
]

const tones: List<Text> = ["", "", "\u{300}", "\u{301}", "\u{303}", "\u{309}", "\u{323}"]

test "a word is hidden with or without its language's accents" (seed: Int) {
  var rng = random.new(seed)
  for (letters, typed_as) in accented {
    places = List.filled_by(rng.between(1, 6), _ => rng.below(typed_as.size))
    bare = Text.from_chars(places.map(i => typed_as.char_list()[i]))
    marked = places.map(i => "{letters.char_list()[i]}{any_text(edit rng, tones, 1)}").join("")
    for written in [unicode.nfc(marked), unicode.nfd(marked), unicode.upper(marked)] {
      check_all_hidden(:word_screen, written, bare)
      check_all_hidden(:word_screen, bare, written)
    }
  }
}

fn is_mark(text: Str) -> Bool { unicode.category(text.char_list()[0]).label == "Mn" }

// Each script's letters, and what may be put on or after any of them.
const pointed: List<(List<Text>, List<Text>)> = [
  (span('\u{5d0}', '\u{5ea}'), span('\u{590}', '\u{5ff}').filter(is_mark)),
  (
    span('\u{621}', '\u{63a}') + span('\u{641}', '\u{64a}'),
    span('\u{640}', '\u{670}').filter(is_mark) + ["\u{640}"],
  ),
]

test "a Hebrew or Arabic word is hidden however it's marked or stretched" (seed: Int) {
  var rng = random.new(seed)
  for (alphabet, marks) in pointed {
    letters = List.filled_by(rng.between(1, 6), _ => any_text(edit rng, alphabet, 1))
    phrase = letters.map(letter => letter + any_text(edit rng, marks, rng.below(3))).join("")
    text = letters.join(any_text(edit rng, marks, rng.below(4)))
    check_all_hidden(:word_screen, text, phrase)
  }
}

// What Japanese is ordinarily written in, at full and half width.
const japanese: List<List<Text>> = [
  span('ぁ', 'ゖ'),
  span('ァ', 'ヺ'),
  span('ｦ', 'ﾝ'),
  span('一', '龥'),
  ["ー", "ｰ"],
  ["々", "〇", "ゝ", "ゞ", "ヽ", "ヾ"],
]

fn any_mix(edit rng: random.Rng, alphabets: [List<Text>], size: Int) -> Text {
  List.filled_by(size, _ => any_text(edit rng, alphabets[rng.below(alphabets.size)], 1)).join("")
}

// Japanese has no spaces, so no neighbor can make a phrase part of a longer word.
test "a Japanese phrase is hidden just where a plain screen finds it" (seed: Int) {
  var rng = random.new(seed)
  phrase = any_mix(edit rng, japanese, rng.between(1, 4))
  neighbors = japanese + [latin, span('０', '９'), syllables]
  text = List.filled_by(12, _ => any_mix(edit rng, neighbors, rng.below(3))).join(phrase)
  expect word_screen_of([phrase]).hidden(text, 4) == plain_screen_of([phrase]).hidden(text, 4)
}

// What keyboards and word processors give for an apostrophe.
const apostrophes: List<Text> = ["'", "’", "‘", "`", "´", "′", "＇", "\u{2bc}", "\u{2bb}"]

test "it doesn't matter which apostrophe the phrase or the text has" (seed: Int) {
  var rng = random.new(seed)
  alphabet = if rng.below(2) == 0 { latin } else { span('А', 'я') }
  pieces = List.filled_by(rng.between(2, 4), _ => any_word(edit rng, alphabet))
  for typed in apostrophes {
    text = pieces.join(typed)
    for listed in apostrophes { check_all_hidden(:word_screen, text, pieces.join(listed)) }

    // A name is still hidden when it's quoted, or has an ending such as 's.
    expect word_screen_of([pieces[0]]).hidden(typed + text, 4).first()
      == Stretch { start: typed.size, end: typed.size + pieces[0].size }
  }
}
