// What a word screen should do, worked out slowly. It shares none of the package's code.

import random
import spoilers { Phrase, Stretch }
import unicode
import ./books { Sample, any_text, last_chapter, plain_complaint }

fn simplify(character: Str) -> Text {
  kept = unicode.nfd(character).char_list().filter(char => {
    not (0x300 <= Int(char) <= 0x36f) and not unicode.is_default_ignorable(char)
  })

  folded = unicode.fold_full(Text.from_chars(kept)).char_list()
  Text.from_chars(folded.map(char => if char == '\u{131}' { 'i' } else { char }))
}

const unspaced_scripts: List<Text> = ["Hani", "Hira", "Kana", "Thai", "Laoo", "Khmr", "Mymr"]

pub data ModelWord { start: Size, end: Size, letters: Text }

pub fn model_words(text: Str) -> List<ModelWord> {
  var words = List<ModelWord>(), end = 0, is_in_word = false
  for character in unicode.graphemes(text) {
    start = end
    end += character.size
    letters = simplify(character)
    first = letters.char_list().first() else continue
    is_alone = unspaced_scripts.has(unicode.script(first).label)
    if unicode.category(first).label[0] is not 'L' | 'N' {
      is_in_word = false
    } else if is_in_word and not is_alone {
      words[words.size - 1].letters.add(letters)
      words[words.size - 1].end = end
    } else {
      words.push(ModelWord { start, end, letters })
      is_in_word = not is_alone
    }
  }

  words
}

// Returns the words that a refusal of this phrase should end with, or none if it's to be accepted.
pub fn model_complaint(phrase: Str) -> Text? {
  if plain_complaint(phrase) is some(complaint) { return complaint }
  if model_words(phrase).is_empty() { "has no words" } else { none }
}

// Returns each word of a phrase, and whether a star comes straight after it.
fn wanted_by(phrase: Str) -> List<(Text, Bool)> {
  model_words(phrase).map(word => {
    after = unicode.graphemes(phrase[word.end..]).map(simplify).filter(each => each != "")
    (word.letters, after.size > 0 and after[0] == "*")
  })
}

fn opens_with(words: [ModelWord], wanted: [(Text, Bool)]) -> Bool {
  for i, (letters, has_star) in wanted {
    word = words.get(i) else return false
    if word.letters != letters and not (has_star and word.letters.starts_with(letters)) {
      return false
    }
  }

  true
}

// Tries every phrase at every word, and marks each byte that a match covers.
fn model_matches(phrases: [Phrase], text: Str, reached: Int) -> List<Bool> {
  var is_matched = List.filled(text.size, false)
  words = model_words(text)
  for phrase in phrases.filter(each => each.chapter > reached) {
    wanted = wanted_by(phrase.text)
    for i, word in words {
      if opens_with(words[i..], wanted) {
        is_matched[word.start..words[i + wanted.size - 1].end].fill(true)
      }
    }
  }

  is_matched
}

pub fn model_hidden(phrases: [Phrase], text: Str, reached: Int) -> List<Stretch> {
  var stretches = List<Stretch>(), start = 0
  for run in model_matches(phrases, text, reached).chunks_by(is_matched => is_matched) {
    if run[0] { stretches.push(Stretch { start, end: start + run.size }) }
    start += run.size
  }

  stretches
}

pub fn model_blacked_out(phrases: [Phrase], text: Str, reached: Int) -> Text {
  is_matched = model_matches(phrases, text, reached)
  var shown = "", at = 0
  for character in unicode.graphemes(text) {
    shown.add(if is_matched[at] { "█" } else { character })
    at += character.size
  }

  shown
}

pub fn model_candidates(phrases: [Phrase], text: Str) -> Int {
  wanted = phrases.map(phrase => wanted_by(phrase.text))
  model_words(text).count(word => wanted.any(each => opens_with([word], each[..1])))
}

// Each alphabet is small, so that words repeat and often start with each other.
pub const alphabets: List<List<Text>> = [
  ["a", "b", " ", "*"],
  ["a", "a", "A", " ", "* "],
  ["the ", "The", "heir", "t", "'s", "’S", " ", ". ", "\r\n", "*", "-", "2", "²", "Ⅷ", "_"],
  ["e", "É", "é", "\u{301}", "\u{ad}", "\u{200b}", "\u{200d}", "\u{fe0f}", "\u{20e3}", " ", "*"],
  [
    "i",
    "I",
    "İ",
    "ı",
    "s",
    "ß",
    "ẞ",
    "\u{17f}",
    "ﬁ",
    "f",
    "k",
    "\u{212a}",
    "ŉ",
    "\u{a0}",
    " ",
    "*",
  ],
  ["и", "Й", "\u{306}", "е", "Ё", "\u{483}", "σ", "Σ", "ς", "ᾳ", "Α", "«", "—", " ", "*"],
  [
    "兄",
    "は",
    "ば",
    "\u{3099}",
    "カ",
    "ー",
    "々",
    "、",
    "a",
    "\u{ad}",
    "\u{f900}",
    "\u{8c48}",
    "*",
  ],
  ["ก", "\u{e34}", "\u{e33}", "๑", "ກ", "ក", "\u{17d2}", "က", "၊", "a", " ", "*"],
  ["한", "하", "\u{1112}", "\u{1161}", "\u{11ab}", "\u{115f}", "\u{3164}", " ", "*"],
  // NFD puts these marks in order, unless U+034F comes between them.
  ["क", "\u{94d}", "\u{93c}", "\u{93f}", "\u{5b0}", "\u{34f}", "\u{200c}", " ", "*"],
  // The first two join the character after them, even if that's a space or a star.
  ["\u{600}", "\u{d4e}", "a", "𐐀", "𐐨", "🇫", "👩", "\u{200d}", "ℹ", "\u{0}", "\n", " ", "*"],
]

pub fn any_word_sample(seed: Int, max_phrases: Int = 8) -> Sample {
  var rng = random.new(seed)
  alphabet = alphabets[rng.below(alphabets.size)]
  shortest = rng.between(1, 8)
  phrases = List.filled_by(rng.between(1, max_phrases), _ => {
    size = shortest + rng.below(6)
    Phrase { text: any_text(edit rng, alphabet, size), chapter: rng.between(1, last_chapter) }
  })

  var text = ""
  for _ in 0..rng.below(24) {
    phrase = phrases[rng.below(phrases.size)].text
    filler = any_text(edit rng, alphabet, rng.below(6))
    text.add(match rng.below(5) {
      0 => copy phrase
      1 => " {unicode.upper(phrase)} "
      2 => " {unicode.nfd(phrase).replace("*", "{filler}, ")} "
      else => filler
    })
  }

  Sample { phrases: phrases.filter(phrase => model_complaint(phrase.text) is none), text }
}
