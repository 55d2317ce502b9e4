// Generated books for a word screen.

import random
import spoilers { Phrase }
import unicode
import ./books { Sample, any_text, for_phrases, last_chapter, plain_complaint }
import ./word_model { model_words }

// Returns the words that a refusal of this phrase should end with, or none if it's to be accepted.
pub fn model_complaint(phrase: Str) -> Text? {
  if plain_complaint(phrase) is some(complaint) { return complaint }
  if model_words(phrase).is_empty() { "has no words" } else { none }
}

// Each alphabet is small, so that words repeat and often start with each other.
pub const alphabets: List<List<Text>> = [
  ["a", "b", " ", "*"],
  ["a", "a", "A", " ", "* "],
  ["the ", "The", "heir", "t", "'s", "’S", " ", ". ", "\r\n", "*", "-", "2", "²", "Ⅷ", "_"],
  ["n", "я", "'", "\u{2bc}", "\u{2bb}", "\u{2bd}", "ŉ", "\u{301}", " ", "*"],
  ["e", "É", "é", "\u{301}", "\u{ad}", "\u{200b}", "\u{200d}", "\u{fe0f}", "\u{20e3}", " ", "*"],
  [
    "i",
    "I",
    "İ",
    "ı",
    "s",
    "ß",
    "ẞ",
    "\u{17f}",
    "ﬁ",
    "f",
    "k",
    "\u{212a}",
    "ŉ",
    "\u{a0}",
    " ",
    "*",
  ],
  ["и", "Й", "\u{306}", "е", "Ё", "\u{483}", "σ", "Σ", "ς", "ᾳ", "Α", "«", "—", " ", "*"],
  [
    "兄",
    "は",
    "ば",
    "\u{3099}",
    "カ",
    "ー",
    "ｰ",
    "々",
    "、",
    "a",
    "\u{ad}",
    "\u{f900}",
    "\u{8c48}",
    "*",
  ],
  ["ก", "\u{e34}", "\u{e33}", "๑", "ກ", "ក", "\u{17d2}", "က", "၊", "a", " ", "*"],
  ["한", "하", "\u{1112}", "\u{1161}", "\u{11ab}", "\u{115f}", "\u{3164}", " ", "*"],
  // U+302E is a Hangul mark, and ㉠ is Hangul but not a letter.
  ["마", "라", "ㅠ", "\u{ffb7}", "\u{302e}", "㉠", "\u{20dd}", "\u{301}", "a", "2", "兄", " ", "!"],
  // NFD puts these marks in order, unless U+034F comes between them.
  ["क", "\u{94d}", "\u{93c}", "\u{93f}", "\u{5b0}", "\u{951}", "\u{34f}", "\u{200c}", " ", "*"],
  ["l", "Ł", "ł", "o", "Ø", "ǿ", "d", "Đ", "Ð", "h", "ħ", "\u{335}", "\u{301}", " ", "*"],
  // Arabic and Hebrew, with marks that are dropped, marks that are kept, and the Hebrew hyphen.
  [
    "\u{627}",
    "\u{623}",
    "\u{645}",
    "\u{640}",
    "\u{64e}",
    "\u{670}",
    "\u{6e1}",
    "\u{660}",
    " ",
    "*",
  ],
  ["\u{5de}", "\u{5e9}", "\u{fb2a}", "\u{591}", "\u{5b5}", "\u{fb1e}", "\u{5be}", " ", "*"],
  // The first two join the character after them, even if that's a space or a star.
  ["\u{600}", "\u{d4e}", "a", "𐐀", "𐐨", "🇫", "👩", "\u{200d}", "ℹ", "\u{0}", "\n", " ", "*"],
  // Only a text can have the first two.
  ["\u{0}", "\u{fffd}", "a", "É", "\u{301}", " ", "*"],
]

pub fn any_word_sample(seed: Int, max_phrases: Int = 8) -> Sample {
  var rng = random.new(seed)
  alphabet = alphabets[rng.below(alphabets.size)]
  letters = for_phrases(alphabet)
  shortest = rng.between(1, 8)
  phrases = List.filled_by(rng.between(1, max_phrases), _ => {
    size = shortest + rng.below(6)
    Phrase { text: any_text(edit rng, letters, size), chapter: rng.between(1, last_chapter) }
  })

  var text = ""
  for _ in 0..rng.below(24) {
    phrase = phrases[rng.below(phrases.size)].text
    filler = any_text(edit rng, alphabet, rng.below(6))
    text.add(match rng.below(5) {
      0 => copy phrase
      1 => " {unicode.upper(phrase)} "
      2 => " {unicode.nfd(phrase).replace("*", "{filler}, ")} "
      else => filler
    })
  }

  Sample { phrases: phrases.filter(phrase => model_complaint(phrase.text) is none), text }
}
