// Generates books for each screen, each with a text that has some of its spoilers.

import random
import spoilers { Phrase }
import unicode
import ./refusal_model { plain_screen_complaint, word_screen_complaint }

pub const last_chapter = 4

pub data Sample { phrases: List<Phrase>, text: Text }

pub fn any_plain_sample(seed: Int, max_phrases: Int = 8) -> Sample {
  var rng = random.new(seed)
  alphabet = plain_alphabets[rng.below(plain_alphabets.size)]
  phrases = any_phrases(edit rng, alphabet, max_phrases, max_shortest: 14)

  var text = ""
  for _ in 0..rng.below(24) {
    phrase = phrases[rng.below(phrases.size)].text
    size = rng.below(12)
    text.add(match rng.below(4) {
      0 => copy phrase
      1 => unicode.upper(phrase)
      2 => copy phrase.first_chars(size)
      else => any_text(edit rng, alphabet, size)
    })
  }

  Sample { phrases: phrases.filter(phrase => plain_screen_complaint(phrase.text) is none), text }
}

pub fn any_word_sample(seed: Int, max_phrases: Int = 8) -> Sample {
  var rng = random.new(seed)
  alphabet = word_alphabets[rng.below(word_alphabets.size)]
  phrases = any_phrases(edit rng, alphabet, max_phrases, max_shortest: 8)

  var text = ""
  for _ in 0..rng.below(24) {
    phrase = phrases[rng.below(phrases.size)].text
    filler = any_text(edit rng, alphabet, rng.below(6))
    text.add(match rng.below(5) {
      0 => copy phrase
      1 => " {unicode.upper(phrase)} "
      2 => " {unicode.nfd(phrase).replace("*", "{filler}, ")} "
      else => filler
    })
  }

  Sample { phrases: phrases.filter(phrase => word_screen_complaint(phrase.text) is none), text }
}

// One book's phrases are all about as long. The shortest may have up to `max_shortest` pieces.
fn any_phrases(
  edit rng: random.Rng,
  alphabet: [Text],
  max_phrases: Int,
  max_shortest: Int,
) -> List<Phrase> {
  // Some pieces are only for a text, and a book would lose most of its phrases to them.
  pieces = alphabet.filter(piece => plain_screen_complaint("a{piece}a") is none)
  shortest = rng.between(1, max_shortest)
  List.filled_by(rng.between(1, max_phrases), _ => {
    size = shortest + rng.below(6)
    Phrase { text: any_text(edit rng, pieces, size), chapter: rng.between(1, last_chapter) }
  })
}

pub fn any_text(edit rng: random.Rng, alphabet: [Text], size: Int) -> Text {
  List.filled_by(size, _ => copy alphabet[rng.below(alphabet.size)]).join("")
}

// Each alphabet is small, so that phrases share their openings and overlap often.
const plain_alphabets: List<List<Text>> = [
  ["a", "b"],
  ["the ", "The ", "king", "KING", " ", "dies", "t", "he"],
  ["a", "A", "!", "\u{1}", "@", "`", " ", "\u{0}"],  // These agree in their low five bits.
  ["я", "Я", "д", "Д", "σ", "Σ", "ς", "é", "É", "ÿ", "Ÿ"],
  // Its sizes are odd and even.
  ["у", "У", "бий", "БИЙ", "ца", "ё", "Ё", "она", " ", "-", "ok", "’"],
  // Capitals change these in their low five bits.
  ["ł", "Ł", "ą", "Ż", "ż", "a", "z", "ա", "Ա", " "],
  ["k", "K", "\u{212a}", "s", "\u{17f}", "ß", "ẞ", "ა", "Ა", "𐐀", "𐐨", "死"],
  ["e", "\u{301}", "\r", "\n", "🇫", "🇷", "👩", "\u{200d}", "\u{1100}", "\u{1161}", "\u{600}"],
  ["क", "\u{94d}", "\u{200d}", "\u{93f}", " "],
  // A text can have the stray characters anywhere, and a phrase can have them inside it.
  ["a", "B", "я", " ", "\u{a0}", "\u{3000}", "\t", "\n", "\r", "\u{feff}"],
  // Only a text can have the last two. U+FFFC differs from one of them in just its last byte.
  ["a", "É", "\u{fffc}", "\u{0}", "\u{fffd}"],
]

// Each alphabet is small, so that words repeat and often start with each other.
pub const word_alphabets: List<List<Text>> = [
  ["a", "b", " ", "*"],
  ["a", "a", "A", " ", "* "],
  ["the ", "The", "heir", "t", "'s", "’S", " ", ". ", "\r\n", "*", "-", "2", "²", "Ⅷ", "_"],
  ["n", "я", "'", "\u{2bc}", "\u{2bb}", "\u{2bd}", "ŉ", "\u{301}", " ", "*"],
  ["e", "É", "é", "\u{301}", "\u{ad}", "\u{200b}", "\u{200d}", "\u{fe0f}", "\u{20e3}", " ", "*"],
  [
    "i",
    "I",
    "İ",
    "ı",
    "s",
    "ß",
    "ẞ",
    "\u{17f}",
    "ﬁ",
    "f",
    "k",
    "\u{212a}",
    "ŉ",
    "\u{a0}",
    " ",
    "*",
  ],
  ["и", "Й", "\u{306}", "е", "Ё", "\u{483}", "σ", "Σ", "ς", "ᾳ", "Α", "«", "—", " ", "*"],
  [
    "兄",
    "は",
    "ば",
    "\u{3099}",
    "カ",
    "ー",
    "ｰ",
    "々",
    "、",
    "a",
    "\u{ad}",
    "\u{f900}",
    "\u{8c48}",
    "*",
  ],
  ["ก", "\u{e34}", "\u{e33}", "๑", "ກ", "ក", "\u{17d2}", "က", "၊", "a", " ", "*"],
  ["한", "하", "\u{1112}", "\u{1161}", "\u{11ab}", "\u{115f}", "\u{3164}", " ", "*"],
  // U+302E is a Hangul mark, and ㉠ is Hangul but not a letter.
  ["마", "라", "ㅠ", "\u{ffb7}", "\u{302e}", "㉠", "\u{20dd}", "\u{301}", "a", "2", "兄", " ", "!"],
  // NFD puts these marks in order, unless U+034F comes between them.
  ["क", "\u{94d}", "\u{93c}", "\u{93f}", "\u{5b0}", "\u{951}", "\u{34f}", "\u{200c}", " ", "*"],
  ["l", "Ł", "ł", "o", "Ø", "ǿ", "d", "Đ", "Ð", "h", "ħ", "\u{335}", "\u{301}", " ", "*"],
  // Arabic and Hebrew, with marks that are dropped, marks that are kept, and the Hebrew hyphen.
  [
    "\u{627}",
    "\u{623}",
    "\u{645}",
    "\u{640}",
    "\u{64e}",
    "\u{670}",
    "\u{6e1}",
    "\u{660}",
    " ",
    "*",
  ],
  ["\u{5de}", "\u{5e9}", "\u{fb2a}", "\u{591}", "\u{5b5}", "\u{fb1e}", "\u{5be}", " ", "*"],
  // The first two join the character after them, even if that's a space or a star.
  ["\u{600}", "\u{d4e}", "a", "𐐀", "𐐨", "🇫", "👩", "\u{200d}", "ℹ", "\u{0}", "\n", " ", "*"],
  // Only a text can have the first two.
  ["\u{0}", "\u{fffd}", "a", "É", "\u{301}", " ", "*"],
]
