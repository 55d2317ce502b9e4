// What a word screen should do, worked out slowly. It shares none of the package's code.

import random
import unicode

fn simplify(character: Str) -> Text {
  kept = unicode.nfd(character).char_list().filter(char => {
    not (0x300 <= Int(char) <= 0x36f) and not unicode.is_default_ignorable(char)
  })

  folded = unicode.fold_full(Text.from_chars(kept)).char_list()
  Text.from_chars(folded.map(char => if char == '\u{131}' { 'i' } else { char }))
}

const unspaced_scripts: List<Text> = ["Hani", "Hira", "Kana", "Thai", "Laoo", "Khmr", "Mymr"]

pub data ModelWord { start: Size, end: Size, letters: Text }

pub fn model_words(text: Str) -> List<ModelWord> {
  var words = List<ModelWord>(), end = 0, is_in_word = false
  for character in unicode.graphemes(text) {
    start = end
    end += character.size
    letters = simplify(character)
    first = letters.char_list().first() else continue
    is_alone = unspaced_scripts.has(unicode.script(first).label)
    if unicode.category(first).label[0] is not 'L' | 'N' {
      is_in_word = false
    } else if is_in_word and not is_alone {
      words[words.size - 1].letters.add(letters)
      words[words.size - 1].end = end
    } else {
      words.push(ModelWord { start, end, letters })
      is_in_word = not is_alone
    }
  }

  words
}

// Each alphabet is small, so that words repeat and often start with each other.
pub const alphabets: List<List<Text>> = [
  ["a", "b", " ", "*"],
  ["a", "a", "A", " ", "* "],
  ["the ", "The", "heir", "t", "'s", "’S", " ", ". ", "\r\n", "*", "-", "2", "²", "Ⅷ", "_"],
  ["e", "É", "é", "\u{301}", "\u{ad}", "\u{200b}", "\u{200d}", "\u{fe0f}", "\u{20e3}", " ", "*"],
  [
    "i",
    "I",
    "İ",
    "ı",
    "s",
    "ß",
    "ẞ",
    "\u{17f}",
    "ﬁ",
    "f",
    "k",
    "\u{212a}",
    "ŉ",
    "\u{a0}",
    " ",
    "*",
  ],
  ["и", "Й", "\u{306}", "е", "Ё", "\u{483}", "σ", "Σ", "ς", "ᾳ", "Α", "«", "—", " ", "*"],
  [
    "兄",
    "は",
    "ば",
    "\u{3099}",
    "カ",
    "ー",
    "々",
    "、",
    "a",
    "\u{ad}",
    "\u{f900}",
    "\u{8c48}",
    "*",
  ],
  ["ก", "\u{e34}", "\u{e33}", "๑", "ກ", "ក", "\u{17d2}", "က", "၊", "a", " ", "*"],
  ["한", "하", "\u{1112}", "\u{1161}", "\u{11ab}", "\u{115f}", "\u{3164}", " ", "*"],
  // NFD puts these marks in order, unless U+034F comes between them.
  ["क", "\u{94d}", "\u{93c}", "\u{93f}", "\u{5b0}", "\u{34f}", "\u{200c}", " ", "*"],
  // The first two join the character after them, even if that's a space or a star.
  ["\u{600}", "\u{d4e}", "a", "𐐀", "𐐨", "🇫", "👩", "\u{200d}", "ℹ", "\u{0}", "\n", " ", "*"],
]

pub fn any_text(edit rng: random.Rng, alphabet: [Text], size: Int) -> Text {
  List.filled_by(size, _ => copy alphabet[rng.below(alphabet.size)]).join("")
}
