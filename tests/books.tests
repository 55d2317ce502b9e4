// Generated books, and a plain search of them that shares none of the package's code.

import random
import spoilers { Phrase, Screen, Stretch }
import unicode

// Tries every phrase at every character, and marks each byte that a match covers.
fn plain_matches(phrases: [Phrase], text: Str, reached: Int) -> List<Bool> {
  var is_matched = List.filled(text.size, false)
  written = caseless(text)
  for phrase in phrases.filter(each => each.chapter > reached) {
    wanted = caseless(phrase.text)
    var at = 0
    for index, (_, size) in written {
      if written[index..].first_items(wanted.size) == wanted {
        is_matched[at..at + phrase.text.size].fill(true)
      }

      at += size
    }
  }

  is_matched
}

fn caseless(text: Str) -> List<(Char, Int)> {
  text.char_list().map(char => (unicode.fold_char(char), Int(char.utf8_size())))
}

// Returns each run of characters that a match covers any part of.
pub fn plain_hidden(phrases: [Phrase], text: Str, reached: Int) -> List<Stretch> {
  is_matched = plain_matches(phrases, text, reached)
  var stretches = List<Stretch>(), at = 0, run_start = 0
  for character in unicode.graphemes(text) {
    end = at + character.size
    if not is_matched[at..end].has(true) {
      if run_start < at { stretches.push(Stretch { start: run_start, end: at }) }
      run_start = end
    }

    at = end
  }

  if run_start < at { stretches.push(Stretch { start: run_start, end: at }) }
  stretches
}

// Returns the text with a block for each character that a match covers any part of.
pub fn plain_blacked_out(phrases: [Phrase], text: Str, reached: Int) -> Text {
  is_matched = plain_matches(phrases, text, reached)
  var shown = "", at = 0
  for character in unicode.graphemes(text) {
    shown.add(if is_matched[at..at + character.size].has(true) { "█" } else { character })
    at += character.size
  }

  shown
}

// Unicode's White_Space, written out.
fn is_white_space(char: Char) -> Bool {
  Int(char) is 0x9..=0xd | 0x20 | 0x85 | 0xa0 | 0x1680 | 0x2000..=0x200a | 0x2028 | 0x2029 | 0x202f
    | 0x205f | 0x3000
}

const strays: List<(Text, Text)> = [
  ("\t", "U+0009"),
  ("\n", "U+000A"),
  ("\r", "U+000D"),
  ("\u{feff}", "U+FEFF"),
]

// Returns the words that a refusal of this phrase should end with, or none if it's to be accepted.
pub fn plain_complaint(phrase: Str) -> Text? {
  if phrase.is_empty() { return "is empty" }
  if phrase.char_list().all(is_white_space) { return "is only whitespace" }
  for (stray, name) in strays {
    if phrase.starts_with(stray) { return "starts with a stray {name}" }
  }

  for (stray, name) in strays {
    if phrase.ends_with(stray) { return "ends with a stray {name}" }
  }

  for char in phrase.chars {
    if Int(char) == 0 { return "contains U+0000" }
    if Int(char) == 0xfffd { return "contains U+FFFD" }
  }

  none
}

// Each alphabet is small, so that phrases share their openings and overlap often.
const alphabets: List<List<Text>> = [
  ["a", "b"],
  ["the ", "The ", "king", "KING", " ", "dies", "t", "he"],
  ["a", "A", "!", "\u{1}", "@", "`", " ", "\u{0}"],  // These agree in their low five bits.
  ["я", "Я", "д", "Д", "σ", "Σ", "ς", "é", "É", "ÿ", "Ÿ"],
  // Its sizes are odd and even.
  ["у", "У", "бий", "БИЙ", "ца", "ё", "Ё", "она", " ", "-", "ok", "’"],
  // Capitals change these in their low five bits.
  ["ł", "Ł", "ą", "Ż", "ż", "a", "z", "ա", "Ա", " "],
  ["k", "K", "\u{212a}", "s", "\u{17f}", "ß", "ẞ", "ა", "Ა", "𐐀", "𐐨", "死"],
  ["e", "\u{301}", "\r", "\n", "🇫", "🇷", "👩", "\u{200d}", "\u{1100}", "\u{1161}", "\u{600}"],
  ["क", "\u{94d}", "\u{200d}", "\u{93f}", " "],
  // A text can have the stray characters anywhere, and a phrase can have them inside it.
  ["a", "B", "я", " ", "\u{a0}", "\u{3000}", "\t", "\n", "\r", "\u{feff}"],
  // Only a text can have the last two. U+FFFC differs from one of them in just its last byte.
  ["a", "É", "\u{fffc}", "\u{0}", "\u{fffd}"],
]

// Leaves out the pieces that only a text can have, so that books don't lose their phrases to them.
pub fn for_phrases(alphabet: [Text]) -> List<Text> {
  alphabet.filter(piece => plain_complaint("a{piece}a") is none)
}

pub const last_chapter = 4

pub data Sample { phrases: List<Phrase>, text: Text }

pub fn any_sample(seed: Int, max_phrases: Int = 8) -> Sample {
  var rng = random.new(seed)
  alphabet = alphabets[rng.below(alphabets.size)]
  letters = for_phrases(alphabet)
  shortest = rng.between(1, 14)
  phrases = List.filled_by(rng.between(1, max_phrases), _ => {
    size = shortest + rng.below(6)
    Phrase { text: any_text(edit rng, letters, size), chapter: rng.between(1, last_chapter) }
  })

  var text = ""
  for _ in 0..rng.below(24) {
    phrase = phrases[rng.below(phrases.size)].text
    size = rng.below(12)
    text.add(match rng.below(4) {
      0 => copy phrase
      1 => unicode.upper(phrase)
      2 => copy phrase.first_chars(size)
      else => any_text(edit rng, alphabet, size)
    })
  }

  Sample { phrases: undamaged(phrases), text }
}

// A book with any other phrase would be refused.
pub fn undamaged(phrases: [Phrase]) -> List<Phrase> {
  phrases.filter(phrase => plain_complaint(phrase.text) is none)
}

pub fn any_text(edit rng: random.Rng, alphabet: [Text], size: Int) -> Text {
  List.filled_by(size, _ => copy alphabet[rng.below(alphabet.size)]).join("")
}
