// Which books are refused, and what an app is told.

import random
import spoilers { DamagedPhrase, Screen, Stretch, WordScreen }
import ./refusal_model { plain_screen_complaint, word_screen_complaint }
import ./samples { Sample, any_plain_sample, any_text, any_word_sample }
import ./screens { Kind, book_of, hidden_by, plain_screen_of, ranges, word_screen_of }

// Returns how this kind of screen refuses the book, or none if it accepts it.
fn message_for(kind: Kind, phrases: [Text]) -> Text? {
  _ = hidden_by(kind, book_of(phrases), "", 0) catch refusal { return "{refusal}" }
  none
}

fn model_message_for(kind: Kind, phrases: [Text]) -> Text? {
  for index, phrase in phrases {
    complaint = match kind {
      :plain_screen => plain_screen_complaint(phrase)
      :word_screen => word_screen_complaint(phrase)
    }

    if complaint is some(words) { return "the phrase at index {index} {words}" }
  }

  none
}

test "an empty phrase is refused" {
  expect message_for(:plain_screen, ["twin", ""]) == "the phrase at index 1 is empty"
}

test "the earliest empty phrase is the one that's named" {
  expect message_for(:plain_screen, ["a", "", "b", "", "c"]) == "the phrase at index 1 is empty"
}

test "a phrase with a stray character at either end is refused" {
  expect message_for(:plain_screen, ["the twin\r", "Mara drowns\r"])
    == "the phrase at index 0 ends with a stray U+000D"
  expect message_for(:plain_screen, ["\u{feff}the twin\r", "Mara drowns"])
    == "the phrase at index 0 starts with a stray U+FEFF"
  expect message_for(:plain_screen, ["the twin", "Mara drowns\t", "", "spy"])
    == "the phrase at index 1 ends with a stray U+0009"
  expect message_for(:plain_screen, ["the twin", "\u{feff}", "spy"])
    == "the phrase at index 1 starts with a stray U+FEFF"
  expect message_for(:plain_screen, ["the twin", "\nspy"])
    == "the phrase at index 1 starts with a stray U+000A"
}

test "a phrase that's only whitespace is refused" {
  blank = each(" ", "\r", "\r\n", "\u{a0}\u{3000}")
  expect message_for(:plain_screen, ["the twin", blank, "spy"])
    == "the phrase at index 1 is only whitespace"
}

test "both screens refuse a phrase that was read in the wrong encoding" {
  (phrase, complaint) = each(
    ("M\u{0}a\u{0}r\u{0}a\u{0}", "contains U+0000"),
    ("\u{0}", "contains U+0000"),
    ("\u{fffd}lodie\u{0}", "contains U+FFFD"),
    ("a\u{0}\r", "ends with a stray U+000D"),
  )

  phrases: List<Text> = ["spy", phrase, ""]
  expected = "the phrase at index 1 {complaint}"
  expect message_for(:plain_screen, phrases) == expected
  expect message_for(:word_screen, phrases) == expected
}

test "both screens accept a text that was read in the wrong encoding" {
  book = book_of(["Mara drowns"])
  text = "\u{fffd}\u{0}Mara drowns\u{0}"
  expect Screen.new(book).hidden(text, 4) == [Stretch { start: 4, end: 15 }]
  expect WordScreen.new(book).hidden(text, 4) == [Stretch { start: 4, end: 15 }]
}

test "a phrase with no words is refused, by a word screen alone" {
  phrases: List<Text> = ["the twin", each("?!", "*", "💀", "\u{ad}", "\u{640}"), ""]
  expect message_for(:word_screen, phrases) == "the phrase at index 1 has no words"
  expect word_screen_of(phrases) fails DamagedPhrase { index: 1, reason: :no_words }
  expect plain_screen_of(phrases) fails DamagedPhrase { index: 2, reason: :empty }
}

test "an apostrophe isn't a word, even one that Unicode calls a letter" {
  expect message_for(:word_screen, ["\u{2bc}"]) == "the phrase at index 0 has no words"
}

test "having no words is the last reason" {
  expect message_for(:word_screen, ["the twin", "?!\r", ""])
    == "the phrase at index 1 ends with a stray U+000D"
  expect message_for(:word_screen, ["the twin", "\t?!"])
    == "the phrase at index 1 starts with a stray U+0009"
  expect message_for(:word_screen, [" ", "?!"]) == "the phrase at index 0 is only whitespace"
  expect message_for(:word_screen, ["", "?!"]) == "the phrase at index 0 is empty"
}

test "an app gets the index and the reason without reading the message" {
  expect plain_screen_of(["twin", ""]) fails DamagedPhrase { index: 1, reason: :empty }
  expect plain_screen_of(["\t", "spy"]) fails DamagedPhrase { index: 0, reason: :only_whitespace }
  expect plain_screen_of(["\tspy\r"]) fails DamagedPhrase {
    index: 0,
    reason: :starts_with_stray('\t'),
  }

  expect plain_screen_of(["spy\r\n"]) fails DamagedPhrase {
    index: 0,
    reason: :ends_with_stray('\n'),
  }

  expect plain_screen_of(["s\u{0}\u{fffd}"]) fails DamagedPhrase {
    index: 0,
    reason: :contains('\u{0}'),
  }

  expect word_screen_of(["spy", "\u{fffd}"]) fails DamagedPhrase {
    index: 1,
    reason: :contains('\u{fffd}'),
  }
}

test "a space at either end of a phrase has to be in the text too" {
  screen = plain_screen_of([" heir "])
  expect screen.hidden("their heir is", 4) == [Stretch { start: 5, end: 11 }]
  expect screen.blacked_out("their heir is", 4) == "their██████is"
  expect screen.hidden("the heir.", 4) == []
}

test "both screens accept a phrase that ends with some kind of space" {
  book = book_of(["the twin\r ", "heir\u{a0}", "spy\u{200b}"])
  expect ranges(WordScreen.new(book).hidden("the twin, heir, spy", 4)) == "0..8 10..14 16..19"
  expect Screen.new(book).hidden("the twin, heir, spy", 4) == []
}

test "a stray character inside a phrase is taken as written" {
  stray = each("\t", "\n", "\r", "\u{feff}")
  phrase = "Mara{stray}drowns"
  expect plain_screen_of([phrase]).hidden("{phrase}, Mara drowns", 4)
    == [Stretch { start: 0, end: phrase.size }]
}

test "a book with no phrases is accepted, and so is a text with stray characters" {
  expect plain_screen_of([]).hidden("\u{feff}Mara drowns\r\n", 4) == []
  expect plain_screen_of(["Mara drowns"]).hidden("\u{feff}Mara drowns\r\n", 4)
    == [Stretch { start: 3, end: 14 }]
}

const pieces: List<Text> = [
  "",
  "a",
  "я",
  "𐐀",
  "\u{301}",
  "\t",
  "\n",
  "\r",
  "\u{feff}",
  // These are whitespace, but aren't stray.
  " ",
  "\u{b}",
  "\u{c}",
  "\u{85}",
  "\u{a0}",
  "\u{2028}",
  "\u{3000}",
  // These are refused anywhere in a phrase.
  "\u{0}",
  "\u{fffd}",
  // These are none of those, though they could be taken for one.
  "\u{1f}",
  "\u{180e}",
  "\u{200b}",
  "\u{2060}",
  "\u{fffe}",
]

test "each phrase of up to three pieces is accepted, or refused for the first reason that applies" {
  opening = each(pieces) + each(pieces)
  kind = each(Kind.all)
  for last in pieces {
    expect message_for(kind, [opening + last]) == model_message_for(kind, [opening + last])
  }
}

test "a refusal names the earliest damaged phrase, wherever it is in a long book" (seed: Int) {
  var rng = random.new(seed)
  var phrases = List.filled_by(rng.between(1, 500), i => "twist {i}")
  for _ in 0..rng.below(12) {
    odd = any_text(edit rng, pieces, rng.below(5))
    phrases[rng.below(phrases.size)] = odd
  }

  for kind in Kind.all {
    expect message_for(kind, phrases) == model_message_for(kind, phrases)
  }
}

// Saves a phrase of Latin-1 characters as Latin-1, UTF-16 and UTF-32, and reads each as UTF-8.
fn misreadings_of(phrase: Str) -> List<Text> {
  codes = phrase.char_list().map(char => Int(char))
  files: List<List<u8>> = [
    codes.map(code => u8(code)),
    codes.flat_map(code => copy u16(code).le_bytes()[..]),
    codes.flat_map(code => copy u16(code).be_bytes()[..]),
    codes.flat_map(code => copy u32(code).le_bytes()[..]),
  ]

  files.map(file => file.utf8_lossy())
}

const western: List<Text> = ["Mara", "twin", "a", "É", "é", "ß", "ñ", "ø", "ÿ", "7", " a", "'s"]

test "a phrase in the wrong encoding is refused, or still hides its spoiler" (seed: Int) {
  var rng = random.new(seed)
  spoiler = any_text(edit rng, western, rng.between(1, 6))
  for phrase in misreadings_of(spoiler) {
    book = book_of([phrase])
    expect Screen.new(book) fails or Screen.new(book).hidden(spoiler, 4) != []
    expect WordScreen.new(book) fails or WordScreen.new(book).hidden(spoiler, 4) != []
  }
}

fn tries_misread_text(sample: Sample) -> Bool {
  sample.text.contains("\u{0}")
    and sample.text.contains("\u{fffd}")
    and sample.phrases.any(phrase => sample.text.contains(phrase.text))
}

test "the generated texts have spoilers among the code points that no phrase may have" {
  seeds = List.filled_by(100, seed => seed)
  expect seeds.any(seed => tries_misread_text(any_plain_sample(seed)))
  expect seeds.any(seed => tries_misread_text(any_word_sample(seed)))
}
