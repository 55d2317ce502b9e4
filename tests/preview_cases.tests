// What a preview shows, in cases that were worked out by hand.

import spoilers { Phrase, Screen, WordScreen }
import ./screens { book_of }

const book: List<Phrase> = [
  Phrase { text: "the twin", chapter: 3 },
  Phrase { text: "Mara drowns", chapter: 7 },
]

// Returns the preview that both screens have to give.
fn preview(text: Str, limit: Int, reached: Int = 4) -> Text {
  shown = Screen.new(book).preview(text, reached, limit)
  expect WordScreen.new(book).preview(text, reached, limit) == shown
  shown
}

test "only a comment that's too long is cut, and ends with an ellipsis" {
  text = "A slow start, but worth it"
  for limit in [26, 1_000_000, Int.max_value()] { expect preview(text, limit) == text }
  expect preview(text, 25) == "A slow start, but worth …"
  expect preview(text, 10) == "A slow st…"
}

test "each hidden stretch is one block" {
  text = "The twin was obvious, but MARA DROWNS?"
  expect preview(text, 40, reached: 2) == "█ was obvious, but █?"
  expect preview(text, 40, reached: 4) == "The twin was obvious, but █?"
  expect preview(text, 40, reached: 7) == text

  blacked_out = "The twin was obvious, but {"█".repeat(11)}?"
  expect Screen.new(book).blacked_out(text, 4) == blacked_out
  expect WordScreen.new(book).blacked_out(text, 4) == blacked_out
}

test "a stretch after the cut gets no block" {
  expect preview("What a book, and Mara drowns", 8) == "What a …"
  expect preview("What a book, and Mara drowns", 18) == "What a book, and …"
}

test "a spoiler that's cut in two stays hidden" {
  expect preview("What a book, and Mara drowns", each(19..28)) == "What a book, and █…"
  expect preview("What a book, and Mara drowns", 28) == "What a book, and █"
}

test "matches share a block only if they touch" {
  expect preview("the twin Mara drowns", 30, reached: 2) == "█ █"
  expect Screen.new(book).preview("the twinMara drowns", 2, 30) == "█"
}

test "each screen hides its own matches" {
  phrases = book_of(["heir", "Élodie dies"])
  expect Screen.new(phrases).preview("Their Elodie *dies*", 4, 30) == "T█ Elodie *dies*"
  expect WordScreen.new(phrases).preview("Their Elodie *dies*", 4, 30) == "Their █*"
}

test "only a word screen's block takes in a Korean ending" {
  phrases = book_of(["볼드모트"])
  (limit, by_words, plain) = each((8, "█ 범인", "█가 범인"), (6, "█…", "█가…"))
  expect WordScreen.new(phrases).preview("볼드모트가 범인", 4, limit) == by_words
  expect Screen.new(phrases).preview("볼드모트가 범인", 4, limit) == plain
}

test "a cut can spell a phrase that a word screen didn't match" {
  phrases = book_of(["heir"])
  expect WordScreen.new(phrases).preview("The heirloom is lost", 4, 9) == "The heir…"
  expect Screen.new(phrases).preview("The heirloom is lost", 4, 9) == "The █…"
}

test "characters are counted as a reader sees them" {
  text = "E\u{301}lo 🇫🇷🇫🇷!"
  expect preview(text, 7) == text
  expect preview(text, 6) == "E\u{301}lo 🇫🇷…"
  expect preview(text, 2) == "E\u{301}…"
  expect preview("a\r\nb", 3) == "a\r\nb"
}

test "a limit of 1 has room for one character or the ellipsis" {
  expect preview("a", 1) == "a"
  expect preview("ab", 1) == "…"
  expect preview("", 1) == ""
  expect preview("Mara drowns", 1) == "…"
}

test "a limit of 0 or less gives an empty preview" {
  expect preview(each("a", "ab", "", "Mara drowns"), each(0, -1, Int.min_value())) == ""
}

test "a comment is cut at the same place for every reader" {
  expect preview("the twin did it", 12, reached: 2) == "█ di…"
  expect preview("the twin did it", 12, reached: 3) == "the twin di…"
}

test "a block or an ellipsis that was typed is like any other character" {
  expect preview("██Mara drowns…", 14) == "███…"
  expect preview("so…so", 4) == "so……"
}
