// Builds screens for the tests, and lets one check run on either kind.

import spoilers { Phrase, Screen, Stretch, WordScreen }

// Every phrase is from chapter 7.
pub fn book_of(phrases: [Text]) -> List<Phrase> { phrases.map(text => Phrase { text, chapter: 7 }) }

pub fn plain_screen_of(phrases: [Text]) -> Screen { Screen.new(book_of(phrases)) }

pub fn word_screen_of(phrases: [Text]) -> WordScreen { WordScreen.new(book_of(phrases)) }

// Writes stretches as "0..4 7..9".
pub fn ranges(stretches: [Stretch]) -> Text {
  stretches.map(stretch => "{stretch.start}..{stretch.end}").join(" ")
}

pub type Kind = plain_screen | word_screen

// Builds this kind of screen, and returns what it hides.
pub fn hidden_by(kind: Kind, book: [Phrase], text: Str, reached: Int) -> List<Stretch> {
  match kind {
    :plain_screen => Screen.new(book).hidden(text, reached)
    :word_screen => WordScreen.new(book).hidden(text, reached)
  }
}

// Panics unless this phrase hides the whole text.
pub fn check_all_hidden(kind: Kind, text: Str, phrase: Str) {
  if hidden_by(kind, book_of([phrase]), text, 4) != [Stretch { start: 0, end: text.size }] {
    panic("\"{phrase}\" leaves part of the text visible")
  }
}
