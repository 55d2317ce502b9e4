// Runs the built word screen on large texts. test/many_words.sh builds it.

import spoilers { WordScreen }
import ../bench/library { Book }
import ./screens { check_all_hidden }
import ./word_model

const size = 32_000_000

fn main() {
  for language in [library.english, library.russian, library.korean] {
    book = library.invent(language, 7, size / 16)
    check_comments(book)
    check_comments(Book { ..book, phrases: library.starred(book.phrases) })
  }

  // In each of these, going over the run again for each of its characters would take hours.
  for separator in [" ", "\r\n", "—", "\u{ad}", "🇫🇷", "👩\u{200d}", "\u{483}\u{5b0}"] {
    check_all_hidden(
      :word_screen,
      "Mara {separator.repeat(size / separator.size)} drowns",
      "Mara drowns",
    )
  }

  for letter in ["a", "Я", "a\u{ad}", "\u{301}\u{316}", "क\u{94d}"] {
    check_all_hidden(:word_screen, "Mara{letter.repeat(size / letter.size)} drowns", "Mara* drowns")
  }

  check_all_hidden(:word_screen, "a" + " a".repeat(size / 2), "a* a a*")
  check_all_hidden(:word_screen, "兄".repeat(size / 3), "兄")
  check_all_hidden(:word_screen, "ー".repeat(size / 3), "ーー")
  check_all_hidden(:word_screen, "마라" + "ㅠ".repeat(size / 3), "마라")
  check_all_hidden(:word_screen, "Mara{"\u{2bc}".repeat(size / 2)}s", "Mara's")
  check_all_hidden(
    :word_screen,
    "\u{645}{"\u{640}\u{64e}".repeat(size / 4)}\u{62a}",
    "\u{645}\u{62a}",
  )
}

// Checks the whole discussion, and then each of its lines as a comment by itself.
fn check_comments(book: Book) {
  screen = WordScreen.new(book.phrases)

  // No phrase has a number, so this one keeps a match from crossing two comments.
  gap = " 0 "
  text = book.comments.join(gap)
  for reached in [0, 30] {
    hidden = screen.hidden(text, reached)
    if hidden.is_empty() or hidden != word_model.hidden(book.phrases, text, reached) {
      panic("the model disagrees on the discussion")
    }

    shown = book.comments.map(comment => screen.blacked_out(comment, reached)).join(gap)
    if shown != word_model.blacked_out(book.phrases, text, reached) {
      panic("the model disagrees on a comment")
    }
  }
}
