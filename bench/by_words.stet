// Times a word screen on 32 MB of comments, and on texts that could make it slow. The answers go to
// standard output and the times to standard error.

import spoilers { Phrase, WordScreen }
import ./library { Book, english, korean, russian }

const size = 32_000_000

fn main() {
  for (name, language) in [("English", english), ("Russian", russian)] {
    book = library.invent(language, 1, size)
    time_book(name, book, book.phrases)
    time_book("{name}, with a star after every word", book, library.starred(book.phrases))
  }

  korean_book = library.invent(korean, 1, size)
  time_book("Korean", korean_book, korean_book.phrases)
  english_book = library.invent(english, 1, size)
  time_book(
    "English, with Korean phrases too",
    english_book,
    english_book.phrases + korean_book.phrases,
  )

  screen = WordScreen.new([
    Phrase { text: "Mara drowns", chapter: 1 },
    Phrase { text: "a* a* a*", chapter: 1 },
    Phrase { text: "犯人は兄", chapter: 1 },
  ])

  time_run("one word", screen, "a")
  time_run("one Russian word", screen, "Я")
  time_run("spaces", screen, " ")
  time_run("dashes", screen, "—")
  time_run("soft hyphens", screen, "\u{ad}")
  time_run("flags", screen, "🇫🇷")
  time_run("one character, whose marks are out of order", screen, "\u{301}\u{316}")
  time_run("a match at every word", screen, " a")
  time_run("Japanese", screen, "実は犯人は、兄だ")
  time_run("Hindi", screen, " किताब अच्छी है")
}

fn time_book(name: Str, book: Book, phrases: [Phrase]) {
  time("{name}, new", () => WordScreen.new(phrases).hidden(phrases[0].text, 0).size)
  screen = WordScreen.new(phrases)
  time("{name}, whole", () => screen.search(book.discussion, 0).hidden.size)
  time("{name}, hidden", () => book.comments.sum(each => screen.hidden(each, 0).size))
  time("{name}, blacked_out", () => book.comments.sum(each => screen.blacked_out(each, 0).size))
}

// The second time should be about four times the first.
fn time_run(name: Str, screen: WordScreen, piece: Str) {
  for bytes in [size / 4, size] {
    text = "Mara{piece.repeat(bytes / piece.size)} drowns"
    time("{name}, {bytes / 1_000_000} MB", () => screen.hidden(text, 0).size)
  }
}

fn time<E>(name: Str, work: fn() -> Int fails E) fails E {
  start = Clock.monotonic()
  answer = work()
  Log.line("{name}: {Clock.monotonic() - start}")
  Console.print("{name}: {answer}")
}
