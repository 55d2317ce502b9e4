// The two screens side by side, on the same books.

import spoilers { Screen, WordScreen }
import ./samples { Sample, any_plain_sample, any_word_sample, last_chapter }
import ./screens { Kind, book_of, hidden_by, ranges }

test "moving ahead never hides anything that was visible" (seed: Int) {
  expect_nothing_newly_hidden(:plain_screen, any_plain_sample(seed))
  expect_nothing_newly_hidden(:word_screen, any_word_sample(seed))
}

fn expect_nothing_newly_hidden(kind: Kind, sample: Sample) {
  for reached in 0..last_chapter {
    before = hidden_by(kind, sample.phrases, sample.text, reached)
    for stretch in hidden_by(kind, sample.phrases, sample.text, reached + 1) {
      expect before.any(earlier => earlier.start <= stretch.start and stretch.end <= earlier.end)
    }
  }
}

test "a look-alike letter or a Korean particle gets a spoiler past a word screen" {
  book = book_of(["\u{110}uc", "Mara's father", "Harry"])
  expect WordScreen.new(book).hidden(each("\u{d0}uc", "Mara\u{2b9}s father", "Harry가"), 4) == []
  expect ranges(Screen.new(book).hidden("Harry가", 4)) == "0..5"
}

test "only a plain screen takes a phrase's symbols as written" {
  book = book_of(["*Mara* drowns", "C++"])
  (text, expected) = each(("Marathon drowns", "0..15"), ("Plan C, not CC", "5..6"))
  expect ranges(WordScreen.new(book).hidden(text, 4)) == expected
  expect Screen.new(book).hidden(text, 4) == []
}

test "a word screen reads U+0149 as a separator" {
  book = book_of(["Mara drowns"])
  text = "Mara \u{149} drowns"
  expect ranges(WordScreen.new(book).hidden(text, 4)) == "0..14"
  expect WordScreen.new(book).blacked_out(text, 4) == "█".repeat(13)
  expect Screen.new(book).hidden(text, 4) == []
}

test "a phrase may end with a line separator, which a plain screen then looks for" {
  book = book_of(["Mara drowns\u{2028}"])
  expect ranges(WordScreen.new(book).hidden("Mara drowns.", 4)) == "0..11"
  expect Screen.new(book).hidden("Mara drowns.", 4) == []
}

// This is "яд" in UTF-16, read as UTF-8.
test "a wrong encoding that leaves no U+0000 or U+FFFD is accepted, and hides nothing" {
  book = book_of(["O\u{4}4\u{4}"])
  expect WordScreen.new(book).hidden("яд", 4) == []
  expect Screen.new(book).hidden("яд", 4) == []
}
