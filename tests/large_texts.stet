// Runs the built package, with its real vector instructions, on texts of the demo's size.
// test/large_texts.sh builds it.

import random
import spoilers { Phrase, Screen, Stretch }
import unicode
import ../bench/library { Book }
import ../demo/book
import ./screens { check_all_hidden }

const size = 32_000_000

fn main() {
  check_discussion()
  check_comments(library.invent(library.english, 7, size / 8))
  check_comments(library.invent(library.russian, 7, size / 8))

  // The 500 short phrases are too many for the banks, so every position is hashed. The first 100
  // take several banks.
  for language in [library.english, library.russian] {
    invented = library.invent(language, 8, size / 32)
    phrases = invented.phrases.map(each => Phrase { ..each, text: ending_of(each.text) })
    check_comments(Book { ..invented, phrases })
    check_comments(Book { ..invented, phrases: phrases[..100] })
  }

  for phrase in ["паромщи", "паромщик был её отцом", "яд", "ferryma", "the ferryman lies", "spy"] {
    check_across_pieces(phrase)
  }

  // In each of these, scanning back from every match to the start of its run would take hours.
  check_all_hidden(:plain_screen, "a".repeat(size), "aaaaaaaaa")
  check_all_hidden(:plain_screen, "🇫🇷".repeat(size / 8), "🇫")
  check_all_hidden(:plain_screen, "e" + "\u{301}".repeat(size / 2), "\u{301}")
}

fn check_discussion() {
  var rng = random.new(2)
  phrases = book.plot_phrases(edit rng)
  text = book.discussion(edit rng, phrases, size) + phrases[phrases.size - 1].text
  screen = Screen.new(phrases)

  for reached in [0, book.chapter_count - 5] {
    start = Clock.monotonic()
    hidden = screen.hidden(text, reached)
    middle = Clock.monotonic()
    expected = model_hidden(phrases, text, reached)
    times = "in {middle - start}, and by the model in {Clock.monotonic() - middle}"
    Console.print("discussion at chapter {reached}: {hidden.size} stretches {times}")
    if hidden.is_empty() or hidden != expected { panic("the model disagrees") }
  }
}

fn ending_of(phrase: Str) -> Text { Text.from_chars(phrase.char_list().last_items(5)) }

// Checks the whole discussion, and then each of its lines as a comment by itself.
fn check_comments(invented: Book) {
  screen = Screen.new(invented.phrases)
  for reached in [0, 10, 20, 30, 39] {
    expected = model_hidden(invented.phrases, invented.discussion, reached)
    if screen.search(invented.discussion, reached).hidden != expected {
      panic("the model disagrees on the discussion")
    }

    var found = List<Stretch>(), shown = "", at = 0
    for comment in invented.comments {
      for each in screen.hidden(comment, reached) {
        found.push(Stretch { start: at + each.start, end: at + each.end })
      }

      shown.add("{screen.blacked_out(comment, reached)}\n")
      at += comment.size + 1
    }

    if found.is_empty() or found != expected { panic("the model disagrees on a comment") }
    if shown != model_blacked_out(invented.discussion, expected) { panic("the blocks are wrong") }
  }
}

fn model_blacked_out(text: Str, hidden: [Stretch]) -> Text {
  var shown = "", at: Size = 0
  for stretch in hidden {
    shown.add(text[at..stretch.start])
    shown.add("█".repeat(unicode.grapheme_count(text[stretch.start..stretch.end])))
    at = stretch.end
  }

  shown + text[at..]
}

// Searches for each phrase in turn, since plain_model.stet would be too slow here. Nothing in the
// discussion changes size when it's folded, and no match there ends inside a character.
fn model_hidden(phrases: [Phrase], text: Str, reached: Int) -> List<Stretch> {
  folded = unicode.fold_simple(text)
  var is_hidden = List.filled(text.size, false)
  for phrase in phrases.filter(each => each.chapter > reached) {
    wanted = unicode.fold_simple(phrase.text)
    var from = 0
    while folded.bytes[from..].find_bytes(wanted) is some(distance) {
      start = from + distance
      is_hidden[start..start + wanted.size].fill(true)
      from = start + 1
    }
  }

  var stretches = List<Stretch>(), end = 0
  while is_hidden[end..].find(true) is some(distance) {
    start = end + distance
    end = start + (is_hidden[start..].find(false) else text.size - start)
    stretches.push(Stretch { start, end })
  }

  stretches
}

// Puts the phrase near each multiple of 256 KB, where two pieces meet, a byte earlier each time.
fn check_across_pieces(phrase: Str) {
  var text = "", expected = List<Stretch>()
  for early in 0..=phrase.size {
    start = (early + 1) * 256 * 1024 - early
    text.add(".".repeat(start - text.size) + phrase)
    expected.push(Stretch { start, end: text.size })
  }

  hidden = Screen.new([Phrase { text: phrase, chapter: 1 }]).hidden(text, 0)
  if hidden != expected { panic("a match is lost where two pieces meet") }
}
