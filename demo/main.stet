// Shows one comment as three readers would see it, and another through both screens. Then it
// searches 32 MB of invented discussion.

import random
import spoilers { Phrase, Screen, WordScreen }
import ./book

fn main() {
  show_comment()
  compare_screens()
  search_discussion(32_000_000)
}

fn show_comment() {
  screen = Screen.new([
    Phrase { text: "Élodie is the heir", chapter: 12 },
    Phrase { text: "the heir drowns", chapter: 31 },
    Phrase { text: "arsenic", chapter: 20 },
  ])

  comment = "So ÉLODIE IS THE HEIR, the heir drowns, and I was sure it would be arsenic"
  for reached in [5, 20, 31] {
    Console.print("At chapter {reached.zero_pad(2)}: {screen.blacked_out(comment, reached)}")
  }
}

fn compare_screens() {
  phrases = [
    Phrase { text: "Mara's father", chapter: 7 },
    Phrase { text: "Élodie dies", chapter: 7 },
    Phrase { text: "heir", chapter: 7 },
  ]

  comment = "Their faces when Mara’s father is the heir, and Elodie *dies*!"
  Console.print("\nAs it's typed: {comment}")
  Console.print("Plain screen:  {Screen.new(phrases).blacked_out(comment, reached: 4)}")
  Console.print("Word screen:   {WordScreen.new(phrases).blacked_out(comment, reached: 4)}")
}

fn search_discussion(size: Int) {
  var rng = random.new(1)
  phrases = book.plot_phrases(edit rng)
  text = book.discussion(edit rng, phrases, size)

  build_start = Clock.monotonic()
  screen = Screen.new(phrases)
  build_time = Clock.monotonic() - build_start
  Console.print("\nGrouped {phrases.size} phrases in {build_time}.")
  Console.print("Searching {text.size.with_commas()} bytes of discussion:")

  for reached in [0, book.chapter_count / 2, book.chapter_count - 1] {
    start = Clock.monotonic()
    search = screen.search(text, reached)
    time = Clock.monotonic() - start

    share = (100.0 * F64(search.candidates) / F64(text.size)).to_fixed(2)
    looked = "{search.candidates.with_commas()} candidates ({share}% of positions)"
    hidden = "{search.hidden.size.with_commas()} stretches hidden"
    Console.print("At chapter {reached.zero_pad(2)}: {looked}, {hidden}, in {time}")
  }
}
