// Compares the word screen with its model, on generated books, and tries its rules directly.

import random
import spoilers { Phrase, Search, WordScreen }
import unicode
import ./refusal_model { word_screen_complaint }
import ./samples { Sample, any_text, any_word_sample, last_chapter }
import ./word_model

fn expect_model_answers(sample: Sample) {
  screen = WordScreen.new(sample.phrases)
  candidates = word_model.candidates(sample.phrases, sample.text)
  for reached in 0..=last_chapter {
    hidden = word_model.hidden(sample.phrases, sample.text, reached)
    expect screen.hidden(sample.text, reached) == hidden
    expect screen.search(sample.text, reached) == Search { hidden, candidates }
    expect screen.blacked_out(sample.text, reached)
      == word_model.blacked_out(sample.phrases, sample.text, reached)
  }
}

test "the answers are the model's" (seed: Int) { expect_model_answers(any_word_sample(seed)) }

test "the answers are the model's, with hundreds of phrases" (seed: Int) {
  expect_model_answers(any_word_sample(seed, max_phrases: 300))
}

// The model is slow, so these are kept small.
type Piece = Text where it.size <= 64
type Pieces = List<Piece> where it.size <= 16

test "the answers are the model's, for any text" (pieces: Pieces, gap: Piece) {
  accepted = pieces.filter(piece => word_screen_complaint(piece) is none)
  phrases = accepted.map(text => Phrase { text, chapter: 2 })
  expect_model_answers(Sample { phrases, text: pieces.join(gap) })
}

test "the stretches are in order, never touch, and split no character" (seed: Int) {
  sample = any_word_sample(seed)
  var last_end = -1
  for stretch in WordScreen.new(sample.phrases).hidden(sample.text, 0) {
    expect last_end < stretch.start
    expect unicode.grapheme_start(sample.text, stretch.start) == stretch.start
    expect unicode.grapheme_start(sample.text, stretch.end) == stretch.end
    last_end = stretch.end
  }
}

// Each row has some ways to type one word.
const spellings: List<List<Text>> = [
  ["elodie", "Élodie", "E\u{301}LODIE", "é\u{ad}lo\u{200b}die"],
  ["gross", "Groß", "GROẞ", "gröss"],
  ["grossvater", "Großvater", "GROSS\u{ad}VATER"],
  ["katil", "KATİL", "katıl"],
  ["lodz", "Łódź", "ŁODZ"],
  ["\u{645}\u{627}\u{62a}", "\u{645}\u{64e}\u{640}\u{627}\u{62a}\u{64e}"],
  ["ее", "её", "Е\u{301}Ё"],
  ["\u{8c48}", "\u{f900}", "\u{8c48}\u{fe00}"],
]

const separators: List<Text> = [" ", "\r\n", "\u{a0}", ".", "’", "—", "*", "💀", "\u{ad}-\u{feff}"]

fn any_row(edit rng: random.Rng) -> Int { rng.below(spellings.size) }

// Types these rows' words in some way, and returns whether each was hidden.
fn hidden_words(screen: WordScreen, rows: [Int], edit rng: random.Rng) -> List<Bool> {
  var text = any_text(edit rng, separators, rng.below(2)), starts = List<Int>()
  for row in rows {
    starts.push(text.size)
    text.add(any_text(edit rng, spellings[row], 1))
    text.add(any_text(edit rng, separators, rng.between(1, 3)))
  }

  hidden = screen.hidden(text, 0)
  starts.map(at => hidden.any(stretch => stretch.start <= at < stretch.end))
}

test "the same words are hidden, however they're typed" (seed: Int) {
  var rng = random.new(seed)
  phrases = List.filled_by(rng.between(1, 6), _ => {
    words = List.filled_by(rng.between(1, 3), _ => {
      any_text(edit rng, spellings[any_row(edit rng)], 1) + any_text(edit rng, [" ", "*"], 1)
    })

    Phrase { text: words.join(""), chapter: 1 }
  })

  screen = WordScreen.new(phrases)
  rows = List.filled_by(40, _ => any_row(edit rng))
  first = hidden_words(screen, rows, edit rng)
  expect hidden_words(screen, rows, edit rng) == first
}
