// Compares the package with a plain search, on generated books.

import spoilers { Phrase, Screen }
import unicode
import ./books { Sample, any_sample, last_chapter, plain_blacked_out, plain_hidden, undamaged }

fn expect_plain_answers(sample: Sample) {
  screen = Screen.new(sample.phrases)
  for reached in 0..=last_chapter {
    expected = plain_hidden(sample.phrases, sample.text, reached)
    expect screen.hidden(sample.text, reached) == expected
    expect screen.search(sample.text, reached).hidden == expected
    expect screen.blacked_out(sample.text, reached)
      == plain_blacked_out(sample.phrases, sample.text, reached)
  }
}

test "the answers are those of a plain search" (seed: Int) {
  expect_plain_answers(any_sample(seed))
}

test "the answers are those of a plain search, with hundreds of phrases" (seed: Int) {
  expect_plain_answers(any_sample(seed, max_phrases: 400))
}

// The plain search is slow, so these are kept small.
type Word = Text where it.size <= 64
type Words = List<Word> where it.size <= 16

test "the answers are those of a plain search, for any text" (words: Words, gap: Word) {
  phrases = undamaged(words.map(text => Phrase { text, chapter: 2 }))
  expect_plain_answers(Sample { phrases, text: words.join(gap) })
}

test "moving ahead never hides anything that was visible" (seed: Int) {
  sample = any_sample(seed)
  screen = Screen.new(sample.phrases)
  for reached in 0..last_chapter {
    before = screen.hidden(sample.text, reached)
    for stretch in screen.hidden(sample.text, reached + 1) {
      expect before.any(earlier => earlier.start <= stretch.start and stretch.end <= earlier.end)
    }
  }
}

test "no visible part holds a spoiler, and no character is split" (seed: Int) {
  sample = any_sample(seed)
  text = sample.text
  var visible = List<Str>(), at = 0, characters = 0
  for stretch in Screen.new(sample.phrases).hidden(text, 0) {
    visible.push(text[at..stretch.start])
    characters += unicode.grapheme_count(text[stretch.start..stretch.end])
    at = stretch.end
  }

  visible.push(text[at..])
  expect not visible.any(part => sample.phrases.any(phrase => part.contains(phrase.text)))
  expect characters + visible.sum(unicode.grapheme_count) == unicode.grapheme_count(text)
}
