// Compares the plain screen with its model, on generated books.

import spoilers { Phrase, Screen }
import unicode
import ./plain_model
import ./refusal_model { plain_screen_complaint }
import ./samples { Sample, any_plain_sample, last_chapter }

fn expect_model_answers(sample: Sample) {
  screen = Screen.new(sample.phrases)
  for reached in 0..=last_chapter {
    expected = plain_model.hidden(sample.phrases, sample.text, reached)
    expect screen.hidden(sample.text, reached) == expected
    expect screen.search(sample.text, reached).hidden == expected
    expect screen.blacked_out(sample.text, reached)
      == plain_model.blacked_out(sample.phrases, sample.text, reached)
  }
}

test "a plain screen's answers are the model's" (seed: Int) {
  expect_model_answers(any_plain_sample(seed))
}

test "a plain screen's answers are the model's, with hundreds of phrases" (seed: Int) {
  expect_model_answers(any_plain_sample(seed, max_phrases: 400))
}

// The model is slow, so these are kept small.
type Word = Text where it.size <= 64
type Words = List<Word> where it.size <= 16

test "a plain screen's answers are the model's, for any text" (words: Words, gap: Word) {
  accepted = words.filter(word => plain_screen_complaint(word) is none)
  phrases = accepted.map(text => Phrase { text, chapter: 2 })
  expect_model_answers(Sample { phrases, text: words.join(gap) })
}

test "no visible part holds a spoiler, and no character is split" (seed: Int) {
  sample = any_plain_sample(seed)
  text = sample.text
  var visible = List<Str>(), at = 0, characters = 0
  for stretch in Screen.new(sample.phrases).hidden(text, 0) {
    visible.push(text[at..stretch.start])
    characters += unicode.grapheme_count(text[stretch.start..stretch.end])
    at = stretch.end
  }

  visible.push(text[at..])
  expect not visible.any(part => sample.phrases.any(phrase => part.contains(phrase.text)))
  expect characters + visible.sum(unicode.grapheme_count) == unicode.grapheme_count(text)
}
