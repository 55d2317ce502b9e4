// Compares both screens' previews with a slow model, on generated books, and tries their rules
// directly.

import spoilers { Phrase, Screen, Stretch, WordScreen }
import unicode
import ./plain_model
import ./samples { any_plain_sample, any_word_sample, last_chapter }
import ./word_model

fn model_preview(text: Str, hidden: [Stretch], limit: Int) -> Text {
  if limit <= 0 { return "" }
  var cells = List<Text>(), at = 0, was_hidden = false
  for character in unicode.graphemes(text) {
    is_hidden = hidden.any(stretch => stretch.start <= at < stretch.end)
    cells.push(if not is_hidden { character } else if was_hidden { "" } else { "█" })
    was_hidden = is_hidden
    at += character.size
  }

  if cells.size <= limit { cells.join("") } else { cells[..limit - 1].join("") + "…" }
}

fn expect_model_previews(text: Str, hidden: [Stretch], preview: fn(Int) -> Text) {
  count = unicode.grapheme_count(text)
  for limit in [1, 2, count / 3, count / 2, count - 1, count, count + 1] {
    shown = preview(limit)
    expect shown == model_preview(text, hidden, limit)
    expect unicode.grapheme_count(shown) <= max(limit, 0)
  }
}

type Chapter = Int where 0 <= it <= last_chapter

test "a plain screen's previews are the model's" (seed: Int, reached: Chapter) {
  sample = any_plain_sample(seed)
  screen = Screen.new(sample.phrases)
  hidden = plain_model.hidden(sample.phrases, sample.text, reached)
  expect_model_previews(sample.text, hidden, limit => screen.preview(sample.text, reached, limit))
}

test "a word screen's previews are the model's" (seed: Int, reached: Chapter) {
  sample = any_word_sample(seed)
  screen = WordScreen.new(sample.phrases)
  hidden = word_model.hidden(sample.phrases, sample.text, reached)
  expect_model_previews(sample.text, hidden, limit => screen.preview(sample.text, reached, limit))
}

test "any text with nothing to hide is its own preview, just if it fits" (text: Text, limit: Int) {
  fits = unicode.grapheme_count(text) <= max(limit, 0)
  expect (Screen.new([]).preview(text, 0, limit) == text) == fits
  expect (WordScreen.new([]).preview(text, 0, limit) == text) == fits
}

// U+0600 joins what follows it and U+0301 what comes before, but neither joins U+200B. So they can
// join a block or an ellipsis that takes its place.
const joiners: List<Text> = ["a", "\u{600}", "\u{301}", "\u{200b}", "🇫", "👩\u{200d}"]

test "a preview keeps to its limit, whatever is beside a block or the ellipsis" {
  phrases = [Phrase { text: each(joiners), chapter: 1 }]
  screen = Screen.new(phrases)
  pairs = joiners.flat_map(first => joiners.map(second => first + second))
  for text in pairs.flat_map(first => pairs.map(second => first + second)) {
    hidden = plain_model.hidden(phrases, text, 0)
    expect_model_previews(text, hidden, limit => screen.preview(text, 0, limit))
  }
}

// No letter is in the text twice, so each one in a preview says which place is visible.
test "moving ahead never takes a letter out of a preview" (chapters: [Chapter; 4]) {
  text = "ab cde f gh ijk lm nop"
  spoiled: List<Text> = ["ab cde", "cde f", "ijk", "nop"]
  phrases = List.filled_by(4, i => Phrase { text: spoiled[i], chapter: chapters[i] })
  (plain, by_words) = (Screen.new(phrases), WordScreen.new(phrases))
  for limit in 0..=text.size {
    expect_no_letter_lost(reached => plain.preview(text, reached, limit))
    expect_no_letter_lost(reached => by_words.preview(text, reached, limit))
  }
}

fn expect_no_letter_lost(preview: fn(Int) -> Text) {
  for reached in 0..last_chapter {
    later = preview(reached + 1)
    expect preview(reached).bytes.all(byte => not byte.is_letter() or later.bytes.has(byte))
  }
}
