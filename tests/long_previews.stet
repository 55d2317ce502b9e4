// Runs the built package's previews on large texts. test/long_previews.sh builds it.

import spoilers { Phrase, Screen, WordScreen }

const size = 32_000_000

fn main() {
  for character in [" ", "\r\n", "🇫🇷"] { check_previews(character) }
}

// Previews millions of stretches, and then one long run of a character, on both screens.
fn check_previews(character: Str) {
  count = size / "spy{character}".size
  text = "spy{character}".repeat(count)
  check_preview(text, 7, "█{character}█…")
  check_preview(text, 4 * count - 1, "█{character}".repeat(count - 1) + "█…")
  check_preview(text, 4 * count, "█{character}".repeat(count))

  run = size / character.size
  check_preview(character.repeat(run), run - 1, character.repeat(run - 2) + "…")
}

fn check_preview(text: Str, limit: Int, expected: Str) {
  phrases = [Phrase { text: "spy", chapter: 1 }]
  if Screen.new(phrases).preview(text, 0, limit) != expected { panic("a plain preview is wrong") }
  if WordScreen.new(phrases).preview(text, 0, limit) != expected {
    panic("a word screen's preview is wrong")
  }
}
