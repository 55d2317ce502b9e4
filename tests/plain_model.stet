// What a plain screen should do, worked out slowly. It shares none of the package's code.

import spoilers { Phrase, Stretch }
import unicode

// Tries every phrase at every character, and marks each byte that a match covers.
fn matched_bytes(phrases: [Phrase], text: Str, reached: Int) -> List<Bool> {
  var is_matched = List.filled(text.size, false)
  written = caseless(text)
  for phrase in phrases.filter(each => each.chapter > reached) {
    wanted = caseless(phrase.text)
    var at = 0
    for index, (_, size) in written {
      if written[index..].first_items(wanted.size) == wanted {
        is_matched[at..at + phrase.text.size].fill(true)
      }

      at += size
    }
  }

  is_matched
}

fn caseless(text: Str) -> List<(Char, Int)> {
  text.char_list().map(char => (unicode.fold_char(char), Int(char.utf8_size())))
}

// Returns each run of characters that a match covers any part of.
pub fn hidden(phrases: [Phrase], text: Str, reached: Int) -> List<Stretch> {
  is_matched = matched_bytes(phrases, text, reached)
  var stretches = List<Stretch>(), at = 0, run_start = 0
  for character in unicode.graphemes(text) {
    end = at + character.size
    if not is_matched[at..end].has(true) {
      if run_start < at { stretches.push(Stretch { start: run_start, end: at }) }
      run_start = end
    }

    at = end
  }

  if run_start < at { stretches.push(Stretch { start: run_start, end: at }) }
  stretches
}

// Returns the text with a block for each character that a match covers any part of.
pub fn blacked_out(phrases: [Phrase], text: Str, reached: Int) -> Text {
  is_matched = matched_bytes(phrases, text, reached)
  var shown = "", at = 0
  for character in unicode.graphemes(text) {
    shown.add(if is_matched[at..at + character.size].has(true) { "█" } else { character })
    at += character.size
  }

  shown
}
