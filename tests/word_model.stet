// What a word screen should do, worked out slowly. It shares none of the package's code.

import spoilers { Phrase, Stretch }
import unicode

fn is_accent(char: Char) -> Bool {
  code = Int(char)
  0x300 <= code <= 0x36f
    or 0x64b <= code <= 0x65f
    or [0x640, 0x670].has(code)
    or (0x591 <= code <= 0x5c7 and unicode.category(char).label == "Mn")
}

const bare_letters: Map<Int, Char> =
  Map.of_pairs([(0x131, 'i'), (0x142, 'l'), (0xf8, 'o'), (0x111, 'd'), (0x127, 'h')])

fn simplify(character: Str) -> Text {
  kept = unicode.nfd(character).char_list().filter(char => {
    not is_accent(char) and not unicode.is_default_ignorable(char)
  })

  folded = unicode.fold_full(Text.from_chars(kept)).char_list()
  Text.from_chars(folded.map(char => bare_letters.get(Int(char)) else char))
}

const unspaced_scripts: List<Text> = ["Hani", "Hira", "Kana", "Thai", "Laoo", "Khmr", "Mymr"]

pub data ModelWord { start: Size, end: Size, letters: Text }

pub fn words(text: Str) -> List<ModelWord> {
  var found = List<ModelWord>(), end = 0, is_in_word = false
  for character in unicode.graphemes(text) {
    start = end
    end += character.size
    letters = simplify(character)
    first = letters.char_list().first() else continue
    is_alone = unspaced_scripts.has(unicode.script(first).label) or Int(first) is 0x30fc | 0xff70
    if unicode.category(first).label[0] is not 'L' | 'N' or Int(first) is 0x2bb | 0x2bc {
      is_in_word = false
    } else if is_in_word and not is_alone {
      found[found.size - 1].letters.add(letters)
      found[found.size - 1].end = end
    } else {
      found.push(ModelWord { start, end, letters })
      is_in_word = not is_alone
    }
  }

  found
}

// Returns each word of a phrase, and whether it matches as if a star came straight after it.
fn wanted_by(phrase: Str) -> List<(Text, Bool)> {
  written = words(phrase)
  written.map(word => {
    after = unicode.graphemes(phrase[word.end..]).map(simplify).filter(each => each != "")
    scripts = word.letters.char_list().map(char => unicode.script(char).label)
    is_korean_ending = word == written[written.size - 1] and scripts[scripts.size - 1] == "Hang"
    (word.letters, is_korean_ending or (after.size > 0 and after[0] == "*"))
  })
}

fn opens_with(written: [ModelWord], wanted: [(Text, Bool)]) -> Bool {
  for i, (letters, has_star) in wanted {
    word = written.get(i) else return false
    if word.letters != letters and not (has_star and word.letters.starts_with(letters)) {
      return false
    }
  }

  true
}

// Tries every phrase at every word, and marks each byte that a match covers.
fn matched_bytes(phrases: [Phrase], text: Str, reached: Int) -> List<Bool> {
  var is_matched = List.filled(text.size, false)
  written = words(text)
  for phrase in phrases.filter(each => each.chapter > reached) {
    wanted = wanted_by(phrase.text)
    for i, word in written {
      if opens_with(written[i..], wanted) {
        is_matched[word.start..written[i + wanted.size - 1].end].fill(true)
      }
    }
  }

  is_matched
}

pub fn hidden(phrases: [Phrase], text: Str, reached: Int) -> List<Stretch> {
  var stretches = List<Stretch>(), start = 0
  for run in matched_bytes(phrases, text, reached).chunks_by(is_matched => is_matched) {
    if run[0] { stretches.push(Stretch { start, end: start + run.size }) }
    start += run.size
  }

  stretches
}

pub fn blacked_out(phrases: [Phrase], text: Str, reached: Int) -> Text {
  is_matched = matched_bytes(phrases, text, reached)
  var shown = "", at = 0
  for character in unicode.graphemes(text) {
    shown.add(if is_matched[at] { "█" } else { character })
    at += character.size
  }

  shown
}

pub fn candidates(phrases: [Phrase], text: Str) -> Int {
  wanted = phrases.map(phrase => wanted_by(phrase.text))
  words(text).count(word => wanted.any(each => opens_with([word], each[..1])))
}
