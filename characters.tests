import unicode

// If one could join a neighbor, the short cuts would split a character.
test "a basic code point is a whole character beside any other" {
  var basic = List<Char>()
  for code in 0..0x1_1000 {  // The code points from here on all begin with 0xf0 or more.
    char = Char.of(u32(code)) else continue
    if begins_basic("{char}"[0]) { basic.push(char) }
  }

  expect basic.has('a') and basic.has('é') and basic.has('я') and basic.has('ω')
  for char in basic {
    expect unicode.grapheme_count("{char}{char}a{char}\n{char}я{char}©{char}") == 10
  }
}

const pieces: List<Text> = [
  "a",
  "\r",
  "\n",
  "é",
  "я",
  "\u{301}",
  "\u{483}",
  "\u{600}",
  "\u{200d}",
  "©",
  "🇫",
  "’",
  "\u{1100}",
  "\u{1161}",
  "👩",
  "क",
  "\u{94d}",
]

test "the short cuts agree with the unicode library" (picks: List<u8>) {
  text = picks.first_items(40).map(pick => pieces[pick % pieces.size]).join("")
  expect character_count(text) == unicode.grapheme_count(text)
  for at in 0..=text.size {
    expect character_start(text, at) == unicode.grapheme_start(text, at)
  }

  var start = 0
  for character in unicode.graphemes(text) {
    expect end_of_character_at(text, start) == start + character.size
    if basic_code_at(text, start) is some((code, end)) {
      expect character.char_list().map(char => Int(char)) == [code]
        and end == start + character.size
    }

    start += character.size
  }
}

// The claims about whole characters all rest on this.
fn check_characters(text: Str) {
  tested claim has_sound_characters(text)
}

test "every text has sound characters" (picks: List<u8>) {
  check_characters(picks.first_items(16).map(pick => pieces[pick % pieces.size]).join(""))
}

type ShortText = Text where it.size <= 48

test "so does a text of any code points" (text: ShortText) { check_characters(text) }

test "and so does each run of three of the pieces" {
  for first in pieces {
    for second in pieces {
      for third in pieces { check_characters("{first}{second}{third}") }
    }
  }
}
