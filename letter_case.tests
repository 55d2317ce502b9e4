test is_at {
  "the heir", "THE Heir", 0  => true
  "heir", "the heir", 4      => true
  "heirs", "the heir", 4     => false
  "heir", "the heir", 3      => false
  "a[", "A\{", 0             => false
  "élodie", "ÉLODIE", 0      => true
  "élodie", "ÈLODIE", 0      => false
  "убийца", "УБИЙЦА", 0      => true
  "οδός", "ΟΔΌΣ", 0          => true
  "é", "éé", 1               => false
  "\u{212a}ß", "kẞ!", 0      => false
  "\u{17f}k", "s\u{212a}", 0 => false
}

fn opening_texts(phrase: Str, size: Size) -> List<Text> {
  openings(phrase, size).map(bytes => bytes.utf8_lossy())
}

test "an opening is listed in each case of its letters beyond ASCII" {
  expect opening_texts("Mara dies", 6) == ["Mara d"]
  expect opening_texts("яд", 8) == ["яд", "яД", "Яд", "ЯД"]
  expect opening_texts("σ", 8) == ["σ", "Σ", "ς"]
  expect opening_texts("éaé", 3) == ["éa", "Éa"]
}

test "an opening can end inside a character" {
  expect openings("aя", 2) == [['a', 0xd1], ['a', 0xd0]]
}

test "the fixed bits are those that every case of a letter shares" {
  expect fixed_bits("aZ 1") == [0xdf, 0xdf, 0xff, 0xff]
  expect fixed_bits("é死") == [0xff, 0xdf, 0xff, 0xff, 0xff]
  expect fixed_bits("я") == [0xfe, 0xdf]  // я is d1 8f, and Я is d0 af.
}

// If a form were missing, the screen would pass over a phrase that `is_at` accepts. The proofs take
// this as given, in `has_every_form`.
test "every character beyond ASCII has all the forms that are alike" {
  var by_folding = Map<Char, List<Char>>()
  for code in 0x80..0x11_0000 {
    char = Char.of(u32(code)) else continue
    folded = unicode.fold_char(char)
    if folded != char { by_folding.get_or_insert(folded, [folded]).push(char) }
  }

  expect by_folding.size > 1000
  expect alike_pairs.map(pair => pair.0).is_sorted()
  for _, chars in by_folding {
    for char in chars.filter(each => each.utf8_size() > 1) {
      expect forms_of(char).sorted() == chars.filter(other => are_alike(char, other)).sorted()
    }
  }
}
