import ./tests/refusal_model { plain_screen_complaint }

test "no other code point counts as whitespace, as stray at either end, or as misread" {
  for code in 0..=0x10ffff {
    char = Char.of(u32(code)) else continue
    for phrase in ["{char}", "{char}a", "a{char}"] {
      expect (damage_for_plain_screen(phrase) is none) == (plain_screen_complaint(phrase) is none)
    }
  }
}
