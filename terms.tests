fn spelled(phrase: Str) -> Text {
  terms_of(phrase)
    .map(term => term.letters.utf8_lossy() + if term.is_stem { "…" } else { "" })
    .join("|")
}

test "a star straight after any word makes it a stem" {
  expect spelled("Мар* утон*") == "мар…|утон…"
  expect spelled("twin*kills** 兄*") == "twin…|kills…|兄…"
}

test "a star means nothing elsewhere" {
  expect spelled("*twin * kills.* Mara") == "twin|kills|mara"
  expect spelled("*") == ""
}

test "a star is looked for once the phrase is simplified" {
  expect spelled(each("spy\u{ad}*", "spy*\u{fe0f}", "spy\u{301}*\u{301}")) == "spy…"
  expect spelled(each("spy*\u{fe0f}\u{20e3}", "spy＊", "spy\u{ad}")) == "spy"
}
