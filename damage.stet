// Tells whether a phrase was damaged on its way in, as by a file's line endings. Such a phrase
// would hide almost nothing, or every space.

// An empty phrase counts as all whitespace.
pub spec fn is_damaged(phrase: Str) -> Bool {
  chars = phrase.char_list()
  chars.all(char => char.is_space()) or is_stray(chars[0]) or is_stray(chars[chars.size - 1])
}

// A space isn't one of these, since " heir " may be meant.
fn is_stray(char: Char) -> Bool { char is '\t' | '\n' | '\r' | '\u{feff}' }
