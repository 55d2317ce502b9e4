// A screen that compares words, whatever their capitals and accents, and whatever is between them.

part of spoilers

// One book's phrases, to be matched by their words. Build it once, and use it for every reader and
// every text.
pub type WordScreen { trie: Trie }

// A `*` straight after a word of a phrase lets it match every word that starts with it.
pub fn WordScreen.new(phrases: [Phrase]) -> WordScreen fails DamagedPhrase {
  var filed = Trie.new()
  for index, phrase in phrases {
    if damage_to(phrase.text) is some(reason) { fail DamagedPhrase { index, reason } }
    wanted = terms_of(phrase.text)
    if wanted.is_empty() { fail DamagedPhrase { index, reason: :no_words } }
    filed.add(wanted, phrase.chapter)
  }

  WordScreen { trie: filed }
}

// Returns the stretches whose words match a phrase from any chapter after `reached`. They're in
// order, never overlap or touch, and cover whole characters.
pub fn WordScreen.hidden(self, text: Str, reached: Int) -> List<Stretch> {
  @search(text, reached).hidden
}

// Returns the text with a █ in place of each hidden character.
pub fn WordScreen.blacked_out(self, text: Str, reached: Int) -> Text {
  blackout.with_blocks(text, @hidden(text, reached))
}

// Like `hidden`, and also counts the candidates, which are the words that could open a phrase.
pub fn WordScreen.search(self, text: Str, reached: Int) -> Search {
  var matches = Matches.new(), candidates = 0, at: Size = 0
  var partials = List<Partial>(), longer = List<Partial>()
  while word_after(text, at) is some(word) {
    longer.clear()
    @trie.follow(Partial { node: trie.root, start: word.start }, word.letters, edit longer)
    if not longer.is_empty() { candidates += 1 }
    for partial in partials { @trie.follow(partial, word.letters, edit longer) }
    swap(edit partials, edit longer)

    for partial in partials {
      if @trie.is_spoiler(partial.node, reached) {
        matches.add(Stretch { start: partial.start, end: word.end })
      }
    }

    at = word.end
  }

  Search { hidden: matches.stretches, candidates }
}
