// A screen that compares words, whatever their capitals and accents, and whatever is between them.

part of spoilers

// One book's phrases, to be matched by their words. Build it once, and use it for every reader and
// every text.
pub type WordScreen { trie: Trie, pub readonly phrases: ProofOnly<List<Phrase>> }
  claim are_filed(@phrases, @trie.filed)

// The words from `first` to `last` match a phrase from a chapter after `reached`.
spec fn is_match(phrases: [Phrase], written: [Word], reached: Int, first: Int, last: Int) -> Bool {
  0 <= first <= last < written.size and any phrase in phrases {
    phrase.chapter > reached and all_fit(wanted_by(phrase.text), written, first, last + 1)
  }
}

// This byte is between the start of a match's first word and the end of its last.
spec fn is_in_match(phrases: [Phrase], written: [Word], reached: Int, at: Int) -> Bool {
  any last in 0..written.size {
    any first in 0..written.size {
      is_match(phrases, written, reached, first, last)
        and written[first].start <= at < written[last].end
    }
  }
}

// The rules that NOTES.md has for one answer. A fact about the unicode library is a condition.
pub spec fn WordScreen.should_hide(self, stretches: [Stretch], text: Str, reached: Int) -> Bool {
  can_be_drawn(stretches, text)
    and (if has_sound_characters(text) { splits_no_character(stretches, text) })
    and every at in 0..text.size {
      covers(stretches, at) == is_in_match(@phrases, words_of(text), reached, at)
    }
}

// A word screen refuses this phrase. This is for an app's claims, which can't name `is_damaged`.
pub spec fn is_damaged_or_wordless(phrase: Str) -> Bool { is_damaged(phrase, :word_screen) }

// A `*` straight after a word of a phrase lets it match every word that starts with it. A last word
// that ends in Hangul does so without one.
pub fn WordScreen.new(phrases: [Phrase]) -> WordScreen fails DamagedPhrase {
  claim fails == phrases.any(phrase => is_damaged(phrase.text, :word_screen))
  claim if succeeds { result.phrases == phrases }
  claim if fails refusal { refusal.is_earliest_in(phrases, :word_screen) }

  var book = Trie.new()
  for index, phrase in phrases {
    wanted = terms_of(phrase.text)
    if damage_for_word_screen(phrase.text, wanted) is some(reason) {
      fail DamagedPhrase { index, reason }
    }

    book.add(wanted, phrase.chapter)
  }

  WordScreen { trie: book, phrases: proof_only(phrases) }
}

// Returns the stretches whose words match a phrase from any chapter after `reached`. They're in
// order, never overlap or touch, and cover whole characters.
pub fn WordScreen.hidden(self, text: Str, reached: Int) -> List<Stretch> {
  claim @should_hide(result, text, reached)

  @search(text, reached).hidden
}

// Returns the text with a █ in place of each hidden character.
pub fn WordScreen.blacked_out(self, text: Str, reached: Int) -> Text {
  claim result.bytes == blocks.blacked_out(text, @hidden(text, reached))

  blocks.with_blocks(text, @hidden(text, reached))
}

// Returns at most `limit` characters, with one █ in place of each hidden stretch. A text that has
// more than `limit` as it was typed is cut at the same place for every reader, and ends with ….
pub fn WordScreen.preview(self, text: Str, reached: Int, limit: Int) -> Text {
  claim result.bytes == previews.previewed(text, @hidden(text, reached), limit)

  previews.preview(text, @hidden(text, reached), limit)
}

// Like `hidden`, and also counts the candidates, which are the words that could open a phrase.
pub fn WordScreen.search(self, text: Str, reached: Int) -> Search {
  claim @should_hide(result.hidden, text, reached)

  var matches = Matches.new(), candidates = 0, at: Size = 0
  var partials = List<Partial>(), longer = List<Partial>()
  spec written = words_of(text)
  spec var done = 0
  while word_after(text, at) is some(word) {
    // The first `done` words have been read, and all of their partial and whole matches are known.
    invariant written[done..] == words_from(text, at)
    invariant @trie.are_partials(partials, written, done)
    invariant @has_matched(matches, written, reached, done)

    if @trie.advance(partials, word, edit longer) { candidates += 1 }
    proof trie.partials_go_on(@trie, partials, written, done, longer)
    swap(edit partials, edit longer)

    spec before = matches
    proof matches_are_behind(self, matches, written, reached, done)
    @add_matches(edit matches, partials, word.end, reached)
    proof matches_go_on(self, before, matches, partials, written, reached, done)
    at = word.end
    spec done += 1
  }

  proof all_is_matched(self, matches, text, reached)
  Search { hidden: matches.stretches, candidates }
}

// Adds the partial matches that have just become whole spoilers, at byte `end`.
inline fn WordScreen.add_matches(
  self,
  edit matches: Matches,
  partials: [Partial],
  end: Size,
  reached: Int,
) {
  proved require every stretch in matches.stretches { stretch.end <= end }
  claim @has_added(old matches, matches, partials, end, reached)

  for i, partial in partials {
    // No earlier match ends later, so each new one can go at the end of the list.
    invariant every stretch in matches.stretches { stretch.end <= end }
    invariant @has_added(old matches, matches, partials[..i], end, reached)

    if @trie.is_spoiler(partial.node, reached) {
      matches.add(Stretch { start: partial.start, end })
    }
  }
}

// Moving ahead in the book never hides anything that was visible.
pub proof fn moving_ahead_hides_no_new_words(
  screen: WordScreen,
  text: Str,
  before: Int,
  after: Int,
) {
  require before <= after
  claim if screen.hidden(text, before) returns earlier
      and screen.hidden(text, after) returns later {
    every at in 0..text.size {
      if covers(later, at) { covers(earlier, at) }
    }
  }
}

// Two texts with the same simplified words have the same words hidden. Since this compares every
// byte of a word with every byte of its twin, no word is hidden in part.
pub proof fn typing_makes_no_difference(screen: WordScreen, one: Str, other: Str, reached: Int) {
  spec (these, those) = (words_of(one), words_of(other))

  require these.size == those.size,
    every i in 0..these.size { these[i].letters == those[i].letters }

  claim if screen.hidden(one, reached) returns in_one
      and screen.hidden(other, reached) returns in_other {
    every i in 0..these.size {
      every here in these[i].start..these[i].end {
        every there in those[i].start..those[i].end {
          covers(in_one, here) == covers(in_other, there)
        }
      }
    }
  }

  same_words_match(screen.phrases, these, those, reached)
  same_words_match(screen.phrases, those, these, reached)
}
