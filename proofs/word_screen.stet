part of spoilers

spec fn are_filed(phrases: [Phrase], filed: [trie.Filed]) -> Bool {
  filed.size == phrases.size and every i in 0..phrases.size {
    filed[i].terms == wanted_by(phrases[i].text) and filed[i].chapter == phrases[i].chapter
  }
}

// This byte is in a match that ends with word `last`.
spec fn is_in_match_to(
  phrases: [Phrase],
  written: [Word],
  reached: Int,
  last: Int,
  at: Int,
) -> Bool {
  any first in 0..written.size {
    is_match(phrases, written, reached, first, last)
      and written[first].start <= at < written[last].end
  }
}

// The matches are those that end within the first `done` words.
spec fn WordScreen.has_matched(
  self,
  matches: Matches,
  written: [Word],
  reached: Int,
  done: Int,
) -> Bool {
  every at: Int {
    covers(matches.stretches, at)
      == any last in 0..done { is_in_match_to(@phrases, written, reached, last, at) }
  }
}

spec fn WordScreen.spoils_from(self, partials: [Partial], reached: Int, at: Int) -> Bool {
  any partial in partials {
    @trie.ends_spoiler(partial.node, reached) and partial.start <= at
  }
}

spec fn WordScreen.has_added(
  self,
  before: Matches,
  after: Matches,
  partials: [Partial],
  end: Int,
  reached: Int,
) -> Bool {
  every at: Int {
    covers(after.stretches, at)
      == (covers(before.stretches, at) or (at < end and @spoils_from(partials, reached, at)))
  }
}

proof fn matches_go_on(
  screen: WordScreen,
  before: Matches,
  after: Matches,
  partials: [Partial],
  written: [Word],
  reached: Int,
  last: Int,
) {
  require 0 <= last < written.size, screen.trie.are_partials(partials, written, last + 1)
  require reached >= Int.min_value()
  require screen.has_matched(before, written, reached, last)
  require screen.has_added(before, after, partials, written[last].end, reached)
  claim screen.has_matched(after, written, reached, last + 1)

  prove every at: Int {
    is_in_match_to(screen.phrases, written, reached, last, at)
      == (at < written[last].end and screen.spoils_from(partials, reached, at))
  } by {
    partials_are_matches(screen, partials, written, reached, last, at)
  }
}

proof fn partials_are_matches(
  screen: WordScreen,
  partials: [Partial],
  written: [Word],
  reached: Int,
  last: Int,
  at: Int,
) {
  require 0 <= last < written.size, screen.trie.are_partials(partials, written, last + 1)
  require reached >= Int.min_value()
  claim is_in_match_to(screen.phrases, written, reached, last, at)
    == (at < written[last].end and screen.spoils_from(partials, reached, at))

  // Each match is among the partial ones.
  prove every first in 0..written.size {
    if screen.trie.has_match(written, first, last + 1, reached) and written[first].start <= at {
      screen.spoils_from(partials, reached, at)
    }
  } by {
    trie.match_has_partial(screen.trie, partials, written, first, last + 1, reached)
  }

  // Each partial one that ends a spoiler is a match.
  prove every partial in partials {
    if screen.trie.ends_spoiler(partial.node, reached) and partial.start <= at < written[last].end {
      is_in_match_to(screen.phrases, written, reached, last, at)
    }
  } by {
    trie.partial_has_match(screen.trie, written, partial, last + 1, reached)
  }
}

// No match so far reaches past the next word.
proof fn matches_are_behind(
  screen: WordScreen,
  matches: Matches,
  written: [Word],
  reached: Int,
  done: Int,
) {
  require 0 <= done < written.size, words.are_in_order(written)
  require screen.has_matched(matches, written, reached, done)
  claim every stretch in matches.stretches { stretch.end <= written[done].end } by {
    prove covers(matches.stretches, stretch.end - 1)
  }
}

// The bytes just outside a stretch are in no match, so it starts and ends where some match does.
proof fn stretch_is_whole_words(
  screen: WordScreen,
  matches: Matches,
  written: [Word],
  reached: Int,
  stretch: Stretch,
) {
  require screen.has_matched(matches, written, reached, written.size),
    matches.stretches.has(stretch)
  claim any word in written { word.start == stretch.start }
  claim any word in written { word.end == stretch.end }

  prove covers(matches.stretches, stretch.start)
    and not covers(matches.stretches, stretch.start - 1)
  prove covers(matches.stretches, stretch.end - 1) and not covers(matches.stretches, stretch.end)
}

proof fn all_is_matched(screen: WordScreen, matches: Matches, text: Str, reached: Int) {
  require screen.has_matched(matches, words_of(text), reached, words_of(text).size)
  require text.size <= Size.max_items()
  claim screen.should_hide(matches.stretches, text, reached)

  prove every stretch in matches.stretches {
    (any word in words_of(text) { word.start == stretch.start })
      and any word in words_of(text) { word.end == stretch.end }
  } by {
    stretch_is_whole_words(screen, matches, words_of(text), reached, stretch)
  }
}

proof fn same_words_match(phrases: [Phrase], these: [Word], those: [Word], reached: Int) {
  require words.are_in_order(these), words.are_in_order(those)
  require these.size == those.size,
    every i in 0..these.size { these[i].letters == those[i].letters }
  claim every i in 0..these.size {
    every here in these[i].start..these[i].end {
      every there in those[i].start..those[i].end {
        if is_in_match(phrases, these, reached, here) {
          is_in_match(phrases, those, reached, there)
        }
      }
    }
  }
}
