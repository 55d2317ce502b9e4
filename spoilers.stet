// Finds plot phrases from chapters that a reader hasn't reached, and returns the stretches of text
// to black out.
//
//     screen = spoilers.Screen.new([spoilers.Phrase { text: "the twin", chapter: 9 }])
//     for stretch in screen.hidden(review, reached: 4) { draw_bar(stretch.start, stretch.end) }
//
// A phrase matches anywhere, even inside a word, and capitals are ignored.

pub module

import hint
import unicode
import ./blackout { Blackout, Matches }
import ./buckets { Buckets, Member }
import ./filter { Block, Filter }
import ./sieve { Sieve }

// The bytes of a text from `start` up to, but not including, `end`.
pub type Stretch = blackout.Stretch

// Some words that give away the plot, and the chapter that reveals them.
pub data Phrase { text: Text, chapter: Int }

// The phrase at this index has no text. That's refused, since it's a sign that the real one was
// lost.
pub data EmptyPhrase { index: Int }

EmptyPhrase is Shown {
  fn text(self) -> Text { "the phrase at index {@index} is empty" }
}

// What a search found, and how many of the text's positions needed a closer look.
pub data Search { hidden: List<Stretch>, candidates: Int }

// One book's phrases. Build it once, and use it for every reader and every text.
pub type Screen { sieve: Sieve, buckets: Buckets }

pub fn Screen.new(phrases: [Phrase]) -> Screen fails EmptyPhrase {
  claim fails == phrases.any(phrase => phrase.text.is_empty())

  for index, phrase in phrases {
    if phrase.text.is_empty() { fail EmptyPhrase { index } }
  }

  chapters = phrases.map(phrase => phrase.chapter)
  (sieve, announced) = Sieve.new(phrases.map(phrase => phrase.text[..]), chapters)
  members = announced.map(((index, mark)) => {
    Member { text: phrases[index].text, chapter: phrases[index].chapter, mark }
  })

  Screen { sieve, buckets: Buckets.new(members) }
}

// Returns the stretches that hold a phrase from any chapter after `reached`. They're in order,
// never overlap or touch, and cover whole characters.
pub fn Screen.hidden(self, text: Str, reached: Int) -> List<Stretch> {
  claim blackout.can_be_drawn(result, text)

  narrowest = @sieve.filter_for(reached)
  first = narrowest.first_block(text)
  if first.is_empty() { [] } else { @search_from(narrowest, first, text, reached).hidden }
}

// Returns the text with a █ in place of each hidden character.
pub fn Screen.blacked_out(self, text: Str, reached: Int) -> Text {
  stretches = @hidden(text, reached)
  if stretches.is_empty() { return copy text }

  var shown = "", at: Size = 0
  for stretch in stretches {
    shown.add(text[at..stretch.start])
    shown.add("█".repeat(unicode.grapheme_count(text[stretch.start..stretch.end])))
    at = stretch.end
  }

  shown.add(text[at..])
  shown
}

// Like `hidden`, and also counts the candidates.
pub fn Screen.search(self, text: Str, reached: Int) -> Search {
  claim blackout.can_be_drawn(result.hidden, text)

  // The count mustn't depend on the reader's chapter.
  full = @sieve.full_filter()
  @search_from(full, full.first_block(text), text, reached)
}

fn Screen.search_from(self, chosen: Filter, first: Block, text: Str, reached: Int) -> Search {
  claim blackout.can_be_drawn(result.hidden, text)

  hint.no_inline()
  var matches = Matches.new(), candidates = 0
  chosen.each_candidate(text, first, at => {
    candidates += 1
    @sieve.each_cue(text, at, (start, mark) => {
      size = @buckets.longest_spoiler(text, start, mark, reached)
      if size > 0 { matches.add(Stretch { start, end: start + size }) }
    })
  })

  var found = Blackout.new(text)
  for stretch in matches.stretches { found.hide(stretch) }
  Search { hidden: found.stretches, candidates }
}
