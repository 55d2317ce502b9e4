// Finds plot phrases from chapters that a reader hasn't reached, and returns the stretches of text
// to black out.
//
//     screen = spoilers.Screen.new([spoilers.Phrase { text: "the twin", chapter: 9 }])
//     for stretch in screen.hidden(review, reached: 4) { draw_bar(stretch.start, stretch.end) }
//
// A phrase matches anywhere, even inside a word, and capitals are ignored.

pub module

import parallel
import ./blackout { Matches }
import ./buckets { Buckets, Member }
import ./cues
import ./filter { Block, Filter }
import ./sieve { MarkedCue, Sieve }

// A large text is searched on several cores, in pieces of this many bytes.
const piece_size = 256 * 1024

// The bytes of a text from `start` up to, but not including, `end`.
pub type Stretch = blackout.Stretch

// Some words that give away the plot, and the chapter that reveals them.
pub data Phrase { text: Text, chapter: Int }

// The phrase at this index has no text. That's refused, since it's a sign that the real one was
// lost.
pub data EmptyPhrase { index: Int }

EmptyPhrase is Shown {
  fn text(self) -> Text { "the phrase at index {@index} is empty" }
}

// What a search found, and how many of the text's positions needed a closer look.
pub data Search { hidden: List<Stretch>, candidates: Int }

// One book's phrases. Build it once, and use it for every reader and every text.
pub type Screen { sieve: Sieve, buckets: Buckets }

pub fn Screen.new(phrases: [Phrase]) -> Screen fails EmptyPhrase {
  claim fails == phrases.any(phrase => phrase.text.is_empty())

  for index, phrase in phrases {
    if phrase.text.is_empty() { fail EmptyPhrase { index } }
  }

  chapters = phrases.map(phrase => phrase.chapter)
  (sieve, marks) = Sieve.new(phrases.map(phrase => phrase.text[..]), chapters)
  members = List.filled_by(phrases.size, i => {
    Member { text: phrases[i].text, chapter: phrases[i].chapter, marks: marks[i] }
  })

  Screen { sieve, buckets: Buckets.new(members) }
}

// Returns the stretches that hold a phrase from any chapter after `reached`. They're in order,
// never overlap or touch, and cover whole characters.
pub fn Screen.hidden(self, text: Str, reached: Int) -> List<Stretch> {
  claim blackout.can_be_drawn(result, text)

  @search_with(@sieve.filter_for(reached), text, reached).hidden
}

// Returns the text with a █ in place of each hidden character.
pub fn Screen.blacked_out(self, text: Str, reached: Int) -> Text {
  stretches = @hidden(text, reached)
  if stretches.is_empty() { copy text } else { blackout.with_blocks(text, stretches) }
}

// Like `hidden`, and also counts the candidates.
pub fn Screen.search(self, text: Str, reached: Int) -> Search {
  claim blackout.can_be_drawn(result.hidden, text)

  // The count mustn't depend on the reader's chapter.
  @search_with(@sieve.full_filter(), text, reached)
}

inline fn Screen.search_with(self, chosen: Filter, text: Str, reached: Int) -> Search {
  claim blackout.can_be_drawn(result.hidden, text)

  if text.size > 2 * piece_size { return @search_in_pieces(chosen, text, reached, piece_size) }

  // Most comments have no candidate.
  first = chosen.first_block(text)
  if first.is_empty() { return Search { hidden: [], candidates: 0 } }
  @search_from(chosen, first, text, reached)
}

fn Screen.search_from(self, chosen: Filter, first: Block, text: Str, reached: Int) -> Search {
  proved require chosen.resumes_at(first, text, 0)
  claim blackout.can_be_drawn(result.hidden, text)

  found = @find(chosen, first, text, 0, text.size, reached)
  Search { hidden: blackout.whole_characters(found.matches, text), candidates: found.candidates }
}

// Shares the text among the cores, in pieces of this size.
fn Screen.search_in_pieces(self, chosen: Filter, text: Str, reached: Int, size: Size) -> Search {
  require size > 0
  claim blackout.can_be_drawn(result.hidden, text)

  pieces = parallel.filled_by(text.size.ceil_div(size), k => {
    end = min((k + 1) * size, text.size)
    first = chosen.first_block_from(screened_for(text, end), k * size)
    @find(chosen, first, text, k * size, end, reached)
  })

  var matches = Matches.new()
  for piece in pieces {
    for stretch in piece.matches.stretches { matches.add(stretch) }
  }

  candidates = pieces.sum(piece => piece.candidates)
  Search { hidden: blackout.whole_characters(matches, text), candidates }
}

// Returns the bytes that a filter has to see, to find the cues that start before `end`.
fn screened_for(text: Str, end: Size) -> [u8] { text.bytes.first_items(end + filter.cue_reach) }

type Found { matches: Matches, candidates: Int }

// Confirms the candidates from this block up to byte `end`. A match may reach past either.
fn Screen.find(
  self,
  chosen: Filter,
  first: Block,
  text: Str,
  _from: Size,
  end: Size,
  reached: Int,
) -> Found {
  spec screened_size = min(end + filter.cue_reach, text.size)
  proved require chosen.resumes_at(first, text.bytes[..screened_size], _from)

  screened = screened_for(text, end)
  var matches = Matches.new(), candidates = 0, block = first
  spec var done: Size = _from
  while not block.is_empty() {
    invariant chosen.resumes_at(block, screened, done)

    at = chosen.next_candidate(screened, edit block, proof_only(done))
    if at >= end { break }
    spec done = at + 1
    candidates += 1
    @confirm(edit matches, text, at, reached)
  }

  Found { matches, candidates }
}

// Adds the matches whose cues are at this candidate.
inline fn Screen.confirm(self, edit matches: Matches, text: Str, at: Size, reached: Int) {
  window = cues.window_at(text, at, @sieve.stride)
  (print_cues, other_cues) = @sieve.cues_near(window)
  @confirm_among(print_cues, window, edit matches, text, at, reached)
  @confirm_among(other_cues, window, edit matches, text, at, reached)
}

inline fn Screen.confirm_among(
  self,
  near: [MarkedCue],
  window: u64,
  edit matches: Matches,
  text: Str,
  at: Size,
  reached: Int,
) {
  for marked in near {
    cue = marked.cue
    if cue.fits(window) and cue.distance <= at {
      start = at - cue.distance
      size = @buckets.longest_spoiler(text, start, marked.mark, reached)
      if size > 0 { matches.add(Stretch { start, end: start + size }) }
    }
  }
}
