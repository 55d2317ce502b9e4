// A screen that finds each phrase as it's written, apart from its capitals, even inside a word.
//
// A search has three stages. A filter picks out the candidates, each candidate is confirmed against
// the phrases, and the matches are widened to whole characters. The functions whose names start
// with `search` do all three. sieve.stet explains the terms that the first two use.

part of spoilers

// A large text is searched on several cores, in pieces of this many bytes.
const piece_size = 256 * 1024

// One book's phrases. Build it once, and use it for every reader and every text.
pub type Screen { sieve: Sieve, buckets: Buckets, pub readonly phrases: ProofOnly<List<Phrase>> }
  claim are_members(@phrases, @buckets.members)
  claim every member in @buckets.members { @sieve.knows(member.text, member.chapter, member.marks) }

// A plain search would find this byte, in a phrase from a chapter after `reached`.
pub spec fn is_spoiled(phrases: [Phrase], text: Str, reached: Int, at: Int) -> Bool {
  any phrase in phrases {
    phrase.chapter > reached and any start in 0..text.size {
      is_written_at(phrase.text, text, start) and start <= at < start + phrase.text.size
    }
  }
}

// The rules that NOTES.md has for one answer. Two facts about the unicode library are conditions.
pub spec fn Screen.should_hide(self, stretches: [Stretch], text: Str, reached: Int) -> Bool {
  hides_each_spoiler = every at in 0..text.size {
    if is_spoiled(@phrases, text, reached, at) { covers(stretches, at) }
  }

  hides_nothing_else = every at in 0..text.size {
    if covers(stretches, at) {
      any other in 0..text.size {
        is_spoiled(@phrases, text, reached, other)
          and character_of(text, other) == character_of(text, at)
      }
    }
  }

  can_be_drawn(stretches, text)
    and (if has_every_form() { hides_each_spoiler })
    and if has_sound_characters(text) {
      hides_nothing_else and splits_no_character(stretches, text)
    }
}

pub fn Screen.new(phrases: [Phrase]) -> Screen fails DamagedPhrase {
  claim fails == phrases.any(phrase => is_damaged(phrase.text, :plain_screen))
  claim if succeeds { result.phrases == phrases }
  claim if fails refusal { refusal.is_earliest_in(phrases, :plain_screen) }

  for index, phrase in phrases {
    if damage_for_plain_screen(phrase.text) is some(reason) { fail DamagedPhrase { index, reason } }
  }

  chapters = phrases.map(phrase => phrase.chapter)
  (sieve, marks) = Sieve.new(phrases.map(phrase => phrase.text[..]), chapters)
  members = List.filled_by(phrases.size, i => {
    Member { text: phrases[i].text, chapter: phrases[i].chapter, marks: marks[i] }
  })

  Screen { sieve, buckets: Buckets.new(members), phrases: proof_only(phrases) }
}

// Returns the stretches that hold a phrase from any chapter after `reached`. They're in order,
// never overlap or touch, and cover whole characters.
pub fn Screen.hidden(self, text: Str, reached: Int) -> List<Stretch> {
  claim @should_hide(result, text, reached)

  @search_with_filter(@sieve.filter_for(reached), text, reached).hidden
}

// Returns the text with a █ in place of each hidden character.
pub fn Screen.blacked_out(self, text: Str, reached: Int) -> Text {
  claim result.bytes == blocks.blacked_out(text, @hidden(text, reached))

  blocks.with_blocks(text, @hidden(text, reached))
}

// Returns at most `limit` characters, with one █ in place of each hidden stretch. A text that has
// more than `limit` as it was typed is cut at the same place for every reader, and ends with ….
pub fn Screen.preview(self, text: Str, reached: Int, limit: Int) -> Text {
  claim result.bytes == previews.previewed(text, @hidden(text, reached), limit)

  previews.preview(text, @hidden(text, reached), limit)
}

// Like `hidden`, and also counts the candidates.
pub fn Screen.search(self, text: Str, reached: Int) -> Search {
  claim @should_hide(result.hidden, text, reached)

  // The count mustn't depend on the reader's chapter.
  @search_with_filter(@sieve.full_filter(), text, reached)
}

// Chooses whether to search the text in one piece or in several.
inline fn Screen.search_with_filter(self, chosen: Filter, text: Str, reached: Int) -> Search {
  proved require @sieve.serves(chosen, reached)
  claim @should_hide(result.hidden, text, reached)

  if text.size > 2 * piece_size { return @search_in_pieces(chosen, text, reached, piece_size) }

  // Most comments have no candidate.
  first = chosen.first_block(text)
  proof spoilers_are_reached(self, chosen, text, reached)
  if first.is_empty() { return Search { hidden: [], candidates: 0 } }
  @search_in_one_piece(chosen, first, text, reached)
}

// Searches the whole text on this core, given the first block that has a candidate.
fn Screen.search_in_one_piece(
  self,
  chosen: Filter,
  first: Block,
  text: Str,
  reached: Int,
) -> Search {
  proved require @sieve.serves(chosen, reached), chosen.resumes_at(first, text, 0)
  claim @should_hide(result.hidden, text, reached)

  found = @confirm_candidates(chosen, first, text, proof_only(0), text.size, reached)
  proof spoilers_are_reached(self, chosen, text, reached)
  Search { hidden: @widen(found.matches, text, proof_only(reached)), candidates: found.candidates }
}

// Shares the text among the cores, in pieces of this size.
fn Screen.search_in_pieces(self, chosen: Filter, text: Str, reached: Int, size: Size) -> Search {
  require size > 0
  proved require @sieve.serves(chosen, reached)
  claim @should_hide(result.hidden, text, reached)

  pieces = parallel.filled_by(text.size.ceil_div(size), k => {
    @matches_in_piece(chosen, text, k * size, min((k + 1) * size, text.size), reached)
  })

  var matches = Matches.new()
  for k, piece in pieces {
    invariant @has_found(matches, chosen, text, 0, min(k * size, text.size), reached)

    spec start = k * size
    spec end = min((k + 1) * size, text.size)
    prove start < end
    prove @has_found(piece.matches, chosen, text, start, end, reached)
    spec before = matches
    matches.add_all(piece.matches)
    proof pieces_join(self, before, piece.matches, matches, chosen, text, start, end, reached)
  }

  prove pieces.size * size >= text.size
  candidates = pieces.sum(piece => piece.candidates)
  proof spoilers_are_reached(self, chosen, text, reached)
  Search { hidden: @widen(matches, text, proof_only(reached)), candidates }
}

// Widens all of a text's matches to whole characters. This is a function of its own so that the
// step from what was matched to `should_hide` is proved once, for both ways to search.
inline fn Screen.widen(
  self,
  matches: Matches,
  text: Str,
  reached: ProofOnly<Int>,
) -> List<Stretch> {
  proved require @has_only_spoilers(matches, text, reached)
  proved require if has_every_form() {
    every at in 0..text.size {
      if is_spoiled(@phrases, text, reached, at) { covers(matches.stretches, at) }
    }
  }

  claim @should_hide(result, text, reached)

  widening.whole_characters(matches, text)
}

// Filters the bytes from `start` up to `end`, and confirms their candidates.
fn Screen.matches_in_piece(
  self,
  chosen: Filter,
  text: Str,
  start: Size,
  end: Size,
  reached: Int,
) -> Found {
  proved require chosen.stride == @sieve.stride
  claim @has_found(result.matches, chosen, text, start, end, reached)

  first = chosen.first_block_from(screened_for(text, end), start)
  @confirm_candidates(chosen, first, text, proof_only(start), end, reached)
}

// Returns the bytes that a filter has to see, to find the cues that start before `end`.
fn screened_for(text: Str, end: Size) -> [u8] { text.bytes.first_items(end + filter.cue_reach) }

// Matches that haven't been widened yet, and how many candidates were looked at.
type Found { matches: Matches, candidates: Int }

// Confirms the candidates from this block up to byte `end`. A match may reach past either.
fn Screen.confirm_candidates(
  self,
  chosen: Filter,
  first: Block,
  text: Str,
  from: ProofOnly<Size>,
  end: Size,
  reached: Int,
) -> Found {
  spec screened_size = min(end + filter.cue_reach, text.size)
  proved require chosen.resumes_at(first, text.bytes[..screened_size], from)
  claim @has_found(result.matches, chosen, text, from, end, reached)

  proof filter.reach_is_enough(chosen, text, end)
  screened = screened_for(text, end)
  var matches = Matches.new(), candidates = 0, block = first
  spec var done: Size = from
  while not block.is_empty() {
    invariant chosen.resumes_at(block, screened, done)
    invariant from <= done, @has_found(matches, chosen, text, from, min(done, end), reached)

    at = chosen.next_candidate(screened, edit block, proof_only(done))
    if at >= end { break }
    candidates += 1
    @confirm_at(edit matches, text, at, reached)
    spec done = at + 1
  }

  Found { matches, candidates }
}

// Adds the matches whose cues are at this candidate.
inline fn Screen.confirm_at(self, edit matches: Matches, text: Str, at: Size, reached: Int) {
  proved require every stretch in matches.stretches { stretch.start <= at }
  claim @has_grown(old matches, matches, text, at, reached)
  claim every byte in 0..text.size {
    if @leads_to(text, at, reached, byte) { covers(matches.stretches, byte) }
  }

  window = windows.window_at(text, at, @sieve.stride)
  (print_cues, other_cues) = @sieve.cues_near(window)
  prove every marked: MarkedCue {
    marked.cue.fits(window) == marked.cue.fits(windows.window_of(text, at, @sieve.stride))
  }

  @confirm_among(print_cues, window, edit matches, text, at, reached)
  @confirm_among(other_cues, window, edit matches, text, at, reached)
}

// Adds the matches of those cues in `near` that fit the window at this candidate.
inline fn Screen.confirm_among(
  self,
  near: [MarkedCue],
  window: u64,
  edit matches: Matches,
  text: Str,
  at: Size,
  reached: Int,
) {
  proved require every stretch in matches.stretches { stretch.start <= at }
  claim @has_grown(old matches, matches, text, at, reached)
  claim every marked in near {
    if marked.cue.fits(window) { @has_confirmed(matches, marked, text, at, reached) }
  }

  for i, marked in near {
    // Only spoilers have been added, and each cue so far has led to all of its own.
    invariant @has_grown(old matches, matches, text, at, reached)
    invariant every earlier in near[..i] {
      if earlier.cue.fits(window) { @has_confirmed(matches, earlier, text, at, reached) }
    }

    cue = marked.cue
    if cue.fits(window) and cue.distance <= at {
      start = at - cue.distance
      size = @buckets.longest_spoiler(text, start, marked.mark, reached)

      // A phrase's own cue lies inside it, so the match ends after the earlier ones start.
      if size > cue.distance {
        // The match is all spoiler.
        prove every byte in start..start + size { is_spoiled(@phrases, text, reached, byte) }
        spec before = matches
        matches.add(Stretch { start, end: start + size })

        // The stretch that it joins lies across this candidate, which keeps the next one in order.
        prove every stretch in matches.stretches {
          before.stretches.has(stretch) or stretch.has(at)
        }

        // All that's newly covered is in the match.
        prove @has_grown(before, matches, text, at, reached)
      }
    }
  }
}

// Moving ahead in the book never hides anything that was visible.
pub proof fn moving_ahead_hides_nothing_new(screen: Screen, text: Str, before: Int, after: Int) {
  require before <= after, has_every_form(), has_sound_characters(text)
  claim if screen.hidden(text, before) returns earlier
      and screen.hidden(text, after) returns later {
    every at in 0..text.size {
      if covers(later, at) { covers(earlier, at) }
    }
  }

  if screen.hidden(text, before) returns earlier and screen.hidden(text, after) returns later {
    later_hides_less(screen, text, before, earlier, after, later)
  }
}
