// Guesses which letters of a phrase are rarest, so that they can be its cue.
//
// A phrase's opening makes a poor cue, since it's often a name or "the", and comments are full of
// those. A bad guess only adds candidates, and never changes what's hidden.

import ./spelling { Spelling }
import ./windows { cue_size, letter_count }

// Counts what a book's phrases are made of. They're the only sample of its language that we have,
// and the names and words that recur in them are the ones that recur in comments.
pub type Tally { letters: [Int; letter_count], runs: List<Int> } where runs.size >= 2

const run_size = 4

// A cue by itself passes far more positions than a pair does, though a rare one still beats a
// common pair. This weight is a tuned one. On the books of bench/reading_day.stet, 1 gives up to
// four times the candidates, and always taking a pair gives up to a sixth more.
const lone_cue_penalty = 20.0

pub fn Tally.new(spellings: [Spelling]) -> Tally {
  total = spellings.sum(spelling => spelling.letters.size)
  var tally = Tally { letters: [1; letter_count], runs: List.filled(2 * total + 2, 0) }
  for spelling in spellings {
    for letter in spelling.letters { tally.letters[letter] += 1 }
    for at in 0..=spelling.letters.size - run_size {
      tally.runs[tally.run_number(spelling, at)] += 1
    }
  }

  tally
}

// Runs of four letters are counted by their hashes, since the counts only guide a guess.
fn Tally.run_number(self, spelling: Spelling, at: Size) -> Int {
  Int((u64(spelling.letters.load_le32(at)) *% 0x9e37_79b9_7f4a_7c15).mul_high(u64(@runs.size)))
}

// Returns the share of a text that each letter is expected to make up.
pub fn Tally.letter_shares(self) -> List<F64> {
  total = F64(@letters.sum())
  @letters.map(count => F64(count) / total)
}

// Some letters in a row from a phrase, and a guess at how often a text will have them.
pub data Choice { at: Size, size: Size, commonness: F64 }

// Returns each choice of this many letters that the phrase offers.
pub fn Tally.choices(self, spelling: Spelling, size: Size) -> List<Choice> {
  require size >= run_size
  claim every choice in result { choice.size == size and choice.at + size <= spelling.size() }

  counts = List.filled_by(max(spelling.size() - run_size + 1, 0), at => {
    @runs[@run_number(spelling, at)]
  })

  List.filled_by(max(spelling.size() - size + 1, 0), at => {
    by_runs = commonness_of(counts[at..=at + size - run_size])
    by_size = if size > cue_size { 1.0 } else { lone_cue_penalty }
    Choice { at, size, commonness: by_runs * by_size * commonness_by_words(spelling, at, size) }
  })
}

// A cue is no more common than its rarest run. In a pair, both cues have to be rare, since a common
// one also makes a pair with those of other phrases.
fn commonness_of(counts: [Int]) -> F64 {
  runs_per_cue = cue_size - run_size + 1
  first = counts.first_items(runs_per_cue).min() else 0
  last = counts.last_items(runs_per_cue).min() else 0
  F64(max(first, last)) * F64(counts.sum())
}

// Letters from two words are far rarer together than those of one, which turn up whenever it does.
fn commonness_by_words(spelling: Spelling, at: Size, size: Size) -> F64 {
  if spelling.has_space(at + 2, at + size - 2) { return 1.0 }
  if spelling.has_space(at + 1, at + size - 1) { 3.0 } else { 6.0 }
}
