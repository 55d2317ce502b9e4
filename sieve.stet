// Chooses cues for a book's phrases, builds the filters that look for them, and says which phrases
// a candidate might belong to.

import ./banks { bank_letters, banks_for }
import ./crowd { Crowd }
import ./cues { Choice, Cue, Spelling, Stride, Tally, cue_size, window_bits }
import ./filter { Filter, Overflow }
import ./index { Index }
import ./prints { Phase, Prints, Sign, pair_gap }

// Readers who are further on get filters with fewer phrases, which pass fewer candidates.
const filter_count = 8

// If the prints leave more spellings than this, their banks would cost more than a crowd.
const most_for_banks = 128

// Each different cue has a number of its own.
pub type Mark = u32

type MarkedCue { cue: Cue, mark: Mark }

// Cues are filed under the bits that all of them know.
type CueIndex { shared_bits: u64, cues: Index<MarkedCue> }

// Filter k + 1 leaves out the phrases up to `chapters[k]`.
pub type Sieve {
  stride: Stride,
  chapters: List<Int>,
  filters: List<Filter>,
  print_cues: CueIndex,
  other_cues: CueIndex,
} where filters.size == chapters.size + 1

// One of the ways that a phrase will be looked for. Every place that it could start at has one.
type Lookout { phrase: Size, way: Way }
type Way = in_prints(Sign) | in_banks(Cue) | in_crowd(Cue)

// Returns a sieve for these phrases and their chapters, and for each phrase the marks that may
// announce it.
pub fn Sieve.new(phrases: [Str], chapters: [Int]) -> (Sieve, List<List<Mark>>) {
  require chapters.size == phrases.size

  stride = cues.stride_for(phrases)
  spellings = List.filled_by(phrases.size * stride, i => {
    Spelling.new(phrases[i / stride], i % stride, stride)
  })

  tally = Tally.new(spellings)
  lookouts = lookouts_for(spellings, stride, tally)
  cutoffs = cutoffs_for(chapters)
  filters = List.filled_by(cutoffs.size + 1, k => {
    needed = lookouts.filter(each => k == 0 or chapters[each.phrase] > cutoffs[k - 1])
    filter_of(needed, stride, Prints.new(spellings.size), tally)
  })

  var in_prints = Map<Cue, Mark>(), others = Map<Cue, Mark>()
  var announced = List.filled(phrases.size, List<Mark>())
  for lookout in lookouts {
    unused = Mark(in_prints.size + others.size)
    mark = match lookout.way {
      :in_prints(sign) => in_prints.get_or_insert(sign.cue, unused)
      :in_banks(cue) | :in_crowd(cue) => others.get_or_insert(cue, unused)
    }

    announced[lookout.phrase].push_unique(mark)
  }

  (print_cues, other_cues) = (CueIndex.new(in_prints), CueIndex.new(others))
  (Sieve { stride, chapters: cutoffs, filters, print_cues, other_cues }, announced)
}

// Returns rising chapters that divide the phrases about evenly.
fn cutoffs_for(chapters: [Int]) -> List<Int> {
  sorted = chapters.sorted()
  last = sorted.last() else return []
  var cutoffs = List.filled_by(filter_count - 1, k => sorted[(k + 1) * sorted.size / filter_count])
  cutoffs.dedup()
  cutoffs.filter(chapter => chapter < last)
}

// A phrase has a spelling for each byte of the stride, and each of those has a sign for each phase.
fn lookouts_for(spellings: [Spelling], stride: Stride, tally: Tally) -> List<Lookout> {
  var taken = Prints.new(spellings.size), lookouts = List<Lookout>(), left = List<Size>()

  // The shortest go first, since they have the fewest cues to choose from.
  for i in spellings.sorted_indexes((a, b) => a.size() < b.size()) {
    if add_signs(edit taken, spellings[i], tally) is some(signs) {
      for sign in signs {
        lookouts.push(Lookout { phrase: i / stride, way: :in_prints(sign) })
      }
    } else {
      left.push(i)
    }
  }

  for i in left {
    cue = rarest_cue(spellings[i], cue_size, tally)
    way: Way = if left.size > most_for_banks and crowd.can_take(cue) {
      :in_crowd(cue)
    } else {
      :in_banks(rarest_cue(spellings[i], bank_letters, tally))
    }

    lookouts.push(Lookout { phrase: i / stride, way })
  }

  lookouts
}

// Adds a sign for each phase that the phrase could start in, or returns none if one has no room.
fn add_signs(edit taken: Prints, spelling: Spelling, tally: Tally) -> List<Sign>? {
  var choices = tally.choices(spelling, pair_gap + cue_size) + tally.choices(spelling, cue_size)
  choices.sort_by(choice => choice.commonness)
  var signs = List<Sign>()
  for phase in 0..4 {
    signs.push(try add_sign(edit taken, spelling, phase, choices))
  }

  signs
}

// Adds the first choice that has room, as a pair of cues or a single one.
fn add_sign(edit taken: Prints, spelling: Spelling, phase: Phase, choices: [Choice]) -> Sign? {
  for choice in choices {
    sign = Sign {
      cue: spelling.cue(choice.at + choice.size - cue_size, cue_size),
      partner: if choice.size > cue_size { spelling.cue(choice.at, cue_size) } else { none },
      phase: (phase + choice.at) % 4,
    }

    if taken.add(sign) { return sign }
  }

  none
}

// A phrase with fewer letters than `size` is its own cue.
fn rarest_cue(spelling: Spelling, size: Size, tally: Tally) -> Cue {
  choices = tally.choices(spelling, size)
  spelling.cue(choices.min_by(choice => choice.commonness)?.at else 0, size)
}

fn filter_of(lookouts: [Lookout], stride: Stride, take held: Prints, tally: Tally) -> Filter {
  var bank_cues = Set<Cue>(), crowd_cues = List<Cue>()
  for lookout in lookouts {
    match lookout.way {
      :in_prints(sign) => if not held.add(sign) { panic("it had room among all of the signs") }
      :in_banks(cue) => { bank_cues.add(cue) }
      :in_crowd(cue) => crowd_cues.push(cue)
    }
  }

  var more_banks = banks_for(bank_cues.keys(), tally.letter_shares())
  first_bank = more_banks.remove(0)
  many = if crowd_cues.is_empty() { none } else { some(Crowd.new(crowd_cues)) }
  overflow = if more_banks.is_empty() and many is none {
    none
  } else {
    some(Overflow { more_banks, crowd: many })
  }

  Filter { stride, prints: held, first_bank, overflow }
}

fn CueIndex.new(marks: Map<Cue, Mark>) -> CueIndex {
  var shared_bits = window_bits
  for cue, _ in marks { shared_bits &= cue.known }
  all = marks.map((cue, mark) => MarkedCue { cue, mark })
  CueIndex { shared_bits, cues: Index.new(all, marked => marked.cue.letters & shared_bits) }
}

// Returns the filter that looks for every phrase.
pub inline fn Sieve.full_filter(self) -> read Filter { @filters[0] }

// Returns a filter that looks for the phrases from chapters after `reached`, and few others.
pub inline fn Sieve.filter_for(self, reached: Int) -> read Filter {
  @filters[@chapters.partition_point(chapter => chapter <= reached)]
}

// Visits each cue that's at this candidate, with the byte that its phrase would start at.
pub inline fn Sieve.each_cue(self, text: [u8], at: Size, visit: fn(Size, Mark)) {
  window = cues.window_at(text, at, @stride)
  @print_cues.each_fitting(window, at, visit)
  @other_cues.each_fitting(window, at, visit)
}

inline fn CueIndex.each_fitting(self, window: u64, at: Size, visit: fn(Size, Mark)) {
  for marked in @cues.near(window & @shared_bits) {
    cue = marked.cue
    if cue.fits(window) and cue.distance <= at { visit(at - cue.distance, marked.mark) }
  }
}
