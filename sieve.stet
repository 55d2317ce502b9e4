// Chooses cues for a book's phrases, builds the filters that look for them, and says which phrases
// a candidate might belong to.
//
// These are the vector screen's terms, from a phrase to a match:
// - A letter is five bits of a byte, and a window is the letters from one position on. A block is
//   the positions that are screened together (windows.stet).
// - A spelling is a phrase read as letters (spelling.stet). A book that's read at every other byte
//   has two for each phrase, since a phrase can start at an odd byte or an even one.
// - A cue is up to seven letters of a spelling, with their distance from its start (cues.stet). The
//   tally guesses which would be rarest (tally.stet).
// - A print is a seven-bit hash of a cue. Where it's kept depends on the cue's phase, which is how
//   far its position is past a multiple of four (prints.stet).
// - A sign is a cue to look for by its print, in one phase. It may have a partner, which is a
//   second cue that has to start four letters before it. A spelling needs a sign for each phase.
// - A way is how one cue is looked for: as a sign in the prints, or else in a bank (banks.stet), or
//   in the crowd if the banks would have too many (crowd.stet).
// - A lookout is one way together with its phrase. A filter is built from the lookouts of the
//   phrases that a reader may not have reached, and the positions that pass it are the candidates
//   (filter.stet).
// - A mark is a cue's number. A filter doesn't say which cue it saw, so the sieve looks up those
//   that fit a candidate. Each one's distance says where a phrase would start, and its mark says
//   which phrases of the bucket there to compare in full (buckets.stet).

part proofs/sieve

import ./banks { bank_letters, banks_for }
import ./crowd { Crowd }
import ./cues { Cue }
import ./filter { Filter, Overflow }
import ./index { Index }
import ./letter_case { has_every_form, is_written_at }
import ./prints { Phase, Prints, Sign, pair_gap }
import ./spelling { Spelling }
import ./tally { Choice, Tally }
import ./windows { Stride, cue_size, window_bits, window_of }

// Readers who are further on get filters with fewer phrases, which pass fewer candidates.
const filter_count = 8

// If the prints leave more spellings than this, their banks would cost more than a crowd.
const most_for_banks = 128

// Each different cue has a number of its own.
pub type Mark = u32

pub data MarkedCue { cue: Cue, mark: Mark }

// Cues are filed under the bits that all of them know. Capitals or one short phrase could leave
// none, so each is filed with every start that it could have.
type CueIndex { shared_bits: u64, cues: Index<MarkedCue> }

// Filter k + 1 leaves out the phrases up to `chapters[k]`.
pub type Sieve {
  pub readonly stride: Stride,
  chapters: List<Int>,
  filters: List<Filter>,
  print_cues: CueIndex,
  other_cues: CueIndex,
} where filters.size == chapters.size + 1
  claim every filter in @filters { filter.stride == @stride }

// One of the ways that a phrase will be looked for. Every place that it could start at has one.
type Lookout { phrase: Size, way: Way }
type Way = in_prints(Sign) | in_banks(Cue) | in_crowd(Cue)

// Wherever this phrase starts, a cue with one of these marks is looked for, by every filter that a
// reader before its chapter could get.
pub spec fn Sieve.knows(self, phrase: [u8], chapter: Int, marks: [Mark]) -> Bool {
  opaque
  every skipped in 0..@stride {
    every phase in 0..4 {
      any way: Way {
        way.suits(phrase, @stride, skipped, phase) and @uses(way, chapter, marks)
      }
    }
  }
}

// Returns a sieve for these phrases and their chapters, and for each phrase the marks that may
// announce it.
internal fn Sieve.new(phrases: [Str], chapters: [Int]) -> (Sieve, List<List<Mark>>) {
  require chapters.size == phrases.size
  proved require every phrase in phrases { not phrase.is_empty() }
  claim result.1.size == phrases.size
  claim every i in 0..phrases.size { result.0.knows(phrases[i], chapters[i], result.1[i]) }

  stride = windows.stride_for(phrases)
  spellings = List.filled_by(phrases.size * stride, i => {
    Spelling.new(phrases[i / stride], i % stride, stride)
  })

  tally = Tally.new(spellings)
  (lookouts, all_prints) = lookouts_for(spellings, stride, tally)
  cutoffs = cutoffs_for(chapters)
  filters = List.filled_by(cutoffs.size + 1, k => {
    needed = lookouts.filter(each => k == 0 or chapters[each.phrase] > cutoffs[k - 1])
    filter_of(needed, stride, all_prints, tally)
  })

  (print_cues, other_cues, announced) = marks_for(lookouts, phrases.size)
  sieve = Sieve { stride, chapters: cutoffs, filters, print_cues, other_cues }
  prove every lookout in lookouts { lookout.phrase < phrases.size }
  prove every lookout in lookouts {
    every k in 0..sieve.filters.size {
      if k == 0 or chapters[lookout.phrase] > sieve.chapters[k - 1] {
        lookout.way.is_in(sieve.filters[k])
      }
    }
  }

  prove every lookout in lookouts {
    sieve.uses(lookout.way, chapters[lookout.phrase], announced[lookout.phrase])
  }

  prove every i in 0..phrases.size { sieve.knows(phrases[i], chapters[i], announced[i]) } by {
    prove every skipped in 0..stride { has_lookouts(lookouts, i, phrases[i], stride, skipped) } by {
      n = i * stride + skipped
      prove n / stride == i and n % stride == skipped and n < spellings.size by { cases stride }
      prove has_lookouts(lookouts, n / stride, spellings[n].phrase, stride, spellings[n].skipped)
    }

    unfold sieve.knows(phrases[i], chapters[i], announced[i])
  }

  (sieve, announced)
}

// Numbers the cues. It returns those in the prints, the others, and the marks of each phrase.
fn marks_for(lookouts: [Lookout], phrase_count: Size) -> (CueIndex, CueIndex, List<List<Mark>>) {
  claim result.2.size == phrase_count
  claim every lookout in lookouts {
    lookout.phrase < phrase_count and any mark in result.2[lookout.phrase] {
      result.0.finds(lookout.way.cue(), mark) or result.1.finds(lookout.way.cue(), mark)
    }
  }

  var in_prints = Map<Cue, Mark>(), others = Map<Cue, Mark>()
  var announced = List.filled(phrase_count, List<Mark>())
  for i, lookout in lookouts {
    invariant announced.size == phrase_count
    invariant every earlier in lookouts[..i] { is_marked(earlier, in_prints, others, announced) }

    unused = Mark(in_prints.size + others.size)
    mark = match lookout.way {
      :in_prints(sign) => in_prints.get_or_insert(sign.cue, unused)
      :in_banks(cue) | :in_crowd(cue) => others.get_or_insert(cue, unused)
    }

    announced[lookout.phrase].push_unique(mark)
  }

  (CueIndex.new(in_prints), CueIndex.new(others), announced)
}

// Returns rising chapters that divide the phrases about evenly.
fn cutoffs_for(chapters: [Int]) -> List<Int> {
  sorted = chapters.sorted()
  last = sorted.last() else return []
  var cutoffs = List.filled_by(filter_count - 1, k => sorted[(k + 1) * sorted.size / filter_count])
  cutoffs.dedup()
  cutoffs.filter(chapter => chapter < last)
}

// A phrase has a spelling for each byte of the stride, and each of those has a sign for each phase.
// It also returns the prints of all of those signs.
fn lookouts_for(spellings: [Spelling], stride: Stride, tally: Tally) -> (List<Lookout>, Prints) {
  proved require every spelling in spellings {
    spelling.stride == stride and spelling.skipped < stride
  }

  claim every i in 0..spellings.size {
    has_lookouts(result.0, i / stride, spellings[i].phrase, stride, spellings[i].skipped)
  }

  claim are_printed(result.0, result.1)

  var taken = Prints.new(spellings.size), lookouts = List<Lookout>(), left = List<Size>()

  // The shortest go first, since they have the fewest cues to choose from.
  order = spellings.sorted_indexes((a, b) => a.size() < b.size())
  for done, i in order {
    invariant every n in order[..done] {
      left.has(n)
        or has_lookouts(lookouts, n / stride, spellings[n].phrase, stride, spellings[n].skipped)
    }

    spec before = lookouts
    if add_signs(edit taken, spellings[i], tally) is some(signs) {
      added = signs.map(sign => Lookout { phrase: i / stride, way: :in_prints(sign) })
      lookouts.extend(added)
      prove every phase in 0..4 {
        lookouts[before.size + phase]
          == Lookout { phrase: i / stride, way: :in_prints(signs[phase]) }
      }

      prove has_lookouts(lookouts, i / stride, spellings[i].phrase, stride, spellings[i].skipped)
    } else {
      left.push(i)
    }
  }

  for done, i in left {
    invariant every n in 0..spellings.size {
      left[done..].has(n)
        or has_lookouts(lookouts, n / stride, spellings[n].phrase, stride, spellings[n].skipped)
    }

    cue = rarest_cue(spellings[i], cue_size, tally)
    way: Way = if left.size > most_for_banks and crowd.can_take(cue) {
      :in_crowd(cue)
    } else {
      :in_banks(rarest_cue(spellings[i], bank_letters, tally))
    }

    lookouts.push(Lookout { phrase: i / stride, way })

    prove has_lookouts(lookouts, i / stride, spellings[i].phrase, stride, spellings[i].skipped)
  }

  (lookouts, taken)
}

// Adds a sign for each phase that the phrase could start in, or returns none if one has no room.
fn add_signs(edit taken: Prints, spelling: Spelling, tally: Tally) -> List<Sign>? {
  proved require spelling.skipped < spelling.stride
  claim every sign: Sign {
    if (old taken).looks_for(sign) { taken.looks_for(sign) }
  }

  claim if result is some(signs) { signs.size == 4 and are_signs_for(signs, spelling, taken) }

  var choices = tally.choices(spelling, pair_gap + cue_size) + tally.choices(spelling, cue_size)
  choices.sort_by(choice => choice.commonness)
  var signs = List<Sign>()
  for phase in 0..4 {
    signs.push(try add_sign(edit taken, spelling, phase, choices))
  }

  signs
}

// Adds the first choice that has room, as a pair of cues or a single one.
fn add_sign(edit taken: Prints, spelling: Spelling, phase: Phase, choices: [Choice]) -> Sign? {
  proved require spelling.skipped < spelling.stride
  proved require every choice in choices {
    choice.size == cue_size or choice.size == pair_gap + cue_size
  }

  claim every sign: Sign {
    if (old taken).looks_for(sign) { taken.looks_for(sign) }
  }

  claim if result is some(sign) {
    taken.looks_for(sign)
      and Way.in_prints(sign).suits(spelling.phrase, spelling.stride, spelling.skipped, phase)
  }

  for choice in choices {
    sign = Sign {
      cue: spelling.cue(choice.at + choice.size - cue_size, cue_size),
      partner: if choice.size > cue_size { spelling.cue(choice.at, cue_size) } else { none },
      phase: (phase + choice.at) % 4,
    }

    if taken.add(sign) { return sign }
  }

  none
}

// A phrase with fewer letters than `size` is its own cue.
fn rarest_cue(spelling: Spelling, size: Size, tally: Tally) -> Cue {
  proved require spelling.skipped < spelling.stride
  claim result.is_in(spelling.phrase, spelling.stride),
    result.distance % spelling.stride == spelling.skipped

  choices = tally.choices(spelling, size)
  spelling.cue(choices.min_by(choice => choice.commonness)?.at else 0, size)
}

fn filter_of(lookouts: [Lookout], stride: Stride, all_prints: Prints, tally: Tally) -> Filter {
  proved require are_printed(lookouts, all_prints)
  claim result.stride == stride
  claim every lookout in lookouts { lookout.way.is_in(result) }

  var held = all_prints.emptied(), bank_cues = Set<Cue>(), crowd_cues = List<Cue>()
  for i, lookout in lookouts {
    invariant every earlier in lookouts[..i] {
      match earlier.way {
        :in_prints(sign) => held.looks_for(sign)
        :in_banks(cue) => bank_cues.has(cue)
        :in_crowd(cue) => crowd_cues.has(cue)
      }
    }

    match lookout.way {
      :in_prints(sign) => held.add_again(sign, proof_only(all_prints))
      :in_banks(cue) => { bank_cues.add(cue) }
      :in_crowd(cue) => crowd_cues.push(cue)
    }
  }

  var more_banks = banks_for(bank_cues.keys(), tally.letter_shares())
  first_bank = more_banks.remove(0)
  many = if crowd_cues.is_empty() { none } else { some(Crowd.new(crowd_cues)) }
  overflow = if more_banks.is_empty() and many is none {
    none
  } else {
    some(Overflow { more_banks, crowd: many })
  }

  filter = Filter { stride, prints: held, first_bank, overflow }
  prove every cue in bank_cues.keys() { filter.looks_for(cue) }
  prove every cue in crowd_cues { filter.looks_for(cue) }
  filter
}

fn CueIndex.new(marks: Map<Cue, Mark>) -> CueIndex {
  claim every cue, mark in marks { result.finds(cue, mark) }

  all = marks.entry_list().flat_map(entry => {
    entry.key.with_each_start().map(cue => MarkedCue { cue, mark: entry.value })
  })

  var shared_bits = window_bits
  for i, marked in all {
    invariant every earlier in all[..i] { (shared_bits & ~earlier.cue.known) == 0 }

    shared_bits &= marked.cue.known
  }

  CueIndex { shared_bits, cues: Index.new(all, marked => marked.cue.letters & shared_bits) }
}

// This filter leaves out no phrase from a chapter after `reached`.
pub spec fn Sieve.serves(self, chosen: Filter, reached: Int) -> Bool {
  opaque

  claim if result { chosen.stride == @stride }

  any k in 0..@filters.size {
    identical(chosen, @filters[k]) and (k == 0 or @chapters[k - 1] <= reached)
  }
}

// Returns the filter that looks for every phrase.
pub inline fn Sieve.full_filter(self) -> read Filter {
  claim every reached: Int { @serves(result, reached) }

  @filters[0]
}

// Returns a filter that looks for the phrases from chapters after `reached`, and few others.
pub inline fn Sieve.filter_for(self, reached: Int) -> read Filter {
  claim @serves(result, reached)

  @filters[@chapters.partition_point(chapter => chapter <= reached)]
}

pub spec fn Sieve.has(self, marked: MarkedCue) -> Bool {
  @print_cues.has(marked.cue, marked.mark) or @other_cues.has(marked.cue, marked.mark)
}

// Returns each cue that fits this window, among a few others, in two parts.
pub inline fn Sieve.cues_near(self, window: u64) -> ([MarkedCue], [MarkedCue]) {
  claim every marked: MarkedCue {
    if @has(marked) and marked.cue.fits(window) { result.0.has(marked) or result.1.has(marked) }
  }

  (@print_cues.near(window), @other_cues.near(window))
}

inline fn CueIndex.near(self, window: u64) -> [MarkedCue] {
  claim every marked: MarkedCue {
    if @has(marked.cue, marked.mark) and marked.cue.fits(window) { result.has(marked) }
  } by {
    prove (window & @shared_bits) == (marked.cue.letters & @shared_bits)
  }

  @cues.near(window & @shared_bits)
}
