part of sieve

spec fn Way.cue(self) -> Cue {
  match self {
    :in_prints(sign) => sign.cue
    :in_banks(cue) | :in_crowd(cue) => cue
  }
}

// This way finds the phrase if the first letter that's read is at its byte `skipped`, in this
// phase.
spec fn Way.suits(self, phrase: [u8], stride: Stride, skipped: Int, phase: Int) -> Bool {
  cue = @cue()
  cue.is_in(phrase, stride)
    and cue.distance % stride == skipped
    and if self is :in_prints(sign) {
      sign.phase == (phase + cue.distance / stride) % 4
        and if sign.partner is some(partner) {
          partner.is_in(phrase, stride) and partner.distance + pair_gap * stride == cue.distance
        }
    }
}

spec fn Way.is_in(self, filter: Filter) -> Bool {
  if self is :in_prints(sign) { filter.prints.looks_for(sign) } else { filter.looks_for(@cue()) }
}

spec fn Sieve.uses(self, way: Way, chapter: Int, marks: [Mark]) -> Bool {
  (any mark in marks {
    @print_cues.finds(way.cue(), mark) or @other_cues.finds(way.cue(), mark)
  })
    and every k in 0..@filters.size {
      if k == 0 or chapter > @chapters[k - 1] { way.is_in(@filters[k]) }
    }
}

spec fn CueIndex.has(self, cue: Cue, mark: Mark) -> Bool {
  (@shared_bits & ~cue.known) == 0
    and @cues.items_near(cue.letters & @shared_bits).has(MarkedCue { cue, mark })
}

// It has a cue with this mark for each window that fits this one.
spec fn CueIndex.finds(self, cue: Cue, mark: Mark) -> Bool {
  every window: u64 {
    if cue.fits(window) { @has(cue.with_start_of(window), mark) }
  }
}

spec fn has_lookouts(
  lookouts: [Lookout],
  number: Int,
  phrase: [u8],
  stride: Stride,
  skipped: Int,
) -> Bool {
  every phase in 0..4 {
    any lookout in lookouts {
      lookout.phrase == number and lookout.way.suits(phrase, stride, skipped, phase)
    }
  }
}

spec fn are_printed(lookouts: [Lookout], prints: Prints) -> Bool {
  every lookout in lookouts {
    if lookout.way is :in_prints(sign) { prints.looks_for(sign) }
  }
}

spec fn are_signs_for(signs: [Sign], spelling: Spelling, prints: Prints) -> Bool {
  every phase, sign in signs {
    prints.looks_for(sign)
      and Way.in_prints(sign).suits(spelling.phrase, spelling.stride, spelling.skipped, phase)
  }
}

spec fn is_marked(
  lookout: Lookout,
  in_prints: Map<Cue, Mark>,
  others: Map<Cue, Mark>,
  announced: [List<Mark>],
) -> Bool {
  mark = if lookout.way is :in_prints(sign) {
    in_prints.get(sign.cue)
  } else {
    others.get(lookout.way.cue())
  }

  lookout.phrase < announced.size and mark is some(number) and announced[lookout.phrase].has(number)
}

// The filter has a candidate at this cue's distance from `start`, and the cue is there.
pub spec fn Sieve.announces(
  self,
  chosen: Filter,
  marked: MarkedCue,
  text: [u8],
  start: Int,
) -> Bool {
  at = start + marked.cue.distance
  @has(marked) and chosen.is_candidate(text, at) and marked.cue.fits(window_of(text, at, @stride))
}

// Each match of a phrase that the reader hasn't reached has a candidate inside it, with its mark.
pub proof fn match_is_announced(
  sieve: Sieve,
  chosen: Filter,
  reached: Int,
  phrase: [u8],
  chapter: Int,
  marks: [Mark],
  text: Str,
  start: Int,
) {
  require sieve.serves(chosen, reached), sieve.knows(phrase, chapter, marks), chapter > reached
  require has_every_form(), is_written_at(phrase, text, start)
  require text.size <= Size.max_items()
  claim any marked: MarkedCue {
    marks.has(marked.mark)
      and marked.cue.distance < phrase.size
      and sieve.announces(chosen, marked, text, start)
  }

  stride = sieve.stride
  skipped = start % stride
  phase = (start + skipped) / stride % 4

  prove every way: Way {
    if way.suits(phrase, stride, skipped, phase) and sieve.uses(way, chapter, marks) {
      any marked: MarkedCue {
        marks.has(marked.mark)
          and marked.cue.distance < phrase.size
          and sieve.announces(chosen, marked, text, start)
      }
    }
  } by {
    way_finds(chosen, way, phrase, text, start)
    cue = way.cue().with_start_of(window_of(text, start + way.cue().distance, stride))
    prove any mark in marks {
      sieve.announces(chosen, MarkedCue { cue, mark }, text, start)
    }
  }
}

proof fn way_finds(chosen: Filter, way: Way, phrase: [u8], text: Str, start: Int) {
  spec stride = chosen.stride
  spec at = start + way.cue().distance

  require has_every_form(), is_written_at(phrase, text, start), way.is_in(chosen)
  require way.suits(phrase, stride, start % stride, (start + start % stride) / stride % 4)

  require text.size <= Size.max_items()

  claim way.cue().distance < phrase.size, way.cue().fits(window_of(text, at, stride))
  claim chosen.is_candidate(text, at)

  cues.cue_is_there(way.cue(), phrase, stride, text, start)
  if way is :in_prints(sign) { filter.sign_makes_candidate(chosen, sign, text, at) }
}
