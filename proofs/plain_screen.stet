part of spoilers

spec fn are_members(phrases: [Phrase], members: [Member]) -> Bool {
  members.size == phrases.size and every i in 0..phrases.size {
    members[i].text == phrases[i].text and members[i].chapter == phrases[i].chapter
  }
}

// This cue, at byte `at`, is inside a spoiler that has its mark and covers `byte`.
spec fn Screen.points_to(
  self,
  marked: MarkedCue,
  text: Str,
  at: Int,
  reached: Int,
  byte: Int,
) -> Bool {
  start = at - marked.cue.distance
  has_every_form() and any member in @buckets.members {
    member.marks.has(marked.mark)
      and member.is_spoiler_at(text, start, reached)
      and start <= byte
      and max(at, byte) < start + member.text.size
  }
}

// Confirming a candidate at `at` has to cover `byte`.
spec fn Screen.leads_to(self, text: Str, at: Int, reached: Int, byte: Int) -> Bool {
  any marked: MarkedCue {
    @sieve.has(marked)
      and marked.cue.fits(windows.window_of(text, at, @sieve.stride))
      and @points_to(marked, text, at, reached, byte)
  }
}

spec fn Screen.has_confirmed(
  self,
  matches: Matches,
  marked: MarkedCue,
  text: Str,
  at: Int,
  reached: Int,
) -> Bool {
  every byte in 0..text.size {
    if @points_to(marked, text, at, reached, byte) { covers(matches.stretches, byte) }
  }
}

spec fn Screen.has_only_spoilers(self, matches: Matches, text: Str, reached: Int) -> Bool {
  every byte in 0..text.size {
    if covers(matches.stretches, byte) { is_spoiled(@phrases, text, reached, byte) }
  }
}

// Only spoilers that lie across byte `at` have been added.
spec fn Screen.has_grown(
  self,
  before: Matches,
  after: Matches,
  text: Str,
  at: Int,
  reached: Int,
) -> Bool {
  (every stretch in after.stretches { before.stretches.has(stretch) or stretch.has(at) })
    and every byte in 0..text.size {
      if covers(before.stretches, byte) {
        covers(after.stretches, byte)
      } else {
        not covers(after.stretches, byte) or is_spoiled(@phrases, text, reached, byte)
      }
    }
}

// The matches are what the candidates from byte `from` up to byte `to` lead to.
spec fn Screen.has_found(
  self,
  matches: Matches,
  chosen: Filter,
  text: Str,
  from: Int,
  to: Int,
  reached: Int,
) -> Bool {
  @has_only_spoilers(matches, text, reached)
    and (every stretch in matches.stretches { from < stretch.end and stretch.start < to })
    and every at in from..to {
      every byte in 0..text.size {
        if chosen.is_candidate(text, at) and @leads_to(text, at, reached, byte) {
          covers(matches.stretches, byte)
        }
      }
    }
}

proof fn pieces_join(
  screen: Screen,
  first: Matches,
  second: Matches,
  both: Matches,
  chosen: Filter,
  text: Str,
  middle: Int,
  end: Int,
  reached: Int,
) {
  require 0 <= middle <= end
  require screen.has_found(first, chosen, text, 0, middle, reached),
    screen.has_found(second, chosen, text, middle, end, reached)
  require is_union(both, first, second)
  claim screen.has_found(both, chosen, text, 0, end, reached)
}

// Some candidate leads to each byte that a plain search would find.
proof fn spoilers_are_reached(screen: Screen, chosen: Filter, text: Str, reached: Int) {
  require screen.sieve.serves(chosen, reached)
  require text.size <= Size.max_items()
  claim every byte in 0..text.size {
    if has_every_form() and is_spoiled(screen.phrases, text, reached, byte) {
      any at in 0..text.size {
        chosen.is_candidate(text, at) and screen.leads_to(text, at, reached, byte)
      }
    }
  } by {
    prove every member in screen.buckets.members {
      every start in 0..text.size {
        if has_every_form()
            and member.is_spoiler_at(text, start, reached)
            and start <= byte < start + member.text.size {
          any at in 0..text.size {
            chosen.is_candidate(text, at) and screen.leads_to(text, at, reached, byte)
          }
        }
      }
    } by {
      match_is_reached(screen, chosen, text, reached, member, start, byte)
    }
  }
}

proof fn match_is_reached(
  screen: Screen,
  chosen: Filter,
  text: Str,
  reached: Int,
  member: Member,
  start: Int,
  byte: Int,
) {
  require screen.sieve.serves(chosen, reached), has_every_form(), screen.buckets.members.has(member)
  require member.is_spoiler_at(text, start, reached), start <= byte < start + member.text.size
  require text.size <= Size.max_items()
  claim any at in 0..text.size {
    chosen.is_candidate(text, at) and screen.leads_to(text, at, reached, byte)
  }

  sieve.match_is_announced(
    screen.sieve, chosen, reached, member.text, member.chapter, member.marks, text, start,
  )
  prove every marked: MarkedCue {
    at = start + marked.cue.distance
    if member.marks.has(marked.mark)
        and marked.cue.distance < member.text.size
        and screen.sieve.announces(chosen, marked, text, start) {
      screen.points_to(marked, text, at, reached, byte) and screen.leads_to(text, at, reached, byte)
    }
  }
}

proof fn later_hides_less(
  screen: Screen,
  text: Str,
  before: Int,
  earlier: [Stretch],
  after: Int,
  later: [Stretch],
) {
  require before <= after, has_every_form(), has_sound_characters(text)
  require screen.should_hide(earlier, text, before), screen.should_hide(later, text, after)
  claim every at in 0..text.size {
    if covers(later, at) { covers(earlier, at) }
  }

  prove every at in 0..text.size {
    if is_spoiled(screen.phrases, text, after, at) { covers(earlier, at) }
  }

  prove every stretch in earlier {
    every other in stretch.start..stretch.end {
      every at in 0..text.size {
        if character_of(text, other) == character_of(text, at) { stretch.has(at) }
      }
    }
  }
}
