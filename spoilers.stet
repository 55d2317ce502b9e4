// Finds plot phrases from chapters that a reader hasn't reached, and returns the stretches of text
// to black out.
//
//     screen = spoilers.Screen.new([spoilers.Phrase { text: "the twin", chapter: 9 }])
//     for stretch in screen.hidden(review, reached: 4) { draw_bar(stretch.start, stretch.end) }
//
// On a `Screen`, a phrase matches as it's written, even inside a word, and capitals are ignored. A
// `WordScreen` has the same calls, and matches whole words however they're spaced or accented.
// This file has the types that they share, and each screen has a part of its own.

pub module

part plain_screen, word_screen, proofs/plain_screen, proofs/word_screen

import parallel
import ./blackout { can_be_drawn, covers, splits_no_character }
import ./blocks
import ./buckets { Buckets, Member }
import ./characters { character_of, has_sound_characters }
import ./damage { ScreenKind, damage_for_plain_screen, damage_for_word_screen, is_damaged }
import ./filter { Block, Filter }
import ./letter_case { has_every_form, is_written_at }
import ./matches { Matches, is_union }
import ./previews
import ./sieve { MarkedCue, Sieve }
import ./terms { all_fit, terms_of, wanted_by }
import ./trie { Partial, Trie }
import ./widening
import ./windows
import ./words { Word, word_after, words_from, words_of }

// The bytes of a text from `start` up to, but not including, `end`.
pub type Stretch = blackout.Stretch

// Some words that give away the plot, and the chapter that reveals them.
pub data Phrase { text: Text, chapter: Int }

// Why a phrase was refused. It's the first that applies of `:empty`, `:only_whitespace`,
// `:starts_with_stray(char)`, `:ends_with_stray(char)`, `:contains(char)` and, for a word screen,
// `:no_words`. The stray characters are tab, line feed, carriage return and the byte order mark.
// `:contains` has the phrase's first U+0000 or U+FFFD, which are signs of the wrong encoding.
pub type Damage = damage.Damage

// The earliest of a book's phrases that has some `Damage`. That's refused, since the spoiler that
// was meant would get through.
pub data DamagedPhrase { index: Int, reason: Damage }

DamagedPhrase is Shown {
  fn text(self) -> Text { "the phrase at index {@index} {@reason.complaint()}" }
}

// This names the earliest phrase that this kind of screen refuses, and the first reason for that.
spec fn DamagedPhrase.is_earliest_in(self, phrases: [Phrase], kind: ScreenKind) -> Bool {
  phrase = phrases.get(@index) else return false
  is_damaged(phrase.text, kind)
    and @reason.is_first_reason_for(phrase.text)
    and not phrases[..@index].any(earlier => is_damaged(earlier.text, kind))
}

// What a search found, and how many of the text's positions needed a closer look.
pub data Search { hidden: List<Stretch>, candidates: Int }
