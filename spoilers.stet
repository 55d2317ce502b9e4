// Finds plot phrases from chapters that a reader hasn't reached, and returns the stretches of text
// to black out.
//
//     screen = spoilers.Screen.new([spoilers.Phrase { text: "the twin", chapter: 9 }])
//     for stretch in screen.hidden(review, reached: 4) { draw_bar(stretch.start, stretch.end) }
//
// On a `Screen`, a phrase matches as it's written, even inside a word, and capitals are ignored. A
// `WordScreen` has the same calls, and matches whole words however they're spaced or accented.
// This file has the types that they share, and each screen has a part of its own.

pub module

part plain_screen, word_screen, proofs/plain_screen, proofs/word_screen

import parallel
import ./blackout
import ./buckets { Buckets, Member }
import ./characters { character_of, has_sound_characters }
import ./cues
import ./damage { damage_to, is_damaged }
import ./filter { Block, Filter }
import ./letter_case { has_every_form, is_written_at }
import ./previews
import ./sieve { MarkedCue, Sieve }
import ./stretches { Matches, can_be_drawn, covers, is_union, splits_no_character }
import ./terms { all_fit, terms_of, wanted_by }
import ./trie { Partial, Trie }
import ./widening
import ./words { Word, word_after, words_from, words_of }

// The bytes of a text from `start` up to, but not including, `end`.
pub type Stretch = stretches.Stretch

// Some words that give away the plot, and the chapter that reveals them.
pub data Phrase { text: Text, chapter: Int }

// Why a phrase was refused. It's the first that applies of `:empty`, `:only_whitespace`,
// `:starts_with_stray(char)`, `:ends_with_stray(char)`, `:contains(char)` and, for a word screen,
// `:no_words`. The stray characters are tab, line feed, carriage return and the byte order mark.
// `:contains` has the phrase's first U+0000 or U+FFFD, which are signs of the wrong encoding.
pub type Damage = damage.Damage

// The earliest of a book's phrases that was damaged on its way in. That's refused, since the
// spoiler that was meant would get through.
pub data DamagedPhrase { index: Int, reason: Damage }

DamagedPhrase is Shown {
  fn text(self) -> Text {
    complaint = match @reason {
      :empty => "is empty"
      :only_whitespace => "is only whitespace"
      :starts_with_stray(char) => "starts with a stray {code_point_of(char)}"
      :ends_with_stray(char) => "ends with a stray {code_point_of(char)}"
      :contains(char) => "contains {code_point_of(char)}"
      :no_words => "has no words"
    }

    "the phrase at index {@index} {complaint}"
  }
}

fn code_point_of(char: Char) -> Text { "U+{Int(char).hex(4).upper_ascii()}" }

// What a search found, and how many of the text's positions needed a closer look.
pub data Search { hidden: List<Stretch>, candidates: Int }
