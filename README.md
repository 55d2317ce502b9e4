# spoilers

A Stet package that finds plot phrases from chapters a reader hasn't reached, and returns the
stretches of text that a reading app should black out.

Add it to your project with `stet add DIR books/spoilers`, where DIR is this folder.

```stet
import books/spoilers { Phrase, Screen }

fn main() {
  screen = Screen.new([
    Phrase { text: "the twin", chapter: 3 },
    Phrase { text: "Mara drowns", chapter: 7 },
  ])

  review = "The twin was obvious, but MARA DROWNS?"
  for stretch in screen.hidden(review, reached: 4) {
    Console.print("{stretch.start}..{stretch.end}")  // 26..37
  }

  Console.print(screen.blacked_out(review, reached: 4))  // The twin was obvious, but ███████████?
}
```

| Call | What it does |
|-|-|
| `Screen.new(phrases)` | Prepares one book's phrases, for all of its readers. It fails if a phrase is damaged. |
| `hidden(text, reached)` | Returns the byte ranges that hold a phrase from a chapter after `reached`. |
| `blacked_out(text, reached)` | Returns the text with a █ in place of each hidden character. |
| `search(text, reached)` | Returns the same ranges, and how many positions needed a closer look. |

To protect the chapter that a reader is partway through, pass the last one that they finished.

## What's refused
A phrase that kept the line ending from its file would hide almost nothing, and a blank one would
hide every space. So `Screen.new` fails with `DamagedPhrase { index, reason }` for the earliest such
phrase, counting from 0. The reason is the first of these that applies:

| `reason` | The phrase | The failure reads |
|-|-|-|
| `:empty` | is empty | `the phrase at index N is empty` |
| `:only_whitespace` | has only Unicode White_Space characters | `the phrase at index N is only whitespace` |
| `:starts_with_stray(char)` | starts with a stray character | `the phrase at index N starts with a stray U+XXXX` |
| `:ends_with_stray(char)` | ends with a stray character | `the phrase at index N ends with a stray U+XXXX` |

The stray characters are tab (U+0009), line feed (U+000A), carriage return (U+000D) and the byte
order mark (U+FEFF). A phrase may have them inside it, and a text is never refused.

Every other phrase is taken as written, and nothing is trimmed. **A space at either end of a phrase
has to be in the text too.** So " heir " is hidden in "their heir is", but not in "the heir."

## What matches
- A phrase matches anywhere, even inside a word, so "poison" hides the start of "poisoned". It can
  be as short as one character.
- Capitals are ignored by Unicode's simple case folding, where both forms are the same size in UTF-8.
  That misses some everyday ones: Turkish İ for i and I for ı, German SS or ẞ for ß, and Greek
  capitals that drop their accents. So "katil" doesn't hide "KATİL".
- Spaces, line breaks, punctuation and accents have to be the same. ' isn't ’, and é isn't an e with
  a separate accent.
- To catch another spelling, list it as a phrase too.
- Matches that overlap or touch make one stretch. A stretch grows to cover whole characters as a
  reader sees them, such as a letter with its accents, a flag or a joined emoji.

## The demo

    stet build demo/main.stet -o tmp/demo && tmp/demo

It blacks out one comment for three readers. Then it searches 32 MB of invented discussion for 500
phrases, and reports the candidates: about 177,000, or 0.55% of the positions. On four cores of a
2.1 GHz Xeon that takes 5 to 8 ms, where searching for each phrase in turn takes about 700 ms on one.

## How it works
1. Each phrase gets a cue, which is the few letters in it that seem rarest (cues.stet, sieve.stet).
   Its opening would make a poor one, since that's so often a name or "the".
2. Vector instructions screen 64 positions at a time for the cues (filter.stet). One gather covers
   the long ones (prints.stet), and lookups in registers cover the short ones (banks.stet). Readers
   who are further on get a filter with fewer phrases.
3. A cue says where a bucket might match. Phrases are grouped into buckets by their first three
   bytes, and only that bucket's phrases with that cue are compared in full (buckets.stet).

A text of over 512 KB is shared among the cores. `STET_CORES=1` keeps it on one.

## Speed

    stet build bench/reading_day.stet -o tmp/day && tmp/day

That's five books, one of them in Russian, with 32 MB of comments each. For five readers it asks for
every comment's stretches and blacked-out text, and searches each discussion whole.

| On a 2.1 GHz Xeon | The whole day | `hidden`, for a comment | `blacked_out` | `search`, for 32 MB |
|-|-|-|-|-|
| With AVX-512 | 0.47 s | 90 ns | 110 ns | 2 ms |

With only AVX2 the day takes 1.5 s. Other processors run the same source, but haven't been tested
or timed.
A screen of 500 phrases takes 1 to 3 ms to build, and 0.4 MB in English or 0.9 MB in Russian.

bench/odd_inputs.stet times tiny texts and unusual books. A book is slower to screen if its phrases
have no good cues. These are rough times on one core, for 500 invented phrases:

| Book | ns a byte |
|-|-|
| Greek, Czech, Armenian or DNA | 1 to 10 |
| A script of three bytes a letter and few letters, such as Hindi, Thai, Georgian or kana | 8 to 35 |
| Russian, Greek or Armenian, if any phrase is a single byte, such as "Q" | 10 to 30 |
| A script of four bytes a letter, such as Adlam | 80 |

## What's proved, and what's tested
The proofs cover every book, text and reader, from `Screen.new` through the vector loops, the
buckets and the pieces of a large text, for calls that return. `should_hide` in spoilers.stet says
what `hidden` and `search` have to return.

Proved outright:
- The stretches are in order, lie inside the text, never overlap or touch, and never split a code
  point.
- `blacked_out` is the text with a run of blocks in place of each of `hidden`'s stretches. That a run
  has one block for each character is only tested.
- `Screen.new` fails exactly when a phrase is empty, is only whitespace, or starts or ends with a
  stray character. It names the earliest such phrase, and the first reason that applies. Which
  characters count as whitespace or as stray is only tested, on every code point.

The unicode library claims too little for the other rules, so their proofs have two conditions,
which are only tested:

| Proved | If |
|-|-|
| Every match of a phrase from a later chapter is hidden, as "What matches" defines one. | A |
| Every hidden character has some part of such a match. | B |
| No stretch splits a character as a reader sees it. | B |
| Moving ahead in the book never has `hidden` hide anything that was visible. | A and B |

- **A** (`has_every_form`): our table of capitals is sorted, and has every pair beyond ASCII that the
  library folds together and that's the same size. That's tested on every code point.
- **B** (`has_sound_characters`): the library's calls and our short cuts agree on where the text's
  characters start, even if it's cut at one. That's tested on short generated texts.

The proofs stop at the source, so they trust the compiler's vector instructions. They also take the
library's word for what a capital or a character is.

Only tested:
- The answers of all three calls are those of a plain search that shares none of the package's code,
  on generated books in several scripts. The stretches are also compared with the text in pieces.
- Optimized builds give those answers too, on 32 MB of discussion and on English and Russian
  comments. test/large_texts.sh runs one with AVX-512, if the machine has it, and one without.
- The count of candidates, which doesn't depend on the reader's chapter. The vector screen is proved
  to miss no candidate. That it adds none is only tested, and it may add up to four at the start of
  each piece of a large text.
- A candidate is compared with few cues that don't fit it, in nine alphabets. No speed is proved.
- The wording of each refusal.
- Every call returns, and none panics. Indexes, sums and `require` lines that aren't proved are
  checked as it runs.
