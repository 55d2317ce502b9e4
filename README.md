# spoilers

A Stet package that finds plot phrases from chapters a reader hasn't reached, and returns the
stretches of text that a reading app should black out.

Add it to your project with `stet add DIR books/spoilers`, where DIR is this folder.

```stet
import books/spoilers { Phrase, Screen }

fn main() {
  screen = Screen.new([
    Phrase { text: "the twin", chapter: 3 },
    Phrase { text: "Mara drowns", chapter: 7 },
  ])

  review = "The twin was obvious, but MARA DROWNS?"
  for stretch in screen.hidden(review, reached: 4) {
    Console.print("{stretch.start}..{stretch.end}")  // 26..37
  }

  Console.print(screen.blacked_out(review, reached: 4))  // The twin was obvious, but ███████████?
}
```

| Call | What it does |
|-|-|
| `Screen.new(phrases)` | Prepares one book's phrases, for all of its readers. It fails if a phrase is empty. |
| `hidden(text, reached)` | Returns the byte ranges that hold a phrase from a chapter after `reached`. |
| `blacked_out(text, reached)` | Returns the text with a █ in place of each hidden character. |
| `search(text, reached)` | Returns the same ranges, and how many positions needed a closer look. |

To protect the chapter that a reader is partway through, pass the last one that they finished.

## What matches
- A phrase matches anywhere, even inside a word, so "poison" hides the start of "poisoned". It can
  be as short as one character.
- Capitals are ignored in any script, by Unicode's simple case folding. The exceptions are the few
  forms whose size in UTF-8 differs from their partner's, such as ẞ for ß.
- Spaces, punctuation and accents have to be the same. List a phrase twice to catch both ' and ’.
- Matches that overlap or touch make one stretch. A stretch grows to cover whole characters as a
  reader sees them, such as a letter with its accents, a flag or a joined emoji.

## The demo

    stet build demo/main.stet -o tmp/demo && tmp/demo

It blacks out one comment for three readers. Then it searches 32 MB of invented discussion for 500
phrases, and reports the candidates: about 402,000, or 1.3% of the positions. On one core of a
2.1 GHz Xeon that takes 28 ms, where searching for each phrase in turn takes about 700 ms.

Phrases are grouped into buckets by their first three bytes, and each bucket records a hash of the
next four. Vector instructions look up 32 positions at a time, and only the candidates that pass
are compared in full (buckets.stet). The lookups are gathers on x86-64 with AVX2, and other
processors give the same answers more slowly. Scripts with two bytes to a letter get more
candidates, so invented Cyrillic text took about four times as long.

## What's proved, and what's tested
Proved, for calls that return:
- The stretches are in order, lie inside the text, never overlap or touch, and never split a code
  point.
- Once a match has been found, all of it is hidden, and hiding it uncovers nothing else. Finding the
  matches is only tested.
- `Screen.new` fails exactly when a phrase is empty.

Only tested:
- The stretches are exactly those of a plain search, and never split a character of several code
  points. They're compared on generated books in several scripts, and on 32 MB in the built program.
- Moving ahead in the book never hides anything that was visible.
- The vector screen picks the same candidates as one that takes a position at a time.
- No input makes it panic. Indexes and sums that aren't proved are checked as it runs.
