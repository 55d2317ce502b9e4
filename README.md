# spoilers

A Stet package that finds plot phrases from chapters a reader hasn't reached, and returns the
stretches of text that a reading app should black out.

Add it to your project with `stet add DIR books/spoilers`, where DIR is this folder.

```stet
import books/spoilers { Phrase, Screen, WordScreen }

fn main() {
  screen = Screen.new([
    Phrase { text: "the twin", chapter: 3 },
    Phrase { text: "Mara drowns", chapter: 7 },
  ])

  review = "The twin was obvious, but MARA DROWNS?"
  for stretch in screen.hidden(review, reached: 4) {
    Console.print("{stretch.start}..{stretch.end}")  // 26..37
  }

  Console.print(screen.blacked_out(review, reached: 4))  // The twin was obvious, but ███████████?
  Console.print(screen.preview(review, reached: 4, limit: 30))  // The twin was obvious, but █…

  by_words = WordScreen.new([Phrase { text: "Élodie drown*", chapter: 7 }])
  Console.print(by_words.blacked_out("Elodie... drowned!", reached: 4))  // █████████████████!
}
```

| Call | What it does |
|-|-|
| `Screen.new(phrases)` | Builds a plain screen of one book's phrases, for all of its readers. It fails if a phrase is damaged. |
| `WordScreen.new(phrases)` | Builds a word screen from the same phrases. Both screens have the four calls below. |
| `hidden(text, reached)` | Returns the byte ranges that hold a phrase from a chapter after `reached`. |
| `blacked_out(text, reached)` | Returns the text with a █ in place of each hidden character. |
| `preview(text, reached, limit)` | Returns at most `limit` characters for a row of a list, with one █ in place of each hidden stretch. |
| `search(text, reached)` | Returns `hidden`'s ranges, and how many places needed a closer look. |

To protect the chapter that a reader is partway through, pass the last one that they finished.

**Screen the text that the reader will see.** Markup or an HTML entity inside a spoiler lets it
through either screen, as in `Mara <i>drowns</i>` or `Mara&#39;s father`.

## Previews
In a preview each hidden stretch is a single █, and the rest is as it was typed, line breaks
included. The limit counts characters as a reader sees them, and one of 0 or less gives "".

A comment that has more than `limit` characters **as it was typed** keeps its first `limit - 1`, and
ends with …. The whole comment is screened, so a spoiler that's cut in two stays hidden. Here's the
review above, which has 38 characters:

| `reached` | A limit of 40 | A limit of 30 |
|-|-|-|
| 2 | █ was obvious, but █? | █ was obvious, but █… |
| 4 | The twin was obvious, but █? | The twin was obvious, but █… |
| 7 | The twin was obvious, but MARA DROWNS? | The twin was obvious, but MAR… |

So a preview with a █ may be cut and still have room to spare. If that room were filled, moving ahead
in the book would push words that the reader had seen off the row.

## Which screen to choose
Choose a **word screen** for what readers type. It finds "Mara’s father", "Mara \*drowns\*" and
"Elodie dies" by the phrases "Mara's father", "Mara drowns" and "Élodie dies", and "heir" leaves
"their" alone. It can hide too much:
- A match can cross a full stop, so "Mara drowns" is hidden in "I love Mara. Drowns me." It can cross
  a line break too, so screen unrelated comments one by one.
- Words that differ only by an accent are alike, such as "résumé" and "resume", or "мой" and "мои".
- A phrase's symbols count for nothing, so "C++" hides every "C" that's a word by itself.
- A Korean phrase takes any ending, so "마라" hides "마라톤".

**It lets these spellings through,** unless they're listed as phrases too:
- Words that are divided otherwise, as in "Maras father", "#MaraDrowns" or "Mara drowns¹".
- Letters in another form: full-width ("Ｍａｒａ"), half-width ("ﾊﾘｰ" for "ハリー"), styled ("𝐌𝐚𝐫𝐚"), or
  Persian for Arabic (U+06CC for U+064A).
- Ð (U+00D0) for Đ (U+0110), and a letter with a stroke other than ł, ø, đ and ħ, such as ŧ for t.
- The apostrophes ʹ (U+02B9), ʽ (U+02BD) and ꞌ (U+A78C), which count as letters.
- A Latin name that's joined to a Korean particle, as in "Harry가", or to 〆 or one of the repeat marks
  〱 to 〵.

The **plain screen** is the default. Keep it where a phrase's exact spelling or symbols matter, where
it should match inside a word, or where speed matters most, since it's tens of times faster.

## What's refused
A phrase that kept the line ending from its file, or was read in the wrong encoding, would hide
almost nothing, and a blank one would hide every space. So building either screen fails with
`DamagedPhrase { index, reason }` for the earliest such phrase, counting from 0. The reason is the
first of these that applies:

| `reason` | The phrase | The failure reads |
|-|-|-|
| `:empty` | is empty | `the phrase at index N is empty` |
| `:only_whitespace` | has only Unicode White_Space characters | `the phrase at index N is only whitespace` |
| `:starts_with_stray(char)` | starts with a stray character | `the phrase at index N starts with a stray U+XXXX` |
| `:ends_with_stray(char)` | ends with a stray character | `the phrase at index N ends with a stray U+XXXX` |
| `:contains(char)` | has U+0000 or U+FFFD anywhere, and `char` is the first | `the phrase at index N contains U+XXXX` |
| `:no_words` | has no words, on a word screen | `the phrase at index N has no words` |

The stray characters are tab (U+0009), line feed (U+000A), carriage return (U+000D) and the byte
order mark (U+FEFF). A phrase may have them inside it, and a text is never refused.

Not every wrong encoding leaves a U+0000 or a U+FFFD. A Russian word in UTF-16 that's read as UTF-8
may have neither, and nor does UTF-8 that's read as Latin-1.

## What a plain screen matches
A phrase is taken as written, and nothing is trimmed. **A space at either end of a phrase has to be
in the text too.** So " heir " is hidden in "their heir is", but not in "the heir."
- A phrase matches anywhere, even inside a word, so "poison" hides the start of "poisoned". It can
  be as short as one character.
- Capitals are ignored by Unicode's simple case folding, where both forms are the same size in UTF-8.
  That misses some everyday ones: Turkish İ for i and I for ı, German SS or ẞ for ß, and Greek
  capitals that drop their accents. So "katil" doesn't hide "KATİL".
- Spaces, line breaks, punctuation and accents have to be the same. ' isn't ’, and é isn't an e with
  a separate accent.
- To catch another spelling, list it as a phrase too.
- Matches that overlap or touch make one stretch. A stretch grows to cover whole characters as a
  reader sees them, such as a letter with its accents, a flag or a joined emoji.

## What a word screen matches
Phrases and texts are read alike, by characters as a reader sees them. Each is simplified:
1. It's decomposed (NFD).
2. It loses its default ignorable code points, its accents (U+0300 to U+036F), its Hebrew marks (the
   nonspacing ones from U+0591 to U+05C7), its Arabic marks (U+064B to U+065F, and U+0670), and any
   tatweel (U+0640).
3. Its case is fully folded, and then ı, ł, ø, đ and ħ become i, l, o, d and h.

If nothing is left, as with a soft hyphen, it's skipped. Otherwise its first code point decides:
- A letter or number in Han, Hiragana, Katakana, Thai, Lao, Khmer or Myanmar is a word by itself. So
  are the long vowel marks ー (U+30FC) and ｰ (U+FF70).
- A run of any other letters and numbers is one word.
- Anything else is a separator, so "Mara's" is two words. That includes the apostrophes ʼ (U+02BC)
  and ʻ (U+02BB), though Unicode calls them letters.

A phrase matches wherever its words are consecutive words of the text, whatever separates them in
either. A `*` straight after a word of a phrase lets it match every word that starts with it, so
`poison*` hides "poison" and "Poisoned", but not "unpoisoned". A match hides everything from its
first word to its last, and matches that overlap or touch make one stretch.

If a phrase's last word ends in Hangul, once it's simplified, it matches as if it had a `*`. So
"볼드모트" hides all of "볼드모트가", and "마라가 죽는다" all of "마라가 죽는다ㅠㅠ". **The price is that
"마라" hides "마라톤" too.** The earlier words still need a `*` to take an ending, as in `마라* 죽는다`.

## Speed
In a native build with vector instructions, the plain screen is usually tens of times faster than
the word screen. **In JavaScript it can be the slower one.** There it took 0.9 s for 7.8 MB, and the
word screen took 0.5 s. It also loses its lead on a book whose phrases have no rare letters to look
for, as in Hindi or Thai. A word screen slows down when many phrases and the text all repeat one
word. [bench/README.md](bench/README.md) has the times.

To see both screens at work, and a count of the candidates in 32 MB of discussion, run the demo:

    stet build demo/main.stet -o tmp/demo && tmp/demo

## How it works
On a plain screen:
1. Each phrase gets a cue, which is the few letters in it that seem rarest (cues.stet, sieve.stet).
   Its opening would make a poor one, since that's so often a name or "the".
2. Vector instructions screen 64 positions at a time for the cues (filter.stet). One gather covers
   the long ones (prints.stet), and lookups in registers cover the short ones (banks.stet). Readers
   who are further on get a filter with fewer phrases.
3. A cue says where a bucket might match. Phrases are grouped into buckets by their first three
   bytes, and only that bucket's phrases with that cue are compared in full (buckets.stet).

A text of over 512 KB is shared among the cores. `STET_CORES=1` keeps it on one.

A word screen reads the text once, on one core, and holds one word at a time (words.stet). Its
phrases are filed word by word in a tree, and each word of the text moves every partial match along
that (trie.stet). Its candidates are the words that fit the first word of some phrase.

## What's proved, and what's tested
The proofs cover every book, text, reader and limit. What they say of `hidden`'s stretches holds for
`search`'s too. They all leave out the same things:
- That a call returns and doesn't panic is only tested, and no speed is proved.
- They trust the compiler, including its vector instructions.
- They take the unicode library's word for what a capital or a character is. A character here is
  one as a reader sees it, which may be several code points.

A rule that's marked † or ‡ is proved only if one more fact is true, and that fact is only tested:
- **† Our table of capitals is complete and in order** (`has_every_form`). That's tested on every
  code point.
- **‡ The library's calls and our short cuts agree on where characters start**
  (`has_sound_characters`). That's tested on short generated texts.

### Both screens
Proved:
- The stretches are in order, lie inside the text, never overlap or touch, and never split a code
  point.
- No stretch splits a character. ‡
- `blacked_out` is the text with a run of blocks in place of each stretch.
- Building a screen fails exactly when a phrase has one of the faults under "What's refused". It
  names the earliest such phrase, and the first reason that applies.

Only tested:
- That a run has one block for each character.
- Which characters count as whitespace or as stray, on every code point, and each refusal's wording.
- The count of candidates, and that it doesn't depend on the reader's chapter.

### The plain screen
Proved, from `Screen.new` through the vector loops to the answer (`should_hide` in plain_screen.stet):
- Every match of a phrase from a later chapter is hidden, as "What a plain screen matches" defines
  a match. †
- Nothing else is hidden, apart from the rest of a character that a match is part of. ‡
- Moving ahead in the book never hides anything that was visible. † ‡

Only tested:
- `hidden`, `blacked_out` and `search` agree with a plain search that shares none of the package's
  code, on generated books in several scripts, and when a text is searched in pieces.
- Optimized builds agree with it too, on 32 MB of discussion and on English and Russian comments.
  test/large_texts.sh runs one with AVX-512, if the machine has it, and one without.
- The vector loops count no extra candidates, except up to four at the start of each piece of a
  large text. That they miss none is proved.
- A candidate is compared with few cues that don't fit it, in nine alphabets.

### The word screen
**Reading a text or a phrase as words is only tested.** That includes taking out capitals and
accents, finding where words start and end, and telling which have a `*` or end in Hangul. So a
misread word could let a spoiler through, or have a phrase refused for having no words.

Proved, of the words as they were read (`should_hide` in word_screen.stet):
- Every match of a phrase from a later chapter is hidden, and nothing else is.
- Two texts with the same words, once capitals and accents are out, have the same words hidden.
- Moving ahead in the book never hides anything that was visible.

Only tested:
- The words are those of a slow model that shares only the unicode library, on every code point and
  on generated texts.
- `hidden`, `blacked_out` and `search` agree with that model, on generated books in several scripts.
- An optimized build agrees with it on 2 MB each of English, Russian and Korean comments, and is
  right on 32 MB of one word or one run of separators (test/many_words.sh).
- Generated phrases are hidden with Korean endings, with or without accents and vowel marks, with
  any of nine apostrophes, and in Japanese where a plain screen finds them (tests/spellings.tests).

### Previews, on both screens
A preview hides what `hidden` does, so the gaps above apply to it too.

Proved (`previewed` in previews.stet):
- A preview is the text before the cut, with one █ in place of each stretch or part of one, and then
  … if it was cut. A limit of 0 or less gives "".
- A comment is cut at the same place for every reader, so the cut takes nothing away from one who
  moves ahead.
- A comment that's within a positive limit, and has no stretch to hide, is its own preview.

Only tested:
- **That a preview has no more characters than the limit,** and that the cut splits none. The
  unicode library does the counting, and nothing proves that it counts right. So previews are
  counted and compared with a slow model, on generated books and on code points that can join a █
  or a ….
- An optimized build gives the right previews of 32 MB texts (test/long_previews.sh).
