# spoilers

This Stet package lets a reading app show reviews and comments without giving away the plot. The app
lists a book's plot phrases, each with the chapter that reveals it. The package then finds those
that a reader hasn't reached, and says which stretches of a comment to black out.

## Screen a comment
Add the package to your project with `stet add DIR books/spoilers`, where DIR is this folder. Build
one screen for each book, and use it for every reader and every comment.

```stet
import books/spoilers { Phrase, Screen, WordScreen }

fn main() {
  phrases = [Phrase { text: "the twin", chapter: 3 }, Phrase { text: "Mara drowns", chapter: 7 }]
  comment = "The twin was obvious, but MARA DROWNS?"

  // This reader has finished chapter 4.
  screen = Screen.new(phrases)
  Console.print(screen.blacked_out(comment, reached: 4))
  for stretch in screen.hidden(comment, reached: 4) {
    Console.print("Bytes {stretch.start}..{stretch.end} are hidden.")
  }

  // A word screen also finds a phrase that's typed with other spacing, punctuation or accents.
  by_words = WordScreen.new(phrases)
  Console.print(by_words.blacked_out("So Mára... drowns!", reached: 4))
}
```

That program prints:

```text
The twin was obvious, but ███████████?
Bytes 26..37 are hidden.
So ██████████████!
```

Building a screen fails if a phrase is [damaged](#whats-refused). Both screens have these calls:

| Call | What it does |
|-|-|
| `hidden(text, reached)` | It returns the byte ranges that hold a phrase from a chapter after `reached`. |
| `blacked_out(text, reached)` | It returns the text with a █ in place of each hidden character. |
| `preview(text, reached, limit)` | It returns at most `limit` characters, for a row of a list. |
| `search(text, reached)` | It returns `hidden`'s ranges, and counts the candidates, which are the places that needed a closer look. |

Matches that overlap or touch make one stretch. A character here is one as a reader sees it, such as
a letter with its accents, a flag or a joined emoji, and a stretch always covers whole ones. To
protect the chapter that a reader is partway through, pass the last one that they finished.

**Screen the text that the reader will see.** Markup or an HTML entity inside a spoiler lets it
through either screen, as in `Mara <i>drowns</i>` or `Mara&#39;s father`.

## Which screen to choose
Choose a **word screen** (`WordScreen`) for what readers type. The phrases "Mara's father" and
"Élodie dies" then hide "Mara’s father" and "Elodie \*dies\*", and "heir" leaves "their" alone.

The **plain screen** (`Screen`) is the default. Keep it where a phrase's exact spelling or symbols
matter, where it should match inside a word, or where [speed](#speed) in a native build matters most.

Each screen misses some spellings. To catch one, list it as a phrase too.

### What a plain screen matches
A phrase matches anywhere, even inside a word, so "poison" hides the start of "poisoned". It can be
as short as one character.
- A phrase is taken as written, and nothing is trimmed. **A space at either end has to be in the text
  too,** so " heir " is hidden in "their heir is", but not in "the heir."
- Spaces, line breaks, punctuation and accents have to be the same. So ' isn't ’, and é isn't an e
  with a separate accent.
- Capitals are ignored by Unicode's simple case folding, where both forms are the same size in UTF-8.
  That misses Turkish İ for i and I for ı, German SS or ẞ for ß, and Greek capitals that drop their
  accents. So "katil" doesn't hide "KATİL".

### What a word screen matches
A phrase matches wherever its words are consecutive words of the text, whatever their capitals and
accents, and whatever separates them. Everything from the first word to the last is hidden.
- A `*` straight after a word of a phrase lets it match every word that starts with it. So `poison*`
  hides "poison" and "Poisoned", but not "unpoisoned".
- A last word that ends in Hangul, once it's [simplified](#how-a-word-screen-reads-words), matches
  as if it had a `*`. So "볼드모트" hides all of "볼드모트가". The earlier words still need a `*` to
  take an ending, as in `마라* 죽는다`.

**It can hide too much:**
- A match can cross a full stop, so "Mara drowns" is hidden in "I love Mara. Drowns me." It can cross
  a line break too, so screen unrelated comments one by one.
- Words that differ only by an accent are alike, such as "résumé" and "resume", or "мой" and "мои".
- A phrase's symbols count for nothing, so "C++" hides every "C" that's a word by itself.
- Markdown's stars in a phrase count as a `*`, so `*Mara* drowns` hides "Marathon drowns".
- A Korean phrase takes any ending, so "마라" hides "마라톤" too.

**It lets these spellings through:**
- It misses words that are divided otherwise, as in "Maras father", "#MaraDrowns" or "Mara drowns¹".
- It misses letters in another form, whether full-width ("Ｍａｒａ"), half-width ("ﾊﾘｰ" for "ハリー"),
  styled ("𝐌𝐚𝐫𝐚"), or Persian for Arabic (U+06CC for U+064A).
- It doesn't take Ð (U+00D0) for Đ (U+0110). It also keeps the stroke on any letter but ł, ø, đ and ħ,
  so ŧ isn't t.
- It counts the apostrophes ʹ (U+02B9), ʽ (U+02BD) and ꞌ (U+A78C) as letters, so "Mara's father"
  misses "Maraʹs father".
- It misses a Latin name that's joined to a Korean particle, as in "Harry가", or to 〆 or one of the
  repeat marks 〱 to 〵.

## Previews
In a preview each hidden stretch is a single █, and the rest is as it was typed, line breaks
included. A comment that has more than `limit` characters **as it was typed** keeps its first
`limit - 1`, and ends with …. A limit of 0 or less gives "". These are the previews of the example's
comment, which has 38 characters:

| `reached` | A limit of 40 | A limit of 30 |
|-|-|-|
| 2 | █ was obvious, but █? | █ was obvious, but █… |
| 4 | The twin was obvious, but █? | The twin was obvious, but █… |
| 7 | The twin was obvious, but MARA DROWNS? | The twin was obvious, but MAR… |

So a preview with a █ may be cut and still have room to spare. If that room were filled, moving ahead
in the book would push words that the reader had seen off the row.

The whole comment is screened before it's cut, so a spoiler that's cut in two stays hidden. A
spelling that `hidden` misses shows in a preview too. On a word screen, a cut can also spell a phrase
that the comment doesn't have, as "heirloom" becomes "heir…".

## What's refused
A phrase that kept the line ending from its file, or was read in the wrong encoding, would hide
almost nothing, and a blank one would hide every space. So building either screen fails with
`DamagedPhrase { index, reason }` for the earliest such phrase, counting from 0. The reason is the
first of these that applies:

| `reason` | The phrase | The failure reads |
|-|-|-|
| `:empty` | is empty | `the phrase at index N is empty` |
| `:only_whitespace` | has only Unicode White_Space characters | `the phrase at index N is only whitespace` |
| `:starts_with_stray(char)` | starts with a stray character | `the phrase at index N starts with a stray U+XXXX` |
| `:ends_with_stray(char)` | ends with a stray character | `the phrase at index N ends with a stray U+XXXX` |
| `:contains(char)` | has U+0000 or U+FFFD anywhere, and `char` is the first | `the phrase at index N contains U+XXXX` |
| `:no_words` | has no words, on a word screen | `the phrase at index N has no words` |

The stray characters are tab (U+0009), line feed (U+000A), carriage return (U+000D) and the byte
order mark (U+FEFF). A phrase may have them inside it, and a text is never refused.

Not every wrong encoding leaves a U+0000 or a U+FFFD. A Russian word in UTF-16 that's read as UTF-8
may have neither, and nor does UTF-8 that's read as Latin-1.

## What's proved, and what's only tested
The proofs cover every book, text, reader and limit, and what they say of `hidden` holds for
`search`'s stretches too. They trust the compiler, including its vector instructions, and they take
the unicode library's word for what a capital or a character is. It's only tested that a call returns
without a panic, and no speed is proved.

A rule that's marked † or ‡ is proved only if one more fact is true, and that fact is only tested:
- **† Our table of capitals is complete and in order** (`has_every_form`). That's tested on every
  code point.
- **‡ The library's calls and our short cuts agree on where characters start**
  (`has_sound_characters`). That's tested on short generated texts.

These rules are **proved**:
- Moving ahead in the book never hides anything that was visible (†‡ on a plain screen).
- The stretches are in order, lie inside the text, never overlap or touch, and never split a code
  point. They never split a character either (‡).
- A plain screen hides every match of a phrase from a later chapter (†). It hides nothing else, apart
  from the rest of a character that a match is part of (‡).
- Given the words as it read them, a word screen hides every match of a phrase from a later chapter,
  and nothing else. Two texts that it reads as the same words have the same words hidden.
- `blacked_out` is the text with a run of blocks in place of each stretch.
- A preview is the text before the cut, with one █ in place of each stretch or part of one, and then
  … if it was cut. The cut is at the same place for every reader. A limit of 0 or less gives "", and
  a comment that's within a positive limit, with nothing to hide, is its own preview.
- Building a screen fails exactly when a phrase is damaged. The failure names the earliest such
  phrase, and the first reason that applies.

These are **only tested**:
- **A word screen reads words correctly.** That includes taking out capitals and accents, finding
  where words start and end, and telling which have a `*` or end in Hangul. A misread word could let
  a spoiler through, or have a phrase refused for having no words. The reading is compared with a
  slow model on every code point, and tests/spellings.tests tries everyday spellings with no model.
- **A preview has no more characters than the limit,** and its cut splits none. The unicode library
  does the counting, and nothing proves that it counts right.
- A run of blocks has one for each character.
- The right code points count as whitespace or as stray, and each refusal is worded as above.
- The count of candidates is right, and doesn't depend on the reader's chapter. A plain screen may
  count up to four extra at the start of each piece of a large text.

Both screens are also compared with slow models that share none of the package's code, on generated
books in several scripts. The scripts in test/ run optimized builds on texts of up to 32 MB, and try
the plain screen with and without AVX-512. Only x86 processors have been tested.

## Speed
In a native build with vector instructions, the plain screen is usually tens of times faster than
the word screen. **In JavaScript it can be the slower one.** There it took 0.9 s for 7.8 MB, and the
word screen took 0.5 s. It also loses much of its lead when the phrases have no rare letters to look
for, as in Hindi or Thai. A word screen slows down when long phrases and the text all repeat one
word. [bench/README.md](bench/README.md) has the times.

To see both screens at work, and a count of the candidates in 32 MB of discussion, run the demo:

    stet build demo/main.stet -o tmp/demo && tmp/demo

## How it works
A plain screen works in three steps, whose terms are explained at the top of sieve.stet:
1. Each phrase gets a cue, which is the few letters in it that seem rarest.
2. Vector instructions look for the cues at 64 positions at a time. One gather covers the long cues
   (prints.stet), and lookups in registers cover the short ones (banks.stet). If a book has too many
   short ones for that, they go in the crowd, which hashes every position (crowd.stet).
3. Phrases are grouped into buckets by their first three bytes. Where a cue is found, only the
   phrases with that cue in one bucket are compared in full (buckets.stet).

It shares a text of over 512 KB among the cores, unless `STET_CORES=1` is set.

A word screen reads the text once, on one core. Its phrases are filed word by word in a tree, and
each word of the text moves every partial match along that (trie.stet). Its candidates are the words
that fit the first word of some phrase.

### How a word screen reads words
Phrases and texts are read alike, one character at a time. Each character is simplified:
1. It's decomposed (NFD).
2. It loses its default ignorable code points, its accents (U+0300 to U+036F), its Hebrew marks (the
   nonspacing ones from U+0591 to U+05C7), its Arabic marks (U+064B to U+065F, and U+0670), and any
   tatweel (U+0640).
3. Its case is fully folded, and then ı, ł, ø, đ and ħ become i, l, o, d and h.

If nothing is left, as with a soft hyphen, it's skipped. Otherwise its first code point decides:
- A letter or number in Han, Hiragana, Katakana, Thai, Lao, Khmer or Myanmar is a word by itself. So
  are the long vowel marks ー (U+30FC) and ｰ (U+FF70).
- A run of any other letters and numbers is one word.
- Anything else is a separator, so "Mara's" is two words. That includes the apostrophes ʼ (U+02BC)
  and ʻ (U+02BB), though Unicode calls them letters.
