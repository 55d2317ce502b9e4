# Reviews

## 2027-01-07, at dc70fab
**No bug found.**

### What I tried
All of it went through programs that import the package, which aren't committed.
- Both screens' `hidden`, `search`, `blacked_out` and `preview`, against a model in Python that has
  its own Unicode tables, and so shares nothing with the package or its tests. That was 4,500
  generated books of up to 500 phrases with 36,000 comments, and 105 texts of 30,000 pieces each.
  They had many scripts, flags, joined emoji, conjuncts, invisible characters, overlapping phrases,
  and the largest and smallest chapters and limits. Every answer agreed, with AVX-512, without it
  and on one core, and no preview was over its limit.
- Some 2,900 characters that have a capital or a small form, each as a phrase against all of them.
- Runs of 100,000 and 800,000 flags, joiners, conjuncts, soft hyphens and mixed accents, books of
  20,000 phrases or of 500 very short ones, and a phrase of 1 MB. The time grew in step with the
  text, and no call took a second.
- A spoiler at the very end of a 4.3 GB text, and 32 readers sharing each screen at once.
- Damaged phrases, the demo, and README.md's example, which runs and can be released.

### For the owner to decide
Each of these follows the rules as they're written, but could hurt a reader.
1. **A preview is cut even where all of it would fit.** This is the open question in NOTES.md. With
   the phrase "Mara drowns in the lake" and a limit of 12, "Mara drowns in the lake, sadly" gives
   "█…", though "█, sadly" has 8 characters. With the phrase "Mara drowns" and a limit of 8, "So
   Mara drowns" gives "So █…", whose … promises more when there's nothing more to read.
2. **A word screen lets these spellings through.** README.md's "three limits" don't warn of them,
   and it says that words that differ only by an accent are alike.

   | Phrase | Text that stays visible | What differs |
   |-|-|-|
   | Łukasz dies, Søren dies | Lukasz dies, Soren dies | A stroke isn't an accent |
   | مات, מת | مَاتَ, מֵת | Arabic and Hebrew vowel marks are kept |
   | Mara's father, дев'ять | Maraʼs father, девʼять | The apostrophe U+02BC is a letter |
   | 犯人はハリー | 犯人はハリーwww, 犯人はハリーーー | ー joins a Latin letter or another ー |
   | Mara drowns | Mara drowns¹ | A footnote's number joins the word |
   | Mara drowns, ダンブルドア | Ｍａｒａ drowns, 𝐌𝐚𝐫𝐚 drowns, ﾀﾞﾝﾌﾞﾙﾄﾞｱ | Widths and styled letters are kept |

   A plain screen does hide the texts with ー and ¹.
3. **On a word screen, a cut can spell a phrase.** With the phrase "heir" and a limit of 9, "The
   heirloom is lost" gives "The heir…". The comment has no match, so nothing real is given away.
4. **A phrase with Markdown's stars hides too much** on a word screen, with no refusal.
   `*Mara* drowns` hides "Marathon drowns".
5. **The limit doesn't bound a row's height or direction.** Line breaks stay, as the ticket asks, so
   "a\n\n\nb" is its own preview at a limit of 5. So do a letter's 50 stacked accents, and a
   right-to-left override (U+202E).

The gaps that README.md names for a plain screen are as it says: "katil" misses "KATİL", and "Mara
drowns " with its last space misses "Mara drowns."

## 2027-01-07, at 98cb214
**No bug found.** This review looked where the one above didn't.

### What I tried
The callers aren't committed.
- Both screens' four calls from JavaScript, Wasm and Python, against a model that uses node's
  Unicode 17. That was 2,000 books of up to 500 phrases in 18 alphabets, with 16,000 comments. Every
  answer agreed, and all three builds counted the same total of candidates.
- A web page that imports the package, in a test and as a release. A server that keeps both screens
  as constants, with 16 callers at once and a text of 3 MB.
- 1.5 million texts with a known answer: slices that cut a match at each end, and matches across
  the places where a large text's pieces meet. They were right with AVX-512, without it, with
  `--min` and on WASI.
- Texts that start or end right beside unreadable memory, from C. Nothing read past them.
- Times in JavaScript and Wasm for 12 kinds of text from 50 to 800 KB, which grew in step with the
  text, and one text of 32 MB. Native times for 50 odd books, such as 500 near copies of one phrase
  or a book in another language than its comments.

Not tried: ARM, macOS or Windows, whose runtimes aren't on this machine. RISC-V builds, but I
couldn't run it.

### For the owner to decide
These follow the rules as they're written. The five above still stand.
1. **A word screen misses everyday Korean.** Particles and the common ㅠㅠ and ㅋㅋ join the word before
   them. So "볼드모트" misses "볼드모트가 범인", and "마라가 죽는다" misses "마라가 죽는다ㅠㅠ". A plain
   screen hides both, and a `*` after the phrase helps. But README.md recommends the word screen for
   what readers type, with no warning.
2. **Markup lets a spoiler through on both screens.** "Mara drowns" misses `Mara <i>drowns</i>`,
   `Mara&nbsp;drowns` and `[Mara](https://x.example/m) drowns`, and "Mara's father" misses
   `Mara&#39;s father`. README.md shows that Markdown's stars are handled, and doesn't say to screen
   a comment before it's escaped or turned into HTML.
3. **Both screens let these spellings through too.** README.md warns of such things for a plain
   screen, but says that a word screen matches whatever separates the words.

   | Phrase | Text that stays visible | What differs on a word screen |
   |-|-|-|
   | Mara's father, Mara drowns, 1000 years | Maras father, #MaraDrowns, 1,000 years | The words divide differently |
   | Mara drowns | The same, with U+200B for the space | A zero-width space joins words |
   | علی, مات | علي, مـات | Persian and Arabic yeh differ, and a tatweel is a letter |

4. **Some damaged phrases are still accepted,** and then miss their spoiler. "Mara" with a NUL after
   each letter, as when a UTF-16 file is read as UTF-8, misses "Mara" on both screens. On a plain
   screen, "Mara drowns" that ends with a NUL, a U+2028, or a CR and a space misses "Mara drowns."
5. **In JavaScript, the plain screen isn't "tens of times faster".** Each screen took about 3.7 s for
   32 MB there. In Wasm the plain one took 0.17 s, and the word screen 0.78 s.
6. **Two contrived books are slow.** With 500 phrases that are each six of `h*`, `ha*` and `ha`, a
   word screen takes 4.5 s for each MB of "ha ha ha". With 500 copies of one Russian phrase, a plain
   screen takes 1.2 s for each MB of near misses, on one core. I found no likely book that's as slow.
