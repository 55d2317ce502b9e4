# Reviews

## 2027-01-07, at dc70fab
**No bug found.**

### What I tried
All of it went through programs that import the package, which aren't committed.
- Both screens' `hidden`, `search`, `blacked_out` and `preview`, against a model in Python that has
  its own Unicode tables, and so shares nothing with the package or its tests. That was 4,500
  generated books of up to 500 phrases with 36,000 comments, and 105 texts of 30,000 pieces each.
  They had many scripts, flags, joined emoji, conjuncts, invisible characters, overlapping phrases,
  and the largest and smallest chapters and limits. Every answer agreed, with AVX-512, without it
  and on one core, and no preview was over its limit.
- Some 2,900 characters that have a capital or a small form, each as a phrase against all of them.
- Runs of 100,000 and 800,000 flags, joiners, conjuncts, soft hyphens and mixed accents, books of
  20,000 phrases or of 500 very short ones, and a phrase of 1 MB. The time grew in step with the
  text, and no call took a second.
- A spoiler at the very end of a 4.3 GB text, and 32 readers sharing each screen at once.
- Damaged phrases, the demo, and README.md's example, which runs and can be released.

### For the owner to decide
Each of these follows the rules as they're written, but could hurt a reader.
1. **A preview is cut even where all of it would fit.** This is the open question in NOTES.md. With
   the phrase "Mara drowns in the lake" and a limit of 12, "Mara drowns in the lake, sadly" gives
   "█…", though "█, sadly" has 8 characters. With the phrase "Mara drowns" and a limit of 8, "So
   Mara drowns" gives "So █…", whose … promises more when there's nothing more to read.
2. **A word screen lets these spellings through.** README.md's "three limits" don't warn of them,
   and it says that words that differ only by an accent are alike.

   | Phrase | Text that stays visible | What differs |
   |-|-|-|
   | Łukasz dies, Søren dies | Lukasz dies, Soren dies | A stroke isn't an accent |
   | مات, מת | مَاتَ, מֵת | Arabic and Hebrew vowel marks are kept |
   | Mara's father, дев'ять | Maraʼs father, девʼять | The apostrophe U+02BC is a letter |
   | 犯人はハリー | 犯人はハリーwww, 犯人はハリーーー | ー joins a Latin letter or another ー |
   | Mara drowns | Mara drowns¹ | A footnote's number joins the word |
   | Mara drowns, ダンブルドア | Ｍａｒａ drowns, 𝐌𝐚𝐫𝐚 drowns, ﾀﾞﾝﾌﾞﾙﾄﾞｱ | Widths and styled letters are kept |

   A plain screen does hide the texts with ー and ¹.
3. **On a word screen, a cut can spell a phrase.** With the phrase "heir" and a limit of 9, "The
   heirloom is lost" gives "The heir…". The comment has no match, so nothing real is given away.
4. **A phrase with Markdown's stars hides too much** on a word screen, with no refusal.
   `*Mara* drowns` hides "Marathon drowns".
5. **The limit doesn't bound a row's height or direction.** Line breaks stay, as the ticket asks, so
   "a\n\n\nb" is its own preview at a limit of 5. So do a letter's 50 stacked accents, and a
   right-to-left override (U+202E).

The gaps that README.md names for a plain screen are as it says: "katil" misses "KATİL", and "Mara
drowns " with its last space misses "Mara drowns."
