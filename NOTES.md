# Notes

## Open questions
- Should a word screen treat these like their neighbors in README.md's rules? For now it doesn't,
  since those rules name exact code points, and each of these can let a spoiler through:
  - Ð (U+00D0), which looks like Đ and is typed for it, and other letters with a stroke, such as ŧ.
  - 〆 and the repeat marks 〱 to 〵, which join a Latin letter beside them.
  - The apostrophes ʹ (U+02B9), ʽ (U+02BD) and ꞌ (U+A78C), which count as letters.
  - A Korean particle after a Latin name, so that "Harry" misses "Harry가".

## Rules that must always hold
On both screens:
1. Moving ahead in the book never hides anything that I could see before, even in a preview.
2. Blacking out never splits a character.
3. The stretches come in order, lie inside the text, and never overlap or touch, so my app can draw
   them in one pass.
4. Building a screen fails exactly when some phrase is empty, is only whitespace, starts or ends
   with a stray character (a tab, a line feed, a carriage return or a byte order mark), contains
   U+0000 or U+FFFD, or, for a word screen alone, has no words. A text is never refused.
5. The failure names the earliest such phrase, and the first of those reasons that applies to it. Of
   U+0000 and U+FFFD, it names the one that comes first in the phrase.

On a plain screen:

6. No spoiler gets through. Every occurrence of a phrase from a chapter that I haven't reached is
   hidden, even if it overlaps another or ends the text.
7. Nothing else is hidden, apart from the rest of a character that a spoiler is part of.
8. Every phrase of a book that's accepted is taken as written. Nothing is trimmed.

On a word screen:

9. Every match from a chapter that I haven't reached is hidden, and nothing else, in a text of any
   size. A phrase matches where its words are consecutive words of the text, and a word with a `*`
   after it matches any that starts with it. So does a phrase's last word, if its last simplified
   code point is Hangul. A match runs from the first character of its first word to the last
   character of its last.
10. Two texts with the same simplified words have the same words hidden, however they're spaced,
    punctuated, capitalized or accented.

In a preview, on both screens:

11. A preview never has more characters than a positive limit allows. Any other limit gives an empty
    one, and a preview never fails.
12. A comment that's within the limit, and has nothing to hide, is its own preview.
13. A preview shows nothing of a hidden stretch but one █, even if the cut falls inside the stretch.
14. A comment is too long for its preview if it has more characters than the limit as it was typed,
    and not once each stretch is one █. So a row with a █ may be cut and have room to spare.

## Other rules
- A chapter can be any integer, so a prologue can be 0 or below.
- A phrase that's listed under several chapters stays hidden until the last of them. On a word
  screen, so do phrases that have the same simplified words.
- A phrase that the reader has reached doesn't shelter a later spoiler inside it.
- Both screens accept a phrase that ends with a space, a no-break space or a zero-width space, if
  nothing else is wrong with it.
- A word starts with another if its simplified code points do, so `하*` matches 한, and `stras*`
  matches Straße. So a Korean phrase's last syllable may gain a final consonant, as "마라" hides "마란".
- Whether a `*` comes straight after a word is judged once the phrase is simplified. So a skipped
  character, such as a soft hyphen, may come between them, and a `*` with an accent or a variation
  selector counts. The keycap emoji and the full-width ＊ are only separators.
- The old Afrikaans letter ŉ (U+0149) is a separator, since it's simplified to U+02BC and an n.
- The count of candidates depends on the phrases and the text, and not on the reader's chapter.
- That count reports the work done, so it may change when the screen does. The stretches never do.
