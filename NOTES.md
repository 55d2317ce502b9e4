# Notes

## Rules that must always hold
On both screens:

1. Moving ahead in the book never hides anything that I could see before, even in a preview.
2. The stretches come in order, lie inside the text, never overlap or touch, and never split a
   character, so my app can draw them in one pass.
3. Building a screen fails exactly when some phrase is damaged in one of the ways that README.md
   lists for that screen. The failure names the earliest such phrase, and the first of those reasons
   that applies to it. A text is never refused.

On a plain screen:

4. Every occurrence of a phrase from a chapter that I haven't reached is hidden, even if it overlaps
   another or ends the text. The phrase is taken as written, with nothing trimmed. Nothing else is
   hidden, apart from the rest of a character that a spoiler is part of.

On a word screen:

5. Every match from a chapter that I haven't reached is hidden, from the first character of its
   first word to the last character of its last, in a text of any size. Nothing else is hidden.
   README.md defines a match by simplified words alone, so two texts with the same ones have the
   same words hidden, however they're spaced, punctuated, capitalized or accented.

In a preview, on both screens:

6. A preview never fails, and never has more characters than a positive limit allows. Any other
   limit gives an empty one.
7. A comment is cut only if it has more characters than the limit as it was typed, and then it
   always is. So one that's within the limit, and has nothing to hide, is its own preview.
8. A preview shows nothing of a hidden stretch but one █, even if the cut falls inside the stretch.

## Other rules
- A chapter can be any integer, so a prologue can be 0 or below.
- A phrase that the reader has reached shelters nothing, not even a later spoiler inside it. So one
  that's listed under several chapters stays hidden until the last of them. On a word screen, so do
  phrases that have the same simplified words.
- A word starts with another if its simplified code points do, so `하*` matches 한, and `stras*`
  matches Straße. So a Korean phrase's last syllable may gain a final consonant, as "마라" hides "마란".
- Whether a `*` comes straight after a word is judged once the phrase is simplified. So a skipped
  character, such as a soft hyphen, may come between them, and a `*` with an accent or a variation
  selector counts. The keycap emoji and the full-width ＊ are only separators.
- The old Afrikaans letter ŉ (U+0149) is a separator, since it's simplified to U+02BC and an n.
- The count of candidates depends on the phrases and the text, and not on the reader's chapter. It
  reports the work done, so a later version of the package may count differently, though it will
  hide the same stretches.
