# Notes

## Open questions
None.

## Rules that must always hold
1. No spoiler gets through. Every occurrence of a phrase from a chapter that I haven't reached is
   hidden, even if it overlaps another or ends the text.
2. Nothing else is hidden, apart from the rest of a character that a spoiler is part of.
3. Moving ahead in the book never hides anything that I could see before.
4. Blacking out never splits a character.
5. The stretches come in order, lie inside the text, and never overlap or touch, so my app can draw
   them in one pass.
6. Building a screen fails exactly when some phrase is empty, is only whitespace, or starts or ends
   with a stray character: a tab, a line feed, a carriage return or a byte order mark.
7. The failure names the earliest such phrase, and its reason.
8. Every phrase of a book that's accepted is taken as written. Nothing is trimmed.

## Other rules
- A chapter can be any integer, so a prologue can be 0 or below.
- A phrase that's listed under several chapters stays hidden until the last of them.
- A phrase that the reader has reached doesn't shelter a later spoiler inside it.
- The count of candidates depends on the phrases and the text, and not on the reader's chapter.
- That count reports the work done, so it may change when the screen does. The stretches never do.
