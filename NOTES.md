# Notes

## Open questions
- **Should a spoiler be hidden when it's typed a little differently?** The spec asks for exactly a
  plain search, so we show it. "Mara drowns" stays visible with a line break, two spaces or a
  no-break space in it. So does "Mara’s twin" for "Mara's twin", and "Élodie" with a separate accent.
  Treating those as the same would hide more spoilers, but no longer be a plain search.
- **Are Turkish, German or Greek books expected?** Capitals are our call, and we miss "KATİL" for
  "katil", "KIZI" for "kızı", "GROSSVATER" for "Großvater" and "ΠΕΘΑΙΝΕΙ" for "πεθαίνει". An app can
  list those too. Catching them here would need matches that differ in size from their phrases.
- **Should a phrase with stray whitespace be trimmed or refused?** We take it as written. So one that
  kept the CR from its line in a file hides almost nothing, and " " hides every space, with no warning.
- **What is a "character"?** The spec wants exactly what a plain search finds, and also no split
  characters. The two disagree when a match ends inside what a reader sees as one character, as
  "cafe" does in a "café" whose accent is a separate code point. We hide the whole character.
- **Has a reader "reached" the chapter that they're partway through?** We take the spec at its word:
  a reader at chapter 5 sees chapter 5's phrases. An app that wants to protect the chapter in
  progress passes the last one that was finished.
- **Does any caller rely on the exact count of candidates?** We take it as a report of the work
  done, so it changes whenever the screen is tuned. The stretches never do.

## Rules that must always hold
1. No spoiler gets through. Every occurrence of a phrase from a chapter that I haven't reached is
   hidden, even if it overlaps another or ends the text.
2. Nothing else is hidden, apart from the rest of a character that a spoiler is part of.
3. Moving ahead in the book never hides anything that I could see before.
4. Blacking out never splits a character.
5. The stretches come in order, lie inside the text, and never overlap or touch, so my app can draw
   them in one pass.

## Other rules
- A chapter can be any integer, so a prologue can be 0 or below.
- A phrase that's listed under several chapters stays hidden until the last of them.
- A phrase that the reader has reached doesn't shelter a later spoiler inside it.
- The count of candidates depends on the phrases and the text, and not on the reader's chapter.
