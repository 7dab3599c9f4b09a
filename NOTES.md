# Notes

## Open questions about the spec
- **What does a loop do to the contexts around it?** The spec only says to show it. In a loop each
  context is both above and below the others, so following it would let a find date a layer beneath
  it. Every relation that is part of a loop is therefore *disputed*: it's shown, but it puts nothing
  in order and carries no date until the records are mended. The rest of the site works as usual.
- **Whose are the date ranges?** They're taken to be the finds'. A layer that was dated directly,
  as by radiocarbon, gets its date by listing the sample as a find.
- **What form do the records take?** The spec gives none, so they're CSV files, as a spreadsheet
  saves them. "Lies above" is the only relation: there's no "same as" or "abuts".

## Rules that must always hold
1. I'm told that one context is earlier than another only when a chain of recorded relations
   connects them, and I'm told that two are unconnected only when none does.
2. A find never dates a layer below its own, even when the records contradict each other.
3. A context's earliest date takes account of every datable find in it or below it, unless the only
   way down to that find is by a disputed relation.
4. The evidence that I'm shown is real: it starts at the find that sets the date, and each step from
   there is a relation that somebody recorded.
5. Every contradiction is reported, as a loop of context numbers in which each step was recorded.
6. A filter only shortens the list. It never changes a date or hides a relation.
7. No record is silently dropped or guessed at, and my files are never changed.
