# Notes

## Open questions about the spec
None.

## Rules that must always hold
README.md explains the words "step", "chain", "deposit", "loop", "trusted" and "disputed".

1. Every order and every date rests on a chain of recorded steps, none of them disputed. An order's
   chain has a "lies above", and a date's starts at the find or range that sets it, and is the
   evidence that I'm shown. I'm told that two contexts are unconnected only when no chain leads from
   either to the other.
2. A find or a context's range never dates a layer below its own, even when the records contradict
   each other. That covers every chain, except one that needs a disputed "same as".
3. A context's earliest date is the latest `from` among the finds and ranges in its deposit, or
   below that by trusted steps.
4. Every contradiction is reported, as a loop of context numbers in which each step was recorded,
   and at least one is a "lies above".
5. A filter only shortens the list. It never changes a date or hides a relation.
6. No record is silently dropped, made up or guessed at, and my files are never changed. That goes
   for ditto marks too, within the limit that README.md gives.
7. "Same as" only ever adds. No row of same.csv, right or wrong, loses or reverses an order that I'd
   be told without the file, or makes a date earlier or unknown.
8. Contexts that trusted "same as" steps join have one earliest date, and neither is called earlier
   than the other.
9. I'm told that nothing is known to lie below a context only when no context must be earlier than
   it, and that nothing is known to lie above it only when none must be later.
10. Unless `a` is on, `d` never offers me a context that must be earlier than another of its
    choices, and `u` never offers one that must be later than another. A disputed step never leaves
    a row out of a page, even as a "? above" or "? below" row. Leaving a row out changes no date,
    count of later or earlier contexts, or comparison.
11. The list warns me exactly when no "same as" was loaded, and exactly when contexts.csv has an
    unread column and no `from`. Neither stops the records from loading.
12. From 40 by 12 up, I can always see a comparison's whole verdict, and the row that Enter will
    choose in the list or a menu. A context number of up to seven digits is shown whole or not at
    all.

## Other rules
**Reading the records**
- A context's number is unique across the whole site, and leading zeros don't count.
- A find's label, its kind and a context's trench can't be blank. Labels needn't be unique.
- A year needs its era. There's no year 0, BP isn't accepted, and a range can't run backward.
- A relation or a "same as" that's recorded twice counts once, and is shown with its first line.
  A "same as" that names one context twice is refused.
- In a cell or a heading, any run of white space, such as a line break or a no-break space, is read
  as one space. Zero-width characters are kept, since some scripts need them.
- The separator is whichever of comma, semicolon, tab and bar gives the required headings. Blank
  rows are skipped, even above the headings. A heading may be repeated only if it's ignored.
- Every bad row is named in one run, except that a quote that's never closed hides the rows after
  it, a file's rows aren't checked until its headings are right, and the other files aren't checked
  until contexts.csv is right.
- A row is named by its first line, but a ditto mark by the line that it's on. The next line starts
  a new row.
- The exit code is 1 if the records can't be loaded or there's no terminal, and 130 after Ctrl-C.

**The list**
- Trenches and kinds of find that differ only in case are the same. The filter by kind of find keeps
  the contexts that hold such a find themselves.
- The warning that no finds were loaded adds that nothing is dated only if no context has a `from`.
- The unread headings are named in file order and in their own case, even if repeated. That warning
  may take two rows, and is cut after those. A zero-width character isn't drawn, so "from"
  itself may seem to be among them.

**Pages**
- A find or a range dates its whole deposit, but belongs to its own context's page alone. A range is
  in no list, count or filter of finds.
- The counts of later and earlier contexts, and `a`, take in all that any trusted chain orders. So
  where a trench stops at a street, `d` stays on the page, says how many contexts must be earlier,
  and points to `s`. `u` does likewise.
- Only a context's own relations are thinned, so one that has just one below it keeps it. The chain
  that leaves a row out may take a "same as", but two contexts of one deposit don't leave each other
  out. The disputed rows are always listed, and chains of evidence and loops still use every
  relation.
- A page lists "= same" and then "? same" just under its own row. "? same" is only for a context
  that one row of same.csv pairs with this one, and the whole record names only the "= same".
- Where the way forks, `u`, `d` and `s` move the cursor to the choices. They don't follow a disputed
  step, though Enter opens one. The count in their message has no commas, like the page's own.
- A page shows its context's range, even half of one, whether or not that sets the date. A `to` that
  equals the earliest date doesn't conflict with it, and a conflict changes no date or relation.
- A find whose `to` is before its context's earliest date is marked residual, and isn't a
  contradiction.
- If finds or ranges tie for the date of a context above a deposit, any of the deposit's contexts
  may be the one that's cited.

**Contradictions**
- A context that's recorded above itself is a loop, and a loop may take one "same as" both ways.
- Two contexts in one contradiction are each said to be above the other, unless trusted steps order
  them. That goes for the two of a disputed "same as" too. Any other order that needs a disputed
  step is said to be in doubt.
- If two contexts are recorded both as the same and as one above the other, a chain that could take
  either step takes the "lies above".
- A contradiction is shown by a shortest loop through its lowest-numbered context.
- The line that gives a page's loop shortens its steps to "above" and "same as", with no file.
- `l` on a page that isn't in a loop leaves the pages, so `b` doesn't come back to it.

**Small screens**
- A narrow screen cuts a row's type, date or file and line before its context numbers, and a step
  wraps if those still don't fit. Text that's cut stops before any number that its "…" would touch,
  even in a description, since that may name a context.
- A dialog is as wide as the screen, so that it can't cover half of a number.
- A message at the foot of the screen wraps, and a page that's too full is cut to make room for it.
- A page may cut a description or a find with "…", but the whole record cuts nothing at 40 columns
  or more.
