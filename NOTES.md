# Notes

## Open questions about the spec
- **Is the one rule for ditto marks enough for rule 8?** A mark still gets past it by pairing up with
  another quote, which is the limit that README.md gives. Refusing these would take a second rule,
  and would refuse some valid CSV.
  - A mark can close a cell that a stray quote opened on an earlier line, as in `"great bath`. The
    rows from one to the other are then read as one.
  - In a tab-separated row of nothing but marks, they can pair up into cells that hold only a tab.
    The row is skipped as blank. It could only have repeated the row above.

## Rules that must always hold
1. I'm told that one context is earlier than another only when a chain of recorded relations
   connects them, and I'm told that two are unconnected only when none does.
2. A find or a context's range never dates a layer below its own, even when the records contradict
   each other.
3. A context's earliest date is the latest `from` among the finds and ranges in it, or below it by
   trusted relations.
4. The evidence that I'm shown is real: it starts at the find or range that sets the date, and each
   step from there is a relation that somebody recorded.
5. Every contradiction is reported, as a loop of context numbers in which each step was recorded.
6. A filter only shortens the list. It never changes a date or hides a relation.
7. No record is silently dropped or guessed at, and my files are never changed.
8. A ditto mark never makes a record vanish, or makes one up.

## Other rules
- A context's number is unique across the whole site, and leading zeros don't count.
- "Directly" earlier or later means by one recorded relation, even if a longer chain implies it too.
- "Lies above" is the only relation: there's no "same as" or "abuts", and an extra column that says
  so is ignored.
- Nothing passes through a loop, so one wrong line cuts a sequence in two: in example/, topsoil 300
  isn't called later than natural 305.
- Dates never put two contexts in order.
- A relation that's recorded twice counts once. A context that's recorded above itself is a loop.
- A year needs its era. There's no year 0, BP isn't accepted, and a range can't run backward.
- A find with only a `to` dates nothing. A find whose `to` is before its context's earliest date is
  marked residual, and isn't a contradiction.
- If finds or ranges tie for a context's date, one in the context itself is cited, and none is cited
  in preference to one that's known to lie above it. Within one context, a find is cited first.
- If a find or a range would make a context's date later but for a disputed relation, the page names
  the latest such as not counted.
- A page shows its context's range, even half of one, whether or not that sets the date. A `to` that
  equals the earliest date doesn't conflict with it, and a conflict changes no date or relation.
- A range isn't a find, so it's in no list, count or filter of finds. The list says so if no finds
  were loaded, and adds that nothing is dated only if no context has a `from`.
- Loops that share contexts are one contradiction, shown by a shortest loop through its
  lowest-numbered context. Its other relations are listed under that, and each opens its own loop.
- `l` on a page that isn't in a loop leaves the pages, so `b` doesn't come back to it.
- Trenches and kinds of find that differ only in case are the same. The filter by kind of find keeps
  the contexts that hold such a find themselves.
- In a cell or a heading, any run of white space, such as a line break or a no-break space, is read
  as one space. Zero-width characters are kept, since some scripts need them.
- The separator is whichever of comma, semicolon, tab and bar gives the required headings. Blank
  rows are skipped, even above the headings. A heading may be repeated only if it's ignored.
- Every bad row is named in one run, except that a quote that's never closed hides the rows after
  it, a file's rows aren't checked until its headings are right, and the other files aren't checked
  until contexts.csv is right.
- A row is named by its first line, but a ditto mark by the line that it's on. The next line starts
  a new row.
- A narrow screen cuts a row's type, date or file and line before its context numbers.
- A page may cut a description or a find with "…". The whole record, which `i` opens, cuts nothing
  at 40 columns or more, and Esc returns from it to the page as it was left.
- A find's label, its kind and a context's trench can't be blank. Labels needn't be unique.
- Where the way forks, `u` and `d` move the cursor to the choices. They don't follow a disputed
  relation, though Enter opens one.
- The exit code is 1 if the records can't be loaded or there's no terminal, and 130 after Ctrl-C.
