# Reviews

## 2027-01-07, at b9d82f8
One small bug, in what a 40-column screen shows. No wrong order, date or count was found, and no
crash or long wait.

### What was tried
All of it was typed into the built program, on a terminal.
- 100 random sites with loops and "same as", against a model written for this review: on every page,
  with `a` on and off, the rows, counts, date, `u`, `d` and a comparison. All agreed.
- Sites of 100,000 contexts: a pit, a fan, loops of four shapes, 100,000 contradictions, and as many
  trenches and kinds of find. Also a description of 1 MB. Each loaded within 2 seconds, and no key
  took a second.
- Files that are empty, cut short, doubled, linked, or replaced while the browser is open. A
  byte-order mark, bare CRs, Latin-1, control characters, ditto marks and the largest numbers.
- Forks longer than the screen, full pages down to 40 by 24 and 80 by 16, long whole records, Urdu
  and Chinese text, and bursts of random keys and clicks while the window was resized.

### Bug: at 40 columns, the chain of evidence cuts a context's number because it has a type
contexts.csv, relations.csv and finds.csv:

    context,trench,type     upper,lower       find,context,kind,from,to
    1,A,pit                 1,120402          P1,12040,pottery,2600 BCE,2450 BCE
    12040,A,floor           120402,120403
    120402,A,floor          120403,12040
    120403,A,floor

On a screen of 40 by 24, type `g`, `1` and Enter.

- **Right:** the three steps name 120402, 120403 and 12040. NOTES.md says that a narrow screen cuts a
  row's type before its context numbers. There's room, since all three show whole if the types are
  blank.
- **Seen:** all three steps read `lies above 12040…`, so two of them seem to name another context.

It takes numbers of six digits, and is gone at 41 columns. A number is also cut where its row has
no room left: at 40 columns the loops screen reads `120405 lies above 1204…`, and with seven digits
the sequence reads `↓ below   120451…`.

### For the owner to decide
These follow README.md or NOTES.md, but could mislead someone.
1. **A same.csv that isn't found gets no warning,** though a finds.csv does. Name it `Same.csv`, on a
   disk where case matters, or make it a link to a missing file in the folder. With the row `2,12`,
   and 2 above a dated 3, context 12 is then undated, and "No chain of relations connects 12 and 3".
   Should the list say how many "same as" rows were loaded?
2. **A misnamed date column in contexts.csv is ignored without a word.** With the heading
   `date_from`, or `from` and a zero-width space, a context with 2200 BCE in that column is dated
   2600 BCE by a find below it. Should the ignored headings be named?
3. **Two stray quotes still swallow a row.** In finds.csv, end one row with `"Kot Diji rim`, and the
   next, a coin of 150 CE, with `diameter 1"`. The coin vanishes, and its layer is dated 2600 BCE.
   You've accepted this limit.
4. **A ditto mark that a spreadsheet saved is taken as a value.** Spreadsheets write it as `""""`,
   which you asked to have accepted in a description. As a trench it makes a trench called `"`, so
   the filter for trench A misses that context. Should it be refused as a trench or a kind of find?
5. **A loop lower down keeps a row on a page** (the open question in NOTES.md). With the relations
   `1,2`, `1,4`, `2,3`, `3,5`, `5,3` and `5,4`, `d` on 1 offers both 2 and 4, where the ticket's words
   would leave only 2. This seems the safer reading, since it hides nothing.
