# Reviews

## 2027-01-07, at b9d82f8
One small bug, in what a 40-column screen shows. No wrong order, date or count was found, and no
crash or long wait.

### What was tried
All of it was typed into the built program, on a terminal.
- 100 random sites with loops and "same as", against a model written for this review: on every page,
  with `a` on and off, the rows, counts, date, `u`, `d` and a comparison. All agreed.
- Sites of 100,000 contexts: a pit, a fan, loops of four shapes, 100,000 contradictions, and as many
  trenches and kinds of find. Also a description of 1 MB. Each loaded within 2 seconds, and no key
  took a second.
- Files that are empty, cut short, doubled, linked, or replaced while the browser is open. A
  byte-order mark, bare CRs, Latin-1, control characters, ditto marks and the largest numbers.
- Forks longer than the screen, full pages down to 40 by 24 and 80 by 16, long whole records, Urdu
  and Chinese text, and bursts of random keys and clicks while the window was resized.

### Bug: at 40 columns, the chain of evidence cuts a context's number because it has a type
contexts.csv, relations.csv and finds.csv:

    context,trench,type     upper,lower       find,context,kind,from,to
    1,A,pit                 1,120402          P1,12040,pottery,2600 BCE,2450 BCE
    12040,A,floor           120402,120403
    120402,A,floor          120403,12040
    120403,A,floor

On a screen of 40 by 24, type `g`, `1` and Enter.

- **Right:** the three steps name 120402, 120403 and 12040. NOTES.md says that a narrow screen cuts a
  row's type before its context numbers. There's room, since all three show whole if the types are
  blank.
- **Seen:** all three steps read `lies above 12040…`, so two of them seem to name another context.

It takes numbers of six digits, and is gone at 41 columns. A number is also cut where its row has
no room left: at 40 columns the loops screen reads `120405 lies above 1204…`, and with seven digits
the sequence reads `↓ below   120451…`.

### For the owner to decide
These follow README.md or NOTES.md, but could mislead someone.
1. **A same.csv that isn't found gets no warning,** though a finds.csv does. Name it `Same.csv`, on a
   disk where case matters, or make it a link to a missing file in the folder. With the row `2,12`,
   and 2 above a dated 3, context 12 is then undated, and "No chain of relations connects 12 and 3".
   Should the list say how many "same as" rows were loaded?
2. **A misnamed date column in contexts.csv is ignored without a word.** With the heading
   `date_from`, or `from` and a zero-width space, a context with 2200 BCE in that column is dated
   2600 BCE by a find below it. Should the ignored headings be named?
3. **Two stray quotes still swallow a row.** In finds.csv, end one row with `"Kot Diji rim`, and the
   next, a coin of 150 CE, with `diameter 1"`. The coin vanishes, and its layer is dated 2600 BCE.
   You've accepted this limit.
4. **A ditto mark that a spreadsheet saved is taken as a value.** Spreadsheets write it as `""""`,
   which you asked to have accepted in a description. As a trench it makes a trench called `"`, so
   the filter for trench A misses that context. Should it be refused as a trench or a kind of find?
5. **A loop lower down keeps a row on a page** (the open question in NOTES.md). With the relations
   `1,2`, `1,4`, `2,3`, `3,5`, `5,3` and `5,4`, `d` on 1 offers both 2 and 4, where the ticket's words
   would leave only 2. This seems the safer reading, since it hides nothing.

## 2027-01-07, second review, at bd707d7
Three small bugs, all on a short or narrow screen. No wrong order, date or count was found, and no
crash or long wait. The code is as it was at the first review, so that one's bug still stands.

### What was tried
All of it was given to the built program, and was chosen as what the first review left out.
- 150 random sites with loops, "same as", ranges and finds, against a new model: chains of evidence,
  dates that aren't counted, conflicts, residual finds, `b`, each pair of filters, and the loops
  screen with its line numbers and the loop of each other step. All agreed.
- Dialogs, menus and pages on screens 10 to 24 rows high, and the list at 40 to 50 columns.
- Forks reached from another panel, clicks behind a dialog, pasted text, Ctrl-Z, signals, a closed
  terminal and NO_COLOR.
- Odd folder names, UTF-16, ditto marks between tabs, spellings of years and numbers, 16,384
  columns, a million blank rows and 500,000 bad ones.
- 100,000 contexts with a million relations and a million finds, which loaded in 3 seconds. Also
  1,500 presses of `d` and then of `b` on a chain of 100,000, at about 3 ms each.

### Bug 1: on a short screen, a comparison hides its verdict, and no key brings it back
Contexts 1 to 13 are in trench A, and relations.csv has `1,2`, `2,3` and so on to `12,13`, and then
`7,6`. On a screen of 80 by 14, type `g`, `1`, Enter, `c`, `13` and Enter.

- **Right:** "1 and 13 are connected only through a loop, so their order is in doubt", as on a taller
  screen. The verdict is what `c` is for, and README.md says that such an order is in doubt.
- **Seen:** only the twelve steps from `1 lies above 2` to `12 lies above 13`, which read as proof that
  1 is later. They're the same words as without `7,6`, and only the red of one step differs. ↑,
  Home, PgUp, Tab and the wheel over the steps don't show the verdict. The wheel over the dialog's
  outer scroll bar does.

It takes 14 rows or fewer, as in a split window, and a chain that fills the dialog. In example/,
comparing 100 with 112 loses its verdict at 11 rows. At 10 rows the chain above also stops at
`8 lies above 9`, and neither ↓ nor End reaches the last four steps.

### Bug 2: on a short screen, a filter's menu chooses a row that it never shows
Contexts 1 to 12 are in trenches T1 to T12. On a screen of 80 by 13, type `t` and End.

- **Right:** the menu scrolls to T12 and marks it, as it does at 14 rows, so that the researcher can
  see what Enter will choose.
- **Seen:** the menu ends at T11, and T12 isn't in sight. Enter then filters by T12. At 10 rows, with
  30 trenches, the cursor is out of sight from the eighth ↓ on, and End shows only T19 to T26.

### Bug 3: at 40 columns, the list cuts a context's number before its type
This is like the first review's bug, but on another screen. relations.csv has only its headings, and
contexts.csv and finds.csv are:

    context,trench,type                   find,context,kind,from,to
    2024101,Mound AB 1,foundation cut     P1,2024101,pottery,2600 BCE,2450 BCE
    2024102,Mound AB 1,foundation cut

Start the browser on a screen of 40 by 24.

- **Right:** the rows name 2024101 and 2024102. NOTES.md says that a narrow screen cuts a row's type
  or date before its context numbers, and both show whole if the types are blank.
- **Seen:** both rows begin `20241… Mound AB… foundation …`, so the two can't be told apart.

It takes numbers of seven digits, with a long trench and a long type, and is gone at 41 columns.

### For the owner to decide
1. **A ditto mark with a word after it can still swallow a row.** In finds.csv, let one description
   be `" (burnt)`, and the next a plain `"`. The second find vanishes, so a layer that it would date
   to 1900 BCE is dated 2600 BCE, with no warning. That's within README.md's limit on stray quotes,
   but both are ditto marks. Should a cell that spans lines and begins with a space be refused too?
2. **A narrow page loses its count of earlier contexts.** At 40 columns, 203 in example/ has the title
   `Sequence: 5 lat…`, and the whole record doesn't give the counts. Should the title be shorter there?
3. **Nothing says how small a screen may be.** NOTES.md names 40 columns for the whole record, but no
   height. Should README.md give a least size, or the browser say when the window is too small?
