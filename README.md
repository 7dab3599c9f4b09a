# Excavation Layer Browser

Archaeologists record every floor, wall and pit fill as a numbered *context*, and note which lies
above which. This terminal program walks up and down those records. It shows what must be earlier or
later than a context, the earliest date at which it could have formed, and the evidence for that.

## Try it
The folder example/ holds an invented Harappan site. Build the program and open that folder:

    stet build
    tmp/main example

It starts with a list of the contexts. Type `g`, `203` and Enter, and this page opens:

    Context 203 drain, trench B
    Covered drain of baked brick
    Earliest date: 2600 BCE, set by pottery P3 (2600–2450 BCE) in 108.
    ╭ Sequence: 5 later, 6 earlier ────────╮╭ Chain of evidence ───────────────────╮
    │↑ above   202 drain fill     2200 BCE ││203 drain                             │
    │● here    203 drain          2600 BCE ││lies above 205 street                 │
    │↓ below   205 street         2600 BCE ││lies above 108 platform               │
    │                                      ││holds pottery P3, 2600–2450 BCE       │

The drain can't be older than a jar that lies two layers under it. Press `d` to go down to the
street, `l` to see a mistake in the records of trench C, and `q` to quit.

| Key | What it does |
|-|-|
| ↑ ↓, Enter, Tab | Choose a row, open it, and move between panels. |
| `t`, `f`, `x` | In the list, filter by trench, filter by kind of find, or clear the filters. |
| `u`, `d`, `s` | On a page, go up, go down, or go to a context that's recorded as the same. |
| `a` | On a page, list all that must be later or earlier, or only the nearest again. |
| `c` | On a page, compare this context with another, and see the chain between them. |
| `i` | On a page, read the whole record. ↑ ↓, PgUp, PgDn, Home and End scroll it, and Esc returns to the page as it was. |
| `b` or Backspace, Esc | Go back one page, or leave the pages. |
| `l` | Show the contradictions, with the lines to check. Where loops cross, Tab to the other steps, and Enter shows the loop of each. |
| `g`, `q` | Go to a context by its number, or quit. |

## Write your own records
Put these CSV files in a folder, in UTF-8 and each with a row of headings. Other columns are
ignored. Then run `tmp/main FOLDER`, which can read only that folder, and can change no file.

| File | Columns | Optional columns |
|-|-|-|
| contexts.csv | `context` (a whole number), `trench` | `type`, `from`, `to`, `description` |
| relations.csv | `upper`, `lower`: the first context lies above the second | |
| finds.csv, if there are finds | `find`, `context`, `kind`, `from`, `to` | `description` |
| same.csv, if any contexts are the same | `context`, `same_as` | |

For instance, floor 1 lies above fill 2, which was numbered 12 in the next trench. The pottery in 12
then dates all three to 2600 BCE or later:

    contexts.csv           relations.csv    same.csv           finds.csv
    context,trench,type    upper,lower      context,same_as    find,context,kind,from,to
    1,A,floor              1,2              2,12               P1,12,pottery,2600 BCE,2450 BCE
    2,A,fill
    12,B,fill

`from` and `to` say when a find could have been made. For a context that was dated directly, they're
its *range*. They're years such as `2600 BCE`, `2600 cal BC` or `150 CE`, and either may be blank.

If a row can't be understood, its file and line are printed, and the browser doesn't start. A
misnamed file or column isn't read, so the list warns you if no finds or no "same as" were loaded,
or if contexts.csv has no `from` and has a column that isn't read.

## How to read what it shows
- A *step* is one recorded "lies above" or "same as", and a *chain* is a run of steps. A chain puts
  its ends in order only if it has a "lies above".
- A *deposit* is one layer that has several numbers, such as a street that runs through two
  trenches. "Same as" joins them. It works both ways and carries on: if 2 is 12 and 12 is 22, then 2
  is 22.
- A *loop* is a chain that returns to its start and has a "lies above", so one of its steps must be
  wrong. Loops that share contexts are one *contradiction*.
- A *disputed* step is set aside because of a loop. "Lies above" is seen in the ground, while "same
  as" is a judgement, so that gives way first. A "same as" is disputed if its contexts are in any
  loop, and a "lies above" if it's in a loop of "lies above" alone. A disputed step is red, and
  orders nothing and carries no date until it's mended.
- Every other step is *trusted*, and isn't red even where it's listed in a loop.

A context's earliest date is the latest `from` among the finds and ranges in its deposit, or below
that by trusted steps. A `to` dates nothing, but a page warns if its context's own `to` is too
early.

A context is *directly* above or below another if one "lies above" joins those very two. Like a
Harris matrix, a page lists only the nearest of those. So a pit that's recorded above a floor and
the fill under it lists only the floor. **Press `a` to see and follow every contact.**

## Limits
- The least screen is 40 columns by 12 rows. From there up, a comparison's verdict and the row that
  Enter will choose in the list or a menu stay in sight. A context number of up to seven digits is
  shown whole or not at all, though a panel's title, with its counts, may be cut. On a smaller
  screen, the browser only promises not to crash.
- No other name is tried for a file, not even Same.csv. Only a missing `from` is watched for, so a
  misnamed `to` beside a good `from` in contexts.csv gets no warning.
- Ditto marks (`"`) are refused in any column. A line is taken to have one if it ends inside a
  quoted cell whose opening quote is followed, white space aside, by the separator or the end of the
  line. Other stray quotes that pair up are read as one cell, along with any rows between them. A
  ditto mark that a spreadsheet saved as `""""` is taken as a value.

## What's proved
The proofs cover the answers that the program works out from the records that it loaded. That every
row is loaded, that each key asks for the right answer, and that the screen shows it truly are only
tested. The proofs don't rule out a crash.

**Comparisons**
- One context is called earlier than another exactly when a trusted chain puts it below. No chain
  then runs the other way, unless it needs a disputed "same as".
- Two are called the same deposit exactly when "same as" steps alone join them and they're in no
  loop.
- Two are called unconnected only if no chain joins them. If the records put each above the other,
  and trusted steps don't order them, they're said to be in a loop. Every step given was recorded.

**Pages**
- A page calls a context later or earlier only if a trusted chain says so, and with `a` it lists
  every such context. Its "= same" rows are just the rest of its deposit.
- It counts 0 earlier exactly when no context must be earlier, and only then does `d` say that
  nothing is known to lie below. The same goes for later and `u`.
- Unless `a` is on, no "↓ below" row must be earlier than another, and no "↑ above" row later than
  another. One is left out only if it lies beyond one that stays, and that changes no date or count.

**Dates**, where a *source* is a find or a range
- A context's earliest date is a real source's `from`, and its evidence is a trusted chain from
  there. No source in its deposit, or below that by trusted steps, has a later `from`.
- No context is dated from another that any chain puts above it, unless that chain needs a disputed
  "same as".
- If sources tie, the context's own is cited if it has one. None is cited over one that must lie
  above it, and a range isn't cited over a find in the same context.
- A source is named as not counted exactly when a disputed step keeps out a later date, and it's the
  latest of those kept out.
- A context's range conflicts with the evidence exactly when its `to` is before its earliest date.
- A page is given these answers for its own context.

**Deposits**
- Whatever same.csv says, every order that the records give without it still holds and isn't
  reversed, and no date is earlier or unknown.
- The contexts of a deposit have one earliest date, and none is earlier than another.

**Contradictions**
- The disputed and the trusted steps are exactly those described above.
- The contradictions have every context that's in a loop, and no other. Two are in the same one
  exactly when a chain leads from each to the other.
- If a context is in a loop, a loop of recorded steps through it is found. Each step in a
  contradiction is either in its loop or listed beside it, and a loop that goes by any such step is
  found.

All of the above rely on a graph library to find which contexts are in loops together. It isn't
proved, so its answer is **checked each time records are loaded**, and the program would stop if it
were wrong. The check is proved to accept no wrong answer, and only tested to accept the right one.

**Filters**
- A trench or a kind of find in a menu stands for just the contexts that have it. Which spellings
  count as one name is left to the Unicode library.
- Choosing one sets that filter and leaves the other. The list always has just the contexts that
  pass both, once each and in order.
- No filter or move, nor `a`, changes the site's records, relations or dates.

**Reading**
- In a row that's accepted, a relation has its `upper` above its `lower`, a find goes into the
  context that it names, and a "same as" joins the two different contexts that it names. `from` and
  `to` are the years in those cells, and are unknown only if the cell is blank. Finding the cells,
  parsing a number or a year, and keeping the row as it was read are only tested.
- In records that load, no two contexts share a number, and nothing refers to a missing context.

## What's only tested
Most of these tests invent sites of 7 to 40 contexts, write them as untidy CSV files, type into the
browser, and compare its screen with a slow, plain model of the rules.

- **Reading.** Every good row arrives as it was written, each step keeps its line, and every bad row
  is refused by its line. Ditto marks lose or make up no row, within the limit above and with any
  separator but a tab. Each warning is given exactly when it's due. Examples check years, messages
  and exit codes.
- **Pages and moves.** The right rows are direct or disputed, in the right order and with the right
  counts. `u` and `d` offer just the direct rows, say why when they stay on a page, and with `s`
  reach every later or earlier context. The whole record has every word, and Esc leaves it for the
  page as it was.
- **Dates and comparisons.** The screen shows the model's dates, ranges, evidence and verdicts, a
  page's finds and which are residual, and a right one of a tie as not counted.
- **Contradictions.** A loop is a shortest one, and gives the right lines. Of the colors, only which
  steps are red is tested.
- **Filters.** The menus offer every trench and kind of find, and the list shows what passes.
- **Small screens.** The promises above hold from 40 by 12 up, even while the screen is resized. A
  dialog scrolls through every step, and a narrow page or loop names the same contexts as a wide
  one.
- **Crashes and size.** Random keys and clicks crash nothing on screens up to 100 by 100. The built
  program browses sites of 100,000 and 200,000 contexts, and opens a pit that's recorded above
  100,000 of them within a second.
