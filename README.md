# Excavation Layer Browser

Walks up and down an excavation's recorded layers in the terminal. It shows what must be earlier or
later, the earliest date at which each context could have formed, and the evidence for that date.

    stet build
    tmp/main example

example/ is an invented Harappan site. Type `g`, `203` and Enter to see a drain that's dated by a
jar two layers down. Then press `l` to see the mistake in trench C. Go to `300` to see a topsoil
that's one deposit in all three trenches, and is dated by a coin in trench A.

The least screen is 40 columns by 12 rows. From that size up, a comparison's whole verdict is always
in sight, and so is the row that Enter will choose in the list or a menu. A context number of up to
seven digits is shown whole or not at all, though a panel's title, with its counts, may be cut. On a
smaller screen, the browser only promises not to crash.

## Keys
| Key | What it does |
|-|-|
| ↑ ↓, Enter | Choose a context and open it. Tab moves between a page's panels |
| `t`, `f`, `x` | In the list: filter by trench, filter by kind of find, clear the filters |
| `u`, `d` | On a page: go up to the context directly later, or down to the one directly earlier |
| `s` | On a page: go to a context that's the same deposit |
| `a` | On a page: list all that must be later or earlier, with every recorded contact, or only the nearest again |
| `c` | On a page: compare this context with another, and see the chain between them |
| `i` | On a page: read the whole record, with every find and nothing cut. ↑ ↓, PgUp, PgDn, Home and End scroll it, and Esc returns |
| `b`, Esc | Go back one page, or leave the pages |
| `l` | Show the loops in contradictory records, with the lines to check. Where loops cross, Tab to the other steps, and Enter shows the loop of each |
| `g`, `q` | Go to a context by its number, and quit |

## What a page leaves out
Context sheets record every contact, so a pit that was dug through a floor and a fill into natural is
recorded above all three. Like a Harris matrix, its page lists only the floor.

Of the contexts that are recorded directly below, a page leaves out each that must be earlier than
another of them, and of those directly above, each that must be later than another. `u` and `d`
choose among the rows that remain. **Press `a` to see and follow every contact.**

- Only the context's own relations are thinned, so one that has just one below it keeps it.
- The chain that leaves a row out may cross a "same as", but not a disputed step. Two contexts of one
  deposit don't leave each other out, and the disputed rows are always listed.
- The counts, dates, chains of evidence, comparisons and loops still use every relation.

## The records
Give it a folder of CSV files in UTF-8, each with a row of headings. Other columns are ignored.

| File | Columns | Optional columns |
|-|-|-|
| contexts.csv | `context` (a whole number), `trench` | `type`, `from`, `to`, `description` |
| relations.csv | `upper`, `lower`: the first context lies above the second | |
| finds.csv, if there are finds | `find`, `context`, `kind`, `from`, `to` | `description` |
| same.csv, if any contexts are the same | `context`, `same_as`: the two are one deposit | |

`from` and `to` are when a find could have been made, or when a context formed if it was dated
directly. They're years such as `2600 BCE`, `2600 cal BC` or `150 CE`, and either may be blank. A
context's earliest date is the latest `from` among the finds and ranges in its deposit and below it.
A `to` dates nothing, but a page warns if its context's own `to` is before that date.

If a row can't be understood, its file and line are printed, and the browser doesn't start.

A misnamed file or column isn't read, so the list warns of what may be missing:
- `No finds were loaded from finds.csv`, or `No "same as" was loaded from same.csv.`, whenever that
  file gave none, for whatever reason. No other name is tried, not even Same.csv.
- `contexts.csv has no "from" column. Not read: date_from, date_to`, if it has no `from` and has any
  column with a heading that isn't read. It doesn't guess which was meant. That's the only column
  that's watched, so a misnamed `to` beside a good `from` gets no warning.

Ditto marks (`"`) are refused, in any column. A line is taken to have one if it ends inside a quoted
cell whose opening quote is followed, white space aside, by the separator or the end of the line.
Other quoted cells may span lines, so other stray quotes that pair up are still read as one cell,
along with any rows between them. A ditto mark that a spreadsheet saved as `""""` is taken as a
value.

## Same as
A street that runs through two trenches has a number in each. A row of same.csv says that two
contexts are one *deposit*. It works both ways and carries on: if 2 is 12 and 12 is 22, then 2 is
22. A repeated pair counts once, and a row that names one context twice is refused.

- **Order.** A chain's *steps* are "lies above" and "same as". It orders its ends only if it has a
  "lies above". Comparing two contexts of one deposit says that they're the same deposit.
- **Dates.** A find or range limits every context of its deposit, and all above any of them. The
  evidence shows each crossing, and in a tie a context cites its own find or range. A find stays in
  its own context for lists, counts and filters, and a range stays on its own page.
- **Pages.** The sequence lists the rest of the deposit as "= same", and the whole record names
  them. "Directly" above or below means by one "lies above" of that very context, while the counts
  and `a` take in all that any trusted chain orders. So where a trench stops at a street, `d` stays
  on the page, says how many contexts must be earlier, and points you to `s`. `u` does likewise.

## Contradictions
A *loop* is a chain that returns to its start and has a "lies above". It may take one "same as" both
ways. "Lies above" is seen in the ground, while "same as" is a judgement, so that gives way first:

- A "same as" is *disputed* if its contexts are in any loop. The page of each lists the other as
  "? same", which Enter opens and `s` doesn't follow.
- A "lies above" is disputed only if it's in a loop of "lies above" alone.

A disputed step is shown in red, and it orders nothing and carries no date until it's mended. A date
that only it would bring is named as not counted, and an order that needs it is in doubt. The other
steps are *trusted*, and aren't red even where they're listed in a loop.

## What's proved
The proofs are about the answers that the program works out from the records that it loaded. That
every row of your files is loaded, that each key asks for the right answer, and that the screen shows
it truly are only tested. The proofs don't rule out a crash.

**Order.**
- A comparison calls one context earlier than another exactly when a trusted chain puts it below.
  No chain then runs the other way, unless it needs a disputed "same as".
- It calls two the same deposit exactly when "same as" steps alone join them and they're in no loop.
- It calls two unconnected only if no chain joins them. If the records put each above the other, and
  trusted steps don't order them, it says that they're in a loop. Each step of any chain that it
  gives was recorded.
- A page calls a context later or earlier only if a trusted chain says so, and with `a` it lists
  every such context. Its "= same" rows are just the rest of its deposit.
- A page counts 0 earlier exactly when no context must be earlier, and only then does `d` say that
  nothing is known to lie below. The same goes for later and `u`. Other counts are only tested.
- Unless `a` is on, no "↓ below" row of the open page must be earlier than another, and no "↑ above"
  row later than another. One is left out only if it lies beyond one that stays. Which contexts are
  direct in the first place, and that `u` and `d` offer just those rows, are only tested.
- A page's date and counts are the same whichever rows it leaves out.

**Dates.** A *source* is a find, or a context's own range.
- A context's earliest date is a real source's `from`, and its evidence is a chain of trusted steps
  from that source's context to it.
- That date is no earlier than the `from` of any source in its deposit, or below that by trusted
  steps.
- No context is dated by a source from another context that any chain puts above it, unless that
  chain needs a disputed "same as".
- If sources tie for the date, the context's own is cited if it has one. None is cited over one that
  must lie above it, and a range isn't cited over a find in the same context.
- A source is named as not counted exactly when a disputed step keeps out a later date. The one
  that's named is the latest of those kept out.
- A context's range conflicts with the evidence exactly when its `to` is before its earliest date.
- A page is given these answers for its own context, and not another's.

**Same as.**
- Whatever same.csv says, every order that the same records give without it still holds and isn't
  reversed, and no date is earlier or unknown.
- The contexts of a deposit have one earliest date, and none is earlier than another.

**Contradictions.**
- A "lies above" is disputed exactly when it's in a loop of "lies above" alone, and a "same as"
  exactly when its contexts are in any loop. The trusted steps are just the others.
- The list of contradictions has every context that's in a loop, and no other. Two of them are in
  the same contradiction exactly when a chain leads from each to the other.
- If a context is in a loop, a loop through it is found. Each step of that was recorded, and at
  least one is a "lies above".
- Each step in a contradiction is either in its loop or is listed beside it, and a loop that goes by
  any such step is found.

All of those rely on a graph library to group the contexts into loops. The library isn't proved, so
its answer is **checked each time records are loaded**, and the program would stop if it were wrong.
That check is proved to accept no wrong grouping. That it accepts the right one is only tested.

**Filters.**
- A trench or a kind of find in a menu stands for just the contexts that have it. Which spellings
  count as one name is left to the Unicode library.
- Choosing one sets that filter, and leaves the other as it was.
- The list always has just the contexts that pass both filters, once each and in order.
- No filter or move, nor `a`, changes the site's records, relations or dates, which are all that a
  comparison reads.

**Reading.** The first three are about one row that's been accepted. Finding its cells, parsing a
number or a year, accepting every good row, and keeping the row just as it was read are only tested.
- A relation is read with its `upper` above its `lower`, and a find into the context that it names.
- A "same as" is read as the two contexts that it names, and they aren't the same number.
- A find's `from` and `to` are the years in those cells, and are unknown only if the cell is blank.
  A context's are read in the same way.
- In records that load, no two contexts share a number, and nothing refers to a missing context.

## What's only tested
The tests invent sites of 7 to 40 contexts, with and without "same as", and write them as CSV files
with shuffled columns, gaps in the numbers, extra columns, blank rows, quotes and many kinds of
white space.
- On those files: that every row arrives with all its cells, and each step with its line, and
  that every bad row is refused by its line, even one with a ditto mark, a stray quote or the wrong
  number of cells.
- On rows of ditto marks and awkward but well-formed quoted cells, with any separator but a tab:
  that the file is refused, or else no row is lost or made up.
- Against a slow, plain model: which of a page's rows are direct or disputed, their order, that `u`
  or `d` with `s` still reaches every later or earlier context, a page's finds and which are
  residual, which of a tie is named as not counted, that a loop is a shortest one, and that the menus
  offer every trench and kind of find.
- By typing into the browser and comparing its screen with that model: the list, the pages, dates,
  ranges, chains of evidence, verdicts, loops and their lines, and where each move leads. From 40 to
  80 columns, that the rows of a sequence or a loop name the same contexts, that the whole record
  has every word, that Esc leaves it for the page as it was, and what `u` and `d` say when they stay
  on a page. On any screen up to 100 by 100, that random keys and clicks don't crash it.
- On drawn files and headings: that the list gives each warning exactly when it's due.
- On screens from 40 by 12 up, while they're resized: that a verdict and the cursor of the list or a
  menu stay in sight, that a dialog scrolls through every step, and that no context number is shown
  in part, even one that's in a description.
- By examples: how years are spelled, broken CSV, the messages and the exit codes. test/run.stet
  types into the built program on a site of 200,000 contexts, on two tied trenches of 50,000 each,
  on a trench that stops at the top of another of 100,000, and on one deposit of 100,000. It also
  opens, within a second, a pit that's recorded above each of 100,000 contexts.

Of the colors, only which steps are red is tested.

The program can only read the folder that it's given, and can change no file, which is enforced as
it runs.
