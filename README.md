# Excavation Layer Browser

Walks up and down an excavation's recorded layers in the terminal. It shows what must be earlier or
later, the earliest date at which each context could have formed, and the evidence for that date.

    stet build
    tmp/main example

example/ is an invented Harappan site. Type `g`, `203` and Enter to see a drain that's dated by a
jar two layers down. Then press `l` to see the mistake in trench C.

## Keys
| Key | What it does |
|-|-|
| ↑ ↓, Enter | Choose a context and open it. Tab moves between a page's panels |
| `t`, `f`, `x` | In the list: filter by trench, filter by kind of find, clear the filters |
| `u`, `d` | On a page: go up to the context directly later, or down to the one directly earlier |
| `a` | On a page: list all that must be later or earlier, or only the direct ones again |
| `c` | On a page: compare this context with another, and see the chain between them |
| `b`, Esc | Go back one page, or leave the pages |
| `l` | Show the loops in contradictory records, with the lines to check |
| `g`, `q` | Go to a context by its number, and quit |

## The records
Give it a folder of CSV files in UTF-8, each with a row of headings. Other columns are ignored.

| File | Columns | Optional columns |
|-|-|-|
| contexts.csv | `context` (a whole number), `trench` | `type`, `description` |
| relations.csv | `upper`, `lower`: the first context lies above the second | |
| finds.csv, if there are finds | `find`, `context`, `kind`, `from`, `to` | `description` |

`from` and `to` are when the find could have been made, as in `2600 BCE`, `2600 cal BC` or `150 CE`,
and either may be blank. A context's earliest date is the latest `from` of the finds in it and below
it. If a row can't be understood, its file and line are printed, and the browser doesn't start.

A relation that's part of a loop is *disputed*. It's shown in red, and it orders nothing and carries
no date until it's mended. The other relations are *trusted*.

## What's proved
These hold for any records, once they've been read:
- A comparison calls one context earlier or later only with a chain of recorded relations between
  them, and never if any chain runs the other way. It calls them unconnected only if no chain joins
  them, and it always orders two that a chain of trusted relations joins.
- A context's earliest date is a real find's `from`, and its evidence is a chain of recorded
  relations from that find's context up to it.
- That date is no earlier than the `from` of any find in the context, or below it by trusted
  relations.
- No context is dated by a find from another context that any records put above it.
- If a context is in a loop, a loop through it is found, and each step of that was recorded.

They rely on no trusted relation being part of a loop, which is checked each time records are loaded.

## What's only tested
- Against a slow, plain model: that only the relations in loops are disputed, that the list of
  contradictions is complete, and which contexts a page lists as earlier and later.
- By examples: reading the files, the filters, and all that's drawn on the screen. Random keys are
  tried too, and test/run.stet types into the built program on a site of 200,000 contexts.

The program can only read the folder that it's given, which is enforced as it runs.
