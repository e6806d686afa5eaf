# sunlot

sunlot is a command for a planner who needs to know, before a neighborhood hearing, how much could be
built on a lot without darkening the homes nearby. You describe the lot, the buildings and windows
around it, and how much direct sun each window must keep. It prints the heights of the roomiest
building that it can find, each window's sunshine before and after, and which windows cost the most
floor area.

## A first site
This is [examples/two-windows.json](examples/two-windows.json). Its lot is a grid of cells, five of
which may have up to 6 stories, and a row of houses stands to the north. The sun is *sampled* every
15 minutes on one December day, and each window must keep 12 sunny samples, which is three hours.

```json
{
  "latitude": 40.7,
  "dates": ["2027-12-21"],
  "hours": { "from": "09:00", "to": "15:00" },
  "sample_minutes": 15,
  "required_samples": 12,
  "lot": { "cell_size": 10, "story_height": 3, "max_stories": [[6, 6, 6], [6, 6, 0]] },
  "buildings": [{ "name": "Elm row", "x": [0, 30], "y": [32, 42], "height": 9 }],
  "windows": [
    { "name": "Kitchen", "x": 9, "y": 32, "z": 1.5, "facing": 180 },
    { "name": "Parlor", "x": 22, "y": 32, "z": 4.5, "facing": 180 }
  ]
}
```

Build the program and run it from the project's top folder:

    stet build
    tmp/main examples/two-windows.json

It prints:

```text
Largest floor area found: 2,000 m², of the 3,000 m² that the height limits allow

Allowed heights, in stories of 3 m on cells of 10 m
2  6  3
3  6  .

Sunshine, in samples of 15 minutes
Window   Required  Before  After
Kitchen        12      24     12
Parlor         12      24     13

Windows that cost the most floor area, as estimated by searching again
Window   Gained if it's waived  Lost if it's the only one
Kitchen                 700 m²                     700 m²
Parlor                  300 m²                     300 m²
```

Give `-` in place of the file to read the site from standard input, and add `--effort 10` to search
ten times as long. The exit code is 1 for a mistake in the site, 2 for a wrong option or a file that
can't be read, and 3 if the report can't be written.

## Reading the report
**The heights** are laid out like the lot's grid. The program traces a ray from each window to the
sun at each sample, and searches for the rays to keep open that leave the most floor area.

**The sunshine** is each window's number of sunny samples. "Before" counts them with only the
existing buildings, and "After" with the new one too. A window that's already below its required
count loses none. If the site has several dates, each also gets a column, in which "7 of 20" means 7
after and 20 before.

**The costs** are given in two ways. "Gained if it's waived" is the area that could be added without
that one window's requirement. Windows that need the same gap each show little there, so "Lost if
it's the only one" gives what each would take from the height limits by itself. Neither column adds
up to a total.

**A warning** comes before the costs if a window keeps its samples but loses much of the sun between
them. The program still exits with 0. The warning looks like this, where "-" stands for a count that
isn't under a [rule](#rules):

```text
Warning: traced minute by minute, these windows keep less than three quarters of their due
Window   Rule      Minutes due  Minutes left
Parlor   December          120            52
Kitchen  -                 240           151
Kitchen  December          120            56
Shorten the samples and raise the counts to match, or use larger cells.
```

To find these, the heights are traced again as if `sample_minutes` were 1. For each count of each
window, *minutes due* is the count times `sample_minutes`, or the minutes that count toward it with
only the existing buildings, if that's less. *Minutes left* is how many count toward it under the
printed heights. A count is listed if that's less than three quarters of the minutes due.

The same site always gives the same report. The heights and costs are the same in any order of
windows, rules, dates and buildings, and with or without a window that has no sun. The tables, and
their ties, follow the site's order.

## The site file
A site is a JSON file. [Elm Street](examples/elm-street.json) is a fuller example, and
[this is its report](examples/elm-street.txt). Draw the site as a plan, with the lot's bottom left
corner at x = 0, y = 0. x runs to the right, y toward the top, and z up from the ground.

| Field | Meaning |
|-|-|
| `latitude` | Degrees north, or negative for south. |
| `dates` | The test dates. |
| `required_samples` | The sunny samples that each window must keep, **over all the dates together**. This is the *plain count*. It can be left out, but a window is then refused unless it has its own or is covered by a rule. |
| `lot` | `cell_size`, the side of a square cell; `story_height`; and `max_stories`, each cell's limit, in rows from the top. A cell of 0 stays empty, and prints as a dot. It may also have `min_stories`, each cell's least height. See [Least heights](#least-heights). |
| `windows` | Each has a `name`, and a point `x`, `y`, `z`. It may have its own `required_samples`, and a `facing`, in degrees clockwise from the top of the plan. With no facing, as for a skylight, sun from any side counts. |
| `rules` | Optional. Further counts for certain dates, hours or windows. See [Rules](#rules). |
| `buildings` | Optional. Each is a box with a `name`, `x` and `y` as `[from, to]`, and a `height`. Use several for another shape. Leave out any that will be torn down. |
| `grid_bearing` | Where the top of the plan points, in degrees clockwise from true north. The default is 0. |
| `hours` | The part of the day that counts, `from` and `to`, in solar time, where the sun is highest at 12:00. The default is all day. |
| `sample_minutes` | The time between samples. The default is 15. |
| `unit` | `"m"`, the default, or `"ft"`. |

A window that faces into a wall is refused, at any angle: that is, if the spot just in front of it is
inside an existing building, or shut in between boxes that touch. It may face exactly along an outside
wall, or over a roof at or below its level. **The program can't notice a wrong `facing` on a window
that touches no box,** or a wrong one that still points out from the wall, so check those yourself.

A window is also refused if it would be inside the new building, or shut in between its cells, with
every cell built to its limit. The message names the first such cell, counting rows and columns from
1 at the top left. A window may be on the lot line, even in a neighbor's wall there, or on an outer
wall or a roof of that largest building, or above it. To protect a spot in a courtyard, give its cell
0 stories.

## Least heights
For a street wall or a podium, give the lot `min_stories`. It's a grid like `max_stories`, with each
cell's least height in whole stories. The default is 0 for every cell. A least height that equals
the limit fixes that cell's height.

Elm Street leaves its bottom left corner at 2 stories. [This site](examples/elm-street-wall.json)
is the same, but asks for 3 along the bottom row. Other cells may then come out lower or higher.
Here, the one above that corner drops from 10 stories to 4, and the total falls by 125 m²:

```text
Largest floor area found: 6,425 m², of the 8,400 m² that the height limits allow

Allowed heights, in stories of 3 m on cells of 5 m
 4  10   5   5   4   5   5   6
10   7   7   6   6   7   7   8
10   8   8   8   8   9   9   9
 4   9  10  10  10  10   .   .
 3   6   6   6   6   6   .   .
```

The least heights stay in force in both columns of the costs. "Lost if it's the only one" is still
measured from the height limits.

A site is refused if `min_stories` doesn't have the rows and columns of `max_stories`, if an entry
is negative or isn't a whole number, or if one is above its cell's limit, even a limit of 0. For
that, the message names the first such cell.

**Least heights never outrank a window's sun.** If they alone would leave a window less than its
plain count or a rule owes it, no building can have both, and the site is refused. The message names
the first such window, and the rule unless it's the plain count that's short.

## Rules
On Elm Street, two windows lose all their December sun and still comply, since March makes up their
count. A rule stops that. [This site](examples/elm-street-december.json) is the same but for one line,
which keeps two hours in December:

    "rules": [{ "name": "December", "dates": ["2027-12-21"], "required_samples": 8 }],

The area falls from 6,550 to 5,075 m², and [the report](examples/elm-street-december.txt) gains these
two tables:

```text
Sunshine under each rule
Rule      Window         Required  Before  After
December  2 Elm kitchen         8      20      8
December  4 Elm parlor          8      19      8
December  4 Elm bedroom         8      23     12
December  6 Elm parlor          8      15      8
December  Nursery               8      10      9
December  Oak Court 1A          8       2      2  already below, loses none

Rules that cost the most floor area, as estimated by searching again
Rule      Gained if it's waived  Lost if it's the only one
December               1,475 m²                   3,300 m²
```

**To turn hours of sun into samples,** multiply by 60, divide by `sample_minutes` and round up. Two
hours are 8 samples of 15 minutes, or 12 of 10 minutes. They needn't be in a row. A rule counts its
dates all together, so for two hours on each of several dates, write a rule for each date.

| Field | Meaning |
|-|-|
| `name` | Each rule needs its own. |
| `required_samples` | How many of the rule's samples each window that it covers must keep. A window that's already below that loses none of them. |
| `dates` | Some of the site's dates. The default is all. |
| `hours` | `from` and `to`, within the site's. The default is the site's. |
| `windows` | The names of the windows that it covers. The default is all. |

A rule adds no samples. It counts the site's samples on its dates that are taken at or after its
`from` and before its `to`, and each is taken in the middle of its period. Rules may overlap, and one
sample may count for several. A window's plain count, its own or else the site's, applies as well,
and never replaces a rule's. A window that has only rules shows "-" under Required.

A rule is refused, by name, if its name is repeated; if its `dates` or `windows` is empty, repeats an
entry or has one that the site lacks; if its hours reach outside the site's; or if it counts no
sample with the sun up, unless all its dates are in a polar night.

A window's costs are for its plain count and its part in every rule, together. Waiving a rule keeps
the other rules and the plain counts, and "the only one" drops them all.

## Limits of the answer
- **Sun is only protected at the sampled moments.** The new building may shade a window between two
  samples that it keeps, and small cells let it do so far more. A window that's due two hours may be
  left 90 minutes with no warning.
- **Counts are in samples,** so if you shorten `sample_minutes`, raise every count to match.
- **Any direct sun counts in full,** even if it only grazes the wall. A window that has no sun gets no
  protection, and may be built against.
- **A larger design may exist, and the costs are estimates,** on a lot of any size. A waiver may gain
  more or less than is shown, and a window alone may take less. On
  [a strip of ten cells](examples/strip.json), waiving window C is said to gain 16 m², where
  `--effort 20` finds 304 m². Use `--effort` for a figure that matters.
- **A large lot takes time.** On four cores, 1,600 cells with 300 windows, two dates and samples of 10
  minutes take about a minute. Rules add to that, and much shorter samples add far more.

## What is proved, and what is only tested
Below, a window is *owed* its plain count and, under each rule that covers it, that rule's count of
that rule's samples. If it's already below a count, it's owed all the sun that counts toward it.

**Two things are checked on every run:** every cell is between its least height and its limit, and
every window keeps the sun that it's owed. The search isn't proved to do that, so its design has to
pass a final check before anything is printed. If it didn't, the program would stop with a panic.

**These are proved,** for the rounded lengths and sun directions that the program works with:
- The final check accepts every design that meets those two conditions, and no other.
- The new building is whole stories on each cell, standing on the ground.
- The cells tile the lot, with no gap or overlap. Each has the same row and column in the file's
  grids, on the plan, and in the report.
- A building stops a ray exactly when some point of the ray is inside it.
- A sample is sunny for a window exactly when the sun is in front of the window and no building stops
  the ray. "Before" is measured with the existing buildings, and "after" adds the chosen heights.
  Printing those counts is only tested.
- A warning is found for each count that the heights leave under three quarters of its minutes due,
  and for no other, with the true minutes. Which moments are traced, and printing the warnings in
  order, are only tested.
- A rule counts exactly the samples on its dates that are at or after its `from` and before its `to`.
- Among designs between the least heights and the limits, the search is free to choose just those
  that pass the final check. No ray that it keeps open holds a cell below its least height, whatever
  is waived.
- No cell could take one more story. Each is at its limit, or another story there would take sun that
  a window is owed. Lowering one cell to raise others may still give a larger building.
- A ray that an existing building blocks never restricts the new one. Two sites that have the same
  lot, windows and rules, and differ only in such rays, get the same heights and costs.
- No site is accepted that has:
  - a window that's shut inside existing buildings, or faces into one that it touches;
  - a window that the lot's cells could shut in, at any heights within their limits;
  - a window with no plain count and no rule;
  - a building on a cell that may be built on;
  - a repeated date, or two rules of one name;
  - a rule whose dates or windows are empty, repeated or not the site's;
  - a least height above its limit, or least heights that alone would take sun that a window is owed.
- A site is only refused for the shadow of its least heights if no design could pass the final check.

These proofs are about runs that finish. They don't show that every valid site gets a report.

**These are only tested:**
- Reading the file's values, including which way a `facing` in degrees points.
- The other refusals, what each message names, and that a valid site is accepted.
- The sun's position, and the times that are sampled.
- The report's text: its layout, the sunshine tables, the areas and the ranking.
- Which counts are waived for a window's costs, and for a rule's, and that the designs behind the
  costs keep the least heights.
- That neither the order of a list nor adding a window with no sun changes a height or a cost.
- That the search finishes and passes the final check.
- That the area and the costs equal those from trying every design, on drawn lots of up to six cells.
- That `--effort` finds a larger design on one site, and a better cost on another.

Scripts also trace the printed heights again by other formulas, by the sample and by the minute, for
one large lot and for many small ones around the world.

To run the proofs and the tests, use `stet prove --thorough` and `stet test --thorough --scripts`. To
time the lot of 1,600 cells, run `PROGRAM=tmp/main slow/large_lot.py`.
