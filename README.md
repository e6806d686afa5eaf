# sunlot

Shapes a roomy building on a lot while each neighboring window keeps a required amount of direct
sun, and shows which windows and rules cost the most floor area. It traces a ray from each window to
the sun at each time sample, and searches for the rays to keep open.

    stet build
    tmp/main examples/elm-street.json

That prints:

```text
Largest floor area found: 6,550 m², of the 8,400 m² that the height limits allow

Allowed heights, in stories of 3 m on cells of 5 m
 4  10   5   5   4   5   5   6
10   7   7   6   6   7   7   8
10   8   8   8   8   9   9   9
10   9  10  10  10  10   .   .
 2   6   6   6   6   6   .   .

Sunshine, in samples of 15 minutes
Window         Required  Before  After  2027-03-20  2027-12-21
2 Elm kitchen        28      52     33    26 of 32     7 of 20
4 Elm parlor         28      51     28    28 of 32     0 of 19  loses a whole day's sun
4 Elm bedroom        28      55     28    28 of 32     0 of 23  loses a whole day's sun
6 Elm parlor         28      47     28    26 of 32     2 of 15
Nursery              16      27     16     7 of 17     9 of 10
Oak Court 1A         28       6      6      4 of 4      2 of 2  already below, loses none

Windows that cost the most floor area, as estimated by searching again
Window         Gained if it's waived  Lost if it's the only one
4 Elm parlor                  350 m²                   1,400 m²
6 Elm parlor                  350 m²                   1,100 m²
Nursery                       100 m²                     100 m²
4 Elm bedroom                   0 m²                     575 m²
2 Elm kitchen                   0 m²                     425 m²
```

"Gained if it's waived" is the area that could be added without that one window's requirement.
Windows that need the same gap each show little there, so "Lost if it's the only one" gives what each
would take from the height limits by itself. Neither column adds up to a total.

The same site always gives the same report. The heights and costs are the same in any order of
windows, rules, dates and buildings, and with or without a window that has no sun. The tables, and
their ties, follow the site's order.

`--effort 10` searches ten times as long, and `-` reads the site from standard input. The exit code
is 1 for a mistake in the site, 2 for a wrong option or a file that can't be read, and 3 if the
report can't be written.

## The site file
It's JSON, like [the example](examples/elm-street.json). Draw the site as a plan, with the lot's
bottom left corner at x = 0, y = 0. x runs to the right, y toward the top, and z up from the ground.

| Field | Meaning |
|-|-|
| `latitude` | Degrees north, or negative for south. |
| `dates` | The test dates. |
| `required_samples` | The sunny samples that each window must keep, **over all the dates together**. This is the *plain count*. It can be left out if every window has its own, or is covered by a rule. |
| `lot` | `cell_size`, the side of a square cell; `story_height`; and `max_stories`, each cell's limit, in rows from the top. A cell of 0 stays empty, and prints as a dot. It may also have `min_stories`, each cell's least height. See [Least heights](#least-heights). |
| `windows` | Each has a `name`, and a point `x`, `y`, `z`. It may have its own `required_samples`, and a `facing`, in degrees clockwise from the top of the plan. With no facing, as for a skylight, sun from any side counts. |
| `rules` | Optional. Further counts for certain dates, hours or windows. See [Rules](#rules). |
| `buildings` | Optional. Each is a box with a `name`, `x` and `y` as `[from, to]`, and a `height`. Use several for another shape. Leave out any that will be torn down. |
| `grid_bearing` | Where the top of the plan points, in degrees clockwise from true north. The default is 0. |
| `hours` | The part of the day that counts, `from` and `to`, in solar time, where the sun is highest at 12:00. The default is all day. |
| `sample_minutes` | The time between samples. The default is 15. |
| `unit` | `"m"`, the default, or `"ft"`. |

A window that faces into a wall is refused, at any angle: that is, if the spot just in front of it is
inside an existing building, or shut in between boxes that touch. It may face exactly along an outside
wall, or over a roof at or below its level. **The program can't notice a wrong `facing` on a window
that touches no box,** or a wrong one that still points out from the wall, so check those yourself.

A window is also refused if it would be inside the new building, or shut in between its cells, with
every cell built to its limit. The message names the first such cell, counting rows and columns from
1 at the top left. A window may be on the lot line, even in a neighbor's wall there, or on an outer
wall or a roof of that largest building, or above it. To protect a spot in a courtyard, give its cell
0 stories.

## Least heights
For a street wall or a podium, give the lot `min_stories`. It's a grid like `max_stories`, with each
cell's least height in whole stories. The default is 0 for every cell. A least height that equals
the limit fixes that cell's height.

The example leaves its bottom left corner at 2 stories. [This site](examples/elm-street-wall.json)
is the same, but asks for 3 along the bottom row. Other cells may then come out lower or higher.
Here, the one above that corner drops from 10 stories to 4, and the total falls by 125 m²:

```text
Largest floor area found: 6,425 m², of the 8,400 m² that the height limits allow

Allowed heights, in stories of 3 m on cells of 5 m
 4  10   5   5   4   5   5   6
10   7   7   6   6   7   7   8
10   8   8   8   8   9   9   9
 4   9  10  10  10  10   .   .
 3   6   6   6   6   6   .   .
```

The least heights stay in force in both columns of the costs. "Lost if it's the only one" is still
measured from the height limits.

A site is refused if `min_stories` doesn't have the rows and columns of `max_stories`, if an entry
is negative or isn't a whole number, or if one is above its cell's limit, even a limit of 0. For
that, the message names the first such cell.

**Least heights never outrank a window's sun.** If they alone would leave a window less than its
plain count or a rule owes it, no building can have both, and the site is refused. The message names
the first such window, and the rule unless it's the plain count that's short.

## Rules
In the example, two windows lose all their December sun and still comply, since March makes up their
count. A rule stops that. [This site](examples/elm-street-december.json) is the same but for one line,
which keeps two hours in December:

    "rules": [{ "name": "December", "dates": ["2027-12-21"], "required_samples": 8 }],

```text
Largest floor area found: 5,075 m², of the 8,400 m² that the height limits allow

Allowed heights, in stories of 3 m on cells of 5 m
10  10  10   2   2   2   2   2
10  10  10   3   2   2   3   3
10  10  10   3   3  10   3   4
10  10   5   3   3  10   .   .
 2   6   4   4   4   6   .   .

Sunshine, in samples of 15 minutes
Window         Required  Before  After  2027-03-20  2027-12-21
2 Elm kitchen        28      52     30    22 of 32     8 of 20
4 Elm parlor         28      51     29    21 of 32     8 of 19
4 Elm bedroom        28      55     34    22 of 32    12 of 23
6 Elm parlor         28      47     30    22 of 32     8 of 15
Nursery              16      27     16     7 of 17     9 of 10
Oak Court 1A         28       6      6      4 of 4      2 of 2  already below, loses none

Sunshine under each rule
Rule      Window         Required  Before  After
December  2 Elm kitchen         8      20      8
December  4 Elm parlor          8      19      8
December  4 Elm bedroom         8      23     12
December  6 Elm parlor          8      15      8
December  Nursery               8      10      9
December  Oak Court 1A          8       2      2  already below, loses none

Windows that cost the most floor area, as estimated by searching again
Window         Gained if it's waived  Lost if it's the only one
6 Elm parlor                1,025 m²                   2,025 m²
4 Elm parlor                  675 m²                   2,275 m²
Nursery                       100 m²                     100 m²
2 Elm kitchen                  25 m²                     425 m²
4 Elm bedroom                   0 m²                   1,050 m²

Rules that cost the most floor area, as estimated by searching again
Rule      Gained if it's waived  Lost if it's the only one
December               1,475 m²                   3,300 m²
```

**To turn hours of sun into samples,** multiply by 60, divide by `sample_minutes` and round up. Two
hours are 8 samples of 15 minutes, or 12 of 10 minutes. They needn't be in a row. A rule counts its
dates all together, so for two hours on each of several dates, write a rule for each date.

| Field | Meaning |
|-|-|
| `name` | Each rule needs its own. |
| `required_samples` | How many of the rule's samples each window that it covers must keep. A window that's already below that loses none of them. |
| `dates` | Some of the site's dates. The default is all. |
| `hours` | `from` and `to`, within the site's. The default is the site's. |
| `windows` | The names of the windows that it covers. The default is all. |

A rule adds no samples. It counts the site's samples on its dates that are taken at or after its
`from` and before its `to`, and each is taken in the middle of its period. Rules may overlap, and one
sample may count for several. A window's plain count, its own or else the site's, applies as well,
and never replaces a rule's. A window that has only rules shows "-" under Required.

A rule is refused, by name, if its name is repeated; if its `dates` or `windows` is empty, repeats an
entry or has one that the site lacks; if its hours reach outside the site's; or if it counts no
sample with the sun up, unless all its dates are in a polar night.

A window's costs are for its plain count and its part in every rule, together. Waiving a rule keeps
the other rules and the plain counts, and "the only one" drops them all.

## How sure the answer is
**Sun is only protected at the sampled moments.** The new building may shade a window between two
samples that it keeps, and small cells let it do so far more. In the December example, 4 Elm parlor's
8 samples come to 124 minutes of sun. With the lot redrawn on cells of 1 m, they come to 33.

So the heights are chosen by the samples, and then traced again as if `sample_minutes` were 1. For
each count of each window, plain or under a rule, *minutes due* is the count times `sample_minutes`,
or the minutes that count toward it with only the existing buildings, if that's less. *Minutes left*
is how many count toward it under the printed heights. Where that's less than three quarters of the
minutes due, the report says so after its last sunshine table, and still exits with 0. On those cells
of 1 m, it says:

```text
Warning: traced minute by minute, these windows keep less than three quarters of their due
Window         Rule      Minutes due  Minutes left
4 Elm parlor   -                 420           287
4 Elm parlor   December          120            33
4 Elm bedroom  December          120            52
6 Elm parlor   -                 420           312
6 Elm parlor   December          120            54
Shorten the samples and raise the counts to match, or use larger cells.
```

A "-" stands for the plain count. **A smaller shortfall gets no warning,** so a window that's due two
hours may be left 90 minutes with nothing said.

Below, a window is *owed* its plain count and, under each rule that covers it, that rule's count of
that rule's samples. If it's already below a count, it's owed all the sun that counts toward it.

**Checked on every run:** every cell is between its least height and its limit, and every window
keeps the sun that it's owed. The search isn't proved to do that, so its design has to pass a final
check before anything is printed. If it didn't, the program would stop with a panic.

**Proved,** for the rounded lengths and sun directions that the program works with:
- The final check accepts every design that meets those two conditions, and no other.
- The new building is whole stories on each cell, standing on the ground.
- The cells tile the lot, with no gap or overlap. Each has the same row and column in the file's
  grids, on the plan, and in the report.
- A building stops a ray exactly when some point of the ray is inside it.
- A sample is sunny for a window exactly when the sun is in front of the window and no building stops
  the ray. "Before" is measured with the existing buildings, and "after" adds the chosen heights.
  Printing those counts is only tested.
- A warning is found for each count that the heights leave under three quarters of its minutes due,
  and for no other, with the true minutes. Which moments are traced, and printing the warnings in
  order, are only tested.
- A rule counts exactly the samples on its dates that are at or after its `from` and before its `to`.
- Among designs between the least heights and the limits, the search is free to choose just those
  that pass the final check. No ray that it keeps open holds a cell below its least height, whatever
  is waived.
- No cell could take one more story. Each is at its limit, or another story there would take sun that
  a window is owed. Lowering one cell to raise others may still give a larger building.
- A ray that an existing building blocks never restricts the new one. Two sites that have the same
  lot, windows and rules, and differ only in such rays, get the same heights and costs.
- No site is accepted that has:
  - a window that's shut inside existing buildings, or faces into one that it touches;
  - a window that the lot's cells could shut in, at any heights within their limits;
  - a window with no plain count and no rule;
  - a building on a cell that may be built on;
  - a repeated date, or two rules of one name;
  - a rule whose dates or windows are empty, repeated or not the site's;
  - a least height above its limit, or least heights that alone would take sun that a window is owed.
- A site is only refused for the shadow of its least heights if no design could pass the final check.

These proofs are about runs that finish. They don't show that every valid site gets a report.

**Only tested:**
- Reading the file's values, including which way a `facing` in degrees points.
- The other refusals, what each message names, and that a valid site is accepted.
- The sun's position, and the times that are sampled.
- The report's text: its layout, the sunshine tables, the areas and the ranking.
- Which counts are waived for a window's costs, and for a rule's, and that the designs behind the
  costs keep the least heights.
- That neither the order of a list nor adding a window with no sun changes a height or a cost.
- That the search finishes and passes the final check.
- That the area and the costs equal those from trying every design, on drawn lots of up to six
  cells. Some are low, with neighbors on every side, and some are tall, under a real sun. Both kinds
  are tried with rules too. With least heights, so are the area on both kinds and the costs on low
  ones.
- That `--effort` finds a larger design on one site, and a better cost on another.

Scripts also trace the printed heights again by other formulas, by the sample and by the minute, for
one lot of 400 cells and for 60 small ones at many latitudes and bearings, each without rules, with
some, and with least heights.

**Not guaranteed, on a lot of any size:** a larger design may exist, and the costs are estimates
from shorter searches. A waiver may gain more or less than is shown, and a window alone may take
less. Of 1,000 small, tall lots, all got their largest design, and so did all of 2,400 with two
rules added. The costs were exact on 200 without rules, and of 200 with them, 2 had a cost that was
off by up to two stories. A miss can be far larger. On
[a strip of ten cells](examples/strip.json), waiving window C is said to gain 16 m², which is 18
stories short of the true 304 m² that `--effort 20` finds. On one lot of 400 cells, a full search
raised the top seven waivers' gains by up to 16%. Use `--effort` for a figure that matters.

On four cores, with two dates and samples of 10 minutes, 400 cells with 96 windows take about 3
seconds, and 1,600 cells with 300 windows take about a minute. The time grows faster than the number
of samples: with samples of 1 minute, the 400 cells take about a minute and a half. Rules add to the
time: two that covered every window made such lots take about twice as long. To time the large lot,
run `PROGRAM=tmp/main slow/large_lot.py`.
