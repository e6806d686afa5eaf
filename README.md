# sunlot

Shapes a roomy building on a lot while each neighboring window keeps a required amount of direct
sun, and shows which windows cost the most floor area. It traces a ray from each window to the sun
at each time sample, and searches for the rays to keep open.

    stet build
    tmp/main examples/elm-street.json

That prints:

```text
Largest floor area found: 6,550 m², of the 8,400 m² that the height limits allow

Allowed heights, in stories of 3 m on cells of 5 m
 4  10   5   5   4   5   5   6
10   7   7   6   6   7   7   8
10   8   8   8   8   9   9   9
10   9  10  10  10  10   .   .
 2   6   6   6   6   6   .   .

Sunshine, in samples of 15 minutes
Window         Required  Before  After  2027-03-20  2027-12-21
2 Elm kitchen        28      52     33    26 of 32     7 of 20
4 Elm parlor         28      51     28    28 of 32     0 of 19  loses a whole day's sun
4 Elm bedroom        28      55     28    28 of 32     0 of 23  loses a whole day's sun
6 Elm parlor         28      47     28    26 of 32     2 of 15
Nursery              16      27     16     7 of 17     9 of 10
Oak Court 1A         28       6      6      4 of 4      2 of 2  already below, loses none

Windows that cost the most floor area, as estimated by searching again
Window         Gained if it's waived  Lost if it's the only one
4 Elm parlor                  350 m²                   1,400 m²
6 Elm parlor                  350 m²                   1,100 m²
Nursery                       100 m²                     100 m²
4 Elm bedroom                   0 m²                     575 m²
2 Elm kitchen                   0 m²                     425 m²
```

"Gained if it's waived" is the area that could be added without that one window's requirement.
Windows that need the same gap each show little there, so "Lost if it's the only one" gives what each
would take from the height limits by itself. Neither column adds up to a total.

The same site always gives the same report. `--effort 10` searches ten times as long, and `-` reads
the site from standard input. The exit code is 1 for a mistake in the site, 2 for a wrong option or a
file that can't be read, and 3 if the report can't be written.

## The site file
It's JSON, like [the example](examples/elm-street.json). Draw the site as a plan, with the lot's
bottom left corner at x = 0, y = 0. x runs to the right, y toward the top, and z up from the ground.

| Field | Meaning |
|-|-|
| `latitude` | Degrees north, or negative for south. |
| `dates` | The test dates. |
| `required_samples` | The sunny samples that each window must keep, **over all the dates together**. It can be left out if every window has its own. |
| `lot` | `cell_size`, the side of a square cell; `story_height`; and `max_stories`, each cell's limit, in rows from the top. A cell of 0 stays empty, and prints as a dot. |
| `windows` | Each has a `name`, and a point `x`, `y`, `z`. It may have its own `required_samples`, and a `facing`, in degrees clockwise from the top of the plan. With no facing, as for a skylight, sun from any side counts. |
| `buildings` | Optional. Each is a box with a `name`, `x` and `y` as `[from, to]`, and a `height`. Use several for another shape. Leave out any that will be torn down. |
| `grid_bearing` | Where the top of the plan points, in degrees clockwise from true north. The default is 0. |
| `hours` | The part of the day that counts, `from` and `to`, in solar time, where the sun is highest at 12:00. The default is all day. |
| `sample_minutes` | The time between samples. The default is 15. |
| `unit` | `"m"`, the default, or `"ft"`. |

A window that faces into a wall is refused, at any angle: that is, if the spot just in front of it is
inside an existing building, or shut in between boxes that touch. It may face exactly along an outside
wall, or over a roof at or below its level. **The program can't notice a wrong `facing` on a window
that touches no box,** or a wrong one that still points out from the wall, so check those yourself.

A window is also refused if it would be inside the new building, or shut in between its cells, with
every cell built to its limit. The message names the first such cell, counting rows and columns from
1 at the top left. A window may be on the lot line, even in a neighbor's wall there, or on an outer
wall or a roof of that largest building, or above it. To protect a spot in a courtyard, give its cell
0 stories.

## How sure the answer is
**Proved,** for the rounded lengths and sun directions that the program works with:
- A block stops a ray exactly when some point of the ray is inside it.
- The cells tile the lot, with no gap or overlap. Each has the same row and column in the file's grid
  of limits, on the plan, and in the report's grid of heights.
- The new building is whole stories on each cell, standing on the ground.
- The sunshine that's handed to the report, before and after, is exactly the samples that are in front
  of each window's wall and that no block stops, under the heights that are handed over with it.
- The final check accepts a design exactly when it's within the height limits, every window keeps its
  required count, and a window that's already below that count loses none.
- The restrictions that the search is given are neither tighter nor looser than that check.
- No cell could take one more story. Each is at its limit, or another story there would leave some
  window with less sun than it's owed.
- A ray that an existing building blocks never restricts the new one. A cell only stays below its
  limit for a ray that really reaches a window, and two sites that differ only in blocked rays get the
  same heights and costs.
- No site is accepted that has a window shut inside existing buildings or facing into them, a building
  on a cell that may be built on, or a repeated date.
- No site is accepted that has a window which the lot's cells could shut in, at any heights within
  their limits.

These proofs are about runs that finish. They don't show that every valid site gets a report.

**Checked on every run:** that the design is within the limits and leaves every window its sun. The
search isn't proved to do that, so its design has to pass the final check before anything is printed.
If it didn't, the program would stop with a panic.

**Only tested:**
- Reading the file's values, including which way a `facing` in degrees points.
- The other refusals, what each message names, and that a valid site is accepted.
- The sun's position, and the times that are sampled.
- The report's text: its layout, the sunshine table, the areas and the ranking.
- That the search finishes and passes the final check.
- That the area and the costs equal those from trying every design, on drawn lots of up to six cells.
  Some are low, with neighbors on every side, and some are tall, under a real sun.
- That `--effort` finds a larger design on one site, and a better cost on another.

Scripts also trace the printed heights again by other formulas, for one lot of 400 cells and for 60
small ones at many latitudes and bearings.

**Not guaranteed, on a lot of any size:** a larger design may exist, and the costs are estimates from
shorter searches. A waiver may gain more or less than is shown, and a window alone may take less.
Of 1,000 small, tall lots, all got their largest design, and 2 had a cost that was off by up to five
stories. A miss can be far larger. On [a strip of ten cells](examples/strip.json), waiving window C is
said to gain 16 m², which is 18 stories short of the true 304 m² that `--effort 20` finds. On one lot
of 400 cells, a full search raised the top seven waivers' gains by up to 15%. Use `--effort` for a
figure that matters.

On four cores, with two dates and samples of 10 minutes, 400 cells with 96 windows take about 4
seconds, and 1,600 cells with 300 windows take about a minute. The time grows faster than the number
of samples: with samples of 1 minute, the 400 cells take about 3 minutes.
