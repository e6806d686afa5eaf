# Reviews

## 2027-01-08, at 13b678c
One bug, of speed. I saw no wrong report and no panic.

### Bug: a lot that README.md puts at about a minute takes 13
**Input:** `python3 site.py 40 20 5 3 > site.json`, with the script below, and then
`tmp/main site.json`. That's 1,600 cells, 300 windows on three sides, two dates and samples of 10
minutes, with no rules, no least heights and the default effort.

**Right answer:** a report in about a minute. README.md gives that time on four cores for this very
number of cells, windows, dates and minutes, and warns only that rules and more samples add to it.

**What it did:** it printed nothing for 13 min 7 s, with four cores busy (51 minutes of CPU), and
then reported 163,953 m². With seed 1 in place of 3, I stopped it unfinished after 9 min 40 s. Those
were the only two that I tried at this size. The machine isn't the reason: `20 8 4 3`, which has 400
cells and 96 windows, took 5.7 s against README.md's 4. For a cheaper case, `30 12 4 4` took 38 s,
where seeds 1, 2, 3 and 5 each took about 21 s.

```python
import json, random, sys
n, bays, floors, seed = map(int, sys.argv[1:])
rng, s = random.Random(seed), 3 * n
windows = [dict(name=f"{side}-{f}-{b}", x=x, y=y, z=1.5 + 3 * f)
           for f in range(floors) for b in range(bays)
           for at in [round(s / bays * (b + rng.random()), 2)]
           for side, x, y in [("n", at, s + 12), ("e", s + 8, at), ("w", -10, at)]]
boxes = [("n", [-10, s + 10], [s + 12, s + 24]), ("e", [s + 8, s + 20], [0, s]),
         ("w", [-22, -10], [0, s])]
print(json.dumps(dict(
    latitude=41, grid_bearing=-15, dates=["2027-03-20", "2027-12-21"], sample_minutes=10,
    required_samples=30, lot=dict(cell_size=3, story_height=3, max_stories=[[25] * n] * n),
    buildings=[dict(name=k, x=x, y=y, height=20) for k, x, y in boxes], windows=windows)))
```

### For the owner to decide
SPEC.md, README.md or NOTES.md allows each of these, but each could hurt someone.

1. **On small cells, a window keeps its samples but loses most of the sun between them.** The search
   cuts narrow slots that point at the sampled moments. Redraw examples/elm-street-december.json on
   cells of 1 m, each old cell as 25, and the area rises from 5,075 to 6,581 m². "4 Elm parlor" still
   shows 8 December samples, which README.md calls two hours. Traced again minute by minute, those
   heights leave it **33 minutes**, and "6 Elm parlor" 54. On the cells of 5 m they get 124 and 109.
   The report gives no warning. (To retrace, make the printed heights the limits, drop the rule, and
   set `sample_minutes` to 1 and each count to 0.) Should the report show the sun by the minute too,
   or warn when the samples are too far apart for the cells?
2. **Shorter samples weaken every count,** and they're the natural cure for the above. In the December
   example, changing only `sample_minutes` to 5 turns two hours into 40 minutes, and gives 7,300 m².
   Should a count be allowed in minutes?
3. **A wrong `facing` just off a wall removes a window's protection.** Move the example's four Elm
   Street windows 1 cm out, to y = 38.99, with `facing` 0. It exits with 0, and gives 8,300 m² in
   place of 6,550. The only sign is "has no sun now". On the wall itself, the same slip is refused.
4. **A cost can be far too low.** As README.md says, examples/strip.json shows 16 m² for waiving C,
   where 304 m² can be had. The report does call its costs estimates.
5. **Rounding can refuse a sound site.** Three cells of 6.6666667 m round to 20.001 m, so a neighbor
   at x = 20 "stands on" the lot. The advice is to empty that cell or leave the building out, and
   either would change the answer.

NOTES.md's open question stands too: least heights that darken a window are refused, as it says.

### What I tried
- `min_stories` that's negative, fractional, huge, null, of the wrong shape, in the wrong place, given
  twice, above a limit of 0, and equal to the limits.
- Files that are empty, cut short, doubled, deeply nested, in UTF-16 or with a byte order mark; a
  folder; and the program's own report. Odd dates and hours, the poles, no windows, twin windows and
  buildings, names with control characters or wide letters, and the largest and smallest lengths.
- 647 drawn sites of up to 90 cells, some with rules or least heights. 112 were refused for their
  least heights. On the rest, `--effort 8` never found more area, no cell was below its least height,
  and no waiver gained more than its window or rule cost alone.
- 328 drawn sites with least heights, run again without each window or rule, and with it alone. Three
  costs differed, by 1, 2 and 11 stories. All zeros gave the same report as no `min_stories`, and
  asking for the printed heights as the least gave those heights back.
- The example with 365 dates (9 s), with a rule for each of them (34 s), and on 4,000 cells (0.2 s).

## 2027-01-08, second review, at ac5669a
One small bug. I saw no window left short of its counts, and no panic. The code hasn't changed since
the review above, so its bug and its gaps still stand.

### Bug: a window whose rays are all blocked can make the building smaller
**Input:** `python3 dark.py | tmp/main -`, with the script below, and then
`python3 dark.py back | tmp/main -`. The second only adds a window on the far wall of the north
neighbor, where that building blocks every ray. The report says that it "has no sun now".

**Right answer:** the same heights and area both times. SPEC.md says that a ray blocked by an existing
building never restricts the new one, and NOTES.md's rule 3 that such sun never makes it smaller.
README.md says, as proved, that two sites that differ only in such rays get the same heights and costs.

**What it did:** the area fell from **8,550 to 8,500 m²**. The shape changed too: the fifth column
went from 2 stories to 20, and the sixth and seventh from 20 to 1 or 2. Waiving N2 is then said to gain
2,300 m², more than the 2,275 that N2 takes alone. With `--effort 10`, both give 8,550.

It's rare, and both designs keep every count. On 8,120 drawn sites of up to 100 cells, adding one
sunless window lowered the area on 2, raised it on none, and changed the heights on 289.

```python
import json, sys
north = [(35, 1.5), (44, 1.5), (22, 4.5), (44, 1.5), (39, 4.5), (4, 4.5), (4, 1.5)]
windows = [dict(name=f"N{i}", x=x, y=25, z=z, facing=180) for i, (x, z) in enumerate(north)]
windows += [dict(name=f"E{i}", x=56, y=y, z=4.5, facing=270) for i, y in enumerate([15, 14, 1])]
if sys.argv[1:] == ["back"]:
    windows.append(dict(name="Back", x=10, y=35, z=1.5))
print(json.dumps(dict(
    latitude=52, grid_bearing=-20, dates=["2027-03-20", "2027-12-21"],
    hours={"from": "08:00", "to": "16:00"}, required_samples=20,
    lot=dict(cell_size=5, story_height=3, max_stories=[[20] * 10] * 3),
    buildings=[dict(name="n", x=[-20, 70], y=[25, 35], height=12),
               dict(name="e", x=[56, 66], y=[0, 15], height=12)], windows=windows)))
```

### For the owner to decide
The documents allow each of these.

1. **Sun that only grazes the wall counts in full.** In examples/elm-street.json, "Nursery" keeps its
   16 samples, but 8 of them come within about 12° of its wall, and one within half a degree. Little
   of that would get past a window's frame. With no `hours`, sun 1° above the horizon counts too.
   Should a site be able to set a least angle to the wall, and to the horizon?
2. **A window on the lot line that has no sun can be walled up.** Add to the example a box at x 5 to
   20, y -10 to 0, 9 m high, with a window at (12, 0, 1.5) and `facing` 0. The design puts 6 stories
   flat against the glass, and the report only says "has no sun now". Should it warn?
3. **The order of the windows can change the answer.** Of 30 shuffles of the ten windows above, 25
   gave 8,550 m² and 5 gave 8,500. So two parties who type in the same street may get different
   heights. Should "the same site always gives the same report" hold in any order?

### What I tried
- 56 slips and odd values in the December example: spans of one or three numbers, unknown fields
  inside `hours` and rules, keys given twice or escaped, nulls, times with zones or seconds, huge
  counts, and odd names. Each was refused in one line or read sensibly.
- The sun, against NOAA's formulas, minute by minute, on 600 drawn sites with dates from 1900 to 2099,
  latitudes up to 64° north and south, and any bearing and facing. No count was off by more than 2.
- NOTES.md's rules 8 and 9, against builds from before rules (b0fd624) and before least heights
  (086be53). On 40 drawn sites the reports were the same, and the total times within 2%.
- Other kinds of size: 20,000 boxes, 20,000 sunless windows under one rule, 100,000 cells, stories of
  1 cm, and 365 dates with the counts scaled to match. Each took under 5 s. With limits of up to
  100,000 stories, or cells down to 0.5 m, more `--effort` found no more area.
- One, two and four cores, which gave the same report; a link, a pipe, closed input and output, and
  wrong options.
