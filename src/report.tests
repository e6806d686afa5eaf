import ./sample_sites { three_cells, window }

fn site_in_feet(names: [Str]) -> Site {
  var site = three_cells(0)
  site.unit = :ft
  site.lot.cell_size = 12_500
  site.windows = names.map(name => Window { ..window(0, 0, 0, 1), name })
  site
}

test "windows are ranked by one cost and then the other, and free ones are left out" {
  costs = [
    Cost { if_waived: 0, alone: 4 },
    Cost { if_waived: 0, alone: 0 },
    Cost { if_waived: 0, alone: 64 },
    Cost { if_waived: 1, alone: 2 },
  ]

  expect costs_section(site_in_feet(["A", "B", "C", "D"]), costs).lines()[2..] == [
    "D                  156.25 ft²                  312.5 ft²",
    "C                       0 ft²                 10,000 ft²",
    "A                       0 ft²                    625 ft²",
  ]
}

test "with no windows, the lot is built to its limits" {
  site = site_in_feet([])
  text = report(site, Study(site, 1))
  expect text.contains("on cells of 12.5 ft\n5  5  5\n")
  expect text.ends_with("No window costs any floor area.\n")
}

test "a window that keeps its count is still flagged if it loses all the sun of one date" {
  var site = site_in_feet(["A"])
  spring = site.samples[0]
  winter = Sample { ..spring, date: Date { year: 2027, month: 12, day: 21 } }
  site.dates.push(winter.date)

  expect remark(site, site.windows[0], Sunshine { before: [spring, winter], after: [spring] })
    == "loses a whole day's sun"
  expect remark(site, site.windows[0], Sunshine { before: [spring, spring], after: [spring] })
    is none
}
