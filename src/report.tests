import ./model
import ./sample_sites { random_sites, ruled_site, three_cells, window }
import ./site { Rule }

fn site_in_feet(names: [Str]) -> Site {
  var site = three_cells(0)
  site.unit = :ft
  site.lot.cell_size = 12_500
  site.windows = names.map(name => Window { ..window(0, 0, 0, 1), name })
  site
}

test "windows are ranked by one cost and then the other, and free ones are left out" {
  costs = [
    Cost { gain_if_waived: 0, loss_if_alone: 4 },
    Cost { gain_if_waived: 0, loss_if_alone: 0 },
    Cost { gain_if_waived: 0, loss_if_alone: 64 },
    Cost { gain_if_waived: 1, loss_if_alone: 2 },
  ]

  expect costs_section(site_in_feet(["A", "B", "C", "D"]), :window, costs).lines()[2..] == [
    "D                  156.25 ft²                  312.5 ft²",
    "C                       0 ft²                 10,000 ft²",
    "A                       0 ft²                    625 ft²",
  ]
}

test "rules are ranked and left out in the same way, and ties keep their order" {
  var site = site_in_feet([])
  site.rules = ["Z", "Free", "Y", "X"].map(name => Rule { name, required: 1 })
  (free, tied) =
    (Cost { gain_if_waived: 0, loss_if_alone: 0 }, Cost { gain_if_waived: 0, loss_if_alone: 4 })

  expect costs_section(site, :rule, [
    tied,
    free,
    tied,
    Cost { gain_if_waived: 1, loss_if_alone: 2 },
  ]).lines()
    == [
      "Rules that cost the most floor area, as estimated by searching again",
      "Rule  Gained if it's waived  Lost if it's the only one",
      "X                156.25 ft²                  312.5 ft²",
      "Z                     0 ft²                    625 ft²",
      "Y                     0 ft²                    625 ft²",
    ]
  expect costs_section(site, :rule, List.filled(4, free)) == "No rule costs any floor area.\n"
}

test "with no windows, the lot is built to its limits" {
  site = site_in_feet([])
  text = report(site, Study(site, 1))
  expect text.contains("on cells of 12.5 ft\n5  5  5\n")
  expect text.ends_with("No window costs any floor area.\n")
}

test "a window that keeps its count is still flagged if it loses all the sun of one date" {
  var site = site_in_feet(["A"])
  spring = site.samples[0]
  winter = Sample { ..spring, date: Date { year: 2027, month: 12, day: 21 } }
  site.dates.push(winter.date)

  expect remark(site, site.windows[0], Sunshine { before: [spring, winter], after: [spring] })
    == "loses a whole day's sun"
  expect remark(site, site.windows[0], Sunshine { before: [spring, spring], after: [spring] })
    is none
}

fn read_heights(section: Str, lot: Lot) -> List<Stories> {
  rows = section.lines()[1..].map(line => line.words().map(label => {
    Stories(if label == "." { 0 } else { label.to_int() else panic("a height is a number") })
  }))

  expect rows.all(row => row.size == lot.columns)
    and rows.size * lot.columns == lot.max_stories.size
  rows.flat_map(row => row)
}

test "the model accepts the printed heights, and finds the printed sunshine" (seed: Int) {
  site = each(random_sites(seed))
  text = report(site, Study(site, 1))
  sections = text.split_text("\n\n").list()
  stories = read_heights(sections[1], site.lot)
  expect model.is_full_design(site, stories)

  rows = sections[2].lines()[2..].map(line => line.words().list().join(" "))
  expect rows.size == site.windows.size
  for index, neighbor in model.neighbors(site) {
    Window { name, required, .. } = site.windows[index]
    (before, after) = (neighbor.before(), neighbor.after(stories))
    plain = required.map(count => "{count}") else "-"
    var expected = "{name} {plain} {before.size} {after.size}", loses_a_day = false
    for date in site.dates {
      had = before.count(sample => sample.date == date)
      kept = after.count(sample => sample.date == date)
      if site.dates.size > 1 { expected += " {kept} of {had}" }
      if had > 0 and kept == 0 { loses_a_day = true }
    }

    if before.is_empty() {
      expected += " has no sun now"
    } else if required is some(count) and before.size < count {
      expected += " already below, loses none"
    } else if loses_a_day {
      expected += " loses a whole day's sun"
    }

    expect rows[index] == expected
  }
}

test "the model finds the printed sunshine under each rule" (seed: Int) {
  site = ruled_site(seed)
  text = report(site, Study(site, 1))
  sections = text.split_text("\n\n").list()
  stories = read_heights(sections[1], site.lot)
  var expected = List<Text>()
  for rule in site.rules {
    for index, neighbor in model.neighbors(site) {
      if not neighbor.rules.has(rule) { continue }
      before = neighbor.before().count(sample => model.is_for(rule, sample))
      after = neighbor.after(stories).count(sample => model.is_for(rule, sample))
      var row = "{rule.name} {site.windows[index].name} {rule.required} {before} {after}"
      if before == 0 {
        row += " has no sun now"
      } else if before < rule.required {
        row += " already below, loses none"
      }

      expected.push(row)
    }
  }

  expect sections[3].lines()[2..].map(line => line.words().list().join(" ")) == expected
}
