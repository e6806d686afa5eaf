import ./model
import ./sample_sites {
  hours, house, lot, random_sites, sample, solstice, three_cells, three_cells_under, window,
  with_least_heights,
}
import ./sun { Facing }

// The first window's sunny samples before and after, or none if the design is refused.
fn counts(site: Site, stories: [Stories]) -> (Int, Int)? {
  design = try verify(site, stories)
  (design.sunshine[0].before.size, design.sunshine[0].after.size)
}

test "a window may lose sun down to its required count, and no further" {
  expect counts(three_cells(2), [1, 4, 2]) == (3, 3)
  expect counts(three_cells(2), [5, 4, 2]) == (3, 2)
  expect counts(three_cells(2), [2, 4, 3]) is none
  expect counts(three_cells(0), [5, 5, 5]) == (3, 0)
}

test "a window that's already below its count loses none" {
  shaded = Site { ..three_cells(3), buildings: [house(-10, -10, 100)] }
  expect counts(shaded, [5, 4, 2]) == (2, 2)
  expect counts(shaded, [5, 5, 2]) is none
}

test "sun at other times never makes up for a rule's" {
  winter = Rule { name: "Winter", required: each(1, 2), dates: [solstice] }
  expect counts(three_cells_under(0, [winter]), [5, 5, 2]) == (3, 1)
  expect counts(three_cells_under(0, [winter]), [1, 4, 3]) is none
}

test "a rule counts the sample at its start, and not the one at its end" {
  morning = Rule { name: "Morning", required: 2, hours: hours(9, 12) }
  expect counts(three_cells_under(0, [morning]), [1, 5, 5]) == (3, 1)
  expect counts(three_cells_under(0, [morning]), [2, 4, 2]) is none
}

test "the plain count applies beside a rule, and one sample may count for both" {
  site = three_cells_under(2, [Rule { name: "Winter", required: 1, dates: [solstice] }])
  expect counts(site, [5, 4, 2]) == (3, 2)
  expect counts(site, [5, 5, 2]) is none
}

test "a rule doesn't protect a window that it doesn't cover" {
  site = three_cells_under(0, [Rule { name: "School", required: 3, windows: ["another"] }])
  expect counts(site, [5, 5, 5]) == (3, 0)
}

test "a design has to fit the lot" {
  expect counts(three_cells(0), [5, 6, 5]) is none
  expect counts(three_cells(0), [5, 5]) is none
}

test "a design has to reach every least height" {
  site = with_least_heights(three_cells(2), [3, 0, 2])
  expect counts(site, [3, 0, 2]) == (3, 2)
  expect counts(site, each([2, 0, 2], [3, 0, 1])) is none
}

test "the shadow of the least heights excuses no loss of sun" {
  expect counts(with_least_heights(three_cells(3), [2, 0, 0]), [2, 4, 2]) is none
}

test "a shortfall names the plain count before a rule, and owes no more than there is" {
  rules = [
    Rule { name: "Morning", required: 1, hours: hours(9, 13) },
    Rule { name: "Winter", required: 5, dates: [solstice] },
  ]

  site = three_cells_under(2, rules)
  (plain, winter) = (Requirement { window: 0, rule: none }, Requirement { window: 0, rule: 1 })
  expect first_shortfall(site, [5, 4, 2]) is none
  expect first_shortfall(site, [5, 5, 5]) == Shortfall { requirement: plain, due: 2, left: 0 }
  expect first_shortfall(site, [1, 4, 3]) == Shortfall { requirement: winter, due: 1, left: 0 }
  expect first_shortfall(three_cells(9), [1, 4, 3])
    == Shortfall { requirement: plain, due: 3, left: 2 }
}

test "the sun has to be in front of a window's wall" {
  east = Window { ..window(15, 30, 0, 0), facing: Facing(90.0) }
  expect sunny_samples(east, three_cells(0).samples, []) == [sample(1, -2, 2)]
}

test "no light leaks along the seam between two cells" {
  on_seam = Site { ..three_cells(0), windows: [window(10, 30, 0, 0)], samples: [sample(0, -1, 1)] }
  expect counts(on_seam, [5, 5, 5]) == (1, 0)
}

test "the lot's first row is at the top of the plan" {
  expect lot(2, [9, 9, 9, 9]).blocks([1, 2, 3, 0])
    == [house(0, 10, 10), house(10, 10, 20), house(0, 0, 30), house(10, 0, 0)]
}

test "any design is judged and measured as the model has it" (seed: Int, pick: u16) {
  site = each(random_sites(seed))
  designs = model.every_design(site)
  design = designs[Int(pick) % designs.size]
  neighbors = model.neighbors(site)
  darkened = neighbors.find_where(neighbor => not neighbor.accepts(design))
  expect first_shortfall(site, design)?.requirement.window == darkened

  verified = verify(site, design)
  expect (verified is not none) == model.keeps_the_rules(site, design)
  if verified is some(accepted) {
    expect accepted.sunshine == neighbors.map(neighbor => Sunshine {
      before: neighbor.before(),
      after: neighbor.after(design),
    })
  }
}
