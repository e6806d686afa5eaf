import ./sample_sites {
  hours, house, lot, sample, solstice, three_cells, three_cells_under, with_least_heights,
}
import ./site { Rule }

fn over(cell: Size, stories: Stories) -> Corridor {
  Corridor { owner: 0, caps: [Cap { cell, stories }] }
}

test "each ray caps the cells that it crosses, in whole stories" {
  problem = Problem(three_cells(2))
  expect problem.corridors == [over(0, 1), over(1, 4), over(2, 2)]
  expect problem.demands == [Demand { first: 0, end: 3, needed: 2 }]

  // The ray is 13 high at the top row, and 26 high at the bottom one.
  deep = Site { ..three_cells(1), lot: lot(2, [5, 5, 5, 5]), samples: [sample(0, -3, 4)] }
  expect Problem(deep).corridors[0].caps
    == [Cap { cell: 1, stories: 1 }, Cap { cell: 3, stories: 2 }]
}

test "a ray that an existing building blocks caps nothing, on either side of the lot" {
  shaded = Site { ..three_cells(3), buildings: [house(0, each(15, -10), 100)] }
  expect Problem(shaded).corridors == [over(1, 4), over(2, 2)]
  expect Problem(shaded).demands[0].needed == 2
}

test "a ray that clears the tallest building counts toward the requirement for free" {
  low = Site { ..three_cells(2), lot: lot(3, [4, 4, 4]) }
  expect Problem(low).corridors == [over(0, 1), over(2, 2)]
  expect Problem(low).demands[0].needed == 1
}

test "a ray that the least heights stop isn't offered, and the others make up the count" {
  problem = Problem(with_least_heights(three_cells(2), [1, 5, 2]))
  expect problem.corridors == [over(0, 1), over(2, 2)]
  expect problem.demands == [Demand { first: 0, end: 2, needed: 2 }]
}

test "each rule that covers a window adds a demand, which has just that rule's rays" {
  rules = [
    Rule { name: "School", required: 3, windows: ["another"] },
    Rule { name: "Winter", required: 2, dates: [solstice] },
    Rule { name: "Morning", required: 1, hours: hours(9, 13) },
  ]

  problem = Problem(three_cells_under(2, rules))
  expect problem.requirements.map(requirement => requirement.rule) == [2, none, 1]
  expect problem.corridors.map(corridor => corridor.caps[0].cell) == [0, 1, 0, 1, 2, 2]
  expect problem.demands.map(demand => (demand.end, demand.needed)) == [(2, 1), (5, 2), (6, 1)]
}

expect Problem(three_cells(0)).corridors.is_empty()
