import ./model
import ./requirement { list_groups }
import ./sample_sites { random_sites, solstice, three_cells, three_cells_under, with_least_heights }
import ./search { fresh_design }
import ./site { Rule, Site, Window }
import ./site_file
import ./sunlit_sites { largest_total, ruled_sunlit_site, sunlit_site }

fn groups_of(site: Site) -> List<Group> { list_groups(site.windows.size, site.rules.size) }

fn costed(site: Site) -> Costed {
  problem = Problem(site)
  with_costs(problem, groups_of(site), fresh_design(problem, 1), 1)
}

test "a lone window costs all that's lost, and waiving one of two twins gains nothing" {
  var site = three_cells(2)
  expect costed(site).costs == [Cost { gain_if_waived: 4, loss_if_alone: 4 }]

  site.windows.push(site.windows[0])
  expect costed(site).costs == List.filled(2, Cost { gain_if_waived: 0, loss_if_alone: 4 })
}

test "a window isn't blamed for a design that could have been larger" {
  expect with_costs(Problem(three_cells(1)), [:window(0)], [1, 5, 5], 1)
    == Costed { stories: [5, 4, 5], costs: [Cost { gain_if_waived: 1, loss_if_alone: 1 }] }
}

test "a window's cost takes in its rules, and a rule's leaves out the plain counts" {
  site = three_cells_under(1, [Rule { name: "Winter", required: 1, dates: [solstice] }])
  expect costed(site).costs
    == [Cost { gain_if_waived: 3, loss_if_alone: 3 }, Cost { gain_if_waived: 2, loss_if_alone: 3 }]
}

test "nor is a rule blamed for a design that could have been larger" {
  site = three_cells_under(0, [Rule { name: "Any time", required: 1 }])
  expect with_costs(Problem(site), [:rule(0)], [1, 5, 5], 1)
    == Costed { stories: [5, 4, 5], costs: [Cost { gain_if_waived: 1, loss_if_alone: 1 }] }
}

test "the least heights stay in force in both costs, and the loss is counted from the limits" {
  var site = three_cells_under(1, [Rule { name: "Any time", required: 2 }])
  expect costed(site).costs
    == [Cost { gain_if_waived: 4, loss_if_alone: 4 }, Cost { gain_if_waived: 3, loss_if_alone: 4 }]

  site = with_least_heights(site, [0, 5, 0])
  expect costed(site).costs
    == [Cost { gain_if_waived: 7, loss_if_alone: 7 }, Cost { gain_if_waived: 4, loss_if_alone: 7 }]
}

test "a window alone costs what it does on a site that has no other" {
  site = site_file.parse(
    [
      `{"latitude": 52, "grid_bearing": -14, "dates": ["2027-03-21", "2027-06-21"], "lot":`,
      `{"cell_size": 2, "story_height": 3, "max_stories": [[30], [30], [30], [30], [30], [30]]},`,
      `"windows": [`,
      `{"name": "A", "x": 13, "y": 2.502, "z": 1, "facing": 270, "required_samples": 47},`,
      `{"name": "B", "x": 13, "y": 8.588, "z": 2, "facing": 270, "required_samples": 44}]}`,
    ].join("\n")
  )

  for index, cost in costed(site).costs {
    only = Site { ..site, windows: [site.windows[index]] }
    expect cost.loss_if_alone == site.lot.max_stories.sum() - costed(only).stories.sum()
  }
}

test "on a small lot, the costs are exact" (seed: Int) {
  site = each(random_sites(seed))
  largest = model.largest_total(site)
  of_windows = List.filled_by(site.windows.size, index => {
    var others = copy site.windows
    window = others.remove(index)
    Cost {
      gain_if_waived: model.largest_total(Site { ..site, windows: others }) - largest,
      loss_if_alone: site.lot.max_stories.sum()
        - model.largest_total(Site { ..site, windows: [window] }),
    }
  })

  windows = site.windows.map(window => Window { ..window, required: none })
  of_rules = List.filled_by(site.rules.size, index => {
    var others = copy site.rules
    only = Site { ..site, windows, rules: [others.remove(index)] }
    Cost {
      gain_if_waived: model.largest_total(Site { ..site, rules: others }) - largest,
      loss_if_alone: site.lot.max_stories.sum() - model.largest_total(only),
    }
  })

  expect costed(site).costs == of_windows + of_rules
}

// The seeds are fixed, since a cost is an estimate. About one such site in 500 gets a wrong one.
test "under a real sun too, the costs are those from trying every design" {
  set_time_limit(120s)
  site = sunlit_site(each(0..30))
  expect costed(site).costs == exact_costs(site)
}

test "and so are the costs under a real sun with rules" {
  set_time_limit(480s)
  site = ruled_sunlit_site(each(0..10))
  expect costed(site).costs == exact_costs(site)
}

fn exact_costs(site: Site) -> List<Cost> {
  problem = Problem(site)
  largest = largest_total(problem)
  groups_of(site).map(group => {
    waived = largest_total(problem.protecting(other => not group.has(other)))
    alone = largest_total(problem.protecting(other => group.has(other)))
    Cost { gain_if_waived: waived - largest, loss_if_alone: site.lot.max_stories.sum() - alone }
  })
}

test "a design that's adopted in place of the lowest keeps the rules, and is full" (seed: Int) {
  site = each(random_sites(seed))
  if model.keeps_the_rules(site, site.lot.max_stories) { return }  // No window is waived.

  lowest = site.lot.min_stories
  expect model.is_full_design(site, with_costs(Problem(site), groups_of(site), lowest, 1).stories)
}
