import ./model
import ./sample_sites { random_sites, three_cells }

test "topping up spends the sun that windows can spare" {
  expect topped_up(Problem(three_cells(2)), [0, 0, 0]) == [5, 4, 2]
  expect topped_up(Problem(three_cells(2)), [0, 0, 3]) == [1, 4, 5]
}

test "topping up lowers no cell, and darkens no window that had enough" (seed: Int, pick: u16) {
  site = each(random_sites(seed))
  designs = model.every_design(site)
  picked = designs[Int(pick) % designs.size]
  start: List<Stories> =
    List.filled_by(picked.size, cell => max(picked[cell], site.lot.min_stories[cell]))
  topped = topped_up(Problem(site), start)
  for cell, stories in start { expect topped[cell] >= stories }
  for neighbor in model.neighbors(site) {
    expect neighbor.accepts(topped) == neighbor.accepts(start)
  }
}
