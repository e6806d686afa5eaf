import ./sample_sites { random_site, three_cells }
import ./site { Site }
import ./sunshine { verify }

fn design(site: Site) -> List<Stories> { largest_design(Problem(site)) }

test "the cheapest rays are the ones that stay open" {
  expect design(three_cells(0)) == [5, 5, 5]
  expect design(three_cells(1)) == [5, 4, 5]
  expect design(three_cells(2)) == [5, 4, 2]
  expect design(three_cells(each(3, 4, Int.max_value()))) == [1, 4, 2]
}

test "a design keeps the rules, and one more story anywhere would break them" (seed: Int) {
  site = random_site(seed)
  stories = design(site)
  expect verify(site, stories) is not none
  for cell in 0..stories.size {
    var taller = copy stories
    taller[cell] += 1
    expect verify(site, taller) is none
  }
}

test "topping up spends the sun that windows can spare" {
  expect topped_up(Problem(three_cells(2)), [0, 0, 0]) == [5, 4, 2]
  expect topped_up(Problem(three_cells(2)), [0, 0, 3]) == [1, 4, 5]
}
