import ./model
import ./sample_sites {
  lot, random_sites, sample, solstice, three_cells, three_cells_under, window, with_least_heights,
}
import ./site { Rule, Site }
import ./site_file
import ./sunlit_sites { podium_sunlit_site, ruled_sunlit_site, sunlit_site }
import ./sunshine { verify }

fn design(site: Site) -> List<Stories> { fresh_design(Problem(site), 1) }

test "the cheapest rays are the ones that stay open" {
  expect design(three_cells(0)) == [5, 5, 5]
  expect design(three_cells(1)) == [5, 4, 5]
  expect design(three_cells(2)) == [5, 4, 2]
  expect design(three_cells(each(3, 4, Int.max_value()))) == [1, 4, 2]
}

test "the ray that a rule keeps open serves the plain count too" {
  winter = Rule { name: "Winter", required: 1, dates: [solstice] }
  expect design(three_cells_under(1, [winter])) == [5, 5, 2]
  expect design(three_cells_under(2, [winter])) == [5, 4, 2]
}

test "a least height moves the gap to another cell, and one that a ray clears changes nothing" {
  expect design(with_least_heights(three_cells(1), [0, 5, 0])) == [5, 5, 2]
  expect design(with_least_heights(three_cells(1), [0, 5, 3])) == [1, 5, 5]
  expect design(with_least_heights(three_cells(1), [5, 4, 5])) == [5, 4, 5]
  expect design(with_least_heights(three_cells(3), [1, 4, 2])) == [1, 4, 2]
}

test "a design keeps the rules, and one more story anywhere would break them" (seed: Int) {
  site = each(random_sites(seed))
  stories = design(site)
  expect verify(site, stories) is not none
  for cell in 0..stories.size {
    var taller = copy stories
    taller[cell] += 1
    expect verify(site, taller) is none
  }
}

test "two windows share one gap, though each has a cheaper one of its own" {
  site = Site {
    ..three_cells(1),
    lot: lot(3, [3, 4, 3]),
    windows: [window(10, 20, 0, 1), window(20, 20, 0, 1)],
    samples: [sample(-1, -5, 1), sample(1, -5, 1)],
  }

  expect design(site) == [3, 0, 3]
}

test "a window takes one deep gap, where that costs less than two" {
  site = site_file.parse(
    [
      `{"latitude": 37, "dates": ["2027-02-01", "2027-06-21"], "required_samples": 30,`,
      `"lot": {"cell_size": 3, "story_height": 3, "max_stories": [[30], [30], [30], [30]]},`,
      `"windows": [{"name": "Kitchen", "x": 13, "y": 9.5, "z": 1.5, "facing": 270}]}`,
    ].join("\n")
  )

  expect verify(site, [2, 30, 30, 30]) is not none
  expect design(site).sum() == 92
}

// If the default ever finds as much, this needs a harder site.
test "more effort finds a larger design" {
  site = site_file.parse(
    [
      `{"latitude": 36, "dates": ["2027-02-01", "2027-06-21"],`,
      `"lot": {"cell_size": 4, "story_height": 3, "max_stories":`,
      `[[30, 30, 30, 30, 30, 30, 30, 30, 30, 30], [30, 30, 30, 30, 30, 30, 30, 30, 30, 30]]},`,
      `"windows": [`,
      `{"name": "A", "x": 35.5, "y": 21, "z": 1.5, "facing": 180, "required_samples": 41},`,
      `{"name": "B", "x": 26.5, "y": 21, "z": 1.5, "facing": 180, "required_samples": 41},`,
      `{"name": "C", "x": 32.5, "y": 21, "z": 4.5, "facing": 180, "required_samples": 45},`,
      `{"name": "D", "x": 25.5, "y": 21, "z": 1.5, "facing": 180, "required_samples": 42},`,
      `{"name": "E", "x": 23.5, "y": 21, "z": 4.5, "facing": 180, "required_samples": 38}]}`,
    ].join("\n")
  )

  expect fresh_design(Problem(site), 2).sum() > design(site).sum()
}

test "on a small lot, no design is larger than the one that's found" (seed: Int) {
  site = each(random_sites(seed))
  expect design(site).sum() == model.largest_total(site)
}

test "under a real sun too, no design is larger than the one that's found" (seed: Int) {
  set_time_limit(120s)
  problem = Problem(sunlit_site(seed))
  expect fresh_design(problem, 1).sum() == sunlit_sites.largest_total(problem)
}

// The search can miss, though it didn't on any of the first 2,400 such sites.
test "nor is any larger under a real sun with rules" (seed: Int) {
  set_time_limit(120s)
  problem = Problem(ruled_sunlit_site(seed))
  expect fresh_design(problem, 1).sum() == sunlit_sites.largest_total(problem)
}

// The seeds are fixed, since the search can miss. The best design is found from the caps of the
// same site with no least heights, so a ray that was wrongly dropped would show.
test "nor is any larger under a real sun with least heights" {
  set_time_limit(120s)
  seed = each(0..40)
  site = podium_sunlit_site(seed)
  stories = design(site)
  expect verify(site, stories) is not none
  expect stories.sum()
    == sunlit_sites.largest_total_from(Problem(ruled_sunlit_site(seed)), site.lot.min_stories)
}

test "a site that an earlier search missed by a story is solved, with or without more effort" {
  problem = Problem(ruled_sunlit_site(1176))
  expect fresh_design(problem, each(1, 2)).sum() == sunlit_sites.largest_total(problem)
}

// The costs subtract one total from the other, and a short run is the likeliest to end lower.
test "a short run repairs any design, and never shrinks a valid one" (
  seed: Int,
  pick: u16,
  steps: u8,
) {
  site = each(random_sites(seed))
  designs = model.every_design(site)
  start = designs[Int(pick) % designs.size]
  adapted = adapted_design(Problem(site), start, steps)
  expect model.is_full_design(site, adapted)
  if model.keeps_the_rules(site, start) { expect adapted.sum() >= start.sum() }
  expect adapted_design(Problem(site), adapted, each(0, 1, 5)).sum() >= adapted.sum()
}
