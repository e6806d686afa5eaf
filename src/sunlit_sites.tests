// Small lots with tall limits under a real sun, where dozens of a window's rays share each gap.
// They're too fine for the model, so their designs are judged by a Problem's caps, which are proved
// to allow just those that protect every window.
import random { Rng }
import time { Date }
import ./geometry { Point, steps_per_unit }
import ./problem { Problem }
import ./sample_sites { hours, with_least_heights }
import ./site { Lot, Rule, Site, Stories, Window }
import ./sun { Facing, Sample, Sky }
import ./sunshine { sunny_samples, verify }

const midsummer = Date { year: 2027, month: 6, day: 21 }

// A strip of four to six cells, with a window or two across the street from its long side.
pub fn sunlit_site(seed: Int) -> Site {
  var rng = random.new(seed)
  cells = rng.between(4, 6)
  lot = Lot {
    cell_size: rng.between(2, 4) * steps_per_unit,
    story_height: 3 * steps_per_unit,
    columns: if rng.below(2) == 0 { cells } else { 1 },
    min_stories: List.filled(cells, Stories(0)),
    max_stories: List.filled(cells, rng.between(20, 30)),
  }

  sky = Sky {
    latitude: F64(rng.between(25, 55)),
    grid_bearing: F64(rng.between(-30, 30)),
    dates: [Date { year: 2027, month: rng.between(1, 4), day: 21 }, midsummer],
    sample_minutes: 15,
    hours: none,
  }

  samples = sky.samples()
  Site {
    unit: :m,
    lot,
    buildings: [],
    windows: List.filled_by(rng.between(1, 2), _ => window_facing(edit rng, lot, samples)),
    dates: sky.dates,
    sample_minutes: sky.sample_minutes,
    samples,
    minutes: [],  // With none, no window here can ever be warned of.
  }
}

// The same, with a rule for the first date and one for some hours, which overlap. Each asks for up
// to half of the rays that the lot could take from the first window.
pub fn ruled_sunlit_site(seed: Int) -> Site {
  var rng = random.stream(seed, 1), site = sunlit_site(seed)
  from = rng.between(9, 13)
  site.rules = [
    Rule { name: "Early in the year", required: 0, dates: [site.dates[0]] },
    Rule { name: "Midday", required: 0, hours: hours(from, from + rng.between(2, 5)) },
  ]

  sunny = sunny_samples(site.windows[0], site.samples, [])
  safe = sunny_samples(site.windows[0], sunny, site.lot.blocks(site.lot.max_stories))
  for edit rule in site.rules {
    at_risk = rule.count_in(sunny) - rule.count_in(safe)
    rule.required = rule.count_in(safe) + at_risk * rng.between(20, 50) / 100
  }

  site
}

// The same again, with least heights that are halved here and there until they leave enough sun.
pub fn podium_sunlit_site(seed: Int) -> Site {
  var rng = random.stream(seed, 2)
  site = ruled_sunlit_site(seed)
  var least: List<Stories> = site.lot.max_stories.map(limit => rng.between(0, limit))
  while verify(site, least) is none { least[rng.below(least.size)] /= 2 }
  with_least_heights(site, least)
}

// It needs up to half of the rays that the lot could take, so it has a choice of gaps.
fn window_facing(edit rng: Rng, lot: Lot, samples: [Sample]) -> Window {
  along = rng.between(0, lot.max_stories.size * lot.cell_size)
  across = lot.cell_size + rng.between(6, 15) * steps_per_unit
  (x, y, facing) = if lot.columns > 1 { (along, across, 180.0) } else { (across, along, 270.0) }
  position = Point { x, y, z: rng.between(1, 6) * steps_per_unit }
  window = Window { name: "at {x}, {y}", position, facing: Facing(facing), required: 0 }

  sunny = sunny_samples(window, samples, []).size
  safe = sunny_samples(window, samples, lot.blocks(lot.max_stories)).size
  Window { ..window, required: safe + (sunny - safe) * rng.between(20, 50) / 100 }
}

// The most stories of any design that meets every demand.
pub fn largest_total(problem: Problem) -> Int {
  largest_total_from(problem, List.filled(problem.max_stories.size, Stories(0)))
}

// The same, of the designs that are nowhere lower than this one.
pub fn largest_total_from(problem: Problem, take lowest: List<Stories>) -> Int {
  largest_above(problem, edit lowest, 0, 0)
}

// Tries each height for this cell and the ones after it, unless that can't beat `known`.
fn largest_above(problem: Problem, edit stories: List<Stories>, cell: Size, known: Int) -> Int {
  if cell == stories.size { return stories.sum() }

  var best = known
  least = stories[cell]
  for height in reverse least..=problem.max_stories[cell] {
    stories[cell] = height
    if stories[..cell + 1].sum() + problem.max_stories[cell + 1..].sum() <= best { break }
    if is_allowed(problem, stories) { best = largest_above(problem, edit stories, cell + 1, best) }
  }

  stories[cell] = least
  best
}

fn is_allowed(problem: Problem, stories: [Stories]) -> Bool {
  problem.demands.all(demand => {
    corridors = problem.corridors[demand.first..demand.end]
    corridors.count(corridor => corridor.clears(stories)) >= demand.needed
  })
}
