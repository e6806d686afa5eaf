// Measures each window's sunshine, and decides whether a design leaves enough. This knows nothing
// of how designs are found, so a mistake in the search can't hide a dark window.
import parallel
import ./geometry { Block, Ray, passes_through }
import ./requirement { Requirement, Shortfall }
import ./site {
  Rule, SampleCount, Site, Stories, Window, fits_lot, is_counted, is_covered, is_no_taller,
  is_within_limits,
}
import ./sun { Sample }

// The samples at which a window is sunny, without the new building and with it.
pub data Sunshine { before: List<Sample>, after: List<Sample> }

// A design that keeps the rules, with the sunshine at each window. Only `verify` can make one.
pub type Verified { pub readonly stories: List<Stories>, pub readonly sunshine: List<Sunshine> }

pub spec fn is_sunny(window: Window, sample: Sample, blocks: [Block]) -> Bool {
  opaque
  sun = sample.toward
  is_behind_wall = window.facing is some(facing) and facing.x * sun.x + facing.y * sun.y <= 0
  not is_behind_wall and every block in blocks {
    not passes_through(Ray { start: window.position, toward: sun }, block.footprint, block.height)
  }
}

pub spec fn sun_before(site: Site, window: Window) -> [Sample] {
  site.samples.filter(sample => is_sunny(window, sample, site.buildings))
}

pub spec fn sun_after(site: Site, window: Window, new_building: [Block]) -> [Sample] {
  sun_before(site, window).filter(sample => is_sunny(window, sample, new_building))
}

// A window keeps its required count, and one that's already below that count loses none.
pub spec fn is_enough(required: Int, before: Int, after: Int) -> Bool {
  if before >= required { after >= required } else { after == before }
}

pub spec fn keeps_plain_count(site: Site, window: Window, new_building: [Block]) -> Bool {
  required = window.required else return true
  is_enough(required, sun_before(site, window).size, sun_after(site, window, new_building).size)
}

// Only the rule's own samples count, so sun at other times never makes up for them.
pub spec fn keeps_rule(site: Site, rule: Rule, window: Window, new_building: [Block]) -> Bool {
  before = sun_before(site, window).count(sample => is_counted(rule, sample))
  after = sun_after(site, window, new_building).count(sample => is_counted(rule, sample))
  is_enough(rule.required, before, after)
}

pub spec fn keeps_requirement(site: Site, requirement: Requirement, new_building: [Block]) -> Bool {
  opaque

  require requirement.applies(site.windows, site.rules)

  window = site.windows[requirement.window]
  rule = requirement.rule else return keeps_plain_count(site, window, new_building)
  keeps_rule(site, site.rules[rule], window, new_building)
}

pub spec fn is_protected(site: Site, window: Window, new_building: [Block]) -> Bool {
  keeps_plain_count(site, window, new_building) and every rule in site.rules {
    if is_covered(rule, window) { keeps_rule(site, rule, window, new_building) }
  }
}

// Whether the least heights leave every window the sun that it's owed.
pub spec fn is_feasible(site: Site) -> Bool {
  every window in site.windows {
    is_protected(site, window, site.lot.blocks(site.lot.min_stories))
  }
}

// Whether this is each window's sunshine, in order, without these heights and with them.
pub spec fn is_measured(site: Site, stories: [Stories], sunshine: [Sunshine]) -> Bool {
  is_within_limits(site.lot, stories)
    and sunshine.size == site.windows.size
    and every index, window in site.windows {
      sunshine[index].before == sun_before(site, window)
        and sunshine[index].after == sun_after(site, window, site.lot.blocks(stories))
    }
}

fn sees_sun(window: Window, sample: Sample, blocks: [Block]) -> Bool {
  claim result == is_sunny(window, sample, blocks)

  ray = window.ray(sample)
  if window.facing is some(facing) and facing.x * ray.toward.x + facing.y * ray.toward.y <= 0 {
    return false
  }

  not blocks.any(block => block.stops(ray))
}

pub fn sunny_samples(window: Window, samples: [Sample], blocks: [Block]) -> List<Sample> {
  claim result == samples.filter(sample => is_sunny(window, sample, blocks))

  samples.filter(sample => sees_sun(window, sample, blocks))
}

// How many sunny samples a window that has this many today may lose.
pub fn spare_samples(required: SampleCount, sunny: Size) -> Size { max(sunny - required, 0) }

fn check_count(requirement: Requirement, required: SampleCount, before: Size, after: Size) {
  if before - after > spare_samples(required, before) {
    fail Shortfall { requirement, due: min(required, before), left: after }
  }
}

// Measures the window at this position, and fails with the first of its counts that isn't kept.
fn checked_sunshine(site: Site, index: Size, new_building: [Block]) -> Sunshine {
  require index < site.windows.size
  claim succeeds == is_protected(site, site.windows[index], new_building)
  claim if succeeds {
    result.before == sun_before(site, site.windows[index])
      and result.after == sun_after(site, site.windows[index], new_building)
  }

  window = site.windows[index]
  before = sunny_samples(window, site.samples, site.buildings)
  after = sunny_samples(window, before, new_building)
  if window.required is some(required) {
    check_count(Requirement { window: index, rule: none }, required, before.size, after.size)
  }

  for position, rule in site.rules {
    if not rule.covers(window) { continue }
    requirement = Requirement { window: index, rule: position }
    check_count(requirement, rule.required, rule.count_in(before), rule.count_in(after))
  }

  Sunshine { before, after }
}

// The first count that these heights don't keep, in the order of the windows and then of the rules.
// It takes one window at a time, so that it can stop there.
pub fn first_shortfall(site: Site, stories: [Stories]) -> Shortfall? {
  proved require is_within_limits(site.lot, stories)
  claim (result is none)
    == every window in site.windows { is_protected(site, window, site.lot.blocks(stories)) }

  new_building = site.lot.blocks(stories)
  for index in 0..site.windows.size {
    _ = checked_sunshine(site, index, new_building) catch shortfall { return shortfall }
  }

  none
}

pub fn verify(site: Site, stories: [Stories]) -> Verified? {
  // A design is accepted exactly when it's between the least heights and the limits, and protects
  // every window.
  claim (result is not none)
    == (fits_lot(site.lot, stories)
      and every window in site.windows { is_protected(site, window, site.lot.blocks(stories)) })

  // The sunshine that's reported is what the design leaves.
  claim if result is some(design) {
    design.stories == stories and is_measured(site, stories, design.sunshine)
  }

  if not is_no_taller(site.lot.min_stories, stories) { return none }
  if not is_no_taller(stories, site.lot.max_stories) { return none }

  new_building = site.lot.blocks(stories)
  sunshine = parallel.filled_by(site.windows.size, index => {
    checked_sunshine(site, index, new_building)
  }) catch _ {
    return none
  }

  Verified { stories, sunshine }
}
