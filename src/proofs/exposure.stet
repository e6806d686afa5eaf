// Why a requirement's caps allow just the designs that keep it.
part of exposure

spec fn Exposure.is_exact(self, lot: Lot, quota: Quota) -> Bool {
  every stories: List<Stories> {
    if fits_lot(lot, stories) { @is_met(stories) == keeps_enough(quota, lot.blocks(stories)) }
  }
}

spec fn keeps_enough(quota: Quota, blocks: [Block]) -> Bool {
  opaque
  kept = quota.sunny.count(sample => is_sunny(quota.window, sample, blocks))
  kept >= min(quota.required, quota.sunny.size)
}

spec fn are_cells_of(footprints: [Footprint], lot: Lot) -> Bool {
  footprints.size == lot.max_stories.size
    and every cell, footprint in footprints { footprint == lot.footprint(cell) }
}

// The most stories that a cell can have under a ray, within its limit.
spec fn room_under(ray: Ray, lot: Lot, cell: Size) -> Int {
  opaque

  require cell < lot.max_stories.size

  clearance = ray.clearance(lot.footprint(cell)) else return lot.max_stories[cell]
  min(clearance / lot.story_height, lot.max_stories[cell])
}

spec fn are_caps_of(caps: [Cap], ray: Ray, lot: Lot) -> Bool {
  opaque
  (every cap in caps {
    cap.cell < lot.max_stories.size and cap.stories == room_under(ray, lot, cap.cell)
  })
    and every cell, limit in lot.max_stories {
      room_under(ray, lot, cell) == limit or any cap in caps { cap.cell == cell }
    }
}

proof fn room_is_exact(ray: Ray, lot: Lot, cell: Size, stories: Stories) {
  require cell < lot.max_stories.size, stories <= lot.max_stories[cell]
  claim passes_through(ray, lot.footprint(cell), stories * lot.story_height)
    == (stories > room_under(ray, lot, cell))

  clearance_is_exact(ray, lot.footprint(cell), stories * lot.story_height)
}

proof fn caps_are_exact(caps: [Cap], ray: Ray, lot: Lot, stories: [Stories]) {
  require is_within_limits(lot, stories), are_caps_of(caps, ray, lot)
  claim fits_under(stories, caps)
    == every block in lot.blocks(stories) { not passes_through(ray, block.footprint, block.height) }

  prove every cell, block in lot.blocks(stories) {
    passes_through(ray, block.footprint, block.height)
      == (stories[cell] > room_under(ray, lot, cell))
  } by {
    room_is_exact(ray, lot, cell, stories[cell])
  }
}

proof fn clear_rays_are_sunny(
  traced: [List<Cap>],
  lot: Lot,
  window: Window,
  sunny: [Sample],
  stories: [Stories],
  blocks: [Block],
) {
  require is_within_limits(lot, stories), blocks == lot.blocks(stories), traced.size == sunny.size
  require every sample in sunny { is_sunny(window, sample, []) }
  require every index, caps in traced { are_caps_of(caps, window.ray(sunny[index]), lot) }
  claim traced.count(caps => fits_under(stories, caps))
    == sunny.count(sample => is_sunny(window, sample, blocks))

  prove every index, caps in traced {
    fits_under(stories, caps) == is_sunny(window, sunny[index], blocks)
  } by {
    caps_are_exact(caps, window.ray(sunny[index]), lot, stories)
  }
}

proof fn uncapped_rays_are_clear(traced: [List<Cap>], stories: [Stories]) {
  spec at_risk = traced.filter(caps => not caps.is_empty())
  claim at_risk.size - at_risk.count(caps => fits_under(stories, caps))
    == traced.size - traced.count(caps => fits_under(stories, caps))
}

// A window is left enough exactly when the rays at risk that it loses are no more than it can
// spare.
proof fn spare_rays_decide(traced: [List<Cap>], lot: Lot, quota: Quota) {
  require traced.size == quota.sunny.size, quota.faces_its_sun()
  require every index, caps in traced {
    are_caps_of(caps, quota.window.ray(quota.sunny[index]), lot)
  }

  spec at_risk = traced.filter(caps => not caps.is_empty())
  spec needed = at_risk.size - max(quota.sunny.size - quota.required, 0)
  claim every stories: List<Stories> {
    if is_within_limits(lot, stories) {
      (at_risk.count(caps => fits_under(stories, caps)) >= needed)
        == keeps_enough(quota, lot.blocks(stories))
    }
  } by {
    clear_rays_are_sunny(traced, lot, quota.window, quota.sunny, stories, lot.blocks(stories))
    uncapped_rays_are_clear(traced, stories)
  }
}

// A ray that the least heights stop is stopped by every design that reaches them.
proof fn stopped_rays_never_count(rays: [List<Cap>], lot: Lot) {
  spec left = rays.filter(caps => fits_under(lot.min_stories, caps))
  claim every stories: List<Stories> {
    if fits_lot(lot, stories) {
      left.count(caps => fits_under(stories, caps)) == rays.count(caps => fits_under(stories, caps))
    }
  }
}

proof fn quotas_decide(site: Site, requirements: [Requirement], quotas: [Quota]) {
  require quotas.size == requirements.size
  require every index, requirement in requirements {
    requirement.applies(site.windows, site.rules)
      and quotas[index].stands_for(site, requirement, site.samples)
  }

  claim every index, requirement in requirements {
    every blocks: [Block] {
      keeps_enough(quotas[index], blocks) == keeps_requirement(site, requirement, blocks)
    }
  } by {
    enough_means_kept(site, requirement, quotas[index])
  }
}

proof fn enough_means_kept(site: Site, requirement: Requirement, quota: Quota) {
  require requirement.applies(site.windows, site.rules),
    quota.stands_for(site, requirement, site.samples)
  claim every blocks: [Block] {
    keeps_enough(quota, blocks) == keeps_requirement(site, requirement, blocks)
  } by {
    today = sun_before(site, quota.window)
    filter_is(today, sample => is_sunny(quota.window, sample, blocks))
    if requirement.rule is some(position) {
      rule = site.rules[position]
      either_test_first(today, rule, quota.window, blocks)
    }
  }
}

proof fn either_test_first(samples: [Sample], rule: Rule, window: Window, blocks: [Block]) {
  spec counted = samples.filter(sample => is_counted(rule, sample))
  spec sunny = samples.filter(sample => is_sunny(window, sample, blocks))
  claim counted.count(sample => is_sunny(window, sample, blocks))
    == sunny.count(sample => is_counted(rule, sample))
}

pub proof fn only_sunny_rays_are_traced(site: Site, other: Site, requirements: [Requirement]) {
  require site.lot == other.lot, site.windows == other.windows, site.rules == other.rules
  require every window in site.windows { sun_before(site, window) == sun_before(other, window) }
  require every requirement in requirements { requirement.applies(site.windows, site.rules) }
  claim if trace_site(site, requirements) returns exposures
      and trace_site(other, requirements) returns again {
    exposures == again
  }
}
