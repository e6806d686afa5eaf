// Traces each window's sunny rays over the lot, and finds how they cap its cells. No geometry is
// left after this.
part proofs/exposure

import parallel
import ./geometry { Block, Footprint, Ray, clearance_is_exact, passes_through }
import ./quota { Quota }
import ./requirement { Requirement }
import ./site { Lot, Rule, Site, Stories, Window, fits_lot, is_counted, is_within_limits }
import ./sun { Sample }
import ./sunshine { is_sunny, keeps_requirement, spare_samples, sun_before }

// While a ray is open, this cell can have at most this many stories.
pub data Cap { cell: Size, stories: Stories }

pub Cap is Ordered

// The caps of each ray that counts toward a requirement and that the new building could either take
// or leave, and how many of those rays are needed. A ray that counts toward several is in each
// one's list.
pub data Exposure { rays: List<List<Cap>>, needed: Size }

pub Exposure is Ordered

// A ray's caps are in the cells' order, and each is below its cell's limit.
pub spec fn are_well_formed(caps: [Cap], max_stories: [Stories]) -> Bool {
  opaque
  every index, cap in caps {
    cap.cell < max_stories.size
      and cap.stories < max_stories[cap.cell]
      and every earlier in 0..index { caps[earlier].cell < cap.cell }
  }
}

pub spec fn Exposure.is_well_formed(self, max_stories: [Stories]) -> Bool {
  @needed <= @rays.size and every caps in @rays { are_well_formed(caps, max_stories) }
}

pub spec fn fits_under(stories: [Stories], caps: [Cap]) -> Bool {
  opaque
  every cap in caps { cap.cell < stories.size and stories[cap.cell] <= cap.stories }
}

pub spec fn Exposure.is_met(self, stories: [Stories]) -> Bool {
  opaque
  @rays.count(caps => fits_under(stories, caps)) >= @needed
}

// Whether none of its caps would hold a cell below these heights.
pub spec fn Exposure.leaves_room_for(self, stories: [Stories]) -> Bool {
  every caps in @rays { fits_under(stories, caps) }
}

pub fn trace_site(site: Site, requirements: [Requirement]) -> List<Exposure> {
  proved require every requirement in requirements { requirement.applies(site.windows, site.rules) }
  claim result.size == requirements.size
  claim every exposure in result { exposure.is_well_formed(site.lot.max_stories) }
  claim every exposure in result { exposure.leaves_room_for(site.lot.min_stories) }
  claim every stories: List<Stories> {
    if fits_lot(site.lot, stories) {
      every index, requirement in requirements {
        result[index].is_met(stories)
          == keeps_requirement(site, requirement, site.lot.blocks(stories))
      }
    }
  }

  quotas = quotas_today(site, requirements)
  proof quotas_decide(site, requirements, quotas)
  trace_quotas(site.lot, quotas)
}

fn quotas_today(site: Site, requirements: [Requirement]) -> List<Quota> {
  proved require every requirement in requirements { requirement.applies(site.windows, site.rules) }
  claim result.size == requirements.size
  claim every index, quota in result { quota.stands_for(site, requirements[index], site.samples) }

  parallel.map(requirements, requirement => Quota(site, requirement, site.samples))
}

// It's given only each window's sunny samples, so a ray that an existing building blocks can't
// restrict the new one.
fn trace_quotas(lot: Lot, quotas: [Quota]) -> List<Exposure> {
  proved require every quota in quotas { quota.faces_its_sun() }
  claim result.size == quotas.size
  claim every exposure in result { exposure.is_well_formed(lot.max_stories) }
  claim every exposure in result { exposure.leaves_room_for(lot.min_stories) }
  claim every index, exposure in result { exposure.is_exact(lot, quotas[index]) }

  footprints = List.filled_by(lot.max_stories.size, cell => lot.footprint(cell))
  parallel.map(quotas, quota => trace_quota(lot, footprints, quota))
}

fn trace_quota(lot: Lot, footprints: [Footprint], quota: Quota) -> Exposure {
  proved require are_cells_of(footprints, lot), quota.faces_its_sun()
  claim result.is_well_formed(lot.max_stories)
  claim result.leaves_room_for(lot.min_stories)
  claim result.is_exact(lot, quota)

  var at_risk = quota.sunny.map(sample => caps_of(quota.window.ray(sample), lot, footprints))
  proof spare_rays_decide(at_risk, lot, quota)
  at_risk.retain(caps => not caps.is_empty())
  needed = at_risk.size - spare_samples(quota.required, quota.sunny.size)
  if needed <= 0 { return Exposure { rays: [], needed: 0 } }

  // A ray that the least heights stop can't be kept open, so the others have to make up the count.
  // That leaves no cap below a least height, and so no search goes below one.
  proof stopped_rays_never_count(at_risk, lot)
  at_risk.retain(caps => clears_caps(lot.min_stories, caps))
  if at_risk.size < needed {
    panic("a site is refused if its least heights darken a window")
  }

  // The samples come in the order of the site's dates, which mustn't reach the search.
  at_risk.sort()
  Exposure { rays: at_risk, needed }
}

pub fn clears_caps(stories: [Stories], caps: [Cap]) -> Bool {
  claim result == fits_under(stories, caps)

  caps.all(cap => stories[cap.cell] <= cap.stories)
}

fn caps_of(ray: Ray, lot: Lot, footprints: [Footprint]) -> List<Cap> {
  proved require are_cells_of(footprints, lot)
  claim are_well_formed(result, lot.max_stories)
  claim are_caps_of(result, ray, lot)

  var caps = List<Cap>()
  for cell, footprint in footprints {
    invariant every cap in caps {
      cap.cell < cell and cap.stories == room_under(ray, lot, cap.cell)
    }

    invariant every done in 0..cell {
      room_under(ray, lot, done) == lot.max_stories[done] or any cap in caps { cap.cell == done }
    }

    clearance = ray.clearance(footprint) else continue
    stories = clearance / lot.story_height
    if stories < lot.max_stories[cell] { caps.push(Cap { cell, stories }) }
  }

  caps
}
