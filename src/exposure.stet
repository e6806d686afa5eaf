// Traces each window's sunny rays over the lot, and finds how they cap its cells. No geometry is
// left after this.
part proofs/exposure

import parallel
import ./geometry { Block, Footprint, Ray, clearance_is_exact, passes_through }
import ./site { Lot, Site, Stories, Window, is_within_limits }
import ./sun { Sample }
import ./sunshine { is_protected, is_sunny, spare_samples, sun_before, sunny_samples }

// While a ray is open, this cell can have at most this many stories.
pub data Cap { cell: Size, stories: Stories }

// The caps of each ray that the new building could take from a window, and how many of those rays
// the window needs.
pub data Exposure { rays: List<List<Cap>>, needed: Size }

// A ray's caps are in the cells' order, and each is below its cell's limit.
pub spec fn are_well_formed(caps: [Cap], max_stories: [Stories]) -> Bool {
  opaque
  every index, cap in caps {
    cap.cell < max_stories.size
      and cap.stories < max_stories[cap.cell]
      and every earlier in 0..index { caps[earlier].cell < cap.cell }
  }
}

pub spec fn Exposure.is_well_formed(self, max_stories: [Stories]) -> Bool {
  @needed <= @rays.size and every caps in @rays { are_well_formed(caps, max_stories) }
}

pub spec fn fits_under(stories: [Stories], caps: [Cap]) -> Bool {
  opaque
  every cap in caps { cap.cell < stories.size and stories[cap.cell] <= cap.stories }
}

pub spec fn Exposure.is_met(self, stories: [Stories]) -> Bool {
  opaque
  @rays.count(caps => fits_under(stories, caps)) >= @needed
}

pub fn trace_site(site: Site) -> List<Exposure> {
  claim result.size == site.windows.size
  claim every exposure in result { exposure.is_well_formed(site.lot.max_stories) }
  claim every stories: List<Stories> {
    if is_within_limits(site.lot, stories) {
      every index, window in site.windows {
        result[index].is_met(stories) == is_protected(site, window, site.lot.blocks(stories))
      }
    }
  } by {
    enough_means_protected(site, site.lot.blocks(stories))
  }

  trace_windows(site.lot, site.windows, sun_today(site))
}

fn sun_today(site: Site) -> List<List<Sample>> {
  claim result.size == site.windows.size
  claim every index, window in site.windows { result[index] == sun_before(site, window) }

  parallel.map(site.windows, window => sunny_samples(window, site.samples, site.buildings))
}

// It's given only each window's sunny samples, so a ray that an existing building blocks can't
// restrict the new one.
fn trace_windows(lot: Lot, windows: [Window], sunny: [List<Sample>]) -> List<Exposure> {
  require sunny.size == windows.size
  proved require every index, window in windows {
    every sample in sunny[index] { is_sunny(window, sample, []) }
  }

  claim result.size == windows.size
  claim every exposure in result { exposure.is_well_formed(lot.max_stories) }
  claim every index, exposure in result { exposure.is_exact(lot, windows[index], sunny[index]) }

  footprints = List.filled_by(lot.max_stories.size, cell => lot.footprint(cell))
  parallel.filled_by(
    windows.size,
    index => trace_window(lot, footprints, windows[index], sunny[index]),
  )
}

fn trace_window(lot: Lot, footprints: [Footprint], window: Window, sunny: [Sample]) -> Exposure {
  proved require are_cells_of(footprints, lot)
  proved require every sample in sunny { is_sunny(window, sample, []) }
  claim result.is_well_formed(lot.max_stories)
  claim result.is_exact(lot, window, sunny)

  var at_risk = sunny.map(sample => caps_of(window.ray(sample), lot, footprints))
  proof spare_rays_decide(at_risk, lot, window, sunny)
  at_risk.retain(caps => not caps.is_empty())
  needed = at_risk.size - spare_samples(window.required, sunny.size)
  if needed > 0 { Exposure { rays: at_risk, needed } } else { Exposure { rays: [], needed: 0 } }
}

fn caps_of(ray: Ray, lot: Lot, footprints: [Footprint]) -> List<Cap> {
  proved require are_cells_of(footprints, lot)
  claim are_well_formed(result, lot.max_stories)
  claim are_caps_of(result, ray, lot)

  var caps = List<Cap>()
  for cell, footprint in footprints {
    invariant every cap in caps {
      cap.cell < cell and cap.stories == room_under(ray, lot, cap.cell)
    }

    invariant every done in 0..cell {
      room_under(ray, lot, done) == lot.max_stories[done] or any cap in caps { cap.cell == done }
    }

    clearance = ray.clearance(footprint) else continue
    stories = clearance / lot.story_height
    if stories < lot.max_stories[cell] { caps.push(Cap { cell, stories }) }
  }

  caps
}
