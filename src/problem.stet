// Turns a site into the choice that has to be made: which rays to keep open.
part proofs/problem

import ./exposure { Cap, Exposure, fits_under, trace_site }
import ./site { Site, Stories, is_within_limits }
import ./sunshine { is_protected }

// The space that a ray needs above the lot. It has a cap for each cell that could block the ray,
// in the cells' order.
pub data Corridor { window: Size, caps: List<Cap> }

// A window's corridors, which are `first..end`, and how many of them have to stay open.
pub data Demand { first: Size, end: Size, needed: Size }

// A cap, as its cell sees it.
pub data Crossing { corridor: Size, stories: Stories }

pub data Problem {
  max_stories: List<Stories>,
  corridors: List<Corridor>,
  demands: List<Demand>,            // One for each window.
  crossings: List<List<Crossing>>,  // For each cell, with the lowest first.
}

// Whether a design leaves this window as many clear corridors as it needs.
pub spec fn Problem.is_met(self, window: Int, stories: [Stories]) -> Bool {
  opaque
  @demands.get(window) is some(demand)
    and demand.first <= demand.end <= @corridors.size
    and @corridors[demand.first..demand.end].count(corridor => fits_under(stories, corridor.caps))
      >= demand.needed
}

pub fn Problem.new(site: Site) -> Problem {
  claim result.max_stories == site.lot.max_stories and result.demands.size == site.windows.size

  // No cap is too tight or too loose: a design meets a demand exactly when it protects that window.
  claim every stories: List<Stories> {
    if is_within_limits(site.lot, stories) {
      every index, window in site.windows {
        result.is_met(index, stories) == is_protected(site, window, site.lot.blocks(stories))
      }
    }
  }

  gather(site.lot.max_stories, trace_site(site))
}

// The same problem, with the other windows' requirements waived.
pub fn Problem.protecting(self, is_kept: fn(Size) -> Bool) -> Problem {
  var corridors = List<Corridor>(), demands = List<Demand>()
  for window, demand in @demands {
    first = corridors.size
    needed = if is_kept(window) { demand.needed } else { 0 }
    if needed > 0 { corridors.extend(@corridors[demand.first..demand.end]) }
    demands.push(Demand { first, end: corridors.size, needed })
  }

  assemble(@max_stories, corridors, demands)
}

pub fn Corridor.clears(self, stories: [Stories]) -> Bool {
  @caps.all(cap => stories[cap.cell] <= cap.stories)
}

fn assemble(
  max_stories: [Stories],
  take corridors: List<Corridor>,
  take demands: List<Demand>,
) -> Problem {
  var crossings = List.filled(max_stories.size, List<Crossing>())
  for index, corridor in corridors {
    for cap in corridor.caps {
      crossings[cap.cell].push(Crossing { corridor: index, stories: cap.stories })
    }
  }

  for edit over_cell in crossings { over_cell.sort_by_int(crossing => crossing.stories) }
  Problem { max_stories, corridors, demands, crossings }
}

fn gather(max_stories: [Stories], exposures: [Exposure]) -> Problem {
  claim result.max_stories == max_stories and result.demands.size == exposures.size
  claim every stories: List<Stories> {
    every window, exposure in exposures {
      result.is_met(window, stories) == exposure.is_met(stories)
    }
  }

  var corridors = List<Corridor>(), demands = List<Demand>()
  for window, exposure in exposures {
    invariant demands.size == window
    invariant every done, demand in demands { is_listed(exposures[done], done, demand, corridors) }

    first = corridors.size
    corridors.append(exposure.rays.map(caps => Corridor { window, caps }))
    demands.push(Demand { first, end: corridors.size, needed: exposure.needed })
  }

  problem = assemble(max_stories, corridors, demands)
  prove every stories: List<Stories> {
    every window, exposure in exposures {
      problem.is_met(window, stories) == exposure.is_met(stories)
    }
  } by {
    listing_keeps_the_demand(problem, exposure, window, stories)
  }

  problem
}
