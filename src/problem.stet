// Turns a site into the choice that has to be made: which rays to keep open. No geometry is left
// after this.
import parallel
import ./geometry { Footprint, Ray }
import ./site { Lot, Site, Stories, Window }
import ./sunshine { spare_samples, sunny_samples }

// While a ray is open, this cell can have at most this many stories.
pub data Cap { cell: Size, stories: Stories }

// The space that a ray needs above the lot. It has a cap for each cell that could block the ray,
// in the cells' order.
pub data Corridor { window: Size, caps: List<Cap> }

// A window's corridors, which are `first..end`, and how many of them have to stay open.
pub data Demand { first: Size, end: Size, needed: Size }

// A cap, as its cell sees it.
pub data Crossing { corridor: Size, stories: Stories }

pub data Problem {
  max_stories: List<Stories>,
  corridors: List<Corridor>,
  demands: List<Demand>,            // One for each window.
  crossings: List<List<Crossing>>,  // For each cell, with the lowest first.
}

pub fn Problem.new(site: Site) -> Problem {
  footprints = List.filled_by(site.lot.max_stories.size, cell => site.lot.footprint(cell))
  traced = parallel.map(site.windows, window => trace_window(site, footprints, window))
  var corridors = List<Corridor>(), demands = List<Demand>()
  for window, (rays, needed) in take traced {
    demands.push(Demand { first: corridors.size, end: corridors.size + rays.size, needed })
    for caps in rays { corridors.push(Corridor { window, caps }) }
  }

  assemble(site.lot.max_stories, corridors, demands)
}

// The same problem, with the other windows' requirements waived.
pub fn Problem.protecting(self, is_protected: fn(Size) -> Bool) -> Problem {
  var corridors = List<Corridor>(), demands = List<Demand>()
  for window, demand in @demands {
    first = corridors.size
    needed = if is_protected(window) { demand.needed } else { 0 }
    if needed > 0 { corridors.extend(@corridors[demand.first..demand.end]) }
    demands.push(Demand { first, end: corridors.size, needed })
  }

  assemble(@max_stories, corridors, demands)
}

pub fn Corridor.clears(self, stories: [Stories]) -> Bool {
  @caps.all(cap => stories[cap.cell] <= cap.stories)
}

fn assemble(
  max_stories: [Stories],
  take corridors: List<Corridor>,
  take demands: List<Demand>,
) -> Problem {
  var crossings = List.filled(max_stories.size, List<Crossing>())
  for index, corridor in corridors {
    for cap in corridor.caps {
      crossings[cap.cell].push(Crossing { corridor: index, stories: cap.stories })
    }
  }

  for edit over_cell in crossings { over_cell.sort_by_int(crossing => crossing.stories) }
  Problem { max_stories, corridors, demands, crossings }
}

// Returns the caps of each ray that the new building could take from a window, and how many of
// those rays the window needs. A ray that an existing building blocks is never traced over the lot.
fn trace_window(site: Site, footprints: [Footprint], window: Window) -> (List<List<Cap>>, Size) {
  sunny = sunny_samples(window, site.samples, site.buildings)
  var at_risk = sunny.map(sample => caps_of(window.ray(sample), site.lot, footprints))
  at_risk.retain(caps => not caps.is_empty())
  needed = at_risk.size - spare_samples(window, sunny.size)
  if needed > 0 { (at_risk, needed) } else { ([], 0) }
}

fn caps_of(ray: Ray, lot: Lot, footprints: [Footprint]) -> List<Cap> {
  var caps = List<Cap>()
  for cell, footprint in footprints {
    clearance = ray.clearance(footprint) else continue
    stories = clearance / lot.story_height
    if stories < lot.max_stories[cell] { caps.push(Cap { cell, stories }) }
  }

  caps
}
