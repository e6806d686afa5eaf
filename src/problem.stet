// Turns a site into the choice that has to be made: which rays to keep open.
part proofs/problem

import ./exposure { Cap, Exposure, are_well_formed, clears_caps, fits_under, trace_site }
import ./requirement { Requirement, are_all_of, list_requirements }
import ./site { Site, Stories, fits_lot }
import ./sunshine { keeps_requirement }

// The space that a ray needs above the lot. It has a cap for each cell that could block the ray,
// in the cells' order. Its owner is the position of the demand that it counts toward.
pub data Corridor { owner: Size, caps: List<Cap> }

// The corridors `first..end`, and how many of them have to stay open.
pub data Demand { first: Size, end: Size, needed: Size }

// A cap, as its cell sees it.
pub data Crossing { corridor: Size, stories: Stories }

pub type Problem {
  pub readonly max_stories: List<Stories>,
  pub readonly requirements: List<Requirement>,
  pub readonly corridors: List<Corridor>,
  pub readonly demands: List<Demand>,            // One for each requirement.
  pub readonly crossings: List<List<Crossing>>,  // For each cell, with the lowest first.
}
  claim every corridor in @corridors { are_well_formed(corridor.caps, @max_stories) }
  claim are_grouped(@corridors, @demands) and @demands.size == @requirements.size
  claim @crossings.size == @max_stories.size
  claim every cell, crossings in @crossings {
    are_crossings_of(crossings, cell, @corridors) and is_lowest_first(crossings)
  }

// Whether a design leaves this demand as many clear corridors as it needs.
pub spec fn Problem.is_met(self, owner: Int, stories: [Stories]) -> Bool {
  opaque
  @demands.get(owner) is some(demand)
    and demand.first <= demand.end <= @corridors.size
    and @corridors[demand.first..demand.end].count(corridor => fits_under(stories, corridor.caps))
      >= demand.needed
}

// No cap is too tight or too loose: a design that fits the lot meets a demand exactly when it
// keeps that requirement.
pub spec fn Problem.stands_for(self, site: Site) -> Bool {
  @max_stories == site.lot.max_stories
    and are_all_of(@requirements, site.windows, site.rules)
    and every stories: List<Stories> {
      not fits_lot(site.lot, stories) or every index, requirement in @requirements {
        @is_met(index, stories) == keeps_requirement(site, requirement, site.lot.blocks(stories))
      }
    }
}

// Whether none of its caps would hold a cell below these heights.
pub spec fn Problem.leaves_room_for(self, stories: [Stories]) -> Bool {
  every corridor in @corridors { fits_under(stories, corridor.caps) }
}

// The demands are sorted by what they ask of the lot. Those that tie are alike, so the search meets
// the same ones in the same order however the site lists or names its windows and rules.
pub fn Problem.new(site: Site) -> Problem {
  claim result.stands_for(site)
  claim result.leaves_room_for(site.lot.min_stories)

  requirements = list_requirements(site.windows, site.rules)
  exposures = trace_site(site, requirements)
  var order = List.filled_by(requirements.size, index => index)
  order.sort_with((a, b) => exposures[a] < exposures[b])
  gather(
    site.lot.max_stories,
    order.map(index => requirements[index]),
    order.map(index => exposures[index]),
  )
}

// The same problem, with the other requirements waived.
pub fn Problem.protecting(self, is_kept: pure fn(Requirement) -> Bool) -> Problem {
  claim result.max_stories == @max_stories and result.demands.size == @demands.size
  claim every stories: List<Stories> {
    every owner in 0..@demands.size {
      result.is_met(owner, stories)
        == (@is_met(owner, stories) or not is_kept(@requirements[owner]))
    }
  }

  // Whatever is waived, the least heights stay in force.
  claim every least: List<Stories> {
    if @leaves_room_for(least) { result.leaves_room_for(least) }
  }

  exposures = List.filled_by(@demands.size, owner => {
    if is_kept(@requirements[owner]) { @exposure(owner) } else { Exposure { rays: [], needed: 0 } }
  })

  gather(@max_stories, @requirements, exposures)
}

fn Problem.exposure(self, owner: Size) -> Exposure {
  require owner < @demands.size
  claim result.is_well_formed(@max_stories)
  claim every stories: List<Stories> { result.is_met(stories) == @is_met(owner, stories) }
  claim every least: List<Stories> {
    if @leaves_room_for(least) { result.leaves_room_for(least) }
  }

  Demand { first, end, needed } = @demands[owner]
  Exposure { rays: @corridors[first..end].map(corridor => corridor.caps), needed }
}

pub fn Corridor.clears(self, stories: [Stories]) -> Bool {
  claim result == fits_under(stories, @caps)

  clears_caps(stories, @caps)
}

fn gather(max_stories: [Stories], requirements: [Requirement], exposures: [Exposure]) -> Problem {
  proved require exposures.size == requirements.size
  proved require every exposure in exposures { exposure.is_well_formed(max_stories) }
  claim result.max_stories == max_stories and result.requirements == requirements
  claim every stories: List<Stories> {
    every owner, exposure in exposures { result.is_met(owner, stories) == exposure.is_met(stories) }
  }

  claim every least: List<Stories> {
    if exposures.all(exposure => exposure.leaves_room_for(least)) { result.leaves_room_for(least) }
  }

  var corridors = List<Corridor>(), demands = List<Demand>()
  for owner, exposure in exposures {
    invariant demands.size == owner and are_grouped(corridors, demands)
    invariant every done, demand in demands { is_listed(exposures[done], done, demand, corridors) }

    first = corridors.size
    corridors.append(exposure.rays.map(caps => Corridor { owner, caps }))
    demands.push(Demand { first, end: corridors.size, needed: exposure.needed })
  }

  crossings = crossings_by_cell(max_stories, corridors)
  Problem { max_stories, requirements, corridors, demands, crossings }
}

fn crossings_by_cell(max_stories: [Stories], corridors: [Corridor]) -> List<List<Crossing>> {
  proved require every corridor in corridors { are_well_formed(corridor.caps, max_stories) }
  claim result.size == max_stories.size
  claim every cell, over_cell in result {
    are_crossings_of(over_cell, cell, corridors) and is_lowest_first(over_cell)
  }

  var crossings = List.filled(max_stories.size, List<Crossing>())
  for index, corridor in corridors {
    invariant crossings.size == max_stories.size
    invariant every cell, over_cell in crossings {
      are_crossings_of(over_cell, cell, corridors[..index])
    }

    add_crossings(edit crossings, index, corridor.caps)
  }

  for cell in 0..crossings.size {
    invariant every other, over_cell in crossings { are_crossings_of(over_cell, other, corridors) }
    invariant every done in 0..cell { is_lowest_first(crossings[done]) }

    spec before = crossings[cell]
    crossings[cell].sort_by_int(crossing => crossing.stories)
    proof order_is_ignored(before, crossings[cell], cell, corridors)
  }

  crossings
}

fn add_crossings(edit crossings: List<List<Crossing>>, corridor: Size, caps: [Cap]) {
  proved require every index, cap in caps {
    every earlier in 0..index { caps[earlier].cell < cap.cell }
  }

  claim crossings.size == old crossings.size
  claim every cell, over_cell in crossings {
    is_extended((old crossings)[cell], over_cell, cell, corridor, caps)
  }

  for cap in caps {
    crossings[cap.cell].push(Crossing { corridor, stories: cap.stories })
  }
}
