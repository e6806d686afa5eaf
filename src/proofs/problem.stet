part of problem

spec fn is_listed(exposure: Exposure, window: Int, demand: Demand, corridors: [Corridor]) -> Bool {
  demand.needed == exposure.needed
    and demand.end == demand.first + exposure.rays.size
    and demand.end <= corridors.size
    and every index in demand.first..demand.end {
      corridors[index].window == window
        and corridors[index].caps == exposure.rays[index - demand.first]
    }
}

proof fn listing_keeps_the_demand(
  problem: Problem,
  exposure: Exposure,
  window: Size,
  stories: [Stories],
) {
  require window < problem.demands.size
  require is_listed(exposure, window, problem.demands[window], problem.corridors)
  claim problem.is_met(window, stories) == exposure.is_met(stories)

  demand = problem.demands[window]
  prove problem.corridors[demand.first..demand.end].map(corridor => corridor.caps) == exposure.rays
}
