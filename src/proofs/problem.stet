// How a Problem's lists agree with each other.
part of problem

// Each demand's range holds exactly the corridors that it owns, and at least as many as it needs.
pub spec fn are_grouped(corridors: [Corridor], demands: [Demand]) -> Bool {
  (every corridor in corridors { corridor.owner < demands.size })
    and every owner, demand in demands {
      demand.first + demand.needed <= demand.end <= corridors.size
        and every index, corridor in corridors {
          (corridor.owner == owner) == (demand.first <= index < demand.end)
        }
    }
}

pub spec fn has_cap(caps: [Cap], cell: Int, stories: Int) -> Bool {
  any cap in caps { cap.cell == cell and cap.stories == stories }
}

// There's one crossing for each corridor that caps this cell, and there are no others.
pub spec fn are_crossings_of(crossings: [Crossing], cell: Int, corridors: [Corridor]) -> Bool {
  opaque
  are_caps = every crossing in crossings {
    crossing.corridor < corridors.size
      and has_cap(corridors[crossing.corridor].caps, cell, crossing.stories)
  }

  are_complete = every index, corridor in corridors {
    every cap in corridor.caps {
      cap.cell != cell or any crossing in crossings {
        crossing.corridor == index and crossing.stories == cap.stories
      }
    }
  }

  are_caps and are_complete and crossings.all_distinct(crossing => crossing.corridor)
}

pub spec fn is_lowest_first(crossings: [Crossing]) -> Bool {
  opaque
  crossings.sorted((a, b) => a.stories < b.stories)
}

// Whether a cell's list has gained this corridor's crossing, if it has one, and nothing else.
spec fn is_extended(
  before: [Crossing],
  after: [Crossing],
  cell: Int,
  corridor: Size,
  caps: [Cap],
) -> Bool {
  (after == before and every cap in caps { cap.cell != cell }) or any cap in caps {
    cap.cell == cell and after == before + [Crossing { corridor, stories: cap.stories }]
  }
}

proof fn order_is_ignored(before: [Crossing], after: [Crossing], cell: Int, corridors: [Corridor]) {
  require is_permutation(after, before), are_crossings_of(before, cell, corridors)
  claim are_crossings_of(after, cell, corridors)
}

spec fn is_listed(exposure: Exposure, owner: Int, demand: Demand, corridors: [Corridor]) -> Bool {
  demand.needed == exposure.needed
    and demand.end == demand.first + exposure.rays.size
    and demand.end <= corridors.size
    and every index in demand.first..demand.end {
      corridors[index].owner == owner
        and corridors[index].caps == exposure.rays[index - demand.first]
    }
}
