// Chooses which corridors to keep open, so that as many stories as possible fit under them.
import ./problem { Problem }
import ./selection { Selection }
import ./site { Stories }

pub fn largest_design(problem: Problem) -> List<Stories> {
  var selection = Selection(problem)
  for window, demand in problem.demands {
    for _ in 0..demand.needed { selection.open(cheapest(problem, selection, window)) }
  }

  topped_up(problem, selection.stories)
}

// The closed corridor of a window that would remove the fewest stories.
fn cheapest(problem: Problem, selection: Selection, window: Size) -> Size {
  demand = problem.demands[window]
  var best: Size? = none, least = Int.max_value()
  for corridor in demand.first..demand.end {
    if selection.is_open[corridor] { continue }
    least = selection.loss_below(corridor, least) else continue
    best = corridor
  }

  best else panic("a window needs no more corridors than it has")
}

// Raises each cell in turn as far as the windows can spare. Raising a cell never gives a window
// more sun, so after one pass no cell can take another story.
fn topped_up(problem: Problem, take stories: List<Stories>) -> List<Stories> {
  var is_clear = problem.corridors.map(corridor => corridor.clears(stories))
  var spare = problem.demands.map(demand => {
    is_clear[demand.first..demand.end].count(clear => clear) - demand.needed
  })

  for cell, crossings in problem.crossings {
    clear = crossings.filter(crossing => is_clear[crossing.corridor])
    var lost = List.filled(spare.size, 0)
    stories[cell] = problem.max_stories[cell]
    for crossing in clear {
      window = problem.corridors[crossing.corridor].window
      lost[window] += 1
      if lost[window] > spare[window] {
        stories[cell] = crossing.stories
        break
      }
    }

    for crossing in clear {
      if crossing.stories >= stories[cell] { break }
      is_clear[crossing.corridor] = false
      spare[problem.corridors[crossing.corridor].window] -= 1
    }
  }

  stories
}
