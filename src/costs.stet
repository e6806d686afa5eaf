// Finds how much floor each window costs, by searching again with some requirements waived.
import parallel
import ./problem { Problem }
import ./search { Effort, adapted_design }
import ./site { Stories }
import ./top_up { is_full }

// A cost may need other gaps than the design's, but a repair starts close to its answer.
const cost_steps = 10_000
const cost_steps_per_cell = 3
const repair_steps = 1000

// Both are in stories of one cell.
pub data Cost {
  if_waived: Size,  // What could be added if this window's requirement alone were waived.
  alone: Size,      // What the height limits would lose if this were the only window.
}

// A design, with a cost for each window.
pub data Costed { stories: List<Stories>, costs: List<Cost> }

// Searching without a window sometimes turns up a larger design that suits that window too. Then
// the gain wasn't the window's fault, so that design is adopted and the costs are found again.
pub fn with_costs(problem: Problem, take stories: List<Stories>, effort: Effort) -> Costed {
  // A design that's adopted is larger than the one that it replaces, and wastes no floor either.
  claim result.stories == old stories
    or (result.stories.sum() > (old stories).sum() and is_full(problem, result.stories))
  claim result.costs.size == problem.demands.size

  loop {
    trials = parallel.filled_by(problem.demands.size, window => {
      try_waiving(problem, stories, window, effort)
    })

    best = trials.max_by(trial => trial.restored.sum())
    if best is some(trial) and trial.restored.sum() > stories.sum() {
      stories = trial.restored
    } else {
      return Costed { stories, costs: trials.map(trial => trial.cost) }
    }
  }
}

data Trial { cost: Cost, restored: List<Stories> }

fn try_waiving(problem: Problem, stories: [Stories], window: Size, effort: Effort) -> Trial {
  claim result.restored == stories or is_full(problem, result.restored)

  // None of its searches stays short when more effort is asked for.
  claim before adapted_design(_, _, steps) { steps >= effort * repair_steps }

  if problem.demands[window].needed == 0 {
    return Trial { cost: Cost { if_waived: 0, alone: 0 }, restored: stories }
  }

  steps = effort * (cost_steps + cost_steps_per_cell * stories.size)
  waived = adapted_design(problem.protecting(other => other != window), stories, steps)
  alone = adapted_design(problem.protecting(other => other == window), stories, steps)
  cost = Cost {
    if_waived: waived.sum() - stories.sum(),
    alone: problem.max_stories.sum() - alone.sum(),
  }

  Trial { cost, restored: adapted_design(problem, waived, effort * repair_steps) }
}
