// Finds how much floor each window and each rule costs, by searching again with some requirements
// waived.
import parallel
import ./problem { Problem }
import ./requirement { Group, Requirement }
import ./search { Effort, adapted_design, largest_of }
import ./site { Stories }
import ./top_up { is_full }

// A cost may need other gaps than the design's, but a repair starts close to its answer.
const cost_steps = 10_000
const cost_steps_per_cell = 3
const repair_steps = 1000

// A lone demand's best gap may be far from the design's, and its steps are cheap, so it gets this
// many times as many.
const lone_demand_factor = 2

// Both are in stories of one cell.
pub data Cost {
  gain_if_waived: Size,  // What could be added if just this group of requirements were waived.
  loss_if_alone: Size,   // What the height limits would lose if this were the only group.
}

// A design, with a cost for each group of requirements.
pub data Costed { stories: List<Stories>, costs: List<Cost> }

// Searching without a group sometimes turns up a larger design that suits that group too. Then
// the gain wasn't the group's fault, so that design is adopted and the costs are measured from it.
pub fn with_costs(
  problem: Problem,
  groups: [Group],
  take stories: List<Stories>,
  effort: Effort,
) -> Costed {
  // A design that's adopted is larger than the one that it replaces, and wastes no floor either.
  claim result.stories == old stories
    or (result.stories.sum() > (old stories).sum() and is_full(problem, result.stories))
  claim result.costs.size == groups.size

  // The number of searches depends on the site's size, and never on what they happen to find.
  claim run_all_trials.calls.size <= 1

  trials = run_all_trials(problem, stories, groups, effort)
  if largest_of(trials.map(trial => trial.repaired_design)) is some(best)
      and best.sum() > stories.sum() {
    stories = best
  }

  // An adopted design is allowed whatever is waived, and may be larger than a trial's own.
  total = stories.sum()
  limit = problem.max_stories.sum()
  costs = trials.map(trial => Cost {
    gain_if_waived: max(trial.total_if_waived, total) - total,
    loss_if_alone: limit - max(trial.total_if_alone, total),
  })

  Costed { stories, costs }
}

// The most stories that were found without a group and with only that group, and what the first of
// those designs became when the group was put back.
data Trial { total_if_waived: Int, total_if_alone: Int, repaired_design: List<Stories> }

// Each group gets a Trial, but only those that could cost something are searched for.
fn run_all_trials(
  problem: Problem,
  stories: [Stories],
  groups: [Group],
  effort: Effort,
) -> List<Trial> {
  claim result.size == groups.size
  claim every trial in result {
    trial.repaired_design == stories or is_full(problem, trial.repaired_design)
  }

  at_risk = requirements_at_risk(problem)
  parallel.map(groups, group => {
    if at_risk.any(requirement => group.has(requirement)) {
      run_trial(problem, stories, group, effort)
    } else {
      Trial {
        total_if_waived: stories.sum(),
        total_if_alone: problem.max_stories.sum(),
        repaired_design: stories,
      }
    }
  })
}

// The three searches for one group: without it, with only it, and with it put back.
fn run_trial(problem: Problem, stories: [Stories], group: Group, effort: Effort) -> Trial {
  claim result.repaired_design == stories or is_full(problem, result.repaired_design)

  // None of its searches stays short when more effort is asked for.
  claim before adapted_design(_, _, steps) { steps >= effort * repair_steps }
  claim adapted_design.calls.size <= 3

  without_group = relaxed_design(problem.protecting(other => not group.has(other)), stories, effort)
  with_only_group = relaxed_design(problem.protecting(other => group.has(other)), stories, effort)
  Trial {
    total_if_waived: without_group.sum(),
    total_if_alone: with_only_group.sum(),
    repaired_design: adapted_design(problem, without_group, effort * repair_steps),
  }
}

// One search, which adapts the design to a problem that has some of its requirements waived.
fn relaxed_design(relaxed: Problem, stories: [Stories], effort: Effort) -> List<Stories> {
  steps = effort * (cost_steps + cost_steps_per_cell * stories.size)
  is_lone = relaxed.demands.count(demand => demand.needed > 0) == 1
  adapted_design(relaxed, stories, if is_lone { lone_demand_factor * steps } else { steps })
}

// The requirements that the height limits would break. A group that has none costs nothing.
fn requirements_at_risk(problem: Problem) -> List<Requirement> {
  var at_risk = List<Requirement>()
  for index, demand in problem.demands {
    if demand.needed > 0 { at_risk.push(problem.requirements[index]) }
  }

  at_risk
}
