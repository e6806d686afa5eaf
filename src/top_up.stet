// Finishes a design, so that no floor is given up for nothing.
part proofs/top_up

import ./exposure { fits_under }
import ./problem { Crossing, Demand, Problem, are_crossings_of }
import ./site { Stories }

// Whether each cell is at its limit, or would leave a demand short with one more story.
pub spec fn is_full(problem: Problem, stories: [Stories]) -> Bool {
  opaque
  stories.size == problem.max_stories.size
    and every cell in 0..stories.size { is_stuck(problem, stories, cell) }
}

pub spec fn is_stuck(problem: Problem, stories: [Stories], cell: Int) -> Bool {
  opaque

  require 0 <= cell < stories.size, stories.size == problem.max_stories.size

  if stories[cell] >= problem.max_stories[cell] { return true }
  any owner in 0..problem.demands.size {
    not problem.is_met(owner, stories.with_item_at(cell, stories[cell] + 1))
  }
}

// Which corridors a design leaves clear, and how many of them each demand could do without.
type Ledger { is_clear: List<Bool>, spare: List<Int> }

// Raises each cell in turn as far as the demands can spare. Raising a cell never clears a
// corridor, so after one pass no cell can take another story.
pub fn topped_up(problem: Problem, take stories: List<Stories>) -> List<Stories> {
  require stories.size == problem.max_stories.size
  claim is_full(problem, result)

  var ledger = Ledger(problem, stories)
  for cell in 0..problem.max_stories.size {
    // The ledger is up to date, and a cell that's been raised stays stuck.
    invariant stories.size == problem.max_stories.size
      and ledger.adds_up(problem)
      and ledger.describes(problem, stories)
      and every done in 0..cell { is_stuck(problem, stories, done) }

    height = ledger.highest(problem, cell)
    spec (before, lower) = (ledger, stories)
    ledger.block_below(problem, cell, height)
    stories[cell] = height
    proof one_more_cell(problem, before, ledger, lower, cell, height)
  }

  stories
}

fn Ledger.new(problem: Problem, stories: [Stories]) -> Ledger {
  claim result.adds_up(problem) and result.describes(problem, stories)

  is_clear = problem.corridors.map(corridor => corridor.clears(stories))
  spare = problem.demands.map(demand => {
    is_clear[demand.first..demand.end].count(clear => clear) - demand.needed
  })

  Ledger { is_clear, spare }
}

// The most stories that a cell can have before some demand loses more than it can spare.
fn Ledger.highest(self, problem: Problem, cell: Size) -> Stories {
  proved require cell < problem.max_stories.size and @adds_up(problem)
  claim result == problem.max_stories[cell] or @is_overspent_above(problem, cell, result)

  var lost = List.filled(@spare.size, 0)
  spec var left = @is_clear
  for index, crossing in problem.crossings[cell] {
    invariant is_without(left, @is_clear, problem.crossings[cell][..index])
    invariant every owner, demand in problem.demands {
      surplus(demand, left) == @spare[owner] - lost[owner]
    }

    if not @is_clear[crossing.corridor] { continue }
    owner = problem.corridors[crossing.corridor].owner
    lost[owner] += 1
    proof one_less_clear(problem, left, crossing.corridor)
    spec left = left.with_item_at(crossing.corridor, false)
    if lost[owner] > @spare[owner] {
      proof one_too_many(problem, self, cell, index, left, owner)
      return crossing.stories
    }
  }

  problem.max_stories[cell]
}

// Records that a cell now has this height.
fn Ledger.block_below(edit self, problem: Problem, cell: Size, height: Stories) {
  proved require cell < problem.max_stories.size and @adds_up(problem)
  claim @adds_up(problem)
  claim @is_clear == left_clear(problem, old @is_clear, cell, height)

  crossings = problem.crossings[cell]
  for index, crossing in crossings {
    if crossing.stories >= height { break }
    proof one_more_crossing(problem, cell, index, @is_clear, old @is_clear)
    if not @is_clear[crossing.corridor] { continue }
    @is_clear[crossing.corridor] = false
    @spare[problem.corridors[crossing.corridor].owner] -= 1
  }
}
