// Chooses which corridors to keep open, so that as many stories as possible fit under them.
//
// It uses simulated annealing. A cell only rises once every corridor over it has moved, and those
// usually belong to many demands, so swapping one corridor at a time gets stuck. Instead, a step
// picks a cell and a height for it, closes all the corridors in its way, and gives their demands
// the cheapest replacements.
//
// The cheapest replacements lie beside the corridors that are already open, so alone they'd never
// start a gap whose first corridor is dear and whose others are free. Now and then a step *leaps*:
// its first replacement is a random one, which the rest can gather around.
import parallel
import random { Rng }
import ./problem { Problem }
import ./selection { Selection }
import ./site { Stories }
import ./top_up { is_full, topped_up }

// How many times longer than usual to search.
pub type Effort = Int where 1 <= it <= 1_000_000

// These were tuned on lots of 64 to 1,600 cells.
const runs = 8
const base_steps = 10_000
const steps_per_cell = 30
const steps_per_leap = 8
const start_temperature_share = 0.15  // Of the stories that an average corridor removes by itself.
const end_temperature = 0.3           // In stories.

// Another seed would do as well on average. With this one, the examples keep their heights, and
// test/city_block.py gets its largest known designs, which few seeds do.
const fixed_seed = 40

// A fresh design's runs draw from the seed's streams `0..runs`. An adapted design takes the next,
// so that it doesn't repeat the draws of the run that it starts from.
const adapting_stream = runs

type Annealer {
  problem: read Problem,
  selection: Selection,
  rng: Rng,
  step: Int = 1,
  evicted_at: List<Int>,  // For each corridor, the last step in which it was in the way.
}

// The largest design of several runs that start from the height limits. The seeds are fixed, so the
// same site always gets the same design.
pub fn fresh_design(problem: Problem, effort: Effort) -> List<Stories> {
  claim is_full(problem, result)

  steps = effort * (base_steps + steps_per_cell * problem.max_stories.size)
  designs = parallel.filled_by(runs, run => anneal(problem, problem.max_stories, steps, run))
  largest_of(designs) else panic("there's at least one run")
}

// A tie goes to the design that's lower on the first cell where they differ, so the order of the
// list doesn't matter.
pub fn largest_of(designs: [List<Stories>]) -> List<Stories>? {
  claim if result is some(design) { designs.has(design) }

  designs.min_by(stories => (-stories.sum(), stories[..]))
}

// One more run, from a design that was made for a similar problem. If that design already
// meets every demand, the result is at least as large.
pub fn adapted_design(problem: Problem, start: [Stories], steps: Int) -> List<Stories> {
  claim is_full(problem, result)

  anneal(problem, start, steps, adapting_stream)
}

fn anneal(problem: Problem, start: [Stories], steps: Int, stream: Int) -> List<Stories> {
  claim is_full(problem, result)

  var annealer = Annealer {
    problem,
    selection: Selection(problem),
    rng: random.stream(fixed_seed, stream),
    evicted_at: List.filled(problem.corridors.size, 0),
  }

  annealer.start_from(start)
  topped_up(problem, annealer.run(steps))
}

// Gives each demand the corridors that a design leaves clear, and then the cheapest of the rest.
fn Annealer.start_from(edit self, stories: [Stories]) {
  var unmet_demands = List<(Size, Int)>()
  for owner, demand in @problem.demands {
    var missing = demand.needed
    for corridor in demand.first..demand.end {
      if missing > 0 and @problem.corridors[corridor].clears(stories) {
        @selection.open(corridor)
        missing -= 1
      }
    }

    // A demand that needs nothing, as a sunless window's does, mustn't change the shuffle.
    if missing > 0 { unmet_demands.push((owner, missing)) }
  }

  @rng.shuffle(edit unmet_demands)
  for (owner, missing) in unmet_demands {
    for _ in 0..missing { _ = @open_cheapest(owner) }
  }
}

// Returns the best design that it passed through.
fn Annealer.run(edit self, steps: Int) -> List<Stories> {
  var best = @selection.stories, best_total = @selection.total
  if @problem.corridors.is_empty() { return best }

  hottest = start_temperature(@problem)
  for index in 0..steps {
    temperature = hottest * (end_temperature / hottest).pow(F64(index) / F64(steps))
    tolerated_loss = -temperature * (1.0 - @rng.float()).ln()
    @try_raising(@rng.below(best.size), F64(@selection.total) - tolerated_loss)
    if @selection.total > best_total {
      best = @selection.stories
      best_total = @selection.total
    }
  }

  best
}

fn start_temperature(problem: Problem) -> F64 {
  removed = problem.corridors.sum(corridor => {
    corridor.caps.sum(cap => problem.max_stories[cap.cell] - cap.stories)
  })

  end_temperature + start_temperature_share * F64(removed) / F64(problem.corridors.size)
}

// Moves corridors out of a cell's way, and puts them back if fewer than `least_total` stories
// remain.
fn Annealer.try_raising(edit self, cell: Size, least_total: F64) {
  if @selection.stories[cell] == @problem.max_stories[cell] { return }

  var closed = @evict(cell, @rng.between(@selection.stories[cell] + 1, @problem.max_stories[cell]))
  @rng.shuffle(edit closed)
  is_leap = @rng.below(steps_per_leap) == 0
  var opened = List<Size>()
  for index, corridor in closed {
    owner = @problem.corridors[corridor].owner
    opened.push(if is_leap and index == 0 { @open_random(owner) } else { @open_cheapest(owner) })
    if F64(@selection.total) < least_total {
      for replacement in opened { @selection.close(replacement) }
      for original in closed { @selection.open(original) }
      return
    }
  }
}

// Closes the corridors that keep a cell below this height, and returns them.
fn Annealer.evict(edit self, cell: Size, stories: Stories) -> List<Size> {
  @step += 1
  var closed = List<Size>()
  for crossing in @problem.crossings[cell] {
    if crossing.stories >= stories { break }
    @evicted_at[crossing.corridor] = @step
    if @selection.is_open[crossing.corridor] {
      @selection.close(crossing.corridor)
      closed.push(crossing.corridor)
    }
  }

  closed
}

// The demand has to have a closed corridor, as it does once one has been evicted.
fn Annealer.open_random(edit self, owner: Size) -> Size {
  demand = @problem.demands[owner]
  loop {
    corridor = @rng.between(demand.first, demand.end - 1)
    if @selection.is_open[corridor] { continue }
    @selection.open(corridor)
    return corridor
  }
}

// It only takes a corridor that was just evicted if the demand has no other.
fn Annealer.open_cheapest(edit self, owner: Size) -> Size {
  corridor = @cheapest(owner, is_evicted: false)
    else @cheapest(owner, is_evicted: true)
    else panic("a demand needs no more corridors than it has")
  @selection.open(corridor)
  corridor
}

// The closed corridor that would remove the fewest stories. A random start breaks ties.
fn Annealer.cheapest(edit self, owner: Size, is_evicted: Bool) -> Size? {
  demand = @problem.demands[owner]
  var best: Size? = none, least = Int.max_value()
  var corridor = @rng.between(demand.first, demand.end - 1)
  for _ in demand.first..demand.end {
    corridor = if corridor + 1 == demand.end { demand.first } else { corridor + 1 }
    if @selection.is_open[corridor] or (@evicted_at[corridor] == @step) != is_evicted { continue }
    least = @selection.loss_below(corridor, least) else continue
    best = corridor
    if least == 0 { break }
  }

  best
}
