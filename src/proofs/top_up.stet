// Why no cell can take another story after one pass.
part of top_up

// How many more of a demand's corridors are clear than it needs.
spec fn surplus(demand: Demand, is_clear: [Bool]) -> Int {
  opaque

  require demand.first <= demand.end <= is_clear.size

  is_clear[demand.first..demand.end].count(clear => clear) - demand.needed
}

spec fn Ledger.adds_up(self, problem: Problem) -> Bool {
  @is_clear.size == problem.corridors.size
    and @spare.size == problem.demands.size
    and every owner, demand in problem.demands { @spare[owner] == surplus(demand, @is_clear) }
}

spec fn Ledger.describes(self, problem: Problem, stories: [Stories]) -> Bool {
  marks_clear(@is_clear, problem, stories)
}

spec fn marks_clear(is_clear: [Bool], problem: Problem, stories: [Stories]) -> Bool {
  opaque
  is_clear.size == problem.corridors.size and every index, corridor in problem.corridors {
    is_clear[index] == fits_under(stories, corridor.caps)
  }
}

// The corridors that stay clear if a cell rises to this height.
spec fn left_clear(problem: Problem, is_clear: [Bool], cell: Int, height: Int) -> [Bool] {
  opaque

  require 0 <= cell < problem.max_stories.size
  claim result.size == is_clear.size
  claim every index, clear in is_clear {
    result[index] == (clear and not is_below(problem.crossings[cell], index, height))
  }

  range_list(0, is_clear.size).map(
    index => is_clear.get(index) == true and not is_below(problem.crossings[cell], index, height)
  )
}

spec fn is_below(crossings: [Crossing], corridor: Int, height: Int) -> Bool {
  any crossing in crossings { crossing.corridor == corridor and crossing.stories < height }
}

// Whether a clear corridor crosses the cell at this height, and going higher leaves a demand short.
spec fn Ledger.is_overspent_above(self, problem: Problem, cell: Int, height: Int) -> Bool {
  opaque

  require 0 <= cell < problem.max_stories.size, @is_clear.size == problem.corridors.size

  (any crossing in problem.crossings[cell] {
    crossing.stories == height and @is_clear.get(crossing.corridor) == true
  })
    and any demand in problem.demands {
      surplus(demand, left_clear(problem, @is_clear, cell, height + 1)) < 0
    }
}

// Whether `left` is `is_clear` without the corridors of these crossings.
spec fn is_without(left: [Bool], is_clear: [Bool], blocked: [Crossing]) -> Bool {
  left.size == is_clear.size and every index, clear in is_clear {
    left[index] == (clear and every crossing in blocked { crossing.corridor != index })
  }
}

proof fn one_more_crossing(
  problem: Problem,
  cell: Size,
  index: Size,
  left: [Bool],
  is_clear: [Bool],
) {
  require cell < problem.max_stories.size, is_clear.size == problem.corridors.size
  require index < problem.crossings[cell].size,
    is_without(left, is_clear, problem.crossings[cell][..index])

  spec corridor = problem.crossings[cell][index].corridor
  claim corridor < is_clear.size and left[corridor] == is_clear[corridor]
  claim is_without(
    left.with_item_at(corridor, false),
    is_clear,
    problem.crossings[cell][..index + 1],
  )
}

proof fn one_less_clear(problem: Problem, is_clear: [Bool], corridor: Size) {
  require is_clear.size == problem.corridors.size, corridor < is_clear.size, is_clear[corridor]
  claim every owner, demand in problem.demands {
    surplus(demand, is_clear.with_item_at(corridor, false))
      == surplus(demand, is_clear) - Int(owner == problem.corridors[corridor].owner)
  }
}

proof fn fewer_clear(demand: Demand, fewer: [Bool], more: [Bool]) {
  require demand.first <= demand.end <= fewer.size, fewer.size == more.size
  require every index, clear in fewer { more[index] or not clear }
  claim surplus(demand, fewer) <= surplus(demand, more)
}

// The crossings are in order, so a cell that blocked this one would block all those before it too.
proof fn one_too_many(
  problem: Problem,
  ledger: Ledger,
  cell: Size,
  index: Size,
  left: [Bool],
  owner: Size,
) {
  require cell < problem.max_stories.size, index < problem.crossings[cell].size
  require ledger.is_clear.size == problem.corridors.size
  require ledger.is_clear.get(problem.crossings[cell][index].corridor) == true
  require is_without(left, ledger.is_clear, problem.crossings[cell][..index + 1])
  require owner < problem.demands.size, surplus(problem.demands[owner], left) < 0
  claim ledger.is_overspent_above(problem, cell, problem.crossings[cell][index].stories)

  height = problem.crossings[cell][index].stories + 1
  fewer_clear(problem.demands[owner], left_clear(problem, ledger.is_clear, cell, height), left)
}

proof fn raising_blocks_those_below(
  problem: Problem,
  is_clear: [Bool],
  stories: [Stories],
  cell: Size,
  height: Stories,
) {
  require cell < stories.size, stories.size == problem.max_stories.size
  require height >= min(stories[cell], problem.max_stories[cell]),
    marks_clear(is_clear, problem, stories)
  claim marks_clear(
    left_clear(problem, is_clear, cell, height),
    problem,
    stories.with_item_at(cell, height),
  )
}

// Raising one cell never makes room for another. A height that's over its cell's limit blocks no
// more than the limit does.
proof fn stays_stuck(
  problem: Problem,
  stories: [Stories],
  done: Size,
  cell: Size,
  height: Stories,
) {
  require done < cell < stories.size, stories.size == problem.max_stories.size
  require height >= min(stories[cell], problem.max_stories[cell]), is_stuck(problem, stories, done)
  claim is_stuck(problem, stories.with_item_at(cell, height), done)
}

proof fn overspent_means_stuck(
  problem: Problem,
  ledger: Ledger,
  stories: [Stories],
  cell: Size,
  height: Stories,
) {
  require cell < stories.size, stories.size == problem.max_stories.size
  require ledger.describes(problem, stories), ledger.is_overspent_above(problem, cell, height)
  claim stories[cell] <= height < problem.max_stories[cell]
  claim is_stuck(problem, stories.with_item_at(cell, height), cell)

  raising_blocks_those_below(problem, ledger.is_clear, stories, cell, height + 1)
}

proof fn one_more_cell(
  problem: Problem,
  before: Ledger,
  after: Ledger,
  stories: [Stories],
  cell: Size,
  height: Stories,
) {
  require cell < stories.size,
    stories.size == problem.max_stories.size,
    before.describes(problem, stories)
  require height == problem.max_stories[cell] or before.is_overspent_above(problem, cell, height)
  require after.is_clear == left_clear(problem, before.is_clear, cell, height)
  require every done in 0..cell { is_stuck(problem, stories, done) }
  claim after.describes(problem, stories.with_item_at(cell, height))
  claim every done in 0..cell + 1 { is_stuck(problem, stories.with_item_at(cell, height), done) }

  if height != problem.max_stories[cell] {
    overspent_means_stuck(problem, before, stories, cell, height)
  }

  prove every done in 0..cell { is_stuck(problem, stories.with_item_at(cell, height), done) } by {
    stays_stuck(problem, stories, done, cell, height)
  }
}
