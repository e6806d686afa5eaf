// A set of open corridors, and the tallest building that fits under them. The heights are kept up
// to date as corridors open and close, since the search does that millions of times.
import ./problem { Problem }
import ./site { Stories }

// A height that a cell can be capped at, and how many open corridors cap it there.
data Level { stories: Stories, holds: Int }

pub type Selection {
  problem: read Problem,
  pub readonly is_open: List<Bool>,
  pub readonly stories: List<Stories>,
  pub readonly total: Int,    // The sum of `stories`.
  levels: List<List<Level>>,  // For each cell, from the lowest up to its limit, which always holds.
}

// Every corridor starts closed.
pub fn Selection.new(problem: Problem) -> Selection {
  levels = List.filled_by(problem.max_stories.size, cell => {
    var caps =
      problem.crossings[cell].map(crossing => Level { stories: crossing.stories, holds: 0 })
    caps.dedup()
    caps + [Level { stories: problem.max_stories[cell], holds: 1 }]
  })

  Selection {
    problem,
    is_open: List.filled(problem.corridors.size, false),
    stories: problem.max_stories,
    total: problem.max_stories.sum(),
    levels,
  }
}

pub fn Selection.open(edit self, corridor: Size) {
  require not @is_open[corridor]

  @is_open[corridor] = true
  for cap in @problem.corridors[corridor].caps {
    edit levels = @levels[cap.cell]
    levels[levels.partition_point(level => level.stories < cap.stories)].holds += 1
    if cap.stories < @stories[cap.cell] { @set_stories(cap.cell, cap.stories) }
  }
}

pub fn Selection.close(edit self, corridor: Size) {
  require @is_open[corridor]

  @is_open[corridor] = false
  for cap in @problem.corridors[corridor].caps {
    edit levels = @levels[cap.cell]
    var index = levels.partition_point(level => level.stories < cap.stories)
    levels[index].holds -= 1
    if cap.stories == @stories[cap.cell] {
      while levels[index].holds == 0 { index += 1 }
      @set_stories(cap.cell, levels[index].stories)
    }
  }
}

// The stories that opening a corridor would remove, or none if that's `limit` or more.
pub fn Selection.loss_below(self, corridor: Size, limit: Int) -> Int? {
  var loss = 0
  for cap in @problem.corridors[corridor].caps {
    loss += max(@stories[cap.cell] - cap.stories, 0)
    if loss >= limit { return none }
  }

  loss
}

fn Selection.set_stories(edit self, cell: Size, stories: Stories) {
  @total += stories - @stories[cell]
  @stories[cell] = stories
}
