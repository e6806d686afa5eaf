// A set of open corridors, and the tallest building that fits under them. The heights are kept up
// to date as corridors open and close, since the search does that millions of times.
import ./problem { Problem }
import ./site { Stories }

// A height that a cell can be capped at, and how many open corridors cap it there.
data Level { stories: Stories, holds: Int }

pub type Selection {
  problem: read Problem,
  pub readonly is_open: List<Bool>,
  pub readonly stories: List<Stories>,
  pub readonly total: Int,  // The sum of `stories`.

  // Each cell's levels in turn, from the lowest up to the cell's limit, which always holds.
  levels: List<Level>,

  // For each cap of each corridor, its place in `levels`.
  places: List<List<Size>>,
}

// Every corridor starts closed.
pub fn Selection.new(problem: Problem) -> Selection {
  var levels = List<Level>(), places = List.filled(problem.corridors.size, List<Size>())
  for cell, crossings in problem.crossings {
    for alike in crossings.chunks_by(crossing => crossing.stories) {
      for crossing in alike { places[crossing.corridor].push(levels.size) }
      levels.push(Level { stories: alike[0].stories, holds: 0 })
    }

    levels.push(Level { stories: problem.max_stories[cell], holds: 1 })
  }

  Selection {
    problem,
    is_open: List.filled(problem.corridors.size, false),
    stories: problem.max_stories,
    total: problem.max_stories.sum(),
    levels,
    places,
  }
}

pub fn Selection.open(edit self, corridor: Size) {
  require not @is_open[corridor]

  @is_open[corridor] = true
  for index, cap in @problem.corridors[corridor].caps {
    @levels[@places[corridor][index]].holds += 1
    if cap.stories < @stories[cap.cell] { @set_stories(cap.cell, cap.stories) }
  }
}

pub fn Selection.close(edit self, corridor: Size) {
  require @is_open[corridor]

  @is_open[corridor] = false
  for index, cap in @problem.corridors[corridor].caps {
    var place = @places[corridor][index]
    @levels[place].holds -= 1
    if cap.stories == @stories[cap.cell] {
      while @levels[place].holds == 0 { place += 1 }
      @set_stories(cap.cell, @levels[place].stories)
    }
  }
}

// The stories that opening a corridor would remove, or none if that's `limit` or more.
pub fn Selection.loss_below(self, corridor: Size, limit: Int) -> Int? {
  var loss = 0
  for cap in @problem.corridors[corridor].caps {
    loss += max(@stories[cap.cell] - cap.stories, 0)
    if loss >= limit { return none }
  }

  loss
}

fn Selection.set_stories(edit self, cell: Size, stories: Stories) {
  @total += stories - @stories[cell]
  @stories[cell] = stories
}
