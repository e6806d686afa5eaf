// Reads the lot's limits and least heights.
part of site_file

// Whether each cell's least height is the one in its row and column of this grid.
spec fn are_least_heights_of(rows: [List<LeastHeight>], lot: Lot) -> Bool {
  rows.size == lot.rows()
    and (every row in rows { row.size == lot.columns })
    and every cell, count in lot.min_stories {
      count == rows[cell / lot.columns][cell % lot.columns]
    }
}

fn read_lot(entry: LotEntry) -> Lot {
  // Each limit goes to the cell in the row and column where the planner wrote it.
  claim if succeeds {
    result.max_stories.size == entry.max_stories.size * result.columns
      and every row, limits in entry.max_stories {
        result.max_stories[row * result.columns..(row + 1) * result.columns] == limits
      }
  }

  // So does each least height, and they're all 0 if she wrote none.
  claim if succeeds {
    if entry.min_stories is some(rows) {
      are_least_heights_of(rows, result)
    } else {
      every count in result.min_stories { count == 0 }
    }
  }

  cell_size = steps(entry.cell_size)
  story_height = steps(entry.story_height)
  columns = entry.max_stories[0].size
  max_stories = entry.max_stories.flat_map(row => row)
  if not is_in_range(cell_size, story_height, columns, max_stories) {
    fail InvalidSite { reason: "the lot must be at most 1,000,000 wide, deep and high" }
  }

  min_stories = if entry.min_stories is some(rows) {
    read_least_heights(rows, columns, max_stories)
  } else {
    List.filled(max_stories.size, Stories(0))
  }

  Lot { cell_size, story_height, columns, min_stories, max_stories }
}

fn read_least_heights(
  rows: [List<LeastHeight>],
  columns: Size,
  max_stories: [Stories],
) -> List<Stories> {
  require columns > 0
  claim if succeeds {
    result.size == max_stories.size
      and every cell, count in result { count == rows[cell / columns][cell % columns] }
  }

  if rows.size != max_stories.size / columns or rows.any(row => row.size != columns) {
    fail InvalidSite {
      reason: `"min_stories" must have the same rows and columns as "max_stories"`,
    }
  }

  List.filled_by(max_stories.size, cell => {
    least = rows[cell / columns][cell % columns]
    limit = max_stories[cell]
    if least > limit {
      place = cell_name(cell, columns)
      fail InvalidSite {
        reason: "\"min_stories\" is {least} at {place}, above its limit of {limit}",
      }
    }

    Stories(least)
  })
}

// A taller building only takes more sun, so if the least heights darken a window, every design
// does.
fn check_least_heights(site: Site) {
  claim succeeds == is_feasible(site)

  // An empty lot darkens nobody, so there's no need to trace it.
  if site.lot.min_stories.all(count => count == 0) { return }

  Shortfall { requirement, due, left } = first_shortfall(site, site.lot.min_stories) else return
  window = site.windows[requirement.window].name
  owed = due.with_noun("sunny sample", "sunny samples")
  loss = "leave the window \"{window}\" {left} of the {owed} that it must keep"
  under_rule = requirement.rule.map(rule => " under the rule \"{site.rules[rule].name}\"") else ""
  fail InvalidSite { reason: "\"min_stories\" alone would {loss}{under_rule}" }
}

fn cell_name(cell: Size, columns: Size) -> Text {
  "row {cell / columns + 1}, column {cell % columns + 1} of the lot"
}
