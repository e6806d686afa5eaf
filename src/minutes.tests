import ./sample_sites { lot, three_cells }
import ./site { Lot }
import ./site_file
import ./study { Study }

const december: Str = embed "../examples/elm-street-december.json"

test "on cells of 1 m, the December example warns that the parlor loses most of its two hours" {
  var site = site_file.parse(december)
  limits = site.lot.max_stories
  max_stories = List.filled_by(25 * 40, cell => limits[cell / 40 / 5 * 8 + cell % 40 / 5])
  site.lot = Lot { ..lot(40, max_stories), cell_size: 1000, story_height: 3000 }

  parlor = Requirement { window: 1, rule: 0 }
  expect Study(site, 1).warnings.has(Shortfall { requirement: parlor, due: 120, left: 33 })
}

test "a window that has sun only between the samples is due those minutes" {
  site = Site { ..three_cells(1), samples: [], minutes: three_cells(1).samples }
  expect find_warnings(site, [1, 4, 2]).is_empty()
  expect find_warnings(site, [5, 4, 2])
    == [Shortfall { requirement: Requirement { window: 0, rule: none }, due: 3, left: 2 }]
}
