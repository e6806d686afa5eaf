// Small sites for tests, in which a cell is 10 wide and a story is 10 high.
import random
import time { Date }
import ./geometry { Block, Direction, Footprint, Point, Span }
import ./site { Lot, SampleCount, Site, Stories, Window }
import ./sun { Sample }

const equinox = Date { year: 2027, month: 3, day: 20 }

pub fn sample(x: Int, y: Int, z: Int) -> Sample {
  Sample { date: equinox, toward: Direction { x, y, z } }
}

pub fn window(x: Int, y: Int, z: Int, required: SampleCount) -> Window {
  Window { name: "at {x}, {y}, {z}", position: Point { x, y, z }, facing: none, required }
}

// A building that's 10 wide and 10 deep, from its bottom left corner.
pub fn house(x: Int, y: Int, height: Int) -> Block {
  Block {
    footprint: Footprint { x: Span { low: x, high: x + 10 }, y: Span { low: y, high: y + 10 } },
    height,
  }
}

pub fn lot(columns: Size, max_stories: [Stories]) -> Lot {
  Lot { cell_size: 10, story_height: 10, columns, max_stories }
}

// A row of three cells of up to 5 stories, with a window north of the middle one. One ray crosses
// each cell. From left to right, they leave room for 1, 4 and 2 stories.
pub fn three_cells(required: SampleCount) -> Site {
  Site {
    unit: :m,
    lot: lot(3, [5, 5, 5]),
    buildings: [],
    windows: [window(15, 30, 0, required)],
    dates: [equinox],
    sample_minutes: 45,
    samples: [sample(-1, -2, 1), sample(0, -1, 2), sample(1, -2, 2)],
  }
}

// A lot of 3 by 2 cells, with windows to its north. Positions are multiples of 5 and directions are
// small, so that rays often run along seams and graze edges.
pub fn random_site(seed: Int) -> Site {
  var rng = random.new(seed), site = three_cells(0)
  site.lot = lot(3, List.filled_by(6, _ => rng.between(0, 3)))
  site.buildings = List.filled_by(rng.below(3), _ => {
    house(5 * rng.between(-2, 6), -10 - 5 * rng.below(3), 10 * rng.between(1, 6))
  })

  site.windows = List.filled_by(rng.below(5), _ => {
    window(5 * rng.below(7), 20 + 5 * rng.below(3), 5 * rng.below(3), rng.below(8))
  })

  site.samples = List.filled_by(7, _ => {
    sample(rng.between(-3, 3), rng.between(-5, -2), rng.between(1, 3))
  })

  site
}
