// Small sites for tests. Unless it's drawn, a cell is 10 wide and a story is 10 high.
//
// They have no `minutes`, so no window is due any, and none can ever be warned of. A test of the
// warnings has to give them some.
import random { Rng }
import time { Date, TimeOfDay }
import ./geometry { Block, Direction, Footprint, Point, Span }
import ./model
import ./site { Lot, Rule, SampleCount, Site, Stories, Window, is_no_taller }
import ./sun { Facing, Hours, Sample }

pub const equinox = Date { year: 2027, month: 3, day: 20 }
pub const solstice = Date { year: 2027, month: 12, day: 21 }

pub fn on_the_hour(hour: Int) -> TimeOfDay { TimeOfDay { hour, minute: 0, second: 0, ms: 0 } }

pub fn hours(from: Int, to: Int) -> Hours { Hours { from: on_the_hour(from), to: on_the_hour(to) } }

pub fn sample(x: Int, y: Int, z: Int) -> Sample {
  Sample { date: equinox, ms_since_midnight: 12h.ms(), toward: Direction { x, y, z } }
}

pub fn window(x: Int, y: Int, z: Int, required: SampleCount) -> Window {
  Window { name: "at {x}, {y}, {z}", position: Point { x, y, z }, facing: none, required }
}

// A building that's 10 wide and 10 deep, from its bottom left corner.
pub fn house(x: Int, y: Int, height: Int) -> Block {
  Block {
    footprint: Footprint { x: Span { low: x, high: x + 10 }, y: Span { low: y, high: y + 10 } },
    height,
  }
}

pub fn lot(columns: Size, max_stories: [Stories]) -> Lot {
  min_stories = List.filled(max_stories.size, Stories(0))
  Lot { cell_size: 10, story_height: 10, columns, min_stories, max_stories }
}

pub fn with_least_heights(site: Site, min_stories: [Stories]) -> Site {
  Site { ..site, lot: Lot { ..site.lot, min_stories } }
}

// A row of three cells of up to 5 stories, with a window north of the middle one. One ray crosses
// each cell. From left to right, they leave room for 1, 4 and 2 stories.
pub fn three_cells(required: SampleCount) -> Site {
  Site {
    unit: :m,
    lot: lot(3, [5, 5, 5]),
    buildings: [],
    windows: [window(15, 30, 0, required)],
    dates: [equinox],
    sample_minutes: 45,
    samples: [sample(-1, -2, 1), sample(0, -1, 2), sample(1, -2, 2)],
    minutes: [],
  }
}

// The same with rules. From left to right, the rays are at 9:00 and 12:00 on the equinox, and at
// 15:00 on the solstice.
pub fn three_cells_under(required: SampleCount, rules: [Rule]) -> Site {
  var site = Site { ..three_cells(required), rules, dates: [equinox, solstice] }
  site.samples[0].ms_since_midnight = 9h.ms()
  site.samples[2].ms_since_midnight = 15h.ms()
  site.samples[2].date = solstice
  site
}

// A site of each kind. On the plan, positions are multiples of 5 and directions are at most 5, so
// that rays often run along seams and graze edges.
pub fn random_sites(seed: Int) -> List<Site> {
  [open_site(seed), surrounded_site(seed), ruled_site(seed), podium_site(seed)]
}

// A lot of 3 by 2 cells, with windows to its north.
fn open_site(seed: Int) -> Site {
  var rng = random.new(seed), site = three_cells(0)
  site.lot = lot(3, List.filled_by(6, _ => rng.between(0, 3)))
  site.buildings = List.filled_by(rng.below(3), _ => {
    house(5 * rng.between(-2, 6), -10 - 5 * rng.below(3), 10 * rng.between(1, 6))
  })

  site.windows = List.filled_by(rng.below(5), _ => {
    window(5 * rng.below(7), 20 + 5 * rng.below(3), 5 * rng.below(3), rng.below(8))
  })

  site.samples = List.filled_by(7, _ => {
    sample(rng.between(-3, 3), rng.between(-5, -2), rng.between(1, 3))
  })

  site
}

// A lot of up to six cells in any shape. Buildings stand on every side of it and on its empty
// cells, and most windows are in their walls.
pub fn surrounded_site(seed: Int) -> Site {
  var rng = random.new(seed), site = three_cells(0)
  columns = rng.between(1, 4)
  rows = rng.between(1, 6 / columns)
  site.lot = Lot {
    cell_size: 5 * rng.between(1, 3),
    story_height: rng.between(5, 15),
    columns,
    min_stories: List.filled(rows * columns, Stories(0)),
    max_stories: List.filled_by(rows * columns, _ => rng.between(0, 3)),
  }

  width = columns * site.lot.cell_size
  depth = rows * site.lot.cell_size
  for _ in 0..rng.below(10) {
    footprint = Footprint { x: span_near(edit rng, width), y: span_near(edit rng, depth) }
    cells = site.lot.blocks(site.lot.max_stories)
    if cells.any(cell => cell.height > 0 and cell.footprint.overlaps(footprint)) { continue }
    site.buildings.push(Block { footprint, height: rng.between(1, 25) })
  }

  site.windows = List.filled_by(rng.between(1, 5), index => {
    free = window(span_near(edit rng, width).low, span_near(edit rng, depth).low, rng.below(10), 0)
    home = site.buildings.get(rng.below(site.buildings.size + 1))
    placed = if home is some(building) { window_of(edit rng, building, width, depth) } else { free }
    Window { ..placed, name: "window-{index}", required: rng.below(9) }
  })

  site.dates = [equinox, solstice]
  site.samples = List.filled_by(14, index => {
    // Rays that pointed anywhere would seldom cross the lot, so each heads toward it from a window.
    from = site.windows[index % site.windows.size].position
    (x, y) = (rng.between(0, width) - from.x, rng.between(0, depth) - from.y)
    reach = max(max(x.abs(), y.abs()), 1)
    toward = Direction { x: 5 * x / reach, y: 5 * y / reach, z: rng.between(1, 3) }

    Sample { date: site.dates[index / 7], ms_since_midnight: (9 + index % 7) * 1h.ms(), toward }
  })

  site
}

// A surrounded site with up to three rules, whose hours begin and end exactly on samples. Its plain
// counts are low or missing, so that the rules often decide.
pub fn ruled_site(seed: Int) -> Site {
  var rng = random.stream(seed, 1), site = surrounded_site(seed)
  for edit neighbor in site.windows {
    neighbor.required = if rng.below(3) == 0 { none } else { rng.below(5) }
  }

  site.rules = List.filled_by(rng.between(1, 3), index => {
    var rule = Rule { name: "rule-{index}", required: rng.below(5) }
    if rng.below(2) == 0 { rule.dates = [site.dates[rng.below(2)]] }
    if rng.below(2) == 0 {
      from = rng.between(9, 13)
      rule.hours = hours(from, rng.between(from + 1, 16))
    }

    if rng.below(2) == 0 {
      var names = site.windows.map(neighbor => neighbor.name)
      rng.shuffle(edit names)
      names.truncate(rng.between(1, names.size))
      rule.windows = names
    }

    rule
  })

  site
}

// A site of one of the other kinds, with least heights that leave every window its sun. Few such
// heights rule out every largest design, so it looks at several sites for some that do.
pub fn podium_site(seed: Int) -> Site {
  var rng = random.stream(seed, 2)
  loop {
    drawn = rng.below(1_000_000)
    site = [open_site(drawn), surrounded_site(drawn), ruled_site(drawn)][rng.below(3)]
    allowed = model.allowed_designs(site)
    total = allowed.map(design => design.sum()).max()
    largest = allowed.filter(design => design.sum() == total)
    costly = allowed.filter(least => not largest.any(design => is_no_taller(least, design)))
    if rng.choice(costly) is some(least) { return with_least_heights(site, least) }
    if rng.below(10) == 0 {
      return with_least_heights(site, allowed[rng.below(allowed.size)])
    }
  }
}

// It may be before, within or after a side of the lot that has this length.
fn span_near(edit rng: Rng, length: Int) -> Span {
  low = 5 * rng.between(-4, length / 5 + 2)
  Span { low, high: low + 5 * rng.between(1, 3) }
}

// A skylight, or a window in a wall. Its facing is usually the wall's, but may be left out or
// askew.
fn window_of(edit rng: Rng, building: Block, width: Int, depth: Int) -> Window {
  Footprint { x, y } = building.footprint
  across = 5 * rng.between(x.low / 5, x.high / 5)
  along = 5 * rng.between(y.low / 5, y.high / 5)
  z = rng.below(building.height)
  toward_lot = [y.high <= 0, x.high <= 0, y.low >= depth, x.low >= width].find(true)
  side = if toward_lot is some(wall) and rng.below(3) > 0 { wall } else { rng.below(5) }
  (unfaced, facing) = match side {
    0 => (window(across, y.high, z, 0), Facing(0.0))
    1 => (window(x.high, along, z, 0), Facing(90.0))
    2 => (window(across, y.low, z, 0), Facing(180.0))
    3 => (window(x.low, along, z, 0), Facing(270.0))
    else => return window(across, along, building.height, 0)
  }

  match rng.below(6) {
    0 => unfaced
    1 => Window { ..unfaced, facing: Facing(45.0 * F64(rng.below(8))) }
    else => Window { ..unfaced, facing }
  }
}
