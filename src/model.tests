// A slow model of the spec for the sites that `random_sites` makes. It walks along each ray, tries
// every design, and calls none of the program's functions.
import ./geometry { Direction, Footprint, Point, Span }
import ./sample_sites { podium_site, ruled_site, surrounded_site }
import ./site { Lot, Rule, Site, Stories, Window }
import ./sun { Sample }

// In those sites, a ray only meets a wall at a multiple of 1/12 of its direction, and nothing is
// taller than 60.
const ticks = 12
const ceiling = 60 * ticks

// For each cell, the most stories that fit under a sample's ray, or none if it misses that cell.
data Path { sample: Sample, room: List<Int?> }

// Its rules are those that cover it.
pub type Neighbor { required: Int?, pub rules: List<Rule>, sunny: List<Path> }

pub fn neighbors(site: Site) -> List<Neighbor> {
  site.windows.map(window => Neighbor {
    required: window.required,
    rules: site.rules.filter(rule => (rule.windows else [window.name]).has(window.name)),
    sunny: site.samples.filter_map(sample => path_if_sunny(site, window, sample)),
  })
}

// The most stories that any design has which keeps the rules.
pub fn largest_total(site: Site) -> Int {
  totals = allowed_designs(site).map(design => design.sum())
  totals.max() else panic("the least heights leave enough sun")
}

pub fn allowed_designs(site: Site) -> List<List<Stories>> {
  judges = neighbors(site)
  every_design(site).filter(design => {
    is_buildable(site.lot, design) and judges.all(neighbor => neighbor.accepts(design))
  })
}

pub fn keeps_the_rules(site: Site, design: [Stories]) -> Bool {
  is_buildable(site.lot, design) and neighbors(site).all(neighbor => neighbor.accepts(design))
}

fn is_buildable(lot: Lot, design: [Stories]) -> Bool {
  for cell, limit in lot.max_stories {
    if design[cell] > limit or design[cell] < lot.min_stories[cell] { return false }
  }

  true
}

// Whether a design keeps the rules, and one more story on any cell would break them.
pub fn is_full_design(site: Site, design: [Stories]) -> Bool {
  for cell in 0..design.size {
    var taller = copy design
    taller[cell] += 1
    if keeps_the_rules(site, taller) { return false }
  }

  keeps_the_rules(site, design)
}

pub fn Neighbor.before(self) -> List<Sample> { @sunny.map(path => path.sample) }

pub fn Neighbor.after(self, design: [Stories]) -> List<Sample> {
  @sunny.filter(path => path.clears(design)).map(path => path.sample)
}

pub fn Neighbor.accepts(self, design: [Stories]) -> Bool {
  if @required is some(required) and not @keeps(required, _ => true, design) { return false }
  @rules.all(rule => @keeps(rule.required, sample => is_for(rule, sample), design))
}

fn Neighbor.keeps(self, required: Int, counts: fn(Sample) -> Bool, design: [Stories]) -> Bool {
  before = @sunny.count(path => counts(path.sample))
  after = @sunny.count(path => counts(path.sample) and path.clears(design))
  if before < required { after == before } else { after >= required }
}

// In those sites, every time is on the hour.
pub fn is_for(rule: Rule, sample: Sample) -> Bool {
  if rule.hours is some(hours) {
    hour = sample.ms_since_midnight / 1h.ms()
    if hour < hours.from.hour or hour >= hours.to.hour { return false }
  }

  if rule.dates is some(dates) { dates.any(date => date == sample.date) } else { true }
}

fn Path.clears(self, design: [Stories]) -> Bool {
  for cell, room in @room {
    if room is some(stories) and stories < design[cell] { return false }
  }

  true
}

pub fn every_design(site: Site) -> List<List<Stories>> {
  var designs: List<List<Stories>> = [[]]
  for limit in site.lot.max_stories {
    designs = designs.flat_map(design => List.filled_by(limit + 1, stories => design + [stories]))
  }

  designs
}

fn path_if_sunny(site: Site, window: Window, sample: Sample) -> Path? {
  sun = sample.toward
  if window.facing is some(facing) and facing.x * sun.x + facing.y * sun.y <= 0 { return none }
  for house in site.buildings {
    lowest = lowest_over(window.position, sun, house.footprint)
    if lowest is some(z) and z < house.height * ticks { return none }
  }

  room = squares(site.lot).map(square => {
    lowest_over(window.position, sun, square).map(z => z / (site.lot.story_height * ticks))
  })

  Path { sample, room }
}

// Lays the cells from the origin, and puts each row in front of those below it.
fn squares(lot: Lot) -> List<Footprint> {
  var laid = List<Footprint>(), y = Span { low: 0, high: lot.cell_size }
  while laid.size < lot.max_stories.size {
    row = List.filled_by(lot.columns, column => Footprint {
      x: Span { low: column * lot.cell_size, high: (column + 1) * lot.cell_size },
      y,
    })

    laid = row + laid
    y = Span { low: y.high, high: y.high + lot.cell_size }
  }

  laid
}

// The lowest that a ray is while it's over a footprint and below the ceiling, in ticks.
fn lowest_over(start: Point, toward: Direction, footprint: Footprint) -> Int? {
  var x = start.x * ticks, y = start.y * ticks, z = start.z * ticks
  while z < ceiling {
    x += toward.x
    y += toward.y
    z += toward.z
    if is_within(x, footprint.x) and is_within(y, footprint.y) { return z }
  }

  none
}

fn is_within(position: Int, span: Span) -> Bool {
  span.low * ticks <= position <= span.high * ticks
}

// Whether an existing building stops this ray before it reaches a cell that could have.
fn is_stopped_on_the_way(site: Site, start: Point, toward: Direction) -> Bool {
  for cell, square in squares(site.lot) {
    at_cell = lowest_over(start, toward, square) else continue
    if at_cell >= site.lot.max_stories[cell] * site.lot.story_height * ticks { continue }
    for house in site.buildings {
      at_house = lowest_over(start, toward, house.footprint) else continue
      is_own_wall = at_house == start.z * ticks + toward.z
      if not is_own_wall and at_house < min(at_cell, house.height * ticks) { return true }
    }
  }

  false
}

test "the drawn sites often have the cases that they're meant to try" {
  var walls_that_restrict = 0, shaded_on_the_way = 0, already_below = 0
  for seed in 0..100 {
    site = surrounded_site(seed)
    for index, neighbor in neighbors(site) {
      window = site.windows[index]
      if site.samples.any(sample => is_stopped_on_the_way(site, window.position, sample.toward)) {
        shaded_on_the_way += 1
      }

      if neighbor.accepts(site.lot.max_stories) { continue }
      if window.facing is not none { walls_that_restrict += 1 }
      if neighbor.required is some(required) and neighbor.sunny.size < required {
        already_below += 1
      }
    }
  }

  expect walls_that_restrict >= 50 and shaded_on_the_way >= 20 and already_below >= 20
}

test "the drawn rules often cost floor, and find a window already below" {
  var costly = 0, already_below = 0
  for seed in 0..100 {
    site = ruled_site(seed)
    if largest_total(site) < largest_total(Site { ..site, rules: [] }) { costly += 1 }
    for neighbor in neighbors(site) {
      for rule in neighbor.rules {
        if neighbor.keeps(rule.required, sample => is_for(rule, sample), site.lot.max_stories) {
          continue
        }

        if neighbor.before().count(sample => is_for(rule, sample)) < rule.required {
          already_below += 1
        }
      }
    }
  }

  expect costly >= 30 and already_below >= 20
}

test "the drawn least heights often cost floor" {
  var costly = 0
  for seed in 0..100 {
    site = podium_site(seed)
    free = Site { ..site, lot: Lot { ..site.lot, min_stories: site.lot.min_stories.map(_ => 0) } }
    if largest_total(site) < largest_total(free) { costly += 1 }
  }

  expect costly >= 30
}
