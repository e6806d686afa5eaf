// A slow model of the spec for the sites that `random_site` makes. It walks along each ray, tries
// every design, and calls none of the program's functions.
import ./geometry { Direction, Point }
import ./site { Site }

// In those sites, a ray only meets a wall at a multiple of 1/12 of its direction, and has passed
// everything by 25 times its direction.
const ticks = 12
const reach = 25 * ticks

// For each cell, the lowest that a ray is while it's over it, in ticks.
data Path { lowest: List<Int?> }

data Neighbor { required: Int, sunny: List<Path> }

// The most stories that any design has which keeps the rules.
pub fn largest_total(site: Site) -> Int {
  neighbors = site.windows.map(window => Neighbor {
    required: window.required,
    sunny: site.samples.filter_map(sample => path_if_sunny(site, window.position, sample.toward)),
  })

  allowed = every_design(site).filter(design => neighbors.all(neighbor => neighbor.accepts(design)))
  allowed.map(design => design.sum()).max() else panic("an empty lot is always allowed")
}

fn Neighbor.accepts(self, design: [Int]) -> Bool {
  after = @sunny.count(path => path.clears(design))
  if @sunny.size < @required { after == @sunny.size } else { after >= @required }
}

fn Path.clears(self, design: [Int]) -> Bool {
  for cell, lowest in @lowest {
    if lowest is some(z) and z < design[cell] * 10 * ticks { return false }
  }

  true
}

fn every_design(site: Site) -> List<List<Int>> {
  var designs: List<List<Int>> = [[]]
  for limit in site.lot.max_stories {
    designs = designs.flat_map(design => List.filled_by(limit + 1, stories => design + [stories]))
  }

  designs
}

fn path_if_sunny(site: Site, start: Point, toward: Direction) -> Path? {
  for house in site.buildings {
    lowest = lowest_over(start, toward, house.footprint.x.low, house.footprint.y.low)
    if lowest is some(z) and z < house.height * ticks { return none }
  }

  corners = [(0, 10), (10, 10), (20, 10), (0, 0), (10, 0), (20, 0)]
  Path { lowest: corners.map(((x, y)) => lowest_over(start, toward, x, y)) }
}

// Takes the bottom left corner of a square that's 10 wide.
fn lowest_over(start: Point, toward: Direction, left: Int, bottom: Int) -> Int? {
  for tick in 1..=reach {
    x = (start.x - left) * ticks + toward.x * tick
    y = (start.y - bottom) * ticks + toward.y * tick
    if 0 <= x <= 10 * ticks and 0 <= y <= 10 * ticks { return start.z * ticks + toward.z * tick }
  }

  none
}
