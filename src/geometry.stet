// Rays and the blocks that may stand in their way. All of it is exact arithmetic on whole numbers,
// so a ray that grazes an edge gets the same answer wherever it's asked about.
//
// On the plan, x runs to the right and y toward the top. z is the height above the ground.
part proofs/geometry

// Lengths are counted in steps, which are thousandths of the planner's unit.
pub const steps_per_unit = 1000
pub const max_length = 1_000_000 * steps_per_unit

pub fn in_units(steps: Int) -> F64 { F64(steps) / F64(steps_per_unit) }

// The length of a Direction, which sets how finely it can point.
pub const direction_scale = 1_000_000

pub type Coordinate = Int where -max_length <= it <= max_length
pub type Height = Int where 0 <= it <= max_length
pub type Component = Int where -direction_scale <= it <= direction_scale
pub type Rise = Int where 1 <= it <= direction_scale
pub type Sign = Int where -1 <= it <= 1

pub data Point { x: Coordinate, y: Coordinate, z: Height }

// It always points above the horizon.
pub data Direction { x: Component, y: Component, z: Rise }

// Which way something level points along each axis of the plan, however slightly.
pub data Heading { x: Sign, y: Sign }

pub data Ray { start: Point, toward: Direction }

pub data Span { low: Coordinate, high: Coordinate } where low <= high

pub data Footprint { x: Span, y: Span }

// A solid that fills its footprint from the ground up.
pub data Block { footprint: Footprint, height: Height }

spec fn are_apart(a: Span, b: Span) -> Bool { a.high <= b.low or b.high <= a.low }

// Footprints that only touch don't overlap.
pub fn Footprint.overlaps(self, other: Footprint) -> Bool {
  claim result == not (are_apart(@x, other.x) or are_apart(@y, other.y))

  @x.low < other.x.high
    and other.x.low < @x.high
    and @y.low < other.y.high
    and other.y.low < @y.high
}

// Whether the block fills the space just beside a point, on one diagonal of the plan.
fn Block.fills_beside(self, point: Point, is_right: Bool, is_up: Bool) -> Bool {
  Footprint { x, y } = @footprint
  x.low < point.x + Int(is_right) <= x.high
    and y.low < point.y + Int(is_up) <= y.high
    and point.z < @height
}

// The positions of the blocks that shut a point in, alone or together. There are none if it's on a
// roof or an outside wall.
pub fn enclosing(blocks: [Block], point: Point) -> List<Size> {
  claim result.is_empty() == is_in_the_open(point, blocks)

  enclosing_ahead(blocks, point, Heading { x: 0, y: 0 })
}

// The same, for the spot just ahead of a point.
pub fn enclosing_ahead(blocks: [Block], point: Point, heading: Heading) -> List<Size> {
  claim result.is_empty() == is_open_ahead(point, heading, blocks)

  var around = List<Size>()
  for (is_right, is_up) in [(false, false), (false, true), (true, false), (true, true)] {
    if is_behind(heading.x, is_right) or is_behind(heading.y, is_up) { continue }
    index = blocks.find_where(block => block.fills_beside(point, is_right, is_up)) else return []
    around.push_unique(index)
  }

  around
}

fn is_behind(heading: Sign, is_high_side: Bool) -> Bool {
  if is_high_side { heading < 0 } else { heading > 0 }
}

// Whether one of the four squares of one step that meet at a point has no block at its height.
pub spec fn is_in_the_open(point: Point, blocks: [Block]) -> Bool {
  is_free(point.x - 1, point.y - 1, point.z, blocks)
    or is_free(point.x - 1, point.y, point.z, blocks)
    or is_free(point.x, point.y - 1, point.z, blocks)
    or is_free(point.x, point.y, point.z, blocks)
}

// The same, of the squares that a heading leads into or runs beside.
pub spec fn is_open_ahead(point: Point, heading: Heading, blocks: [Block]) -> Bool {
  (heading.x <= 0 and heading.y <= 0 and is_free(point.x - 1, point.y - 1, point.z, blocks))
    or (heading.x <= 0 and heading.y >= 0 and is_free(point.x - 1, point.y, point.z, blocks))
    or (heading.x >= 0 and heading.y <= 0 and is_free(point.x, point.y - 1, point.z, blocks))
    or (heading.x >= 0 and heading.y >= 0 and is_free(point.x, point.y, point.z, blocks))
}

spec fn is_free(left: Int, bottom: Int, z: Int, blocks: [Block]) -> Bool {
  not any block in blocks {
    Footprint { x, y } = block.footprint
    x.low <= left < x.high and y.low <= bottom < y.high and z < block.height
  }
}

// How far along a ray a point is, as a multiple of its direction.
pub spec data Fraction { top: Int, bottom: Int }

// A block's walls are part of it, so that no light leaks between two blocks that touch. Its roof
// isn't, and nor is the ray's own start, which usually lies in a wall.
pub spec fn is_inside_at(ray: Ray, along: Fraction, footprint: Footprint, height: Int) -> Bool {
  x = ray.start.x * along.bottom + ray.toward.x * along.top
  y = ray.start.y * along.bottom + ray.toward.y * along.top
  z = ray.start.z * along.bottom + ray.toward.z * along.top
  along.top > 0
    and along.bottom > 0
    and footprint.x.low * along.bottom <= x <= footprint.x.high * along.bottom
    and footprint.y.low * along.bottom <= y <= footprint.y.high * along.bottom
    and z < height * along.bottom
}

pub spec fn passes_through(ray: Ray, footprint: Footprint, height: Int) -> Bool {
  opaque
  any along: Fraction { is_inside_at(ray, along, footprint, height) }
}

// A span as a ray meets it: the ray is within it from `near / speed` to `far / speed` along.
data Approach { near: Int, far: Int, speed: Int }

fn approach(start: Coordinate, step: Component, span: Span) -> Approach {
  if step >= 0 {
    Approach { near: span.low - start, far: span.high - start, speed: step }
  } else {
    Approach { near: start - span.high, far: start - span.low, speed: -step }
  }
}

fn Approach.is_ever_within(self) -> Bool {
  if @speed == 0 { @near <= 0 <= @far } else { @far > 0 }
}

fn Approach.enters_before_leaving(self, other: Approach) -> Bool {
  @near * other.speed <= other.far * @speed
}

// How far the ray has climbed by the time that it enters the span, rounded down.
fn Approach.climb(self, rise: Rise) -> Int {
  if @near <= 0 { 0 } else { @near * rise / @speed }
}

pub fn Ray.crosses(self, footprint: Footprint) -> Bool {
  x = approach(@start.x, @toward.x, footprint.x)
  y = approach(@start.y, @toward.y, footprint.y)
  x.is_ever_within()
    and y.is_ever_within()
    and x.enters_before_leaving(y)
    and y.enters_before_leaving(x)
}

// The tallest that a block on this footprint can be and still let the ray pass, or none if the ray
// misses the footprint.
pub fn Ray.clearance(self, footprint: Footprint) -> Int? {
  if not @crosses(footprint) { return none }
  x = approach(@start.x, @toward.x, footprint.x)
  y = approach(@start.y, @toward.y, footprint.y)
  @start.z + max(x.climb(@toward.z), y.climb(@toward.z))
}

pub fn Block.stops(self, ray: Ray) -> Bool {
  // A block stops a ray exactly when some point of the ray is inside it.
  claim result == passes_through(ray, @footprint, @height)

  proof clearance_is_exact(ray, @footprint, @height)
  ray.clearance(@footprint) is some(clearance) and @height > clearance
}
