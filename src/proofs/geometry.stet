// Why `Ray.clearance` agrees with the definition of passing through a block.
part of geometry

spec fn is_within_at(side: Approach, along: Fraction) -> Bool {
  side.near * along.bottom <= side.speed * along.top <= side.far * along.bottom
}

spec fn is_too_tall(ray: Ray, footprint: Footprint, height: Int) -> Bool {
  ray.clearance(footprint) is some(clearance) and height > clearance
}

pub proof fn clearance_is_exact(ray: Ray, footprint: Footprint, height: Height) {
  claim is_too_tall(ray, footprint, height) == passes_through(ray, footprint, height)

  if is_too_tall(ray, footprint, height) {
    entry_is_inside(ray, footprint, height)
  } else {
    prove every along: Fraction { not is_inside_at(ray, along, footprint, height) } by {
      if is_inside_at(ray, along, footprint, height) {
        inside_means_too_tall(ray, along, footprint, height)
      }
    }
  }
}

proof fn inside_means_too_tall(ray: Ray, along: Fraction, footprint: Footprint, height: Height) {
  require is_inside_at(ray, along, footprint, height)
  claim is_too_tall(ray, footprint, height)

  x = approach(ray.start.x, ray.toward.x, footprint.x)
  y = approach(ray.start.y, ray.toward.y, footprint.y)

  // The ray entered the x span below the roof, and before it left the y span.
  entered_earlier(x, y, along, ray.toward.z, height - ray.start.z)

  // The same argument holds with the axes swapped.
  entered_earlier(y, x, along, ray.toward.z, height - ray.start.z)
}

// A ray that's within both spans and below the roof entered each span no later, and so no higher.
proof fn entered_earlier(side: Approach, other: Approach, along: Fraction, rise: Int, roof: Int) {
  require along.top > 0, along.bottom > 0, side.speed >= 0, other.speed >= 0, rise > 0
  require is_within_at(side, along), is_within_at(other, along)
  require rise * along.top < roof * along.bottom
  claim side.is_ever_within() and roof > 0
  claim side.near * other.speed <= other.far * side.speed
  claim if side.near > 0 { side.near * rise / side.speed < roof }
}

// The point that's inside is where the ray enters the later of the two spans. If it starts within
// both, it's so close to the start that the ray has moved less than one step.
proof fn entry_is_inside(ray: Ray, footprint: Footprint, height: Height) {
  require is_too_tall(ray, footprint, height)
  claim passes_through(ray, footprint, height)

  x = approach(ray.start.x, ray.toward.x, footprint.x)
  y = approach(ray.start.y, ray.toward.y, footprint.y)
  if x.near <= 0 and y.near <= 0 {
    within_both(ray, Fraction { top: 1, bottom: 2 * direction_scale }, footprint, height)
  } else if x.near > 0 and (y.near <= 0 or x.near * y.speed >= y.near * x.speed) {
    later_entry(x, y, ray.toward.z, height - ray.start.z)
    within_both(ray, Fraction { top: x.near, bottom: x.speed }, footprint, height)
  } else {
    later_entry(y, x, ray.toward.z, height - ray.start.z)
    within_both(ray, Fraction { top: y.near, bottom: y.speed }, footprint, height)
  }
}

proof fn later_entry(side: Approach, other: Approach, rise: Int, roof: Int) {
  require 0 < side.near <= side.far, side.speed > 0, other.speed >= 0, rise > 0
  require other.near <= 0 or side.near * other.speed >= other.near * side.speed
  require side.near * other.speed <= other.far * side.speed
  require side.near * rise / side.speed < roof
  claim is_within_at(side, Fraction { top: side.near, bottom: side.speed })
  claim is_within_at(other, Fraction { top: side.near, bottom: side.speed })
  claim rise * side.near < roof * side.speed
}

proof fn within_both(ray: Ray, along: Fraction, footprint: Footprint, height: Height) {
  require along.top > 0, along.bottom > 0
  require is_within_at(approach(ray.start.x, ray.toward.x, footprint.x), along)
  require is_within_at(approach(ray.start.y, ray.toward.y, footprint.y), along)
  require ray.toward.z * along.top < (height - ray.start.z) * along.bottom
  claim passes_through(ray, footprint, height)
}
