fn square(low: Coordinate, high: Coordinate) -> Footprint {
  Footprint { x: Span { low, high }, y: Span { low, high } }
}

fn ray(start: (Int, Int, Int), toward: (Int, Int, Int)) -> Ray {
  Ray {
    start: Point { x: start.0, y: start.1, z: start.2 },
    toward: Direction { x: toward.0, y: toward.1, z: toward.2 },
  }
}

const tower = Block { footprint: square(10, 20), height: 100 }

test "the clearance is the ray's height where it first meets the footprint" {
  expect ray((15, 0, 2), (0, 2, 1)).clearance(square(10, 20)) == 7
  expect ray((15, 50, 2), (0, -2, 1)).clearance(square(10, 20)) == 17
  expect ray((0, 5, 0), (3, 3, 1)).clearance(square(10, 20)) == 3
  expect ray((15, 15, 4), (1, 0, 1)).clearance(square(10, 20)) == 4
}

test "a footprint behind the ray or beside it has no clearance" {
  expect ray((15, 0, 2), (0, -2, 1)).clearance(square(10, 20)) is none
  expect ray((21, 0, 2), (0, 2, 1)).clearance(square(10, 20)) is none
  expect ray((0, 11, 2), (1, 1, 1)).clearance(square(10, 20)) is none
}

test "a ray that grazes the roof's edge passes" {
  expect not tower.stops(ray((15, 0, 90), (0, 1, 1)))
  expect tower.stops(ray((15, 0, 89), (0, 1, 1)))
}

test "a ray along a wall or through a corner is stopped" {
  expect tower.stops(ray((each(10, 20), 0, 0), (0, 1, 1)))
  expect tower.stops(ray((0, 10, 0), (1, 1, 1)))
}

test "a wall stops only the rays that lead from it into its own block" {
  expect not tower.stops(ray((15, 10, 5), (1, -1, 1)))
  expect tower.stops(ray((15, 10, 5), (1, 1, 1)))
}

test "the largest distances don't overflow" {
  far_corner = square(max_length, max_length)
  steep = ray((-max_length, -max_length, max_length), (1, 1, direction_scale))
  expect steep.clearance(far_corner) == 2_000_001_000_000_000
}
