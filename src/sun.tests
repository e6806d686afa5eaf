const equinox = Date { year: 2027, month: 3, day: 20 }
const june = Date { year: 2027, month: 6, day: 21 }
const december = Date { year: 2027, month: 12, day: 21 }

fn sky(latitude: Latitude, date: Date) -> Sky {
  Sky { latitude, grid_bearing: 0.0, dates: [date], sample_minutes: 1, hours: none }
}

// The altitude and the bearing on the plan, in degrees.
fn angles(from: Sky, hour: F64) -> Text {
  toward = from.direction(from.dates[0], hour) else return "down"
  altitude = (F64(toward.z) / F64(direction_scale)).asin().to_degrees()
  bearing = F64(toward.x).atan2(F64(toward.y)).to_degrees()
  "{altitude.to_fixed(1)} up, at {bearing.to_fixed(1)}"
}

test "the declination matches published values" {
  expect declination(june).to_degrees().to_fixed(1) == "23.4"
  expect declination(december).to_degrees().to_fixed(1) == "-23.4"
  expect declination(equinox).to_degrees().abs() < 0.2
  expect declination(Date { year: 2000, month: 1, day: 1 }).to_degrees().to_fixed(2) == "-23.03"
}

test "the noon sun is in the south in the north, and in the north in the south" {
  expect angles(sky(40.0, december), 12.0) == "26.6 up, at 180.0"
  expect angles(sky(40.0, june), 12.0) == "73.4 up, at 180.0"
  expect angles(sky(-34.0, june), 12.0) == "32.6 up, at 0.0"
}

test "the sun moves from east to west, as the tables for 40 degrees north have it" {
  expect angles(sky(40.0, december), 7.0) == "down"
  expect angles(sky(40.0, december), 9.0) == "14.0 up, at 138.0"
  expect angles(sky(40.0, june), 16.0) == "37.4 up, at -89.3"
}

test "if the top of the plan points east, the noon sun is on its right" {
  expect angles(Sky { ..sky(40.0, december), grid_bearing: 90.0 }, 12.0) == "26.6 up, at 90.0"
}

test "there's a sample for each minute of daylight" {
  expect sky(0.0, each(equinox, june, december)).samples().size == 12 * 60
  expect sky(40.0, december).samples().size == 9 * 60 + 10
  expect sky(each(80.0, 90.0), december).samples().is_empty()
  expect sky(each(80.0, 90.0), june).samples().size == 24 * 60
}

test "only whole periods within the hours count, each by its middle" {
  hours = Hours {
    from: TimeOfDay { hour: 9, minute: 0, second: 0, ms: 0 },
    to: TimeOfDay { hour: 15, minute: each(0, 59), second: 0, ms: 0 },
  }

  winter = Sky { ..sky(40.0, december), sample_minutes: 120, hours }
  middles = [10.0, 12.0, 14.0].filter_map(hour => winter.direction(december, hour))
  expect winter.samples().map(sample => sample.toward) == middles
  expect winter.samples().map(sample => sample.ms_since_midnight) == [10h.ms(), 12h.ms(), 14h.ms()]
}

test "a direction has its full length" (latitude: Latitude, grid_bearing: Bearing, date: Date) {
  anywhere = Sky { ..sky(latitude, date), grid_bearing, sample_minutes: 60 }
  for sample in anywhere.samples() {
    Direction { x, y, z } = sample.toward
    expect ((x * x + y * y + z * z).isqrt() - direction_scale).abs() <= 1
  }
}

expect Facing(90.0) == Facing { x: direction_scale, y: 0, heading: Heading { x: 1, y: 0 } }
expect Facing(180.0) == Facing { x: 0, y: -direction_scale, heading: Heading { x: 0, y: -1 } }
expect Facing(89.99999) == Facing { x: direction_scale, y: 0, heading: Heading { x: 1, y: 1 } }

test "a heading has the signs of its facing, at every whole degree" {
  for degrees in -360..=360 {
    facing = Facing(F64(degrees))
    expect facing.heading == Heading { x: facing.x.sign(), y: facing.y.sign() }
  }
}
