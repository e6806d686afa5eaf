// Where the sun stands through a day. Times are local solar time, in which the sun is highest at
// 12:00, so no longitude or time zone is needed.
import time { Date, TimeOfDay }
import ./geometry { Component, Direction, Heading, Rise, Sign, direction_scale }

pub const minutes_per_day = 24 * 60

pub type Latitude = F64 where -90.0 <= it <= 90.0, "must be from -90 to 90 degrees"
pub type Bearing = F64 where -360.0 <= it <= 360.0, "must be from -360 to 360 degrees"
pub type SampleMinutes = Int where 1 <= it <= minutes_per_day

pub data Sky {
  latitude: Latitude,
  grid_bearing: Bearing,  // Where the top of the plan points, clockwise from true north.
  dates: List<Date>,
  sample_minutes: SampleMinutes,
  hours: Hours?,  // The whole day counts if there are none.
}

pub data Hours { from: TimeOfDay, to: TimeOfDay } where from < to, "must start before they end"

pub fn Hours.length(self) -> Duration {
  Duration.from_ms(@to.ms_since_midnight() - @from.ms_since_midnight())
}

// The sun at one moment when it's up. Each window keeps lists of these, and a TimeOfDay would make
// them far larger.
pub data Sample { date: Date, ms_since_midnight: Int, toward: Direction }

// The way that a wall faces on the plan. The heading keeps a turn so slight that x or y rounds
// to 0.
pub data Facing { x: Component, y: Component, heading: Heading }

// Takes degrees clockwise from the top of the plan.
pub fn Facing.new(degrees: Bearing) -> Facing {
  angle = degrees.to_radians()
  Facing { x: component(angle.sin()), y: component(angle.cos()), heading: heading(degrees) }
}

// It compares degrees, since in floating point the sine of a half turn isn't 0.
fn heading(degrees: Bearing) -> Heading {
  turn = degrees.abs()
  x: Sign = if turn == 0.0 or turn == 180.0 or turn == 360.0 {
    0
  } else if turn < 180.0 {
    1
  } else {
    -1
  }

  y: Sign = if turn == 90.0 or turn == 270.0 { 0 } else if 90.0 < turn < 270.0 { -1 } else { 1 }
  Heading { x: if degrees < 0.0 { -x } else { x }, y }
}

// Each sample is taken in the middle of the period that it stands for.
pub fn Sky.samples(self) -> List<Sample> {
  (first, last) = if @hours is some(hours) {
    (hours.from.ms_since_midnight(), hours.to.ms_since_midnight())
  } else {
    (0, 24h.ms())
  }

  period = @sample_minutes * 1m.ms()
  var samples = List<Sample>()
  for date in @dates {
    for index in 0..(last - first) / period {
      middle = first + index * period + period / 2
      toward = @direction(date, F64(middle) / F64(1h.ms())) else continue
      samples.push(Sample { date, ms_since_midnight: middle, toward })
    }
  }

  samples
}

// It's false if every date is in a polar night.
pub fn Sky.has_daylight(self) -> Bool { @dates.any(date => @direction(date, 12.0) is not none) }

// Returns none unless the sun's center is above the horizon.
fn Sky.direction(self, date: Date, hour: F64) -> Direction? {
  latitude = @latitude.to_radians()
  tilt = declination(date)
  hour_angle = (15.0 * (hour - 12.0)).to_radians()
  east = -tilt.cos() * hour_angle.sin()
  north = latitude.cos() * tilt.sin() - latitude.sin() * tilt.cos() * hour_angle.cos()
  up = latitude.sin() * tilt.sin() + latitude.cos() * tilt.cos() * hour_angle.cos()

  turn = @grid_bearing.to_radians()
  Direction {
    x: component(east * turn.cos() - north * turn.sin()),
    y: component(east * turn.sin() + north * turn.cos()),
    z: try Rise.of(component(up)),
  }
}

// The sun's angle north of the equator at noon UTC, in radians, by the Astronomical Almanac's
// low-precision formulas.
fn declination(date: Date) -> F64 {
  days = F64(time.days_between(Date { year: 2000, month: 1, day: 1 }, date))
  anomaly = (357.528 + 0.9856003 * days).to_radians()
  longitude = 280.460 + 0.9856474 * days + 1.915 * anomaly.sin() + 0.020 * (2.0 * anomaly).sin()
  obliquity = 23.439 - 0.0000004 * days
  (obliquity.to_radians().sin() * longitude.to_radians().sin()).asin()
}

fn component(fraction: F64) -> Component {
  (fraction * F64(direction_scale)).round().to_int(-direction_scale, direction_scale)
    else panic("a part of a unit vector is from -1 to 1")
}
