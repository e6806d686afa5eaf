// The lot and its neighbors.
part proofs/site

import time { Date }
import ./geometry { Block, Footprint, Point, Ray, Span, max_length }
import ./sun { Facing, Hours, Sample, SampleMinutes }

pub type Unit = m | ft
pub type SampleCount = Int where it >= 0, "can't be negative"
pub type Stories = Int where 0 <= it <= max_length
pub type Length = Int where 1 <= it <= max_length

// The cells are numbered in reading order, from the top left. The plan's origin is the lot's bottom
// left corner.
pub data Lot {
  cell_size: Length,
  story_height: Length,
  columns: Size,
  min_stories: List<Stories>,
  max_stories: List<Stories>,
}
  where columns > 0 and max_stories.size % columns == 0,
    is_in_range(cell_size, story_height, columns, max_stories),
    is_no_taller(min_stories, max_stories)

// Whether two sets of heights are for the same cells, and the first is nowhere above the second.
pub fn is_no_taller(lower: [Stories], upper: [Stories]) -> Bool {
  claim result
    == (lower.size == upper.size and every cell in 0..lower.size { lower[cell] <= upper[cell] })

  if lower.size != upper.size { return false }
  for cell, count in lower {
    if count > upper[cell] { return false }
  }

  true
}

// Whether a lot's width, depth and height are small enough for the geometry to be exact.
pub fn is_in_range(
  cell_size: Length,
  story_height: Length,
  columns: Size,
  max_stories: [Stories],
) -> Bool {
  columns > 0
    and max(columns, max_stories.size / columns) <= max_length / cell_size
    and max_stories.all(stories => stories * story_height <= max_length)
}

pub data Window {
  name: Text,
  position: Point,
  facing: Facing?,         // A skylight has none.
  required: SampleCount?,  // Its plain count, of all the samples. It may have just rules.
}

// A count that each of some windows has to keep, of the samples on some dates and in some hours.
// What's left out is all of the site's.
pub data Rule {
  name: Text,
  required: SampleCount,
  dates: List<Date>? = none,
  hours: Hours? = none,
  windows: List<Text>? = none,
}

pub data Site {
  unit: Unit,
  lot: Lot,
  buildings: List<Block>,
  windows: List<Window>,
  rules: List<Rule> = [],
  dates: List<Date>,
  sample_minutes: SampleMinutes,
  samples: List<Sample>,
  minutes: List<Sample>,  // The samples that there would be if `sample_minutes` were 1.
}

pub fn Lot.rows(self) -> Int {
  claim result * @columns == @max_stories.size

  @max_stories.size / @columns
}

pub fn Lot.footprint(self, cell: Size) -> Footprint {
  require cell < @max_stories.size
  claim never panics

  left = cell % @columns * @cell_size
  top = (@rows() - cell / @columns) * @cell_size
  Footprint {
    x: Span { low: left, high: left + @cell_size },
    y: Span { low: top - @cell_size, high: top },
  }
}

pub spec fn is_within_limits(lot: Lot, stories: [Stories]) -> Bool {
  stories.size == lot.max_stories.size
    and every cell in 0..stories.size { stories[cell] <= lot.max_stories[cell] }
}

// Whether every cell is within its limit, and has at least its least height.
pub spec fn fits_lot(lot: Lot, stories: [Stories]) -> Bool {
  is_within_limits(lot, stories)
    and every cell in 0..stories.size { stories[cell] >= lot.min_stories[cell] }
}

// The new building, as a block for each cell. A block stands on the ground, so nothing overhangs.
pub fn Lot.blocks(self, stories: [Stories]) -> List<Block> {
  proved require is_within_limits(self, stories)
  claim never panics
  claim result.size == stories.size
  claim every cell in 0..stories.size {
    result[cell].footprint == @footprint(cell)
      and result[cell].height == stories[cell] * @story_height
  }

  var blocks = List<Block>()
  for cell, count in stories {
    blocks.push(Block { footprint: @footprint(cell), height: count * @story_height })
  }

  blocks
}

pub fn Window.ray(self, sample: Sample) -> Ray { Ray { start: @position, toward: sample.toward } }

pub spec fn is_covered(rule: Rule, window: Window) -> Bool {
  opaque
  if rule.windows is some(names) {
    any name in names { name == window.name }
  }
}

// Whether a sample is taken on one of a rule's dates, at or after its `from` and before its `to`.
pub spec fn is_counted(rule: Rule, sample: Sample) -> Bool {
  opaque
  is_on_a_date = if rule.dates is some(dates) {
    any date in dates { date == sample.date }
  }

  is_in_hours = if rule.hours is some(hours) {
    hours.from.ms_since_midnight() <= sample.ms_since_midnight < hours.to.ms_since_midnight()
  }

  is_on_a_date and is_in_hours
}

pub fn Rule.covers(self, window: Window) -> Bool {
  claim result == is_covered(self, window)

  names = @windows else return true
  names.has(window.name)
}

pub fn Rule.counts(self, sample: Sample) -> Bool {
  claim result == is_counted(self, sample)

  if @dates is some(dates) and not dates.has(sample.date) { return false }
  hours = @hours else return true
  hours.from.ms_since_midnight() <= sample.ms_since_midnight < hours.to.ms_since_midnight()
}

// How many of these samples count for the rule.
pub fn Rule.count_in(self, samples: [Sample]) -> Size {
  claim result == samples.count(sample => is_counted(self, sample))

  samples.count(sample => @counts(sample))
}
