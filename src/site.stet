// The lot and its neighbors.
part proofs/site

import time { Date }
import ./geometry { Block, Footprint, Point, Ray, Span, max_length }
import ./sun { Facing, Sample, SampleMinutes }

pub type Unit = m | ft
pub type SampleCount = Int where it >= 0, "can't be negative"
pub type Stories = Int where 0 <= it <= max_length
pub type Length = Int where 1 <= it <= max_length

// The cells are numbered in reading order, from the top left. The plan's origin is the lot's bottom
// left corner.
pub data Lot { cell_size: Length, story_height: Length, columns: Size, max_stories: List<Stories> }
  where columns > 0 and max_stories.size % columns == 0,
    is_in_range(cell_size, story_height, columns, max_stories)

// Whether a lot's width, depth and height are small enough for the geometry to be exact.
pub fn is_in_range(
  cell_size: Length,
  story_height: Length,
  columns: Size,
  max_stories: [Stories],
) -> Bool {
  columns > 0
    and max(columns, max_stories.size / columns) <= max_length / cell_size
    and max_stories.all(stories => stories * story_height <= max_length)
}

pub data Window {
  name: Text,
  position: Point,
  facing: Facing?,  // A skylight has none.
  required: SampleCount,
}

pub data Site {
  unit: Unit,
  lot: Lot,
  buildings: List<Block>,
  windows: List<Window>,
  dates: List<Date>,
  sample_minutes: SampleMinutes,
  samples: List<Sample>,
}

pub fn Lot.rows(self) -> Int {
  claim result * @columns == @max_stories.size

  @max_stories.size / @columns
}

pub fn Lot.footprint(self, cell: Size) -> Footprint {
  require cell < @max_stories.size
  claim never panics

  left = cell % @columns * @cell_size
  top = (@rows() - cell / @columns) * @cell_size
  Footprint {
    x: Span { low: left, high: left + @cell_size },
    y: Span { low: top - @cell_size, high: top },
  }
}

pub spec fn is_within_limits(lot: Lot, stories: [Stories]) -> Bool {
  stories.size == lot.max_stories.size
    and every cell in 0..stories.size { stories[cell] <= lot.max_stories[cell] }
}

// The new building, as a block for each cell. A block stands on the ground, so nothing overhangs.
pub fn Lot.blocks(self, stories: [Stories]) -> List<Block> {
  proved require is_within_limits(self, stories)
  claim never panics
  claim result.size == stories.size
  claim every cell in 0..stories.size {
    result[cell].footprint == @footprint(cell)
      and result[cell].height == stories[cell] * @story_height
  }

  var blocks = List<Block>()
  for cell, count in stories {
    blocks.push(Block { footprint: @footprint(cell), height: count * @story_height })
  }

  blocks
}

pub fn Window.ray(self, sample: Sample) -> Ray { Ray { start: @position, toward: sample.toward } }
