// The lot and its neighbors.
import time { Date }
import ./geometry { Block, Footprint, Point, Ray, Span, max_length }
import ./sun { Facing, Sample, SampleMinutes }

pub type Unit = m | ft
pub type SampleCount = Int where it >= 0, "can't be negative"
pub type Stories = Int where 0 <= it <= max_length
pub type Length = Int where 1 <= it <= max_length

// The cells are numbered in reading order, from the top left. The plan's origin is the lot's bottom
// left corner.
pub data Lot { cell_size: Length, story_height: Length, columns: Size, max_stories: List<Stories> }
  where columns > 0 and max_stories.size % columns == 0

pub data Window {
  name: Text,
  position: Point,
  facing: Facing?,  // A skylight has none.
  required: SampleCount,
}

pub data Site {
  unit: Unit,
  lot: Lot,
  buildings: List<Block>,
  windows: List<Window>,
  dates: List<Date>,
  sample_minutes: SampleMinutes,
  samples: List<Sample>,
}

pub fn Lot.rows(self) -> Int { @max_stories.size / @columns }

pub fn Lot.footprint(self, cell: Size) -> Footprint {
  left = cell % @columns * @cell_size
  top = (@rows() - cell / @columns) * @cell_size
  Footprint {
    x: Span { low: left, high: left + @cell_size },
    y: Span { low: top - @cell_size, high: top },
  }
}

// The new building, as a block for each cell. A block stands on the ground, so nothing overhangs.
pub fn Lot.blocks(self, stories: [Stories]) -> List<Block> {
  claim result.size == stories.size
  claim every cell in 0..stories.size {
    result[cell].footprint == @footprint(cell)
      and result[cell].height == stories[cell] * @story_height
  }

  var blocks = List<Block>()
  for cell, count in stories {
    blocks.push(Block { footprint: @footprint(cell), height: count * @story_height })
  }

  blocks
}

pub fn Window.ray(self, sample: Sample) -> Ray { Ray { start: @position, toward: sample.toward } }
