// The cells tile the lot.
part of site

// The cell that's printed in this row and column is the square that many cells down from the lot's
// top edge, and that many in from its left.
pub proof fn cells_lie_as_printed(lot: Lot, row: Size, column: Size) {
  require row < lot.rows(), column < lot.columns

  spec square = lot.footprint(row * lot.columns + column)
  spec depth = lot.rows() * lot.cell_size
  claim square.x.low == column * lot.cell_size and square.x.high == (column + 1) * lot.cell_size
  claim square.y.high == depth - row * lot.cell_size
    and square.y.low == depth - (row + 1) * lot.cell_size
}

// No ground is counted twice, and nothing is built outside the lot.
pub proof fn cells_stay_apart(lot: Lot, cell: Size, other: Size) {
  require cell < lot.max_stories.size, other < lot.max_stories.size

  spec square = lot.footprint(cell)
  claim square.overlaps(lot.footprint(other)) == (cell == other)
  claim is_on_lot(lot, square.x.low, square.y.low) and is_on_lot(lot, square.x.high, square.y.high)
}

// There's no crack between the cells for light to pass through.
pub proof fn cells_cover_the_lot(lot: Lot, x: Int, y: Int) {
  require lot.max_stories.size > 0, is_on_lot(lot, x, y)
  claim any cell in 0..lot.max_stories.size { is_on(lot.footprint(cell), x, y) }

  column = min(x / lot.cell_size, lot.columns - 1)
  row = lot.rows() - 1 - min(y / lot.cell_size, lot.rows() - 1)
  cells_lie_as_printed(lot, row, column)
}

pub spec fn is_on_lot(lot: Lot, x: Int, y: Int) -> Bool {
  0 <= x <= lot.columns * lot.cell_size and 0 <= y <= lot.rows() * lot.cell_size
}

pub spec fn is_on(square: Footprint, x: Int, y: Int) -> Bool {
  square.x.low <= x <= square.x.high and square.y.low <= y <= square.y.high
}
