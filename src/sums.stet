// A running-sum table, which adds up any rectangle of a picture in constant time.

import ./rect { Rect }

// The picture is made of square cells, and each pixel counts as its cell's value. `totals` has an
// entry for each corner of a cell, row by row, which is the sum of the cells above it and to its
// left.
pub type SumTable { columns: Int, rows: Int, cell_size: Int, totals: List<Int> }

// `values` has the cells, row by row.
pub fn SumTable.new(values: [Int], columns: Int, cell_size: Int) -> SumTable {
  require columns > 0, cell_size > 0, values.size > 0, values.size % columns == 0

  rows = values.size / columns
  stride = columns + 1
  var totals = List.filled((rows + 1) * stride, 0)
  for row in 0..rows {
    var in_row = 0
    for column in 0..columns {
      in_row += values[row * columns + column]
      totals[(row + 1) * stride + column + 1] = totals[row * stride + column + 1] + in_row
    }
  }

  SumTable { columns, rows, cell_size, totals }
}

// Returns the exact sum of the pixels in `area`, whose edges may run through cells.
pub fn SumTable.sum(self, area: Rect) -> Int {
  require 0 <= area.left <= area.right <= @columns * @cell_size
  require 0 <= area.top <= area.bottom <= @rows * @cell_size

  left = @locate(area.left, @columns)
  right = @locate(area.right, @columns)
  top = @locate(area.top, @rows)
  bottom = @locate(area.bottom, @rows)
  @sum_before(right, bottom)
    - @sum_before(left, bottom)
    - @sum_before(right, top)
    + @sum_before(left, top)
}

// A position along one axis, as a cell and how many of that cell's pixels come before it.
type Place { cell: Int, offset: Int }

fn SumTable.locate(self, position: Int, cell_count: Int) -> Place {
  // The picture's far edge belongs to its last cell.
  cell = min(position / @cell_size, cell_count - 1)
  Place { cell, offset: position - cell * @cell_size }
}

// Within a cell the running sum is linear along each axis, so blending its four corners is exact.
fn SumTable.sum_before(self, x: Place, y: Place) -> Int {
  above = y.cell * (@columns + 1) + x.cell
  below = above + @columns + 1
  @blend(
    @blend(@totals[above], @totals[above + 1], x.offset),
    @blend(@totals[below], @totals[below + 1], x.offset),
    y.offset,
  )
}

fn SumTable.blend(self, start: Int, end: Int, offset: Int) -> Int {
  start * (@cell_size - offset) + end * offset
}
