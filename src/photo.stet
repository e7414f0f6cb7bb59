// Reads a photograph's pixels, once, into a grid that's small enough to search.

import ./rect { Rect }

// Pixels as Go's image.RGBA holds them: four bytes each, for red, green, blue and an alpha that's
// ignored. Each row starts `stride` bytes after the one above it.
pub data Photo { pixels: [u8], width: Int, height: Int, stride: Int }

// The longest side that a PNG can have. It keeps the product of two lengths within an Int.
pub const max_side = (1 << 31) - 1

pub fn Photo.bounds(self) -> Rect { Rect { left: 0, top: 0, right: @width, bottom: @height } }

// The last row needs no padding, as in a part of a larger Go image.
pub fn Photo.is_valid(self) -> Bool {
  1 <= @width <= max_side
    and 1 <= @height <= max_side
    and @stride >= 4 * @width
    and i128(@height - 1) * @stride + 4 * @width <= @pixels.size
}

// The means of a cell's pixels. `texture` is how sharply brightness changes from one to the next.
pub data Cell { red: Int, green: Int, blue: Int, texture: Int }

// Square cells, row by row. The last row and column may reach past the photograph.
pub data Grid { columns: Int, rows: Int, cell_size: Int, cells: List<Cell> }

// A change of brightness up to this much is taken for the sensor's noise. It comes off each pixel
// of every photograph, even one that's too small or uneven for interest.stet's `without_grain` to
// measure. That takes off any heavier grain, since a higher level here would hide faint texture.
const noise_level = 6

// Returns a grid with at most `max_cells` along each side.
pub fn Photo.to_grid(self, max_cells: Int) -> Grid {
  require @is_valid(), max_cells > 0

  cell_size = max(@width, @height).ceil_div(max_cells)
  var cells = List<Cell>()
  var band = Band(@width)

  // The first row has none above it, so it's compared with itself.
  var above = List.filled(@width, u8(0)), brightness = List.filled(@width, u8(0))
  measure_brightness(@row(0), edit above)

  for top in 0..@height by cell_size {
    bottom = min(top + cell_size, @height)
    for y in top..bottom {
      measure_brightness(@row(y), edit brightness)
      add_colors(@row(y), edit band.colors)
      add_texture(above, brightness, edit band.texture)
      swap(edit above, edit brightness)
    }

    for left in 0..@width by cell_size {
      cells.push(band.cell(left, min(left + cell_size, @width), bottom - top))
    }

    band.colors.fill(0)
    band.texture.fill(0)
  }

  Grid { columns: @width.ceil_div(cell_size), rows: @height.ceil_div(cell_size), cell_size, cells }
}

fn Photo.row(self, y: Int) -> [u8] { @pixels[y * @stride..y * @stride + 4 * @width] }

// The sums down each column of pixels, for one row of cells. Adding a row of pixels to these is a
// plain loop that vectorizes, whatever the size of a cell.
type Band { colors: List<u32>, texture: List<u32> }

fn Band.new(width: Int) -> Band {
  Band { colors: List.filled(4 * width, u32(0)), texture: List.filled(width, u32(0)) }
}

fn Band.cell(self, left: Int, right: Int, height: Int) -> Cell {
  var red = 0, green = 0, blue = 0, texture = 0
  for x in left..right {
    red += @colors[4 * x]
    green += @colors[4 * x + 1]
    blue += @colors[4 * x + 2]
    texture += @texture[x]
  }

  area = (right - left) * height
  Cell { red: red / area, green: green / area, blue: blue / area, texture: texture / area }
}

simd fn measure_brightness(row: [u8], edit brightness: [u8]) {
  require row.size == 4 * brightness.size

  // These are the weights of Rec. 601, in 256ths.
  for x in 0..brightness.size {
    pixel = row.load_le32(4 * x)
    brightness[x] =
      u8((77 * (pixel & 255) + 150 * ((pixel >> 8) & 255) + 29 * ((pixel >> 16) & 255)) >> 8)
  }
}

simd fn add_colors(row: [u8], edit sums: [u32]) {
  require sums.size == row.size

  for at in 0..row.size { sums[at] += row[at] }
}

simd fn add_texture(above: [u8], row: [u8], edit sums: [u32]) {
  require row.size > 0, above.size == row.size, sums.size == row.size

  sums[0] += sharpness(row[0], above[0])
  for x in 1..row.size {
    sums[x] += sharpness(row[x], above[x]) + sharpness(row[x], row[x - 1])
  }
}

fn sharpness(a: u8, b: u8) -> u32 { u32(max(max(a, b) - min(a, b), noise_level) - noise_level) }
