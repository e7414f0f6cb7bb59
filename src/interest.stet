// Maps how interesting each part of a photograph is, from its detail and its color contrast.

import ./photo { Cell, Grid, Photo }
import ./rect { Rect }
import ./sums { SumTable }

// A cell is a 512th of the photograph's longer side, so the map is alike at any resolution.
const max_cells = 512

// A cell's surroundings reach this fraction of the longer side in each direction.
const surroundings_divisor = 4

// These balance detail against contrast. They were set by eye.
const detail_weight = 2
const contrast_divisor = 100

// Grain is measured in tiles of at least this many cells each way.
const tile_side = 16

// With fewer tiles than this, one subject could reach into all of them and pass for grain.
const min_tiles = 16

// Stronger detail is never taken for grain. Grain of 10 levels either way peaks at about 30 where a
// cell is one pixel, and lower where it's more.
const max_grain = 48

// Every pixel is worth a little, so that a blank photograph still has a best crop.
const base_interest = 1

// `detail` is only what rises above the photograph's average, since cutting through an even texture
// such as grass does no harm.
pub type InterestMap {
  pub readonly bounds: Rect,
  pub readonly detail: SumTable,
  pub readonly interest: SumTable,
}

pub fn InterestMap.new(photo: Photo) -> InterestMap {
  require photo.is_valid()

  grid = photo.to_grid(max_cells)
  colors = grid.cells.map(cell => Color.of_cell(cell))
  detail = without_grain(grid, measure_detail(grid, colors))
  contrast = measure_contrast(grid, colors)
  interest =
    List.filled_by(colors.size, at => base_interest + detail_weight * detail[at] + contrast[at])

  average_detail = detail.sum() / detail.size
  notable_detail = detail.map(amount => max(amount - average_detail, 0))

  InterestMap {
    bounds: photo.bounds(),
    detail: SumTable(notable_detail, grid.columns, grid.cell_size),
    interest: SumTable(interest, grid.columns, grid.cell_size),
  }
}

// A color on the three axes that the eye compares.
type Color { light: Int, red_green: Int, yellow_blue: Int }

fn Color.of_cell(cell: Cell) -> Color {
  Color {
    light: (cell.red + cell.green + cell.blue) / 3,
    red_green: cell.red - cell.green,
    yellow_blue: (cell.red + cell.green) / 2 - cell.blue,
  }
}

fn Color.distance(self, other: Color) -> Int {
  hue = (@red_green - other.red_green).abs() + (@yellow_blue - other.yellow_blue).abs()
  ((@light - other.light).abs() + hue) / 2
}

// Detail is the texture within a cell, plus the change of color across it. The second catches
// outlines that are soft, or that divide two colors of the same brightness.
fn measure_detail(grid: Grid, colors: [Color]) -> List<Int> {
  var detail = List<Int>()
  for row in 0..grid.rows {
    for column in 0..grid.columns {
      at = row * grid.columns + column
      left = if column > 0 { at - 1 } else { at }
      right = if column + 1 < grid.columns { at + 1 } else { at }
      above = if row > 0 { at - grid.columns } else { at }
      below = if row + 1 < grid.rows { at + grid.columns } else { at }
      change = colors[left].distance(colors[right]) + colors[above].distance(colors[below])
      detail.push(grid.cells[at].texture + change / 2)
    }
  }

  detail
}

// Grain covers so much more than a subject that it would outweigh it, and every edge of a crop
// would seem to slice something. So only the detail that rises above it counts. This is measured in
// each photograph, unlike photo.stet's `noise_level`, so that a clean one keeps its faint texture.
fn without_grain(grid: Grid, detail: [Int]) -> List<Int> {
  grain = measure_grain(grid, detail)
  detail.map(amount => max(amount - grain, 0))
}

// Grain peaks at about the same detail in every tile that has nothing else, so this returns the
// median tile's peak. But if over an eighth of the tiles are much smoother than that, the detail
// isn't everywhere. Then it belongs to the scene, and the grain is 0.
fn measure_grain(grid: Grid, detail: [Int]) -> Int {
  across = max(grid.columns / tile_side, 1)
  down = max(grid.rows / tile_side, 1)
  if across * down < min_tiles { return 0 }

  var peaks = List.filled(across * down, 0)
  for row in 0..grid.rows {
    for column in 0..grid.columns {
      tile = row * down / grid.rows * across + column * across / grid.columns
      peaks[tile] = max(peaks[tile], detail[row * grid.columns + column])
    }
  }

  peaks.sort()
  median = peaks[peaks.size / 2]

  // A tile is much smoother if it peaks over a quarter below the median. Detail is in whole levels,
  // so one more is allowed for rounding. Otherwise very faint grain would seem uneven.
  is_even = peaks[peaks.size / 8] >= median - median / 4 - 1
  if is_even and median <= max_grain { median } else { 0 }
}

// Contrast is how far a cell's color is from the mean of its surroundings. So a red coat in a gray
// street stands out, and a wide blue sky doesn't.
fn measure_contrast(grid: Grid, colors: [Color]) -> List<Int> {
  light = SumTable(colors.map(color => color.light), grid.columns, 1)
  red_green = SumTable(colors.map(color => color.red_green), grid.columns, 1)
  yellow_blue = SumTable(colors.map(color => color.yellow_blue), grid.columns, 1)
  whole = Rect.at(0, 0, grid.columns, grid.rows)
  reach = max(grid.columns, grid.rows).ceil_div(surroundings_divisor)

  var contrast = List<Int>()
  for row in 0..grid.rows {
    for column in 0..grid.columns {
      around = Rect.at(column, row, 1, 1).grown_by(reach, reach).intersection(whole)
      mean = Color {
        light: light.sum(around) / around.area(),
        red_green: red_green.sum(around) / around.area(),
        yellow_blue: yellow_blue.sum(around) / around.area(),
      }

      // A subject tints the mean for all the cells around it. Squaring keeps that faint, wide halo
      // from adding up to as much as the subject.
      distance = colors[row * grid.columns + column].distance(mean)
      contrast.push(distance * distance / contrast_divisor)
    }
  }

  contrast
}
