import random
import ./samples { Small, Term }

fn is_valid(size: Size, width: Int, height: Int, stride: Int) -> Bool {
  pixels = List.filled(size, u8(0))
  Photo { pixels, width, height, stride }.is_valid()
}

test is_valid {
  24, 3, 2, 12                            => true
  23, 3, 2, 12                            => false
  28, 3, 2, 16                            => true
  27, 3, 2, 16                            => false
  24, 3, 2, 11                            => false
  24, 3, 2, -12                           => false
  24, 0, 2, 12                            => false
  24, 3, 0, 12                            => false
  24, 3, 3, Int.max_value()               => false
  24, Int.max_value(), 1, Int.max_value() => false
}

fn channel(photo: Photo, x: Int, y: Int, index: Int) -> Int {
  photo.pixels[y * photo.stride + 4 * x + index]
}

fn plain_brightness(photo: Photo, x: Int, y: Int) -> Int {
  (77 * channel(photo, x, y, 0) + 150 * channel(photo, x, y, 1) + 29 * channel(photo, x, y, 2))
    / 256
}

fn plain_cell(photo: Photo, area: Rect) -> Cell {
  var red = 0, green = 0, blue = 0, texture = 0
  for y in area.top..area.bottom {
    for x in area.left..area.right {
      red += channel(photo, x, y, 0)
      green += channel(photo, x, y, 1)
      blue += channel(photo, x, y, 2)
      for (other_x, other_y) in [(x - 1, y), (x, y - 1)] {
        if other_x < 0 or other_y < 0 { continue }
        change = plain_brightness(photo, x, y) - plain_brightness(photo, other_x, other_y)
        texture += max(change.abs() - 6, 0)
      }
    }
  }

  count = area.area()
  Cell { red: red / count, green: green / count, blue: blue / count, texture: texture / count }
}

fn expect_plain_grid(width: Int, height: Int, padding: Int, max_cells: Int, seed: u64) {
  var rng = random.new(seed)
  stride = 4 * width + padding
  pixels = List.filled_by((height - 1) * stride + 4 * width, _ => u8(rng.below(256)))
  photo = Photo { pixels, width, height, stride }

  grid = photo.to_grid(max_cells)
  size = grid.cell_size
  expect grid.columns <= max_cells and (grid.columns - 1) * size < width <= grid.columns * size
  expect grid.rows <= max_cells and (grid.rows - 1) * size < height <= grid.rows * size
  expect grid.cells.size == grid.columns * grid.rows
  for at, cell in grid.cells {
    area = Rect.at(at % grid.columns * size, at / grid.columns * size, size, size)
    expect cell == plain_cell(photo, area.intersection(photo.bounds()))
  }
}

test "each cell has the means of its own pixels" (
  width: Small,
  height: Small,
  padding: Term,
  max_cells: Small,
  seed: u64,
) {
  expect_plain_grid(width, height, padding - 1, max_cells, seed)
}

// The first has the cells of a 100-megapixel photograph. The last has sums that outgrow 16 bits.
test "so does a large cell" {
  (width, height, max_cells) = each((239, 60, 10), (70, 1100, 1))
  expect_plain_grid(width, height, 8, max_cells, 1)
}
