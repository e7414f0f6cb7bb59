import random
import ./canvas { Canvas, red, scribbled }
import ./samples { Small }

const patch = Rect.at(10, 10, 8, 8)
const far_away = Rect.at(50, 20, 8, 8)

test "a photograph of one color has no detail, and the least interest" {
  var canvas = Canvas(60, 30)
  canvas.fill(Rect.at(0, 0, 60, 30), red)
  map = InterestMap(canvas.photo())
  expect map.detail.sum(map.bounds) == 0
  expect map.interest.sum(map.bounds) == 60 * 30
}

test "a patch of color is interesting throughout, and has detail only at its outline" {
  var canvas = Canvas(60, 30)
  canvas.fill(patch, red)
  map = InterestMap(canvas.photo())
  middle = patch.grown_by(-1, -1)
  expect map.detail.sum(middle) == 0
  expect map.interest.sum(middle) > 100 * middle.area()
  expect map.interest.sum(far_away) == far_away.area()

  expect map.detail.sum(patch.grown_by(1, 1)) == map.detail.sum(map.bounds)
  for side in [
    Rect.at(10, 12, 1, 1),
    Rect.at(17, 12, 1, 1),
    Rect.at(12, 10, 1, 1),
    Rect.at(12, 17, 1, 1),
  ] {
    expect map.detail.sum(side) > 50
  }
}

test "texture that's finer than a cell counts as detail" {
  var canvas = Canvas(1024, 30)
  canvas.check(patch)
  map = InterestMap(canvas.photo())
  expect map.detail.sum(patch) > 100 * patch.area()
  expect map.interest.sum(patch) > 200 * patch.area()
  expect map.detail.sum(far_away) == 0
}

test "a subject doesn't make its blank surroundings interesting" {
  var canvas = Canvas(60, 30)
  canvas.fill(patch, red)
  map = InterestMap(canvas.photo())
  beside = Rect.at(20, 10, 8, 8)
  expect map.interest.sum(beside) <= 2 * beside.area()
}

test "even grain is worth next to nothing, and leaves a patch its outline" {
  var rng = random.new(1), canvas = Canvas(each(200, 600), 100)
  canvas.fill(patch, red)
  clean = InterestMap(canvas.photo())
  canvas.add_grain(clean.bounds, each(1..=10), edit rng)
  map = InterestMap(canvas.photo())

  rest = Rect { ..map.bounds, left: 30 }
  expect 20 * map.detail.sum(rest) < rest.area()
  expect 10 * map.interest.sum(rest) < 11 * rest.area()
  expect 2 * map.detail.sum(patch.grown_by(2, 2)) > clean.detail.sum(map.bounds)
}

test "faint texture isn't grain if part of the photograph is smooth, or there's too little to tell" {
  (width, height, textured) = each((200, 100, Rect.at(0, 0, 160, 100)), (24, 24, patch))
  var rng = random.new(1), canvas = Canvas(width, height)
  canvas.add_grain(textured, 10, edit rng)
  expect InterestMap(canvas.photo()).interest.sum(textured) > 10 * textured.area()
}

test "strong texture isn't grain, even if it's everywhere" {
  whole = Rect.at(0, 0, 200, 100)
  var canvas = Canvas(200, 100)
  canvas.check(whole)
  expect InterestMap(canvas.photo()).interest.sum(whole) > 200 * whole.area()
}

// A plain version of the map follows, with no running sums. It has its own copy of each weight, so
// a change to one has to be made in both places.

// Light, red against green, and yellow against blue.
type Axes = [Int; 3]

fn axes_of(cell: Cell) -> Axes {
  [
    (cell.red + cell.green + cell.blue) / 3,
    cell.red - cell.green,
    (cell.red + cell.green) / 2 - cell.blue,
  ]
}

fn apart(a: Axes, b: Axes) -> Int {
  ((a[0] - b[0]).abs() + (a[1] - b[1]).abs() + (a[2] - b[2]).abs()) / 2
}

// Past the edge of the grid, the nearest cell stands in.
fn axes_at(grid: Grid, x: Int, y: Int) -> Axes {
  axes_of(grid.cells[y.clamp(0, grid.rows - 1) * grid.columns + x.clamp(0, grid.columns - 1)])
}

fn plain_detail(grid: Grid, x: Int, y: Int) -> Int {
  across = apart(axes_at(grid, x - 1, y), axes_at(grid, x + 1, y))
  down = apart(axes_at(grid, x, y - 1), axes_at(grid, x, y + 1))
  grid.cells[y * grid.columns + x].texture + (across + down) / 2
}

// Divides a side of the grid as evenly as it can into spans of 16 cells or more.
fn plain_spans(cells: Int) -> List<(Int, Int)> {
  count = max(cells / 16, 1)
  List.filled_by(count, at => ((at * cells).ceil_div(count), ((at + 1) * cells).ceil_div(count)))
}

fn plain_grain(grid: Grid) -> Int {
  var peaks = List<Int>()
  for (top, bottom) in plain_spans(grid.rows) {
    for (left, right) in plain_spans(grid.columns) {
      var peak = 0
      for y in top..bottom {
        for x in left..right { peak = max(peak, plain_detail(grid, x, y)) }
      }

      peaks.push(peak)
    }
  }

  median = peaks.sorted()[peaks.size / 2]
  much_smoother = peaks.count(peak => median - peak > median / 4 + 1)
  if peaks.size < 16 or median > 48 or 8 * much_smoother > peaks.size { 0 } else { median }
}

fn plain_contrast(grid: Grid, x: Int, y: Int) -> Int {
  reach = max(grid.columns, grid.rows).ceil_div(4)
  var totals = [0; 3], count = 0
  for other_y in max(y - reach, 0)..min(y + reach + 1, grid.rows) {
    for other_x in max(x - reach, 0)..min(x + reach + 1, grid.columns) {
      axes = axes_at(grid, other_x, other_y)
      for axis in 0..3 { totals[axis] += axes[axis] }
      count += 1
    }
  }

  mean = [totals[0] / count, totals[1] / count, totals[2] / count]
  apart(axes_at(grid, x, y), mean).pow(2) / 100
}

fn expect_plain_map(canvas: Canvas) {
  map = InterestMap(canvas.photo())
  grid = canvas.photo().to_grid(512)
  grain = plain_grain(grid)
  details = List.filled_by(grid.cells.size, at => {
    max(plain_detail(grid, at % grid.columns, at / grid.columns) - grain, 0)
  })

  average = details.sum() / details.size

  expect map.bounds == Rect.at(0, 0, canvas.photo().width, canvas.photo().height)
  for at, detail in details {
    (x, y) = (at % grid.columns, at / grid.columns)
    size = grid.cell_size
    cell = Rect.at(x * size, y * size, size, size).intersection(map.bounds)
    expect map.detail.sum(cell) == max(detail - average, 0) * cell.area()
    expect map.interest.sum(cell) == (1 + 2 * detail + plain_contrast(grid, x, y)) * cell.area()
  }
}

test "a small photograph's map is the plain version's" (width: Small, height: Small, seed: u64) {
  expect_plain_map(scribbled(width, height, seed))
}

test "so is that of a photograph whose cells hold several pixels, and overhang its edges" {
  (width, height) = each((512, 2), (513, 3), (1025, 7), (7, 1025))
  expect_plain_map(scribbled(width, height, each(1, 2)))
}

test "so is that of a grainy one, with more or less of it left smooth" {
  (width, height) = each((70, 67), (1025, 7))
  var rng = random.new(1), canvas = Canvas(width, height)
  canvas.fill(Rect.at(40, 2, 4, 4), red)
  grainy = Rect { left: width * each(0, 1, 3) / 10, top: 0, right: width, bottom: height }
  canvas.add_grain(grainy, each(2, 10, 30), edit rng)
  expect_plain_map(canvas)
}
