import random
import ./samples { Term }

test "part of a cell counts for the pixels that it has" {
  sums = SumTable([1, 2, 30, 40], 2, 10)
  expect sums.sum(Rect.at(0, 0, 20, 20)) == 7300
  expect sums.sum(Rect.at(9, 9, 2, 2)) == 73
  expect sums.sum(Rect.at(19, 19, 1, 1)) == 40
  expect sums.sum(Rect.at(5, 5, 0, 9)) == 0
}

test "a sum is what adding up its pixels gives" (
  columns: Term,
  rows: Term,
  cell_size: Term,
  seed: u64,
) {
  var rng = random.new(seed)
  values = List.filled_by(columns * rows, _ => rng.below(2000) - 1000)
  sums = SumTable(values, columns, cell_size)

  for _ in 0..20 {
    right = rng.below(columns * cell_size + 1)
    bottom = rng.below(rows * cell_size + 1)
    area = Rect { left: rng.below(right + 1), top: rng.below(bottom + 1), right, bottom }

    var expected = 0
    for y in area.top..area.bottom {
      for x in area.left..area.right { expected += values[y / cell_size * columns + x / cell_size] }
    }

    expect sums.sum(area) == expected
  }
}
