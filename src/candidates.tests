import ./samples { Sketches, Small, SmallShape, all_crops, marks_in, uncut }

fn widths(width: Int, height: Int, min_width: Int, largest: Int) -> List<Int> {
  sizes_to_try(Shape { width, height, min_width }, largest).map(size => size.width)
}

test widths {
  1, 1, 0, 160      => [160, 150, 140, 130, 120, 110, 100, 90, 80]
  1, 1, 135, 160    => [160, 150, 140, 135]
  1920, 1080, 0, 64 => [64, 48, 32]
  1, 1, 0, 1        => [1]
}

test "spans cover every position once, and start at both ends and the middle" (
  room: u16,
  side: u16,
) {
  spans = slide_spans(0, Int(room) + 1, Int(side) + 1)
  var next = 0
  for span in spans {
    expect span.start == next and span.end > next
    next = span.end
  }

  expect next == Int(room) + 1
  expect spans.size <= 129
  for start in [0, room / 2, room] { expect spans.any(span => span.start == start) }
}

test "each narrow gap between boxes gets a candidate" {
  walls = [uncut(0, 0, 533, 900), uncut(933, 0, 1000, 900), uncut(2333, 0, 667, 900)]
  candidates = list_candidates(Rect.at(0, 0, 3000, 900), Shape { width: 1, height: 2 }, walls)
  expect candidates.has(Rect.at(533, 50, 400, 800))
  expect candidates.has(Rect.at(1933, 50, 400, 800))
}

test "in a tiny photograph, the candidates are all the crops down to half the largest" (
  width: Small,
  height: Small,
  small: SmallShape,
  sketches: Sketches,
) {
  marks = marks_in(width, height, sketches)
  all = all_crops(width, height, small.shape(), marks)
  expected = all.filter(crop => 2 * crop.width() >= all[0].width())
  expect Set.of(list_candidates(Rect.at(0, 0, width, height), small.shape(), marks))
    == Set.of(expected)
}

// Returns how many positions across, and how many down, a square gets on a 24-megapixel photograph.
fn positions(side: Int) -> (Int, Int) {
  windows = slide_window(Rect.at(0, 0, 6000, 4000), side, side, [])
  (Set.of(windows.map(window => window.left)).size, Set.of(windows.map(window => window.top)).size)
}

test positions {
  4000 => (17, 1)  // Sixteen steps of 125 pixels, which is a 32nd of the side.
  2000 => (65, 33)
  500  => (129, 129)
}
