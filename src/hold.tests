import ./samples { Sketch, Sketches, Small, SmallShape, all_crops, marks_in, uncut }

fn square_holds_box(min_width: Int, marks: [Mark]) -> Bool {
  shape = Shape { width: 1, height: 1, min_width }
  can_hold(Rect.at(0, 0, 3000, 1000), shape, marks, Rect.at(1777, 0, 10, 20))
}

test square_holds_box {
  1000, [] => true
  1001, [] => false

  // The one gap has no pixel to spare.
  333, [uncut(0, 0, 1700, 1000), uncut(2033, 0, 967, 1000)] => true
  334, [uncut(0, 0, 1700, 1000), uncut(2033, 0, 967, 1000)] => false

  // Each box takes in the one that's listed before it.
  0, [uncut(2200, 9, 577, 9), uncut(1780, 5, 421, 9)] => true
  0, [uncut(2200, 9, 578, 9), uncut(1780, 5, 421, 9)] => false
}

test "a box can be held just if a search of every rectangle finds a crop that does" (
  width: Small,
  height: Small,
  small: SmallShape,
  sketches: Sketches,
  sketch: Sketch,
) {
  marks = marks_in(width, height, sketches)
  box = marks_in(width, height, [sketch])[0].box
  expect can_hold(Rect.at(0, 0, width, height), small.shape(), marks, box)
    == all_crops(width, height, small.shape(), marks).any(crop => crop.contains(box))
}

test "a shape is available just if a search of every rectangle finds a crop" (
  width: Small,
  height: Small,
  small: SmallShape,
  sketches: Sketches,
) {
  marks = marks_in(width, height, sketches)
  expect is_available(Rect.at(0, 0, width, height), small.shape(), marks)
    != all_crops(width, height, small.shape(), marks).is_empty()
}
