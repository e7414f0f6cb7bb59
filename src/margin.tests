import ./samples {
  Sketches, Small, SmallMargin, SmallShape, all_crops, essential, marks_in, roomiest_crops, uncut,
}

const photo = Rect.at(0, 0, 300, 100)
const face = essential(100, 40, 20, 20)

test with_margin {
  Rect.at(100, 40, 20, 20), 0, photo               => Rect.at(100, 40, 20, 20)
  Rect.at(100, 40, 20, 20), 10, photo              => Rect.at(90, 30, 40, 40)
  Rect.at(5, 40, 20, 20), 30, photo                => Rect.at(0, 10, 55, 80)
  Rect.at(275, 75, 20, 20), 30, photo              => Rect.at(245, 45, 55, 55)
  Rect.at(100, 40, 20, 20), Int.max_value(), photo => photo
}

fn margin_of(shape_width: Int, margin: Int, marks: [Mark]) -> Int {
  margin_that_fits(photo, Shape { width: shape_width, height: 1 }, marks, margin)
}

test margin_of {
  1, 40, [face]                          => 40
  1, 41, [face]                          => 40
  1, Int.max_value(), [face]             => 40
  3, Int.max_value(), [face]             => Int.max_value()
  1, 99, [essential(5, 40, 20, 20)]      => 75  // Only its right side has to fit.

  // A square can take in the first of these boxes, but has to stop short of the others.
  1, 10, [face, uncut(125, 40, 40, 20)]  => 10
  1, 10, [face, uncut(125, 0, 175, 100)] => 5
  1, 10, [face, uncut(120, 0, 180, 100)] => 0
}

test "the crops that hold the grown boxes are those that leave the most of the margin" (
  width: Small,
  height: Small,
  small: SmallShape,
  sketches: Sketches,
  x: Small,
  y: Small,
  margin: SmallMargin,
) {
  // A subject of one pixel leaves space for a margin, which most generated boxes don't.
  marks = marks_in(width, height, sketches) + [essential(x % width, y % height, 1, 1)]
  grown = make_room(Rect.at(0, 0, width, height), small.shape(), marks, margin)
  expect all_crops(width, height, small.shape(), grown)
    == roomiest_crops(width, height, small.shape(), marks, margin)
}
