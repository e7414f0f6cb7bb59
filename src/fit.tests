import ./samples {
  Sketches, Small, SmallShape, all_crops, essential, keeps_boxes_whole, marks_in, uncut,
}

test "a crop moves just far enough to take in an essential box" {
  found = first_fit([essential(50, 60, 10, 10)], 30, 20, Rect.at(0, 0, 100, 100))
  expect found == Rect.at(30, 50, 30, 20)
}

test "a gap between uncut boxes is found even if it has no pixel to spare" {
  walls = [uncut(0, 0, 777, 100), uncut(807, 0, 500, 100)]
  expect first_fit(walls, 30, 30, Rect.at(0, 0, 1000, 70)) == Rect.at(777, 0, 30, 30)
  expect first_fit(walls, 31, 31, Rect.at(0, 0, 1000, 70)) is none
}

test "skipping finds what trying every position does" (
  width: Small,
  height: Small,
  sketches: Sketches,
) {
  marks = marks_in(12, 12, sketches)
  var allowed = List<Rect>()
  for left in 1..10 {
    for top in 2..10 {
      crop = Rect.at(left, top, width, height)
      if keeps_boxes_whole(crop, marks) { allowed.push(crop) }
    }
  }

  expect first_fit(marks, width, height, Rect.at(1, 2, 9, 8)) == allowed.first()
}

const photo = Rect.at(0, 0, 1000, 700)

fn largest(width: Int, height: Int, min_width: Int, marks: [Mark]) -> Rect? {
  largest_fit(photo, Shape { width, height, min_width }, marks)
}

test largest {
  16, 9, 0, []                          => Rect.at(0, 0, 992, 558)
  1920, 1080, 0, []                     => Rect.at(0, 0, 992, 558)
  1, 1, 700, []                         => Rect.at(0, 0, 700, 700)
  1, 1, 701, []                         => none
  1001, 1000, 0, []                     => none  // No smaller size has exactly those proportions.
  1, 1, 0, [essential(100, 0, 700, 10)] => Rect.at(100, 0, 700, 700)
  1, 1, 0, [essential(100, 0, 701, 10)] => none
  1, 1, 0, [uncut(100, 0, 800, 400)]    => Rect.at(0, 400, 300, 300)
  1, 1, 0, [uncut(100, 0, 800, 400), essential(0, 0, 10, 10)] => Rect.at(0, 0, 100, 100)
  1, 1, 0, [uncut(100, 0, 800, 400), essential(95, 0, 10, 10)] => none
}

test "the largest fit is the first of all the crops that qualify" (
  width: Small,
  height: Small,
  small: SmallShape,
  sketches: Sketches,
) {
  marks = marks_in(width, height, sketches)
  found = largest_fit(Rect.at(0, 0, width, height), small.shape(), marks)
  expect found == all_crops(width, height, small.shape(), marks).first()
}
