import ./samples { Sketches, Small, essential, keeps_subjects_whole, marks_in, uncut }

test "a crop moves just far enough to take in an essential box" {
  found = first_fit([essential(50, 60, 10, 10)], 30, 20, Rect.at(0, 0, 100, 100))
  expect found == Rect.at(30, 50, 30, 20)
}

test "a gap between uncut boxes is found even if it has no pixel to spare" {
  walls = [uncut(0, 0, 777, 100), uncut(807, 0, 500, 100)]
  expect first_fit(walls, 30, 30, Rect.at(0, 0, 1000, 70)) == Rect.at(777, 0, 30, 30)
  expect first_fit(walls, 31, 31, Rect.at(0, 0, 1000, 70)) is none
}

test "skipping finds what trying every position does" (
  width: Small,
  height: Small,
  sketches: Sketches,
) {
  marks = marks_in(12, 12, sketches)
  var allowed = List<Rect>()
  for left in 1..10 {
    for top in 2..10 {
      crop = Rect.at(left, top, width, height)
      if keeps_subjects_whole(crop, marks) { allowed.push(crop) }
    }
  }

  expect first_fit(marks, width, height, Rect.at(1, 2, 9, 8)) == allowed.first()
}
