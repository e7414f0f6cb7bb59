import ./samples { Sketches, Small, SmallShape, all_crops, essential, marks_in, uncut }

const photo = Rect.at(0, 0, 300, 100)

fn why_no_square(min_width: Int, marks: [Mark]) -> Reason {
  why_unavailable(photo, Shape { width: 1, height: 1, min_width }, marks)
}

test why_no_square {
  0, [essential(10, 40, 20, 20), essential(200, 40, 20, 20)]   => :no_room
  101, [essential(10, 40, 20, 20), essential(200, 40, 20, 20)] => :too_small
  0, [essential(10, 40, 20, 20), uncut(25, 45, 150, 10)]       => :would_cut
  0, [uncut(0, 0, 300, 100)]                                   => :would_cut
}

test "a shape is unavailable for the first reason that a search of every rectangle finds" (
  width: Small,
  height: Small,
  small: SmallShape,
  sketches: Sketches,
) {
  marks = marks_in(width, height, sketches)
  essentials = marks.filter(mark => mark.protection is :essential)
  reason = why_unavailable(Rect.at(0, 0, width, height), small.shape(), marks)
  expect (reason is :too_small) == all_crops(width, height, small.shape(), []).is_empty()
  expect (reason is :would_cut) != all_crops(width, height, small.shape(), essentials).is_empty()
}
