import ./samples { Sketches, Small, SmallShape, all_crops, essential, marks_in, uncut, wanted }

const photo = Rect.at(0, 0, 300, 100)

fn why_no_square(min_width: Int, marks: [Mark]) -> Reason {
  why_unavailable(photo, Shape { width: 1, height: 1, min_width }, marks)
}

test why_no_square {
  0, [essential(10, 40, 20, 20), essential(200, 40, 20, 20)]   => :no_room
  101, [essential(10, 40, 20, 20), essential(200, 40, 20, 20)] => :too_small
  0, [essential(10, 40, 20, 20), uncut(25, 45, 150, 10)]       => :would_cut
  0, [uncut(0, 0, 300, 100)]                                   => :would_cut
}

test "a shape is unavailable for the first reason that a search of every rectangle finds" (
  width: Small,
  height: Small,
  small: SmallShape,
  sketches: Sketches,
) {
  marks = marks_in(width, height, sketches)
  essentials = marks.filter(mark => mark.protection is :essential)
  reason = why_unavailable(Rect.at(0, 0, width, height), small.shape(), marks)
  expect (reason is :too_small) == all_crops(width, height, small.shape(), []).is_empty()
  expect (reason is :would_cut) != all_crops(width, height, small.shape(), essentials).is_empty()
}

fn lost_by_square(min_width: Int, marks: [Mark]) -> List<(Int, Reason)> {
  list_left_out(photo, Shape { width: 1, height: 1, min_width }, marks)
    .map(lost => (lost.at, lost.reason))
}

test lost_by_square {
  0, [wanted(10, 40, 20, 20), wanted(90, 40, 20, 20)]     => []
  0, [wanted(10, 40, 20, 20), wanted(91, 40, 20, 20)]     => [(1, :no_room)]
  0, [wanted(10, 40, 20, 20), wanted(10, 40, 20, 20)]     => []

  // An essential box comes first, wherever it's listed.
  0, [wanted(10, 40, 20, 20), essential(250, 40, 20, 20)] => [(0, :no_room)]

  // Only a crop that's far smaller than the largest can keep this box.
  0, [uncut(2, 0, 200, 100), wanted(0, 7, 2, 2)]          => []
  3, [uncut(2, 0, 200, 100), wanted(0, 7, 2, 2)]          => [(1, :would_cut)]

  // No square is available.
  0, [wanted(0, 0, 300, 100)]                             => []
}

// Goes down the wanted boxes as README.md describes, crossing crops off a list of every rectangle.
fn plain_left_out(width: Int, height: Int, shape: Shape, marks: [Mark]) -> List<LeftOut> {
  var allowed = all_crops(width, height, shape, marks), left_out = List<LeftOut>()
  if allowed.is_empty() { return [] }

  var roomy = all_crops(width, height, shape, marks.filter(mark => mark.protection is :essential))
  for at, mark in marks {
    if mark.protection is not :wanted { continue }
    if allowed.any(crop => crop.contains(mark.box)) {
      allowed.retain(crop => crop.contains(mark.box))
      roomy.retain(crop => crop.contains(mark.box))
    } else {
      had_room = roomy.any(crop => crop.contains(mark.box))
      left_out.push(LeftOut { at, reason: if had_room { :would_cut } else { :no_room } })
    }
  }

  left_out
}

test "a shape leaves out the boxes that a search of every rectangle does, for the same reasons" (
  width: Small,
  height: Small,
  small: SmallShape,
  sketches: Sketches,
) {
  marks = marks_in(width, height, sketches)
  expect list_left_out(Rect.at(0, 0, width, height), small.shape(), marks)
    == plain_left_out(width, height, small.shape(), marks)
}
