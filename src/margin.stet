// Leaves room between a shape's subjects and the edges of its crops. The marks here are settled, so
// the subjects are the essential boxes.

import ./fit { largest_fit }
import ./rect { Rect }
import ./rules { Mark, Shape, is_frame, is_part_of, is_shape, subject_of }

// Returns the marks, with each essential box grown to take in its margin. A margin mustn't cost a
// shape its crops, so it shrinks if none of them could leave it all.
pub fn make_room(photo: Rect, shape: Shape, marks: [Mark], margin: Int) -> List<Mark> {
  proved require is_frame(photo), is_shape(shape), margin >= 0
  proved require every mark in marks { is_part_of(mark.box, photo) }

  fitting = margin_that_fits(photo, shape, marks, margin)
  marks.map(mark => {
    if mark.protection is not :essential { return mark }
    Mark { ..mark, box: with_margin(mark.box, fitting, photo) }
  })
}

// Returns the largest margin, up to the one that's asked for, that some qualifying crop leaves.
fn margin_that_fits(photo: Rect, shape: Shape, marks: [Mark], margin: Int) -> Int {
  proved require is_frame(photo), is_shape(shape), margin >= 0
  proved require every mark in marks { is_part_of(mark.box, photo) }

  subject = subject_of(marks) else return margin

  // A margin as long as the photograph reaches all of its edges, so a longer one asks no more.
  longest = min(margin, max(photo.width(), photo.height()))

  // More room never allows a larger crop, so each search starts at the last one's width. That rules
  // out each width only once, where a binary search would go through them again for each guess.
  var max_width = photo.width()
  for fitting in 0..longest {
    room = with_margin(subject, fitting + 1, photo)
    largest = largest_fit(photo, shape, marks, room, max_width) else return fitting
    max_width = largest.width()
  }

  margin
}

// Moves each of the box's edges out by the margin, or to the photograph's edge if that's nearer.
fn with_margin(box: Rect, margin: Int, photo: Rect) -> Rect {
  Rect {
    left: box.left - min(margin, box.left - photo.left),
    top: box.top - min(margin, box.top - photo.top),
    right: box.right + min(margin, photo.right - box.right),
    bottom: box.bottom + min(margin, photo.bottom - box.bottom),
  }
}
