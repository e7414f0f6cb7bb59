// Leaves room between a shape's subjects and the edges of its crops. The marks here are settled, so
// the subjects are the essential boxes.

import ./hold { can_hold }
import ./rect { Rect }
import ./rules {
  Mark, Shape, encloses_essentials, is_frame, is_part_of, is_shape, is_envelope_of, is_within,
  qualifies, envelope_of,
}

// Says whether each of a crop's edges is the margin away from the box, or is the photograph's own.
spec fn clears(crop: Rect, box: Rect, photo: Rect, margin: Int) -> Bool {
  (box.left - crop.left >= margin or crop.left == photo.left)
    and (box.top - crop.top >= margin or crop.top == photo.top)
    and (crop.right - box.right >= margin or crop.right == photo.right)
    and (crop.bottom - box.bottom >= margin or crop.bottom == photo.bottom)
}

spec fn leaves_room(crop: Rect, photo: Rect, marks: [Mark], margin: Int) -> Bool {
  every mark in marks {
    mark.protection is not :essential or clears(crop, mark.box, photo, margin)
  }
}

spec fn can_leave(photo: Rect, shape: Shape, marks: [Mark], margin: Int) -> Bool {
  any crop: Rect {
    qualifies(crop, photo, shape, marks) and leaves_room(crop, photo, marks, margin)
  }
}

// Says whether a crop leaves the margin, or else as much of it as any that qualifies could.
pub spec fn is_roomiest(crop: Rect, photo: Rect, shape: Shape, marks: [Mark], margin: Int) -> Bool {
  every less: Int {
    if 0 <= less <= margin and can_leave(photo, shape, marks, less) {
      leaves_room(crop, photo, marks, less)
    }
  }
}

// Returns the marks, with each essential box grown to take in its margin. A margin mustn't cost a
// shape its crops, so it shrinks if none of them could leave it all.
pub fn make_room(photo: Rect, shape: Shape, marks: [Mark], margin: Int) -> List<Mark> {
  proved require is_frame(photo), is_shape(shape), margin >= 0
  proved require every mark in marks { is_part_of(mark.box, photo) }
  claim never panics
  claim every mark in result { is_part_of(mark.box, photo) }
  claim every crop: Rect {
    qualifies(crop, photo, shape, result)
      == (qualifies(crop, photo, shape, marks) and is_roomiest(crop, photo, shape, marks, margin))
  }

  claim if (any crop: Rect { qualifies(crop, photo, shape, marks) }) {
    any crop: Rect { qualifies(crop, photo, shape, result) }
  }

  claim if margin == 0 or (every mark in marks { mark.protection is not :essential }) {
    result == marks
  }

  fitting = margin_that_fits(photo, shape, marks, margin)
  marks.map(mark => {
    if mark.protection is not :essential { return mark }
    Mark { ..mark, box: with_margin(mark.box, fitting, photo) }
  })
}

// Returns the largest margin, up to the one that's asked for, that some qualifying crop leaves.
fn margin_that_fits(photo: Rect, shape: Shape, marks: [Mark], margin: Int) -> Int {
  proved require is_frame(photo), is_shape(shape), margin >= 0
  proved require every mark in marks { is_part_of(mark.box, photo) }
  claim never panics
  claim 0 <= result <= margin
  claim if can_leave(photo, shape, marks, 0) { can_leave(photo, shape, marks, result) }
  claim result == margin or not can_leave(photo, shape, marks, result + 1)

  envelope = envelope_of(marks) else return margin
  prove every crop: Rect, less: Int {
    if qualifies(crop, photo, shape, marks) and less >= 0 {
      is_within(envelope, crop)
        and leaves_room(crop, photo, marks, less) == clears(crop, envelope, photo, less)
    }
  } by {
    if qualifies(crop, photo, shape, marks) and less >= 0 {
      one_box_stands_for_all(crop, envelope, photo, marks, less)
    }
  }

  if margin == 0 or can_hold(photo, shape, marks, with_margin(envelope, margin, photo)) {
    return margin
  }

  // A crop that leaves a margin leaves any smaller one too, so this is a binary search.
  var fitting = 0, too_much = margin
  while too_much - fitting > 1 {
    invariant 0 <= fitting < too_much <= margin

    // Some crop leaves `fitting`, unless the shape is unavailable, and none leaves `too_much`.
    invariant if can_leave(photo, shape, marks, 0) { can_leave(photo, shape, marks, fitting) }
    invariant not can_leave(photo, shape, marks, too_much)
    decreases too_much - fitting

    guess = fitting + (too_much - fitting) / 2
    if can_hold(photo, shape, marks, with_margin(envelope, guess, photo)) {
      fitting = guess
    } else {
      too_much = guess
    }
  }

  fitting
}

// Moves each of the box's edges out by the margin, or to the photograph's edge if that's nearer.
fn with_margin(box: Rect, margin: Int, photo: Rect) -> Rect {
  proved require is_frame(photo), is_part_of(box, photo), margin >= 0
  claim is_part_of(result, photo)
  claim every crop: Rect {
    if is_within(crop, photo) {
      is_within(result, crop) == (is_within(box, crop) and clears(crop, box, photo, margin))
    }
  }

  Rect {
    left: box.left - min(margin, box.left - photo.left),
    top: box.top - min(margin, box.top - photo.top),
    right: box.right + min(margin, photo.right - box.right),
    bottom: box.bottom + min(margin, photo.bottom - box.bottom),
  }
}

// A crop leaves room around each essential box just if it does around the one that encloses them.
proof fn one_box_stands_for_all(
  crop: Rect,
  envelope: Rect,
  photo: Rect,
  marks: [Mark],
  margin: Int,
) {
  require is_frame(photo), is_part_of(crop, photo), is_envelope_of(envelope, marks), margin >= 0
  require every mark in marks { is_part_of(mark.box, photo) }
  claim leaves_room(crop, photo, marks, margin) == clears(crop, envelope, photo, margin)

  // The boxes are all in what the margin leaves of the crop, so the smallest box around them is
  // too.
  inside = Rect {
    left: if crop.left == photo.left { photo.left } else { min(crop.left + margin, photo.right) },
    top: if crop.top == photo.top { photo.top } else { min(crop.top + margin, photo.bottom) },
    right: if crop.right == photo.right {
      photo.right
    } else {
      max(crop.right - margin, photo.left)
    },
    bottom: if crop.bottom == photo.bottom {
      photo.bottom
    } else {
      max(crop.bottom - margin, photo.top)
    },
  }

  prove if leaves_room(crop, photo, marks, margin) { encloses_essentials(inside, marks) }
}
