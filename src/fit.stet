// Finds crops that the editor's marks allow, without looking at the picture. These searches are
// exact to the pixel: if they find nothing, there's nothing to find. To ask only whether there's a
// crop, use hold.stet, which says why it has a search of its own.

import ./exact { exact_height }
import ./rect { Rect }
import ./rules {
  Mark, Shape, has_pixels, is_frame, is_in_range, is_part_of, is_shape, qualifies, respects,
  respects_all,
}

// Returns a crop of the largest size that qualifies anywhere in the photograph.
pub fn largest_fit(photo: Rect, shape: Shape, marks: [Mark]) -> Rect? {
  proved require is_frame(photo), is_shape(shape)
  proved require every mark in marks { is_part_of(mark.box, photo) }
  claim never panics
  claim if result is some(crop) { qualifies(crop, photo, shape, marks) }
  claim every other: Rect {
    if qualifies(other, photo, shape, marks) {
      result is some(crop) and other.right - other.left <= crop.right - crop.left
    }
  }

  widest = min(photo.width(), photo.height() * shape.width / shape.height)
  for width in reverse max(shape.min_width, 1)..widest + 1 {
    invariant every other: Rect {
      if qualifies(other, photo, shape, marks) { other.right - other.left < width }
    }

    height = exact_height(width, shape) else continue
    found = first_fit(marks, width, height, corners_within(photo, width, height))
    if found is not none { return found }
  }

  none
}

// Returns where the top left pixel of a crop of this size can be, if it's to stay in the
// photograph.
pub fn corners_within(photo: Rect, width: Int, height: Int) -> Rect {
  Rect { ..photo, right: photo.right - width + 1, bottom: photo.bottom - height + 1 }
}

// Says whether a crop has this size, and has its top left pixel in `corners`.
pub spec fn is_placed(crop: Rect, width: Int, height: Int, corners: Rect) -> Bool {
  crop.right - crop.left == width
    and crop.bottom - crop.top == height
    and corners.left <= crop.left < corners.right
    and corners.top <= crop.top < corners.bottom
}

// Returns the leftmost crop of this size that the marks allow and whose top left pixel is in
// `corners`. A mark that forbids one position rules out a whole block of them, which is skipped, so
// the time depends on the number of marks and not on the number of pixels.
pub fn first_fit(marks: [Mark], width: Int, height: Int, corners: Rect) -> Rect? {
  proved require 0 < width < 1 << 31, 0 < height < 1 << 31, is_in_range(corners)
  proved require every mark in marks { has_pixels(mark.box) and is_in_range(mark.box) }
  claim never panics
  claim if result is some(crop) {
    is_placed(crop, width, height, corners) and respects_all(crop, marks)
  }

  claim if result is none { is_ruled_out(marks, width, height, corners) }

  var left = corners.left
  while left < corners.right {
    // No column that's been passed has an allowed position, and the inner loop rules out the next
    // band of columns from the top down.
    invariant is_ruled_out(marks, width, height, Rect { ..corners, right: left })
    decreases corners.right - left

    var top = corners.top, next_left = corners.right
    while top < corners.bottom {
      invariant is_ruled_out(marks, width, height, Rect {
        left,
        top: corners.top,
        right: next_left,
        bottom: top,
      })

      decreases corners.bottom - top

      crop = Rect.at(left, top, width, height)
      block = tallest_forbidden_block(marks, crop, corners) else return crop
      next_left = min(next_left, block.right)
      top = block.bottom
    }

    left = next_left
  }

  none
}

spec fn is_ruled_out(marks: [Mark], width: Int, height: Int, corners: Rect) -> Bool {
  every crop: Rect {
    if is_placed(crop, width, height, corners) { not respects_all(crop, marks) }
  }
}

// Returns none if the marks allow the crop. Any mark's block would be correct, but in a crowd of
// boxes the tallest skips a whole crop's height, where the first may skip only a few pixels.
fn tallest_forbidden_block(marks: [Mark], crop: Rect, corners: Rect) -> Rect? {
  proved require has_pixels(crop), crop.left < corners.right, crop.top < corners.bottom
  proved require every mark in marks { has_pixels(mark.box) }
  claim (result is none) == respects_all(crop, marks)
  claim if result is some(block) { rules_out_from(crop, block, marks) }

  var tallest: Rect? = none
  for mark in marks {
    if not mark.forbids(crop) { continue }
    block = forbidden_block(mark, crop, corners)
    if tallest is some(other) and other.bottom >= block.bottom { continue }
    tallest = block
  }

  tallest
}

spec fn rules_out_from(crop: Rect, block: Rect, marks: [Mark]) -> Bool {
  block.left == crop.left
    and block.top == crop.top
    and has_pixels(block)
    and is_ruled_out(marks, crop.right - crop.left, crop.bottom - crop.top, block)
}

// Given a crop that the mark forbids, returns a block of top left corners, to the right of the
// crop's and below it, at all of which the mark still forbids it.
fn forbidden_block(mark: Mark, crop: Rect, corners: Rect) -> Rect {
  proved require not respects(crop, mark), crop.left < corners.right, crop.top < corners.bottom
  claim result.left == crop.left and result.top == crop.top and has_pixels(result)
  claim every moved: Rect {
    if is_placed(moved, crop.right - crop.left, crop.bottom - crop.top, result) {
      not respects(moved, mark)
    }
  }

  box = mark.box

  // The crop can get past an uncut or wanted box, but never past an essential one.
  var block = match mark.protection {
    :essential => Rect { ..crop, right: corners.right, bottom: corners.bottom }
    else => Rect { ..crop, right: box.right, bottom: box.bottom }
  }

  // Unless it has already passed the box's left or top edge, it may take the box in before that.
  if crop.left <= box.left and crop.top <= box.top {
    if crop.right < box.right {
      block.right = box.right - crop.width()
    } else {
      block.bottom = box.bottom - crop.height()
    }
  }

  block
}
