// What a caller can ask for, and what makes a crop acceptable.
//
// The spec functions are the terms of the library's claims. They call none of the code that they
// judge, so that one slip can't change both.

import ./rect { Rect }

// The proportions of a crop, such as 16 by 9 or 1920 by 1080. No crop is narrower than `min_width`
// pixels.
pub data Shape { width: Int, height: Int, min_width: Int = 0 }

// An `essential` box is wholly in every crop. An `uncut` one is wholly in or wholly out. So is a
// `wanted` one, and a shape keeps it if it can. Wanted boxes are listed most important first.
pub type Protection = essential | uncut | wanted

// A box that the editor has marked.
pub data Mark { box: Rect, protection: Protection }

pub spec fn has_pixels(rect: Rect) -> Bool { rect.left < rect.right and rect.top < rect.bottom }

pub spec fn is_within(inner: Rect, outer: Rect) -> Bool {
  inner.left >= outer.left
    and inner.top >= outer.top
    and inner.right <= outer.right
    and inner.bottom <= outer.bottom
}

pub spec fn holds(crop: Rect, part: Rect?) -> Bool {
  box = part else return true
  is_within(box, crop)
}

pub spec fn is_part_of(part: Rect, photo: Rect) -> Bool {
  has_pixels(part) and is_within(part, photo)
}

// Says whether these could be a photograph's bounds. No slice has room for more pixels.
pub spec fn is_frame(rect: Rect) -> Bool {
  rect.left == 0
    and rect.top == 0
    and 0 < rect.right < 1 << 31
    and 0 < rect.bottom < 1 << 31
    and rect.right * rect.bottom <= 1 << 54
}

// Says whether the edges are near enough to 0 that no sum of a few of them overflows.
pub spec fn is_in_range(rect: Rect) -> Bool {
  0 <= rect.left <= rect.right <= 1 << 32 and 0 <= rect.top <= rect.bottom <= 1 << 32
}

pub spec fn is_shape(shape: Shape) -> Bool {
  0 < shape.width < 1 << 31 and 0 < shape.height < 1 << 31 and shape.min_width >= 0
}

pub spec fn are_apart(a: Rect, b: Rect) -> Bool {
  a.right <= b.left or b.right <= a.left or a.bottom <= b.top or b.bottom <= a.top
}

pub spec fn respects(crop: Rect, mark: Mark) -> Bool {
  is_within(mark.box, crop) or (mark.protection is not :essential and are_apart(mark.box, crop))
}

pub spec fn respects_all(crop: Rect, marks: [Mark]) -> Bool {
  every mark in marks { respects(crop, mark) }
}

pub spec fn has_shape(crop: Rect, shape: Shape) -> Bool {
  width = crop.right - crop.left
  width >= shape.min_width and width * shape.height == (crop.bottom - crop.top) * shape.width
}

// All that SPEC.md asks of a crop.
pub spec fn qualifies(crop: Rect, photo: Rect, shape: Shape, marks: [Mark]) -> Bool {
  has_pixels(crop)
    and is_within(crop, photo)
    and has_shape(crop, shape)
    and respects_all(crop, marks)
}

pub fn Mark.forbids(self, crop: Rect) -> Bool {
  claim if has_pixels(crop) and has_pixels(@box) { result == not respects(crop, self) }

  if crop.contains(@box) { return false }

  match @protection {
    :essential => true
    else => not crop.intersection(@box).is_empty()
  }
}

spec fn shows(rect: Rect, x: Int, y: Int) -> Bool {
  rect.left <= x < rect.right and rect.top <= y < rect.bottom
}

// The harm, pixel by pixel: a crop never loses a pixel of an essential box, and never shows one
// pixel of any marked box while it loses another.
pub proof fn no_subject_is_harmed(crop: Rect, mark: Mark, x: Int, y: Int, x2: Int, y2: Int) {
  require respects(crop, mark), shows(mark.box, x, y), shows(mark.box, x2, y2)
  claim if mark.protection is :essential { shows(crop, x, y) }
  claim shows(crop, x, y) == shows(crop, x2, y2)
}

// A subject is one box that a shape keeps. The envelope is the smallest rectangle around all the
// essential boxes, if there are any. Once the marks are settled, those are the subjects.
pub spec fn is_envelope_of(envelope: Rect?, marks: [Mark]) -> Bool {
  around = envelope else return every mark in marks { mark.protection is not :essential }
  encloses_essentials(around, marks)
    and (any mark in marks { mark.protection is :essential })
    and every other: Rect {
      if encloses_essentials(other, marks) { is_within(around, other) }
    }
}

pub spec fn encloses_essentials(rect: Rect, marks: [Mark]) -> Bool {
  every mark in marks {
    mark.protection is not :essential or is_within(mark.box, rect)
  }
}

pub fn envelope_of(marks: [Mark]) -> Rect? {
  claim is_envelope_of(result, marks)

  var envelope: Rect? = none
  for mark in marks {
    if mark.protection is :essential { envelope = mark.box.union(envelope else mark.box) }
  }

  envelope
}
