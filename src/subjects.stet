// Says why a shape can't have the editor's subjects, without looking at the picture.

import ./fit { largest_fit }
import ./rect { Rect }
import ./rules {
  Mark, Shape, encloses_essentials, has_shape, is_frame, is_part_of, is_shape, subject_of,
}

// `too_small`: the photograph holds no crop of the shape and its least width.
// `no_room`: no such crop holds the boxes that it has to, even if others could be cut.
// `would_cut`: some do, but each cuts a box.
pub type Reason = too_small | no_room | would_cut

// Says whether a crop would qualify if boxes could be cut.
spec fn has_room(crop: Rect, photo: Rect, shape: Shape, marks: [Mark]) -> Bool {
  is_part_of(crop, photo) and has_shape(crop, shape) and encloses_essentials(crop, marks)
}

// Given that no crop qualifies, says whether this is the first reason that's true.
pub spec fn is_why_unavailable(reason: Reason, photo: Rect, shape: Shape, marks: [Mark]) -> Bool {
  fits = any crop: Rect { is_part_of(crop, photo) and has_shape(crop, shape) }
  holds_essentials = any crop: Rect { has_room(crop, photo, shape, marks) }
  match reason {
    :too_small => not fits
    :no_room => fits and not holds_essentials
    :would_cut => holds_essentials
  }
}

// Explains a shape of which no crop qualifies.
pub fn why_unavailable(photo: Rect, shape: Shape, marks: [Mark]) -> Reason {
  proved require is_frame(photo), is_shape(shape)
  proved require every mark in marks { is_part_of(mark.box, photo) }
  claim never panics
  claim is_why_unavailable(result, photo, shape, marks)

  if largest_fit(photo, shape, []) is none { return :too_small }
  if largest_fit(photo, shape, [], subject_of(marks)) is none { :no_room } else { :would_cut }
}
