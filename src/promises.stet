// One shape's answer, and the terms in which newscrop.stet makes its promises about it. They're in
// the order of README.md's list.

import ./candidates { list_candidates }
import ./margin { is_roomiest, make_room }
import ./ranking { Crop, is_accounted_for, is_ranked }
import ./rect { Rect }
import ./rules { Mark, Shape, are_apart, is_frame, is_part_of, is_shape, is_within, qualifies }
import ./score { Scorer }
import ./subjects {
  LeftOut, Reason, is_justified, is_listed, is_why_unavailable, list_left_out, settle,
}

// The crops come best first, and there's at least one. The wanted boxes that they leave out are in
// the caller's order.
pub data Selection { crops: List<Crop>, left_out: List<LeftOut> }

// The answer for one shape.
pub type Choice = available(Selection) | unavailable(Reason)

pub spec fn every_crop_qualifies(choice: Choice, photo: Rect, shape: Shape, marks: [Mark]) -> Bool {
  :available(selection) = choice else return true
  every crop in selection.crops { qualifies(crop.area, photo, shape, marks) }
}

// A shape is unavailable only if no rectangle qualifies, and then for the right reason.
pub spec fn is_unavailable_only_if_it_must_be(
  choice: Choice,
  photo: Rect,
  shape: Shape,
  marks: [Mark],
) -> Bool {
  :unavailable(reason) = choice else return true
  (every area: Rect { not qualifies(area, photo, shape, marks) })
    and is_why_unavailable(reason, photo, shape, marks)
}

pub spec fn has_crops_up_to(choice: Choice, count: Int) -> Bool {
  :available(selection) = choice else return true
  1 <= selection.crops.size <= count
}

// Each box that's left out had to be, and is listed once, in order, with the right reason.
pub spec fn leaves_out_only_what_it_must(
  choice: Choice,
  photo: Rect,
  shape: Shape,
  marks: [Mark],
) -> Bool {
  :available(selection) = choice else return true
  is_justified(selection.left_out, photo, shape, marks)
}

// A wanted box that's listed is wholly out of every crop, and any other is wholly in every one.
pub spec fn shows_just_the_kept(choice: Choice, marks: [Mark]) -> Bool {
  :available(Selection { crops, left_out }) = choice else return true
  every crop in crops { matches_list(crop.area, marks, left_out) }
}

pub spec fn matches_list(area: Rect, marks: [Mark], left_out: [LeftOut]) -> Bool {
  every at, mark in marks {
    if mark.protection is :wanted {
      if is_listed(left_out, at) { are_apart(mark.box, area) } else { is_within(mark.box, area) }
    }
  }
}

// Every crop leaves the margin around the shape's subjects, or as much as any could.
pub spec fn leaves_the_margin(
  choice: Choice,
  photo: Rect,
  shape: Shape,
  marks: [Mark],
  margin: Int,
) -> Bool {
  :available(Selection { crops, left_out }) = choice else return true
  every crop in crops {
    is_roomiest(crop.area, photo, shape, settle(marks, left_out), margin)
  }
}

// What a shape leaves out is the answer of a function that never sees the margin.
pub spec fn leaves_out_the_same_at_any_margin(
  choice: Choice,
  photo: Rect,
  shape: Shape,
  marks: [Mark],
) -> Bool {
  :available(selection) = choice else return true
  selection.left_out == list_left_out(photo, shape, marks)
}

pub spec fn is_best_first_and_distinct(choice: Choice, photo: Rect) -> Bool {
  :available(selection) = choice else return true
  is_ranked(selection.crops, photo)
}

// Each crop is one of the windows, with its own score. Any other window was passed over for a near
// copy that's as good, or because the list is full of crops that are.
pub spec fn is_best_of(
  choice: Choice,
  windows: [Rect],
  scorer: Scorer,
  photo: Rect,
  count: Int,
) -> Bool {
  :available(Selection { crops, .. }) = choice else return windows.is_empty()
  (every crop in crops {
    windows.has(crop.area) and crop.score == scorer.score(crop.area)
  })
    and every area in windows {
      is_accounted_for(Crop { area, score: scorer.score(area) }, crops, photo, count)
    }
}

// Only claims call the next two, which work back from an answer to what it was chosen from. They
// aren't spec functions, since a proof doesn't suppose that the calls inside one return.

// The claims of `list_candidates` say which sizes and places these cover.
pub fn windows_of(
  choice: Choice,
  photo: Rect,
  shape: Shape,
  marks: [Mark],
  margin: Int,
) -> List<Rect> {
  proved require is_frame(photo), is_shape(shape), margin >= 0
  proved require every mark in marks { is_part_of(mark.box, photo) }
  claim if (every area: Rect { not qualifies(area, photo, shape, marks) }) { result.is_empty() }

  list_candidates(photo, shape, make_room(photo, shape, settled_by(choice, marks), margin))
}

pub fn settled_by(choice: Choice, marks: [Mark]) -> List<Mark> {
  :available(selection) = choice else return settle(marks, [])
  settle(marks, selection.left_out)
}

// Says whether two answers have the same losses and reasons, and score any crop in both alike.
pub spec fn agree(a: Choice, b: Choice) -> Bool {
  :available(first) = a else return a == b
  :available(second) = b else return false
  first.left_out == second.left_out and every crop in first.crops {
    every other in second.crops { crop.area != other.area or crop.score == other.score }
  }
}
