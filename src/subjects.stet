// Settles which of the editor's subjects a shape keeps, and says why it loses any. None of this
// looks at the picture.

import ./hold { can_hold, is_available }
import ./rect { Rect }
import ./rules {
  Mark, Shape, encloses_essentials, has_shape, holds, is_frame, is_part_of, is_shape, is_within,
  qualifies, envelope_of,
}

// `too_small`: the photograph holds no crop of the shape and its least width.
// `no_room`: no such crop holds the boxes that it has to, even if others could be cut.
// `would_cut`: some do, but each cuts a box.
pub type Reason = too_small | no_room | would_cut

// A wanted box that's wholly out of a shape's crops. `at` is its position among the marks, from 0.
// Its reason is never `too_small`.
pub data LeftOut { at: Size, reason: Reason }

// Says whether a crop would qualify if boxes could be cut.
spec fn has_room(crop: Rect, photo: Rect, shape: Shape, marks: [Mark]) -> Bool {
  is_part_of(crop, photo) and has_shape(crop, shape) and encloses_essentials(crop, marks)
}

// Given that no crop qualifies, says whether this is the first reason that's true.
pub spec fn is_why_unavailable(reason: Reason, photo: Rect, shape: Shape, marks: [Mark]) -> Bool {
  fits = any crop: Rect { is_part_of(crop, photo) and has_shape(crop, shape) }
  holds_essentials = any crop: Rect { has_room(crop, photo, shape, marks) }
  match reason {
    :too_small => not fits
    :no_room => fits and not holds_essentials
    :would_cut => holds_essentials
  }
}

// Explains a shape of which no crop qualifies.
pub fn why_unavailable(photo: Rect, shape: Shape, marks: [Mark]) -> Reason {
  proved require is_frame(photo), is_shape(shape)
  proved require every mark in marks { is_part_of(mark.box, photo) }
  claim never panics
  claim is_why_unavailable(result, photo, shape, marks)

  if not is_available(photo, shape, []) { return :too_small }
  envelope = envelope_of(marks) else return :would_cut
  why_not_held(photo, shape, envelope)
}

// Explains an envelope that no qualifying crop holds.
fn why_not_held(photo: Rect, shape: Shape, envelope: Rect) -> Reason {
  proved require is_frame(photo), is_shape(shape), is_part_of(envelope, photo)
  claim result is :no_room | :would_cut
  claim (result is :would_cut) == any crop: Rect {
    is_part_of(crop, photo) and has_shape(crop, shape) and is_within(envelope, crop)
  }

  if can_hold(photo, shape, [], envelope) { :would_cut } else { :no_room }
}

pub spec fn is_listed(left_out: [LeftOut], at: Int) -> Bool {
  any lost in left_out { lost.at == at }
}

// Says whether a crop holds each wanted box before position `end` that isn't left out.
pub spec fn holds_kept(crop: Rect, marks: [Mark], left_out: [LeftOut], end: Int) -> Bool {
  every at, mark in marks {
    if at < end and mark.protection is :wanted and not is_listed(left_out, at) {
      is_within(mark.box, crop)
    }
  }
}

// Says whether a crop holds the box at this position, with the wanted ones kept before it.
spec fn holds_too(crop: Rect, marks: [Mark], left_out: [LeftOut], at: Int) -> Bool {
  0 <= at < marks.size and is_within(marks[at].box, crop) and holds_kept(crop, marks, left_out, at)
}

// No rectangle that keeps the rules could have held the box too, and its reason is the right one.
spec fn had_to_go(
  lost: LeftOut,
  photo: Rect,
  shape: Shape,
  marks: [Mark],
  left_out: [LeftOut],
) -> Bool {
  had_room = any crop: Rect {
    has_room(crop, photo, shape, marks) and holds_too(crop, marks, left_out, lost.at)
  }

  lost.at < marks.size
    and marks[lost.at].protection is :wanted
    and (every crop: Rect {
      not (qualifies(crop, photo, shape, marks) and holds_too(crop, marks, left_out, lost.at))
    })
    and lost.reason == if had_room { :would_cut } else { :no_room }
}

// Says whether the boxes are listed once each and in order, and each had to be left out.
pub spec fn is_justified(left_out: [LeftOut], photo: Rect, shape: Shape, marks: [Mark]) -> Bool {
  (every j in 0..left_out.size {
    every i in 0..j { left_out[i].at < left_out[j].at }
  }) and every lost in left_out { had_to_go(lost, photo, shape, marks, left_out) }
}

// Goes down the wanted boxes, and keeps each that some crop can hold with those kept before it.
// Returns the others, or nothing if the shape is unavailable.
pub fn list_left_out(photo: Rect, shape: Shape, marks: [Mark]) -> List<LeftOut> {
  proved require is_frame(photo), is_shape(shape)
  proved require every mark in marks { is_part_of(mark.box, photo) }
  claim never panics
  claim is_justified(result, photo, shape, marks)
  claim if (any crop: Rect { qualifies(crop, photo, shape, marks) }) {
    any crop: Rect {
      qualifies(crop, photo, shape, marks) and holds_kept(crop, marks, result, marks.size)
    }
  }

  has_wanted = marks.any(mark => mark.protection is :wanted)
  if not has_wanted or not is_available(photo, shape, marks) { return [] }

  // The envelope grows to take in each box that's kept.
  var envelope = envelope_of(marks), left_out = List<LeftOut>()
  for at, mark in marks {
    invariant if envelope is some(box) { is_part_of(box, photo) }
    invariant every crop: Rect {
      holds(crop, envelope)
        == (encloses_essentials(crop, marks) and holds_kept(crop, marks, left_out, at))
    }

    invariant any crop: Rect {
      qualifies(crop, photo, shape, marks) and holds(crop, envelope)
    }

    // A box that had to go stays that way, since only the boxes before it decided that.
    invariant is_justified(left_out, photo, shape, marks)

    if mark.protection is not :wanted { continue }

    grown = mark.box.union(envelope else mark.box)
    if can_hold(photo, shape, marks, grown) {
      envelope = grown
    } else {
      lost = LeftOut { at, reason: why_not_held(photo, shape, grown) }
      prove every crop: Rect {
        is_within(grown, crop)
          == (encloses_essentials(crop, marks) and holds_too(crop, marks, left_out, at))
      }

      prove had_to_go(lost, photo, shape, marks, left_out)
      proof stays_justified(left_out, lost, photo, shape, marks)
      left_out.push(lost)
    }
  }

  left_out
}

// Returns the marks, with each wanted box made uncut if it's left out, and essential if it isn't.
pub fn settle(marks: [Mark], left_out: [LeftOut]) -> List<Mark> {
  claim never panics
  claim result.size == marks.size
  claim every at, mark in marks {
    result[at].box == mark.box
      and result[at].protection == match mark.protection {
        :wanted => if is_listed(left_out, at) { :uncut } else { :essential }
        else => mark.protection
      }
  }

  List.filled_by(marks.size, at => {
    mark = marks[at]
    if mark.protection is not :wanted { return mark }
    Mark {
      ..mark,
      protection: if left_out.any(lost => lost.at == at) { :uncut } else { :essential },
    }
  })
}

// Whether a box had to go depends only on the boxes before it, so listing a later one changes
// nothing.
proof fn stays_justified(
  left_out: [LeftOut],
  next: LeftOut,
  photo: Rect,
  shape: Shape,
  marks: [Mark],
) {
  require is_justified(left_out, photo, shape, marks),
    had_to_go(next, photo, shape, marks, left_out)
  require every lost in left_out { lost.at < next.at }
  claim is_justified(left_out + [next], photo, shape, marks)

  prove every lost in left_out + [next] {
    had_to_go(lost, photo, shape, marks, left_out + [next])
  } by {
    prove every crop: Rect {
      holds_too(crop, marks, left_out + [next], lost.at)
        == holds_too(crop, marks, left_out, lost.at)
    }
  }
}
