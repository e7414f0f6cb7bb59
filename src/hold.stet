// Says whether there's a crop, exactly to the pixel, for callers that don't need the crop itself.
//
// There are two searches. `can_hold`, here, grows a box until it's a crop, so it's quick even in a
// crowd. But it needs a box to start from, and the crop that it reaches may be of any size.
// `largest_fit`, in fit.stet, needs no box and finds the largest crop, but it has to rule out each
// larger size in turn, which is too slow to do for every wanted box.

part proofs/hold

import ./exact { Dimensions, is_exact, widen_to_exact }
import ./fit { largest_fit }
import ./rect { Rect }
import ./rules {
  Mark, Shape, has_pixels, has_shape, is_frame, is_part_of, is_shape, is_within, qualifies,
  respects_all,
}

// Says whether any crop qualifies.
pub fn is_available(photo: Rect, shape: Shape, marks: [Mark]) -> Bool {
  proved require is_frame(photo), is_shape(shape)
  proved require every mark in marks { is_part_of(mark.box, photo) }
  claim never panics
  claim result == any crop: Rect { qualifies(crop, photo, shape, marks) }

  // Growing a box can show that there's a crop, and the first wanted one usually does. Only trying
  // every size can show that there's none, since a crop needn't hold any wanted box.
  first = marks.first_where(mark => mark.protection is :wanted)
  if first is some(mark) and can_hold(photo, shape, marks, mark.box) { return true }
  largest_fit(photo, shape, marks) is not none
}

// Stands for all the crops that hold `inner` and lie within `outer`.
type Bracket { inner: Rect, outer: Rect }

spec fn is_in(crop: Rect, bracket: Bracket) -> Bool {
  is_within(bracket.inner, crop) and is_within(crop, bracket.outer)
}

// Says whether any crop that qualifies holds the box.
pub fn can_hold(photo: Rect, shape: Shape, marks: [Mark], box: Rect) -> Bool {
  proved require is_frame(photo), is_shape(shape), is_part_of(box, photo)
  proved require every mark in marks { is_part_of(mark.box, photo) }
  claim never panics
  claim terminates
  claim result == any crop: Rect {
    qualifies(crop, photo, shape, marks) and is_within(box, crop)
  }

  var pending: List<Bracket> = [Bracket { inner: box, outer: photo }]
  while pending.pop() is some(bracket) {
    invariant every other in pending {
      is_within(box, other.inner) and is_within(other.outer, photo)
    }

    // No crop that would do has been dropped.
    invariant every crop: Rect {
      if qualifies(crop, photo, shape, marks) and is_within(box, crop) {
        any other in pending { is_in(crop, other) }
      }
    }

    decreases pending.sum(other => most_steps(room_to_grow(other, photo)))

    Dimensions { width, height } = bracket.least_size(shape) else continue
    inner = take_in_cut_boxes(bracket.inner, marks)
    if inner != bracket.inner {
      proof takes_fewer_steps(Bracket { ..bracket, inner }, bracket, photo)
      pending.push(Bracket { ..bracket, inner })
    } else if inner.width() == width and inner.height() == height {
      return true
    } else {
      (first, second) = bracket.split(width, height)
      proof takes_fewer_steps(first, bracket, photo)
      proof takes_fewer_steps(second, bracket, photo)
      pending.push(second)
      pending.push(first)
    }
  }

  false
}

// Returns the size of the bracket's smallest crops of this shape, if it has any.
fn Bracket.least_size(self, shape: Shape) -> Dimensions? {
  proved require is_shape(shape), has_pixels(@inner)
  proved require @outer.left >= 0, @outer.top >= 0, @outer.right < 1 << 31, @outer.bottom < 1 << 31
  claim never panics
  claim if result is some(Dimensions { width, height }) {
    is_within(@inner, @outer)
      and @inner.right - @inner.left <= width < 1 << 31
      and @inner.bottom - @inner.top <= height < 1 << 31
      and has_shape(Rect { left: 0, top: 0, right: width, bottom: height }, shape)
  }

  claim every crop: Rect {
    if is_in(crop, self) and has_shape(crop, shape) {
      result is some(Dimensions { width, height })
        and width <= crop.right - crop.left
        and height <= crop.bottom - crop.top
    }
  }

  if not @outer.contains(@inner) { return none }
  width_for_height = (@inner.height() * shape.width).ceil_div(shape.height)
  least = max(max(@inner.width(), width_for_height), shape.min_width)
  prove every crop: Rect {
    if is_in(crop, self) and has_shape(crop, shape) {
      least <= crop.right - crop.left and is_exact(crop.right - crop.left, shape)
    }
  }

  if least > @outer.width() { return none }

  size = widen_to_exact(least, shape)
  if size.width > @outer.width() or size.height > @outer.height() { return none }
  size
}

// A crop that holds part of a box has to hold all of it. In a crowd, that soon takes in more than
// any crop could hold.
fn take_in_cut_boxes(part: Rect, marks: [Mark]) -> Rect {
  proved require has_pixels(part), every mark in marks { has_pixels(mark.box) }
  claim is_within(part, result)
  claim if result == part { respects_all(part, marks) }
  claim every crop: Rect {
    if is_within(part, crop) and respects_all(crop, marks) { is_within(result, crop) }
  }

  var grown = part
  for mark in marks {
    if mark.forbids(grown) { grown = grown.union(mark.box) }
  }

  grown
}

// Divides the crops of at least this size between two brackets, along the side that lacks the most.
// A crop either makes up half of that on the left or top, or the rest on the right or bottom.
fn Bracket.split(self, width: Int, height: Int) -> (Bracket, Bracket) {
  proved require is_within(@inner, Rect { left: 0, top: 0, right: 1 << 31, bottom: 1 << 31 })
  proved require 0 < @inner.right - @inner.left <= width < 1 << 31
  proved require 0 < @inner.bottom - @inner.top <= height < 1 << 31
  proved require @inner.right - @inner.left < width or @inner.bottom - @inner.top < height
  claim is_narrower(result.0, self) and is_narrower(result.1, self)
  claim every crop: Rect {
    if is_in(crop, self) and width <= crop.right - crop.left and height <= crop.bottom - crop.top {
      is_in(crop, result.0) or is_in(crop, result.1)
    }
  }

  across = width - @inner.width()
  down = height - @inner.height()
  var first = self, second = self
  if across >= down {
    first.inner.left -= across.ceil_div(2)
    second.outer.left = max(@outer.left, first.inner.left + 1)
    second.inner.right = first.inner.left + 1 + width
  } else {
    first.inner.top -= down.ceil_div(2)
    second.outer.top = max(@outer.top, first.inner.top + 1)
    second.inner.bottom = first.inner.top + 1 + height
  }

  (first, second)
}

spec fn is_narrower(part: Bracket, whole: Bracket) -> Bool {
  is_within(whole.inner, part.inner)
    and part.inner != whole.inner
    and is_within(part.outer, whole.outer)
}
