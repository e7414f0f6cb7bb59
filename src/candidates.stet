// Lists the crops that are worth scoring.

part proofs/candidates

import ./exact { Dimensions, has_proportions, is_exact, is_first_exact, widen_to_exact }
import ./fit { corners_within, first_fit, largest_fit }
import ./rect { Rect }
import ./rules { Mark, Shape, is_frame, is_part_of, is_shape, is_within, qualifies, respects_all }

// Sizes go down from the largest that qualifies to half of that, in this many steps.
const size_steps = 8

// A crop slides by about this fraction of its own side at each step.
const slide_divisor = 32

// A crop that's tiny beside its photograph takes longer steps, to have at most this many each way.
const max_slide_steps = 128

// Slides windows of several sizes across the photograph.
pub fn list_candidates(photo: Rect, shape: Shape, marks: [Mark]) -> List<Rect> {
  proved require is_frame(photo), is_shape(shape)
  proved require every mark in marks { is_part_of(mark.box, photo) }
  claim never panics
  claim every crop in result { qualifies(crop, photo, shape, marks) }
  claim every other: Rect {
    if qualifies(other, photo, shape, marks) {
      result.size > 0 and width_of(other) <= width_of(result[0])
    }
  }

  claim every crop in result { 2 * width_of(crop) >= width_of(result[0]) }
  claim every other: Rect {
    if qualifies(other, photo, shape, marks)
        and result.size > 0
        and is_width_to_try(width_of(other), shape, width_of(result[0])) {
      has_near(result, other, photo)
    }
  }

  largest = largest_fit(photo, shape, marks) else return []
  sizes = sizes_to_try(shape, largest.width())
  var candidates: List<Rect> = [largest]
  for at, size in sizes {
    invariant every other: Rect {
      if qualifies(other, photo, shape, marks) and has_width(sizes[..at], width_of(other)) {
        has_near(candidates, other, photo)
      }
    }

    candidates.append(slide_window(photo, size.width, size.height, marks))
  }

  candidates
}

spec fn width_of(rect: Rect) -> Int { rect.right - rect.left }

spec fn has_width(sizes: [Dimensions], width: Int) -> Bool {
  any size in sizes { size.width == width }
}

// The sizes go down by sixteenths of the largest, to half of it. Each is then widened as little as
// the shape needs.
spec fn is_width_to_try(width: Int, shape: Shape, largest: Int) -> Bool {
  any sixteenths in 0..9 {
    is_first_exact(width, max(largest - largest * sixteenths / 16, shape.min_width), shape)
  }
}

// Says whether two crops have the same size, and are less than one step apart each way.
spec fn is_near(a: Rect, b: Rect, photo: Rect) -> Bool {
  a.right - a.left == b.right - b.left
    and a.bottom - a.top == b.bottom - b.top
    and is_under_a_step((a.left - b.left).abs(), a.right - a.left, photo.right - photo.left)
    and is_under_a_step((a.top - b.top).abs(), a.bottom - a.top, photo.bottom - photo.top)
}

// These are NOTES.md's numbers, written out so that a change to the constants above is noticed.
spec fn is_under_a_step(distance: Int, crop_side: Int, photo_side: Int) -> Bool {
  32 * distance < crop_side or 128 * distance < photo_side - crop_side
}

// Where a mark forbids a window, it moves to the first allowed position before the next step, so
// even a narrow gap between boxes gets a crop.
fn slide_window(photo: Rect, width: Int, height: Int, marks: [Mark]) -> List<Rect> {
  proved require is_frame(photo), 0 < width <= photo.right, 0 < height <= photo.bottom
  proved require every mark in marks { is_part_of(mark.box, photo) }
  claim never panics
  claim every crop in result { is_window(crop, photo, width, height, marks) }
  claim every other: Rect {
    if is_window(other, photo, width, height, marks) { has_near(result, other, photo) }
  }

  corners = corners_within(photo, width, height)
  columns = slide_spans(corners.left, corners.right, width)
  rows = slide_spans(corners.top, corners.bottom, height)
  var windows = List<Rect>()
  for across, column in columns {
    invariant every crop in windows { is_window(crop, photo, width, height, marks) }
    invariant every other: Rect {
      if is_window(other, photo, width, height, marks)
          and other.left < reached(columns, across, corners.left) {
        has_near(windows, other, photo)
      }
    }

    for down, row in rows {
      invariant every crop in windows { is_window(crop, photo, width, height, marks) }
      invariant every other: Rect {
        if is_window(other, photo, width, height, marks)
            and (other.left < column.start
              or (other.left < column.end and other.top < reached(rows, down, corners.top))) {
          has_near(windows, other, photo)
        }
      }

      tile = Rect { left: column.start, top: row.start, right: column.end, bottom: row.end }
      if first_fit(marks, width, height, tile) is some(crop) { windows.push(crop) }
    }
  }

  windows
}

spec fn is_window(crop: Rect, photo: Rect, width: Int, height: Int, marks: [Mark]) -> Bool {
  crop.right - crop.left == width
    and crop.bottom - crop.top == height
    and is_within(crop, photo)
    and respects_all(crop, marks)
}

spec fn has_near(windows: [Rect], other: Rect, photo: Rect) -> Bool {
  any window in windows { is_near(window, other, photo) }
}

fn sizes_to_try(shape: Shape, largest: Int) -> List<Dimensions> {
  proved require is_shape(shape), 0 < largest < 1 << 31
  proved require largest >= shape.min_width, is_exact(largest, shape)
  claim never panics
  claim every size in result {
    has_proportions(size, shape) and shape.min_width <= size.width <= largest <= 2 * size.width
  }

  claim every width: Int {
    if is_width_to_try(width, shape, largest) { has_width(result, width) }
  }

  var sizes = List<Dimensions>()
  for step in 0..size_steps + 1 {
    wanted = largest - largest * step / (2 * size_steps)
    sizes.push_unique(widen_to_exact(max(wanted, shape.min_width), shape))
  }

  sizes
}

type Span { start: Int, end: Int }

// Returns where the first `count` spans end.
spec fn reached(spans: [Span], count: Int, start: Int) -> Int {
  if 0 < count <= spans.size { spans[count - 1].end } else { start }
}

// Divides the positions `start..end` into spans. The first, the middle and the last position each
// begin one, so that a crop can be centered, or flush with either edge of the photograph.
fn slide_spans(start: Int, end: Int, crop_side: Int) -> List<Span> {
  require start < end, crop_side > 0
  claim every span in result { start <= span.start and span.end <= end }
  claim every at, span in result { span.start == reached(result, at, start) }
  claim reached(result, result.size, start) == end
  claim every span in result {
    is_under_a_step(span.end - 1 - span.start, crop_side, end - 1 - start + crop_side)
  }

  room = end - 1 - start
  steps = min(min((room * slide_divisor).ceil_div(crop_side).round_up(2), max_slide_steps), room)
  prove every step in 0..steps {
    is_under_a_step(
      room * (step + 1) / steps - room * step / steps - 1,
      crop_side,
      room + crop_side,
    )
  } by {
    spans_are_short(room, steps, step, crop_side)
  }

  var spans = List.filled_by(steps, step => Span {
    start: start + room * step / steps,
    end: start + room * (step + 1) / steps,
  })

  spans.push(Span { start: end - 1, end })
  spans
}
