// Lists the crops that are worth scoring.

import ./fit { corners_within, first_fit, largest_fit }
import ./rect { Rect }
import ./rules { Mark, Shape, has_pixels, qualifies }

// Sizes go down from the largest that qualifies to half of that, in this many steps.
const size_steps = 8

// A crop slides by about this fraction of its own side at each step.
const slide_divisor = 32

// A crop that's tiny beside its photograph takes longer steps, to have at most this many each way.
const max_slide_steps = 128

// Slides windows of several sizes across the photograph. Where a mark forbids a window, it moves to
// the first allowed position before the next step, so even a narrow gap between boxes gets a crop.
pub fn list_candidates(photo: Rect, shape: Shape, marks: [Mark]) -> List<Rect> {
  proved require has_pixels(photo), shape.width > 0, shape.height > 0
  proved require every mark in marks { has_pixels(mark.box) }
  claim every crop in result { qualifies(crop, photo, shape, marks) }
  claim every other: Rect {
    if qualifies(other, photo, shape, marks) { result.size > 0 }
  }

  largest = largest_fit(photo, shape, marks) else return []
  var candidates: List<Rect> = [largest]
  for width in widths_to_try(shape, largest.width()) {
    height = shape.height_for(width) else panic("each width is a multiple of the shape's least")
    corners = corners_within(photo, width, height)
    rows = slide_spans(corners.top, corners.bottom, height)
    for column in slide_spans(corners.left, corners.right, width) {
      for row in rows {
        tile = Rect { left: column.start, top: row.start, right: column.end, bottom: row.end }
        if first_fit(marks, width, height, tile) is some(crop) { candidates.push(crop) }
      }
    }
  }

  candidates
}

// Only multiples of the shape's width, in lowest terms, have exactly its proportions.
fn widths_to_try(shape: Shape, largest: Int) -> List<Int> {
  proved require shape.width > 0, shape.height > 0, largest > 0
  claim every width in result { width > 0 and width >= shape.min_width }

  unit = shape.width / shape.width.gcd(shape.height)
  var widths = List<Int>()
  for step in 0..=size_steps {
    wanted = largest - largest * step / (2 * size_steps)
    widths.push_unique(max(wanted, shape.min_width).round_up(unit))
  }

  widths
}

type Span { start: Int, end: Int }

// Divides the positions `start..end` into spans. The first, the middle and the last position each
// begin one, so that a crop can be centered, or flush with either edge of the photograph.
fn slide_spans(start: Int, end: Int, crop_side: Int) -> List<Span> {
  require start < end, crop_side > 0
  claim every span in result { start <= span.start and span.end <= end }

  room = end - 1 - start
  steps = min(min((room * slide_divisor).ceil_div(crop_side).round_up(2), max_slide_steps), room)
  var spans = List.filled_by(steps, step => Span {
    start: start + room * step / steps,
    end: start + room * (step + 1) / steps,
  })

  spans.push(Span { start: end - 1, end })
  spans
}
