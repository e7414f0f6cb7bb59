// Checks a request before any work is done on it.

import ./photo { Photo, max_side }
import ./rect { Rect }
import ./rules { Mark, Shape, is_part_of, is_shape }

// Why a call was refused. A number is a position in the caller's list, from 0.
pub type Problem = bad_photo | bad_shape(Size) | bad_mark(Size) | bad_count | bad_margin

pub fn check_request(image: Photo, shapes: [Shape], marks: [Mark], count: Int, margin: Int)
    fails Problem {
  claim never panics
  claim succeeds == is_well_formed(image, shapes, marks, count, margin)
  claim if fails problem { is_true_of(problem, image, shapes, marks, count, margin) }

  if not image.is_valid() { fail :bad_photo }
  for at, shape in shapes {
    has_ratio = 1 <= shape.width <= max_side and 1 <= shape.height <= max_side
    if not has_ratio or shape.min_width < 0 { fail :bad_shape(at) }
  }

  for at, mark in marks {
    if mark.box.is_empty() or not image.bounds().contains(mark.box) { fail :bad_mark(at) }
  }

  if count < 1 { fail :bad_count }
  if margin < 0 { fail :bad_margin }
}

// This is the claims' own copy of `Photo.bounds`, which they judge.
pub spec fn frame_of(image: Photo) -> Rect {
  Rect { left: 0, top: 0, right: image.width, bottom: image.height }
}

spec fn is_photo(image: Photo) -> Bool {
  0 < image.width < 1 << 31
    and 0 < image.height < 1 << 31
    and image.stride >= 4 * image.width
    and image.pixels.size >= (image.height - 1) * image.stride + 4 * image.width
}

pub spec fn is_well_formed(
  image: Photo,
  shapes: [Shape],
  marks: [Mark],
  count: Int,
  margin: Int,
) -> Bool {
  is_photo(image)
    and (every shape in shapes { is_shape(shape) })
    and (every mark in marks { is_part_of(mark.box, frame_of(image)) })
    and count > 0
    and margin >= 0
}

// A refusal names a part that really is malformed. The Go package indexes its lists by `at`.
pub spec fn is_true_of(
  problem: Problem,
  image: Photo,
  shapes: [Shape],
  marks: [Mark],
  count: Int,
  margin: Int,
) -> Bool {
  match problem {
    :bad_photo => not is_photo(image)
    :bad_shape(at) => at < shapes.size and not is_shape(shapes[at])
    :bad_mark(at) => at < marks.size and not is_part_of(marks[at].box, frame_of(image))
    :bad_count => count < 1
    :bad_margin => margin < 0
  }
}
