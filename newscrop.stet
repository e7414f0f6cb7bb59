// Chooses crops of several shapes for a news photo, keeping the editor's marked subjects whole.

import ./src/candidates { list_candidates }
import ./src/interest { InterestMap }
import ./src/photo { Photo, max_side }
import ./src/ranking { Crop, best_distinct, is_accounted_for, is_ranked }
import ./src/rect { Rect }
import ./src/rules { Mark, Shape, is_frame, is_part_of, is_shape, qualifies }
import ./src/score { Scorer }
import ./src/subjects { Reason, is_why_unavailable, why_unavailable }

// The answer for one shape. Available crops come best first, and there's at least one.
pub type Choice = available(List<Crop>) | unavailable(Reason)

// Why a call was refused. A number is a position in the caller's list, from 0.
pub type Problem = bad_photo | bad_shape(Size) | bad_mark(Size) | bad_count

// Returns a choice for each shape, in order, with up to `count` crops.
export fn choose_crops(image: Photo, shapes: [Shape], marks: [Mark], count: Int) -> List<Choice>
    fails Problem {
  spec whole = Rect { left: 0, top: 0, right: image.width, bottom: image.height }

  claim terminates
  claim succeeds == is_well_formed(image, shapes, marks, count)
  claim if fails problem { is_true_of(problem, image, shapes, marks, count) }
  claim if succeeds {
    result.size == shapes.size
      and every i in 0..shapes.size { is_right(result[i], whole, shapes[i], marks, count) }
  }

  claim if succeeds {
    every i in 0..shapes.size {
      is_best_of(
        result[i],
        list_candidates(whole, shapes[i], marks),
        Scorer(InterestMap(image), marks),
        whole,
        count,
      )
    }
  }

  check_request(image, shapes, marks, count)
  scorer = Scorer(InterestMap(image), marks)
  shapes.map(shape => choose_for_shape(scorer, image.bounds(), shape, marks, count))
}

spec fn is_right(choice: Choice, whole: Rect, shape: Shape, marks: [Mark], count: Int) -> Bool {
  match choice {
    :available(crops) => {
      1 <= crops.size <= count
        and is_ranked(crops, whole)
        and every crop in crops { qualifies(crop.area, whole, shape, marks) }
    }
    :unavailable(reason) => {
      (every area: Rect { not qualifies(area, whole, shape, marks) })
        and is_why_unavailable(reason, whole, shape, marks)
    }
  }
}

// Each crop is a window that was tried, with its own score. Any other window was passed over for a
// near copy that's as good, or because the list is full of crops that are.
spec fn is_best_of(choice: Choice, tried: [Rect], scorer: Scorer, whole: Rect, count: Int) -> Bool {
  :available(crops) = choice else return tried.is_empty()
  (every crop in crops {
    tried.has(crop.area) and crop.score == scorer.score(crop.area)
  })
    and every area in tried {
      is_accounted_for(Crop { area, score: scorer.score(area) }, crops, whole, count)
    }
}

fn choose_for_shape(
  scorer: Scorer,
  whole: Rect,
  shape: Shape,
  marks: [Mark],
  count: Int,
) -> Choice {
  proved require is_frame(whole), is_shape(shape), count > 0
  proved require every mark in marks { is_part_of(mark.box, whole) }
  claim is_right(result, whole, shape, marks, count)
  claim is_best_of(result, list_candidates(whole, shape, marks), scorer, whole, count)

  candidates = list_candidates(whole, shape, marks)
  if candidates.is_empty() { return :unavailable(why_unavailable(whole, shape, marks)) }

  scored = candidates.map(area => Crop { area, score: scorer.score(area) })
  :available(best_distinct(scored, whole, count))
}

spec fn is_photo(image: Photo) -> Bool {
  0 < image.width < 1 << 31
    and 0 < image.height < 1 << 31
    and image.stride >= 4 * image.width
    and image.pixels.size >= (image.height - 1) * image.stride + 4 * image.width
}

spec fn is_well_formed(image: Photo, shapes: [Shape], marks: [Mark], count: Int) -> Bool {
  whole = Rect { left: 0, top: 0, right: image.width, bottom: image.height }
  is_photo(image)
    and (every shape in shapes { is_shape(shape) })
    and (every mark in marks { is_part_of(mark.box, whole) })
    and count > 0
}

// A refusal names a part that really is malformed. The Go package indexes its lists by `at`.
spec fn is_true_of(
  problem: Problem,
  image: Photo,
  shapes: [Shape],
  marks: [Mark],
  count: Int,
) -> Bool {
  whole = Rect { left: 0, top: 0, right: image.width, bottom: image.height }
  match problem {
    :bad_photo => not is_photo(image)
    :bad_shape(at) => at < shapes.size and not is_shape(shapes[at])
    :bad_mark(at) => at < marks.size and not is_part_of(marks[at].box, whole)
    :bad_count => count < 1
  }
}

fn check_request(image: Photo, shapes: [Shape], marks: [Mark], count: Int) fails Problem {
  claim never panics
  claim succeeds == is_well_formed(image, shapes, marks, count)
  claim if fails problem { is_true_of(problem, image, shapes, marks, count) }

  if not image.is_valid() { fail :bad_photo }
  for at, shape in shapes {
    has_ratio = 1 <= shape.width <= max_side and 1 <= shape.height <= max_side
    if not has_ratio or shape.min_width < 0 { fail :bad_shape(at) }
  }

  for at, mark in marks {
    if mark.box.is_empty() or not image.bounds().contains(mark.box) { fail :bad_mark(at) }
  }

  if count < 1 { fail :bad_count }
}
