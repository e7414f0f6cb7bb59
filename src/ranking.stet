// Picks the best of the scored crops, passing over near copies of better ones.

import ./rect { Rect }
import ./rules { is_frame, is_in_range, is_part_of }

// A higher score is better. Scores compare one shape's crops, and mean nothing beyond them.
pub data Crop { area: Rect, score: Int }

spec fn size_of(rect: Rect) -> Int {
  max(rect.right - rect.left, 0) * max(rect.bottom - rect.top, 0)
}

spec fn overlap_of(a: Rect, b: Rect) -> Int {
  across = min(a.right, b.right) - max(a.left, b.left)
  down = min(a.bottom, b.bottom) - max(a.top, b.top)
  max(across, 0) * max(down, 0)
}

// Two crops are distinct if they share at most two thirds of the area that they cover together.
pub spec fn are_distinct(a: Rect, b: Rect) -> Bool {
  3 * overlap_of(a, b) <= 2 * (size_of(a) + size_of(b) - overlap_of(a, b))
}

// How far apart two rectangles' centers are, in half pixels, across plus down.
spec fn centers_apart(a: Rect, b: Rect) -> Int {
  ((a.left + a.right) - (b.left + b.right)).abs() + ((a.top + a.bottom) - (b.top + b.bottom)).abs()
}

// Says whether `a` scores higher than `b`, or the same and is no farther from the center.
spec fn is_as_good(a: Crop, b: Crop, photo: Rect) -> Bool {
  a.score > b.score
    or (a.score == b.score and centers_apart(a.area, photo) <= centers_apart(b.area, photo))
}

// Says whether the crops come best first, and are all distinct.
pub spec fn is_ranked(crops: [Crop], photo: Rect) -> Bool {
  every j in 0..crops.size {
    every i in 0..j {
      is_as_good(crops[i], crops[j], photo) and are_distinct(crops[i].area, crops[j].area)
    }
  }
}

// A crop is only passed over for a near copy that's as good, or for a full list that's all as good.
pub spec fn is_accounted_for(crop: Crop, best: [Crop], photo: Rect, count: Int) -> Bool {
  best.has(crop)
    or (any kept in best {
      is_as_good(kept, crop, photo) and not are_distinct(kept.area, crop.area)
    })
    or (best.size == count and every kept in best { is_as_good(kept, crop, photo) })
}

spec fn is_measurable(rect: Rect) -> Bool { is_in_range(rect) and size_of(rect) <= 1 << 54 }

fn is_near_copy(a: Rect, b: Rect) -> Bool {
  proved require is_measurable(a), is_measurable(b)
  claim never panics
  claim result == not are_distinct(a, b)

  prove overlap_of(a, b) <= size_of(a)
  shared_area = a.intersection(b).area()
  prove shared_area == overlap_of(a, b) and a.area() == size_of(a) and b.area() == size_of(b)

  // Together they cover a + b - shared. Sharing over two thirds of that is
  // 3 * shared > 2 * (a + b - shared), which is this with `shared` moved to one side.
  5 * shared_area > 2 * (a.area() + b.area())
}

// Returns up to `count` of the crops. Of those that score alike, the nearest to the photograph's
// center goes first.
pub fn best_distinct(take crops: List<Crop>, photo: Rect, count: Int) -> List<Crop> {
  proved require count > 0, is_frame(photo), every crop in crops { is_part_of(crop.area, photo) }
  claim never panics
  claim is_ranked(result, photo)
  claim result.size <= count and (result.size > 0) == ((old crops).size > 0)
  claim every crop in result { (old crops).has(crop) }

  claim every crop in old crops { is_accounted_for(crop, result, photo, count) }

  sort_best_first(edit crops, photo)

  prove every crop in crops { is_measurable(crop.area) }

  var best = List<Crop>()
  for at, crop in crops {
    invariant every kept in best { is_measurable(kept.area) }
    invariant every kept in best {
      every i in at..crops.size { is_as_good(kept, crops[i], photo) }
    }

    invariant every i in 0..at { is_accounted_for(crops[i], best, photo, count) }

    if best.size == count { break }
    if not best.any(kept => is_near_copy(kept.area, crop.area)) { best.push(crop) }
  }

  best
}

// The second sort is stable, so crops that score alike stay in the first one's order.
fn sort_best_first(edit crops: [Crop], photo: Rect) {
  proved require is_frame(photo), every crop in crops { is_part_of(crop.area, photo) }
  claim is_permutation(crops, old crops)
  claim every j in 0..crops.size {
    every i in 0..j { is_as_good(crops[i], crops[j], photo) }
  }

  crops.sort_by_int(crop => distance_off_center(crop.area, photo))
  prove every j in 0..crops.size {
    every i in 0..j {
      centers_apart(crops[i].area, photo) <= centers_apart(crops[j].area, photo)
    }
  }

  crops.sort_with((a, b) => a.score > b.score)
}

fn distance_off_center(crop: Rect, photo: Rect) -> Int {
  claim result == centers_apart(crop, photo)

  across = crop.left + crop.right - photo.left - photo.right
  down = crop.top + crop.bottom - photo.top - photo.bottom
  across.abs() + down.abs()
}
