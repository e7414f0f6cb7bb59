// Picks the best of the scored crops, passing over near copies of better ones.

import ./rect { Rect }

// A higher score is better. Scores compare crops of one photograph, and mean nothing beyond it.
pub data Crop { area: Rect, score: Int }

spec fn size_of(rect: Rect) -> Int {
  max(rect.right - rect.left, 0) * max(rect.bottom - rect.top, 0)
}

spec fn overlap_of(a: Rect, b: Rect) -> Int {
  across = min(a.right, b.right) - max(a.left, b.left)
  down = min(a.bottom, b.bottom) - max(a.top, b.top)
  max(across, 0) * max(down, 0)
}

// Two crops are distinct if they share at most two thirds of the area that they cover together.
pub spec fn are_distinct(a: Rect, b: Rect) -> Bool {
  3 * overlap_of(a, b) <= 2 * (size_of(a) + size_of(b) - overlap_of(a, b))
}

// Says whether the crops come best first, and are all distinct.
pub spec fn is_ranked(crops: [Crop]) -> Bool {
  every j in 0..crops.size {
    every i in 0..j {
      crops[i].score >= crops[j].score and are_distinct(crops[i].area, crops[j].area)
    }
  }
}

// A crop is only passed over for a near copy that's as good, or for a full list that's all as good.
spec fn is_accounted_for(crop: Crop, best: [Crop], count: Int) -> Bool {
  best.has(crop)
    or (any kept in best {
      kept.score >= crop.score and not are_distinct(kept.area, crop.area)
    })
    or (best.size == count and every kept in best { kept.score >= crop.score })
}

fn is_near_copy(a: Rect, b: Rect) -> Bool {
  claim result == not are_distinct(a, b)

  shared_area = a.intersection(b).area()
  5 * shared_area > 2 * (a.area() + b.area())
}

// Returns up to `count` of the crops. Of those that score alike, the nearest to the photograph's
// center goes first.
pub fn best_distinct(take crops: List<Crop>, photo: Rect, count: Int) -> List<Crop> {
  proved require count > 0
  claim is_ranked(result)
  claim result.size <= count and (result.size > 0) == ((old crops).size > 0)
  claim every crop in result { (old crops).has(crop) }

  claim every crop in old crops { is_accounted_for(crop, result, count) }

  crops.sort_by_int(crop => distance_off_center(crop.area, photo))
  crops.sort_with((a, b) => a.score > b.score)

  var best = List<Crop>()
  for at, crop in crops {
    invariant every kept in best {
      every i in at..crops.size { kept.score >= crops[i].score }
    }

    invariant every i in 0..at { is_accounted_for(crops[i], best, count) }

    if best.size == count { break }
    if not best.any(kept => is_near_copy(kept.area, crop.area)) { best.push(crop) }
  }

  best
}

// This is in half pixels, across plus down.
fn distance_off_center(crop: Rect, photo: Rect) -> Int {
  across = crop.left + crop.right - photo.left - photo.right
  down = crop.top + crop.bottom - photo.top - photo.bottom
  across.abs() + down.abs()
}
