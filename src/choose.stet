// Takes one shape through the steps that README.md describes.

import ./candidates { list_candidates }
import ./interest { InterestMap }
import ./margin { make_room }
import ./promises {
  Choice, Selection, every_crop_qualifies, has_crops_up_to, is_best_first_and_distinct, is_best_of,
  is_unavailable_only_if_it_must_be, leaves_out_only_what_it_must,
  leaves_out_the_same_at_any_margin, leaves_the_margin, matches_list, settled_by,
  shows_just_the_kept, windows_of,
}
import ./ranking { Crop, best_distinct }
import ./rect { Rect }
import ./rules { Mark, Shape, is_frame, is_part_of, is_shape, qualifies }
import ./score { Scorer }
import ./subjects { list_left_out, settle, why_unavailable }

pub fn choose_for_shape(
  map: Frozen<InterestMap>,
  photo: Rect,
  shape: Shape,
  marks: [Mark],
  count: Int,
  margin: Int,
) -> Choice {
  proved require is_frame(photo), is_shape(shape), count > 0, margin >= 0
  proved require every mark in marks { is_part_of(mark.box, photo) }
  claim every_crop_qualifies(result, photo, shape, marks)
  claim is_unavailable_only_if_it_must_be(result, photo, shape, marks)
  claim has_crops_up_to(result, count)
  claim leaves_out_only_what_it_must(result, photo, shape, marks)
  claim shows_just_the_kept(result, marks)
  claim leaves_the_margin(result, photo, shape, marks, margin)
  claim leaves_out_the_same_at_any_margin(result, photo, shape, marks)
  claim is_best_first_and_distinct(result, photo)
  claim is_best_of(
    result,
    windows_of(result, photo, shape, marks, margin),
    Scorer(map, settled_by(result, marks)),
    photo,
    count,
  )

  // The margin only narrows the candidates. It has no say in what's kept, or in a crop's score.
  left_out = list_left_out(photo, shape, marks)
  settled = settle(marks, left_out)
  scorer = Scorer(map, settled)
  candidates = list_candidates(photo, shape, make_room(photo, shape, settled, margin))
  if candidates.is_empty() { return :unavailable(why_unavailable(photo, shape, marks)) }

  // Settling makes each kept box essential, so a crop that qualifies shows just those.
  prove every area in candidates { qualifies(area, photo, shape, settled) }
  prove every area in candidates { matches_list(area, marks, left_out) }

  scored = candidates.map(area => Crop { area, score: scorer.score(area) })
  :available(Selection { crops: best_distinct(scored, photo, count), left_out })
}
