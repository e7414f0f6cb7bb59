// Chooses crops of several shapes for a news photo, keeping the editor's marked subjects whole.

import ./src/candidates { list_candidates }
import ./src/interest { InterestMap }
import ./src/margin { is_roomiest, make_room }
import ./src/photo { Photo }
import ./src/ranking { Crop, best_distinct, is_accounted_for, is_ranked }
import ./src/rect { Rect }
import ./src/request { Problem, check_request, frame_of, is_true_of, is_well_formed }
import ./src/rules { Mark, Shape, are_apart, is_frame, is_part_of, is_shape, is_within, qualifies }
import ./src/score { Scorer }
import ./src/subjects {
  LeftOut, Reason, is_justified, is_listed, is_why_unavailable, list_left_out, settle,
  why_unavailable,
}

// The crops come best first, and there's at least one. The wanted boxes that they leave out are in
// the caller's order.
pub data Selection { crops: List<Crop>, left_out: List<LeftOut> }

// The answer for one shape.
pub type Choice = available(Selection) | unavailable(Reason)

// Returns a choice for each shape, in order, with up to `count` crops. They leave `margin` pixels
// around the boxes that the shape keeps, or as much of that as any crop could.
export fn choose_crops(
  image: Photo,
  shapes: [Shape],
  marks: [Mark],
  count: Int,
  margin: Int = 0,
) -> List<Choice> fails Problem {
  spec whole = frame_of(image)

  claim terminates
  claim succeeds == is_well_formed(image, shapes, marks, count, margin)
  claim if fails problem { is_true_of(problem, image, shapes, marks, count, margin) }
  claim if succeeds {
    result.size == shapes.size
      and every i in 0..shapes.size { is_right(result[i], whole, shapes[i], marks, count) }
  }

  claim if succeeds {
    every i in 0..shapes.size { keeps_margin(result[i], whole, shapes[i], marks, margin) }
  }

  claim if succeeds {
    every i in 0..shapes.size {
      if result[i] is :available(selection) {
        selection.left_out == list_left_out(whole, shapes[i], marks)
      }
    }
  }

  claim if succeeds {
    every i in 0..shapes.size {
      is_best_of(
        result[i],
        list_candidates(
          whole,
          shapes[i],
          make_room(whole, shapes[i], settle(marks, left_out_of(result[i])), margin),
        ),
        Scorer(Frozen.of(InterestMap(image)), settle(marks, left_out_of(result[i]))),
        whole,
        count,
      )
    }
  }

  check_request(image, shapes, marks, count, margin)
  map = Frozen.of(InterestMap(image))
  shapes.map(shape => choose_for_shape(map, image.bounds(), shape, marks, count, margin))
}

spec fn is_right(choice: Choice, whole: Rect, shape: Shape, marks: [Mark], count: Int) -> Bool {
  match choice {
    :available(Selection { crops, left_out }) => {
      1 <= crops.size <= count
        and is_ranked(crops, whole)
        and is_justified(left_out, whole, shape, marks)
        and every crop in crops {
          qualifies(crop.area, whole, shape, marks)
            and shows_just_the_kept(crop.area, marks, left_out)
        }
    }
    :unavailable(reason) => {
      (every area: Rect { not qualifies(area, whole, shape, marks) })
        and is_why_unavailable(reason, whole, shape, marks)
    }
  }
}

// A wanted box that's listed is wholly out of the crop, and any other is wholly in it.
spec fn shows_just_the_kept(area: Rect, marks: [Mark], left_out: [LeftOut]) -> Bool {
  every at, mark in marks {
    if mark.protection is :wanted {
      if is_listed(left_out, at) { are_apart(mark.box, area) } else { is_within(mark.box, area) }
    }
  }
}

// Every crop leaves the margin around the boxes that its shape keeps, or as much as any could.
spec fn keeps_margin(
  choice: Choice,
  whole: Rect,
  shape: Shape,
  marks: [Mark],
  margin: Int,
) -> Bool {
  :available(Selection { crops, left_out }) = choice else return true
  every crop in crops {
    is_roomiest(crop.area, whole, shape, settle(marks, left_out), margin)
  }
}

// The harm: a shape loses no subject if there's a rectangle that could have shown them all.
pub proof fn nothing_is_lost_needlessly(
  choice: Choice,
  area: Rect,
  whole: Rect,
  shape: Shape,
  marks: [Mark],
  count: Int,
) {
  require is_right(choice, whole, shape, marks, count), qualifies(area, whole, shape, marks)
  require every mark in marks { mark.protection is :uncut or is_within(mark.box, area) }
  claim choice is :available(selection) and selection.left_out.is_empty()
}

// The harm: asking for a margin loses no shape or subject, and changes no reason or score.
pub fn a_margin_costs_nothing(
  image: Photo,
  shapes: [Shape],
  marks: [Mark],
  count: Int,
  margin: Int,
) -> ProofOnly<Bool> {
  claim if succeeds { result }

  plain = choose_crops(image, shapes, marks, count)
  roomy = choose_crops(image, shapes, marks, count, margin)
  prove every i in 0..shapes.size { (plain[i] is :available(_)) == (roomy[i] is :available(_)) }

  proof_only(every i in 0..shapes.size { agree(plain[i], roomy[i]) })
}

spec fn agree(a: Choice, b: Choice) -> Bool {
  :available(first) = a else return a == b
  :available(second) = b else return false
  first.left_out == second.left_out and every crop in first.crops {
    every other in second.crops { crop.area != other.area or crop.score == other.score }
  }
}

spec fn left_out_of(choice: Choice) -> [LeftOut] {
  :available(selection) = choice else return []
  selection.left_out
}

// Each crop is a window that was tried, with its own score. Any other window was passed over for a
// near copy that's as good, or because the list is full of crops that are.
spec fn is_best_of(choice: Choice, tried: [Rect], scorer: Scorer, whole: Rect, count: Int) -> Bool {
  :available(Selection { crops, .. }) = choice else return tried.is_empty()
  (every crop in crops {
    tried.has(crop.area) and crop.score == scorer.score(crop.area)
  })
    and every area in tried {
      is_accounted_for(Crop { area, score: scorer.score(area) }, crops, whole, count)
    }
}

fn choose_for_shape(
  map: Frozen<InterestMap>,
  whole: Rect,
  shape: Shape,
  marks: [Mark],
  count: Int,
  margin: Int,
) -> Choice {
  proved require is_frame(whole), is_shape(shape), count > 0, margin >= 0
  proved require every mark in marks { is_part_of(mark.box, whole) }
  claim is_right(result, whole, shape, marks, count)
  claim keeps_margin(result, whole, shape, marks, margin)
  claim if result is :available(selection) {
    selection.left_out == list_left_out(whole, shape, marks)
  }

  claim is_best_of(
    result,
    list_candidates(
      whole,
      shape,
      make_room(whole, shape, settle(marks, left_out_of(result)), margin),
    ),
    Scorer(map, settle(marks, left_out_of(result))),
    whole,
    count,
  )

  // The margin only narrows the candidates. It has no say in what's kept, or in a crop's score.
  left_out = list_left_out(whole, shape, marks)
  settled = settle(marks, left_out)
  scorer = Scorer(map, settled)
  candidates = list_candidates(whole, shape, make_room(whole, shape, settled, margin))
  if candidates.is_empty() { return :unavailable(why_unavailable(whole, shape, marks)) }

  scored = candidates.map(area => Crop { area, score: scorer.score(area) })
  :available(Selection { crops: best_distinct(scored, whole, count), left_out })
}
