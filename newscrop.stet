// Chooses crops of several shapes for a news photo, keeping the editor's marked subjects whole.
//
// This file has the entry point and what it promises, in the order of README.md's list. The terms
// are defined in src/promises.stet and src/request.stet.

import ./src/choose { choose_for_shape }
import ./src/interest { InterestMap }
import ./src/photo { Photo }
import ./src/promises {
  Choice, agree, every_crop_qualifies, has_crops_up_to, is_best_first_and_distinct, is_best_of,
  is_unavailable_only_if_it_must_be, leaves_out_only_what_it_must,
  leaves_out_the_same_at_any_margin, leaves_the_margin, settled_by, shows_just_the_kept, windows_of,
}
import ./src/rect { Rect }
import ./src/request { Problem, check_request, frame_of, is_true_of, is_well_formed }
import ./src/rules { Mark, Shape, is_within, qualifies }
import ./src/score { Scorer }

// Returns a choice for each shape, in order, with up to `count` crops. They leave `margin` pixels
// around the boxes that the shape keeps, or as much of that as any crop could.
export fn choose_crops(
  image: Photo,
  shapes: [Shape],
  marks: [Mark],
  count: Int,
  margin: Int = 0,
) -> List<Choice> fails Problem {
  spec photo = frame_of(image)

  // Requests
  claim terminates
  claim succeeds == is_well_formed(image, shapes, marks, count, margin)
  claim if fails problem { is_true_of(problem, image, shapes, marks, count, margin) }
  claim if succeeds { result.size == shapes.size }

  // Crops and boxes
  claim if succeeds {
    every i, shape in shapes {
      every_crop_qualifies(result[i], photo, shape, marks)
        and is_unavailable_only_if_it_must_be(result[i], photo, shape, marks)
        and has_crops_up_to(result[i], count)
        and leaves_out_only_what_it_must(result[i], photo, shape, marks)
        and shows_just_the_kept(result[i], marks)
    }
  }

  // Margins
  claim if succeeds {
    every i, shape in shapes {
      leaves_the_margin(result[i], photo, shape, marks, margin)
        and leaves_out_the_same_at_any_margin(result[i], photo, shape, marks)
    }
  }

  // Which crops you get
  claim if succeeds {
    every i, shape in shapes {
      is_best_first_and_distinct(result[i], photo)
        and is_best_of(
          result[i],
          windows_of(result[i], photo, shape, marks, margin),
          Scorer(Frozen.of(InterestMap(image)), settled_by(result[i], marks)),
          photo,
          count,
        )
    }
  }

  check_request(image, shapes, marks, count, margin)
  map = Frozen.of(InterestMap(image))
  shapes.map(shape => choose_for_shape(map, image.bounds(), shape, marks, count, margin))
}

// The harm: a shape loses no subject if there's a rectangle that could have shown them all.
pub proof fn nothing_is_lost_needlessly(
  choice: Choice,
  area: Rect,
  photo: Rect,
  shape: Shape,
  marks: [Mark],
) {
  require is_unavailable_only_if_it_must_be(choice, photo, shape, marks)
  require leaves_out_only_what_it_must(choice, photo, shape, marks)
  require qualifies(area, photo, shape, marks)
  require every mark in marks { mark.protection is :uncut or is_within(mark.box, area) }
  claim choice is :available(selection) and selection.left_out.is_empty()
}

// The harm: asking for a margin loses no shape or subject, and changes no reason or score.
pub fn a_margin_costs_nothing(
  image: Photo,
  shapes: [Shape],
  marks: [Mark],
  count: Int,
  margin: Int,
) -> ProofOnly<Bool> {
  claim if succeeds { result }

  plain = choose_crops(image, shapes, marks, count)
  roomy = choose_crops(image, shapes, marks, count, margin)
  prove every i in 0..shapes.size { (plain[i] is :available(_)) == (roomy[i] is :available(_)) }

  proof_only(every i in 0..shapes.size { agree(plain[i], roomy[i]) })
}
