// Says how good a crop is. Scores only rank crops, and no rule depends on them.

import ./interest { InterestMap }
import ./rect { Rect }
import ./rules { Mark, is_envelope_of, envelope_of }

// Each term of a score is a share of the whole photograph's, or of the envelope's, times one of
// these weights.

// Interest in the middle of a crop counts extra.
const middle_weight = 0.5

// Area has a price, so a crop leaves out surroundings that are much duller than average.
const area_weight = 0.6

// Detail along a crop's edges is something that's been sliced.
const slice_weight = 16.0

// Slicing with the top edge costs this many times more, since that's the one that takes off heads.
const top_edge_factor = 3

// The envelope around the subjects belongs in the middle, and not pressed against an edge.
const envelope_weight = 0.2

// The middle of a crop is measured by nested frames, which leave out this many eighths of it on
// each side.
const frame_margins = [1, 2, 3]

// Detail is sliced if it's within this fraction of the photograph's longer side from an edge.
const slice_divisor = 128

// But it has to be within this fraction of the crop's own side too. Otherwise the edges of a narrow
// crop would charge for the subject in its middle, and an empty crop would score higher.
const crop_slice_divisor = 32

// Each shape has its own scorer, since each keeps its own boxes. They share one map.
pub type Scorer { map: Frozen<InterestMap>, total_interest: Int, slice_reach: Int, envelope: Rect? }

pub fn Scorer.new(take map: Frozen<InterestMap>, marks: [Mark]) -> Scorer {
  claim is_envelope_of(result.envelope, marks)

  total_interest = map.interest.sum(map.bounds)
  slice_reach = max(map.bounds.width(), map.bounds.height()).ceil_div(slice_divisor)
  Scorer { map, total_interest, slice_reach, envelope: envelope_of(marks) }
}

// Returns a score in millionths, where higher is better. It may be negative.
pub fn Scorer.score(self, crop: Rect) -> Int {
  require not crop.is_empty(), @map.bounds.contains(crop)

  score = share(@map.interest.sum(crop), @total_interest)
    + @framing(crop)
    - area_weight * share(crop.area(), @map.bounds.area())
    - slice_weight * share(@sliced_detail(crop), @total_interest)

  (score * 1e6).round().to_int() else panic("every share is of a whole that isn't 0")
}

// Rewards the interest and the envelope once for each inner frame that holds them.
fn Scorer.framing(self, crop: Rect) -> F64 {
  var total = 0.0
  for eighths in frame_margins {
    frame = crop.grown_by(-(crop.width() * eighths / 8), -(crop.height() * eighths / 8))
    total += middle_weight * share(@map.interest.sum(frame), @total_interest)
    if @envelope is some(envelope) {
      total += envelope_weight * share(envelope.intersection(frame).area(), envelope.area())
    }
  }

  total / F64(frame_margins.size)
}

// Adds up the detail on both sides of each edge. An edge of the photograph itself slices nothing.
fn Scorer.sliced_detail(self, crop: Rect) -> Int {
  bounds = @map.bounds
  var detail = 0
  for x in [crop.left, crop.right] {
    strip = Rect { ..crop, left: x, right: x }.grown_by(@reach_within(crop.width()), 0)
    if bounds.left < x < bounds.right { detail += @map.detail.sum(strip.intersection(bounds)) }
  }

  for (y, factor) in [(crop.top, top_edge_factor), (crop.bottom, 1)] {
    strip = Rect { ..crop, top: y, bottom: y }.grown_by(0, @reach_within(crop.height()))
    if bounds.top < y < bounds.bottom {
      detail += factor * @map.detail.sum(strip.intersection(bounds))
    }
  }

  detail
}

fn Scorer.reach_within(self, crop_side: Int) -> Int {
  (crop_side / crop_slice_divisor).clamp(1, @slice_reach)
}

fn share(part: Int, whole: Int) -> F64 { F64(part) / F64(whole) }
