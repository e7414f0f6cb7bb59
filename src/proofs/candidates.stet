// The arithmetic behind the claims in candidates.stet.

part of candidates

proof fn spans_are_short(room: Int, steps: Int, step: Int, crop_side: Int) {
  require 0 <= step < steps <= room, crop_side > 0
  require steps == room or steps >= 128 or steps * crop_side >= 32 * room

  spec distance = room * (step + 1) / steps - room * step / steps - 1
  claim is_under_a_step(distance, crop_side, room + crop_side)

  // The room is shared evenly, so a span is less than one position longer than its exact share.
  prove distance * steps < room
}
