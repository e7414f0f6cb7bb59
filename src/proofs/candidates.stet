// The arithmetic behind the claims in candidates.stet.

part of candidates

proof fn spans_are_short(room: Int, steps: Int, step: Int, crop_side: Int) {
  require 0 <= step < steps <= room, crop_side > 0
  require steps == room or steps >= 128 or steps * crop_side >= 32 * room

  spec distance = room * (step + 1) / steps - room * step / steps - 1
  claim is_under_a_step(distance, crop_side, room + crop_side)

  prove distance * steps < room
  if distance > 0 {
    prove if steps >= 128 { 128 * distance < room }
    prove steps != room
    prove distance * steps * crop_side < room * crop_side
    prove if steps * crop_side >= 32 * room { distance * steps * crop_side >= distance * 32 * room }
  }
}

// `common` is the greatest common divisor of a shape's sides, `across` and `down`.
proof fn exact_widths_are_multiples(width: Int, across: Int, down: Int, common: Int) {
  require width > 0, across > 0, down > 0, common > 0, across < 1 << 63
  require across % common == 0, down % common == 0
  require every d: Int {
    if d > 0 and across % d == 0 and down % d == 0 { common % d == 0 }
  }

  claim across / common > 0 and (width * down % across == 0) == (width % (across / common) == 0)

  unit = across / common
  prove across == unit * common
  prove unit > 0
  if width % unit == 0 {
    prove width == width / unit * unit
    prove down == down / common * common
    prove width * down == (width / unit) * (down / common) * across
    division_is_unique(width * down, across, (width / unit) * (down / common), 0)
  }

  if width * down % across == 0 {
    found = euclid(across, down)
    euclid_divides_both(across, down)
    prove common % found == 0
    division_is_unique(width * across, across, width, 0)
    euclid_keeps_multiples(across, down, width, across)
    times = width * found / across * (common / found)
    prove width * found == width * found / across * across
    prove common == common / found * found
    prove width * common == times * unit * common
    prove width == times * unit
    division_is_unique(width, unit, times, 0)
  }
}

// std says what a greatest common divisor is, but the induction needs the steps that find it.
spec fn euclid(a: Int, b: Int) -> Int {
  decreases max(b, 0)

  if a < 0 or b <= 0 { a } else { euclid(b, a % b) }
}

proof fn euclid_divides_both(a: Int, b: Int) {
  require a > 0, b >= 0
  claim 0 < euclid(a, b) <= a and a % euclid(a, b) == 0 and b % euclid(a, b) == 0
  decreases b

  if b > 0 {
    euclid_divides_both(b, a % b)
    found = euclid(a, b)
    times = a / b * (b / found) + a % b / found
    prove b == b / found * found
    prove a % b == a % b / found * found
    prove a == times * found
    division_is_unique(a, found, times, 0)
  }
}

proof fn euclid_keeps_multiples(a: Int, b: Int, scale: Int, divisor: Int) {
  require a > 0, b >= 0, scale > 0, divisor > 0
  require scale * a % divisor == 0, scale * b % divisor == 0
  claim scale * euclid(a, b) % divisor == 0
  decreases b

  if b > 0 {
    times = scale * a / divisor - a / b * (scale * b / divisor)
    prove scale * a == scale * a / divisor * divisor
    prove scale * b == scale * b / divisor * divisor
    prove scale * (a % b) == times * divisor
    division_is_unique(scale * (a % b), divisor, times, 0)
    euclid_keeps_multiples(b, a % b, scale, divisor)
  }
}
