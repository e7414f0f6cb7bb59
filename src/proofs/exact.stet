// The arithmetic behind the claim in exact.stet.

part of exact

// `common` is the greatest common divisor of a shape's sides, `across` and `down`.
proof fn exact_widths_are_multiples(width: Int, across: Int, down: Int, common: Int) {
  require width > 0, across > 0, down > 0, common > 0, across < 1 << 63
  require across % common == 0, down % common == 0
  require every d: Int {
    if d > 0 and across % d == 0 and down % d == 0 { common % d == 0 }
  }

  claim across / common > 0 and (width * down % across == 0) == (width % (across / common) == 0)

  // The hard direction is that an exact width is a multiple. `across` divides `width` times each
  // side, so it divides `width` times their greatest common divisor.
  unit = across / common
  if width * down % across == 0 {
    found = euclid(across, down)
    euclid_divides_both(across, down)
    euclid_keeps_multiples(across, down, width, across)
    times = width * found / across * (common / found)
    prove width == times * unit
  }
}

// std says what a greatest common divisor is, but the induction needs the steps that find it.
spec fn euclid(a: Int, b: Int) -> Int {
  decreases max(b, 0)

  if a < 0 or b <= 0 { a } else { euclid(b, a % b) }
}

proof fn euclid_divides_both(a: Int, b: Int) {
  require a > 0, b >= 0
  claim 0 < euclid(a, b) <= a and a % euclid(a, b) == 0 and b % euclid(a, b) == 0
  decreases b

  if b > 0 { euclid_divides_both(b, a % b) }
}

proof fn euclid_keeps_multiples(a: Int, b: Int, scale: Int, divisor: Int) {
  require a > 0, b >= 0, scale > 0, divisor > 0
  require scale * a % divisor == 0, scale * b % divisor == 0
  claim scale * euclid(a, b) % divisor == 0
  decreases b

  if b > 0 { euclid_keeps_multiples(b, a % b, scale, divisor) }
}
