// Finds the widths at which a crop can have exactly a shape's proportions.

part proofs/exact

import ./rules { Shape, is_shape }

// Says whether a whole number of pixels down gives this width exactly the shape's proportions.
pub spec fn is_exact(width: Int, shape: Shape) -> Bool {
  shape.width > 0 and width * shape.height % shape.width == 0
}

pub spec fn is_first_exact(width: Int, from: Int, shape: Shape) -> Bool {
  width >= from
    and is_exact(width, shape)
    and every less in from..width { not is_exact(less, shape) }
}

// Only multiples of the shape's width, in lowest terms, have exactly its proportions.
pub fn widen_to_exact(width: Int, shape: Shape) -> Int {
  proved require is_shape(shape), 0 < width < 1 << 31
  claim never panics
  claim is_first_exact(result, width, shape)

  common = shape.width.gcd(shape.height)
  unit = shape.width / common
  widened = width.round_up(unit)
  prove every other in width..widened + 1 { is_exact(other, shape) == (other % unit == 0) } by {
    exact_widths_are_multiples(other, shape.width, shape.height, common)
  }

  widened
}
