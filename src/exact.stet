// Finds the sizes at which a crop can have exactly a shape's proportions.

part proofs/exact

import ./rules { Shape, is_shape }

pub data Dimensions { width: Int, height: Int }

// Says whether a whole number of pixels down gives this width exactly the shape's proportions.
pub spec fn is_exact(width: Int, shape: Shape) -> Bool {
  shape.width > 0 and width * shape.height % shape.width == 0
}

pub spec fn is_first_exact(width: Int, from: Int, shape: Shape) -> Bool {
  width >= from
    and is_exact(width, shape)
    and every less in from..width { not is_exact(less, shape) }
}

pub spec fn has_proportions(size: Dimensions, shape: Shape) -> Bool {
  size.height > 0 and size.width * shape.height == size.height * shape.width
}

// Returns the height that gives a crop of this width exactly the shape's proportions, if a whole
// number of pixels does.
pub fn exact_height(width: Int, shape: Shape) -> Int? {
  proved require shape.width > 0, shape.height > 0, width > 0
  claim if result is some(height) { height > 0 and width * shape.height == height * shape.width }
  claim every height: Int {
    if width * shape.height == height * shape.width { result == height }
  }

  if width * shape.height % shape.width == 0 { width * shape.height / shape.width } else { none }
}

// Returns the smallest exact size that's at least this wide.
pub fn widen_to_exact(width: Int, shape: Shape) -> Dimensions {
  proved require is_shape(shape), 0 < width < 1 << 31
  claim never panics
  claim is_first_exact(result.width, width, shape)
  claim has_proportions(result, shape)

  // Only multiples of the shape's width, in lowest terms, have exactly its proportions.
  common = shape.width.gcd(shape.height)
  unit = shape.width / common
  widened = width.round_up(unit)
  prove every other in width..widened + 1 { is_exact(other, shape) == (other % unit == 0) } by {
    exact_widths_are_multiples(other, shape.width, shape.height, common)
  }

  Dimensions { width: widened, height: widened * shape.height / shape.width }
}
