// Rectangles of pixels.

// A rectangle, measured from the photograph's top left corner. As in Go's image.Rectangle, it
// includes its left and top edges, and stops just short of its right and bottom ones.
pub data Rect { left: Int, top: Int, right: Int, bottom: Int }

pub fn Rect.at(left: Int, top: Int, width: Int, height: Int) -> Rect {
  Rect { left, top, right: left + width, bottom: top + height }
}

pub fn Rect.width(self) -> Int { @right - @left }
pub fn Rect.height(self) -> Int { @bottom - @top }
pub fn Rect.is_empty(self) -> Bool { @right <= @left or @bottom <= @top }

pub fn Rect.area(self) -> Int {
  if @is_empty() { 0 } else { @width() * @height() }
}

pub fn Rect.contains(self, other: Rect) -> Bool {
  @left <= other.left and other.right <= @right and @top <= other.top and other.bottom <= @bottom
}

// Returns the part that's in both, which is empty if they only touch or are apart.
pub fn Rect.intersection(self, other: Rect) -> Rect {
  Rect {
    left: max(@left, other.left),
    top: max(@top, other.top),
    right: min(@right, other.right),
    bottom: min(@bottom, other.bottom),
  }
}

// Returns the smallest rectangle around both.
pub fn Rect.union(self, other: Rect) -> Rect {
  Rect {
    left: min(@left, other.left),
    top: min(@top, other.top),
    right: max(@right, other.right),
    bottom: max(@bottom, other.bottom),
  }
}

// Moves each edge outward, or inward by a negative amount.
pub fn Rect.grown_by(self, across: Int, down: Int) -> Rect {
  Rect { left: @left - across, top: @top - down, right: @right + across, bottom: @bottom + down }
}
