// Paints small photographs for the tests.

import ./photo { Photo }
import ./rect { Rect }

pub type Paint = [u8; 3]

pub const gray: Paint = [120, 120, 120]
pub const red: Paint = [255, 63, 63]  // This is as bright as the gray.

pub type Canvas { width: Int, height: Int, pixels: List<u8> }

pub fn Canvas.new(width: Int, height: Int) -> Canvas {
  Canvas { width, height, pixels: List.filled(4 * width * height, gray[0]) }
}

pub fn Canvas.fill(edit self, area: Rect, paint: Paint) {
  for y in area.top..area.bottom {
    for x in area.left..area.right {
      at = 4 * (y * @width + x)
      @pixels[at..at + 3].copy_from(paint)
    }
  }
}

// Paints a fine checkerboard, which has much detail and is gray on average.
pub fn Canvas.check(edit self, area: Rect) {
  for y in area.top..area.bottom {
    for x in area.left..area.right {
      level: u8 = if (x + y) % 2 == 0 { 80 } else { 160 }
      @fill(Rect.at(x, y, 1, 1), [level; 3])
    }
  }
}

pub fn Canvas.photo(self) -> Photo {
  Photo { pixels: @pixels, width: @width, height: @height, stride: 4 * @width }
}
