// Paints small photographs for the tests.

import random
import ./photo { Photo }
import ./rect { Rect }

pub type Paint = [u8; 3]

pub const gray: Paint = [120, 120, 120]
pub const red: Paint = [255, 63, 63]  // This is as bright as the gray.

pub type Canvas { width: Int, height: Int, pixels: List<u8> }

pub fn Canvas.new(width: Int, height: Int) -> Canvas {
  Canvas { width, height, pixels: List.filled(4 * width * height, gray[0]) }
}

pub fn Canvas.fill(edit self, area: Rect, paint: Paint) {
  for y in area.top..area.bottom {
    for x in area.left..area.right {
      at = 4 * (y * @width + x)
      @pixels[at..at + 3].copy_from(paint)
    }
  }
}

// Paints a fine checkerboard, which has much detail and is gray on average.
pub fn Canvas.check(edit self, area: Rect) {
  for y in area.top..area.bottom {
    for x in area.left..area.right {
      level: u8 = if (x + y) % 2 == 0 { 80 } else { 160 }
      @fill(Rect.at(x, y, 1, 1), [level; 3])
    }
  }
}

// Moves each pixel by its own random amount, of up to `levels` either way.
pub fn Canvas.add_grain(edit self, area: Rect, levels: Int, edit rng: random.Rng) {
  for y in area.top..area.bottom {
    for x in area.left..area.right {
      at = 4 * (y * @width + x)
      amount = rng.below(2 * levels + 1) - levels
      for edit level in @pixels[at..at + 3] { level = u8((Int(level) + amount).clamp(0, 255)) }
    }
  }
}

// Paints overlapping patches of any color or texture, so that no two parts are alike.
pub fn scribbled(width: Int, height: Int, seed: u64) -> Canvas {
  var rng = random.new(seed), canvas = Canvas(width, height)
  for patch in 0..12 {
    area = canvas.random_part(edit rng)
    if patch % 4 == 0 {
      canvas.check(area)
    } else {
      canvas.fill(area, [u8(rng.below(256)), u8(rng.below(256)), u8(rng.below(256))])
    }
  }

  canvas
}

pub fn Canvas.random_part(self, edit rng: random.Rng) -> Rect {
  width = 1 + rng.below(@width)
  height = 1 + rng.below(@height)
  Rect.at(rng.below(@width - width + 1), rng.below(@height - height + 1), width, height)
}

pub fn Canvas.photo(self) -> Photo {
  Photo { pixels: @pixels, width: @width, height: @height, stride: 4 * @width }
}
