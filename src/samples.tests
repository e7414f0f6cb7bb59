// Small generated inputs, and a model of the rules that works pixel by pixel.

import ./rect { Rect }
import ./rules { Mark, Protection }

pub type Small = Int where 1 <= it <= 12

// A mark whose corners are yet to be brought inside a photograph.
pub data Sketch { x: Small, y: Small, width: Small, height: Small, weight: Small }
pub type Sketches = List<Sketch> where it.size <= 5

// Few of these are essential, since several essential boxes leave little to choose from.
pub fn marks_in(width: Int, height: Int, sketches: [Sketch]) -> List<Mark> {
  sketches.map(sketch => {
    left = sketch.x % width
    top = sketch.y % height
    right = min(left + sketch.width, width)
    bottom = min(top + sketch.height, height)
    protection: Protection = if sketch.weight % 4 == 0 { :essential } else { :uncut }
    Mark { box: Rect { left, top, right, bottom }, protection }
  })
}

pub fn essential(left: Int, top: Int, width: Int, height: Int) -> Mark {
  Mark { box: Rect.at(left, top, width, height), protection: :essential }
}

pub fn uncut(left: Int, top: Int, width: Int, height: Int) -> Mark {
  Mark { box: Rect.at(left, top, width, height), protection: :uncut }
}

pub fn keeps_subjects_whole(crop: Rect, marks: [Mark]) -> Bool {
  marks.all(mark => {
    var kept = 0, lost = 0
    for y in mark.box.top..mark.box.bottom {
      for x in mark.box.left..mark.box.right {
        if crop.left <= x < crop.right and crop.top <= y < crop.bottom {
          kept += 1
        } else {
          lost += 1
        }
      }
    }

    lost == 0 or (kept == 0 and mark.protection is :uncut)
  })
}
