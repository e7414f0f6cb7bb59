// Small generated inputs, and a model of the rules that works pixel by pixel.

import ./rect { Rect }
import ./rules { Mark, Protection, Shape }

pub type Small = Int where 1 <= it <= 12

// A mark whose corners are yet to be brought inside a photograph.
pub data Sketch { x: Small, y: Small, width: Small, height: Small, weight: Small }
pub type Sketches = List<Sketch> where it.size <= 5

// Few of these are essential, since several essential boxes leave little to choose from.
pub fn marks_in(width: Int, height: Int, sketches: [Sketch]) -> List<Mark> {
  sketches.map(sketch => {
    left = sketch.x % width
    top = sketch.y % height
    right = min(left + sketch.width, width)
    bottom = min(top + sketch.height, height)
    protection: Protection = match sketch.weight % 4 {
      0 => :essential
      1 => :uncut
      else => :wanted
    }

    Mark { box: Rect { left, top, right, bottom }, protection }
  })
}

pub fn essential(left: Int, top: Int, width: Int, height: Int) -> Mark {
  Mark { box: Rect.at(left, top, width, height), protection: :essential }
}

pub fn uncut(left: Int, top: Int, width: Int, height: Int) -> Mark {
  Mark { box: Rect.at(left, top, width, height), protection: :uncut }
}

pub fn wanted(left: Int, top: Int, width: Int, height: Int) -> Mark {
  Mark { box: Rect.at(left, top, width, height), protection: :wanted }
}

pub fn keeps_boxes_whole(crop: Rect, marks: [Mark]) -> Bool {
  marks.all(mark => {
    var kept = 0, lost = 0
    for y in mark.box.top..mark.box.bottom {
      for x in mark.box.left..mark.box.right {
        if crop.left <= x < crop.right and crop.top <= y < crop.bottom {
          kept += 1
        } else {
          lost += 1
        }
      }
    }

    lost == 0 or (kept == 0 and mark.protection is not :essential)
  })
}

// Lists every crop that qualifies, by trying them all. The widest come first.
pub fn all_crops(photo_width: Int, photo_height: Int, shape: Shape, marks: [Mark]) -> List<Rect> {
  var crops = List<Rect>()
  for width in reverse 1..photo_width + 1 {
    for height in 1..=photo_height {
      if width * shape.height != height * shape.width or width < shape.min_width { continue }

      for left in 0..=photo_width - width {
        for top in 0..=photo_height - height {
          crop = Rect.at(left, top, width, height)
          if keeps_boxes_whole(crop, marks) { crops.push(crop) }
        }
      }
    }
  }

  crops
}

pub type Term = Int where 1 <= it <= 4
pub data SmallShape { width: Term, height: Term, min_width: Term }

pub fn SmallShape.shape(self) -> Shape {
  Shape { width: @width, height: @height, min_width: @min_width }
}

pub type SmallMargin = Int where 0 <= it <= 13

// Says whether each edge is the margin away from every essential box, or is the photograph's own.
fn is_roomy(crop: Rect, width: Int, height: Int, marks: [Mark], margin: Int) -> Bool {
  marks.filter(mark => mark.protection is :essential).all(mark => {
    (mark.box.left - crop.left >= margin or crop.left == 0)
      and (mark.box.top - crop.top >= margin or crop.top == 0)
      and (crop.right - mark.box.right >= margin or crop.right == width)
      and (crop.bottom - mark.box.bottom >= margin or crop.bottom == height)
  })
}

// Lists the crops that leave the margin around the essential boxes, or else as much of it as any
// do.
pub fn roomiest_crops(
  width: Int,
  height: Int,
  shape: Shape,
  marks: [Mark],
  margin: Int,
) -> List<Rect> {
  all = all_crops(width, height, shape, marks)
  for less in reverse 0..=margin {
    roomy = all.filter(crop => is_roomy(crop, width, height, marks, less))
    if not roomy.is_empty() { return roomy }
  }

  []
}
