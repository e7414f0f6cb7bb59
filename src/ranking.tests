const photo = Rect.at(0, 0, 1000, 100)

fn square(left: Int, score: Int) -> Crop { Crop { area: Rect.at(left, 0, 100, 100), score } }

fn picked(crops: [Crop], count: Int) -> List<Int> {
  best_distinct(crops, photo, count).map(crop => crop.area.left)
}

test picked {
  [], 3                           => []
  [square(0, -5), square(200, 9), square(400, 2)], 3 => [200, 400, 0]
  [square(0, -5), square(200, 9), square(400, 2)], 2 => [200, 400]
  [square(0, 1), square(0, 1)], 3 => [0]

  // Squares that are 20 pixels apart share exactly two thirds.
  [square(0, 9), square(19, 8), square(20, 7)], 3 => [0, 20]

  // Ties go to the center.
  [square(0, 1), square(800, 1), square(450, 1)], 3 => [450, 800, 0]
  [square(440, 1), square(450, 1), square(0, 2)], 2 => [0, 450]
}

test "a tie goes by the distance across plus the distance down" {
  centered = Rect.at(495, 45, 10, 10)
  diagonal = Crop { area: Rect.at(centered.left + 20, centered.top + 20, 10, 10), score: 1 }
  above = Crop { area: Rect.at(centered.left, centered.top - 39, 10, 10), score: 1 }
  beside = Crop { area: Rect.at(centered.left - 41, centered.top, 10, 10), score: 1 }
  expect best_distinct([beside, diagonal, above], photo, 3) == [above, diagonal, beside]
}

test "a tighter crop of the same spot is distinct once it drops a third of the area" {
  expect is_near_copy(Rect.at(0, 0, 100, 100), Rect.at(9, 9, 82, 82))
  expect not is_near_copy(Rect.at(0, 0, 100, 100), Rect.at(9, 9, 81, 81))
}
