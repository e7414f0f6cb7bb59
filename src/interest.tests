import ./canvas { Canvas, red }

const patch = Rect.at(10, 10, 8, 8)
const far_away = Rect.at(50, 20, 8, 8)

test "a photograph of one color has no detail, and the least interest" {
  var canvas = Canvas(60, 30)
  canvas.fill(Rect.at(0, 0, 60, 30), red)
  map = InterestMap(canvas.photo())
  expect map.detail.sum(map.bounds) == 0
  expect map.interest.sum(map.bounds) == 60 * 30
}

test "a patch of color is interesting throughout, and has detail only at its outline" {
  var canvas = Canvas(60, 30)
  canvas.fill(patch, red)
  map = InterestMap(canvas.photo())
  middle = patch.grown_by(-1, -1)
  expect map.detail.sum(middle) == 0
  expect map.interest.sum(middle) > 100 * middle.area()
  expect map.interest.sum(far_away) == far_away.area()

  expect map.detail.sum(patch.grown_by(1, 1)) == map.detail.sum(map.bounds)
  for side in [
    Rect.at(10, 12, 1, 1),
    Rect.at(17, 12, 1, 1),
    Rect.at(12, 10, 1, 1),
    Rect.at(12, 17, 1, 1),
  ] {
    expect map.detail.sum(side) > 50
  }
}

test "texture that's finer than a cell counts as detail" {
  var canvas = Canvas(1024, 30)
  canvas.check(patch)
  map = InterestMap(canvas.photo())
  expect map.detail.sum(patch) > 100 * patch.area()
  expect map.interest.sum(patch) > 200 * patch.area()
  expect map.detail.sum(far_away) == 0
}

test "a subject doesn't make its blank surroundings interesting" {
  var canvas = Canvas(60, 30)
  canvas.fill(patch, red)
  map = InterestMap(canvas.photo())
  beside = Rect.at(20, 10, 8, 8)
  expect map.interest.sum(beside) <= 2 * beside.area()
}
