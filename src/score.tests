import ./canvas { Canvas, red }
import ./samples { essential, uncut }

fn scorer_of(canvas: Canvas, marks: [Mark] = []) -> Scorer {
  Scorer(InterestMap(canvas.photo()), marks)
}

test "a subject scores best in the middle, then near an edge, and worst when it's left out" {
  var canvas = Canvas(100, 40)
  canvas.fill(Rect.at(46, 16, 8, 8), red)
  scorer = scorer_of(canvas)
  expect scorer.score(Rect.at(30, 0, 40, 40)) > scorer.score(Rect.at(35, 0, 40, 40))
  expect scorer.score(Rect.at(35, 0, 40, 40)) > scorer.score(Rect.at(43, 0, 40, 40))
  expect scorer.score(Rect.at(43, 0, 40, 40)) > scorer.score(Rect.at(60, 0, 40, 40))
}

test "slicing through detail is worse than leaving it out" {
  var canvas = Canvas(60, 60)
  canvas.check(Rect.at(26, 26, 8, 8))
  scorer = scorer_of(canvas)

  // The patch is past each of the crop's four edges in turn, and then that edge runs into it.
  (x, y, step_x, step_y) = each((4, 20, 1, 0), (36, 20, -1, 0), (20, 4, 0, 1), (20, 36, 0, -1))
  sliced = Rect.at(x + 3 * step_x, y + 3 * step_y, 20, 20)
  expect scorer.score(sliced) < scorer.score(Rect.at(x, y, 20, 20))
}

test "the photograph's own edges slice nothing" {
  var canvas = Canvas(60, 30)
  for corner in [Rect.at(0, 0, 8, 8), Rect.at(52, 22, 8, 8)] { canvas.check(corner) }
  expect scorer_of(canvas).sliced_detail(Rect.at(0, 0, 60, 30)) == 0
}

test "blank surroundings are worth trimming, but a blank photograph isn't" {
  loose = Rect.at(20, 0, 60, 60)
  tight = Rect.at(35, 15, 30, 30)
  var canvas = Canvas(100, 60)
  expect scorer_of(canvas).score(loose) > scorer_of(canvas).score(tight)
  canvas.check(Rect.at(45, 25, 10, 10))
  expect scorer_of(canvas).score(tight) > scorer_of(canvas).score(loose)
}

test "an essential box is drawn to the middle, and an uncut one isn't" {
  centered = Rect.at(30, 0, 40, 40)
  aside = Rect.at(46, 0, 40, 40)
  with_essential = scorer_of(Canvas(100, 40), [essential(46, 16, 8, 8)])
  expect with_essential.score(centered) > with_essential.score(aside)
  with_uncut = scorer_of(Canvas(100, 40), [uncut(46, 16, 8, 8)])
  expect with_uncut.score(centered) == with_uncut.score(aside)
}

test "slicing with the top edge is worse than with the bottom one" {
  var canvas = Canvas(60, 60)
  canvas.check(Rect.at(26, 26, 8, 8))
  scorer = scorer_of(canvas)
  expect scorer.score(Rect.at(20, 30, 20, 20)) < scorer.score(Rect.at(20, 10, 20, 20))
}
