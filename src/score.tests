import random
import ./canvas { Canvas, red, scribbled }
import ./samples { Sketches, Small, essential, marks_in, uncut }

fn scorer_of(canvas: Canvas, marks: [Mark] = []) -> Scorer {
  Scorer(Frozen.of(InterestMap(canvas.photo())), marks)
}

test "a subject scores best in the middle, then near an edge, and worst when it's left out" {
  var canvas = Canvas(100, 40)
  canvas.fill(Rect.at(46, 16, 8, 8), red)
  scorer = scorer_of(canvas)
  expect scorer.score(Rect.at(30, 0, 40, 40)) > scorer.score(Rect.at(35, 0, 40, 40))
  expect scorer.score(Rect.at(35, 0, 40, 40)) > scorer.score(Rect.at(43, 0, 40, 40))
  expect scorer.score(Rect.at(43, 0, 40, 40)) > scorer.score(Rect.at(60, 0, 40, 40))
}

test "slicing through detail is worse than leaving it out" {
  var canvas = Canvas(60, 60)
  canvas.check(Rect.at(26, 26, 8, 8))
  scorer = scorer_of(canvas)

  // The patch is past each of the crop's four edges in turn, and then that edge runs into it.
  (x, y, step_x, step_y) = each((4, 20, 1, 0), (36, 20, -1, 0), (20, 4, 0, 1), (20, 36, 0, -1))
  sliced = Rect.at(x + 3 * step_x, y + 3 * step_y, 20, 20)
  expect scorer.score(sliced) < scorer.score(Rect.at(x, y, 20, 20))
}

test "the photograph's own edges slice nothing" {
  var canvas = Canvas(60, 30)
  for corner in [Rect.at(0, 0, 8, 8), Rect.at(52, 22, 8, 8)] { canvas.check(corner) }
  expect scorer_of(canvas).sliced_detail(Rect.at(0, 0, 60, 30)) == 0
}

test "blank surroundings are worth trimming, but a blank photograph isn't" {
  loose = Rect.at(20, 0, 60, 60)
  tight = Rect.at(35, 15, 30, 30)
  var canvas = Canvas(100, 60)
  expect scorer_of(canvas).score(loose) > scorer_of(canvas).score(tight)
  canvas.check(Rect.at(45, 25, 10, 10))
  expect scorer_of(canvas).score(tight) > scorer_of(canvas).score(loose)
}

test "an essential box is drawn to the middle, and an uncut one isn't" {
  centered = Rect.at(30, 0, 40, 40)
  aside = Rect.at(46, 0, 40, 40)
  with_essential = scorer_of(Canvas(100, 40), [essential(46, 16, 8, 8)])
  expect with_essential.score(centered) > with_essential.score(aside)
  with_uncut = scorer_of(Canvas(100, 40), [uncut(46, 16, 8, 8)])
  expect with_uncut.score(centered) == with_uncut.score(aside)
}

test "slicing with the top edge is worse than with the bottom one" {
  var canvas = Canvas(60, 60)
  canvas.check(Rect.at(26, 26, 8, 8))
  scorer = scorer_of(canvas)
  expect scorer.score(Rect.at(20, 30, 20, 20)) < scorer.score(Rect.at(20, 10, 20, 20))
}

fn reach_in_640_pixels(crop_side: Int) -> Int { scorer_of(Canvas(640, 2)).reach_within(crop_side) }

test reach_in_640_pixels {
  1   => 1
  63  => 1
  64  => 2
  160 => 5
  640 => 5  // A 128th of the photograph is the most.
}

// A plain version of the score follows, which asks what each pixel is worth to the crop. It has its
// own copy of each weight, so a change to one has to be made in both places.

// Counts the crop's three inner frames that a pixel is in.
fn frames_around(crop: Rect, x: Int, y: Int) -> Int {
  from_side = min(x - crop.left, crop.right - 1 - x)
  from_end = min(y - crop.top, crop.bottom - 1 - y)
  [1, 2, 3].count(
    eighths => from_side >= crop.width() * eighths / 8 and from_end >= crop.height() * eighths / 8
  )
}

// Counts the crop's edges that pass close to a pixel, with the top one as three.
fn times_sliced(crop: Rect, photo: Rect, x: Int, y: Int) -> Int {
  reach = max(photo.right, photo.bottom).ceil_div(128)
  across = min(reach, max(crop.width() / 32, 1))
  down = min(reach, max(crop.height() / 32, 1))
  var times = 0
  if crop.top <= y < crop.bottom {
    if crop.left > 0 and -across <= x - crop.left < across { times += 1 }
    if crop.right < photo.right and -across <= x - crop.right < across { times += 1 }
  }

  if crop.left <= x < crop.right {
    if crop.top > 0 and -down <= y - crop.top < down { times += 3 }
    if crop.bottom < photo.bottom and -down <= y - crop.bottom < down { times += 1 }
  }

  times
}

// A pixel is in the envelope if essential boxes reach as far as it does in all four directions.
fn is_in_envelope(marks: [Mark], x: Int, y: Int) -> Bool {
  boxes = marks.filter(mark => mark.protection is :essential).map(mark => mark.box)
  boxes.any(box => box.left <= x)
    and boxes.any(box => box.right > x)
    and boxes.any(box => box.top <= y)
    and boxes.any(box => box.bottom > y)
}

fn plain_score(map: InterestMap, marks: [Mark], crop: Rect) -> F64 {
  photo = map.bounds
  var worth = 0.0, all_interest = 0.0, kept_pixels = 0, envelope_pixels = 0, envelope_frames = 0
  for y in 0..photo.bottom {
    for x in 0..photo.right {
      pixel = Rect.at(x, y, 1, 1)
      interest = F64(map.interest.sum(pixel))
      frames = frames_around(crop, x, y)
      all_interest += interest
      worth -= 16.0 * F64(map.detail.sum(pixel) * times_sliced(crop, photo, x, y))
      if crop.contains(pixel) {
        worth += interest * (1.0 + 0.5 * F64(frames) / 3.0)
        kept_pixels += 1
      }

      if is_in_envelope(marks, x, y) {
        envelope_pixels += 1
        envelope_frames += frames
      }
    }
  }

  centering = if envelope_pixels == 0 {
    0.0
  } else {
    F64(envelope_frames) / F64(3 * envelope_pixels)
  }

  worth / all_interest + 0.2 * centering - 0.6 * F64(kept_pixels) / F64(photo.right * photo.bottom)
}

fn expect_plain_scores(width: Int, height: Int, marks: [Mark], seed: u64) {
  canvas = scribbled(width, height, seed)
  scorer = scorer_of(canvas, marks)
  map = InterestMap(canvas.photo())
  var rng = random.new(~seed)  // The same seed would draw the patches again.
  for _ in 0..4 {
    crop = canvas.random_part(edit rng)

    // The score is rounded to a whole millionth.
    expect (F64(scorer.score(crop)) - 1e6 * plain_score(map, marks, crop)).abs() < 0.501
  }
}

test "on a small photograph, any crop gets the plain version's score" (
  width: Small,
  height: Small,
  sketches: Sketches,
  seed: u64,
) {
  expect_plain_scores(width, height, marks_in(width, height, sketches), seed)
}

test "it does too where slicing reaches several pixels, and edges run through cells" {
  (width, height) = each((128, 20), (129, 20), (640, 17), (17, 641))
  marks = [essential(2, 9, 3, 4), uncut(0, 0, 17, 2), essential(9, 5, 6, 3)]
  expect_plain_scores(width, height, marks, each(1, 2))
}
