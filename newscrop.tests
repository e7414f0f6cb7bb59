import random
import ./src/canvas { Canvas, red, scribbled }
import ./src/photo { max_side }
import ./src/ranking { Crop }
import ./src/samples {
  Sketches, Small, SmallMargin, SmallShape, Term, all_crops, essential, marks_in, roomiest_crops,
  uncut, wanted,
}
import ./src/subjects { Reason, settle }

const banner = Shape { width: 3, height: 1 }
const square = Shape { width: 1, height: 1 }
const strip = Shape { width: 1, height: 3 }

fn crops_of(choice: Choice) -> List<Crop> {
  match choice {
    :available(selection) => selection.crops
    :unavailable(_) => []
  }
}

fn areas(choice: Choice) -> List<Rect> { crops_of(choice).map(crop => crop.area) }

fn best(canvas: Canvas, shape: Shape, marks: [Mark] = []) -> Rect {
  areas(choose_crops(canvas.photo(), [shape], marks, 1)[0])[0]
}

test "a blank photograph gets its largest crops, centered" {
  expect best(Canvas(60, 30), banner) == Rect.at(0, 5, 60, 20)
  expect best(Canvas(60, 30), square) == Rect.at(15, 0, 30, 30)
  expect best(Canvas(60, 30), strip) == Rect.at(25, 0, 10, 30)
}

test "each shape finds an unmarked subject, whether it stands out by color or by detail" {
  subject = Rect.at(each(5, 48), each(3, 20), 5, 5)
  var canvas = Canvas(60, 30)
  if each(true, false) { canvas.fill(subject, red) } else { canvas.check(subject) }
  for choice in choose_crops(canvas.photo(), [banner, square, strip], [], 1) {
    expect areas(choice)[0].contains(subject)
  }
}

test "an essential box outranks anything in the picture" {
  var canvas = Canvas(60, 30)
  canvas.fill(Rect.at(5, 10, 8, 8), red)
  expect best(canvas, square, [essential(55, 0, 5, 5)]).contains(Rect.at(55, 0, 5, 5))
}

test "a subject that's too wide is left out if it mustn't be cut" {
  subject = Rect.at(5, 10, 35, 8)
  var canvas = Canvas(60, 30)
  canvas.check(subject)
  expect not best(canvas, square).intersection(subject).is_empty()
  expect best(canvas, square, [uncut(5, 10, 35, 8)]).intersection(subject).is_empty()
}

test "a shape that's unavailable doesn't affect the others" {
  choices =
    choose_crops(Canvas(60, 30).photo(), [strip, banner, square], [essential(10, 10, 31, 5)], 2)
  expect choices.map(choice => choice is :unavailable(:no_room)) == [true, false, true]
}

test "a bad request is refused, and says which part is bad" {
  canvas = Canvas(6, 4)
  image = canvas.photo()
  expect choose_crops(image, [], [], 1) == []
  expect choose_crops(Photo { ..image, height: 5 }, [square], [], 1) fails :bad_photo
  expect choose_crops(image, [square], [], 0) fails :bad_count
  expect choose_crops(image, [square], [], 1, each(-1, Int.min_value())) fails :bad_margin

  shape = each(
    Shape { ..square, width: 0 },
    Shape { ..square, height: 1 << 31 },
    Shape { ..square, min_width: -1 },
  )
  expect choose_crops(image, [square, shape], [], 1) fails :bad_shape(1)

  mark = each(
    uncut(1, 1, 0, 1),
    uncut(3, 3, -2, -2),
    essential(5, 0, 2, 2),
    uncut(0, -1, 2, 2),
    wanted(1, 1, 1, 0),
    wanted(0, 3, 2, 2),
  )
  expect choose_crops(image, [square], [uncut(0, 0, 6, 4), mark], 1) fails :bad_mark(1)
}

test "extreme numbers get an answer" {
  canvas = Canvas(each(1, 1100), each(1, 2))
  shapes = [
    Shape { width: max_side, height: max_side },
    Shape { width: max_side, height: 1 },
    Shape { width: 1, height: max_side },
    Shape { ..square, min_width: Int.max_value() },
  ]

  choices = choose_crops(canvas.photo(), shapes, [], Int.max_value())
  expect choices.map(choice => choice is :available(_)) == [true, false, false, false]
}

test "on any small photograph, the crops are among those that a pixel-by-pixel search allows" (
  width: Small,
  height: Small,
  small: SmallShape,
  sketches: Sketches,
  count: Term,
  seed: u64,
) {
  var rng = random.new(seed)
  pixels = List.filled_by(4 * width * height, _ => u8(rng.below(256)))
  image = Photo { pixels, width, height, stride: 4 * width }
  marks = marks_in(width, height, sketches)
  allowed = all_crops(width, height, small.shape(), marks)

  choice = choose_crops(image, [small.shape()], marks, count)[0]
  expect (choice is :unavailable(_)) == allowed.is_empty()
  expect areas(choice).all(area => allowed.has(area))
}

test "a subject on an evenly busy background isn't given up for the photograph's free edge" {
  var canvas = Canvas(120, 40)
  canvas.check(Rect.at(0, 0, 120, 40))
  canvas.fill(Rect.at(56, 16, 8, 8), red)
  expect best(canvas, square).contains(Rect.at(56, 16, 8, 8))
}

test "a shape gets as many crops as were asked for, if its windows have that many distinct ones" {
  count = each(1, 6, 40)
  expect areas(choose_crops(Canvas(120, 30).photo(), [strip], [], count)[0]).size == count
}

test "a shape gets fewer crops rather than any below half the largest size" {
  crops = areas(
    choose_crops(
      Canvas(300, 200).photo(),
      [Shape { width: 3, height: 2 }],
      [essential(10, 10, 10, 10)],
      10,
    )[0]
  )
  expect crops.size < 10 and crops.all(crop => crop.width() >= 150)
}

test "several essential boxes are centered together, in any order and whatever is uncut" {
  // Together they're just as wide as one of the crop's inner frames, so no other position ties.
  marks = [essential(68, 18, 4, 4), uncut(0, 0, 4, 4), essential(84, 18, 4, 4)]
  crop = best(Canvas(120, 40), Shape { ..square, min_width: 40 }, each(marks, marks.reversed()))
  expect crop == Rect.at(58, 0, 40, 40)
}

test "a panorama's strip holds the one subject, which has room to spare in it" {
  subject = Rect.at(1479, 104, 42, 42)
  var canvas = Canvas(3000, 250)
  canvas.fill(subject, red)
  expect best(canvas, strip).contains(subject)
}

type ShortSide = Int where 128 <= it <= 200
type Percent = Int where 25 <= it <= 150

// A photograph that's from 1 to 12 times as long as it's short, and is plain but for one subject.
// The subject's sides are percentages of the shorter side of the shape's largest crop.
data Scene { short: ShortSide, times: Small, is_upright: Bool, across: Percent, down: Percent }

test "the best crop shows a lone subject, and all of one that's at most half its size" (
  scene: Scene,
  seed: u64,
) {
  set_time_limit(120s)
  var rng = random.new(seed)
  shape = [banner, square, strip][rng.below(3)]
  long = scene.short * scene.times
  (width, height) = if scene.is_upright { (scene.short, long) } else { (long, scene.short) }
  unit = min(width / shape.width, height / shape.height)

  // Anything over half of the photograph each way would be its background.
  across = min(unit * scene.across / 100, width / 2)
  down = min(unit * scene.down / 100, height / 2)
  subject = Rect.at(rng.below(width - across + 1), rng.below(height - down + 1), across, down)
  var canvas = Canvas(width, height)
  if rng.below(2) == 0 { canvas.fill(subject, red) } else { canvas.check(subject) }

  crop = best(canvas, shape)
  expect not crop.intersection(subject).is_empty()
  if scene.across <= 50 and scene.down <= 50 { expect crop.contains(subject) }
}

test "a crop that boxes keep small holds its subject too" {
  subject = Rect.at(713, 300, 24, 24)
  var canvas = Canvas(1500, 1000)
  if each(true, false) { canvas.fill(subject, red) } else { canvas.check(subject) }
  walls = [uncut(0, 0, 700, 1000), uncut(750, 0, 750, 1000)]
  expect best(canvas, square, walls).contains(subject)
}

fn losses(choice: Choice) -> List<(Int, Reason)> {
  :available(selection) = choice else panic("the shape is available")
  selection.left_out.map(lost => (lost.at, lost.reason))
}

// The photograph is 300 by 100.
fn choose_three(shape: Shape, marks: [Mark], margin: Int = 0) -> Choice {
  choose_crops(scribbled(300, 100, 1).photo(), [shape], marks, 3, margin)[0]
}

fn wanted_faces(lefts: [Int]) -> List<Mark> { lefts.map(left => wanted(left, 40, 20, 20)) }

test "one wanted box outranks any number of later ones, which are still tried" {
  fitting = choose_three(square, wanted_faces([10, 200, 230, 260, 90]))
  expect losses(fitting) == [(1, :no_room), (2, :no_room), (3, :no_room)]
  expect areas(fitting) == [Rect.at(10, 0, 100, 100)]

  too_far = choose_three(square, wanted_faces([10, 200, 230, 260, 91]))
  expect losses(too_far) == [(1, :no_room), (2, :no_room), (3, :no_room), (4, :no_room)]
  expect areas(too_far).all(area => area.right <= 91)
}

test "essential boxes come before wanted ones" {
  face = essential(250, 40, 20, 20)
  choice = choose_three(square, wanted_faces([10, 200]) + [wanted(255, 45, 10, 10), face])
  by_hand = [face, uncut(10, 40, 20, 20), essential(200, 40, 20, 20), essential(255, 45, 10, 10)]
  expect losses(choice) == [(0, :no_room)]
  expect crops_of(choice) == crops_of(choose_three(square, by_hand))
}

test "a smaller crop keeps a wanted box, unless the least width forbids it" {
  marks = [wanted(10, 10, 20, 20), uncut(0, 60, 150, 20)]
  any_size = choose_three(square, marks)
  expect losses(any_size) == [] and areas(any_size).all(area => area.width() <= 60)

  just_fits = choose_three(Shape { ..square, min_width: 60 }, marks)
  expect losses(just_fits) == []
  expect areas(just_fits) is [only] and only == Rect.at(only.left, 0, 60, 60) and only.left <= 10

  too_wide = choose_three(Shape { ..square, min_width: 61 }, marks)
  expect losses(too_wide) == [(0, :would_cut)] and areas(too_wide).all(area => area.left >= 150)
}

test "a later wanted box isn't cut for an earlier one" {
  marks = [wanted(10, 40, 20, 20), wanted(25, 45, 150, 10)]
  expect losses(choose_three(square, marks)) == [(0, :would_cut), (1, :no_room)]

  wide = choose_three(banner, marks)
  expect losses(wide) == [] and areas(wide).all(area => marks.all(mark => area.contains(mark.box)))
}

test "each shape gets the crops that it would if the boxes were marked for it by hand" (
  width: Small,
  height: Small,
  small: SmallShape,
  sketches: Sketches,
  count: Term,
  seed: u64,
) {
  canvas = scribbled(width, height, seed)
  marks = marks_in(width, height, sketches)
  shapes = [small.shape(), square, strip]
  for i, choice in choose_crops(canvas.photo(), shapes, marks, count) {
    by_hand = marks.map(mark => {
      if mark.protection is not :wanted { return mark }
      is_shown = areas(choice).any(area => area.contains(mark.box))
      Mark { ..mark, protection: if is_shown { :essential } else { :uncut } }
    })

    expect crops_of(choice)
      == crops_of(choose_crops(canvas.photo(), [shapes[i]], by_hand, count)[0])
  }
}

const middle_face = essential(100, 40, 20, 20)

fn always_holds(choice: Choice, room: Rect) -> Bool {
  choice is :available(_) and areas(choice).all(area => area.contains(room))
}

test "a margin with just enough room leaves one crop, and a larger one doesn't lose it" {
  margin = each(40, 41, Int.max_value())
  expect areas(choose_three(square, [middle_face], margin)) == [Rect.at(60, 0, 100, 100)]
}

test "a crop goes right to the photograph's edge if that's nearer than the margin" {
  marks = [essential(5, 40, 20, 20)]
  expect always_holds(choose_three(square, marks, 30), Rect.at(0, 10, 55, 80))

  widest = choose_three(banner, marks, each(2147483647, Int.max_value()))
  expect areas(widest) == [Rect.at(0, 0, 300, 100)]
  expect widest == choose_three(Shape { ..banner, min_width: 300 }, marks)
}

test "a box that's uncut or left out gets no margin" {
  beside_uncut = choose_three(square, [middle_face, uncut(130, 0, 170, 100)], 10)
  expect always_holds(beside_uncut, Rect.at(90, 30, 40, 40))
  expect areas(beside_uncut).all(area => area.right == 130)

  beside_wanted = choose_three(square, [middle_face, wanted(130, 0, 170, 100)], 10)
  expect crops_of(beside_wanted) == crops_of(beside_uncut)
  expect losses(beside_wanted) == [(1, :no_room)]
}

test "a bystander within the margin is taken in whole" {
  choice = choose_three(square, [middle_face, uncut(125, 40, 40, 20)], 10)
  expect always_holds(choice, Rect.at(90, 30, 75, 40))
}

test "a margin does nothing to a shape that has no subjects" {
  mark = each(uncut(100, 40, 20, 20), wanted(100, 40, 101, 20))
  expect choose_three(square, [mark], 50) == choose_three(square, [mark])
}

test "a margin shrinks rather than lose a wanted box" {
  // Together the faces are 90 wide, which leaves a square 5 on each side.
  choice = choose_three(square, wanted_faces([100, 170]), 10)
  expect losses(choice) == [] and areas(choice) == [Rect.at(95, 0, 100, 100)]
}

test "sizes start from the largest crop that leaves the margin" {
  // A square of 100 fits between the uncut boxes only by touching the face. One that leaves room
  // has to stay above the first.
  marks = [essential(100, 10, 20, 20), uncut(0, 40, 100, 60), uncut(200, 0, 100, 100)]
  expect areas(choose_three(square, marks)).all(area => area.width() >= 50)

  choice = choose_three(square, marks, 5)
  expect always_holds(choice, Rect.at(95, 5, 30, 30))
  expect areas(choice).all(area => area.width() <= 40)
}

test "a margin only narrows the crops to the roomiest, and changes no score, loss or reason" (
  width: Small,
  height: Small,
  small: SmallShape,
  sketches: Sketches,
  margin: SmallMargin,
  seed: u64,
) {
  canvas = scribbled(width, height, seed)
  var rng = random.new(~seed)
  marks = marks_in(width, height, sketches) + [wanted(rng.below(width), rng.below(height), 1, 1)]
  shapes = [small.shape(), square]
  plain = choose_crops(canvas.photo(), shapes, marks, 99)
  for i, choice in choose_crops(canvas.photo(), shapes, marks, 99, margin) {
    :available(without) = plain[i] else {
      expect choice == plain[i]
      continue
    }

    expect losses(choice) == losses(plain[i])
    settled = settle(marks, without.left_out)
    by_hand = choose_crops(canvas.photo(), [shapes[i]], settled, 99, margin)[0]
    expect crops_of(choice) == crops_of(by_hand)

    roomiest = roomiest_crops(width, height, shapes[i], settled, margin)
    scorer = Scorer(Frozen.of(InterestMap(canvas.photo())), settled)
    for crop in crops_of(choice) {
      expect roomiest.has(crop.area) and crop.score == scorer.score(crop.area)
    }
  }
}
