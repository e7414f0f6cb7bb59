# newscrop

A library that a Go service calls to choose crops for news photos. You pass it pixels, the shapes
that you want, and the boxes that an editor has marked as essential, wanted or not to be cut. For
each shape it returns the best distinct crops and the wanted boxes that they leave out, or says why
the shape is unavailable.

## Build it and try it
You need Stet, Go 1.22 or later, and a C compiler for cgo.

```sh
stet release newscrop.stet --lib c -o go/lib
cd go
go build -o ../tmp/cropdesk ./cmd/cropdesk
../tmp/cropdesk -count 1 -essential 112,10,24,30 -uncut 14,15,26,26 -out ../tmp/crops \
  "$(go env GOROOT)/src/image/testdata/video-001.png"
```
cropdesk is a small caller that takes any JPEG or PNG. Here it gets a picture of two speakers that
comes with Go, and a box for each face. It prints each crop as X,Y,W,H, and saves it in tmp/crops:
```text
3:1 #1 0,10,150,50 score 112126
1:1 #1 47,0,103,103 score 424190
1:3 #1 108,1,34,102 score 218557
```

## Keep the subjects that fit
A wanted box means "keep this if you can, and never cut it", so one marking serves every shape. List
them most important first. Each shape goes down the list, and keeps a box if any crop can hold it
with those kept before it, however small that crop is. Set a least width to prevent tiny ones.
```sh
../tmp/cropdesk -count 1 -wanted 112,10,24,30 -wanted 14,15,26,26 \
  "$(go env GOROOT)/src/image/testdata/video-001.png"
```
The banner holds both speakers, and the other shapes keep the first:
```text
3:1 #1 0,10,150,50 score 150415
1:1 #1 47,0,103,103 score 424190
1:1 leaves out wanted 2: no room
1:3 #1 108,1,34,102 score 218557
1:3 leaves out wanted 2: no room
```
An unavailable shape prints as `1:3 unavailable: no room`, and lists no boxes. Scores only compare
crops of one shape.

| Reason | A box is left out because | A shape is unavailable because |
|-|-|-|
| too small (`TooSmall`) | | the photograph holds no crop of that shape and least width |
| no room (`NoRoom`) | no crop of that shape and least width holds it with the essential boxes and those kept before it | no such crop holds all the essential boxes |
| would cut (`WouldCut`) | some do, but each cuts an uncut or wanted box | some do, but each cuts an uncut or wanted box |

## Leave room around the subjects
The banner above touches the top of the first speaker's box. A margin keeps every crop's edges that
many pixels from the subjects, which are the essential boxes and the wanted ones that its shape
keeps. Where the photograph's own edge is nearer, the crop goes right to it. Other boxes get none.
```sh
../tmp/cropdesk -count 1 -margin 5 -wanted 112,10,24,30 -wanted 14,15,26,26 \
  "$(go env GOROOT)/src/image/testdata/video-001.png"
```
The banner now starts five pixels above that box, and the strip has five on each side of it:
```text
3:1 #1 9,5,141,47 score 141615
1:1 #1 47,0,103,103 score 424190
1:1 leaves out wanted 2: no room
1:3 #1 107,1,34,102 score 215631
1:3 leaves out wanted 2: no room
```
A margin never costs you a shape or a subject. If no crop of a shape could leave all of it, that
shape leaves the largest margin that one could, which may be 0, and the answer doesn't say so. Here
the strip can't be any wider, so with `-margin 8` it still leaves 5. A negative margin is refused,
which Go reports as `ErrMargin`.

## Call it from Go
In your go.mod, require `newscrop v0.0.0`, and replace it with the path of the go/ folder. If you
vendor your dependencies, run `go mod vendor` after each build of the library, so that it copies go/lib.
```go
choices, err := newscrop.Choose(photo, newscrop.Request{
	Shapes:    []newscrop.Shape{{Width: 16, Height: 9, MinWidth: 1200}, {Width: 1, Height: 1}},
	Essential: []image.Rectangle{image.Rect(2400, 900, 3000, 1700)},
	Uncut:     []image.Rectangle{image.Rect(4100, 1000, 4600, 1600)},
	Wanted:    []image.Rectangle{image.Rect(1440, 900, 1960, 1576), image.Rect(300, 950, 820, 1626)},
	Count:     3,
	Margin:    100,
})
if err != nil {
	return err
}
for _, choice := range choices {
	if !choice.Available() {
		fmt.Println(choice.Shape, "is unavailable:", choice.Reason)
		continue
	}
	fmt.Println(choice.Shape, choice.Crops[0].Area)
	for _, lost := range choice.LeftOut {
		fmt.Println("leaves out", lost.Index, lost.Reason) // An index into Wanted, from 0.
	}
}
```
Any number of goroutines may call it at once. On one core, three shapes from a 24-megapixel
`*image.RGBA` with ten boxes take about 0.1 s. Other kinds of image are first copied into one.

A call has no time limit, and can't be canceled, so limit what you pass on from outside. Time grows
faster than the number of boxes, whether they overlap or are scattered: 2 s or less for 250, up to
40 s for 1,000, and from 30 s to 3 minutes for 2,000. A `Count` in the tens of thousands takes several
seconds too, if the boxes leave that many crops.

With wanted boxes, three shapes from 24 megapixels take about this long, with or without a margin. A
team of 40 takes 0.1 s.

| Wanted boxes | Small faces, scattered | An overlapping crowd under open sky | Staggered rows | Large boxes, scattered |
|-:|-:|-:|-:|-:|
| 40 | 0.1 s | 0.15 s | 0.1 to 0.2 s | 0.1 s |
| 100 | 0.1 s | 0.2 s | 0.1 to 0.2 s | 0.1 to 0.2 s |
| 300 | 0.2 s | 0.6 s | 0.1 to 2 s | 0.5 to 2 s |
| 500 | 0.4 s | 1 s | 0.1 to 3 s | 2 to 8 s |

Large scattered boxes are the slowest kind of list that's known, since they leave only small crops,
and every larger size has to be ruled out. `go test -bench .` in go/ times such requests, and checks
each answer with the clock stopped.

## How it chooses
1. It maps interest, from detail and color contrast, into running-sum tables (src/interest.stet).
   Light grain that covers the photograph evenly doesn't count as detail.
2. It settles which wanted boxes the shape keeps (src/subjects.stet), by trying to grow each into a
   crop (src/hold.stet). From here on those count as essential, and the others as uncut.
3. It grows the essential boxes by as much of the margin as fits (src/margin.stet). Only the next
   two steps see them grown.
4. It finds the largest size at which a crop qualifies, searching to the pixel (src/fit.stet).
5. It slides windows of that size, and down to half of it, over the picture (src/candidates.stet).
6. A window scores for the interest that it keeps and for centering it and the essential boxes. It
   loses for dull area, and for edges that slice through detail (src/score.stet).
7. It takes the best windows, and passes over near copies of better ones (src/ranking.stet).

It doesn't recognize faces, so a bold sign can outscore one that isn't marked. Without its boxes,
the example's best banner shows the lectern, and neither speaker's head.

## What's proved
The proofs are about `choose_crops`, the function behind `Choose`. Every call of it comes to an end,
and any answer or refusal that it gives keeps the rules below. They don't cover the Go package,
cropdesk, how long a call takes or running out of memory. They would also all hold if reading the
pixels or scoring panicked, so it's only tested that a well-formed request gets an answer.

### Crops and boxes
A rectangle *qualifies* for a shape if it lies inside the photograph, has exactly those proportions
and at least the least width, holds every essential box, and cuts no uncut or wanted box.
- Every crop qualifies.
- A shape is unavailable exactly when no rectangle of any size or position qualifies. Otherwise it
  gets at least one crop, and no more than you asked for.
- A wanted box is left out only if no qualifying rectangle holds it with the boxes kept before it.
  So if one could hold them all, none is left out.
- The boxes that a shape leaves out are listed once each, in order, and are wholly out of all its
  crops. Every other wanted box is wholly in all of them.
- Each reason, for a box or for a shape, is the one that the table of reasons gives.
- A request is refused exactly when its photograph, a shape, a box, its count or its margin is
  malformed, and the refusal names a part that is. NOTES.md lists what's refused.

### Margins
A shape's *subjects* are the essential boxes and the wanted ones that it keeps.
- If some qualifying rectangle leaves your margin around the subjects, every crop does. An edge that
  goes right to the photograph's own counts as leaving it.
- Otherwise every crop leaves the largest margin that such a rectangle could, which may be 0.
- A margin changes nothing about which shapes are available, which boxes they leave out, or why.
- A crop that you get both with a margin and without has the same score.

### Which crops you get
The library scores a sample of the rectangles that qualify, hold the subjects and leave that room.
These are its *windows*. With a margin of 0, or no subjects, the room rules out no rectangle.
- A shape's crops are in order of score, with ties going to the one nearest the center.
- No crop is a *near copy* of another, which means sharing more than two thirds of the area that the
  two cover together.
- The crops are the best of the windows. A window is passed over only for a near copy that ranks as
  high, or because the list is full of crops that do. So a list is short only if every window left
  is a near copy of a crop in it.
- The sizes tried include the largest that a window could have, and each sixteenth less down to half
  of it, widened as little as the shape needs. No window is under half as wide as the largest.
- At each of those sizes, every rectangle that could be a window has one less than a step away,
  across and down. A step is a 32nd of its side, or a 128th of the distance that it can slide in the
  photograph, if that's more.
- Each crop has the score that the scorer gives it, from your photograph and the smallest box around
  the subjects. How the scorer works that out is only tested.

So "best" doesn't mean the best of all rectangles. A smaller crop, or one between two steps, may
score higher or be distinct from all that you get.

Checking the request, settling the wanted boxes, fitting the margin, finding the windows and ranking
them are also proved never to overflow or panic.

## What's only tested, or checked as it runs
- Reading the pixels, the running sums, the interest map and the score are each tested against a
  plain version. Those versions have their own copies of the weights, so tune both together.
- That high scores go to good crops is tested on painted scenes, including that the best crop shows
  a lone subject in photographs of up to 12:1. The weights were set by eye.
- That grain costs no plain subject is tested with even grain of up to 10 levels in 255 either way,
  gray or colored, with and without saving as a JPEG of quality 90. The best banner, square and strip
  each hold the whole subject. It's a lone square, anywhere on a background of one color, and at least
  60 levels darker or lighter in red, green and blue. Its side is from a 20th to a fifth of the
  photograph's shorter one, which is from 200 to 4,000 pixels and at least half of the longer. A
  fainter or smaller subject may be missed, and so may one in heavier or uneven grain.
- That windows start flush with each edge and at the center is tested.
- That a shape gets the very same crops, in the same order, as with its boxes marked essential and
  uncut by hand is tested. So is that a shape with no subjects gets the very same crops with a
  margin as without. The proofs leave open the order of crops that tie in both score and distance
  from the center.
- The Go package and cropdesk are tested, including coordinates, errors, reasons, the numbering of
  wanted boxes, availability, what's kept and margins against a search of every rectangle, calls
  from many goroutines, a photograph of 100 megapixels and the cropdesk examples above. So is that an
  `*image.RGBA` isn't copied, and gets the same answer wherever its pixels are kept, and that a
  vendored copy builds and gives the same answers.
  `go test ./...` in go/ runs those tests. On Linux, one also checks that a call frees its memory.
- That staggered crowds of 300 wanted faces take five seconds at most is tested, as is one of 500.
- In reading the pixels, mapping interest and scoring, indexes and overflow are checked as the
  library runs. If a check failed, `Choose` would return an error.
