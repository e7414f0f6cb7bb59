# newscrop

newscrop chooses crops for news photos. A photo desk needs each picture as a banner, a square and a
tall strip, and none of them should cut through a face that an editor has marked. Your Go service
passes the library the pixels, the shapes that it wants and the editor's boxes. For each shape, the
library returns the best distinct crops, or says why there are none. It's written in Stet, and its
rules about shapes and boxes are [proved](#whats-proved).

## Build it and try it
You need Stet, Go 1.22 or later, and a C compiler for cgo. Run the commands on this page from the
top of the project, in one shell. The first takes a minute or two, as it checks the proofs.
```sh
stet release newscrop.stet --lib c -o go/lib
go build -C go -o ../tmp/cropdesk ./cmd/cropdesk
photo="$(go env GOROOT)/src/image/testdata/video-001.png"
tmp/cropdesk -count 1 -essential 112,10,24,30 -uncut 14,15,26,26 -out tmp/crops "$photo"
```
cropdesk is a small command that calls the library on any JPEG or PNG, and `tmp/cropdesk -h` lists
its options. Here it gets a picture of two speakers that comes with Go, and a box for each face.
Boxes and crops are written as X,Y,W,H. It prints each shape's best crop, and saves it in tmp/crops:
```text
3:1 #1 0,10,150,50 score 112126
1:1 #1 47,0,103,103 score 424190
1:3 #1 108,1,34,102 score 218557
```
A higher score is better, but scores only compare the crops of one shape.

## Call it from Go
Save this program as tmp/demo/main.go. It asks for a banner, a square and a strip that's at least
40 pixels wide, and for both faces wherever they fit.
```go
package main

import (
	"fmt"
	"image"
	"image/png"
	"log"
	"os"

	"newscrop"
)

func main() {
	photo, err := png.Decode(os.Stdin)
	if err != nil {
		log.Fatal(err)
	}
	choices, err := newscrop.Choose(photo, newscrop.Request{
		Shapes: []newscrop.Shape{{Width: 3, Height: 1}, {Width: 1, Height: 1}, {Width: 1, Height: 3, MinWidth: 40}},
		Wanted: []image.Rectangle{image.Rect(112, 10, 136, 40), image.Rect(14, 15, 40, 41)},
		Count:  3,
	})
	if err != nil {
		log.Fatal(err)
	}
	for _, choice := range choices {
		name := fmt.Sprintf("%d:%d", choice.Shape.Width, choice.Shape.Height)
		if !choice.Available() {
			fmt.Println(name, "is unavailable:", choice.Reason)
			continue
		}
		fmt.Println(name, "is best at", choice.Crops[0].Area)
		for _, lost := range choice.LeftOut {
			fmt.Printf("%s leaves out Wanted[%d]: %v\n", name, lost.Index, lost.Reason)
		}
	}
}
```
Its go.mod has to require `newscrop v0.0.0`, and replace that with the path of the go/ folder.
```sh
go mod init -C tmp/demo demo
go mod edit -C tmp/demo -require newscrop@v0.0.0 -replace newscrop=../../go
go run -C tmp/demo . < "$photo"
```
```text
3:1 is best at (0,10)-(150,60)
1:1 is best at (47,0)-(150,103)
1:1 leaves out Wanted[1]: no room
1:3 is unavailable: too small
```
An unavailable shape isn't an error. `Choose` returns an error for a malformed request, such as one
with a box that sticks out of the photograph, and NOTES.md lists what's refused. If you vendor your
dependencies, run `go mod vendor` after each build of the library, so that it copies go/lib.

## Mark the boxes
The library doesn't recognize faces, so a bold sign can outscore one that isn't marked. Without its
boxes, the example's best banner shows the lectern, and neither speaker's head. There are three
kinds of box:
- An *essential* box is wholly in every crop.
- An *uncut* box is wholly in a crop or wholly out of it.
- A *wanted* box is never cut either, and each shape keeps it if it can. So one marking serves every
  shape.

List the wanted boxes most important first. Each shape goes down the whole list, and keeps a box if
any crop can hold it with those kept before it, so one box outranks any number of later ones. That
crop may be only a few pixels wide, unless you set a least width, which outranks every box.
```sh
tmp/cropdesk -count 1 -wanted 112,10,24,30 -wanted 14,15,26,26 "$photo"
```
The banner holds both speakers, and the other shapes keep the first. cropdesk counts the wanted
boxes from 1, where Go counts them from 0.
```text
3:1 #1 0,10,150,50 score 150415
1:1 #1 47,0,103,103 score 424190
1:1 leaves out wanted 2: no room
1:3 #1 108,1,34,102 score 218557
1:3 leaves out wanted 2: no room
```
An unavailable shape prints as `1:3 unavailable: no room`, and lists no boxes. A box or a shape gets
the first of these reasons that's true.

| Reason | A box is left out because | A shape is unavailable because |
|-|-|-|
| too small (`TooSmall`) | | the photograph holds no crop of that shape and least width |
| no room (`NoRoom`) | no crop of that shape and least width holds it with the essential boxes and those kept before it | no such crop holds all the essential boxes |
| would cut (`WouldCut`) | some do, but each cuts an uncut or wanted box | some do, but each cuts an uncut or wanted box |

## Leave room around the subjects
A shape's *subjects* are the essential boxes and the wanted ones that it keeps. The banner above
touches the top of the first speaker's box. A margin keeps every crop's edges that many pixels from
each subject, and where the photograph's own edge is nearer, the crop goes right to it. Other boxes
get no margin, so an edge may touch them.
```sh
tmp/cropdesk -count 1 -margin 5 -wanted 112,10,24,30 -wanted 14,15,26,26 "$photo"
```
The banner now starts five pixels above that box, and the strip has five on each side of it:
```text
3:1 #1 9,5,141,47 score 141615
1:1 #1 47,0,103,103 score 424190
1:1 leaves out wanted 2: no room
1:3 #1 107,1,34,102 score 215631
1:3 leaves out wanted 2: no room
```
A margin never costs you a shape or a subject. If no crop of a shape could leave all of it, that
shape leaves the largest margin that one could, which may be 0, and the answer doesn't say so. Here
the strip can't be any wider, so with `-margin 8` it still leaves 5. A negative margin is refused,
which Go reports as `ErrMargin`.

## Limits
**A service has to limit its own calls.** Any number of goroutines may call `Choose` at once, but
hundreds at once take gigabytes, and the process may keep that memory afterward. On one shared
24-megapixel photograph, bursts of 8 calls took 0.1 GB, bursts of 100 took about 2 GB, and 1,000 at
once took 5 GB.

**Pixels are read as they're stored.** Alpha is ignored, so what's transparent counts as black.
Neither the library nor cropdesk applies a JPEG's EXIF rotation, so turn the photograph upright
first.

**cropdesk's saved crops are always PNGs, and lose the color profile and the credit.** So one that
isn't sRGB would be shown in the wrong colors. They're also slow to write from a large JPEG. One of
24 megapixels took 0.7 s to crop, and 74 s with `-out`, which wrote nine PNGs of 144 MB in all.

**A call has no time limit, and can't be canceled,** so limit what you pass on from outside. On one
core, three shapes from a 24-megapixel `*image.RGBA` with ten boxes take about 0.1 s. Other kinds of
image are first copied into one. Time grows faster than the number of boxes, whether they overlap or
are scattered. A list of 250 takes 2 s or less, one of 1,000 takes up to 40 s, and one of 2,000 takes
from 30 s to 3 minutes. A `Count` in the tens of thousands takes several seconds too, if the boxes
leave that many crops.

With wanted boxes, three shapes from 24 megapixels take about this long, with or without a margin. A
team of 40 takes 0.1 s.

| Wanted boxes | Small faces, scattered | An overlapping crowd under open sky | Staggered rows | Large boxes, scattered |
|-:|-:|-:|-:|-:|
| 40 | 0.1 s | 0.15 s | 0.1 to 0.2 s | 0.1 s |
| 100 | 0.1 s | 0.2 s | 0.1 to 0.2 s | 0.1 to 0.2 s |
| 300 | 0.2 s | 0.6 s | 0.1 to 2 s | 0.5 to 2 s |
| 500 | 0.4 s | 1 s | 0.1 to 3 s | 2 to 8 s |

Large scattered boxes are the slowest kind of list that's known, since they leave only small crops,
and every larger size has to be ruled out. `go test -bench .` in go/ times such requests, and checks
each answer with the clock stopped.

## What's proved
The proofs are about `choose_crops`, the function behind `Choose`. Every call of it comes to an end,
and any answer or refusal that it gives keeps the rules below. They don't cover the Go package,
cropdesk, how long a call takes or running out of memory. They would also all hold if reading the
pixels or scoring panicked, so it's only tested that a well-formed request gets an answer.

### Requests
- A request is refused exactly when its photograph, a shape, a box, its count or its margin is
  malformed, and the refusal names a part that is. Otherwise each shape gets one answer, in order.

### Crops and boxes
A rectangle *qualifies* for a shape if it lies inside the photograph, has exactly those proportions
and at least the least width, holds every essential box, and cuts no uncut or wanted box.
- Every crop qualifies.
- A shape is unavailable exactly when no rectangle of any size or position qualifies, and its reason
  is the one that the table of reasons gives.
- Any other shape gets at least one crop, and no more than you asked for.
- A wanted box is left out only if no qualifying rectangle holds it with the boxes kept before it.
  So if one could hold them all, none is left out. Those that are left out are listed once each, in
  order, with the reason that the table gives.
- A box that's listed is wholly out of all of the shape's crops. Every other wanted box is wholly in
  all of them.

### Margins
- If some qualifying rectangle leaves your margin around the subjects, every crop does. An edge that
  goes right to the photograph's own counts as leaving it.
- Otherwise every crop leaves the largest margin that such a rectangle could, which may be 0.
- A margin changes nothing about which shapes are available, which boxes they leave out, or why.
- A crop that you get both with a margin and without has the same score.

### Which crops you get
The library scores a sample of the rectangles that qualify, hold the subjects and leave that room.
These are its *windows*. With a margin of 0, or no subjects, the room rules out no rectangle.
- A shape's crops are in order of score, with ties going to the one nearest the center.
- No crop is a *near copy* of another, which means sharing more than two thirds of the area that the
  two cover together.
- The crops are the best of the windows. A window is passed over only for a near copy that ranks as
  high, or because the list is full of crops that do. So a list is short only if every window left
  is a near copy of a crop in it.
- The sizes tried include the largest that a window could have, and each sixteenth less down to half
  of it, widened as little as the shape needs. No window is under half as wide as the largest.
- At each of those sizes, every rectangle that could be a window has one less than a step away,
  across and down. A step is a 32nd of its side, or a 128th of the distance that it can slide in the
  photograph, if that's more.
- Each crop has the score that the scorer gives it, from your photograph and the smallest box around
  the subjects. How the scorer works that out is only tested.

So "best" doesn't mean the best of all rectangles. A smaller crop, or one between two steps, may
score higher or be distinct from all that you get.

Checking the request, settling the wanted boxes, fitting the margin, finding the windows and ranking
them are also proved never to overflow or panic.

## What's only tested, or checked as it runs
- Reading the pixels, the running sums, the interest map and the score are each tested against a
  plain version. Those versions have their own copies of the weights, so tune both together.
- Painted scenes test that high scores go to good crops, and that the best crop shows a lone,
  unmarked subject in photographs of up to 12:1. The weights were set by eye.
- Other scenes test that light grain doesn't hide such a subject, which the best banner, square and
  strip each have to hold whole. The grain is even, gray or colored, and of up to 10 levels in 255
  either way, with and without saving as a JPEG of quality 90. The subject is a lone square, anywhere
  on a background of one color, and at least 60 levels darker or lighter in red, green and blue. Its
  side is from a 20th to a fifth of the photograph's shorter one, which is from 200 to 4,000 pixels
  and at least half of the longer. A fainter or smaller subject may be missed, and so may one in
  heavier or uneven grain.
- The tests check that windows start flush with each edge and at the center.
- The tests check that a shape gets the very same crops, in the same order, as with its boxes marked
  essential and uncut by hand. They also check that a shape with no subjects gets the very same crops
  with a margin as without. The proofs leave open the order of crops that tie in both score and
  distance from the center.
- The Go package's tests cover coordinates, errors, reasons and the numbering of wanted boxes. They
  compare availability, what's kept and margins with a search of every rectangle, and try calls from
  many goroutines and a photograph of 100 megapixels.
- They also check that an `*image.RGBA` isn't copied, and gets the same answer wherever its pixels
  are kept, and that a vendored copy builds and gives the same answers. On Linux, one checks that a
  call frees its memory.
- Staggered crowds of 300 wanted faces, and one of 500, are tested to take five seconds at most.
- cropdesk's tests cover its options, its exit statuses, the files that it saves and its examples
  above.
- In reading the pixels, mapping interest and scoring, indexes and overflow are checked as the
  library runs. If a check failed, `Choose` would return an error.

`stet prove` checks the proofs, and `stet test --scripts` runs all of the tests, including Go's.

## How it chooses
newscrop.stet has the entry point and its claims. It checks the request (src/request.stet), takes
the first step below once, and takes the others for each shape (src/choose.stet).
1. It maps interest, from detail and color contrast, into running-sum tables (src/interest.stet).
   Light grain that covers the photograph evenly doesn't count as detail.
2. It settles which wanted boxes the shape keeps (src/subjects.stet), by trying to grow each into a
   crop (src/hold.stet). From here on those count as essential, and the others as uncut.
3. It grows the essential boxes by as much of the margin as fits (src/margin.stet). Only the next
   two steps see them grown.
4. It finds the largest size at which a crop qualifies, searching to the pixel (src/fit.stet).
5. It slides windows of that size, and down to half of it, over the picture (src/candidates.stet).
6. A window scores for the interest that it keeps and for centering it and the *envelope*, which is
   the smallest box around the subjects. It loses for dull area, and for edges that slice through
   detail (src/score.stet).
7. It takes the best windows, and passes over near copies of better ones (src/ranking.stet).
