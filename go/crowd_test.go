package newscrop

import (
	"fmt"
	"image"
	"math"
	"math/rand"
	"slices"
	"testing"
	"time"
)

// chooseInTime gives a call on a plain photograph of 6000 by 4000 five seconds, and checks its answer.
func chooseInTime(t *testing.T, request Request) []Choice {
	t.Helper()
	photo := image.NewRGBA(image.Rect(0, 0, 6000, 4000))
	paint(photo, photo.Rect, gray(128))

	start := time.Now()
	choices, err := Choose(photo, request)
	if took := time.Since(start); took > 5*time.Second {
		t.Errorf("%d wanted boxes took %v", len(request.Wanted), took)
	}
	checkAnswer(t, photo.Rect, request, choices, err)
	return choices
}

// crowd covers a photograph with boxes that overlap their neighbors, so that any crop short of the
// whole cuts one. It's slow, as every size has to be ruled out.
func crowd(bounds image.Rectangle, columns, rows int) []image.Rectangle {
	rng := rand.New(rand.NewSource(4))
	width, height := bounds.Dx()/columns, bounds.Dy()/rows
	var boxes []image.Rectangle
	for i := range columns * rows {
		box := image.Rect(0, 0, width, height).Add(image.Pt(i%columns*width, i/columns*height))
		boxes = append(boxes, box.Inset(-1-rng.Intn(width/4)).Intersect(bounds))
	}
	return boxes
}

func TestACrowdThatCannotBeCut(t *testing.T) {
	photo := image.NewRGBA(image.Rect(0, 0, 6000, 4000))
	shapes := append([]Shape{{Width: 3, Height: 2}}, widescreenSquareStrip...)
	choices := mustChoose(t, photo, Request{Shapes: shapes, Uncut: crowd(photo.Rect, 20, 10), Count: 3})
	for i, choice := range choices {
		if choice.Available() != (i == 0) {
			t.Errorf("only the whole photograph should be available, but got %v", choice)
		}
	}
}

// stand returns rows of 100 faces. Each row is offset by half a seat, and overlaps the one behind it.
func stand(rows int) []image.Rectangle {
	boxes := make([]image.Rectangle, 100*rows)
	for i := range boxes {
		row, seat := i/100, i%100
		boxes[i] = boxAt(900+50*seat+25*(row%2), 3660+66*row, 40, 70)
	}
	return boxes
}

func TestOnlyTheBannerKeepsAStand(t *testing.T) {
	for rows, all := range map[int]image.Rectangle{3: boxAt(900, 3660, 5015, 202), 5: boxAt(900, 3660, 5015, 334)} {
		choices := chooseInTime(t, Request{Shapes: bannerSquareStrip, Wanted: stand(rows), Count: 3})
		banner := choices[0]
		if !banner.Available() || len(banner.LeftOut) > 0 {
			t.Errorf("%v should keep all of %d rows", banner, rows)
		}
		for _, crop := range banner.Crops {
			if !all.In(crop.Area) {
				t.Errorf("%v doesn't hold %v", crop, all)
			}
		}
		for _, choice := range choices[1:] {
			if len(choice.LeftOut) != 100*rows {
				t.Errorf("%v should leave out all of %d rows", choice, rows)
			}
			for i, lost := range choice.LeftOut {
				if want := (LeftOut{i, WouldCut}); lost != want {
					t.Errorf("%v has %v, want %v", choice.Shape, lost, want)
				}
			}
		}
	}
}

// staggeredCrowd returns rows or columns of faces that overlap, touch or have gaps, anywhere in a
// photograph of 6000 by 4000 and in any order.
func staggeredCrowd(rng *rand.Rand, count int) []image.Rectangle {
	width, height := between(rng, 25, 50), between(rng, 40, 70)
	across, down := width+between(rng, 0, width-2), height+[]int{-4, -1, 0, 3}[rng.Intn(4)]
	offset, jitter := between(rng, across/3, across/2), 3*rng.Intn(2)
	room, inColumns := image.Pt(6000, 4000), rng.Intn(4) == 0
	if inColumns {
		room = image.Pt(4000, 6000)
	}

	// Rows that are too long for a square to hold leave the most to rule out.
	most := (room.X-offset-jitter)/across - 1
	seats := between(rng, most*2/3, most)
	spare := room.Sub(image.Pt(seats*across+offset+jitter, (count-1)/seats*down+height+jitter))
	corner := image.Pt(rng.Intn(spare.X+1), rng.Intn(spare.Y+1))

	boxes := make([]image.Rectangle, count)
	for i := range boxes {
		row, seat := i/seats, i%seats
		x, y := corner.X+seat*across+row%2*offset+rng.Intn(jitter+1), corner.Y+row*down+rng.Intn(jitter+1)
		boxes[i] = boxAt(x, y, width, height)
		if inColumns {
			boxes[i] = boxAt(y, x, height, width)
		}
	}
	switch rng.Intn(3) {
	case 0:
		slices.Reverse(boxes)
	case 1:
		rng.Shuffle(count, func(i, j int) { boxes[i], boxes[j] = boxes[j], boxes[i] })
	}
	return boxes
}

func TestAnyStaggeredCrowdOf300TakesFiveSecondsAtMost(t *testing.T) {
	for seed := range 20 {
		t.Run(fmt.Sprint(seed), func(t *testing.T) {
			rng := rand.New(rand.NewSource(int64(seed)))
			request := Request{Shapes: slices.Clone(bannerSquareStrip), Wanted: staggeredCrowd(rng, 300), Count: 3}
			request.Margin = []int{0, 100, math.MaxInt}[rng.Intn(3)]
			request.Shapes[rng.Intn(3)].MinWidth = rng.Intn(1200)
			chooseInTime(t, request)
		})
	}
}
