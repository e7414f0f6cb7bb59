package newscrop

import (
	"image"
	"testing"
	"time"
)

// chooseInTime gives a call on a plain photograph of 6000 by 4000 five seconds, and checks its answer.
func chooseInTime(t *testing.T, request Request) []Choice {
	t.Helper()
	photo := image.NewRGBA(image.Rect(0, 0, 6000, 4000))
	paint(photo, photo.Rect, gray(128))

	start := time.Now()
	choices, err := Choose(photo, request)
	if took := time.Since(start); took > 5*time.Second {
		t.Errorf("%d wanted boxes took %v", len(request.Wanted), took)
	}
	checkAnswer(t, photo.Rect, request, choices, err)
	return choices
}

// stand returns rows of 100 faces. Each row is offset by half a seat, and overlaps the one behind it.
func stand(rows int) []image.Rectangle {
	boxes := make([]image.Rectangle, 100*rows)
	for i := range boxes {
		row, seat := i/100, i%100
		boxes[i] = boxAt(900+50*seat+25*(row%2), 3660+66*row, 40, 70)
	}
	return boxes
}

func TestOnlyTheBannerKeepsAStand(t *testing.T) {
	for rows, all := range map[int]image.Rectangle{3: boxAt(900, 3660, 5015, 202), 5: boxAt(900, 3660, 5015, 334)} {
		choices := chooseInTime(t, Request{Shapes: bannerSquareStrip, Wanted: stand(rows), Count: 3})
		banner := choices[0]
		if !banner.Available() || len(banner.LeftOut) > 0 {
			t.Errorf("%v should keep all of %d rows", banner, rows)
		}
		for _, crop := range banner.Crops {
			if !all.In(crop.Area) {
				t.Errorf("%v doesn't hold %v", crop, all)
			}
		}
		for _, choice := range choices[1:] {
			if len(choice.LeftOut) != 100*rows {
				t.Errorf("%v should leave out all of %d rows", choice, rows)
			}
			for i, lost := range choice.LeftOut {
				if want := (LeftOut{i, WouldCut}); lost != want {
					t.Errorf("%v has %v, want %v", choice.Shape, lost, want)
				}
			}
		}
	}
}
