package newscrop

import (
	"fmt"
	"image"
	"math"
	"math/rand"
	"testing"
)

// faces scatters boxes of 40 by 50 pixels, as a detector might over a grandstand.
func faces(rng *rand.Rand, bounds image.Rectangle, count int) []image.Rectangle {
	boxes := make([]image.Rectangle, count)
	for i := range boxes {
		boxes[i] = image.Rect(0, 0, 40, 50).Add(image.Pt(rng.Intn(bounds.Dx()-40), rng.Intn(bounds.Dy()-50)))
	}
	return boxes
}

// lattice returns thin boxes that divide a photograph into squares, which leaves many small crops.
func lattice(bounds image.Rectangle, side int) []image.Rectangle {
	var boxes []image.Rectangle
	for x := side; x < bounds.Dx(); x += side {
		boxes = append(boxes, image.Rect(x, 0, x+1, bounds.Dy()))
	}
	for y := side; y < bounds.Dy(); y += side {
		boxes = append(boxes, image.Rect(0, y, bounds.Dx(), y+1))
	}
	return boxes
}

func BenchmarkChoose24Megapixels(b *testing.B) {
	rng := rand.New(rand.NewSource(5))
	photo := noisyPhoto(rng, image.Rect(0, 0, 6000, 4000))
	for _, c := range []struct {
		name  string
		uncut []image.Rectangle
		count int
	}{
		{"10 boxes", randomBoxes(rng, photo.Rect, 10, 600), 3},
		{"1000 small boxes", randomBoxes(rng, photo.Rect, 1000, 60), 3},
		{"crowd of 200", crowd(photo.Rect, 20, 10), 3},
		{"crowd of 1000", crowd(photo.Rect, 40, 25), 3},
		{"250 faces", faces(rng, photo.Rect, 250), 3},
		{"1000 faces", faces(rng, photo.Rect, 1000), 3},
		{"2000 faces", faces(rng, photo.Rect, 2000), 3},
		{"every crop of a lattice", lattice(photo.Rect, 100), math.MaxInt},
	} {
		b.Run(c.name, func(b *testing.B) {
			timeRequest(b, photo, Request{Shapes: widescreenSquareStrip, Uncut: c.uncut, Count: c.count})
		})
	}
}

// Large scattered boxes are the slowest kind of list that's known. They leave only small crops, so
// nearly every size has to be ruled out in every part of the photograph.
func BenchmarkWantedIn24Megapixels(b *testing.B) {
	rng := rand.New(rand.NewSource(5))
	photo := noisyPhoto(rng, image.Rect(0, 0, 6000, 4000))
	underSky := func(columns, rows int) []image.Rectangle {
		boxes := crowd(image.Rect(0, 0, 6000, 2500), columns, rows)
		for i := range boxes {
			boxes[i] = boxes[i].Add(image.Pt(0, 1500))
		}
		return boxes
	}
	large := func(count int) []image.Rectangle {
		boxes := make([]image.Rectangle, count)
		for i := range boxes {
			boxes[i] = boxAt(rng.Intn(6000-200), rng.Intn(4000-260), 200, 260)
		}
		return boxes
	}
	for _, c := range []struct {
		name   string
		wanted []image.Rectangle
	}{
		{"team of 40", team()},
		{"40 faces", faces(rng, photo.Rect, 40)},
		{"100 faces", faces(rng, photo.Rect, 100)},
		{"300 faces", faces(rng, photo.Rect, 300)},
		{"500 faces", faces(rng, photo.Rect, 500)},
		{"crowd of 40 under sky", underSky(8, 5)},
		{"crowd of 100 under sky", underSky(20, 5)},
		{"crowd of 300 under sky", underSky(30, 10)},
		{"crowd of 500 under sky", underSky(50, 10)},
		{"stand of 300", stand(3)},
		{"stand of 500", stand(5)},
		{"staggered crowd of 300", staggeredCrowd(rng, 300)},
		{"staggered crowd of 500", staggeredCrowd(rng, 500)},
		{"40 large boxes", large(40)},
		{"100 large boxes", large(100)},
		{"300 large boxes", large(300)},
		{"500 large boxes", large(500)},
	} {
		for _, margin := range []int{0, 100, math.MaxInt32} {
			b.Run(fmt.Sprintf("%s, margin %d", c.name, margin), func(b *testing.B) {
				timeRequest(b, photo, Request{Shapes: bannerSquareStrip, Wanted: c.wanted, Count: 3, Margin: margin})
			})
		}
	}
}

// timeRequest stops the clock while it checks each answer, which is slow for a long one.
func timeRequest(b *testing.B, photo image.Image, request Request) {
	for range b.N {
		choices, err := Choose(photo, request)
		b.StopTimer()
		checkAnswer(b, photo.Bounds(), request, choices, err)
		b.StartTimer()
	}
}
