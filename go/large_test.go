package newscrop

import (
	"image"
	"image/color"
	"math/rand"
	"testing"
)

func TestAHundredMegapixels(t *testing.T) {
	photo := image.NewRGBA(image.Rect(0, 0, 12000, 8400))
	subject := image.Rect(10000, 1000, 10800, 2000)
	paint(photo, subject, color.RGBA{R: 255, A: 255})
	for _, choice := range mustChoose(t, photo, Request{Shapes: widescreenSquareStrip, Count: 3}) {
		if len(choice.Crops) != 3 || !subject.In(choice.Crops[0].Area) {
			t.Errorf("%v should have three crops, and start with the subject", choice)
		}
	}
}

// The square is 4,000 pixels wide and slides by 125, so it can get within 63 of any center.
func TestASubjectIsCenteredOnAPhotoOfRealSize(t *testing.T) {
	photo := image.NewRGBA(image.Rect(0, 0, 6000, 4000))
	for center := 2000; center <= 4000; center += 190 {
		subject := image.Rect(center-1000, 1000, center+1000, 3000)
		request := Request{
			Shapes:    []Shape{{Width: 1, Height: 1, MinWidth: 4000}},
			Essential: []image.Rectangle{subject},
			Count:     1,
		}
		area := mustChoose(t, photo, request)[0].Crops[0].Area
		if off := area.Min.X + 2000 - center; off < -63 || off > 63 {
			t.Errorf("%v is %d pixels off the center of %v", area, off, subject)
		}
	}
}

func TestVeryThinPhotos(t *testing.T) {
	rng := rand.New(rand.NewSource(3))
	for _, bounds := range []image.Rectangle{image.Rect(0, 0, 3_000_000, 1), image.Rect(0, 0, 1, 3_000_000)} {
		choices := mustChoose(t, noisyPhoto(rng, bounds), Request{Shapes: widescreenSquareStrip, Count: 1000})
		if choices[0].Available() || !choices[1].Available() {
			t.Errorf("%v should have a square and no banner", bounds)
		}
	}
}
