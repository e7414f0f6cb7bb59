package newscrop

import (
	"bytes"
	"image"
	"image/color"
	"image/jpeg"
	"math/rand"
	"testing"
)

// A scene is a plain photograph with one subject, and grain over both.
type scene struct {
	bounds, subject   image.Rectangle
	background, paint color.RGBA

	// Each pixel is moved by a random whole number of levels, up to this many either way. Colored
	// grain moves its red, green and blue separately.
	grain int

	isColored, isJPEG bool
}

func (s scene) photo(t *testing.T, rng *rand.Rand) image.Image {
	photo := image.NewRGBA(s.bounds)
	paint(photo, s.bounds, s.background)
	paint(photo, s.subject, s.paint)
	for at := 0; at < len(photo.Pix); at += 4 {
		var move int
		for channel := at; channel < at+3; channel++ {
			if channel == at || s.isColored {
				move = rng.Intn(2*s.grain+1) - s.grain
			}
			photo.Pix[channel] = uint8(min(max(int(photo.Pix[channel])+move, 0), 255))
		}
	}
	if !s.isJPEG {
		return photo
	}

	var file bytes.Buffer
	if err := jpeg.Encode(&file, photo, &jpeg.Options{Quality: 90}); err != nil {
		t.Fatal(err)
	}
	decoded, err := jpeg.Decode(&file)
	if err != nil {
		t.Fatal(err)
	}
	return decoded
}

func checkSubjectIsHeld(t *testing.T, rng *rand.Rand, s scene) {
	t.Helper()
	for _, choice := range mustChoose(t, s.photo(t, rng), Request{Shapes: bannerSquareStrip, Count: 3}) {
		if best := choice.Crops[0].Area; !s.subject.In(best) {
			t.Errorf("%v loses the subject of %+v", best, s)
		}
	}
}

func TestGrainDoesNotHideABirdInAnOvercastSky(t *testing.T) {
	rng := rand.New(rand.NewSource(9))
	small, full := image.Rect(0, 0, 1200, 800), image.Rect(0, 0, 6000, 4000)
	for _, s := range []scene{
		{bounds: small, subject: boxAt(550, 450, 100, 100), paint: gray(20)},
		{bounds: small, subject: boxAt(550, 450, 100, 100), paint: gray(236)},
		{bounds: small, subject: boxAt(525, 325, 150, 150), paint: gray(20)},
		{bounds: full, subject: boxAt(2850, 2250, 300, 300), paint: gray(20)},
		{bounds: full, subject: boxAt(2850, 2250, 300, 300), paint: gray(20), isJPEG: true},
	} {
		for _, grain := range []int{0, 10} {
			s.background, s.grain = gray(128), grain
			checkSubjectIsHeld(t, rng, s)
		}
	}
}

// randomScene draws one of the scenes that README.md describes, with a shorter side of `short`.
func randomScene(rng *rand.Rand, short int) scene {
	width, height := short, between(rng, short, 2*short)
	if rng.Intn(2) == 0 {
		width, height = height, width
	}
	side := between(rng, (short+19)/20, short/5)

	// Half of the scenes have the heaviest grain, and half have the faintest subject.
	grain, contrast := min(rng.Intn(20), 10), max(between(rng, -135, 255), 60)
	if rng.Intn(2) == 0 {
		contrast = -contrast
	}
	level := func() uint8 { return uint8(between(rng, max(-contrast, 0), min(255-contrast, 255))) }
	background := gray(int(level()))
	if rng.Intn(2) == 0 {
		background.G, background.B = level(), level()
	}
	shift := func(level uint8) uint8 { return uint8(int(level) + contrast) }

	return scene{
		bounds:     image.Rect(0, 0, width, height),
		subject:    boxAt(rng.Intn(width-side+1), rng.Intn(height-side+1), side, side),
		background: background,
		paint:      color.RGBA{shift(background.R), shift(background.G), shift(background.B), 255},
		grain:      grain,
		isColored:  rng.Intn(2) == 0,
		isJPEG:     rng.Intn(3) == 0,
	}
}

// Grain is at its strongest in small photographs, where a cell of the map has few pixels to average.
func TestLightGrainCostsNoPlainSubject(t *testing.T) {
	rng := rand.New(rand.NewSource(10))
	for _, c := range []struct{ least, most, times int }{{200, 500, 150}, {500, 1500, 40}, {1500, 4000, 3}} {
		for range c.times {
			checkSubjectIsHeld(t, rng, randomScene(rng, between(rng, c.least, c.most)))
		}
	}
}
