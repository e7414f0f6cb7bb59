package newscrop

import (
	"bytes"
	"image"
	"image/color"
	"image/jpeg"
	"math/rand"
	"testing"
)

// A scene is a plain photograph with one subject, and grain over both.
type scene struct {
	bounds, subject   image.Rectangle
	background, paint color.RGBA

	// Each pixel is moved by a random whole number of levels, up to this many either way.
	grain int

	isJPEG bool
}

func gray(level int) color.RGBA { return color.RGBA{uint8(level), uint8(level), uint8(level), 255} }

func (s scene) photo(t *testing.T, rng *rand.Rand) image.Image {
	photo := image.NewRGBA(s.bounds)
	paint(photo, s.bounds, s.background)
	paint(photo, s.subject, s.paint)
	for at := 0; at < len(photo.Pix); at += 4 {
		move := rng.Intn(2*s.grain+1) - s.grain
		for channel := at; channel < at+3; channel++ {
			photo.Pix[channel] = uint8(min(max(int(photo.Pix[channel])+move, 0), 255))
		}
	}
	if !s.isJPEG {
		return photo
	}

	var file bytes.Buffer
	if err := jpeg.Encode(&file, photo, &jpeg.Options{Quality: 90}); err != nil {
		t.Fatal(err)
	}
	decoded, err := jpeg.Decode(&file)
	if err != nil {
		t.Fatal(err)
	}
	return decoded
}

func checkSubjectIsHeld(t *testing.T, rng *rand.Rand, s scene) {
	t.Helper()
	for _, choice := range mustChoose(t, s.photo(t, rng), Request{Shapes: bannerSquareStrip, Count: 3}) {
		if best := choice.Crops[0].Area; !s.subject.In(best) {
			t.Errorf("%v loses the subject of %+v", best, s)
		}
	}
}

func TestGrainDoesNotHideABirdInAnOvercastSky(t *testing.T) {
	rng := rand.New(rand.NewSource(9))
	small, full := image.Rect(0, 0, 1200, 800), image.Rect(0, 0, 6000, 4000)
	for _, s := range []scene{
		{bounds: small, subject: boxAt(550, 450, 100, 100), paint: gray(20)},
		{bounds: small, subject: boxAt(550, 450, 100, 100), paint: gray(236)},
		{bounds: small, subject: boxAt(525, 325, 150, 150), paint: gray(20)},
		{bounds: full, subject: boxAt(2850, 2250, 300, 300), paint: gray(20)},
		{bounds: full, subject: boxAt(2850, 2250, 300, 300), paint: gray(20), isJPEG: true},
	} {
		for _, grain := range []int{0, 10} {
			s.background, s.grain = gray(128), grain
			checkSubjectIsHeld(t, rng, s)
		}
	}
}
