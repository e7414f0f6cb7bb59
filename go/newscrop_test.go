package newscrop

import (
	"errors"
	"fmt"
	"image"
	"image/color"
	"image/draw"
	"math"
	"math/rand"
	"reflect"
	"slices"
	"strings"
	"sync"
	"testing"
)

func TestRulesHoldOnRandomRequests(t *testing.T) {
	rng := rand.New(rand.NewSource(1))
	seen := map[bool]int{}
	for range 100 {
		bounds := image.Rect(0, 0, 1+rng.Intn(900), 1+rng.Intn(900)).Add(image.Pt(rng.Intn(99)-50, rng.Intn(99)-50))
		request := Request{
			Shapes:    append([]Shape{{1 + rng.Intn(20), 1 + rng.Intn(20), rng.Intn(300)}}, widescreenSquareStrip...),
			Essential: randomBoxes(rng, bounds, rng.Intn(3), 100),
			Uncut:     randomBoxes(rng, bounds, rng.Intn(10), 200),
			Count:     1 + rng.Intn(5),
		}
		for _, choice := range mustChoose(t, noisyPhoto(rng, bounds), request) {
			seen[choice.Available()]++
		}
	}
	if seen[true] < 100 || seen[false] < 50 {
		t.Errorf("the requests were too one-sided to show much: %v", seen)
	}
}

// A request that got stricter on its way to the library would still pass mustChoose.
func TestAShapeIsUnavailableOnlyIfNoCropQualifies(t *testing.T) {
	rng := rand.New(rand.NewSource(6))
	seen := map[bool]int{}
	for range 1000 {
		bounds := image.Rect(0, 0, 1+rng.Intn(16), 1+rng.Intn(16)).Add(image.Pt(rng.Intn(99)-50, rng.Intn(99)-50))
		shape := Shape{1 + rng.Intn(3), 1 + rng.Intn(3), rng.Intn(6)}
		request := Request{
			Shapes:    []Shape{shape},
			Essential: randomBoxes(rng, bounds, rng.Intn(3), 4),
			Uncut:     randomBoxes(rng, bounds, rng.Intn(5), 8),
			Count:     1,
		}
		want := anyCropQualifies(bounds, shape, request)
		if got := mustChoose(t, image.NewRGBA(bounds), request)[0].Available(); got != want {
			t.Errorf("%+v in %v: got available %v, want %v", request, bounds, got, want)
		}
		seen[want]++
	}
	if seen[true] < 200 || seen[false] < 200 {
		t.Errorf("the requests were too one-sided to show much: %v", seen)
	}
}

func TestALongListIsFilled(t *testing.T) {
	photo := image.NewRGBA(image.Rect(0, 0, 3000, 2000))
	for _, count := range []int{1, 6, 100} {
		choices := mustChoose(t, photo, Request{Shapes: []Shape{{Width: 1, Height: 3}}, Count: count})
		if got := len(choices[0].Crops); got != count {
			t.Errorf("asked for %d crops, and got %d", count, got)
		}
	}
}

// (0,0)-(900,600) qualifies and is distinct from all five, but it's under half the largest width.
func TestAListIsLeftShortRatherThanFilledWithSmallCrops(t *testing.T) {
	request := Request{
		Shapes:    []Shape{{Width: 3, Height: 2}},
		Essential: []image.Rectangle{image.Rect(100, 100, 200, 200)},
		Count:     10,
	}
	crops := mustChoose(t, image.NewRGBA(image.Rect(0, 0, 3000, 2000)), request)[0].Crops
	if len(crops) != 5 || slices.ContainsFunc(crops, func(crop Crop) bool { return crop.Area.Dx() < 1500 }) {
		t.Errorf("got %v, want five crops at least 1500 wide", crops)
	}
}

func TestWhatIsTransparentCountsAsBlack(t *testing.T) {
	bounds, hole := image.Rect(0, 0, 300, 100), image.Rect(220, 40, 240, 60)
	choose := func(photo draw.Image, inHole color.Color) []Choice {
		paint(photo, bounds, color.White)
		for i := range pixels(hole) {
			photo.Set(hole.Min.X+i%hole.Dx(), hole.Min.Y+i/hole.Dx(), inHole)
		}
		return mustChoose(t, photo, Request{Shapes: widescreenSquareStrip, Count: 2})
	}

	want := choose(image.NewRGBA(bounds), color.Black)
	for _, photo := range []draw.Image{image.NewRGBA(bounds), image.NewNRGBA(bounds)} {
		if got := choose(photo, color.NRGBA{R: 255, G: 255, B: 255}); !reflect.DeepEqual(got, want) {
			t.Errorf("%T: got %v, want %v", photo, got, want)
		}
	}
}

func TestEachKindOfImageIsReadInItsOwnCoordinates(t *testing.T) {
	bounds, subject := image.Rect(100, 50, 400, 150), image.Rect(290, 90, 310, 110)
	for _, photo := range []draw.Image{
		image.NewRGBA(bounds),
		image.NewNRGBA(bounds),
		image.NewGray(bounds),
		noisyPhoto(rand.New(rand.NewSource(1)), image.Rect(0, 0, 500, 150)).SubImage(bounds).(draw.Image),
	} {
		paint(photo, bounds, color.Black)
		paint(photo, subject, color.White)
		choices := mustChoose(t, photo, Request{Shapes: []Shape{{Width: 1, Height: 1, MinWidth: 100}}, Count: 1})
		if got, want := choices[0].Crops[0].Area, image.Rect(250, 50, 350, 150); got != want {
			t.Errorf("%T: got %v, want %v", photo, got, want)
		}
	}
}

func TestBadRequestsAreRefused(t *testing.T) {
	photo := image.NewRGBA(image.Rect(10, 10, 50, 50))
	short := &image.RGBA{Pix: photo.Pix[1:], Stride: photo.Stride, Rect: photo.Rect}
	good, outside := []image.Rectangle{photo.Rect}, []image.Rectangle{photo.Rect, image.Rect(9, 10, 20, 20)}
	for _, c := range []struct {
		photo   image.Image
		request Request
		want    error
		detail  string
	}{
		{&image.RGBA{}, Request{Count: 1}, ErrPhoto, ""},
		{short, Request{Count: 1}, ErrPhoto, ""},
		{&image.Gray{Pix: make([]byte, 80), Stride: 9, Rect: image.Rect(0, 0, 9, 9)}, Request{Count: 1}, ErrPhoto, ""},
		{photo, Request{Shapes: widescreenSquareStrip}, ErrCount, ""},
		{photo, Request{Shapes: widescreenSquareStrip, Count: 1, Margin: -1}, ErrMargin, ""},
		{photo, Request{Count: 1, Margin: math.MinInt}, ErrMargin, ""},
		{photo, Request{Shapes: []Shape{{1, 1, 0}, {7, 0, 0}}, Count: 1}, ErrShape, "Width:7"},
		{photo, Request{Essential: outside, Uncut: good, Count: 1}, ErrBox, "essential box (9,10)-(20,20)"},
		{photo, Request{Essential: good, Uncut: outside, Count: 1}, ErrBox, "uncut box (9,10)-(20,20)"},
		{photo, Request{Uncut: outside, Wanted: good, Count: 1}, ErrBox, "uncut box (9,10)-(20,20)"},
		{photo, Request{Uncut: good, Wanted: []image.Rectangle{image.Rect(20, 20, 20, 30)}, Count: 1}, ErrBox, "wanted box (20,20)-(20,30)"},
	} {
		if _, err := Choose(c.photo, c.request); !errors.Is(err, c.want) || !strings.Contains(err.Error(), c.detail) {
			t.Errorf("%+v: got %v, want %v with %q", c.request, err, c.want, c.detail)
		}
	}
	mustChoose(t, photo, Request{Count: 1})
}

// photosOfEachKind returns photographs that have pixels for 8 by 8, and say that they have `bounds`.
func photosOfEachKind(bounds image.Rectangle) []image.Image {
	pix := func(bytesEach int) []byte { return make([]byte, 64*bytesEach) }
	return []image.Image{
		&image.RGBA{Pix: pix(4), Stride: 32, Rect: bounds},
		&image.NRGBA{Pix: pix(4), Stride: 32, Rect: bounds},
		&image.RGBA64{Pix: pix(8), Stride: 64, Rect: bounds},
		&image.CMYK{Pix: pix(4), Stride: 32, Rect: bounds},
		&image.Gray{Pix: pix(1), Stride: 8, Rect: bounds},
		&image.Paletted{Pix: pix(1), Stride: 8, Rect: bounds, Palette: color.Palette{color.Black}},
		&image.YCbCr{Y: pix(1), Cb: pix(1), Cr: pix(1), YStride: 8, CStride: 8, Rect: bounds},
	}
}

func TestEachKindOfPhotoIsRefusedIfItCannotBeRead(t *testing.T) {
	request := Request{Shapes: widescreenSquareStrip, Count: 1}
	bad := []image.Image{nil, image.Black}
	for _, photo := range photosOfEachKind(image.Rect(0, 0, 8, 8)) {
		mustChoose(t, photo, request)
		bad = append(bad, reflect.Zero(reflect.TypeOf(photo)).Interface().(image.Image))
	}
	for _, bounds := range []image.Rectangle{
		image.Rect(0, 0, 8, 0),
		image.Rect(0, 0, 8, 9),
		image.Rect(0, 0, 9, 8),
		image.Rect(math.MinInt, 0, math.MaxInt, 8),
		{Min: image.Pt(8, 8)},
		{Min: image.Pt(math.MaxInt-3, 0), Max: image.Pt(math.MinInt+4, 8)}, // Its width wraps to 8.
	} {
		bad = append(bad, photosOfEachKind(bounds)...)
	}

	for _, photo := range bad {
		t.Run(fmt.Sprintf("%T", photo), func(t *testing.T) {
			defer func() {
				if reason := recover(); reason != nil {
					t.Errorf("panicked: %v", reason)
				}
			}()
			if choices, err := Choose(photo, request); !errors.Is(err, ErrPhoto) {
				t.Errorf("got %v and error %v, want ErrPhoto", choices, err)
			}
		})
	}
}

func TestGoroutinesCanShareAPhoto(t *testing.T) {
	rng := rand.New(rand.NewSource(2))
	photo := noisyPhoto(rng, image.Rect(0, 0, 600, 400))
	start := make(chan struct{})
	var group sync.WaitGroup
	for range 16 {
		request := Request{Shapes: widescreenSquareStrip, Uncut: randomBoxes(rng, photo.Rect, 5, 100), Count: 3}
		request.Wanted = randomBoxes(rng, photo.Rect, rng.Intn(5), 100)
		request.Margin = 20 * rng.Intn(3)
		want := mustChoose(t, photo, request)
		group.Add(1)
		go func() {
			defer group.Done()
			<-start
			for range 4 {
				if got, err := Choose(photo, request); err != nil || !reflect.DeepEqual(got, want) {
					t.Errorf("got %v and error %v, want %v", got, err, want)
				}
			}
		}()
	}
	close(start)
	group.Wait()
}
