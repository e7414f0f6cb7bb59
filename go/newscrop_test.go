package newscrop

import (
	"errors"
	"fmt"
	"image"
	"image/color"
	"image/draw"
	"math"
	"math/rand"
	"reflect"
	"slices"
	"strings"
	"sync"
	"testing"
)

var deskShapes = []Shape{{Width: 16, Height: 9}, {Width: 1, Height: 1}, {Width: 1, Height: 3}}

func paint(photo draw.Image, area image.Rectangle, paint color.Color) {
	draw.Draw(photo, area, image.NewUniform(paint), image.Point{}, draw.Src)
}

func noisyPhoto(rng *rand.Rand, bounds image.Rectangle) *image.RGBA {
	photo := image.NewRGBA(bounds)
	rng.Read(photo.Pix)
	return photo
}

func randomBoxes(rng *rand.Rand, bounds image.Rectangle, count, maxSide int) []image.Rectangle {
	boxes := make([]image.Rectangle, count)
	for i := range boxes {
		corner := bounds.Min.Add(image.Pt(rng.Intn(bounds.Dx()), rng.Intn(bounds.Dy())))
		boxes[i] = image.Rect(0, 0, 1+rng.Intn(maxSide), 1+rng.Intn(maxSide)).Add(corner).Intersect(bounds)
	}
	return boxes
}

func pixels(area image.Rectangle) int { return area.Dx() * area.Dy() }

func mustChoose(t testing.TB, photo image.Image, request Request) []Choice {
	t.Helper()
	choices, err := Choose(photo, request)
	checkAnswer(t, photo.Bounds(), request, choices, err)
	return choices
}

// checkAnswer checks every crop and every reason against the rules, with Go's own geometry.
func checkAnswer(t testing.TB, bounds image.Rectangle, request Request, choices []Choice, err error) {
	t.Helper()
	if err != nil || len(choices) != len(request.Shapes) {
		t.Fatalf("got %d choices for %d shapes, and error %v", len(choices), len(request.Shapes), err)
	}
	for i, choice := range choices {
		shape := request.Shapes[i]
		if choice.Shape != shape || len(choice.Crops) > request.Count {
			t.Errorf("asked for %d of %v, and got %v", request.Count, shape, choice)
		}
		var reason Reason
		if !choice.Available() {
			reason = reasonToLose(bounds, shape, request.Essential)
		}
		if choice.Reason != reason {
			t.Errorf("%v should have the reason %v", choice, reason)
		}
		checkLeftOut(t, bounds, request, choice)
		checkMargin(t, bounds, request, choice)
		for at, crop := range choice.Crops {
			area := crop.Area
			for _, earlier := range choice.Crops[:at] {
				shared := pixels(area.Intersect(earlier.Area))
				if earlier.Score < crop.Score || 3*shared > 2*(pixels(area)+pixels(earlier.Area)-shared) {
					t.Errorf("%v is better than %v, or a near copy of it", crop, earlier)
				}
			}
			if area.Empty() || !area.In(bounds) {
				t.Errorf("%v isn't a part of the photograph", area)
			}
			if area.Dx()*shape.Height != area.Dy()*shape.Width || area.Dx() < shape.MinWidth {
				t.Errorf("%v isn't of shape %v", area, shape)
			}
			for _, box := range request.Essential {
				if !box.In(area) {
					t.Errorf("%v loses essential box %v", area, box)
				}
			}
			for _, box := range request.Uncut {
				if box.Overlaps(area) && !box.In(area) {
					t.Errorf("%v cuts box %v", area, box)
				}
			}
		}
	}
}

// checkLeftOut works out the list that's true of the choice's crops, and compares it with the one given.
func checkLeftOut(t testing.TB, bounds image.Rectangle, request Request, choice Choice) {
	t.Helper()
	var want []LeftOut
	kept := slices.Clone(request.Essential)
	for i, box := range request.Wanted {
		switch {
		case !slices.ContainsFunc(choice.Crops, func(crop Crop) bool { return !box.In(crop.Area) }):
			kept = append(kept, box)
		case !slices.ContainsFunc(choice.Crops, func(crop Crop) bool { return box.Overlaps(crop.Area) }):
			want = append(want, LeftOut{i, reasonToLose(bounds, choice.Shape, append(kept, box))})
		default:
			t.Errorf("wanted box %v is cut, or is in only some of %v", box, choice.Crops)
		}
	}
	if !slices.Equal(choice.LeftOut, want) {
		t.Errorf("%v should leave out %v", choice, want)
	}
}

// reasonToLose gives the reason if no crop that holds the boxes qualifies. The largest crop of a
// shape can slide to hold whatever a smaller one does.
func reasonToLose(bounds image.Rectangle, shape Shape, boxes []image.Rectangle) Reason {
	var around image.Rectangle
	for _, box := range boxes {
		around = around.Union(box)
	}
	width := min(bounds.Dx(), bounds.Dy()*shape.Width/shape.Height)
	for width*shape.Height%shape.Width != 0 {
		width--
	}
	switch {
	case width < max(shape.MinWidth, 1):
		return TooSmall
	case width < around.Dx() || width*shape.Height/shape.Width < around.Dy():
		return NoRoom
	}
	return WouldCut
}

func TestRulesHoldOnRandomRequests(t *testing.T) {
	rng := rand.New(rand.NewSource(1))
	seen := map[bool]int{}
	for range 100 {
		bounds := image.Rect(0, 0, 1+rng.Intn(900), 1+rng.Intn(900)).Add(image.Pt(rng.Intn(99)-50, rng.Intn(99)-50))
		request := Request{
			Shapes:    append([]Shape{{1 + rng.Intn(20), 1 + rng.Intn(20), rng.Intn(300)}}, deskShapes...),
			Essential: randomBoxes(rng, bounds, rng.Intn(3), 100),
			Uncut:     randomBoxes(rng, bounds, rng.Intn(10), 200),
			Count:     1 + rng.Intn(5),
		}
		for _, choice := range mustChoose(t, noisyPhoto(rng, bounds), request) {
			seen[choice.Available()]++
		}
	}
	if seen[true] < 100 || seen[false] < 50 {
		t.Errorf("the requests were too one-sided to show much: %v", seen)
	}
}

// anyCropQualifies tries every size and position.
func anyCropQualifies(bounds image.Rectangle, shape Shape, request Request) bool {
	for width := max(shape.MinWidth, 1); width <= bounds.Dx(); width++ {
		if width*shape.Height%shape.Width != 0 {
			continue
		}
		for i := range pixels(bounds) {
			corner := bounds.Min.Add(image.Pt(i%bounds.Dx(), i/bounds.Dx()))
			area := image.Rect(0, 0, width, width*shape.Height/shape.Width).Add(corner)
			isLost := func(box image.Rectangle) bool { return !box.In(area) }
			isCut := func(box image.Rectangle) bool { return box.Overlaps(area) && !box.In(area) }
			if area.In(bounds) && !slices.ContainsFunc(request.Essential, isLost) && !slices.ContainsFunc(request.Uncut, isCut) {
				return true
			}
		}
	}
	return false
}

// A request that got stricter on its way to the library would still pass mustChoose.
func TestAShapeIsUnavailableOnlyIfNoCropQualifies(t *testing.T) {
	rng := rand.New(rand.NewSource(6))
	seen := map[bool]int{}
	for range 1000 {
		bounds := image.Rect(0, 0, 1+rng.Intn(16), 1+rng.Intn(16)).Add(image.Pt(rng.Intn(99)-50, rng.Intn(99)-50))
		shape := Shape{1 + rng.Intn(3), 1 + rng.Intn(3), rng.Intn(6)}
		request := Request{
			Shapes:    []Shape{shape},
			Essential: randomBoxes(rng, bounds, rng.Intn(3), 4),
			Uncut:     randomBoxes(rng, bounds, rng.Intn(5), 8),
			Count:     1,
		}
		want := anyCropQualifies(bounds, shape, request)
		if got := mustChoose(t, image.NewRGBA(bounds), request)[0].Available(); got != want {
			t.Errorf("%+v in %v: got available %v, want %v", request, bounds, got, want)
		}
		seen[want]++
	}
	if seen[true] < 200 || seen[false] < 200 {
		t.Errorf("the requests were too one-sided to show much: %v", seen)
	}
}

func TestALongListIsFilled(t *testing.T) {
	photo := image.NewRGBA(image.Rect(0, 0, 3000, 2000))
	for _, count := range []int{1, 6, 100} {
		choices := mustChoose(t, photo, Request{Shapes: []Shape{{Width: 1, Height: 3}}, Count: count})
		if got := len(choices[0].Crops); got != count {
			t.Errorf("asked for %d crops, and got %d", count, got)
		}
	}
}

// (0,0)-(900,600) qualifies and is distinct from all five, but it's under half the largest width.
func TestAListIsLeftShortRatherThanFilledWithSmallCrops(t *testing.T) {
	request := Request{
		Shapes:    []Shape{{Width: 3, Height: 2}},
		Essential: []image.Rectangle{image.Rect(100, 100, 200, 200)},
		Count:     10,
	}
	crops := mustChoose(t, image.NewRGBA(image.Rect(0, 0, 3000, 2000)), request)[0].Crops
	if len(crops) != 5 || slices.ContainsFunc(crops, func(crop Crop) bool { return crop.Area.Dx() < 1500 }) {
		t.Errorf("got %v, want five crops at least 1500 wide", crops)
	}
}

func TestWhatIsTransparentCountsAsBlack(t *testing.T) {
	bounds, hole := image.Rect(0, 0, 300, 100), image.Rect(220, 40, 240, 60)
	choose := func(photo draw.Image, inHole color.Color) []Choice {
		paint(photo, bounds, color.White)
		for i := range pixels(hole) {
			photo.Set(hole.Min.X+i%hole.Dx(), hole.Min.Y+i/hole.Dx(), inHole)
		}
		return mustChoose(t, photo, Request{Shapes: deskShapes, Count: 2})
	}

	want := choose(image.NewRGBA(bounds), color.Black)
	for _, photo := range []draw.Image{image.NewRGBA(bounds), image.NewNRGBA(bounds)} {
		if got := choose(photo, color.NRGBA{R: 255, G: 255, B: 255}); !reflect.DeepEqual(got, want) {
			t.Errorf("%T: got %v, want %v", photo, got, want)
		}
	}
}

func TestEachKindOfImageIsReadInItsOwnCoordinates(t *testing.T) {
	bounds, subject := image.Rect(100, 50, 400, 150), image.Rect(290, 90, 310, 110)
	for _, photo := range []draw.Image{
		image.NewRGBA(bounds),
		image.NewNRGBA(bounds),
		image.NewGray(bounds),
		noisyPhoto(rand.New(rand.NewSource(1)), image.Rect(0, 0, 500, 150)).SubImage(bounds).(draw.Image),
	} {
		paint(photo, bounds, color.Black)
		paint(photo, subject, color.White)
		choices := mustChoose(t, photo, Request{Shapes: []Shape{{Width: 1, Height: 1, MinWidth: 100}}, Count: 1})
		if got, want := choices[0].Crops[0].Area, image.Rect(250, 50, 350, 150); got != want {
			t.Errorf("%T: got %v, want %v", photo, got, want)
		}
	}
}

func TestBadRequestsAreRefused(t *testing.T) {
	photo := image.NewRGBA(image.Rect(10, 10, 50, 50))
	short := &image.RGBA{Pix: photo.Pix[1:], Stride: photo.Stride, Rect: photo.Rect}
	good, outside := []image.Rectangle{photo.Rect}, []image.Rectangle{photo.Rect, image.Rect(9, 10, 20, 20)}
	for _, c := range []struct {
		photo   image.Image
		request Request
		want    error
		detail  string
	}{
		{&image.RGBA{}, Request{Count: 1}, ErrPhoto, ""},
		{short, Request{Count: 1}, ErrPhoto, ""},
		{&image.Gray{Pix: make([]byte, 80), Stride: 9, Rect: image.Rect(0, 0, 9, 9)}, Request{Count: 1}, ErrPhoto, ""},
		{photo, Request{Shapes: deskShapes}, ErrCount, ""},
		{photo, Request{Shapes: deskShapes, Count: 1, Margin: -1}, ErrMargin, ""},
		{photo, Request{Count: 1, Margin: math.MinInt}, ErrMargin, ""},
		{photo, Request{Shapes: []Shape{{1, 1, 0}, {7, 0, 0}}, Count: 1}, ErrShape, "Width:7"},
		{photo, Request{Essential: outside, Uncut: good, Count: 1}, ErrBox, "essential box (9,10)-(20,20)"},
		{photo, Request{Essential: good, Uncut: outside, Count: 1}, ErrBox, "uncut box (9,10)-(20,20)"},
		{photo, Request{Uncut: outside, Wanted: good, Count: 1}, ErrBox, "uncut box (9,10)-(20,20)"},
		{photo, Request{Uncut: good, Wanted: []image.Rectangle{image.Rect(20, 20, 20, 30)}, Count: 1}, ErrBox, "wanted box (20,20)-(20,30)"},
	} {
		if _, err := Choose(c.photo, c.request); !errors.Is(err, c.want) || !strings.Contains(err.Error(), c.detail) {
			t.Errorf("%+v: got %v, want %v with %q", c.request, err, c.want, c.detail)
		}
	}
	mustChoose(t, photo, Request{Count: 1})
}

// photosOfEachKind returns photographs that have pixels for 8 by 8, and say that they have `bounds`.
func photosOfEachKind(bounds image.Rectangle) []image.Image {
	pix := func(bytesEach int) []byte { return make([]byte, 64*bytesEach) }
	return []image.Image{
		&image.RGBA{Pix: pix(4), Stride: 32, Rect: bounds},
		&image.NRGBA{Pix: pix(4), Stride: 32, Rect: bounds},
		&image.RGBA64{Pix: pix(8), Stride: 64, Rect: bounds},
		&image.CMYK{Pix: pix(4), Stride: 32, Rect: bounds},
		&image.Gray{Pix: pix(1), Stride: 8, Rect: bounds},
		&image.Paletted{Pix: pix(1), Stride: 8, Rect: bounds, Palette: color.Palette{color.Black}},
		&image.YCbCr{Y: pix(1), Cb: pix(1), Cr: pix(1), YStride: 8, CStride: 8, Rect: bounds},
	}
}

func TestEachKindOfPhotoIsRefusedIfItCannotBeRead(t *testing.T) {
	request := Request{Shapes: deskShapes, Count: 1}
	bad := []image.Image{nil, image.Black}
	for _, photo := range photosOfEachKind(image.Rect(0, 0, 8, 8)) {
		mustChoose(t, photo, request)
		bad = append(bad, reflect.Zero(reflect.TypeOf(photo)).Interface().(image.Image))
	}
	for _, bounds := range []image.Rectangle{
		image.Rect(0, 0, 8, 0),
		image.Rect(0, 0, 8, 9),
		image.Rect(0, 0, 9, 8),
		image.Rect(math.MinInt, 0, math.MaxInt, 8),
		{Min: image.Pt(8, 8)},
		{Min: image.Pt(math.MaxInt-3, 0), Max: image.Pt(math.MinInt+4, 8)}, // Its width wraps to 8.
	} {
		bad = append(bad, photosOfEachKind(bounds)...)
	}

	for _, photo := range bad {
		t.Run(fmt.Sprintf("%T", photo), func(t *testing.T) {
			defer func() {
				if reason := recover(); reason != nil {
					t.Errorf("panicked: %v", reason)
				}
			}()
			if choices, err := Choose(photo, request); !errors.Is(err, ErrPhoto) {
				t.Errorf("got %v and error %v, want ErrPhoto", choices, err)
			}
		})
	}
}

func TestGoroutinesCanShareAPhoto(t *testing.T) {
	rng := rand.New(rand.NewSource(2))
	photo := noisyPhoto(rng, image.Rect(0, 0, 600, 400))
	start := make(chan struct{})
	var group sync.WaitGroup
	for range 16 {
		request := Request{Shapes: deskShapes, Uncut: randomBoxes(rng, photo.Rect, 5, 100), Count: 3}
		request.Wanted = randomBoxes(rng, photo.Rect, rng.Intn(5), 100)
		request.Margin = 20 * rng.Intn(3)
		want := mustChoose(t, photo, request)
		group.Add(1)
		go func() {
			defer group.Done()
			<-start
			for range 4 {
				if got, err := Choose(photo, request); err != nil || !reflect.DeepEqual(got, want) {
					t.Errorf("got %v and error %v, want %v", got, err, want)
				}
			}
		}()
	}
	close(start)
	group.Wait()
}
