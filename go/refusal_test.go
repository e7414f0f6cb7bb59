package newscrop

import (
	"errors"
	"fmt"
	"image"
	"image/color"
	"math"
	"reflect"
	"strings"
	"testing"
)

func TestBadRequestsAreRefused(t *testing.T) {
	photo := image.NewRGBA(image.Rect(10, 10, 50, 50))
	short := &image.RGBA{Pix: photo.Pix[1:], Stride: photo.Stride, Rect: photo.Rect}
	good, outside := []image.Rectangle{photo.Rect}, []image.Rectangle{photo.Rect, image.Rect(9, 10, 20, 20)}
	for _, c := range []struct {
		photo   image.Image
		request Request
		want    error
		detail  string
	}{
		{&image.RGBA{}, Request{Count: 1}, ErrPhoto, ""},
		{short, Request{Count: 1}, ErrPhoto, ""},
		{&image.Gray{Pix: make([]byte, 80), Stride: 9, Rect: image.Rect(0, 0, 9, 9)}, Request{Count: 1}, ErrPhoto, ""},
		{photo, Request{Shapes: widescreenSquareStrip}, ErrCount, ""},
		{photo, Request{Shapes: widescreenSquareStrip, Count: 1, Margin: -1}, ErrMargin, ""},
		{photo, Request{Count: 1, Margin: math.MinInt}, ErrMargin, ""},
		{photo, Request{Shapes: []Shape{{1, 1, 0}, {7, 0, 0}}, Count: 1}, ErrShape, "Width:7"},
		{photo, Request{Essential: outside, Uncut: good, Count: 1}, ErrBox, "essential box (9,10)-(20,20)"},
		{photo, Request{Essential: good, Uncut: outside, Count: 1}, ErrBox, "uncut box (9,10)-(20,20)"},
		{photo, Request{Uncut: outside, Wanted: good, Count: 1}, ErrBox, "uncut box (9,10)-(20,20)"},
		{photo, Request{Uncut: good, Wanted: []image.Rectangle{image.Rect(20, 20, 20, 30)}, Count: 1}, ErrBox, "wanted box (20,20)-(20,30)"},
	} {
		if _, err := Choose(c.photo, c.request); !errors.Is(err, c.want) || !strings.Contains(err.Error(), c.detail) {
			t.Errorf("%+v: got %v, want %v with %q", c.request, err, c.want, c.detail)
		}
	}
	mustChoose(t, photo, Request{Count: 1})
}

func TestABadWantedBoxIsNamed(t *testing.T) {
	photo := image.NewRGBA(image.Rect(0, 0, 300, 100))
	request := Request{
		Shapes:    bannerSquareStrip,
		Essential: []image.Rectangle{boxAt(10, 40, 20, 20)},
		Uncut:     []image.Rectangle{boxAt(100, 40, 20, 20)},
		Wanted:    []image.Rectangle{boxAt(50, 40, 20, 20), boxAt(290, 40, 11, 20)},
		Count:     3,
	}
	if _, err := Choose(photo, request); !errors.Is(err, ErrBox) || !strings.HasSuffix(err.Error(), "wanted box (290,40)-(301,60)") {
		t.Errorf("got error %v", err)
	}
	request.Wanted[1] = boxAt(290, 40, 10, 20)
	mustChoose(t, photo, request)
}

// photosOfEachKind returns photographs that have pixels for 8 by 8, and say that they have `bounds`.
func photosOfEachKind(bounds image.Rectangle) []image.Image {
	pix := func(bytesEach int) []byte { return make([]byte, 64*bytesEach) }
	return []image.Image{
		&image.RGBA{Pix: pix(4), Stride: 32, Rect: bounds},
		&image.NRGBA{Pix: pix(4), Stride: 32, Rect: bounds},
		&image.RGBA64{Pix: pix(8), Stride: 64, Rect: bounds},
		&image.CMYK{Pix: pix(4), Stride: 32, Rect: bounds},
		&image.Gray{Pix: pix(1), Stride: 8, Rect: bounds},
		&image.Paletted{Pix: pix(1), Stride: 8, Rect: bounds, Palette: color.Palette{color.Black}},
		&image.YCbCr{Y: pix(1), Cb: pix(1), Cr: pix(1), YStride: 8, CStride: 8, Rect: bounds},
	}
}

func TestEachKindOfPhotoIsRefusedIfItCannotBeRead(t *testing.T) {
	request := Request{Shapes: widescreenSquareStrip, Count: 1}
	bad := []image.Image{nil, image.Black}
	for _, photo := range photosOfEachKind(image.Rect(0, 0, 8, 8)) {
		mustChoose(t, photo, request)
		bad = append(bad, reflect.Zero(reflect.TypeOf(photo)).Interface().(image.Image))
	}
	for _, bounds := range []image.Rectangle{
		image.Rect(0, 0, 8, 0),
		image.Rect(0, 0, 8, 9),
		image.Rect(0, 0, 9, 8),
		image.Rect(math.MinInt, 0, math.MaxInt, 8),
		{Min: image.Pt(8, 8)},
		{Min: image.Pt(math.MaxInt-3, 0), Max: image.Pt(math.MinInt+4, 8)}, // Its width wraps to 8.
	} {
		bad = append(bad, photosOfEachKind(bounds)...)
	}

	for _, photo := range bad {
		t.Run(fmt.Sprintf("%T", photo), func(t *testing.T) {
			defer func() {
				if reason := recover(); reason != nil {
					t.Errorf("panicked: %v", reason)
				}
			}()
			if choices, err := Choose(photo, request); !errors.Is(err, ErrPhoto) {
				t.Errorf("got %v and error %v, want ErrPhoto", choices, err)
			}
		})
	}
}
