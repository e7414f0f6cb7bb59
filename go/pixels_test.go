package newscrop

import (
	"fmt"
	"image"
	"image/color"
	"image/draw"
	"math/rand"
	"reflect"
	"runtime"
	"testing"
)

func TestWhatIsTransparentCountsAsBlack(t *testing.T) {
	bounds, hole := image.Rect(0, 0, 300, 100), image.Rect(220, 40, 240, 60)
	choose := func(photo draw.Image, inHole color.Color) []Choice {
		paint(photo, bounds, color.White)
		for i := range pixels(hole) {
			photo.Set(hole.Min.X+i%hole.Dx(), hole.Min.Y+i/hole.Dx(), inHole)
		}
		return mustChoose(t, photo, Request{Shapes: widescreenSquareStrip, Count: 2})
	}

	want := choose(image.NewRGBA(bounds), color.Black)
	for _, photo := range []draw.Image{image.NewRGBA(bounds), image.NewNRGBA(bounds)} {
		if got := choose(photo, color.NRGBA{R: 255, G: 255, B: 255}); !reflect.DeepEqual(got, want) {
			t.Errorf("%T: got %v, want %v", photo, got, want)
		}
	}
}

func TestEachKindOfImageIsReadInItsOwnCoordinates(t *testing.T) {
	bounds, subject := image.Rect(100, 50, 400, 150), image.Rect(290, 90, 310, 110)
	for _, photo := range []draw.Image{
		image.NewRGBA(bounds),
		image.NewNRGBA(bounds),
		image.NewGray(bounds),
		noisyPhoto(rand.New(rand.NewSource(1)), image.Rect(0, 0, 500, 150)).SubImage(bounds).(draw.Image),
	} {
		paint(photo, bounds, color.Black)
		paint(photo, subject, color.White)
		choices := mustChoose(t, photo, Request{Shapes: []Shape{{Width: 1, Height: 1, MinWidth: 100}}, Count: 1})
		if got, want := choices[0].Crops[0].Area, image.Rect(250, 50, 350, 150); got != want {
			t.Errorf("%T: got %v, want %v", photo, got, want)
		}
	}
}

const frameBytes = 4 * 300 * 100

var frameBounds = image.Rect(0, 0, 300, 100)

// A namedFrame has its pixels in the same allocation as a pointer.
type namedFrame struct {
	name string
	pix  [frameBytes]byte
}

var globalFrame namedFrame

// nameAtRunTime returns a string that's in Go's heap, as a literal isn't.
func nameAtRunTime() string { return fmt.Sprint("camera ", 1) }

func frameOf(pix []byte) *image.RGBA { return &image.RGBA{Pix: pix, Stride: 1200, Rect: frameBounds} }

func checkSameAnswer(t *testing.T, photo image.Image, request Request, want []Choice) {
	t.Helper()
	defer func() {
		if reason := recover(); reason != nil {
			t.Errorf("panicked: %v", reason)
		}
	}()
	if got := mustChoose(t, photo, request); !reflect.DeepEqual(got, want) {
		t.Errorf("got %v, want %v", got, want)
	}
}

func TestAFrameBufferWithAName(t *testing.T) {
	request := Request{Shapes: []Shape{{Width: 1, Height: 1}}, Count: 1}
	want := mustChoose(t, image.NewRGBA(frameBounds), request)
	if got := want[0].Crops[0].Area; got != boxAt(100, 0, 100, 100) {
		t.Errorf("a new blank photograph got %v", got)
	}
	for _, frame := range []*namedFrame{new(namedFrame), &globalFrame} {
		*frame = namedFrame{name: nameAtRunTime()}
		checkSameAnswer(t, frameOf(frame.pix[:]), request, want)
	}
}

// pixelsInARecord returns a frame's bytes in a new record, among up to four other fields of any kind.
func pixelsInARecord(rng *rand.Rand) []byte {
	others := []any{byte(1), 2.5, nameAtRunTime(), new(int), make([]int, 9), map[int]int{}, make(chan int), rng.Int, image.NewGray(frameBounds)}
	values := []any{[frameBytes]byte{}}
	for range rng.Intn(5) {
		values = append(values, others[rng.Intn(len(others))])
	}
	at := rng.Intn(len(values))
	values[0], values[at] = values[at], values[0]

	fields := make([]reflect.StructField, len(values))
	for i, value := range values {
		fields[i] = reflect.StructField{Name: fmt.Sprint("Field", i), Type: reflect.TypeOf(value)}
	}
	record := reflect.New(reflect.StructOf(fields)).Elem()
	for i, value := range values {
		record.Field(i).Set(reflect.ValueOf(value))
	}
	return record.Field(at).Bytes()
}

var globalPixels [frameBytes]byte

func TestTheAnswerDoesNotDependOnWhereThePixelsAreKept(t *testing.T) {
	rng := rand.New(rand.NewSource(11))
	globalFrame.name = nameAtRunTime()
	ring := []namedFrame{{name: nameAtRunTime()}, {}, {}}
	places := [][]byte{globalPixels[:], globalFrame.pix[:], ring[1].pix[:], make([]byte, 2*frameBytes)[3:]}
	for range 40 {
		places = append(places, pixelsInARecord(rng))
	}

	for i, pix := range places {
		t.Run(fmt.Sprint(i), func(t *testing.T) {
			original, part := noisyPhoto(rng, frameBounds), randomBoxes(rng, frameBounds, 1, 300)[0]
			copy(pix, original.Pix)
			request := Request{Shapes: widescreenSquareStrip, Count: 3}
			checkSameAnswer(t, frameOf(pix), request, mustChoose(t, original, request))
			checkSameAnswer(t, frameOf(pix).SubImage(part), request, mustChoose(t, original.SubImage(part), request))
		})
	}
}

func TestAnRGBAPhotoIsNotCopied(t *testing.T) {
	photo := image.NewRGBA(image.Rect(0, 0, 3000, 2000))
	var before, after runtime.MemStats
	runtime.ReadMemStats(&before)
	mustChoose(t, photo, Request{Shapes: widescreenSquareStrip, Count: 3})
	runtime.ReadMemStats(&after)
	if allocated := after.TotalAlloc - before.TotalAlloc; allocated > uint64(len(photo.Pix)/100) {
		t.Errorf("a call allocated %d bytes", allocated)
	}
}
