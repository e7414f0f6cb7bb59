package newscrop

import (
	"fmt"
	"image"
	"reflect"
	"testing"
)

const frameBytes = 4 * 300 * 100

var frameBounds = image.Rect(0, 0, 300, 100)

// A namedFrame has its pixels in the same allocation as a pointer.
type namedFrame struct {
	name string
	pix  [frameBytes]byte
}

var globalFrame namedFrame

// nameAtRunTime returns a string that's in Go's heap, as a literal isn't.
func nameAtRunTime() string { return fmt.Sprint("camera ", 1) }

func frameOf(pix []byte) *image.RGBA { return &image.RGBA{Pix: pix, Stride: 1200, Rect: frameBounds} }

func checkSameAnswer(t *testing.T, photo image.Image, request Request, want []Choice) {
	t.Helper()
	defer func() {
		if reason := recover(); reason != nil {
			t.Errorf("panicked: %v", reason)
		}
	}()
	if got := mustChoose(t, photo, request); !reflect.DeepEqual(got, want) {
		t.Errorf("got %v, want %v", got, want)
	}
}

func TestAFrameBufferWithAName(t *testing.T) {
	request := Request{Shapes: []Shape{{Width: 1, Height: 1}}, Count: 1}
	want := mustChoose(t, image.NewRGBA(frameBounds), request)
	if got := want[0].Crops[0].Area; got != boxAt(100, 0, 100, 100) {
		t.Errorf("a new blank photograph got %v", got)
	}
	for _, frame := range []*namedFrame{new(namedFrame), &globalFrame} {
		*frame = namedFrame{name: nameAtRunTime()}
		checkSameAnswer(t, frameOf(frame.pix[:]), request, want)
	}
}
