package newscrop

import (
	"fmt"
	"image"
	"os"
	"runtime"
	"runtime/debug"
	"testing"
)

func residentMegabytes(t *testing.T) int {
	debug.FreeOSMemory()
	statm, err := os.ReadFile("/proc/self/statm")
	if err != nil {
		t.Fatal(err)
	}
	var pages, resident int
	if _, err := fmt.Sscan(string(statm), &pages, &resident); err != nil {
		t.Fatal(err)
	}
	return resident * os.Getpagesize() >> 20
}

// Only the answer outlives a call in C's memory, so this asks for a long one, of about 6 MB.
func TestACallFreesItsMemory(t *testing.T) {
	// malloc keeps some of what each thread frees.
	runtime.LockOSThread()
	defer runtime.UnlockOSThread()

	photo := image.NewRGBA(image.Rect(0, 0, 1, 1))
	request := Request{Shapes: make([]Shape, 100_000), Count: 1}
	for i := range request.Shapes {
		request.Shapes[i] = Shape{Width: 2, Height: 1}
	}

	before := residentMegabytes(t)
	for range 100 {
		if _, err := Choose(photo, request); err != nil {
			t.Fatal(err)
		}
	}
	if grown := residentMegabytes(t) - before; grown > 100 {
		t.Errorf("100 calls kept %d MB", grown)
	}
}
