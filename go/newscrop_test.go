package newscrop

import (
	"image"
	"math/rand"
	"reflect"
	"slices"
	"sync"
	"testing"
)

func TestRulesHoldOnRandomRequests(t *testing.T) {
	rng := rand.New(rand.NewSource(1))
	seen := map[bool]int{}
	for range 100 {
		bounds := image.Rect(0, 0, 1+rng.Intn(900), 1+rng.Intn(900)).Add(image.Pt(rng.Intn(99)-50, rng.Intn(99)-50))
		request := Request{
			Shapes:    append([]Shape{{1 + rng.Intn(20), 1 + rng.Intn(20), rng.Intn(300)}}, widescreenSquareStrip...),
			Essential: randomBoxes(rng, bounds, rng.Intn(3), 100),
			Uncut:     randomBoxes(rng, bounds, rng.Intn(10), 200),
			Count:     1 + rng.Intn(5),
		}
		for _, choice := range mustChoose(t, noisyPhoto(rng, bounds), request) {
			seen[choice.Available()]++
		}
	}
	if seen[true] < 100 || seen[false] < 50 {
		t.Errorf("the requests were too one-sided to show much: %v", seen)
	}
}

// A request that got stricter on its way to the library would still pass mustChoose.
func TestAShapeIsUnavailableOnlyIfNoCropQualifies(t *testing.T) {
	rng := rand.New(rand.NewSource(6))
	seen := map[bool]int{}
	for range 1000 {
		bounds := image.Rect(0, 0, 1+rng.Intn(16), 1+rng.Intn(16)).Add(image.Pt(rng.Intn(99)-50, rng.Intn(99)-50))
		shape := Shape{1 + rng.Intn(3), 1 + rng.Intn(3), rng.Intn(6)}
		request := Request{
			Shapes:    []Shape{shape},
			Essential: randomBoxes(rng, bounds, rng.Intn(3), 4),
			Uncut:     randomBoxes(rng, bounds, rng.Intn(5), 8),
			Count:     1,
		}
		want := anyCropQualifies(bounds, shape, request.Essential, request.Uncut)
		if got := mustChoose(t, image.NewRGBA(bounds), request)[0].Available(); got != want {
			t.Errorf("%+v in %v: got available %v, want %v", request, bounds, got, want)
		}
		seen[want]++
	}
	if seen[true] < 200 || seen[false] < 200 {
		t.Errorf("the requests were too one-sided to show much: %v", seen)
	}
}

func TestALongListIsFilled(t *testing.T) {
	photo := image.NewRGBA(image.Rect(0, 0, 3000, 2000))
	for _, count := range []int{1, 6, 100} {
		choices := mustChoose(t, photo, Request{Shapes: []Shape{{Width: 1, Height: 3}}, Count: count})
		if got := len(choices[0].Crops); got != count {
			t.Errorf("asked for %d crops, and got %d", count, got)
		}
	}
}

// (0,0)-(900,600) qualifies and is distinct from all five, but it's under half the largest width.
func TestAListIsLeftShortRatherThanFilledWithSmallCrops(t *testing.T) {
	request := Request{
		Shapes:    []Shape{{Width: 3, Height: 2}},
		Essential: []image.Rectangle{image.Rect(100, 100, 200, 200)},
		Count:     10,
	}
	crops := mustChoose(t, image.NewRGBA(image.Rect(0, 0, 3000, 2000)), request)[0].Crops
	if len(crops) != 5 || slices.ContainsFunc(crops, func(crop Crop) bool { return crop.Area.Dx() < 1500 }) {
		t.Errorf("got %v, want five crops at least 1500 wide", crops)
	}
}

func TestGoroutinesCanShareAPhoto(t *testing.T) {
	rng := rand.New(rand.NewSource(2))
	photo := noisyPhoto(rng, image.Rect(0, 0, 600, 400))
	start := make(chan struct{})
	var group sync.WaitGroup
	for range 16 {
		request := Request{Shapes: widescreenSquareStrip, Uncut: randomBoxes(rng, photo.Rect, 5, 100), Count: 3}
		request.Wanted = randomBoxes(rng, photo.Rect, rng.Intn(5), 100)
		request.Margin = 20 * rng.Intn(3)
		want := mustChoose(t, photo, request)
		group.Add(1)
		go func() {
			defer group.Done()
			<-start
			for range 4 {
				if got, err := Choose(photo, request); err != nil || !reflect.DeepEqual(got, want) {
					t.Errorf("got %v and error %v, want %v", got, err, want)
				}
			}
		}()
	}
	close(start)
	group.Wait()
}
