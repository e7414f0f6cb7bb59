package newscrop

import (
	"image"
	"math"
	"math/rand"
	"reflect"
	"slices"
	"testing"
)

// Small photographs are also checked by a search of every rectangle.
func TestAMarginShrinksOnlyIfItMustAndChangesNoLossOrScore(t *testing.T) {
	for side, times := range map[int]int{searchableSide: 2000, 400: 200} {
		rng := rand.New(rand.NewSource(8))
		var whole, shrunk, sameCrops int
		mix := requestMix{photoSide: side, essentialSide: side / 8, leastWanted: 0, mostWanted: 3, count: 9}
		for range times {
			photo, request := mix.draw(rng)
			bounds, shape := photo.Rect, request.Shapes[0]
			plain := mustChoose(t, photo, request)[0]
			request.Margin = 1 + rng.Intn(side/4)
			got := mustChoose(t, photo, request)[0]

			if got.Reason != plain.Reason || !slices.Equal(got.LeftOut, plain.LeftOut) {
				t.Errorf("%+v in %v: got %v, but %v with no margin", request, bounds, got, plain)
			}
			if !got.Available() || len(subjectsOf(request, got)) == 0 {
				if !reflect.DeepEqual(got, plain) {
					t.Errorf("%+v in %v: got %v, want %v", request, bounds, got, plain)
				}
				continue
			}

			if left := marginLeft(bounds, request, got); left == request.Margin {
				whole++
			} else {
				shrunk++
				roomier := drawnLarger(bounds, request, got, left+1)
				if side == searchableSide && anyCropQualifies(bounds, shape, roomier.Essential, roomier.Uncut) {
					t.Errorf("%+v in %v: %v could have left more than %d", request, bounds, got, left)
				}
			}
			for _, crop := range got.Crops {
				if at := slices.IndexFunc(plain.Crops, func(other Crop) bool { return other.Area == crop.Area }); at >= 0 {
					sameCrops++
					if crop != plain.Crops[at] {
						t.Errorf("%+v in %v: got %v, but %v with no margin", request, bounds, crop, plain.Crops[at])
					}
				}
			}
		}
		if min(whole, shrunk, sameCrops) < times/20 {
			t.Errorf("the requests were too one-sided to show much: %d, %d and %d", whole, shrunk, sameCrops)
		}
	}
}

func TestNoMarginIsTooLarge(t *testing.T) {
	photo := image.NewRGBA(boxAt(-7, 9, 300, 100))
	for _, margin := range []int{math.MaxInt32, math.MaxInt} {
		request := Request{Shapes: bannerSquareStrip, Essential: []image.Rectangle{boxAt(-2, 49, 20, 20)}, Count: 3, Margin: margin}
		choices := mustChoose(t, photo, request)
		for i, want := range []image.Rectangle{photo.Rect, boxAt(-7, 9, 100, 100)} {
			if crops := choices[i].Crops; len(crops) != 1 || crops[0].Area != want {
				t.Errorf("with a margin of %d, got %v, want only %v", margin, crops, want)
			}
		}
	}
}

// The strip is at most 1,333 wide, and the three columns that it keeps take 1,300 of that.
func TestATeamGetsWhatEachShapeCanLeaveOfAMargin(t *testing.T) {
	photo := image.NewRGBA(image.Rect(0, 0, 6000, 4000))
	request := Request{Shapes: bannerSquareStrip, Wanted: team(), Count: 3}
	plain := mustChoose(t, photo, request)
	request.Margin = 100
	for i, choice := range mustChoose(t, photo, request) {
		want := []int{100, 100, 16}[i]
		if got := marginLeft(photo.Rect, request, choice); got != want || !slices.Equal(choice.LeftOut, plain[i].LeftOut) {
			t.Errorf("%v leaves a margin of %d, want %d and the same boxes as %v", choice, got, want, plain[i])
		}
	}
}
