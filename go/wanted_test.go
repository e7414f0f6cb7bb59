package newscrop

import (
	"image"
	"math/rand"
	"slices"
	"testing"
)

// markByHand goes down the wanted boxes as the desk used to, making each essential if the shape is
// then still available, and uncut if not.
func markByHand(request Request, isAvailable func(Request) bool) Request {
	marked := request
	marked.Uncut, marked.Wanted = slices.Concat(request.Uncut, request.Wanted), nil
	for _, box := range request.Wanted {
		tried := marked
		tried.Essential = append(slices.Clone(marked.Essential), box)
		if isAvailable(tried) {
			marked = tried
		}
	}
	return marked
}

// Small photographs are marked by a search of every rectangle, and larger ones by asking Choose.
func TestWantedBoxesGetTheCropsThatMarkingByHandDoes(t *testing.T) {
	for side, times := range map[int]int{searchableSide: 2000, 400: 100} {
		rng := rand.New(rand.NewSource(7))
		seen := map[Reason]int{}
		mix := requestMix{photoSide: side, essentialSide: side / 4, leastWanted: 1, mostWanted: 8, count: 3}
		for range times {
			photo, request := mix.draw(rng)
			bounds, shape := photo.Rect, request.Shapes[0]
			byHand := markByHand(request, func(tried Request) bool {
				if side == searchableSide {
					return anyCropQualifies(bounds, shape, tried.Essential, tried.Uncut)
				}
				return mustChoose(t, photo, tried)[0].Available()
			})

			got, want := mustChoose(t, photo, request)[0], mustChoose(t, photo, byHand)[0]
			if !slices.Equal(got.Crops, want.Crops) || got.Reason != want.Reason {
				t.Errorf("%+v in %v: got %v, want %v", request, bounds, got, want)
			}
			seen[0] += len(byHand.Essential) - len(request.Essential)
			for _, lost := range got.LeftOut {
				seen[lost.Reason]++
			}
		}
		if min(seen[0], seen[NoRoom], seen[WouldCut]) < times/10 {
			t.Errorf("the requests were too one-sided to show much: %v", seen)
		}
	}
}

func TestEachShapeKeepsWhatFitsOfATeam(t *testing.T) {
	photo := image.NewRGBA(image.Rect(0, 0, 6000, 4000))
	choices := mustChoose(t, photo, Request{Shapes: bannerSquareStrip, Wanted: team(), Count: 3})
	for at, kept := range []struct{ rows, columns int }{{3, 10}, {4, 7}, {4, 3}} {
		var want []LeftOut
		for i := range 40 {
			if i/10 >= kept.rows || i%10 >= kept.columns {
				want = append(want, LeftOut{i, NoRoom})
			}
		}
		if !slices.Equal(choices[at].LeftOut, want) {
			t.Errorf("%v should leave out %v", choices[at], want)
		}
	}
}
