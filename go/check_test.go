// These helpers check an answer against the rules.

package newscrop

import (
	"image"
	"slices"
	"testing"
)

func mustChoose(t testing.TB, photo image.Image, request Request) []Choice {
	t.Helper()
	choices, err := Choose(photo, request)
	checkAnswer(t, photo.Bounds(), request, choices, err)
	return choices
}

// checkAnswer checks every crop and every reason against the rules, with Go's own geometry.
func checkAnswer(t testing.TB, bounds image.Rectangle, request Request, choices []Choice, err error) {
	t.Helper()
	if err != nil || len(choices) != len(request.Shapes) {
		t.Fatalf("got %d choices for %d shapes, and error %v", len(choices), len(request.Shapes), err)
	}
	for i, choice := range choices {
		shape := request.Shapes[i]
		if choice.Shape != shape || len(choice.Crops) > request.Count {
			t.Errorf("asked for %d of %v, and got %v", request.Count, shape, choice)
		}
		var reason Reason
		if !choice.Available() {
			reason = reasonToLose(bounds, shape, request.Essential)
		}
		if choice.Reason != reason {
			t.Errorf("%v should have the reason %v", choice, reason)
		}
		checkLeftOut(t, bounds, request, choice)
		checkMargin(t, bounds, request, choice)
		for at, crop := range choice.Crops {
			area := crop.Area
			for _, earlier := range choice.Crops[:at] {
				shared := pixels(area.Intersect(earlier.Area))
				if earlier.Score < crop.Score || 3*shared > 2*(pixels(area)+pixels(earlier.Area)-shared) {
					t.Errorf("%v is better than %v, or a near copy of it", crop, earlier)
				}
			}
			if area.Empty() || !area.In(bounds) {
				t.Errorf("%v isn't a part of the photograph", area)
			}
			if area.Dx()*shape.Height != area.Dy()*shape.Width || area.Dx() < shape.MinWidth {
				t.Errorf("%v isn't of shape %v", area, shape)
			}
			for _, box := range request.Essential {
				if !box.In(area) {
					t.Errorf("%v loses essential box %v", area, box)
				}
			}
			for _, box := range request.Uncut {
				if box.Overlaps(area) && !box.In(area) {
					t.Errorf("%v cuts box %v", area, box)
				}
			}
		}
	}
}

// checkLeftOut works out the list that's true of the choice's crops, and compares it with the one given.
func checkLeftOut(t testing.TB, bounds image.Rectangle, request Request, choice Choice) {
	t.Helper()
	var want []LeftOut
	kept := slices.Clone(request.Essential)
	for i, box := range request.Wanted {
		switch {
		case !slices.ContainsFunc(choice.Crops, func(crop Crop) bool { return !box.In(crop.Area) }):
			kept = append(kept, box)
		case !slices.ContainsFunc(choice.Crops, func(crop Crop) bool { return box.Overlaps(crop.Area) }):
			want = append(want, LeftOut{i, reasonToLose(bounds, choice.Shape, append(kept, box))})
		default:
			t.Errorf("wanted box %v is cut, or is in only some of %v", box, choice.Crops)
		}
	}
	if !slices.Equal(choice.LeftOut, want) {
		t.Errorf("%v should leave out %v", choice, want)
	}
}

// reasonToLose gives the reason if no crop that holds the boxes qualifies. The largest crop of a
// shape can slide to hold whatever a smaller one does.
func reasonToLose(bounds image.Rectangle, shape Shape, boxes []image.Rectangle) Reason {
	var around image.Rectangle
	for _, box := range boxes {
		around = around.Union(box)
	}
	width := min(bounds.Dx(), bounds.Dy()*shape.Width/shape.Height)
	for width*shape.Height%shape.Width != 0 {
		width--
	}
	switch {
	case width < max(shape.MinWidth, 1):
		return TooSmall
	case width < around.Dx() || width*shape.Height/shape.Width < around.Dy():
		return NoRoom
	}
	return WouldCut
}

// checkMargin lets the crops leave less than the margin only if a pixel more makes the shape unavailable.
func checkMargin(t testing.TB, bounds image.Rectangle, request Request, choice Choice) {
	t.Helper()
	left := marginLeft(bounds, request, choice)
	if left == request.Margin {
		return
	}
	roomier, err := Choose(image.NewRGBA(bounds), drawnLarger(bounds, request, choice, left+1))
	if err != nil || roomier[0].Available() {
		t.Errorf("%v leaves %d of a margin of %d, but a pixel more gets %v and error %v", choice, left, request.Margin, roomier, err)
	}
}

// subjectsOf returns the essential boxes, and the wanted ones that the choice keeps.
func subjectsOf(request Request, choice Choice) []image.Rectangle {
	subjects := slices.Clone(request.Essential)
	for i, box := range request.Wanted {
		if !slices.ContainsFunc(choice.LeftOut, func(lost LeftOut) bool { return lost.Index == i }) {
			subjects = append(subjects, box)
		}
	}
	return subjects
}

// marginLeft returns how much of the margin all of the crops leave. An edge that's on the
// photograph's own leaves any margin.
func marginLeft(bounds image.Rectangle, request Request, choice Choice) int {
	left := request.Margin
	for _, box := range subjectsOf(request, choice) {
		for _, crop := range choice.Crops {
			for _, edge := range []struct{ photo, crop, gap int }{
				{bounds.Min.X, crop.Area.Min.X, box.Min.X - crop.Area.Min.X},
				{bounds.Min.Y, crop.Area.Min.Y, box.Min.Y - crop.Area.Min.Y},
				{bounds.Max.X, crop.Area.Max.X, crop.Area.Max.X - box.Max.X},
				{bounds.Max.Y, crop.Area.Max.Y, crop.Area.Max.Y - box.Max.Y},
			} {
				if edge.crop != edge.photo {
					left = min(left, edge.gap)
				}
			}
		}
	}
	return left
}

// drawnLarger asks for a margin as editors used to, by drawing the choice's subjects too large.
func drawnLarger(bounds image.Rectangle, request Request, choice Choice, margin int) Request {
	drawn := Request{Shapes: []Shape{choice.Shape}, Uncut: slices.Concat(request.Uncut, request.Wanted), Count: 1}
	for _, box := range subjectsOf(request, choice) {
		drawn.Essential = append(drawn.Essential, box.Inset(-margin).Intersect(bounds))
	}
	return drawn
}

// anyCropQualifies tries every size and position, for a crop that holds the essential boxes and cuts
// no uncut one.
func anyCropQualifies(bounds image.Rectangle, shape Shape, essential, uncut []image.Rectangle) bool {
	for width := max(shape.MinWidth, 1); width <= bounds.Dx(); width++ {
		if width*shape.Height%shape.Width != 0 {
			continue
		}
		for i := range pixels(bounds) {
			corner := bounds.Min.Add(image.Pt(i%bounds.Dx(), i/bounds.Dx()))
			area := image.Rect(0, 0, width, width*shape.Height/shape.Width).Add(corner)
			isLost := func(box image.Rectangle) bool { return !box.In(area) }
			isCut := func(box image.Rectangle) bool { return box.Overlaps(area) && !box.In(area) }
			if area.In(bounds) && !slices.ContainsFunc(essential, isLost) && !slices.ContainsFunc(uncut, isCut) {
				return true
			}
		}
	}
	return false
}
