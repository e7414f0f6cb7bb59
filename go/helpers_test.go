// These helpers make the photographs and requests that several files of tests use.

package newscrop

import (
	"image"
	"image/color"
	"image/draw"
	"math/rand"
)

// These are the three shapes that the desk needs.
var bannerSquareStrip = []Shape{{Width: 3, Height: 1}, {Width: 1, Height: 1}, {Width: 1, Height: 3}}

// These have 16:9 in place of the banner, which far fewer widths fit exactly.
var widescreenSquareStrip = []Shape{{Width: 16, Height: 9}, {Width: 1, Height: 1}, {Width: 1, Height: 3}}

func boxAt(x, y, width, height int) image.Rectangle { return image.Rect(x, y, x+width, y+height) }

func pixels(area image.Rectangle) int { return area.Dx() * area.Dy() }

func gray(level int) color.RGBA { return color.RGBA{uint8(level), uint8(level), uint8(level), 255} }

func paint(photo draw.Image, area image.Rectangle, paint color.Color) {
	draw.Draw(photo, area, image.NewUniform(paint), image.Point{}, draw.Src)
}

func between(rng *rand.Rand, least, most int) int { return least + rng.Intn(most-least+1) }

func noisyPhoto(rng *rand.Rand, bounds image.Rectangle) *image.RGBA {
	photo := image.NewRGBA(bounds)
	rng.Read(photo.Pix)
	return photo
}

func randomBoxes(rng *rand.Rand, bounds image.Rectangle, count, maxSide int) []image.Rectangle {
	boxes := make([]image.Rectangle, count)
	for i := range boxes {
		corner := bounds.Min.Add(image.Pt(rng.Intn(bounds.Dx()), rng.Intn(bounds.Dy())))
		boxes[i] = image.Rect(0, 0, 1+rng.Intn(maxSide), 1+rng.Intn(maxSide)).Add(corner).Intersect(bounds)
	}
	return boxes
}

// A photograph with sides of up to this is small enough for a search of every rectangle.
const searchableSide = 16

// A requestMix says what sort of photographs and requests to draw. Each request has one shape.
type requestMix struct {
	photoSide, essentialSide int // These are the longest that may be drawn.
	leastWanted, mostWanted  int
	count                    int
}

func (m requestMix) draw(rng *rand.Rand) (*image.RGBA, Request) {
	side := m.photoSide
	bounds := boxAt(rng.Intn(99)-50, rng.Intn(99)-50, 1+rng.Intn(side), 1+rng.Intn(side))
	photo := noisyPhoto(rng, bounds)
	return photo, Request{
		Shapes:    []Shape{{1 + rng.Intn(3), 1 + rng.Intn(3), rng.Intn(side / 3)}},
		Essential: randomBoxes(rng, bounds, rng.Intn(2), m.essentialSide),
		Uncut:     randomBoxes(rng, bounds, rng.Intn(3), side/2),
		Wanted:    randomBoxes(rng, bounds, between(rng, m.leastWanted, m.mostWanted), side/4),
		Count:     m.count,
	}
}

// team returns four rows of ten faces, from the top, for a photograph of 6000 by 4000.
func team() []image.Rectangle {
	boxes := make([]image.Rectangle, 40)
	for i := range boxes {
		boxes[i] = boxAt(300+i%10*550, 800+i/10*600, 200, 260)
	}
	return boxes
}
