// Package newscrop chooses crops of several shapes for a news photo, and keeps the subjects that an
// editor has marked whole.
package newscrop

import (
	"errors"
	"fmt"
	"image"
	"image/draw"
)

// A Shape gives the proportions of a crop, such as 16 by 9 or 1920 by 1080.
type Shape struct {
	Width, Height int

	// MinWidth is the least width of a crop, in pixels. With 0, any size will do.
	MinWidth int
}

// A Request says which crops to choose. Its boxes are in the photograph's own coordinates, and
// must lie within its bounds.
type Request struct {
	Shapes []Shape

	// Essential boxes are wholly in every crop.
	Essential []image.Rectangle

	// Uncut boxes are each wholly in a crop or wholly out of it.
	Uncut []image.Rectangle

	// Wanted boxes are never cut either, and are listed most important first. Each shape goes down
	// the list, and keeps a box if any crop can hold it with those kept before it.
	Wanted []image.Rectangle

	// Count is the most crops to return for each shape. It must be at least 1.
	Count int

	// Margin is the room, in pixels, that every crop leaves between its edges and the essential
	// boxes and kept wanted ones. Where the photograph's edge is nearer, the crop goes right to it.
	// If no crop of a shape could leave that much, the shape leaves the largest margin that one
	// could, and loses no box. It must not be negative.
	Margin int
}

// A Crop is a part of the photograph, ready to pass to SubImage.
type Crop struct {
	Area image.Rectangle

	// Score is higher for a better crop. It may be negative, and only compares one Choice's crops.
	Score int
}

// A Reason says why a shape lost something. The zero Reason means that it didn't.
type Reason int

const (
	// TooSmall means that the photograph holds no crop of the shape and its least width.
	TooSmall Reason = iota + 1

	// NoRoom means that no such crop holds the boxes that it has to, even if others could be cut.
	NoRoom

	// WouldCut means that some do, but each cuts a box.
	WouldCut
)

func (r Reason) String() string {
	switch r {
	case TooSmall:
		return "too small"
	case NoRoom:
		return "no room"
	case WouldCut:
		return "would cut"
	}
	return fmt.Sprintf("Reason(%d)", int(r))
}

// A LeftOut is a wanted box that's wholly out of every crop of a shape.
type LeftOut struct {
	// Index is the box's position in Request.Wanted, from 0.
	Index int

	// Reason is NoRoom or WouldCut. The boxes that a crop had to hold are this one, the essential
	// ones, and the wanted ones kept before it.
	Reason Reason
}

// A Choice is the answer for one shape. Its crops come best first.
type Choice struct {
	Shape Shape
	Crops []Crop

	// LeftOut lists, in order, the wanted boxes that the crops leave out. Any other is wholly in
	// every crop. An unavailable shape lists none.
	LeftOut []LeftOut

	// Reason says why the shape is unavailable. It's zero if the shape is available.
	Reason Reason
}

// Available reports whether any crop of the shape keeps the rules.
func (c Choice) Available() bool { return len(c.Crops) > 0 }

// Choose wraps one of these when it refuses a request.
var (
	ErrPhoto  = errors.New("newscrop: the photograph is empty, or its pixels don't match its size")
	ErrShape  = errors.New("newscrop: a shape needs sides from 1 to 2147483647, and a least width that isn't negative")
	ErrBox    = errors.New("newscrop: a box is empty, or isn't inside the photograph")
	ErrCount  = errors.New("newscrop: the count of crops must be at least 1")
	ErrMargin = errors.New("newscrop: the margin must not be negative")
)

// Choose returns a choice for each of the request's shapes, in order. A shape that's unavailable
// isn't an error. Any number of goroutines may call it at once, but hundreds take gigabytes, so a
// service should limit its calls.
//
// An *image.RGBA is read in place, and any other kind of image is first copied into one.
func Choose(photo image.Image, request Request) ([]Choice, error) {
	rgba, err := toRGBA(photo)
	if err != nil {
		return nil, err
	}
	return callLibrary(rgba, request)
}

func toRGBA(photo image.Image) (rgba *image.RGBA, err error) {
	// An image.Image has no way but a panic to say that it lacks a pixel within its bounds.
	defer func() {
		if reason := recover(); reason != nil {
			rgba, err = nil, fmt.Errorf("%w: %v", ErrPhoto, reason)
		}
	}()

	bounds := photo.Bounds()
	if bounds.Empty() {
		return nil, ErrPhoto
	}
	rgba, ok := photo.(*image.RGBA)
	if !ok {
		rgba = image.NewRGBA(bounds)
		draw.Draw(rgba, bounds, photo, bounds.Min, draw.Src)
	}
	return rgba, nil
}
