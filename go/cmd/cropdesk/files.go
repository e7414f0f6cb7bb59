// Reads the photograph, and saves its crops.

package main

import (
	"errors"
	"fmt"
	"image"
	_ "image/jpeg"
	"image/png"
	"os"
	"path/filepath"

	"newscrop"
)

// Every image that the JPEG and PNG decoders return is one of these.
type croppable interface {
	image.Image
	SubImage(image.Rectangle) image.Image
}

func load(path string) (croppable, error) {
	file, err := os.Open(path)
	if err != nil {
		return nil, err
	}
	defer file.Close()

	photo, _, err := image.Decode(file)
	if err != nil {
		return nil, fmt.Errorf("%s: %w", path, err)
	}
	return photo.(croppable), nil
}

// A cropFolder is where one photograph's crops are saved. If its path is empty, they aren't.
type cropFolder struct {
	path, photoPath string
	photo           croppable
}

func (f cropFolder) saveCrop(shape newscrop.Shape, rank int, area image.Rectangle) error {
	if f.path == "" {
		return nil
	}
	path := filepath.Join(f.path, cropName(shape, rank))
	if isSameFile(path, f.photoPath) {
		return fmt.Errorf("%s is the photograph, so save the crops in another folder", path)
	}
	return save(path, f.photo.SubImage(area))
}

func cropName(shape newscrop.Shape, rank int) string {
	return fmt.Sprintf("%dx%d-%d.png", shape.Width, shape.Height, rank)
}

func isSameFile(a, b string) bool {
	infoA, errA := os.Stat(a)
	infoB, errB := os.Stat(b)
	return errA == nil && errB == nil && os.SameFile(infoA, infoB)
}

// save only gives a file its name once it's whole, so a failure leaves any earlier one as it was.
func save(path string, crop image.Image) error {
	if err := os.MkdirAll(filepath.Dir(path), 0o777); err != nil {
		return err
	}
	file, err := os.Create(fmt.Sprintf("%s.%d.part", path, os.Getpid()))
	if err != nil {
		return err
	}
	if err = errors.Join(png.Encode(file, crop), file.Close()); err == nil {
		err = os.Rename(file.Name(), path)
	}
	if err != nil {
		return errors.Join(err, os.Remove(file.Name()))
	}
	return nil
}
