// Cropdesk is a small caller of the newscrop library. It decodes a JPEG or a PNG, prints the crops
// that the library chooses, and can save them.
package main

import (
	"bufio"
	"errors"
	"flag"
	"fmt"
	"image"
	_ "image/jpeg"
	"image/png"
	"io"
	"os"
	"path/filepath"

	"newscrop"
)

func main() { os.Exit(run(os.Args[1:], os.Stdout, os.Stderr)) }

func run(args []string, stdout, stderr io.Writer) int {
	options, err := parseOptions(args, stderr)
	if errors.Is(err, flag.ErrHelp) {
		return 0
	}
	if err != nil {
		return 2
	}

	// The buffer keeps the first error from any print, and Flush returns it.
	answer := bufio.NewWriter(stdout)
	err = cropPhoto(options, answer)
	if err := errors.Join(err, answer.Flush()); err != nil {
		fmt.Fprintln(stderr, "cropdesk:", err)
		return 1
	}
	return 0
}

func cropPhoto(options options, stdout io.Writer) error {
	photo, err := load(options.photoPath)
	if err != nil {
		return err
	}
	choices, err := newscrop.Choose(photo, options.request)
	if err != nil {
		return err
	}

	for _, choice := range choices {
		width, height := choice.Shape.Width, choice.Shape.Height
		if !choice.Available() {
			fmt.Fprintf(stdout, "%d:%d unavailable: %v\n", width, height, choice.Reason)
		}
		for i, crop := range choice.Crops {
			area := crop.Area
			fmt.Fprintf(stdout, "%d:%d #%d %d,%d,%d,%d score %d\n",
				width, height, i+1, area.Min.X, area.Min.Y, area.Dx(), area.Dy(), crop.Score)
			if options.outFolder == "" {
				continue
			}
			path := filepath.Join(options.outFolder, fmt.Sprintf("%dx%d-%d.png", width, height, i+1))
			if isSameFile(path, options.photoPath) {
				return fmt.Errorf("%s is the photograph, so save the crops in another folder", path)
			}
			if err := save(path, photo.SubImage(area)); err != nil {
				return err
			}
		}
		for _, lost := range choice.LeftOut {
			fmt.Fprintf(stdout, "%d:%d leaves out wanted %d: %v\n", width, height, lost.Index+1, lost.Reason)
		}
	}
	return nil
}

// Every image that the JPEG and PNG decoders return is one of these.
type croppable interface {
	image.Image
	SubImage(image.Rectangle) image.Image
}

func load(path string) (croppable, error) {
	file, err := os.Open(path)
	if err != nil {
		return nil, err
	}
	defer file.Close()

	photo, _, err := image.Decode(file)
	if err != nil {
		return nil, fmt.Errorf("%s: %w", path, err)
	}
	return photo.(croppable), nil
}

func isSameFile(a, b string) bool {
	infoA, errA := os.Stat(a)
	infoB, errB := os.Stat(b)
	return errA == nil && errB == nil && os.SameFile(infoA, infoB)
}

// save only gives a file its name once it's whole, so a failure leaves any earlier one as it was.
func save(path string, crop image.Image) error {
	if err := os.MkdirAll(filepath.Dir(path), 0o777); err != nil {
		return err
	}
	file, err := os.Create(fmt.Sprintf("%s.%d.part", path, os.Getpid()))
	if err != nil {
		return err
	}
	if err = errors.Join(png.Encode(file, crop), file.Close()); err == nil {
		err = os.Rename(file.Name(), path)
	}
	if err != nil {
		return errors.Join(err, os.Remove(file.Name()))
	}
	return nil
}
