// Cropdesk is a small caller of the newscrop library. It decodes a JPEG or a PNG, prints the crops
// that the library chooses, and can save them.
package main

import (
	"bufio"
	"errors"
	"flag"
	"fmt"
	"io"
	"os"

	"newscrop"
)

func main() { os.Exit(run(os.Args[1:], os.Stdout, os.Stderr)) }

func run(args []string, stdout, stderr io.Writer) int {
	options, err := parseOptions(args, stderr)
	if errors.Is(err, flag.ErrHelp) {
		return 0
	}
	if err != nil {
		return 2
	}

	// The buffer keeps the first error from any print, and Flush returns it.
	answer := bufio.NewWriter(stdout)
	err = cropPhoto(options, answer)
	if err := errors.Join(err, answer.Flush()); err != nil {
		fmt.Fprintln(stderr, "cropdesk:", err)
		return 1
	}
	return 0
}

func cropPhoto(options options, stdout io.Writer) error {
	photo, err := load(options.photoPath)
	if err != nil {
		return err
	}
	choices, err := newscrop.Choose(photo, options.request)
	if err != nil {
		return err
	}

	folder := cropFolder{path: options.outFolder, photoPath: options.photoPath, photo: photo}
	for _, choice := range choices {
		if err := deliver(choice, stdout, folder); err != nil {
			return err
		}
	}
	return nil
}

// deliver prints one shape's lines. It saves each crop as it goes, so if one can't be saved, that's
// the answer's last line.
func deliver(choice newscrop.Choice, stdout io.Writer, folder cropFolder) error {
	shape := choice.Shape
	if !choice.Available() {
		printLine(stdout, shape, "unavailable: "+choice.Reason.String())
	}
	for i, crop := range choice.Crops {
		rank := i + 1
		printLine(stdout, shape, describeCrop(rank, crop))
		if err := folder.saveCrop(shape, rank, crop.Area); err != nil {
			return err
		}
	}
	for _, lost := range choice.LeftOut {
		printLine(stdout, shape, describeLeftOut(lost))
	}
	return nil
}

func printLine(stdout io.Writer, shape newscrop.Shape, text string) {
	fmt.Fprintf(stdout, "%d:%d %s\n", shape.Width, shape.Height, text)
}

func describeCrop(rank int, crop newscrop.Crop) string {
	area := crop.Area
	return fmt.Sprintf("#%d %d,%d,%d,%d score %d", rank, area.Min.X, area.Min.Y, area.Dx(), area.Dy(), crop.Score)
}

func describeLeftOut(lost newscrop.LeftOut) string {
	return fmt.Sprintf("leaves out wanted %d: %v", lost.Index+1, lost.Reason)
}
