package main

import (
	"errors"
	"flag"
	"fmt"
	"image"
	"io"
	"slices"
	"strconv"
	"strings"

	"newscrop"
)

// A banner, a square and a tall strip.
var defaultShapes = []newscrop.Shape{{Width: 3, Height: 1}, {Width: 1, Height: 1}, {Width: 1, Height: 3}}

type options struct {
	photoPath, outFolder string
	request              newscrop.Request
}

// parseOptions reports any mistake on stderr, with the usage.
func parseOptions(args []string, stderr io.Writer) (options, error) {
	var parsed options
	var minWidth int
	request := &parsed.request
	request.Count = 3

	flags := flag.NewFlagSet("cropdesk", flag.ContinueOnError)
	flags.SetOutput(stderr)
	flags.Usage = func() {
		fmt.Fprintln(stderr, "Usage: cropdesk [options] PHOTO\n-shape, -essential, -uncut and -wanted may be repeated.")
		flags.PrintDefaults()
	}
	flags.Func("shape", "proportions, as `W:H` (default 3:1, 1:1 and 1:3)", addShape(&request.Shapes))
	flags.Func("essential", "a box, as `X,Y,W,H`, that every crop contains", addBox(&request.Essential))
	flags.Func("uncut", "a box, as `X,Y,W,H`, that no crop cuts", addBox(&request.Uncut))
	flags.Func("wanted", "a box, as `X,Y,W,H`, to keep if it fits and never cut (most important first)", addBox(&request.Wanted))
	flags.Func("count", "the most `crops` for each shape (default 3)", setDecimal(&request.Count))
	flags.Func("margin", "the room to leave around the essential and kept wanted boxes, in `pixels`", setDecimal(&request.Margin))
	flags.Func("min-width", "the least width of a crop, in `pixels`", setDecimal(&minWidth))
	flags.StringVar(&parsed.outFolder, "out", "", "a `folder` to save the crops in")

	if err := flags.Parse(args); err != nil {
		return options{}, err
	}
	if flags.NArg() != 1 {
		flags.Usage()
		return options{}, errors.New("expected one photograph")
	}

	parsed.photoPath = flags.Arg(0)
	if len(request.Shapes) == 0 {
		request.Shapes = slices.Clone(defaultShapes)
	}
	for i := range request.Shapes {
		request.Shapes[i].MinWidth = minWidth
	}
	return parsed, nil
}

// setDecimal stands in for flag.IntVar, which reads 010 as octal. It leaves a negative number for
// the library to refuse.
func setDecimal(number *int) func(string) error {
	return func(text string) error {
		n, err := strconv.Atoi(text)
		if err != nil {
			return fmt.Errorf("expected a whole decimal number: %w", errors.Unwrap(err))
		}
		*number = n
		return nil
	}
}

func addShape(shapes *[]newscrop.Shape) func(string) error {
	return func(text string) error {
		n, err := parseNumbers(text, ":", 2)
		if err == nil {
			*shapes = append(*shapes, newscrop.Shape{Width: n[0], Height: n[1]})
		}
		return err
	}
}

func addBox(boxes *[]image.Rectangle) func(string) error {
	return func(text string) error {
		n, err := parseNumbers(text, ",", 4)
		if err == nil {
			*boxes = append(*boxes, image.Rect(n[0], n[1], n[0]+n[2], n[1]+n[3]))
		}
		return err
	}
}

func parseNumbers(text, separator string, count int) ([]int, error) {
	parts := strings.Split(text, separator)
	if len(parts) != count {
		return nil, fmt.Errorf("expected %d numbers, separated by %q", count, separator)
	}
	numbers := make([]int, count)
	for i, part := range parts {
		number, err := strconv.ParseUint(part, 10, 31)
		if err != nil {
			return nil, fmt.Errorf("%q isn't a whole number from 0 to 2147483647", part)
		}
		numbers[i] = int(number)
	}
	return numbers, nil
}
