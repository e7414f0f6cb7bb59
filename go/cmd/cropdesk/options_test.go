package main

import (
	"fmt"
	"image"
	"io"
	"math"
	"math/rand"
	"reflect"
	"slices"
	"strings"
	"testing"

	"newscrop"
)

func TestOptions(t *testing.T) {
	photo := writePhoto(t)
	for _, c := range []struct {
		options string
		status  int
		want    string
	}{
		{"-min-width 301", 0, "3:1 unavailable: too small\n1:1 unavailable: too small\n1:3 unavailable: too small\n"},
		{"-shape 1:1 -count 4", 0, "1:1 #4 "},
		{"-shape 1:1 -uncut 0,0,299,120", 0, "1:1 #1 299,"},
		{"-uncut 270,0,30,121", 1, "uncut box (270,0)-(300,121)"},
		{"-wanted 270,0,30,121", 1, "wanted box (270,0)-(300,121)"},
		{"-shape 0:1", 1, "a shape needs"},
		{"-count 0", 1, "at least 1"},
		{"-shape 16x9", 2, "expected 2 numbers"},
		{"-essential 5,5,-2,2", 2, "isn't a whole number"},
		{"another.jpg", 2, "Usage:"},
	} {
		if got := cropdesk(c.options, photo); got.status != c.status || !strings.Contains(got.stdout+got.stderr, c.want) {
			t.Error(got)
		}
	}
}

// Each # stands for a number. These are all of the options that take one.
const numericOptions = "-shape #:# -min-width # -essential #,#,#,# -uncut #,#,#,# -wanted #,#,#,# -count # -margin #"

var numberCount = strings.Count(numericOptions, "#")

func argsWith(numbers []string) []string {
	options := numericOptions
	for _, number := range numbers {
		options = strings.Replace(options, "#", number, 1)
	}
	return append(strings.Split(options, " "), "photo.png")
}

func TestEveryNumberIsDecimalWithAnyLeadingZeros(t *testing.T) {
	rng := rand.New(rand.NewSource(1))
	for range 200 {
		n, written := make([]int, numberCount), make([]string, numberCount)
		for i := range n {
			n[i] = rng.Intn(1 << rng.Intn(31))
			written[i] = strings.Repeat("0", rng.Intn(3)) + fmt.Sprint(n[i])
		}
		box := func(at int) []image.Rectangle { return []image.Rectangle{boxAt(n[at], n[at+1], n[at+2], n[at+3])} }
		want := newscrop.Request{
			Shapes:    []newscrop.Shape{{Width: n[0], Height: n[1], MinWidth: n[2]}},
			Essential: box(3),
			Uncut:     box(7),
			Wanted:    box(11),
			Count:     n[15],
			Margin:    n[16],
		}
		if got, err := parseOptions(argsWith(written), io.Discard); err != nil || !reflect.DeepEqual(got.request, want) {
			t.Errorf("%v: got %+v and error %v", argsWith(written), got.request, err)
		}
	}
}

func TestAnyOtherFormOfNumberIsAMistake(t *testing.T) {
	for _, form := range []string{"0x2", "0X2", "-0x2", "0b10", "0o2", "1_0", "0_2", "2.0", "2e1", "2px", "\t2", "-", "", "٢", "9223372036854775808"} {
		for at := range numberCount {
			written := strings.Fields(strings.Repeat("1 ", numberCount))
			written[at] = form
			cropdesk("", argsWith(written)...).checkNoAnswer(t, 2, "invalid value")
		}
	}
}

func TestTheLibraryJudgesTheLeastWidthCountAndMargin(t *testing.T) {
	photo := writeBlank(t, 300, 100)
	for _, option := range []string{"-min-width", "-count", "-margin"} {
		for number, want := range map[string]int{"-1": 1, "-010": 1, "+2": 0, fmt.Sprint(math.MaxInt): 0} {
			if got := cropdesk(option, number, photo); got.status != want {
				t.Error(got)
			}
		}
	}
}

func TestLeadingZeros(t *testing.T) {
	photo := writeBlank(t, 300, 100)
	tenCrops := cropdesk("-shape 1:1 -count 10", photo).answer(t)
	for options, want := range map[string]string{
		"-min-width 0120": "1:1 unavailable: too small\n",
		"-min-width 0900": "1:1 unavailable: too small\n",
		"-count 010":      tenCrops,
	} {
		cropdesk("-shape 1:1 "+options, photo).checkAnswer(t, want)
	}

	crops, _ := splitAnswer(cropdesk("-shape 1:1 -essential 100,40,20,20 -margin 040", photo).answer(t))
	if !slices.Equal(areasOf(crops, "1:1"), []image.Rectangle{boxAt(60, 0, 100, 100)}) {
		t.Errorf("with a margin of 040, got %v", crops)
	}

	cropdesk("-shape 1:1 -count 0x2", photo).checkNoAnswer(t, 2, "0x2")
}

func TestANegativeMarginIsRefused(t *testing.T) {
	cropdesk("-shape 1:1 -essential 100,40,20,20 -margin -1", writeBlank(t, 300, 100)).checkNoAnswer(t, 1, "margin must not be negative")
}

func TestTheLastLeastWidthReachesEveryShape(t *testing.T) {
	const options = "-min-width 34 -shape 1:3 -shape 1:1 -count 1"
	photo := writeGray(t)
	square, strip := printedCrop{"1:1", 1, boxAt(100, 0, 100, 100)}, printedCrop{"1:3", 1, boxAt(133, 0, 33, 99)}

	answer := cropdesk(options, photo).answer(t)
	crops, others := splitAnswer(answer)
	if others != "1:3 unavailable: too small\n" || !strings.HasPrefix(answer, others) || !slices.Equal(crops, []printedCrop{square}) {
		t.Errorf("got %q", answer)
	}

	answer = cropdesk(options+" -min-width 33", photo).answer(t)
	if crops, others := splitAnswer(answer); others != "" || !slices.Equal(crops, []printedCrop{strip, square}) {
		t.Errorf("with a last least width of 33, got %q", answer)
	}
}

func TestHelpAndNoArgumentsPrintTheSameUsage(t *testing.T) {
	help, bare := cropdesk("-h"), cropdesk("")
	help.checkNoAnswer(t, 0, "Usage: cropdesk [options] PHOTO\n")
	bare.checkNoAnswer(t, 2, "Usage: cropdesk [options] PHOTO\n")
	if help.stderr != bare.stderr {
		t.Errorf("%v, but %v", help, bare)
	}
}
