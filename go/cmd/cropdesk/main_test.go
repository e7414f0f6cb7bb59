package main

import (
	"errors"
	"fmt"
	"image"
	"image/color"
	"io"
	"os/exec"
	"path/filepath"
	"regexp"
	"slices"
	"strings"
	"testing"
)

func TestPrintsAndSavesCrops(t *testing.T) {
	folder := filepath.Join(t.TempDir(), "crops")

	// The essential boxes leave one square, and no strip.
	answer := cropdesk("-shape 1:3 -shape 1:1 -essential 150,0,10,10 -essential 260,90,10,10 -out", folder, writePhoto(t)).answer(t)
	lines, _, _ := strings.Cut(answer, " score ")
	if lines != "1:3 unavailable: no room\n1:1 #1 150,0,120,120" || strings.Count(answer, "\n") != 2 {
		t.Fatalf("got %q", answer)
	}

	crop := mustLoad(t, filepath.Join(folder, "1x1-1.png"))
	patch := color.GrayModel.Convert(crop.At(216-150, 56)).(color.Gray)
	if crop.Bounds() != image.Rect(0, 0, 120, 120) || patch.Y < 250 {
		t.Errorf("the saved crop is %v, with %v where the patch should be", crop.Bounds(), patch)
	}
}

// This runs the built command, since the tests' own import of image/jpeg would hide a missing one.
func TestTheBuiltCommandSavesEachCropThatItPrints(t *testing.T) {
	folder := t.TempDir()
	output, err := exec.Command("go", "run", ".", "-out", folder, writePhoto(t)).CombinedOutput()
	crops, others := splitAnswer(string(output))
	if err != nil || len(crops) != 9 || others != "" {
		t.Fatalf("got %q and error %v, want three crops of three shapes", output, err)
	}

	for _, crop := range crops {
		name := fmt.Sprintf("%s-%d.png", strings.Replace(crop.shape, ":", "x", 1), crop.rank)
		if saved := mustLoad(t, filepath.Join(folder, name)).Bounds(); saved.Size() != crop.area.Size() {
			t.Errorf("%v was saved as %v", crop, saved)
		}
	}
}

func TestTheExamplesInTheReadme(t *testing.T) {
	photo := twoSpeakers(t)
	cropdesk("-count 1 -essential 112,10,24,30 -uncut 14,15,26,26", photo).checkAnswer(t,
		"3:1 #1 0,10,150,50 score 112126\n1:1 #1 47,0,103,103 score 424190\n1:3 #1 108,1,34,102 score 218557\n")

	const wanted = "-count 1 -wanted 112,10,24,30 -wanted 14,15,26,26"
	const square = "1:1 #1 47,0,103,103 score 424190\n1:1 leaves out wanted 2: no room\n"
	cropdesk(wanted, photo).checkAnswer(t,
		"3:1 #1 0,10,150,50 score 150415\n"+square+"1:3 #1 108,1,34,102 score 218557\n1:3 leaves out wanted 2: no room\n")

	const roomyStrip = "1:3 #1 107,1,34,102 score 215631\n1:3 leaves out wanted 2: no room\n"
	cropdesk(wanted+" -margin 5", photo).checkAnswer(t, "3:1 #1 9,5,141,47 score 141615\n"+square+roomyStrip)
	if answer := cropdesk(wanted+" -margin 8", photo).answer(t); !strings.HasSuffix(answer, roomyStrip) {
		t.Errorf("with a margin of 8, got %q", answer)
	}
}

func TestAnUnavailableShapeSaysWhy(t *testing.T) {
	photo := writeBlank(t, 300, 100)
	for options, want := range map[string]string{
		"-essential 200,40,20,20":                "1:1 unavailable: no room\n",
		"-essential 200,40,20,20 -min-width 101": "1:1 unavailable: too small\n",
		"-wanted 25,45,150,10":                   "1:1 unavailable: would cut\n",
		"-uncut 25,45,150,10":                    "1:1 unavailable: would cut\n",
	} {
		cropdesk("-shape 1:1 -essential 10,40,20,20 "+options, photo).checkAnswer(t, want)
	}
}

func TestAStripKeepsTheFirstFaceOfAHandshake(t *testing.T) {
	photo := writeBlank(t, 6000, 4000)
	left, right := boxAt(1440, 900, 520, 676), boxAt(4040, 950, 520, 676)
	for options, faces := range map[string][2]image.Rectangle{
		"-wanted 1440,900,520,676 -wanted 4040,950,520,676": {left, right},
		"-wanted 4040,950,520,676 -wanted 1440,900,520,676": {right, left},
	} {
		answer := cropdesk(options, photo).answer(t)
		crops, others := splitAnswer(answer)
		if others != "1:3 leaves out wanted 2: no room\n" || !strings.HasSuffix(answer, others) || strings.Count(answer, " #1 ") != 3 {
			t.Fatalf("%s: got %q", options, answer)
		}

		for _, crop := range crops {
			isStrip := crop.shape == "1:3"
			if !faces[0].In(crop.area) || isStrip && faces[1].Overlaps(crop.area) || !isStrip && !faces[1].In(crop.area) {
				t.Errorf("%v has the wrong faces of %v", crop, faces)
			}
		}
	}
}

func TestBoxesLeftOutFollowTheirShapeAndCountOnlyWantedOnes(t *testing.T) {
	const options = "-count 1 -shape 1:1 -shape 3:1 -uncut 0,0,1,1 -wanted 10,40,20,20 -wanted 25,45,150,10"
	want := regexp.MustCompile(`^1:1 #1 .*\n1:1 leaves out wanted 1: would cut\n1:1 leaves out wanted 2: no room\n3:1 #1 .*\n$`)
	if answer := cropdesk(options, writeBlank(t, 300, 100)).answer(t); !want.MatchString(answer) {
		t.Errorf("got %q", answer)
	}
}

func TestEachShapeIsPrintedAsItWasWritten(t *testing.T) {
	const crop = " #1 62,0,176,99 score 318364\n"
	cropdesk("-count 1 -shape 16:9 -shape 1920:1080 -shape 16:9", writeGray(t)).checkAnswer(t, "16:9"+crop+"1920:1080"+crop+"16:9"+crop)
}

func TestABoxInAllThreeListsIsEssential(t *testing.T) {
	photo := twoSpeakers(t)
	want := cropdesk("-essential 112,10,24,30", photo).answer(t)
	cropdesk("-essential 112,10,24,30 -uncut 112,10,24,30 -wanted 112,10,24,30", photo).checkAnswer(t, want)
	if _, others := splitAnswer(want); others != "" {
		t.Errorf("got %q, want only crops", want)
	}
}

func TestAWantedBoxListedTwiceIsKeptOrLeftOutTwice(t *testing.T) {
	const options = "-shape 1:1 -count 1 -wanted 10,40,20,20 -wanted 200,40,20,20 -wanted 200,40,20,20 -wanted 10,40,20,20"
	crops, others := splitAnswer(cropdesk(options, writeGray(t)).answer(t))
	if !slices.Equal(crops, []printedCrop{{"1:1", 1, boxAt(0, 0, 100, 100)}}) ||
		others != "1:1 leaves out wanted 2: no room\n1:1 leaves out wanted 3: no room\n" {
		t.Errorf("got %v and %q", crops, others)
	}
}

func TestAskingForMoreOnlyAddsCrops(t *testing.T) {
	photo := twoSpeakers(t)
	const firstTwo = "1:1 #1 53,6,97,97 score 346082\n1:1 #2 72,8,78,78 score 223446\n"
	cropdesk("-shape 1:1 -count 2", photo).checkAnswer(t, firstTwo)

	answer := cropdesk("-shape 1:1 -count 5", photo).answer(t)
	if crops, _ := splitAnswer(answer); len(crops) != 5 || !strings.HasPrefix(answer, firstTwo) {
		t.Errorf("with a count of 5, got %q", answer)
	}
}

func checkAllHold(t *testing.T, crops []image.Rectangle, room image.Rectangle) {
	t.Helper()
	if len(crops) == 0 || slices.ContainsFunc(crops, func(crop image.Rectangle) bool { return !room.In(crop) }) {
		t.Errorf("got %v, want crops that all hold %v", crops, room)
	}
}

func TestAMarginAroundTheTwoSpeakers(t *testing.T) {
	crops, others := splitAnswer(cropdesk("-margin 5 -wanted 112,10,24,30 -wanted 14,15,26,26", twoSpeakers(t)).answer(t))
	checkAllHold(t, areasOf(crops, "3:1"), boxAt(9, 5, 132, 41))
	checkAllHold(t, areasOf(crops, "1:1"), boxAt(107, 5, 34, 40))
	if strips := areasOf(crops, "1:3"); len(strips) != 1 || strips[0] != boxAt(107, strips[0].Min.Y, 34, 102) {
		t.Errorf("got strips %v", strips)
	}
	if others != "1:1 leaves out wanted 2: no room\n1:3 leaves out wanted 2: no room\n" {
		t.Errorf("got %q", others)
	}
}

func TestAMarginAroundAHandshake(t *testing.T) {
	crops, others := splitAnswer(cropdesk("-margin 300 -wanted 1440,900,520,676 -wanted 4040,950,520,676", writeBlank(t, 6000, 4000)).answer(t))
	checkAllHold(t, areasOf(crops, "3:1"), boxAt(1140, 600, 3720, 1326))
	checkAllHold(t, areasOf(crops, "1:1"), boxAt(1140, 600, 3720, 1326))
	checkAllHold(t, areasOf(crops, "1:3"), boxAt(1140, 600, 1120, 1276))
	if others != "1:3 leaves out wanted 2: no room\n" {
		t.Errorf("got %q", others)
	}
}

// A fullDisk takes `room` bytes, and then fails.
type fullDisk struct{ room int }

func (d *fullDisk) Write(data []byte) (int, error) {
	taken := min(len(data), d.room)
	d.room -= taken
	if taken < len(data) {
		return taken, errors.New("the disk is full")
	}
	return taken, nil
}

func TestAnAnswerThatCannotBePrintedIsAFailure(t *testing.T) {
	var stderr strings.Builder
	if status := run([]string{writePhoto(t)}, &fullDisk{}, &stderr); status != 1 || !strings.Contains(stderr.String(), "disk is full") {
		t.Errorf("got status %d and %q", status, stderr.String())
	}
}

func TestSuccessMeansThatAllOfTheAnswerWasPrinted(t *testing.T) {
	// The last line is a crop in one answer, and "unavailable" in the other.
	for _, shapes := range []string{"-shape 1:999 -shape 1:1", "-shape 1:1 -shape 1:999"} {
		args := append(strings.Fields(shapes), "-count", "1", writePhoto(t))
		answer := cropdesk("", args...).answer(t)
		for room := range len(answer) + 1 {
			want := 1
			if room == len(answer) {
				want = 0
			}
			if status := run(args, &fullDisk{room}, io.Discard); status != want {
				t.Errorf("with room for %d bytes of %q, got status %d", room, answer, status)
			}
		}
	}
}
