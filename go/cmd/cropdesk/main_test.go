package main

import (
	"errors"
	"fmt"
	"image"
	"image/color"
	"io"
	"maps"
	"os"
	"os/exec"
	"path/filepath"
	"regexp"
	"slices"
	"strings"
	"testing"
)

func TestPrintsAndSavesCrops(t *testing.T) {
	folder := filepath.Join(t.TempDir(), "crops")

	// The essential boxes leave one square, and no strip.
	answer := cropdesk("-shape 1:3 -shape 1:1 -essential 150,0,10,10 -essential 260,90,10,10 -out", folder, writePhoto(t)).answer(t)
	lines, _, _ := strings.Cut(answer, " score ")
	if lines != "1:3 unavailable: no room\n1:1 #1 150,0,120,120" || strings.Count(answer, "\n") != 2 {
		t.Fatalf("got %q", answer)
	}

	crop := mustLoad(t, filepath.Join(folder, "1x1-1.png"))
	patch := color.GrayModel.Convert(crop.At(216-150, 56)).(color.Gray)
	if crop.Bounds() != image.Rect(0, 0, 120, 120) || patch.Y < 250 {
		t.Errorf("the saved crop is %v, with %v where the patch should be", crop.Bounds(), patch)
	}
}

// This runs the built command, since the tests' own import of image/jpeg would hide a missing one.
func TestTheBuiltCommandSavesEachCropThatItPrints(t *testing.T) {
	folder := t.TempDir()
	output, err := exec.Command("go", "run", ".", "-out", folder, writePhoto(t)).CombinedOutput()
	crops, others := splitAnswer(string(output))
	if err != nil || len(crops) != 9 || others != "" {
		t.Fatalf("got %q and error %v, want three crops of three shapes", output, err)
	}

	for _, crop := range crops {
		name := fmt.Sprintf("%s-%d.png", strings.Replace(crop.shape, ":", "x", 1), crop.rank)
		if saved := mustLoad(t, filepath.Join(folder, name)).Bounds(); saved.Size() != crop.area.Size() {
			t.Errorf("%v was saved as %v", crop, saved)
		}
	}
}

func TestTheExamplesInTheReadme(t *testing.T) {
	photo := twoSpeakers(t)
	cropdesk("-count 1 -essential 112,10,24,30 -uncut 14,15,26,26", photo).checkAnswer(t,
		"3:1 #1 0,10,150,50 score 112126\n1:1 #1 47,0,103,103 score 424190\n1:3 #1 108,1,34,102 score 218557\n")

	const wanted = "-count 1 -wanted 112,10,24,30 -wanted 14,15,26,26"
	const square = "1:1 #1 47,0,103,103 score 424190\n1:1 leaves out wanted 2: no room\n"
	cropdesk(wanted, photo).checkAnswer(t,
		"3:1 #1 0,10,150,50 score 150415\n"+square+"1:3 #1 108,1,34,102 score 218557\n1:3 leaves out wanted 2: no room\n")

	const roomyStrip = "1:3 #1 107,1,34,102 score 215631\n1:3 leaves out wanted 2: no room\n"
	cropdesk(wanted+" -margin 5", photo).checkAnswer(t, "3:1 #1 9,5,141,47 score 141615\n"+square+roomyStrip)
	if answer := cropdesk(wanted+" -margin 8", photo).answer(t); !strings.HasSuffix(answer, roomyStrip) {
		t.Errorf("with a margin of 8, got %q", answer)
	}
}

func TestOptions(t *testing.T) {
	photo := writePhoto(t)
	for _, c := range []struct {
		options string
		status  int
		want    string
	}{
		{"-min-width 301", 0, "3:1 unavailable: too small\n1:1 unavailable: too small\n1:3 unavailable: too small\n"},
		{"-shape 1:1 -count 4", 0, "1:1 #4 "},
		{"-shape 1:1 -uncut 0,0,299,120", 0, "1:1 #1 299,"},
		{"-uncut 270,0,30,121", 1, "uncut box (270,0)-(300,121)"},
		{"-wanted 270,0,30,121", 1, "wanted box (270,0)-(300,121)"},
		{"-shape 0:1", 1, "a shape needs"},
		{"-count 0", 1, "at least 1"},
		{"-shape 16x9", 2, "expected 2 numbers"},
		{"-essential 5,5,-2,2", 2, "isn't a whole number"},
		{"another.jpg", 2, "Usage:"},
	} {
		if got := cropdesk(c.options, photo); got.status != c.status || !strings.Contains(got.stdout+got.stderr, c.want) {
			t.Error(got)
		}
	}
}

func TestAnUnavailableShapeSaysWhy(t *testing.T) {
	photo := writeBlank(t, 300, 100)
	for options, want := range map[string]string{
		"-essential 200,40,20,20":                "1:1 unavailable: no room\n",
		"-essential 200,40,20,20 -min-width 101": "1:1 unavailable: too small\n",
		"-wanted 25,45,150,10":                   "1:1 unavailable: would cut\n",
		"-uncut 25,45,150,10":                    "1:1 unavailable: would cut\n",
	} {
		cropdesk("-shape 1:1 -essential 10,40,20,20 "+options, photo).checkAnswer(t, want)
	}
}

func TestAStripKeepsTheFirstFaceOfAHandshake(t *testing.T) {
	photo := writeBlank(t, 6000, 4000)
	left, right := boxAt(1440, 900, 520, 676), boxAt(4040, 950, 520, 676)
	for options, faces := range map[string][2]image.Rectangle{
		"-wanted 1440,900,520,676 -wanted 4040,950,520,676": {left, right},
		"-wanted 4040,950,520,676 -wanted 1440,900,520,676": {right, left},
	} {
		answer := cropdesk(options, photo).answer(t)
		crops, others := splitAnswer(answer)
		if others != "1:3 leaves out wanted 2: no room\n" || !strings.HasSuffix(answer, others) || strings.Count(answer, " #1 ") != 3 {
			t.Fatalf("%s: got %q", options, answer)
		}

		for _, crop := range crops {
			isStrip := crop.shape == "1:3"
			if !faces[0].In(crop.area) || isStrip && faces[1].Overlaps(crop.area) || !isStrip && !faces[1].In(crop.area) {
				t.Errorf("%v has the wrong faces of %v", crop, faces)
			}
		}
	}
}

func TestBoxesLeftOutFollowTheirShapeAndCountOnlyWantedOnes(t *testing.T) {
	const options = "-count 1 -shape 1:1 -shape 3:1 -uncut 0,0,1,1 -wanted 10,40,20,20 -wanted 25,45,150,10"
	want := regexp.MustCompile(`^1:1 #1 .*\n1:1 leaves out wanted 1: would cut\n1:1 leaves out wanted 2: no room\n3:1 #1 .*\n$`)
	if answer := cropdesk(options, writeBlank(t, 300, 100)).answer(t); !want.MatchString(answer) {
		t.Errorf("got %q", answer)
	}
}

func checkAllHold(t *testing.T, crops []image.Rectangle, room image.Rectangle) {
	t.Helper()
	if len(crops) == 0 || slices.ContainsFunc(crops, func(crop image.Rectangle) bool { return !room.In(crop) }) {
		t.Errorf("got %v, want crops that all hold %v", crops, room)
	}
}

func TestAMarginAroundTheTwoSpeakers(t *testing.T) {
	crops, others := splitAnswer(cropdesk("-margin 5 -wanted 112,10,24,30 -wanted 14,15,26,26", twoSpeakers(t)).answer(t))
	checkAllHold(t, areasOf(crops, "3:1"), boxAt(9, 5, 132, 41))
	checkAllHold(t, areasOf(crops, "1:1"), boxAt(107, 5, 34, 40))
	if strips := areasOf(crops, "1:3"); len(strips) != 1 || strips[0] != boxAt(107, strips[0].Min.Y, 34, 102) {
		t.Errorf("got strips %v", strips)
	}
	if others != "1:1 leaves out wanted 2: no room\n1:3 leaves out wanted 2: no room\n" {
		t.Errorf("got %q", others)
	}
}

func TestAMarginAroundAHandshake(t *testing.T) {
	crops, others := splitAnswer(cropdesk("-margin 300 -wanted 1440,900,520,676 -wanted 4040,950,520,676", writeBlank(t, 6000, 4000)).answer(t))
	checkAllHold(t, areasOf(crops, "3:1"), boxAt(1140, 600, 3720, 1326))
	checkAllHold(t, areasOf(crops, "1:1"), boxAt(1140, 600, 3720, 1326))
	checkAllHold(t, areasOf(crops, "1:3"), boxAt(1140, 600, 1120, 1276))
	if others != "1:3 leaves out wanted 2: no room\n" {
		t.Errorf("got %q", others)
	}
}

func TestANegativeMarginIsRefused(t *testing.T) {
	cropdesk("-shape 1:1 -essential 100,40,20,20 -margin -1", writeBlank(t, 300, 100)).checkNoAnswer(t, 1, "margin must not be negative")
}

func TestLeadingZeros(t *testing.T) {
	photo := writeBlank(t, 300, 100)
	tenCrops := cropdesk("-shape 1:1 -count 10", photo).answer(t)
	for options, want := range map[string]string{
		"-min-width 0120": "1:1 unavailable: too small\n",
		"-min-width 0900": "1:1 unavailable: too small\n",
		"-count 010":      tenCrops,
	} {
		cropdesk("-shape 1:1 "+options, photo).checkAnswer(t, want)
	}

	crops, _ := splitAnswer(cropdesk("-shape 1:1 -essential 100,40,20,20 -margin 040", photo).answer(t))
	if !slices.Equal(areasOf(crops, "1:1"), []image.Rectangle{boxAt(60, 0, 100, 100)}) {
		t.Errorf("with a margin of 040, got %v", crops)
	}

	cropdesk("-shape 1:1 -count 0x2", photo).checkNoAnswer(t, 2, "0x2")
}

func TestAFileThatIsNotAPhoto(t *testing.T) {
	for _, path := range []string{"main.go", "missing.jpg"} {
		cropdesk("", path).checkNoAnswer(t, 1, path)
	}
}

// A fullDisk takes `room` bytes, and then fails.
type fullDisk struct{ room int }

func (d *fullDisk) Write(data []byte) (int, error) {
	taken := min(len(data), d.room)
	d.room -= taken
	if taken < len(data) {
		return taken, errors.New("the disk is full")
	}
	return taken, nil
}

func TestAnAnswerThatCannotBePrintedIsAFailure(t *testing.T) {
	var stderr strings.Builder
	if status := run([]string{writePhoto(t)}, &fullDisk{}, &stderr); status != 1 || !strings.Contains(stderr.String(), "disk is full") {
		t.Errorf("got status %d and %q", status, stderr.String())
	}
}

func TestSuccessMeansThatAllOfTheAnswerWasPrinted(t *testing.T) {
	// The last line is a crop in one answer, and "unavailable" in the other.
	for _, shapes := range []string{"-shape 1:999 -shape 1:1", "-shape 1:1 -shape 1:999"} {
		args := append(strings.Fields(shapes), "-count", "1", writePhoto(t))
		answer := cropdesk("", args...).answer(t)
		for room := range len(answer) + 1 {
			want := 1
			if room == len(answer) {
				want = 0
			}
			if status := run(args, &fullDisk{room}, io.Discard); status != want {
				t.Errorf("with room for %d bytes of %q, got status %d", room, answer, status)
			}
		}
	}
}

func TestASaveThatFailsLeavesTheEarlierFile(t *testing.T) {
	path := filepath.Join(t.TempDir(), "1x1-1.png")
	if err := save(path, image.NewGray(image.Rect(0, 0, 9, 9))); err != nil {
		t.Fatal(err)
	}
	earlier := readFile(t, path)

	// A PNG can't be empty.
	if err := save(path, &image.Gray{}); err == nil || readFile(t, path) != earlier {
		t.Errorf("got error %v, and left %q", err, readFile(t, path))
	}
}

// The limit on a file's size goes up a block at a time, until every crop fits.
func TestEachFileIsWholeWhereverTheDiskFills(t *testing.T) {
	command, photo, finished := filepath.Join(t.TempDir(), "cropdesk"), writeNoise(t), t.TempDir()
	if output, err := exec.Command("go", "build", "-o", command, ".").CombinedOutput(); err != nil {
		t.Fatalf("%v: %s", err, output)
	}
	cropdesk("-out", finished, photo)
	want := readFolder(t, finished)

	for blocks := range 100 {
		folder := t.TempDir()
		writeFile(t, filepath.Join(folder, "3x1-1.png"), "earlier")
		script := fmt.Sprintf(`ulimit -f %d && exec "$@"`, blocks)
		err := exec.Command("sh", "-c", script, "sh", command, "-out", folder, photo).Run()

		got := readFolder(t, folder)
		if got["3x1-1.png"] == "" {
			t.Errorf("with %d blocks, the earlier crop was lost", blocks)
		}
		for name, contents := range got {
			if whole, ok := want[name]; !ok || contents != whole && contents != "earlier" {
				t.Errorf("with %d blocks, %s has %d bytes of %d", blocks, name, len(contents), len(whole))
			}
		}
		if isDone := maps.Equal(got, want); isDone != (err == nil) || isDone && blocks < 2 {
			t.Fatalf("with %d blocks, got error %v, and every crop saved is %v", blocks, err, isDone)
		}
		if err == nil {
			return
		}
	}
	t.Error("the crops never fit")
}

func TestACropIsNotSavedOverThePhoto(t *testing.T) {
	folder := t.TempDir()
	cropdesk("-out", folder, writePhoto(t))
	photo := filepath.Join(folder, "3x1-1.png")
	original := readFile(t, photo)

	got := cropdesk("-out", folder, photo)
	if isKept := readFile(t, photo) == original; got.status != 1 || !strings.Contains(got.stderr, photo) || !isKept {
		t.Errorf("%v, and the photograph is kept: %v", got, isKept)
	}
}

func TestThePhotoIsKeptUnderAnyName(t *testing.T) {
	original := readFile(t, writePhoto(t))
	for name, want := range map[string]int{"3x1-1.png": 1, "1x1-2.png": 1, "1x3-3.png": 1, "1x3-4.png": 0} {
		folder, links := t.TempDir(), t.TempDir()
		photo := filepath.Join(folder, name)
		photoLink, folderLink := filepath.Join(links, "photo"), filepath.Join(links, "folder")
		if err := errors.Join(os.Symlink(photo, photoLink), os.Symlink(folder, folderLink)); err != nil {
			t.Fatal(err)
		}

		for _, paths := range [][]string{{folder, photo}, {folder, photoLink}, {folderLink, photo}, {folder, folder + "/./" + name}} {
			writeFile(t, photo, original)
			got := cropdesk("-out", paths...)
			if isKept := readFile(t, photo) == original; got.status != want || !isKept {
				t.Errorf("%v, and the photograph is kept: %v", got, isKept)
			}
		}
	}
}
