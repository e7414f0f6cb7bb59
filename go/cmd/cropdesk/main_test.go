package main

import (
	"errors"
	"fmt"
	"image"
	"image/color"
	"image/draw"
	"image/jpeg"
	"io"
	"maps"
	"math/rand"
	"os"
	"os/exec"
	"path/filepath"
	"regexp"
	"slices"
	"strings"
	"testing"
)

// writePhoto saves a black JPEG of 300 by 120 pixels, with a white patch at 208,48,16,16.
func writePhoto(t *testing.T) string {
	photo := image.NewRGBA(image.Rect(0, 0, 300, 120))
	draw.Draw(photo, image.Rect(208, 48, 224, 64), image.White, image.Point{}, draw.Src)
	file, err := os.Create(filepath.Join(t.TempDir(), "photo.jpg"))
	if err != nil {
		t.Fatal(err)
	}
	defer file.Close()
	if err := jpeg.Encode(file, photo, nil); err != nil {
		t.Fatal(err)
	}
	return file.Name()
}

// writeNoise saves a PNG whose crops take several blocks of a disk.
func writeNoise(t *testing.T) string {
	photo, path := image.NewGray(image.Rect(0, 0, 90, 60)), filepath.Join(t.TempDir(), "noise.png")
	rand.New(rand.NewSource(1)).Read(photo.Pix)
	if err := save(path, photo); err != nil {
		t.Fatal(err)
	}
	return path
}

func cropdesk(args ...string) (status int, stdout, stderr string) {
	var out, errs strings.Builder
	status = run(args, &out, &errs)
	return status, out.String(), errs.String()
}

func TestPrintsAndSavesCrops(t *testing.T) {
	folder := filepath.Join(t.TempDir(), "crops")

	// The essential boxes leave one square, and no strip.
	status, stdout, stderr := cropdesk("-shape", "1:3", "-shape", "1:1",
		"-essential", "150,0,10,10", "-essential", "260,90,10,10", "-out", folder, writePhoto(t))
	lines, _, _ := strings.Cut(stdout, " score ")
	if status != 0 || lines != "1:3 unavailable: no room\n1:1 #1 150,0,120,120" || strings.Count(stdout, "\n") != 2 {
		t.Fatalf("got status %d, %q and %q", status, stdout, stderr)
	}

	crop, err := load(filepath.Join(folder, "1x1-1.png"))
	if err != nil {
		t.Fatal(err)
	}
	patch := color.GrayModel.Convert(crop.At(216-150, 56)).(color.Gray)
	if crop.Bounds() != image.Rect(0, 0, 120, 120) || patch.Y < 250 {
		t.Errorf("the saved crop is %v, with %v where the patch should be", crop.Bounds(), patch)
	}
}

// This runs the built command, since the tests' own import of image/jpeg would hide a missing one.
func TestTheBuiltCommandSavesEachCropThatItPrints(t *testing.T) {
	folder := t.TempDir()
	output, err := exec.Command("go", "run", ".", "-out", folder, writePhoto(t)).CombinedOutput()
	lines := strings.Split(strings.TrimSpace(string(output)), "\n")
	if err != nil || len(lines) != 9 {
		t.Fatalf("got %q and error %v, want three crops of three shapes", output, err)
	}

	for _, line := range lines {
		var shape, corner, size image.Point
		var rank int
		_, err := fmt.Sscanf(line, "%d:%d #%d %d,%d,%d,%d", &shape.X, &shape.Y, &rank, &corner.X, &corner.Y, &size.X, &size.Y)
		if err != nil {
			t.Fatalf("%q: %v", line, err)
		}
		crop, err := load(filepath.Join(folder, fmt.Sprintf("%dx%d-%d.png", shape.X, shape.Y, rank)))
		if err != nil {
			t.Fatalf("%q: %v", line, err)
		}
		if crop.Bounds().Size() != size {
			t.Errorf("%q was saved as %v", line, crop.Bounds())
		}
	}
}

// twoSpeakers returns the path of a real photograph, of 150 by 103 pixels, that comes with Go.
func twoSpeakers(t *testing.T) string {
	root, err := exec.Command("go", "env", "GOROOT").Output()
	if err != nil {
		t.Fatal(err)
	}
	return filepath.Join(strings.TrimSpace(string(root)), "src/image/testdata/video-001.png")
}

// This is the one test that sees exact scores arrive in Go.
func TestTheExamplesInTheReadme(t *testing.T) {
	photo := twoSpeakers(t)
	status, stdout, stderr := cropdesk("-count", "1", "-essential", "112,10,24,30", "-uncut", "14,15,26,26", photo)
	want := "3:1 #1 0,10,150,50 score 112126\n1:1 #1 47,0,103,103 score 424190\n1:3 #1 108,1,34,102 score 218557\n"
	if status != 0 || stdout != want {
		t.Errorf("got status %d, %q and %q", status, stdout, stderr)
	}

	status, stdout, stderr = cropdesk("-count", "1", "-wanted", "112,10,24,30", "-wanted", "14,15,26,26", photo)
	want = "3:1 #1 0,10,150,50 score 150415\n" +
		"1:1 #1 47,0,103,103 score 424190\n1:1 leaves out wanted 2: no room\n" +
		"1:3 #1 108,1,34,102 score 218557\n1:3 leaves out wanted 2: no room\n"
	if status != 0 || stdout != want {
		t.Errorf("got status %d, %q and %q", status, stdout, stderr)
	}

	status, stdout, stderr = cropdesk("-count", "1", "-margin", "5", "-wanted", "112,10,24,30", "-wanted", "14,15,26,26", photo)
	strip := "1:3 #1 107,1,34,102 score 215631\n1:3 leaves out wanted 2: no room\n"
	want = "3:1 #1 9,5,141,47 score 141615\n1:1 #1 47,0,103,103 score 424190\n1:1 leaves out wanted 2: no room\n" + strip
	if status != 0 || stdout != want {
		t.Errorf("got status %d, %q and %q", status, stdout, stderr)
	}

	status, stdout, stderr = cropdesk("-count", "1", "-margin", "8", "-wanted", "112,10,24,30", "-wanted", "14,15,26,26", photo)
	if status != 0 || !strings.HasSuffix(stdout, strip) {
		t.Errorf("got status %d, %q and %q", status, stdout, stderr)
	}
}

func TestOptions(t *testing.T) {
	photo := writePhoto(t)
	for _, c := range []struct {
		options string
		status  int
		want    string
	}{
		{"-min-width 301", 0, "3:1 unavailable: too small\n1:1 unavailable: too small\n1:3 unavailable: too small\n"},
		{"-shape 1:1 -count 4", 0, "1:1 #4 "},
		{"-shape 1:1 -uncut 0,0,299,120", 0, "1:1 #1 299,"},
		{"-uncut 270,0,30,121", 1, "uncut box (270,0)-(300,121)"},
		{"-wanted 270,0,30,121", 1, "wanted box (270,0)-(300,121)"},
		{"-shape 0:1", 1, "a shape needs"},
		{"-count 0", 1, "at least 1"},
		{"-shape 16x9", 2, "expected 2 numbers"},
		{"-essential 5,5,-2,2", 2, "isn't a whole number"},
		{"another.jpg", 2, "Usage:"},
	} {
		status, stdout, stderr := cropdesk(append(strings.Fields(c.options), photo)...)
		if status != c.status || !strings.Contains(stdout+stderr, c.want) {
			t.Errorf("%s: got status %d, %q and %q", c.options, status, stdout, stderr)
		}
	}
}

func writeBlank(t *testing.T, width, height int) string {
	path := filepath.Join(t.TempDir(), "blank.png")
	if err := save(path, image.NewGray(image.Rect(0, 0, width, height))); err != nil {
		t.Fatal(err)
	}
	return path
}

func TestAnUnavailableShapeSaysWhy(t *testing.T) {
	photo := writeBlank(t, 300, 100)
	for options, want := range map[string]string{
		"-essential 200,40,20,20":                "1:1 unavailable: no room\n",
		"-essential 200,40,20,20 -min-width 101": "1:1 unavailable: too small\n",
		"-wanted 25,45,150,10":                   "1:1 unavailable: would cut\n",
		"-uncut 25,45,150,10":                    "1:1 unavailable: would cut\n",
	} {
		args := strings.Fields("-shape 1:1 -essential 10,40,20,20 " + options)
		if status, stdout, stderr := cropdesk(append(args, photo)...); status != 0 || stdout != want {
			t.Errorf("%s: got status %d, %q and %q", options, status, stdout, stderr)
		}
	}
}

func TestAStripKeepsTheFirstFaceOfAHandshake(t *testing.T) {
	photo := writeBlank(t, 6000, 4000)
	for _, lefts := range [][]int{{1440, 4040}, {4040, 1440}} {
		tops := map[int]int{1440: 900, 4040: 950}
		var args []string
		var faces []image.Rectangle
		for _, left := range lefts {
			args = append(args, "-wanted", fmt.Sprintf("%d,%d,520,676", left, tops[left]))
			faces = append(faces, image.Rect(0, 0, 520, 676).Add(image.Pt(left, tops[left])))
		}
		status, stdout, stderr := cropdesk(append(args, photo)...)
		crops, isListed := strings.CutSuffix(stdout, "\n1:3 leaves out wanted 2: no room\n")
		if status != 0 || !isListed || strings.Count(stdout, " #1 ") != 3 {
			t.Fatalf("got status %d, %q and %q", status, stdout, stderr)
		}

		for _, line := range strings.Split(crops, "\n") {
			var shape string
			var rank, x, y, width, height int
			if _, err := fmt.Sscanf(line, "%s #%d %d,%d,%d,%d", &shape, &rank, &x, &y, &width, &height); err != nil {
				t.Fatalf("%q: %v", line, err)
			}
			area := image.Rect(x, y, x+width, y+height)
			if !faces[0].In(area) || shape == "1:3" && faces[1].Overlaps(area) || shape != "1:3" && !faces[1].In(area) {
				t.Errorf("%q has the wrong faces of %v", line, faces)
			}
		}
	}
}

func TestBoxesLeftOutFollowTheirShapeAndCountOnlyWantedOnes(t *testing.T) {
	args := strings.Fields("-count 1 -shape 1:1 -shape 3:1 -uncut 0,0,1,1 -wanted 10,40,20,20 -wanted 25,45,150,10")
	status, stdout, stderr := cropdesk(append(args, writeBlank(t, 300, 100))...)
	want := regexp.MustCompile(`^1:1 #1 .*\n1:1 leaves out wanted 1: would cut\n1:1 leaves out wanted 2: no room\n3:1 #1 .*\n$`)
	if status != 0 || !want.MatchString(stdout) {
		t.Errorf("got status %d, %q and %q", status, stdout, stderr)
	}
}

// splitAnswer runs cropdesk, and returns each shape's crops and the lines that aren't crops.
func splitAnswer(t *testing.T, options, photo string) (crops map[string][]image.Rectangle, others string) {
	t.Helper()
	status, stdout, stderr := cropdesk(append(strings.Fields(options), photo)...)
	if status != 0 {
		t.Fatalf("got status %d, %q and %q", status, stdout, stderr)
	}
	crops = map[string][]image.Rectangle{}
	for _, line := range strings.SplitAfter(stdout, "\n") {
		var shape string
		var rank, x, y, width, height int
		if _, err := fmt.Sscanf(line, "%s #%d %d,%d,%d,%d", &shape, &rank, &x, &y, &width, &height); err != nil {
			others += line
			continue
		}
		crops[shape] = append(crops[shape], boxAt(x, y, width, height))
	}
	return crops, others
}

func boxAt(x, y, width, height int) image.Rectangle { return image.Rect(x, y, x+width, y+height) }

func checkAllHold(t *testing.T, crops []image.Rectangle, room image.Rectangle) {
	t.Helper()
	if len(crops) == 0 || slices.ContainsFunc(crops, func(crop image.Rectangle) bool { return !room.In(crop) }) {
		t.Errorf("got %v, want crops that all hold %v", crops, room)
	}
}

func TestAMarginAroundTheTwoSpeakers(t *testing.T) {
	crops, others := splitAnswer(t, "-margin 5 -wanted 112,10,24,30 -wanted 14,15,26,26", twoSpeakers(t))
	checkAllHold(t, crops["3:1"], boxAt(9, 5, 132, 41))
	checkAllHold(t, crops["1:1"], boxAt(107, 5, 34, 40))
	if strips := crops["1:3"]; len(strips) != 1 || strips[0] != boxAt(107, strips[0].Min.Y, 34, 102) {
		t.Errorf("got strips %v", strips)
	}
	if others != "1:1 leaves out wanted 2: no room\n1:3 leaves out wanted 2: no room\n" {
		t.Errorf("got %q", others)
	}
}

func TestAMarginAroundAHandshake(t *testing.T) {
	crops, others := splitAnswer(t, "-margin 300 -wanted 1440,900,520,676 -wanted 4040,950,520,676", writeBlank(t, 6000, 4000))
	checkAllHold(t, crops["3:1"], boxAt(1140, 600, 3720, 1326))
	checkAllHold(t, crops["1:1"], boxAt(1140, 600, 3720, 1326))
	checkAllHold(t, crops["1:3"], boxAt(1140, 600, 1120, 1276))
	if others != "1:3 leaves out wanted 2: no room\n" {
		t.Errorf("got %q", others)
	}
}

func TestANegativeMarginIsRefused(t *testing.T) {
	status, stdout, stderr := cropdesk("-shape", "1:1", "-essential", "100,40,20,20", "-margin", "-1", writeBlank(t, 300, 100))
	if status != 1 || stdout != "" || !strings.Contains(stderr, "margin must not be negative") {
		t.Errorf("got status %d, %q and %q", status, stdout, stderr)
	}
}

func TestLeadingZeros(t *testing.T) {
	photo := writeBlank(t, 300, 100)
	_, tenCrops, _ := cropdesk("-shape", "1:1", "-count", "10", photo)
	for options, want := range map[string]string{
		"-min-width 0120": "1:1 unavailable: too small\n",
		"-min-width 0900": "1:1 unavailable: too small\n",
		"-count 010":      tenCrops,
	} {
		if status, stdout, stderr := cropdesk(append(strings.Fields("-shape 1:1 "+options), photo)...); status != 0 || stdout != want {
			t.Errorf("%s: got status %d, %q and %q", options, status, stdout, stderr)
		}
	}

	crops, _ := splitAnswer(t, "-shape 1:1 -essential 100,40,20,20 -margin 040", photo)
	if !slices.Equal(crops["1:1"], []image.Rectangle{boxAt(60, 0, 100, 100)}) {
		t.Errorf("with a margin of 040, got %v", crops)
	}

	if status, stdout, stderr := cropdesk("-shape", "1:1", "-count", "0x2", photo); status != 2 || stdout != "" || !strings.Contains(stderr, "0x2") {
		t.Errorf("with a count of 0x2, got status %d, %q and %q", status, stdout, stderr)
	}
}

func TestAFileThatIsNotAPhoto(t *testing.T) {
	for _, path := range []string{"main.go", "missing.jpg"} {
		if status, _, stderr := cropdesk(path); status != 1 || !strings.Contains(stderr, path) {
			t.Errorf("%s: got status %d and %q", path, status, stderr)
		}
	}
}

// A fullDisk takes `room` bytes, and then fails.
type fullDisk struct{ room int }

func (d *fullDisk) Write(data []byte) (int, error) {
	taken := min(len(data), d.room)
	d.room -= taken
	if taken < len(data) {
		return taken, errors.New("the disk is full")
	}
	return taken, nil
}

func TestAnAnswerThatCannotBePrintedIsAFailure(t *testing.T) {
	var stderr strings.Builder
	if status := run([]string{writePhoto(t)}, &fullDisk{}, &stderr); status != 1 || !strings.Contains(stderr.String(), "disk is full") {
		t.Errorf("got status %d and %q", status, stderr.String())
	}
}

func TestSuccessMeansThatAllOfTheAnswerWasPrinted(t *testing.T) {
	// The last line is a crop in one answer, and "unavailable" in the other.
	for _, shapes := range []string{"-shape 1:999 -shape 1:1", "-shape 1:1 -shape 1:999"} {
		args := append(strings.Fields(shapes), "-count", "1", writePhoto(t))
		_, answer, _ := cropdesk(args...)
		for room := range len(answer) + 1 {
			want := 1
			if room == len(answer) {
				want = 0
			}
			if status := run(args, &fullDisk{room}, io.Discard); status != want {
				t.Errorf("with room for %d bytes of %q, got status %d", room, answer, status)
			}
		}
	}
}

func readFile(t *testing.T, path string) string {
	t.Helper()
	contents, err := os.ReadFile(path)
	if err != nil {
		t.Fatal(err)
	}
	return string(contents)
}

func TestASaveThatFailsLeavesTheEarlierFile(t *testing.T) {
	path := filepath.Join(t.TempDir(), "1x1-1.png")
	if err := save(path, image.NewGray(image.Rect(0, 0, 9, 9))); err != nil {
		t.Fatal(err)
	}
	earlier := readFile(t, path)

	// A PNG can't be empty.
	if err := save(path, &image.Gray{}); err == nil || readFile(t, path) != earlier {
		t.Errorf("got error %v, and left %q", err, readFile(t, path))
	}
}

func readFolder(t *testing.T, folder string) map[string]string {
	t.Helper()
	entries, err := os.ReadDir(folder)
	if err != nil {
		t.Fatal(err)
	}
	files := map[string]string{}
	for _, entry := range entries {
		files[entry.Name()] = readFile(t, filepath.Join(folder, entry.Name()))
	}
	return files
}

// The limit on a file's size goes up a block at a time, until every crop fits.
func TestEachFileIsWholeWhereverTheDiskFills(t *testing.T) {
	command, photo, finished := filepath.Join(t.TempDir(), "cropdesk"), writeNoise(t), t.TempDir()
	if output, err := exec.Command("go", "build", "-o", command, ".").CombinedOutput(); err != nil {
		t.Fatalf("%v: %s", err, output)
	}
	cropdesk("-out", finished, photo)
	want := readFolder(t, finished)

	for blocks := range 100 {
		folder := t.TempDir()
		if err := os.WriteFile(filepath.Join(folder, "3x1-1.png"), []byte("earlier"), 0o666); err != nil {
			t.Fatal(err)
		}
		script := fmt.Sprintf(`ulimit -f %d && exec "$@"`, blocks)
		err := exec.Command("sh", "-c", script, "sh", command, "-out", folder, photo).Run()

		got := readFolder(t, folder)
		if got["3x1-1.png"] == "" {
			t.Errorf("with %d blocks, the earlier crop was lost", blocks)
		}
		for name, contents := range got {
			if whole, ok := want[name]; !ok || contents != whole && contents != "earlier" {
				t.Errorf("with %d blocks, %s has %d bytes of %d", blocks, name, len(contents), len(whole))
			}
		}
		if isDone := maps.Equal(got, want); isDone != (err == nil) || isDone && blocks < 2 {
			t.Fatalf("with %d blocks, got error %v, and every crop saved is %v", blocks, err, isDone)
		}
		if err == nil {
			return
		}
	}
	t.Error("the crops never fit")
}

func TestACropIsNotSavedOverThePhoto(t *testing.T) {
	folder := t.TempDir()
	cropdesk("-out", folder, writePhoto(t))
	photo := filepath.Join(folder, "3x1-1.png")
	original := readFile(t, photo)

	status, _, stderr := cropdesk("-out", folder, photo)
	if status != 1 || !strings.Contains(stderr, photo) || readFile(t, photo) != original {
		t.Errorf("got status %d and %q, and the photograph is kept: %v", status, stderr, readFile(t, photo) == original)
	}
}

func TestThePhotoIsKeptUnderAnyName(t *testing.T) {
	original := readFile(t, writePhoto(t))
	for name, want := range map[string]int{"3x1-1.png": 1, "1x1-2.png": 1, "1x3-3.png": 1, "1x3-4.png": 0} {
		folder, links := t.TempDir(), t.TempDir()
		photo := filepath.Join(folder, name)
		photoLink, folderLink := filepath.Join(links, "photo"), filepath.Join(links, "folder")
		if err := errors.Join(os.Symlink(photo, photoLink), os.Symlink(folder, folderLink)); err != nil {
			t.Fatal(err)
		}

		for _, paths := range [][]string{{folder, photo}, {folder, photoLink}, {folderLink, photo}, {folder, folder + "/./" + name}} {
			if err := os.WriteFile(photo, []byte(original), 0o666); err != nil {
				t.Fatal(err)
			}
			status, _, _ := cropdesk("-out", paths[0], paths[1])
			if isKept := readFile(t, photo) == original; status != want || !isKept {
				t.Errorf("%s as %v: got status %d, and the photograph is kept: %v", name, paths, status, isKept)
			}
		}
	}
}
