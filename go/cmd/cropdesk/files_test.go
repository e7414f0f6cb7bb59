package main

import (
	"errors"
	"fmt"
	"image"
	"maps"
	"os"
	"os/exec"
	"path/filepath"
	"strings"
	"testing"
)

func TestAFileThatIsNotAPhoto(t *testing.T) {
	for _, path := range []string{"main.go", "missing.jpg"} {
		cropdesk("", path).checkNoAnswer(t, 1, path)
	}
}

func TestExifRotationIsIgnored(t *testing.T) {
	// This APP1 segment has one tag, which gives an orientation of 6. It goes after a JPEG's first two bytes.
	const exif = "\xff\xe1\x00\x22Exif\x00\x00" + "MM\x00\x2a\x00\x00\x00\x08" +
		"\x00\x01" + "\x01\x12\x00\x03\x00\x00\x00\x01\x00\x06\x00\x00" + "\x00\x00\x00\x00"
	plain, rotated := writePhoto(t), filepath.Join(t.TempDir(), "rotated.jpg")
	contents := readFile(t, plain)
	writeFile(t, rotated, contents[:2]+exif+contents[2:])
	cropdesk("", rotated).checkAnswer(t, cropdesk("", plain).answer(t))
}

func TestAFolderThatIsUsedAgainKeepsItsOtherFiles(t *testing.T) {
	folder := t.TempDir()
	cropdesk("-count 1 -out", folder, twoSpeakers(t)).answer(t)
	writeFile(t, filepath.Join(folder, "notes.txt"), "For the front page.")
	before := readFolder(t, folder)

	cropdesk("-count 1 -min-width 34 -out", folder, writeGray(t)).answer(t)
	for name, want := range map[string]image.Point{"3x1-1.png": {300, 100}, "1x1-1.png": {100, 100}} {
		if got := mustLoad(t, filepath.Join(folder, name)).Bounds().Size(); got != want {
			t.Errorf("%s is %v, want %v", name, got, want)
		}
	}
	after := readFolder(t, folder)
	for _, name := range []string{"1x3-1.png", "notes.txt"} {
		if before[name] == "" || after[name] != before[name] {
			t.Errorf("%s had %d bytes, and now has %d that differ", name, len(before[name]), len(after[name]))
		}
	}
	if len(after) != 4 {
		t.Errorf("the folder has %d files, want 4", len(after))
	}
}

func TestTheAnswerStopsAtTheCropThatCannotBeSaved(t *testing.T) {
	folder, photo := t.TempDir(), writePhoto(t)
	if err := os.Mkdir(filepath.Join(folder, "3x1-2.png"), 0o777); err != nil {
		t.Fatal(err)
	}
	lines := strings.SplitAfter(cropdesk("", photo).answer(t), "\n")
	if got := cropdesk("-out", folder, photo); got.status != 1 || got.stdout != lines[0]+lines[1] {
		t.Errorf("%v, want status 1 and the first two of %q", got, lines)
	}
}

func TestASaveThatFailsLeavesTheEarlierFile(t *testing.T) {
	path := filepath.Join(t.TempDir(), "1x1-1.png")
	if err := save(path, image.NewGray(image.Rect(0, 0, 9, 9))); err != nil {
		t.Fatal(err)
	}
	earlier := readFile(t, path)

	// A PNG can't be empty.
	if err := save(path, &image.Gray{}); err == nil || readFile(t, path) != earlier {
		t.Errorf("got error %v, and left %q", err, readFile(t, path))
	}
}

// The limit on a file's size goes up a block at a time, until every crop fits.
func TestEachFileIsWholeWhereverTheDiskFills(t *testing.T) {
	command, photo, finished := filepath.Join(t.TempDir(), "cropdesk"), writeNoise(t), t.TempDir()
	if output, err := exec.Command("go", "build", "-o", command, ".").CombinedOutput(); err != nil {
		t.Fatalf("%v: %s", err, output)
	}
	cropdesk("-out", finished, photo)
	want := readFolder(t, finished)

	for blocks := range 100 {
		folder := t.TempDir()
		writeFile(t, filepath.Join(folder, "3x1-1.png"), "earlier")
		script := fmt.Sprintf(`ulimit -f %d && exec "$@"`, blocks)
		err := exec.Command("sh", "-c", script, "sh", command, "-out", folder, photo).Run()

		got := readFolder(t, folder)
		if got["3x1-1.png"] == "" {
			t.Errorf("with %d blocks, the earlier crop was lost", blocks)
		}
		for name, contents := range got {
			if whole, ok := want[name]; !ok || contents != whole && contents != "earlier" {
				t.Errorf("with %d blocks, %s has %d bytes of %d", blocks, name, len(contents), len(whole))
			}
		}
		if isDone := maps.Equal(got, want); isDone != (err == nil) || isDone && blocks < 2 {
			t.Fatalf("with %d blocks, got error %v, and every crop saved is %v", blocks, err, isDone)
		}
		if err == nil {
			return
		}
	}
	t.Error("the crops never fit")
}

func TestACropIsNotSavedOverThePhoto(t *testing.T) {
	folder := t.TempDir()
	cropdesk("-out", folder, writePhoto(t))
	photo := filepath.Join(folder, "3x1-1.png")
	original := readFile(t, photo)

	got := cropdesk("-out", folder, photo)
	if isKept := readFile(t, photo) == original; got.status != 1 || !strings.Contains(got.stderr, photo) || !isKept {
		t.Errorf("%v, and the photograph is kept: %v", got, isKept)
	}
}

func TestThePhotoIsKeptUnderAnyName(t *testing.T) {
	original := readFile(t, writePhoto(t))
	for name, want := range map[string]int{"3x1-1.png": 1, "1x1-2.png": 1, "1x3-3.png": 1, "1x3-4.png": 0} {
		folder, links := t.TempDir(), t.TempDir()
		photo := filepath.Join(folder, name)
		photoLink, folderLink := filepath.Join(links, "photo"), filepath.Join(links, "folder")
		if err := errors.Join(os.Symlink(photo, photoLink), os.Symlink(folder, folderLink)); err != nil {
			t.Fatal(err)
		}

		for _, paths := range [][]string{{folder, photo}, {folder, photoLink}, {folderLink, photo}, {folder, folder + "/./" + name}} {
			writeFile(t, photo, original)
			got := cropdesk("-out", paths...)
			if isKept := readFile(t, photo) == original; got.status != want || !isKept {
				t.Errorf("%v, and the photograph is kept: %v", got, isKept)
			}
		}
	}
}
