// These helpers make photographs, run the command and read what it leaves.

package main

import (
	"fmt"
	"image"
	"image/color"
	"image/draw"
	"image/jpeg"
	"math/rand"
	"os"
	"os/exec"
	"path/filepath"
	"strings"
	"testing"
)

func boxAt(x, y, width, height int) image.Rectangle { return image.Rect(x, y, x+width, y+height) }

// writePhoto saves a black JPEG of 300 by 120 pixels, with a white patch at 208,48,16,16.
func writePhoto(t *testing.T) string {
	photo := image.NewRGBA(image.Rect(0, 0, 300, 120))
	draw.Draw(photo, image.Rect(208, 48, 224, 64), image.White, image.Point{}, draw.Src)
	file, err := os.Create(filepath.Join(t.TempDir(), "photo.jpg"))
	if err != nil {
		t.Fatal(err)
	}
	defer file.Close()
	if err := jpeg.Encode(file, photo, nil); err != nil {
		t.Fatal(err)
	}
	return file.Name()
}

func writePNG(t *testing.T, photo image.Image) string {
	path := filepath.Join(t.TempDir(), "photo.png")
	if err := save(path, photo); err != nil {
		t.Fatal(err)
	}
	return path
}

// writeNoise saves a PNG whose crops take several blocks of a disk.
func writeNoise(t *testing.T) string {
	photo := image.NewGray(image.Rect(0, 0, 90, 60))
	rand.New(rand.NewSource(1)).Read(photo.Pix)
	return writePNG(t, photo)
}

func writeBlank(t *testing.T, width, height int) string {
	return writePNG(t, image.NewGray(image.Rect(0, 0, width, height)))
}

// writeGray saves a plain gray PNG of 300 by 100 pixels.
func writeGray(t *testing.T) string {
	photo := image.NewGray(image.Rect(0, 0, 300, 100))
	draw.Draw(photo, photo.Rect, image.NewUniform(color.Gray{Y: 128}), image.Point{}, draw.Src)
	return writePNG(t, photo)
}

// twoSpeakers returns the path of a real photograph, of 150 by 103 pixels, that comes with Go.
func twoSpeakers(t *testing.T) string {
	root, err := exec.Command("go", "env", "GOROOT").Output()
	if err != nil {
		t.Fatal(err)
	}
	return filepath.Join(strings.TrimSpace(string(root)), "src/image/testdata/video-001.png")
}

// An outcome is what one run of cropdesk did.
type outcome struct {
	args           []string
	status         int
	stdout, stderr string
}

func (o outcome) String() string {
	return fmt.Sprintf("cropdesk %q exited with %d, and printed %q and %q", o.args, o.status, o.stdout, o.stderr)
}

// cropdesk runs the command. It splits `options` at spaces, and passes the rest, such as paths, whole.
func cropdesk(options string, rest ...string) outcome {
	args := append(strings.Fields(options), rest...)
	var stdout, stderr strings.Builder
	status := run(args, &stdout, &stderr)
	return outcome{args, status, stdout.String(), stderr.String()}
}

// answer returns what a run printed, which has to have succeeded.
func (o outcome) answer(t *testing.T) string {
	t.Helper()
	if o.status != 0 {
		t.Fatal(o)
	}
	return o.stdout
}

func (o outcome) checkAnswer(t *testing.T, want string) {
	t.Helper()
	if o.status != 0 || o.stdout != want {
		t.Errorf("%v, want %q", o, want)
	}
}

// checkNoAnswer expects a message on standard error, and nothing on standard output.
func (o outcome) checkNoAnswer(t *testing.T, status int, message string) {
	t.Helper()
	if o.status != status || o.stdout != "" || !strings.Contains(o.stderr, message) {
		t.Errorf("%v, want status %d and only the message %q", o, status, message)
	}
}

// A printedCrop is one line of an answer.
type printedCrop struct {
	shape string
	rank  int
	area  image.Rectangle
}

// splitAnswer returns an answer's crops, and the lines that aren't crops.
func splitAnswer(answer string) (crops []printedCrop, others string) {
	for _, line := range strings.SplitAfter(answer, "\n") {
		var shape string
		var rank, x, y, width, height int
		if _, err := fmt.Sscanf(line, "%s #%d %d,%d,%d,%d", &shape, &rank, &x, &y, &width, &height); err != nil {
			others += line
			continue
		}
		crops = append(crops, printedCrop{shape, rank, boxAt(x, y, width, height)})
	}
	return crops, others
}

func areasOf(crops []printedCrop, shape string) []image.Rectangle {
	var areas []image.Rectangle
	for _, crop := range crops {
		if crop.shape == shape {
			areas = append(areas, crop.area)
		}
	}
	return areas
}

func mustLoad(t *testing.T, path string) image.Image {
	t.Helper()
	photo, err := load(path)
	if err != nil {
		t.Fatal(err)
	}
	return photo
}

func writeFile(t *testing.T, path, contents string) {
	t.Helper()
	if err := os.WriteFile(path, []byte(contents), 0o666); err != nil {
		t.Fatal(err)
	}
}

func readFile(t *testing.T, path string) string {
	t.Helper()
	contents, err := os.ReadFile(path)
	if err != nil {
		t.Fatal(err)
	}
	return string(contents)
}

func readFolder(t *testing.T, folder string) map[string]string {
	t.Helper()
	entries, err := os.ReadDir(folder)
	if err != nil {
		t.Fatal(err)
	}
	files := map[string]string{}
	for _, entry := range entries {
		files[entry.Name()] = readFile(t, filepath.Join(folder, entry.Name()))
	}
	return files
}
