package newscrop

import (
	"bytes"
	"errors"
	"fmt"
	"image"
	"image/png"
	"math/rand"
	"os"
	"os/exec"
	"path/filepath"
	"testing"
)

func runIn(t *testing.T, folder, name string, args ...string) string {
	t.Helper()
	command := exec.Command(name, args...)
	command.Dir = folder
	output, err := command.CombinedOutput()
	if err != nil {
		t.Fatalf("%s %v: %v\n%s", name, args, err, output)
	}
	return string(output)
}

// vendoredService makes a service that depends on a copy of this folder as README.md says, vendors
// that, and removes the copy. It returns the service's folder.
func vendoredService(t *testing.T, source string) string {
	t.Helper()
	service, library := t.TempDir(), filepath.Join(t.TempDir(), "go")
	runIn(t, ".", "cp", "-R", ".", library)
	module := "module service\n\ngo 1.22\n\nrequire newscrop v0.0.0\n\nreplace newscrop => " + library + "\n"
	if err := errors.Join(
		os.WriteFile(filepath.Join(service, "go.mod"), []byte(module), 0o666),
		os.WriteFile(filepath.Join(service, "main.go"), []byte(source), 0o666),
	); err != nil {
		t.Fatal(err)
	}
	runIn(t, service, "go", "mod", "vendor")
	if err := os.RemoveAll(library); err != nil {
		t.Fatal(err)
	}
	return service
}

func TestAVendoredServiceBuilds(t *testing.T) {
	service := vendoredService(t, `package main

import (
	"fmt"
	"image"

	"newscrop"
)

func main() {
	request := newscrop.Request{Shapes: []newscrop.Shape{{Width: 1, Height: 1}}, Count: 1}
	choices, err := newscrop.Choose(image.NewRGBA(image.Rect(0, 0, 300, 100)), request)
	fmt.Print(choices[0].Crops[0].Area, err)
}
`)
	if got := runIn(t, service, "go", "run", "-mod=vendor", "."); got != "(100,0)-(200,100) <nil>" {
		t.Errorf("got %q", got)
	}
}

// The service here is cropdesk. Which files Stet writes to lib/, and which of them a build reads,
// may change with its version, so all of them have to come along.
func TestAVendoredCopyIsWholeAndGivesTheSameAnswers(t *testing.T) {
	service := vendoredService(t, "package main\n\nimport _ \"newscrop/cmd/cropdesk\"\n")
	runIn(t, ".", "diff", "-r", "lib", filepath.Join(service, "vendor/newscrop/lib"))

	vendored, plain := filepath.Join(service, "vendored"), filepath.Join(service, "plain")
	runIn(t, service, "go", "build", "-mod=vendor", "-o", vendored, "newscrop/cmd/cropdesk")
	runIn(t, ".", "go", "build", "-o", plain, "./cmd/cropdesk")

	rng := rand.New(rand.NewSource(12))
	for range 10 {
		bounds := image.Rect(0, 0, 1+rng.Intn(200), 1+rng.Intn(200))
		var photo bytes.Buffer
		if err := errors.Join(
			png.Encode(&photo, noisyPhoto(rng, bounds)),
			os.WriteFile(filepath.Join(service, "photo.png"), photo.Bytes(), 0o666),
		); err != nil {
			t.Fatal(err)
		}
		args := []string{"-margin", fmt.Sprint(rng.Intn(20))}
		for _, box := range randomBoxes(rng, bounds, 5, 50) {
			args = append(args, "-wanted", fmt.Sprintf("%d,%d,%d,%d", box.Min.X, box.Min.Y, box.Dx(), box.Dy()))
		}
		args = append(args, "photo.png")
		if got, want := runIn(t, service, vendored, args...), runIn(t, service, plain, args...); got != want {
			t.Errorf("%v: got %q, want %q", args, got, want)
		}
	}
}
