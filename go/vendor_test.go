package newscrop

import (
	"errors"
	"os"
	"os/exec"
	"path/filepath"
	"testing"
)

func runIn(t *testing.T, folder, name string, args ...string) string {
	t.Helper()
	command := exec.Command(name, args...)
	command.Dir = folder
	output, err := command.CombinedOutput()
	if err != nil {
		t.Fatalf("%s %v: %v\n%s", name, args, err, output)
	}
	return string(output)
}

// vendoredService makes a service that depends on a copy of this folder as README.md says, vendors
// that, and removes the copy. It returns the service's folder.
func vendoredService(t *testing.T, source string) string {
	t.Helper()
	service, library := t.TempDir(), filepath.Join(t.TempDir(), "go")
	runIn(t, ".", "cp", "-R", ".", library)
	module := "module service\n\ngo 1.22\n\nrequire newscrop v0.0.0\n\nreplace newscrop => " + library + "\n"
	if err := errors.Join(
		os.WriteFile(filepath.Join(service, "go.mod"), []byte(module), 0o666),
		os.WriteFile(filepath.Join(service, "main.go"), []byte(source), 0o666),
	); err != nil {
		t.Fatal(err)
	}
	runIn(t, service, "go", "mod", "vendor")
	if err := os.RemoveAll(library); err != nil {
		t.Fatal(err)
	}
	return service
}

func TestAVendoredServiceBuilds(t *testing.T) {
	service := vendoredService(t, `package main

import (
	"fmt"
	"image"

	"newscrop"
)

func main() {
	request := newscrop.Request{Shapes: []newscrop.Shape{{Width: 1, Height: 1}}, Count: 1}
	choices, err := newscrop.Choose(image.NewRGBA(image.Rect(0, 0, 300, 100)), request)
	fmt.Print(choices[0].Crops[0].Area, err)
}
`)
	if got := runIn(t, service, "go", "run", "-mod=vendor", "."); got != "(100,0)-(200,100) <nil>" {
		t.Errorf("got %q", got)
	}
}
