package newscrop

// #cgo LDFLAGS: ${SRCDIR}/lib/libnewscrop.a
// #include <stdlib.h>
// #include "lib/newscrop.h"
//
// // The photograph is put together here, so that Go passes its pixels as plain bytes. If they're
// // reached through a Go struct, cgo checks the whole allocation that they're in, and panics if the
// // caller keeps a pointer there too.
// static newscrop_TryStatus choose_crops(
//     newscrop_Heap *heap, const uint8_t *pixels, size_t size, int64_t width, int64_t height, int64_t stride,
//     newscrop_ShapeSlice shapes, newscrop_MarkSlice marks, int64_t count, int64_t margin,
//     newscrop_ChoiceListOrProblem *result) {
//   newscrop_Photo photo = {.pixels = {pixels, size}, .width = width, .height = height, .stride = stride};
//   return newscrop_try_choose_crops(heap, &photo, shapes, marks, count, margin, result);
// }
import "C"

import (
	"embed"
	"fmt"
	"image"
	"runtime"
	"unsafe"
)

// Go doesn't count the files in lib/ as this package's unless they're embedded. Without this,
// `go mod vendor` would leave them behind, and the build cache wouldn't notice a new library. The
// linker drops this copy.
//
//go:embed lib
var _ embed.FS

func callLibrary(photo *image.RGBA, request Request) ([]Choice, error) {
	// The reason that a call stopped is kept by its thread.
	runtime.LockOSThread()
	defer runtime.UnlockOSThread()

	// The library points into its heap, so that can't be Go's memory. Freeing it frees the result.
	heap := (*C.newscrop_Heap)(C.calloc(1, C.sizeof_newscrop_Heap))
	if heap == nil {
		return nil, fmt.Errorf("newscrop: out of memory")
	}
	defer C.free(unsafe.Pointer(heap))
	defer C.newscrop_free_heap(heap)

	origin, marks := photo.Rect.Min, listMarks(request)
	var result C.newscrop_ChoiceListOrProblem
	status := C.choose_crops(
		heap, (*C.uint8_t)(unsafe.SliceData(photo.Pix)), C.size_t(len(photo.Pix)),
		C.int64_t(photo.Rect.Dx()), C.int64_t(photo.Rect.Dy()), C.int64_t(photo.Stride),
		toShapes(request.Shapes), toMarks(marks, origin),
		C.int64_t(request.Count), C.int64_t(request.Margin), &result)
	if status != C.newscrop_RETURNED {
		return nil, fmt.Errorf("newscrop: the library stopped: %s", C.GoString(C.newscrop_stopped()))
	}
	if result.kind == C.newscrop_ChoiceListOrProblem_failed {
		return nil, fromProblem(payload[C.newscrop_Problem](&result.anon0), request.Shapes, marks)
	}

	list := payload[C.newscrop_ChoiceList](&result.anon0)
	choices := make([]Choice, list.size)
	for i, choice := range unsafe.Slice(list.data, list.size) {
		choices[i] = fromChoice(&choice, request.Shapes[i], origin, marks)
	}
	return choices, nil
}

// payload returns what a variant holds, which is a T only if its kind says so. In C that's a union
// with no name. Go has no unions, so cgo gives just its bytes, in a field that it calls anon0.
func payload[T, Union any](anon0 *Union) *T { return (*T)(unsafe.Pointer(anon0)) }

func toShapes(shapes []Shape) C.newscrop_ShapeSlice {
	list := make([]C.newscrop_Shape, len(shapes))
	for i, shape := range shapes {
		list[i] = C.newscrop_Shape{
			width:     C.int64_t(shape.Width),
			height:    C.int64_t(shape.Height),
			min_width: C.int64_t(shape.MinWidth),
		}
	}
	return C.newscrop_ShapeSlice{data: unsafe.SliceData(list), size: C.size_t(len(list))}
}

// A mark is one of a request's boxes, and says where in the request it came from.
type mark struct {
	box        image.Rectangle
	protection C.newscrop_Protection
	listName   string
	index      int
}

// listMarks joins the request's boxes into the one list that the library takes. The library names a
// box by its position in this list, and refuses the first that's bad.
func listMarks(request Request) []mark {
	var marks []mark
	add := func(boxes []image.Rectangle, protection C.newscrop_Protection, listName string) {
		for index, box := range boxes {
			marks = append(marks, mark{box, protection, listName, index})
		}
	}
	add(request.Essential, C.newscrop_Protection_essential, "essential")
	add(request.Uncut, C.newscrop_Protection_uncut, "uncut")
	add(request.Wanted, C.newscrop_Protection_wanted, "wanted")
	return marks
}

func toMarks(marks []mark, origin image.Point) C.newscrop_MarkSlice {
	list := make([]C.newscrop_Mark, len(marks))
	for i, m := range marks {
		list[i] = C.newscrop_Mark{box: toRect(m.box.Sub(origin)), protection: m.protection}
	}
	return C.newscrop_MarkSlice{data: unsafe.SliceData(list), size: C.size_t(len(list))}
}

func toRect(box image.Rectangle) C.newscrop_Rect {
	return C.newscrop_Rect{
		left:   C.int64_t(box.Min.X),
		top:    C.int64_t(box.Min.Y),
		right:  C.int64_t(box.Max.X),
		bottom: C.int64_t(box.Max.Y),
	}
}

func fromChoice(choice *C.newscrop_Choice, shape Shape, origin image.Point, marks []mark) Choice {
	if choice.kind == C.newscrop_Choice_unavailable {
		return Choice{Shape: shape, Reason: fromReason(*payload[C.newscrop_Reason](&choice.anon0))}
	}

	selection := payload[C.newscrop_Selection](&choice.anon0)
	crops := make([]Crop, selection.crops.size)
	for i, crop := range unsafe.Slice(selection.crops.data, selection.crops.size) {
		area := image.Rect(int(crop.area.left), int(crop.area.top), int(crop.area.right), int(crop.area.bottom))
		crops[i] = Crop{Area: area.Add(origin), Score: int(crop.score)}
	}
	var leftOut []LeftOut
	for _, lost := range unsafe.Slice(selection.left_out.data, selection.left_out.size) {
		leftOut = append(leftOut, LeftOut{Index: marks[lost.at].index, Reason: fromReason(lost.reason)})
	}
	return Choice{Shape: shape, Crops: crops, LeftOut: leftOut}
}

func fromReason(reason C.newscrop_Reason) Reason {
	switch reason {
	case C.newscrop_Reason_too_small:
		return TooSmall
	case C.newscrop_Reason_no_room:
		return NoRoom
	case C.newscrop_Reason_would_cut:
		return WouldCut
	}
	panic("newscrop: the library gave a reason that this package doesn't know")
}

func fromProblem(problem *C.newscrop_Problem, shapes []Shape, marks []mark) error {
	switch problem.kind {
	case C.newscrop_Problem_bad_photo:
		return ErrPhoto
	case C.newscrop_Problem_bad_shape:
		return fmt.Errorf("%w: %+v", ErrShape, shapes[*payload[C.int64_t](&problem.anon0)])
	case C.newscrop_Problem_bad_mark:
		bad := marks[*payload[C.int64_t](&problem.anon0)]
		return fmt.Errorf("%w: %s box %v", ErrBox, bad.listName, bad.box)
	case C.newscrop_Problem_bad_count:
		return ErrCount
	case C.newscrop_Problem_bad_margin:
		return ErrMargin
	}
	panic("newscrop: the library reported a problem that this package doesn't know")
}
