package newscrop

// #cgo LDFLAGS: ${SRCDIR}/lib/libnewscrop.a
// #include <stdlib.h>
// #include "lib/newscrop.h"
//
// // The photograph is put together here, so that Go passes its pixels as plain bytes. If they're
// // reached through a Go struct, cgo checks the whole allocation that they're in, and panics if the
// // caller keeps a pointer there too.
// static newscrop_TryStatus choose_crops(
//     newscrop_Heap *heap, const uint8_t *pixels, size_t size, int64_t width, int64_t height, int64_t stride,
//     newscrop_ShapeSlice shapes, newscrop_MarkSlice marks, int64_t count, int64_t margin,
//     newscrop_ChoiceListOrProblem *result) {
//   newscrop_Photo photo = {.pixels = {pixels, size}, .width = width, .height = height, .stride = stride};
//   return newscrop_try_choose_crops(heap, &photo, shapes, marks, count, margin, result);
// }
import "C"

import (
	"embed"
	"fmt"
	"image"
	"runtime"
	"unsafe"
)

// Go doesn't count the files in lib/ as this package's unless they're embedded. Without this,
// `go mod vendor` would leave them behind, and the build cache wouldn't notice a new library. The
// linker drops this copy.
//
//go:embed lib
var _ embed.FS

func callLibrary(photo *image.RGBA, request Request) ([]Choice, error) {
	// The reason that a call stopped is kept by its thread.
	runtime.LockOSThread()
	defer runtime.UnlockOSThread()

	// The library points into its heap, so that can't be Go's memory. Freeing it frees the result.
	heap := (*C.newscrop_Heap)(C.calloc(1, C.sizeof_newscrop_Heap))
	if heap == nil {
		return nil, fmt.Errorf("newscrop: out of memory")
	}
	defer C.free(unsafe.Pointer(heap))
	defer C.newscrop_free_heap(heap)

	origin := photo.Rect.Min
	var result C.newscrop_ChoiceListOrProblem
	status := C.choose_crops(
		heap, (*C.uint8_t)(unsafe.SliceData(photo.Pix)), C.size_t(len(photo.Pix)),
		C.int64_t(photo.Rect.Dx()), C.int64_t(photo.Rect.Dy()), C.int64_t(photo.Stride),
		toShapes(request.Shapes), toMarks(request, origin),
		C.int64_t(request.Count), C.int64_t(request.Margin), &result)
	if status != C.newscrop_RETURNED {
		return nil, fmt.Errorf("newscrop: the library stopped: %s", C.GoString(C.newscrop_stopped()))
	}
	if result.kind == C.newscrop_ChoiceListOrProblem_failed {
		return nil, fromProblem((*C.newscrop_Problem)(unsafe.Pointer(&result.anon0)), request)
	}

	list := (*C.newscrop_ChoiceList)(unsafe.Pointer(&result.anon0))
	choices := make([]Choice, list.size)
	for i, choice := range unsafe.Slice(list.data, list.size) {
		choices[i] = fromChoice(&choice, request.Shapes[i], origin, firstWanted(request))
	}
	return choices, nil
}

func toShapes(shapes []Shape) C.newscrop_ShapeSlice {
	list := make([]C.newscrop_Shape, len(shapes))
	for i, shape := range shapes {
		list[i] = C.newscrop_Shape{
			width:     C.int64_t(shape.Width),
			height:    C.int64_t(shape.Height),
			min_width: C.int64_t(shape.MinWidth),
		}
	}
	return C.newscrop_ShapeSlice{data: unsafe.SliceData(list), size: C.size_t(len(list))}
}

// The essential boxes come first and the wanted ones last, which firstWanted and fromProblem rely on.
func toMarks(request Request, origin image.Point) C.newscrop_MarkSlice {
	var list []C.newscrop_Mark
	for _, box := range request.Essential {
		list = append(list, toMark(box.Sub(origin), C.newscrop_Protection_essential))
	}
	for _, box := range request.Uncut {
		list = append(list, toMark(box.Sub(origin), C.newscrop_Protection_uncut))
	}
	for _, box := range request.Wanted {
		list = append(list, toMark(box.Sub(origin), C.newscrop_Protection_wanted))
	}
	return C.newscrop_MarkSlice{data: unsafe.SliceData(list), size: C.size_t(len(list))}
}

// firstWanted returns the position of the first wanted box among the marks.
func firstWanted(request Request) int { return len(request.Essential) + len(request.Uncut) }

func toMark(box image.Rectangle, protection C.newscrop_Protection) C.newscrop_Mark {
	return C.newscrop_Mark{
		box: C.newscrop_Rect{
			left:   C.int64_t(box.Min.X),
			top:    C.int64_t(box.Min.Y),
			right:  C.int64_t(box.Max.X),
			bottom: C.int64_t(box.Max.Y),
		},
		protection: protection,
	}
}

func fromChoice(choice *C.newscrop_Choice, shape Shape, origin image.Point, firstWanted int) Choice {
	if choice.kind == C.newscrop_Choice_unavailable {
		return Choice{Shape: shape, Reason: fromReason(*(*C.newscrop_Reason)(unsafe.Pointer(&choice.anon0)))}
	}

	selection := (*C.newscrop_Selection)(unsafe.Pointer(&choice.anon0))
	crops := make([]Crop, selection.crops.size)
	for i, crop := range unsafe.Slice(selection.crops.data, selection.crops.size) {
		area := image.Rect(int(crop.area.left), int(crop.area.top), int(crop.area.right), int(crop.area.bottom))
		crops[i] = Crop{Area: area.Add(origin), Score: int(crop.score)}
	}
	var leftOut []LeftOut
	for _, lost := range unsafe.Slice(selection.left_out.data, selection.left_out.size) {
		leftOut = append(leftOut, LeftOut{Index: int(lost.at) - firstWanted, Reason: fromReason(lost.reason)})
	}
	return Choice{Shape: shape, Crops: crops, LeftOut: leftOut}
}

func fromReason(reason C.newscrop_Reason) Reason {
	switch reason {
	case C.newscrop_Reason_too_small:
		return TooSmall
	case C.newscrop_Reason_no_room:
		return NoRoom
	case C.newscrop_Reason_would_cut:
		return WouldCut
	}
	panic("newscrop: the library gave a reason that this package doesn't know")
}

func fromProblem(problem *C.newscrop_Problem, request Request) error {
	index := func() int { return int(*(*C.int64_t)(unsafe.Pointer(&problem.anon0))) }

	switch problem.kind {
	case C.newscrop_Problem_bad_photo:
		return ErrPhoto
	case C.newscrop_Problem_bad_shape:
		return fmt.Errorf("%w: %+v", ErrShape, request.Shapes[index()])
	case C.newscrop_Problem_bad_mark:
		if index() < len(request.Essential) {
			return fmt.Errorf("%w: essential box %v", ErrBox, request.Essential[index()])
		}
		if index() < firstWanted(request) {
			return fmt.Errorf("%w: uncut box %v", ErrBox, request.Uncut[index()-len(request.Essential)])
		}
		return fmt.Errorf("%w: wanted box %v", ErrBox, request.Wanted[index()-firstWanted(request)])
	case C.newscrop_Problem_bad_count:
		return ErrCount
	case C.newscrop_Problem_bad_margin:
		return ErrMargin
	}
	panic("newscrop: the library reported a problem that this package doesn't know")
}
