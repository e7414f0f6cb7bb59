# newscrop

A library that a Go service calls to choose crops for news photos. You pass it pixels, the shapes
that you want, and the boxes that an editor has marked as essential or not to be cut. For each shape
it returns the best distinct crops, or says that the shape is unavailable.

## Build it and try it
You need Stet, Go 1.22 or later, and a C compiler for cgo.

```sh
stet release newscrop.stet --lib c -o go/lib
cd go
go build -o ../tmp/cropdesk ./cmd/cropdesk
../tmp/cropdesk -count 1 -essential 112,10,24,30 -uncut 14,15,26,26 -out ../tmp/crops \
  "$(go env GOROOT)/src/image/testdata/video-001.png"
```
cropdesk is a small caller that takes any JPEG or PNG. Here it gets a picture of two speakers that
comes with Go, and a box for each face. It prints each crop as X,Y,W,H, and saves it in tmp/crops:
```text
3:1 #1 9,5,141,47 score 75953
1:1 #1 47,0,103,103 score 424190
1:3 #1 107,1,34,102 score 157293
```

## Call it from Go
In your go.mod, require `newscrop v0.0.0`, and replace it with the path of the go/ folder.
```go
choices, err := newscrop.Choose(photo, newscrop.Request{
	Shapes:    []newscrop.Shape{{Width: 16, Height: 9, MinWidth: 1200}, {Width: 1, Height: 1}},
	Essential: []image.Rectangle{image.Rect(2400, 900, 3000, 1700)},
	Uncut:     []image.Rectangle{image.Rect(4100, 1000, 4600, 1600)},
	Count:     3,
})
if err != nil {
	return err
}
for _, choice := range choices {
	if choice.Available() {
		fmt.Println(choice.Shape, choice.Crops[0].Area)
	}
}
```
Any number of goroutines may call it at once. On one core, three shapes from a 24-megapixel
`*image.RGBA` with ten boxes take about 0.1 s. Other kinds of image are first copied into one. Boxes
that overlap across the whole picture are the slow case: 0.5 s for 200 of them, and 9 s for 1,000.

## How it chooses
1. It maps interest, from detail and color contrast, into running-sum tables (src/interest.stet).
2. It finds the largest size at which a crop qualifies, searching to the pixel (src/fit.stet).
3. It slides windows of that size, and down to half of it, over the picture (src/candidates.stet).
4. A window scores for the interest that it keeps and for centering it and the essential boxes. It
   loses for dull area, and for edges that slice through detail (src/score.stet).
5. It takes the best windows, and passes over near copies of better ones (src/ranking.stet).

It doesn't recognize faces, so a bold sign can outscore one that isn't marked.

## What's proved
These hold for every call of `choose_crops`, the function behind `Choose`, that ends in an answer or
a refusal:
- Every crop lies inside the photograph, has exactly the requested proportions, and is at least as
  wide as you asked.
- Every crop contains every essential box, and has each uncut box wholly in or wholly out.
- A shape is unavailable exactly when no rectangle at all, of any size or position, keeps those
  rules. Otherwise it gets at least one crop, and no more than you asked for.
- A shape's crops are in order of score, and no two share more than two thirds of the area that
  they cover together.
- A request is refused exactly when its photograph, a shape, a box or its count is malformed.

The last step is also proved to pass over a window only for a near copy that scores as well, or for
a full list that all do.

## What's only tested, or checked as it runs
- Reading the pixels and the running sums are tested against plain versions.
- The interest map, the scores and which windows are tried are tested on painted scenes. The weights
  were set by eye. "Best" means the best of the windows tried, and not of all rectangles.
- The Go package and cropdesk are tested, including coordinates, errors, calls from many goroutines
  and a photograph of 100 megapixels. `go test ./...` in go/ runs those tests.
- Indexes and overflow are checked as the library runs. If a check failed, `Choose` would return an
  error.
