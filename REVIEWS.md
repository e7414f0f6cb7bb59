# Reviews

## 2027-01-07, at d561c00 (after the margin)
One bug, which is about time. I found no wrong answer, panic or lost file.

### Bug: a few hundred wanted faces in staggered rows take minutes
**Input.** A plain gray PNG of 6000 by 4000, and cropdesk's default shapes and count, with no margin.
The faces are 40 by 70, in rows of 100, as in a stand at the foot of a picture. Each row is offset by
half a seat, and overlaps the one behind it by 4 pixels.
```sh
faces() {  # The kind of box, and the number of rows.
  for r in $(seq 0 $(($2 - 1))); do for c in $(seq 0 99); do
    echo "-$1 $((900 + 50 * c + 25 * (r % 2))),$((3660 + 66 * r)),40,70"
  done; done
}
time tmp/cropdesk $(faces wanted 5) gray.png
```
**The right answer** is the one that it prints, but in seconds. The banner keeps every face, and the
square and the strip leave them all out as *would cut*. NOTES.md expects "a few hundred" boxes, and
README.md gives the times below for "the slowest kind of list that's known". The very same crops come
in about a second if the boxes are marked by hand: essential for the banner, and uncut for the others.

**What it did,** with a release build on an idle machine:

| Faces | As wanted boxes | README.md's slowest | Marked by hand, both calls |
|-|-:|-:|-:|
| 300 (`faces wanted 3`) | 67 s | 4 to 7 s | 0.6 s |
| 500 (`faces wanted 5`) | 178 s | 17 s | 1 s |

A call can't be canceled, so the service has to wait it out. Other staggered layouts of 300 took from
4 to 77 s, and one of 120 took 6 s. The slowest list of 40 that I found took 0.4 s with a margin, so
the ticket's limit is met. README.md's table of times is left for whoever fixes this.

### For the owner to decide
I saw each of these. All but the last are in NOTES.md or README.md, but they could hurt a user.
1. **A margin can shrink to nothing, and the answer doesn't say so.** The ticket has every crop
   leave it. In a photograph of 300 by 100, `-shape 1:1 -margin 10 -wanted 100,40,20,20` leaves the
   10. Add a less important `-wanted 180,40,20,20`, and the only crop is 100,0,100,100, which touches
   both faces. Should a lesser subject cost the first its room, and should the answer tell? These are
   NOTES.md's two open questions.
2. **One tight side takes the margin from the other three.** In the same photograph, with
   `-shape 1:1 -margin 20 -essential 100,40,20,20 -uncut 120,0,180,100`, the third crop is
   51,27,69,69. It has 13 pixels above the subject, where there was space for 20. The right edge has
   none, which can't be helped.
3. **cropdesk ignores a JPEG's EXIF rotation, and its saved crops don't carry it.** With orientation
   6, as from a camera held upright, the banner is saved lying on its side, and is really a tall strip.
   Boxes read off a viewer's screen would protect the wrong pixels. There's no warning.
4. **An -out folder that's used again mixes two photographs.** If the second has no strip, the first
   one's 1x3-1.png stays beside the new banner and square, and cropdesk exits with 0.
5. **With no least width, a crop can be too small to print.** In 6000 by 4000, with
   `-wanted 4510,2000,40,40 -uncut 4400,0,100,4000 -uncut 4560,0,1440,4000 -uncut 0,0,4400,1`, the
   best square is 60 pixels wide, though one of 3,999 qualifies without that face.
6. **On a very long panorama, the best crop can be blank.** In a gray 20000 by 250 with one red square
   at 5100,100,40,40, the best 1:3 crop is 5140,30,63,189, which is just beside it.
7. **What's transparent counts as black.** A black square at 240,30,40,40 on a clear PNG of 300 by
   100 isn't seen, and the best 1:1 crop is the empty 100,0,100,100.
8. **A leading zero makes `-min-width`, `-margin` and `-count` octal,** as is usual for Go's flags,
   though boxes and shapes are always decimal. So `-min-width 0120` means 80, and gave a crop 100 wide.

### What I tried
- 30,000 random requests of three shapes through Go, against my own search of every rectangle:
  availability, reasons, boxes left out, and each crop's boxes and margin. They had parts of larger
  images, negative origins, repeated boxes and margins up to the largest int. All agreed.
- About 3,800 scenes of one plain or textured subject, some as wide as the photograph. No best crop
  missed its subject.
- Nil, short and oddly strided images, extreme coordinates, shapes and counts, 3,000,000 by 3 each
  way, and 600 megapixels. Each got an answer or the documented error.
- 300 goroutines at once, eight times over, with and without their threads ending. Answers were the
  same, and memory was given back.
- About 1,000 layouts of 40 or 300 boxes, timed with no margin and with the largest. The margin never
  added much.
- cropdesk on README.md's examples, each JPEG and PNG in Go's image/testdata, files cut short, a
  pipe, a repeated shape, and its own output as the photograph, directly and through a link.

## 2027-01-07, at 6018cbc (a second look at the same code)
Two more bugs, worst first. The one above is still open. I found no broken rule about boxes or
margins, and no lost file.

### Bug: with light grain, the best banner is empty, or cuts the only subject in half
**Input.** A gray photograph with one near-black square, no boxes, and grain of up to 10 levels in
255 either way. The square is plain to see, like a bird in an overcast sky.
```sh
cat > tmp/grain.py <<'END'
import random, struct, sys, zlib
W, H, grain, X, Y, w, h = map(int, sys.argv[1:])
random.seed(1)
rows = b"".join(b"\0" + bytes((20 if X <= x < X + w and Y <= y < Y + h else 128)
    + random.randint(-grain, grain) for x in range(W)) for y in range(H))
def chunk(d): return struct.pack(">I", len(d) - 4) + d + struct.pack(">I", zlib.crc32(d))
sys.stdout.buffer.write(b"\x89PNG\r\n\x1a\n" + chunk(b"IHDR" + struct.pack(">IIB4x", W, H, 8))
    + chunk(b"IDAT" + zlib.compress(rows)) + chunk(b"IEND"))
END
python3 tmp/grain.py 1200 800 10 550 450 100 100 > tmp/grain.png
tmp/cropdesk -shape 3:1 tmp/grain.png
```
**The right answer** is a banner that holds the square, as it is with a grain of 0. SPEC.md has the
library score color contrast and penalize slicing, and README.md says that the best crop is tested
to show a lone subject. NOTES.md only warns of missing one with a tiny crop.

**What it did.** It chose the top of the photograph, and did the same for JPEGs of quality 90.

| Photograph | Square | Best banner with grain | Without grain |
|-|-|-|-|
| 1200 by 800 | 550,450,100,100 | 0,0,1200,400, which is empty | 0,300,1200,400 |
| 1200 by 800 | 525,325,150,150 | 0,0,1200,400, which halves it | 0,200,1200,400 |
| 6000 by 4000 | 2850,2250,300,300 | 0,0,6000,2000, which is empty | 0,1375,6000,2000 |

With that grain and a dark or a white subject placed at random, 7 of 36 best crops missed it wholly
at 1200 and at 3000 pixels wide, and 1 of 36 at 6000. With more grain, strips miss it too, and
sometimes all three of a shape's crops do. Red and checkered subjects were always found.

### Bug: `Choose` panics on a valid `*image.RGBA` whose pixels are an array in a struct
**Input.** A frame buffer of a fixed size, with a name beside it. This is an uncommon way to hold
pixels, but it's ordinary Go.
```go
frame := &struct {
	Name string
	Pix  [300 * 100 * 4]byte
}{Name: fmt.Sprint("camera ", 1)}
photo := &image.RGBA{Pix: frame.Pix[:], Stride: 1200, Rect: image.Rect(0, 0, 300, 100)}
newscrop.Choose(photo, newscrop.Request{Shapes: []newscrop.Shape{{Width: 1, Height: 1}}, Count: 1})
```
**The right answer** is the crop (100,0)-(200,100), which the same pixels get in a slice from `make`.
NOTES.md lists what's refused, and this isn't among it. Even a refusal should be an error.

**What it did.** `panic: runtime error: argument of cgo function has Go pointer to unpinned Go
pointer`, which ends the caller unless it recovers. A global variable of that type panics too. The
code above works if the name is a literal, so a caller's own tests could miss it.

### For the owner to decide
I saw each of these, and neither README.md nor NOTES.md mentions them.
1. **A burst of calls takes gigabytes, and the process keeps them.** README.md allows any number of
   goroutines. On 4 cores, sharing one 24-megapixel photograph, 1,000 at once took 5 GB and some 800
   threads, and 4 GB was still resident 10 s later. I stopped the third such burst at 8 GB.
   Bursts of 100 leveled off near 2 GB, and bursts of 8 at 0.1 GB. It isn't a leak, since malloc
   counts the memory as free, but the service has to limit its own calls.
2. **A service that uses `go mod vendor` can't build.** Set up as README.md says and then vendored,
   it stops with `lib/newscrop.h: No such file or directory`.
3. **Saving takes a hundred times as long as choosing.** For a 24-megapixel JPEG of 4.5 MB, cropdesk
   took 0.7 s, and 74 s with `-out`. It wrote nine 16-bit PNGs, of 144 MB in all.
4. **Saved crops lose the color profile and the credit.** A PNG's iCCP, gAMA and Copyright chunks
   were in none of its crops. So a photograph that isn't sRGB would be shown in the wrong colors.
5. **Two odd -out folders exit with 0, and the crops aren't where you'd look.** `-out ""`, as from
   an unset variable, saves nothing. `-out link/../x` saves beside the link, and not its target.

### What I tried
- 3,000 scenes of seven kinds of subject on plain, graded, vignetted, grainy and sea-and-sky
  backgrounds, and then 576 with different grain at three sizes. Apart from grain, only the
  sea-and-sky ones had misses: 37 of 306 crops for a faint subject, and 1 of 243 for a dark one.
- The package in a separate module, with the race detector, cgocheck2, PIE and static linking, and
  during CPU profiling, signals, collections and child processes. Answers didn't change.
- Pixels that were unaligned, read-only, global, or right against an unreadable page at either end.
- 657 saved crops against their photographs, pixel by pixel, from 73 files: Go's JPEGs and PNG
  suite, with palettes, alpha and 16 bits. All were equal. Twelve runs into one folder at once left
  no .part file.
- 150 layouts of about 250 uncut faces around one essential box, with margins of 0, 300 and the
  largest. A margin added about half a second at most.
