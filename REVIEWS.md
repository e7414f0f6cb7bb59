# Reviews

## 2027-01-07, at d561c00 (after the margin)
One bug, which is about time. I found no wrong answer, panic or lost file.

### Bug: a few hundred wanted faces in staggered rows take minutes
**Input.** A plain gray PNG of 6000 by 4000, and cropdesk's default shapes and count, with no margin.
The faces are 40 by 70, in rows of 100, as in a stand at the foot of a picture. Each row is offset by
half a seat, and overlaps the one behind it by 4 pixels.
```sh
faces() {  # The kind of box, and the number of rows.
  for r in $(seq 0 $(($2 - 1))); do for c in $(seq 0 99); do
    echo "-$1 $((900 + 50 * c + 25 * (r % 2))),$((3660 + 66 * r)),40,70"
  done; done
}
time tmp/cropdesk $(faces wanted 5) gray.png
```
**The right answer** is the one that it prints, but in seconds. The banner keeps every face, and the
square and the strip leave them all out as *would cut*. NOTES.md expects "a few hundred" boxes, and
README.md gives the times below for "the slowest kind of list that's known". The very same crops come
in about a second if the boxes are marked by hand: essential for the banner, and uncut for the others.

**What it did,** with a release build on an idle machine:

| Faces | As wanted boxes | README.md's slowest | Marked by hand, both calls |
|-|-:|-:|-:|
| 300 (`faces wanted 3`) | 67 s | 4 to 7 s | 0.6 s |
| 500 (`faces wanted 5`) | 178 s | 17 s | 1 s |

A call can't be canceled, so the service has to wait it out. Other staggered layouts of 300 took from
4 to 77 s, and one of 120 took 6 s. The slowest list of 40 that I found took 0.4 s with a margin, so
the ticket's limit is met. README.md's table of times is left for whoever fixes this.

### For the owner to decide
I saw each of these. All but the last are in NOTES.md or README.md, but they could hurt a user.
1. **A margin can shrink to nothing, and the answer doesn't say so.** The ticket has every crop
   leave it. In a photograph of 300 by 100, `-shape 1:1 -margin 10 -wanted 100,40,20,20` leaves the
   10. Add a less important `-wanted 180,40,20,20`, and the only crop is 100,0,100,100, which touches
   both faces. Should a lesser subject cost the first its room, and should the answer tell? These are
   NOTES.md's two open questions.
2. **One tight side takes the margin from the other three.** In the same photograph, with
   `-shape 1:1 -margin 20 -essential 100,40,20,20 -uncut 120,0,180,100`, the third crop is
   51,27,69,69. It has 13 pixels above the subject, where there was space for 20. The right edge has
   none, which can't be helped.
3. **cropdesk ignores a JPEG's EXIF rotation, and its saved crops don't carry it.** With orientation
   6, as from a camera held upright, the banner is saved lying on its side, and is really a tall strip.
   Boxes read off a viewer's screen would protect the wrong pixels. There's no warning.
4. **An -out folder that's used again mixes two photographs.** If the second has no strip, the first
   one's 1x3-1.png stays beside the new banner and square, and cropdesk exits with 0.
5. **With no least width, a crop can be too small to print.** In 6000 by 4000, with
   `-wanted 4510,2000,40,40 -uncut 4400,0,100,4000 -uncut 4560,0,1440,4000 -uncut 0,0,4400,1`, the
   best square is 60 pixels wide, though one of 3,999 qualifies without that face.
6. **On a very long panorama, the best crop can be blank.** In a gray 20000 by 250 with one red square
   at 5100,100,40,40, the best 1:3 crop is 5140,30,63,189, which is just beside it.
7. **What's transparent counts as black.** A black square at 240,30,40,40 on a clear PNG of 300 by
   100 isn't seen, and the best 1:1 crop is the empty 100,0,100,100.
8. **A leading zero makes `-min-width`, `-margin` and `-count` octal,** as is usual for Go's flags,
   though boxes and shapes are always decimal. So `-min-width 0120` means 80, and gave a crop 100 wide.

### What I tried
- 30,000 random requests of three shapes through Go, against my own search of every rectangle:
  availability, reasons, boxes left out, and each crop's boxes and margin. They had parts of larger
  images, negative origins, repeated boxes and margins up to the largest int. All agreed.
- About 3,800 scenes of one plain or textured subject, some as wide as the photograph. No best crop
  missed its subject.
- Nil, short and oddly strided images, extreme coordinates, shapes and counts, 3,000,000 by 3 each
  way, and 600 megapixels. Each got an answer or the documented error.
- 300 goroutines at once, eight times over, with and without their threads ending. Answers were the
  same, and memory was given back.
- About 1,000 layouts of 40 or 300 boxes, timed with no margin and with the largest. The margin never
  added much.
- cropdesk on README.md's examples, each JPEG and PNG in Go's image/testdata, files cut short, a
  pipe, a repeated shape, and its own output as the photograph, directly and through a link.
