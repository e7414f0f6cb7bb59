# Notes

## Open questions
- **Will a photograph ever have more than a few hundred boxes?** SPEC.md has an editor mark them, so
  I assume not, and there's no limit on boxes, count or time. If a face detector will mark them, a
  call can take a minute (README.md has times). It would then need a limit that refuses such
  requests, or a search that indexes the boxes.
- **What if a box sticks out of the photograph?** SPEC.md doesn't say. The call is refused, and the
  error names the box. Such a box was probably drawn on another size or rotation of the picture, so
  clipping it could protect the wrong pixels.
- **How small may a crop be?** SPEC.md gives no least size, so there's none unless the caller sets
  a shape's `min_width`. Without one, crowded boxes can leave a crop of only a few pixels.
- **When are two crops distinct?** SPEC.md doesn't say. Here they are if they share at most two
  thirds of the area that they cover together.
- **Should cropdesk clear its -out folder?** It replaces the files that it saves, and leaves the
  rest. So a folder that's used again can hold an earlier photograph's crop of a shape that's now
  unavailable. It could instead delete those, or refuse a folder that has any.

## Rules that must always hold
1. Every crop lies inside the photograph.
2. Every crop has exactly the proportions that I asked for, with no rounding, and at least the width.
3. Nothing that I marked as essential is missing from any crop.
4. A box that I marked not to be cut is wholly in a crop or wholly out of it.
5. A shape is reported as unavailable when no crop of it could keep those rules, and only then.
6. A shape's crops come best first, and none is a near copy of another.
7. They're the best of the windows that were tried. I never miss a window, except for a near copy
   that's as good, or because I have all the crops that I asked for and each is as good.
8. The largest size that qualifies is tried, and so is each sixteenth less, down to half of it. Each
   is widened as little as exact proportions and my least width need.
9. No spot is overlooked. At each of those sizes, a crop that qualifies has a window less than a
   step away, across and down. A step is a 32nd of the crop's side, or a 128th of the room that it
   has to move in, if that's more.

## Other rules
- Only whole multiples of a shape in lowest terms are exact. So 16:9 from a photograph 1,000 pixels
  wide is at most 992 wide, and 1001:1000 is unavailable there.
- A box that only touches a crop's edge from outside is wholly out.
- The box that a crop tries to center is the smallest one around all the essential boxes.
- An edge slices the detail that's within a 128th of the photograph's longer side from it, or a 32nd
  of the crop's own side if that's less, and always the pixel beside it.
- A crop whose side is under about a 40th of the photograph's longer one is placed coarsely, and may
  miss a subject that isn't marked.
- An uncut box changes no crop's score. It only rules out those that would cut it.
- Boxes that contradict each other make shapes unavailable, and aren't an error.
- A request is refused for an empty photograph or box, a side of a photograph or a shape that isn't
  from 1 to 2,147,483,647, a negative least width, or a count below 1. So is a Go image that's nil,
  or that panics when its pixels are read.
- A shape gets fewer crops than were asked for only if every other window that was tried is a near
  copy of a crop that it got. A crop that isn't among the windows, such as one below half the width
  of the largest, isn't offered even if it qualifies and is distinct.
- Of crops that score alike, the one nearest the photograph's center comes first, counting the
  distance across plus the distance down.
- Alpha is ignored, so what's transparent in a Go image counts as black. EXIF rotation is the
  caller's job, and cropdesk doesn't do it: its boxes and crops are of the pixels as they're stored.
- cropdesk exits with 1 if it can't print its answer or save a crop. A saved crop is always whole,
  though a kill can leave a .part file beside it. It won't save a crop over the photograph.
