# Notes

## Rules that must always hold
1. Every crop lies inside the photograph, and has exactly the proportions that I asked for, with no
   rounding, and at least the width.
2. An essential box is wholly in every crop. A wanted or uncut one is wholly in or wholly out.
3. A shape is reported as unavailable when no rectangle could keep rules 1 and 2, and only then.
4. I lose a wanted box only if no rectangle that keeps those rules could hold it with the more
   important ones that were kept. The shape then gets the crops, order and scores that it would with
   the boxes that it keeps marked essential, and the others uncut.
5. The answer tells the truth. A wanted box that it lists is wholly out of every crop of that shape,
   any other is wholly in every one, and each reason is the right one.
6. Every crop leaves my margin around each subject, which is an essential box or a wanted one that
   its shape keeps, or goes right to the photograph's edge where that's nearer. If no rectangle that
   holds the subjects and keeps rules 1 and 2 could, the shape leaves the largest margin that one
   could. A margin changes nothing else: it never costs me a shape or a subject, changes no reason
   and no crop's score, and does nothing to a shape that has no subjects.
7. A shape's crops are the best of the windows that were tried, best first, and no two are near
   copies, which share over two thirds of the area that they cover together. I never miss a window,
   except for a near copy that's as good, or because I have all the crops that I asked for and each
   is as good.
8. No size or spot is overlooked, among the rectangles that keep rules 1 and 2, hold the subjects
   and leave that margin. The largest size is tried, and so is each sixteenth less, down to half of
   it, widened as little as exact proportions and my least width need. At those sizes, each such
   rectangle has a window less than a step away, across and down. A step is a 32nd of its side, or a
   128th of the room that it has to move in, if that's more.
9. Grain as light as README.md's limit doesn't cost me a lone subject as plain as it describes.
10. The answer depends on the pixels and the request, and not on where my program keeps them.

## Other rules
### Requests
- A request is refused for an empty photograph, a side of a photograph or a shape that isn't from 1
  to 2,147,483,647, a negative least width, a count below 1, or a negative margin. So is a Go image
  that's nil, or that panics when its pixels are read.
- A box that's empty or sticks out of the photograph is refused too, and never clipped. The error
  names it, as an essential, uncut or wanted box.
- Boxes that contradict each other make shapes unavailable, and aren't an error.
- There's no limit on the number of boxes, the count or the margin. People mark the boxes, a few
  hundred at most.

### Crops
- Only whole multiples of a shape in lowest terms are exact. So 16:9 from a photograph 1,000 pixels
  wide is at most 992 wide, and 1001:1000 is unavailable there.
- A box that only touches a crop's edge from outside is wholly out.
- A margin that has to shrink does so by the same amount for all of a shape's subjects and edges. So
  one tight side can leave the other three with less than they had space for.
- A shape takes a crop of only a few pixels if that's the only way to leave the margin, unless its
  least width forbids it.
- A crop whose side is under about a 40th of the photograph's longer one is placed coarsely, and may
  miss a subject that isn't marked.

### Scores
- An uncut box changes no crop's score. It only rules out those that would cut it.
- An edge slices the detail that's within a 128th of the photograph's longer side from it, or a 32nd
  of the crop's own side if that's less, and always the pixel beside it.
- Any faint texture that evenly covers seven eighths of a photograph counts as grain, and only the
  detail that rises above it is scored. A photograph under about 64 by 64 is too small to tell.
- When crops tie, the distance from the photograph's center is the distance across plus the distance
  down.

### cropdesk
- Its numbers are decimal, with any leading zeros. Another form, such as 0x2, is a mistake in the
  options, and exits with 2. Only the least width, margin and count may have a sign, and a negative
  one is a refused request, which exits with 1.
- It exits with 1 if it can't print its answer or save a crop. A saved crop is always whole, though
  a kill can leave a .part file beside it. It won't save a crop over the photograph.
- It leaves the other files in its -out folder alone. So a folder that's used again can hold an
  earlier photograph's crop of a shape that's now unavailable.
- An empty -out saves nothing. A `..` in it is read before any link is followed, so `link/../x` is
  beside the link, and not its target.
