# Notes

## Open questions
None.

## Rules that must always hold
1. Every crop lies inside the photograph.
2. Every crop has exactly the proportions that I asked for, with no rounding, and at least the width.
3. Nothing that I marked as essential is missing from any crop.
4. A box that I marked as wanted, or not to be cut, is wholly in a crop or wholly out of it.
5. A shape is reported as unavailable when no crop of it could keep those rules, and only then.
6. A shape's crops come best first, and none is a near copy of another. Two crops are distinct if
   they share at most two thirds of the area that they cover together.
7. They're the best of the windows that were tried. I never miss a window, except for a near copy
   that's as good, or because I have all the crops that I asked for and each is as good.
8. The largest size that qualifies is tried, and so is each sixteenth less, down to half of it. Each
   is widened as little as exact proportions and my least width need.
9. No spot is overlooked. At each of those sizes, a crop that qualifies has a window less than a
   step away, across and down. A step is a 32nd of the crop's side, or a 128th of the room that it
   has to move in, if that's more.
10. I lose a wanted subject only if no crop of that shape could hold it with the more important ones
    that were kept. Any rectangle that keeps rules 1 to 4 counts, and not just the windows.
11. The answer tells the truth. A wanted box that it lists is wholly out of every crop of that
    shape, any other is wholly in every one, and each reason is the right one.
12. A shape's crops, with their order and scores, are those that it would get with the wanted boxes
    that it keeps marked essential, and the others uncut. Rules 7 to 9 go by those marks.
13. A margin never costs me a shape or a subject. Which shapes are available, which wanted boxes
    they keep, and each reason are the same whatever margin I ask for.
14. Every crop leaves my margin between each subject and each of its four edges, or goes right to
    the photograph's edge where that's nearer. A shape's subjects are the essential boxes and the
    wanted ones that it keeps. Only if no crop that holds them and keeps rules 1 to 4 could do that
    does the shape leave less, and then it leaves the largest margin that one could. Rules 7 to 9 go
    by the crops that leave this room.
15. With a margin of 0, or for a shape that has no subjects, I get the answer that I would without
    a margin.
16. A crop has the same score, whatever margin I ask for.
17. Grain as light as README.md's limit doesn't cost me a lone subject as plain as it describes.
18. The answer depends on the pixels and the request, and not on where my program keeps them.

## Other rules
- Each shape goes down the wanted boxes by itself. One earlier box outranks any number of later
  ones, and those after a box that's left out are still tried. The least width outranks them all.
- An available shape lists the wanted boxes that it left out, in order, each with one reason. It's
  *no room* if, even with boxes cut, no crop of that shape and least width holds it with the
  essential boxes and those kept before it. Otherwise it's *would cut*.
- An unavailable shape lists no boxes. It gives the first of these that's true: *too small*, if the
  photograph holds no crop of that shape and least width; *no room*, if no such crop holds all the
  essential boxes; and *would cut*.
- Go gives a box that's left out by its index in `Request.Wanted`, from 0. cropdesk counts from 1.
- A margin that has to shrink does so for that shape alone, and by the same amount for all of its
  subjects and edges. So one tight side can leave the other three with less than they had space for.
- Uncut boxes get no margin, and nor do wanted boxes that are left out. An edge may touch one.
- Scores only compare crops of one shape, since each shape centers the boxes that it keeps.
- There's no least size unless the caller sets one, so crowded boxes can leave a crop of only a few
  pixels. A shape takes such a crop if that's the only way to keep a wanted box, or to leave the
  margin.
- There's no limit on boxes, count or time. People mark the boxes, a few hundred at most.
- Only whole multiples of a shape in lowest terms are exact. So 16:9 from a photograph 1,000 pixels
  wide is at most 992 wide, and 1001:1000 is unavailable there.
- A box that only touches a crop's edge from outside is wholly out.
- The box that a crop tries to center is the smallest one around all the essential boxes, and the
  wanted ones that its shape keeps.
- An edge slices the detail that's within a 128th of the photograph's longer side from it, or a 32nd
  of the crop's own side if that's less, and always the pixel beside it.
- Any faint texture that evenly covers seven eighths of a photograph counts as grain, and only the
  detail that rises above it is scored. A photograph under about 64 by 64 is too small to tell.
- A crop whose side is under about a 40th of the photograph's longer one is placed coarsely, and may
  miss a subject that isn't marked.
- An uncut box changes no crop's score. It only rules out those that would cut it.
- Boxes that contradict each other make shapes unavailable, and aren't an error.
- A request is refused for an empty photograph, a side of a photograph or a shape that isn't from 1
  to 2,147,483,647, a negative least width, a count below 1, or a negative margin. So is a Go image
  that's nil, or that panics when its pixels are read. No margin is too large.
- A box that's empty or sticks out of the photograph is refused too, and never clipped. The error
  names it, as an essential, uncut or wanted box.
- A shape gets fewer crops than were asked for only if every other window that was tried is a near
  copy of a crop that it got. A crop that isn't among the windows, such as one below half the width
  of the largest, isn't offered even if it qualifies and is distinct.
- Of crops that score alike, the one nearest the photograph's center comes first, counting the
  distance across plus the distance down.
- Alpha is ignored, so what's transparent in a Go image counts as black. EXIF rotation is the
  caller's job, and cropdesk doesn't do it: its boxes and crops are of the pixels as they're stored.
- cropdesk's numbers are decimal, with any leading zeros. Another form, such as 0x2, is a mistake in
  the options, and exits with 2. Only the least width, margin and count may have a sign, and a
  negative one is a refused request, which exits with 1.
- cropdesk exits with 1 if it can't print its answer or save a crop. A saved crop is always whole,
  though a kill can leave a .part file beside it. It won't save a crop over the photograph.
- cropdesk leaves the other files in its -out folder alone. So a folder that's used again can hold
  an earlier photograph's crop of a shape that's now unavailable.
