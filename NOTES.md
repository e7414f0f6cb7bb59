# Notes

## Open questions
- **What if a box sticks out of the photograph?** SPEC.md doesn't say. The call is refused, and the
  error names the box. Such a box was probably drawn on another size or rotation of the picture, so
  clipping it could protect the wrong pixels.
- **How small may a crop be?** SPEC.md gives no least size, so there's none unless the caller sets
  a shape's `min_width`. Without one, crowded boxes can leave a crop of only a few pixels.
- **When are two crops distinct?** SPEC.md doesn't say. Here they are if they share at most two
  thirds of the area that they cover together.

## Rules that must always hold
1. Every crop lies inside the photograph.
2. Every crop has exactly the proportions that I asked for, with no rounding.
3. Nothing that I marked as essential is missing from any crop.
4. A box that I marked not to be cut is wholly in a crop or wholly out of it.
5. A shape is reported as unavailable when no crop of it could keep those rules, and only then.
6. A shape's crops come best first, and none is a near copy of another.
