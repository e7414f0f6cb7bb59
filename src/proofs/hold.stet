// Why the search in hold.stet ends: each step replaces a bracket with at most two that have less
// room to grow.

part of hold

spec fn room_to_grow(bracket: Bracket, photo: Rect) -> Int {
  inner = bracket.inner
  inner.left + inner.top + (photo.right - inner.right) + (photo.bottom - inner.bottom)
}

spec fn most_steps(room: Int) -> Int {
  claim result >= 1
  decreases max(room + 1, 0)

  if room < 0 { 1 } else { 1 + 2 * most_steps(room - 1) }
}

proof fn takes_fewer_steps(part: Bracket, whole: Bracket, photo: Rect) {
  require is_frame(photo), is_within(whole.inner, photo), is_narrower(part, whole)
  claim 2 * most_steps(room_to_grow(part, photo)) < most_steps(room_to_grow(whole, photo))
}
