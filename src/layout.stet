// Moves pieces about in a layout, which is all of a match's strips in a line, from left to right.
// `right_of` is by strip, and has what's taped to its right edge. Nothing here is given a strip's
// text or its true place.
import ./refusal { refuse }

// The positions of one piece in a layout.
type Span { start: Int, end: Int }

// Finds the piece that has this strip.
fn span_of(order: [Int], right_of: [Int?], strip: Int) -> Span {
  at = order.find(strip) else panic("a layout has every strip")
  var start = at, end = at + 1
  while start > 0 and right_of[order[start - 1]] is not none { start -= 1 }
  while right_of[order[end - 1]] is not none { end += 1 }
  Span { start, end }
}

// Swaps the strips from `start` to `middle` with those from `middle` to `end`.
fn swapped(order: [Int], start: Int, middle: Int, end: Int) -> List<Int> {
  order[..start] + order[middle..end] + order[start..middle] + order[end..]
}

// Moves the piece that has `right` to follow the piece that has `left`.
pub fn with_piece_after(order: [Int], right_of: [Int?], left: Int, right: Int) -> List<Int> {
  (leader, follower) = (span_of(order, right_of, left), span_of(order, right_of, right))
  if leader.end <= follower.start {
    swapped(order, leader.end, follower.start, follower.end)
  } else {
    swapped(order, follower.start, follower.end, leader.end)
  }
}

// Leaves the first piece that's named where it is, and moves the others to follow it, in the order
// named.
pub fn laid(order: [Int], right_of: [Int?], named: [Int]) -> List<Int> {
  var moved = copy order
  for at in 1..named.size {
    (previous, strip) = (named[at - 1], named[at])
    span = span_of(moved, right_of, strip)
    piece = moved[span.start..span.end]
    if piece.has(previous) {
      if comes_before(piece, strip, previous) {
        fail refuse("Strips that are taped together can't change their order.")
      }
    } else if named[..at].any(earlier => piece.has(earlier)) {
      fail refuse("Nothing can go between strips that are taped together.")
    } else {
      moved = with_piece_after(moved, right_of, previous, strip)
    }
  }

  moved
}

fn comes_before(piece: [Int], one: Int, other: Int) -> Bool {
  piece.first_where(strip => strip == one or strip == other) == one
}
