// Moves pieces about in a layout, which is all of a match's strips in a line, from left to right.
// `right_of` is by strip, and has what's taped to its right edge. Nothing here is given a strip's
// text or its true place.

// The positions of one piece in a layout.
type Span { start: Int, end: Int }

// Finds the piece that has this strip.
fn span_of(order: [Int], right_of: [Int?], strip: Int) -> Span {
  at = order.find(strip) else panic("a layout has every strip")
  var start = at, end = at + 1
  while start > 0 and right_of[order[start - 1]] is not none { start -= 1 }
  while right_of[order[end - 1]] is not none { end += 1 }
  Span { start, end }
}

// Swaps the strips from `start` to `middle` with those from `middle` to `end`.
fn swapped(order: [Int], start: Int, middle: Int, end: Int) -> List<Int> {
  order[..start] + order[middle..end] + order[start..middle] + order[end..]
}

// Moves the piece that has `right` to follow the piece that has `left`.
pub fn with_piece_after(order: [Int], right_of: [Int?], left: Int, right: Int) -> List<Int> {
  (leader, follower) = (span_of(order, right_of, left), span_of(order, right_of, right))
  if leader.end <= follower.start {
    swapped(order, leader.end, follower.start, follower.end)
  } else {
    swapped(order, follower.start, follower.end, leader.end)
  }
}

test "a whole piece moves to follow another, from either side" {
  right_of: List<Int?> = [1, none, none, 4, none, none]
  expect with_piece_after([0, 1, 2, 3, 4, 5], right_of, 0, 4) == [0, 1, 3, 4, 2, 5]
  expect with_piece_after([0, 1, 2, 3, 4, 5], right_of, 3, 1) == [2, 3, 4, 0, 1, 5]
  expect with_piece_after([0, 1, 2, 3, 4, 5], right_of, 1, 2) == [0, 1, 2, 3, 4, 5]
}
