// Moves pieces about in a layout, which is all of a match's strips in a line, from left to right.
// `right_of` is by strip, and has what's taped to its right edge. Nothing here is given a strip's
// text or its true place.
import ./refusal { refuse }

// True if it has each strip exactly once, and each is followed by whatever is taped to its right.
pub spec fn is_sound(order: [Int], right_of: [Int?]) -> Bool {
  order.size == right_of.size
    and (every strip in order { 0 <= strip < order.size })
    and (every b in 0..order.size {
      every a in 0..b { order[a] != order[b] }
    })
    and every at, strip in order {
      if right_of[strip] is some(right) { at + 1 < order.size and order[at + 1] == right }
    }
}

// True if nothing is taped across the edge to the left of this position.
spec fn is_gap(order: [Int], right_of: [Int?], at: Int) -> Bool {
  at == 0 or (0 < at <= order.size and right_of.get(order[at - 1]) is some(none))
}

// True if each strip from position `first` up to `last` is taped to the next.
pub spec fn is_taped_along(order: [Int], right_of: [Int?], first: Int, last: Int) -> Bool {
  0 <= first <= last < order.size
    and every at in first..last { right_of.get(order[at]) == some(some(order[at + 1])) }
}

// True if `right` comes just after `left`.
pub spec fn has_pair(order: [Int], left: Int, right: Int) -> Bool {
  any at in 1..order.size { order[at - 1] == left and order[at] == right }
}

// The positions of one piece in a layout.
type Span { start: Int, end: Int }

// Finds the piece that has this strip.
fn span_of(order: [Int], right_of: [Int?], strip: Int) -> Span {
  proved require is_sound(order, right_of)
  claim is_gap(order, right_of, result.start) and is_gap(order, right_of, result.end)
  claim is_taped_along(order, right_of, result.start, result.end - 1)
  claim any at in result.start..result.end { order[at] == strip }

  at = order.find(strip) else panic("a layout has every strip")
  var start = at, end = at + 1
  while start > 0 and right_of[order[start - 1]] is not none { start -= 1 }
  while right_of[order[end - 1]] is not none { end += 1 }
  Span { start, end }
}

// Where the strip at this position was, before a swap.
spec fn source_of(at: Int, start: Int, middle: Int, end: Int) -> Int {
  if not start <= at < end { return at }
  if at < start + end - middle { at + middle - start } else { at + middle - end }
}

// Swaps the strips from `start` to `middle` with those from `middle` to `end`.
fn swapped(order: [Int], start: Int, middle: Int, end: Int) -> List<Int> {
  claim 0 <= start <= middle <= end <= order.size and result.size == order.size
  claim every at, strip in result { strip == order[source_of(at, start, middle, end)] }

  order[..start] + order[middle..end] + order[start..middle] + order[end..]
}

// Moves the piece that has `right` to follow the piece that has `left`.
pub fn with_piece_after(order: [Int], right_of: [Int?], left: Int, right: Int) -> List<Int> {
  proved require is_sound(order, right_of)
  claim is_sound(result, right_of)

  // Nothing moves if the two pieces are already side by side.
  claim if right_of.get(left) is some(none) and has_pair(order, left, right) { result == order }

  // Two free edges can now be taped, unless they're the two ends of one piece.
  claim if right_of.get(left) is some(none) and not right_of.has(right) {
    is_sound(result, right_of.with_item_at(left, right)) or any last in 0..order.size {
      any first in 0..=last {
        order[first] == right
          and order[last] == left
          and is_taped_along(order, right_of, first, last)
      }
    }
  }

  (leader, follower) = (span_of(order, right_of, left), span_of(order, right_of, right))
  if leader.end <= follower.start {
    swapped(order, leader.end, follower.start, follower.end)
  } else {
    swapped(order, follower.start, follower.end, leader.end)
  }
}

// Leaves the first piece that's named where it is, and moves the others to follow it, in the order
// named.
pub fn laid(order: [Int], right_of: [Int?], named: [Int]) -> List<Int> {
  proved require is_sound(order, right_of)
  claim if succeeds { is_sound(result, right_of) }

  var moved = copy order
  for at in 1..named.size {
    (previous, strip) = (named[at - 1], named[at])
    span = span_of(moved, right_of, strip)
    piece = moved[span.start..span.end]
    if piece.has(previous) {
      if comes_before(piece, strip, previous) {
        fail refuse("Strips that are taped together can't change their order.")
      }
    } else if named[..at].any(earlier => piece.has(earlier)) {
      fail refuse("Nothing can go between strips that are taped together.")
    } else {
      moved = with_piece_after(moved, right_of, previous, strip)
    }
  }

  moved
}

fn comes_before(piece: [Int], one: Int, other: Int) -> Bool {
  piece.first_where(strip => strip == one or strip == other) == one
}
