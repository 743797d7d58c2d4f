// Finds a way to lay pieces along a page so that they read as it does. That takes a search only
// when strips are identical, since a piece may then fit in several places.
//
// The page and the pieces are lists of numbers, in which identical strips have the same number.

// Returns the pieces' indexes from left to right, or none if no order reads as the page.
pub fn order_pieces(page: [Int], pieces: [List<Int>]) -> List<Int>? {
  require pieces.size < 63

  var order = List<Int>(), dead_ends = Set<Int>()
  if cover(page, pieces, 0, edit order, edit dead_ends) { order } else { none }
}

// Tries to cover `rest` with the pieces whose bits aren't set in `used`, and adds them to `order`.
//
// Each `used` is tried once. Given the place reached, the longer pieces in it settle which single
// strips are in it, and 24 strips make at most 12 longer pieces. So no page takes more than about
// 24 * 2^12 tries.
// allow(may-not-terminate): each level uses up one of the pieces.
fn cover(
  rest: [Int],
  pieces: [List<Int>],
  used: Int,
  edit order: List<Int>,
  edit dead_ends: Set<Int>,
) -> Bool {
  if order.size == pieces.size { return rest.is_empty() }
  if dead_ends.has(used) { return false }

  var tried = List<List<Int>>()  // If a piece leads nowhere, so does its twin.
  for index, piece in pieces {
    is_used = (used & (1 << index)) != 0
    if is_used or rest.first_items(piece.size) != piece or tried.has(piece) { continue }
    tried.push(piece)
    order.push(index)
    if cover(rest[piece.size..], pieces, used | (1 << index), edit order, edit dead_ends) {
      return true
    }

    _ = order.pop()
  }

  dead_ends.add(used)
  false
}

expect order_pieces([1, 2, 1, 3], [[1], [1, 3], [2]]) == [0, 2, 1]
expect order_pieces([1, 2, 3, 2], [[1, 2], [2, 3]]) is none

// The first piece that fits is the wrong one to start with.
expect order_pieces([1, 1, 2, 1], [[1], [1, 1], [2]]) == [1, 2, 0]

test "a page of twins doesn't make the search try every order" {
  page = List.filled(22, 0) + [1, 0]
  pieces: List<List<Int>> = List.filled(19, [0]) + [[0, 0], [1, 0, 0]]
  expect order_pieces(page, pieces) is none
}

test "the pieces of 24 strips of two kinds can be put back" (strips: [(Bool, Bool); 24]) {
  var page = List<Int>(), pieces = List<List<Int>>()
  for (is_blank, is_taped) in strips {
    kind = if is_blank { 0 } else { 1 }
    page.push(kind)
    if is_taped and not pieces.is_empty() {
      pieces[pieces.size - 1].push(kind)
    } else {
      pieces.push([kind])
    }
  }

  pieces.sort()
  order = order_pieces(page, pieces) else panic("there is an order")
  expect order.flat_map(index => pieces[index]) == page
}
