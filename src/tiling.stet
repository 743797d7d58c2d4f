// Finds a way to place pieces along a page so that they read as it does. That takes a search only
// when strips are identical, since a piece may then fit in several places.
//
// The page and the pieces are lists of numbers, in which identical strips have the same number.
part tiling_proofs

// How much of the page the placed pieces take up. `is_placed` is by piece.
pub spec fn placed_width(pieces: [List<Int>], is_placed: [Bool]) -> Int {
  claim result >= 0

  range_list(0, pieces.size)
    .sum(index => if is_placed.get(index) == true { pieces[index].size } else { 0 })
}

pub spec fn reads_as(page: [Int], start: Int, piece: [Int]) -> Bool {
  0 <= start and start + piece.size <= page.size and page[start..start + piece.size] == piece
}

// True if the pieces that aren't placed yet, in some order, read as the rest of the page.
pub spec fn can_finish(page: [Int], pieces: [List<Int>], is_placed: [Bool]) -> Bool {
  decreases is_placed.count(placed => not placed)

  start = placed_width(pieces, is_placed)
  if is_placed.size != pieces.size { return false }
  if is_placed.count(placed => not placed) == 0 { return start == page.size }
  any index in 0..pieces.size {
    not is_placed[index]
      and reads_as(page, start, pieces[index])
      and can_finish(page, pieces, is_placed.with_item_at(index, true))
  }
}

pub spec fn none_placed(count: Int) -> [Bool] { range_list(0, count).map(_ => false) }

// Returns the pieces' indexes from left to right, or none if no order reads as the page.
pub fn order_pieces(page: [Int], pieces: [List<Int>]) -> List<Int>? {
  require pieces.size < 63
  claim if result is none { not can_finish(page, pieces, none_placed(pieces.size)) }

  var order = List<Int>(), ruled_out = Set<Int>()
  if cover(page, 0, pieces, 0, edit order, edit ruled_out) { order } else { none }
}

// Tries to cover the page from `start` with the pieces whose bits aren't set in `used`, and adds
// them to `order`. `ruled_out` has each `used` from which it has already found no way on.
//
// Each `used` is tried once. Given the place reached, the longer pieces in it settle which single
// strips are in it, and 24 strips make at most 12 longer pieces. So no page takes more than about
// 24 * 2^12 tries.
// allow(may-not-terminate): each level uses up one of the pieces.
fn cover(
  page: [Int],
  start: Int,
  pieces: [List<Int>],
  used: Int,
  edit order: List<Int>,
  edit ruled_out: Set<Int>,
) -> Bool {
  proved require pieces.size < 63 and used >= 0
  proved require start == placed_width(pieces, flags(used, pieces.size))
  proved require order.size + flags(used, pieces.size).count(placed => not placed) == pieces.size
  proved require are_ruled_out(page, pieces, ruled_out)
  claim result or not can_finish(page, pieces, flags(used, pieces.size))
  claim result or (order.size == old order.size and are_ruled_out(page, pieces, ruled_out))

  rest = page[start..]
  if order.size == pieces.size { return rest.is_empty() }
  if ruled_out.has(used) { return false }

  spec is_placed = flags(used, pieces.size)
  var tried = List<List<Int>>()  // If a piece leads nowhere, so does its twin.
  for index, piece in pieces {
    invariant every other in 0..index {
      is_placed[other] or not reads_as(page, start, pieces[other]) or tried.has(pieces[other])
    }

    invariant every other in 0..pieces.size {
      if not is_placed[other] and tried.has(pieces[other]) {
        not can_finish(page, pieces, is_placed.with_item_at(other, true))
      }
    }

    is_used = (used & (1 << index)) != 0
    if is_used or rest.first_items(piece.size) != piece or tried.has(piece) { continue }
    tried.push(piece)
    order.push(index)
    proof setting_a_flag(used, pieces.size, index)
    proof placing_a_piece(pieces, is_placed, index)
    if cover(page, start + piece.size, pieces, used | (1 << index), edit order, edit ruled_out) {
      return true
    }

    prove every twin in 0..pieces.size {
      if not is_placed[twin] and pieces[twin] == piece {
        not can_finish(page, pieces, is_placed.with_item_at(twin, true))
      }
    } by {
      twins_trade_places(page, pieces, is_placed, twin, index)
    }

    _ = order.pop()
  }

  ruled_out.add(used)
  false
}

expect order_pieces([1, 2, 1, 3], [[1], [1, 3], [2]]) == [0, 2, 1]
expect order_pieces([1, 2, 3, 2], [[1, 2], [2, 3]]) is none

// The first piece that fits is the wrong one to start with.
expect order_pieces([1, 1, 2, 1], [[1], [1, 1], [2]]) == [1, 2, 0]

test "a page of twins doesn't make the search try every order" {
  page = List.filled(22, 0) + [1, 0]
  pieces: List<List<Int>> = List.filled(19, [0]) + [[0, 0], [1, 0, 0]]
  expect order_pieces(page, pieces) is none
}

test "the pieces of 24 strips of two kinds can be put back" (strips: [(Bool, Bool); 24]) {
  var page = List<Int>(), pieces = List<List<Int>>()
  for (is_blank, is_taped) in strips {
    kind = if is_blank { 0 } else { 1 }
    page.push(kind)
    if is_taped and not pieces.is_empty() {
      pieces[pieces.size - 1].push(kind)
    } else {
      pieces.push([kind])
    }
  }

  pieces.sort()
  order = order_pieces(page, pieces) else panic("there is an order")
  expect order.flat_map(index => pieces[index]) == page
}
