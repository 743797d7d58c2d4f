// Why the search's two shortcuts, remembering dead ends and skipping twins, miss no order.
part of tiling

spec fn has_flag(used: Int, index: Int) -> Bool { 0 <= index < 63 and (used & (1 << index)) != 0 }

spec fn flags(used: Int, count: Int) -> [Bool] {
  range_list(0, count).map(index => has_flag(used, index))
}

spec fn are_dead_ends(page: [Int], pieces: [List<Int>], dead_ends: Set<Int>) -> Bool {
  every used in dead_ends { not can_finish(page, pieces, flags(used, pieces.size)) }
}

proof fn setting_a_flag(used: Int, count: Int, index: Int) {
  require 0 <= index < count < 63, 0 <= used <= Int.max_value()
  claim flags(used | (1 << index), count) == flags(used, count).with_item_at(index, true)
}

pub proof fn laying_a_piece(pieces: [List<Int>], is_laid: [Bool], index: Int) {
  require 0 <= index < is_laid.size == pieces.size, not is_laid[index]
  claim laid_width(pieces, is_laid.with_item_at(index, true))
    == laid_width(pieces, is_laid) + pieces[index].size
}

// It makes no difference which of two identical pieces is laid next.
proof fn twins_trade_places(
  page: [Int],
  pieces: [List<Int>],
  is_laid: [Bool],
  one: Int,
  twin: Int,
) {
  require is_laid.size == pieces.size, 0 <= one < pieces.size, 0 <= twin < pieces.size
  require not is_laid[one], not is_laid[twin], pieces[one] == pieces[twin]
  decreases is_laid.count(laid => not laid)
  claim if can_finish(page, pieces, is_laid.with_item_at(one, true)) {
    can_finish(page, pieces, is_laid.with_item_at(twin, true))
  }

  with_one = is_laid.with_item_at(one, true)
  with_twin = is_laid.with_item_at(twin, true)
  if one == twin { return }
  laying_a_piece(pieces, is_laid, one)
  prove with_one.count(laid => not laid) > 0 and with_twin.count(laid => not laid) > 0
  prove every next in 0..pieces.size {
    if not with_one[next]
        and reads_as(page, laid_width(pieces, with_one), pieces[next])
        and can_finish(page, pieces, with_one.with_item_at(next, true)) {
      can_finish(page, pieces, with_twin)
    }
  } by {
    if next == twin {
      // Where one order goes on with the twin, the other goes on with the first piece.
      prove with_one.with_item_at(twin, true) == with_twin.with_item_at(one, true)
    } else {
      with_next = is_laid.with_item_at(next, true)
      twins_trade_places(page, pieces, with_next, one, twin)
    }
  }
}
