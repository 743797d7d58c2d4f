// Why the search's two shortcuts, remembering what's ruled out and skipping twins, miss no order.
part of tiling

spec fn has_flag(used: Int, index: Int) -> Bool { 0 <= index < 63 and (used & (1 << index)) != 0 }

spec fn flags(used: Int, count: Int) -> [Bool] {
  range_list(0, count).map(index => has_flag(used, index))
}

spec fn are_ruled_out(page: [Int], pieces: [List<Int>], ruled_out: Set<Int>) -> Bool {
  every used in ruled_out { not can_finish(page, pieces, flags(used, pieces.size)) }
}

proof fn setting_a_flag(used: Int, count: Int, index: Int) {
  require 0 <= index < count < 63, 0 <= used <= Int.max_value()
  claim flags(used | (1 << index), count) == flags(used, count).with_item_at(index, true)
}

pub proof fn placing_a_piece(pieces: [List<Int>], is_placed: [Bool], index: Int) {
  require 0 <= index < is_placed.size == pieces.size, not is_placed[index]
  claim placed_width(pieces, is_placed.with_item_at(index, true))
    == placed_width(pieces, is_placed) + pieces[index].size
}

// It makes no difference which of two identical pieces is placed next.
proof fn twins_trade_places(
  page: [Int],
  pieces: [List<Int>],
  is_placed: [Bool],
  one: Int,
  twin: Int,
) {
  require is_placed.size == pieces.size, 0 <= one < pieces.size, 0 <= twin < pieces.size
  require not is_placed[one], not is_placed[twin], pieces[one] == pieces[twin]
  decreases is_placed.count(placed => not placed)
  claim if can_finish(page, pieces, is_placed.with_item_at(one, true)) {
    can_finish(page, pieces, is_placed.with_item_at(twin, true))
  }

  with_one = is_placed.with_item_at(one, true)
  with_twin = is_placed.with_item_at(twin, true)
  if one == twin { return }
  placing_a_piece(pieces, is_placed, one)
  prove with_one.count(placed => not placed) > 0 and with_twin.count(placed => not placed) > 0
  prove every next in 0..pieces.size {
    if not with_one[next]
        and reads_as(page, placed_width(pieces, with_one), pieces[next])
        and can_finish(page, pieces, with_one.with_item_at(next, true)) {
      can_finish(page, pieces, with_twin)
    }
  } by {
    if next == twin {
      // Where one order goes on with the twin, the other goes on with the first piece.
      prove with_one.with_item_at(twin, true) == with_twin.with_item_at(one, true)
    } else {
      with_next = is_placed.with_item_at(next, true)
      twins_trade_places(page, pieces, with_next, one, twin)
    }
  }
}
