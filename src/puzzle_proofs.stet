// The lemmas behind puzzle's claims.
part of puzzle

// One row of each strip, from left to right, makes that row of the page.
proof fn strips_make_row(strips: [Strip], width: Int, row: Int, cells: [Cell]) {
  require width >= 1
  require every place, strip in strips {
    0 <= row < strip.size
      and strip[row].size == width
      and every at, cell in strip[row] { cell == (cells.get(place * width + at) else " ") }
  }

  claim strips.flat_map(strip => strip[row]) == padded_row(cells, strips.size * width)

  if strips.size > 0 {
    strips_make_row(strips[..strips.size - 1], width, row, cells)
  }
}

// By piece, whether it starts to the left of this place.
spec fn placed_before(start: Int, pieces: [List<Int>], places: [Int]) -> [Bool] {
  pieces.map(piece => piece.size > 0 and 0 <= piece[0] < places.size and places[piece[0]] < start)
}

proof fn run_has_consecutive_places(run: [Int], right_of: [Int?], places: [Int], count: Int) {
  require is_run(run, right_of), keeps_joins(places, right_of), count <= run.size
  decreases count
  claim every at in 0..count { places[run[at]] == places[run[0]] + at }

  if count > 1 { run_has_consecutive_places(run, right_of, places, count - 1) }
}

// Any way to finish the page gives an order of the pieces, by reading them off from left to right.
proof fn solution_orders_pieces(
  kinds: [Int],
  shapes: [List<Int>],
  pieces: [List<Int>],
  right_of: [Int?],
  places: [Int],
  start: Int,
) {
  require is_arrangement(places, kinds.size), keeps_joins(places, right_of)
  require are_pieces(pieces, right_of, right_of.size), shapes.size == pieces.size
  require every index, piece in pieces {
    shapes[index].size == piece.size
      and every at, strip in piece { shapes[index][at] == kinds[places[strip]] }
  }

  require 0 <= start <= kinds.size
  require tiling.placed_width(shapes, placed_before(start, pieces, places)) == start
  require every strip, place in places { place != start or not right_of.has(strip) }
  decreases kinds.size - start
  claim tiling.can_finish(kinds, shapes, placed_before(start, pieces, places))

  is_placed = placed_before(start, pieces, places)
  if start == kinds.size { return }

  pigeonhole_in_range(places, place => place, 0, kinds.size)
  first = places.find(start) else -1
  next = pieces.find_where(piece => piece[0] == first) else -1
  run = pieces[next]
  end = start + run.size
  run_has_consecutive_places(run, right_of, places, run.size)

  // No other piece starts under this one.
  prove every index, piece in pieces {
    if start <= places[piece[0]] < end { index == next }
  } by {
    at = places[piece[0]] - start
    prove places[run[at]] == places[piece[0]]
  }

  prove placed_before(end, pieces, places) == is_placed.with_item_at(next, true)

  tiling.placing_a_piece(shapes, is_placed, next)
  solution_orders_pieces(kinds, shapes, pieces, right_of, places, end)
}

// A join with which the page can be finished is either made already, or has nothing against it.
pub proof fn good_join_is_open(dealt: Puzzle, left: Int, right: Int) {
  claim if dealt.can_finish_with(left, right) and dealt.right_of[left] != right {
    dealt.is_on_page(left, right)
      and dealt.right_of[left] is none
      and not dealt.right_of.has(right)
      and every piece in dealt.pieces() { not (piece.has(left) and piece.has(right)) }
  }

  if not dealt.can_finish_with(left, right) or dealt.right_of[left] == right { return }
  prove every places: List<Int> {
    if keeps_joins(places, dealt.right_of) and places[right] == places[left] + 1 {
      every run: List<Int> {
        not (is_run(run, dealt.right_of) and run.has(left) and run.has(right))
      }
    }
  } by {
    prove every run: List<Int> {
      if is_run(run, dealt.right_of) and run.has(right) { not run.has(left) }
    } by {
      run_has_consecutive_places(run, dealt.right_of, places, run.size)
    }
  }
}

// Two puzzles still look alike after reading out rows in which they agree.
pub proof fn reading_keeps_likeness(
  one_before: Puzzle,
  other_before: Puzzle,
  one: Puzzle,
  other: Puzzle,
  viewer: Int?,
) {
  require one_before.looks_like(other_before, viewer), identical(one.read_aloud, other.read_aloud)
  require one.differs_only_in_reading(one_before), other.differs_only_in_reading(other_before)
  require every strip in 0..one.strip_count() {
    every row in 0..one.row_count {
      if one.read_aloud.has((strip, row)) and not one_before.read_aloud.has((strip, row)) {
        one.has_same_row(other, strip, row)
      }
    }
  }

  claim one.looks_like(other, viewer)
}

// A strip that comes just after another on the page can't come before it in one piece.
proof fn no_piece_is_a_tube(order: [Int], right_of: [Int?], places: [Int], left: Int, right: Int) {
  require layout.is_sound(order, right_of), keeps_joins(places, right_of)
  require 0 <= left < places.size, 0 <= right < places.size, places[right] == places[left] + 1
  claim every last in 0..order.size {
    every first in 0..=last {
      if layout.is_taped_along(order, right_of, first, last) {
        order[first] != right or order[last] != left
      }
    }
  } by {
    places_follow_tape(order, right_of, places, first, last)
  }
}

proof fn places_follow_tape(order: [Int], right_of: [Int?], places: [Int], first: Int, last: Int) {
  require layout.is_sound(order, right_of), keeps_joins(places, right_of)
  require layout.is_taped_along(order, right_of, first, last)
  decreases last
  claim places[order[last]] == places[order[first]] + last - first

  if first < last { places_follow_tape(order, right_of, places, first, last - 1) }
}
