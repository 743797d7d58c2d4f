import random
import ./refusal { Refusal }

test "a whole piece moves to follow another, from either side" {
  right_of: List<Int?> = [1, none, none, 4, none, none]
  expect with_piece_after([0, 1, 2, 3, 4, 5], right_of, 0, 4) == [0, 1, 3, 4, 2, 5]
  expect with_piece_after([0, 1, 2, 3, 4, 5], right_of, 3, 1) == [2, 3, 4, 0, 1, 5]
  expect with_piece_after([0, 1, 2, 3, 4, 5], right_of, 1, 2) == [0, 1, 2, 3, 4, 5]
}

// The model: it works on a line of whole pieces. Returns none for a refusal.
fn slowly_laid(pieces: [List<Int>], named: [Int]) -> List<Int>? {
  owners = named.map(strip => pieces.find_where(piece => piece.has(strip)) else panic("no piece"))
  for index, piece in pieces {
    in_order = piece.filter(strip => named.has(strip))
    first = owners.find(index) else continue
    if named[first..].first_items(in_order.size) != in_order { return none }
  }

  var chosen = List<Int>(), order = List<Int>()
  for index in owners { chosen.push_unique(index) }
  for index, piece in pieces {
    if index == chosen[0] {
      order.extend(chosen.flat_map(at => pieces[at]))
    } else if not chosen.has(index) {
      order.extend(piece)
    }
  }

  order
}

test "strips are laid out, or refused, as by moving whole pieces about" (seed: Int) {
  var rng = random.new(seed)
  count = rng.between(3, 24)
  var order = List.filled_by(count, strip => strip), pieces = List<List<Int>>()
  var right_of: List<Int?> = List.filled(count, none)
  rng.shuffle(edit order)
  for at, strip in order {
    if at > 0 and rng.chance(0.4) {
      right_of[order[at - 1]] = strip
      pieces[pieces.size - 1].push(strip)
    } else {
      pieces.push([strip])
    }
  }

  for _ in 0..50 {
    // A long list is seldom accepted, unless it follows the pieces.
    var named = rng.sample(order, rng.between(2, min(count, 5)))
    if rng.chance(0.3) {
      named = rng.sample(pieces, pieces.size).flat_map(piece => piece)
      named.swap(rng.below(count), rng.below(count))
    }

    if slowly_laid(pieces, named) is some(expected) {
      expect laid(order, right_of, named) == expected
    } else {
      expect laid(order, right_of, named) fails Refusal { .. }
    }
  }
}
