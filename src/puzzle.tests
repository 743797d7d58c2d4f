import ./samples { letter, page_of }

fn dealt(text: Str, players: Int, seed: Int) -> Puzzle {
  var rng = random.new(seed)
  deal(page_of(text), players, edit rng)
}

test "the hands are even, and hold the whole page between them" (seed: Int) {
  players = each(3..=6)
  puzzle = dealt(letter, players, seed)
  var hands = List.filled(players, 0), top_row = List<Cell>()
  for strip in 0..puzzle.strip_count() {
    hands[puzzle.holder(strip)] += 1
    top_row.append(puzzle.row_seen_by(puzzle.holder(strip), strip, 0) else [])
  }

  expect hands.all(a => hands.all(b => a - b <= 1))
  expect top_row.sorted() == page_of(letter).rows[0].sorted()
}

test "any strip may come from any place" {
  places = List.filled_by(200, seed => dealt(letter, 3, seed).places[0])
  expect Set.of(places).size == 12
}

test "reading a row shows that row and no other" {
  var puzzle = dealt(letter, 3, 1)
  puzzle.read_out(0, 1, 2)
  viewers: List<Int?> = [none, 1, 2]
  for viewer in viewers {
    expect puzzle.row_seen_by(viewer, 1, 2) == puzzle.text(1)[2]
    expect puzzle.row_seen_by(viewer, 1, 1) is none
    expect puzzle.row_seen_by(viewer, 0, 2) is none
  }
}
