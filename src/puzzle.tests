import ./refusal { Refusal }
import ./samples { letter, page_of }

fn dealt(text: Str, players: Int, seed: Int) -> Puzzle {
  var rng = random.new(seed)
  deal(page_of(text), players, edit rng)
}

test "the hands are even, and hold the whole page between them" (seed: Int) {
  players = each(3..=6)
  puzzle = dealt(letter, players, seed)
  var hands = List.filled(players, 0), top_row = List<Cell>()
  for strip in 0..puzzle.strip_count() {
    hands[puzzle.holder(strip)] += 1
    top_row.append(puzzle.row_seen_by(puzzle.holder(strip), strip, 0) else [])
  }

  expect hands.all(a => hands.all(b => a - b <= 1))
  expect top_row.sorted() == page_of(letter).rows[0].sorted()
}

test "any strip may come from any place" {
  places = List.filled_by(200, seed => dealt(letter, 3, seed).places[0])
  expect Set.of(places).size == 12
}

test "reading a row shows that row and no other" {
  var puzzle = dealt(letter, 3, 1)
  puzzle.read_out(0, 1, 2)
  viewers: List<Int?> = [none, 1, 2]
  for viewer in viewers {
    expect puzzle.row_seen_by(viewer, 1, 2) == puzzle.text(1)[2]
    expect puzzle.row_seen_by(viewer, 1, 1) is none
    expect puzzle.row_seen_by(viewer, 0, 2) is none
  }
}

// The pages below have one row of at most 12 characters, so each strip is one character.
fn Puzzle.spell(self, strips: [Int]) -> Text {
  strips.map(strip => @text(strip)[0].join("")).join("")
}

fn Puzzle.all_of(self, character: Str) -> List<Int> {
  List.filled_by(@strip_count(), strip => strip).filter(strip => @spell([strip]) == character)
}

test "a correct join is free and shows both strips, and a wrong one costs tape and shows nothing" {
  var puzzle = dealt("abc", 3, 1)
  (a, b, c) = (puzzle.all_of("a")[0], puzzle.all_of("b")[0], puzzle.all_of("c")[0])
  expect puzzle.join(b, a) == :wrong and puzzle.tape == 1
  expect puzzle.row_seen_by(none, a, 0) is none
  expect puzzle.join(a, b) == :taped and puzzle.tape == 1
  expect puzzle.row_seen_by(none, a, 0) == ["a"] and puzzle.row_seen_by(none, b, 0) == ["b"]
  expect puzzle.row_seen_by(none, c, 0) is none
}

test "either twin will do, and a dead end costs nothing" {
  var puzzle = dealt("abcb", 3, 1)
  (a, c, twins) = (puzzle.all_of("a")[0], puzzle.all_of("c")[0], puzzle.all_of("b"))
  first = each(0, 1)
  expect puzzle.join(a, twins[first]) == :taped
  expect puzzle.join(twins[1 - first], c) == :dead_end
  expect puzzle.join(twins[first], c) == :taped
  expect puzzle.join(c, twins[1 - first]) == :taped
  expect puzzle.tape == 2
  expect puzzle.pieces().map(piece => puzzle.spell(piece)) == ["abcb"]
}

// The model: tries the pieces in every order.
fn can_spell(text: Str, pieces: [Text]) -> Bool {
  if pieces.is_empty() { return text.is_empty() }
  for at, piece in pieces {
    rest = text.strip_prefix(piece) else continue
    if can_spell(rest, pieces[..at] + pieces[at + 1..]) { return true }
  }

  false
}

type Letter = a | b | c

test "on pages full of twins, joins are judged as by trying every order" (
  letters: [Letter; 8],
  seed: Int,
  picks: List<(u8, u8)>,
) {
  text = letters.map(each => each.name).join("")
  var puzzle = dealt(text, 3, seed)
  puzzle.tape = picks.size + 1
  var model = List.filled_by(8, strip => List.filled(1, strip))
  for (first, second) in picks {
    (i, j) = (Int(first) % model.size, Int(second) % model.size)
    if i == j { continue }
    (left, right) = (model[i][model[i].size - 1], model[j][0])
    joined = model
      .filter(piece => piece != model[j])
      .map(piece => if piece == model[i] { piece + model[j] } else { copy piece })
    expected: Verdict = if not text.contains(puzzle.spell([left, right])) {
      :wrong
    } else if can_spell(text, joined.map(piece => puzzle.spell(piece))) {
      :taped
    } else {
      :dead_end
    }

    expect puzzle.join(left, right) == expected
    if expected is :taped { model = joined }
    expect puzzle.layout == model.flat_map(piece => piece)
    expect puzzle.pieces() == model.sorted()
    expect can_spell(text, model.map(piece => puzzle.spell(piece)))
  }
}

// A model for pages that are too wide to try in every order. It places each taped piece wherever it
// reads correctly and there's room. The loose strips are what's left, so they fill the gaps.
fn has_room_for(kinds: [Int], pieces: [List<Int>]) -> Bool {
  var placings = Set.of([0])  // Each has a bit for every place that's covered.
  for piece in pieces.filter(piece => piece.size > 1) {
    var longer = Set<Int>()
    for start in 0..=kinds.size - piece.size {
      if kinds[start..start + piece.size] != piece { continue }
      covered = ((1 << piece.size) - 1) << start
      for placing in placings {
        if (placing & covered) == 0 { longer.add(placing | covered) }
      }
    }

    placings = longer
  }

  not placings.is_empty()
}

test "on the widest pages, twins and near twins are judged fairly until the page is restored" (
  seed: Int,
) {
  var rng = random.new(seed)
  (count, width, players) = each((24, 3, 6), (20, 4, 3), (16, 2, 4))

  // The kinds of strip differ only in the last character of their last row.
  variety = rng.between(2, 4)
  kinds = List.filled_by(count, _ => rng.below(variety))
  last_row = kinds.map(kind => "{"x".repeat(width - 1)}{kind}").join("")
  var puzzle = dealt("{"y".repeat(count * width)}\n{last_row}", players, seed)
  expect puzzle.strip_count() == count
  kind_of = puzzle.places.map(place => kinds[place])

  var model = List.filled_by(count, strip => List.filled(1, strip))
  for _ in 0..2000 {
    (i, j) = (rng.below(model.size), rng.below(model.size))
    if i == j { continue }
    (left, right) = (model[i][model[i].size - 1], model[j][0])
    joined = model.filter(piece => piece != model[i] and piece != model[j]) + [model[i] + model[j]]
    expected: Verdict = if not has_room_for(kinds, [[kind_of[left], kind_of[right]]]) {
      :wrong
    } else if has_room_for(kinds, joined.map(piece => piece.map(strip => kind_of[strip]))) {
      :taped
    } else {
      :dead_end
    }

    puzzle.tape = 2
    expect puzzle.join(left, right) == expected
    if expected is :taped { model = joined }
  }

  expect puzzle.ending() == :restored
  expect model[0].map(strip => puzzle.text(strip)[1].join("")).join("") == last_row
}

test "a layout that's handed in restores the page just when it spells it" (
  letters: [Letter; 5],
  seed: Int,
) {
  var rng = random.new(seed)
  text = letters.map(each => each.name).join("")
  for _ in 0..50 {
    var puzzle = dealt(text, 3, rng.below(1000))
    order = rng.sample(puzzle.layout, 5)
    puzzle.lay(order)
    puzzle.hand_in()
    expect puzzle.ending() == if puzzle.spell(order) == text { :restored } else { :handed_in }

    pairs = List.filled_by(4, at => (order[at], order[at + 1]))
    expect puzzle.wrong_pairs() == pairs.filter(((a, b)) => not text.contains(puzzle.spell([a, b])))
  }
}

// The strips that spell this, on a page with no twins.
fn Puzzle.spelling(self, text: Str) -> List<Int> { text.char_list().map(c => @all_of("{c}")[0]) }

test "going back past a join gives the earlier order, with that join made in it" {
  var puzzle = dealt("abcdef", 3, 1)
  puzzle.lay(puzzle.spelling("cdafeb"))
  puzzle.lay(puzzle.spelling("fedcba"))
  puzzle.lay(puzzle.spelling("abcdef"))
  (left, right, second, first) = each(
    ("c", "d", "fecdba", "cdafeb"),
    ("a", "b", "fedcab", "cdabfe"),
    ("e", "f", "efdcba", "cdaefb"),
  )
  expect puzzle.join(puzzle.all_of(left)[0], puzzle.all_of(right)[0]) == :taped
  for earlier in [second, first] {
    puzzle.undo()
    expect puzzle.spell(puzzle.layout) == earlier
  }
}

// For the model below, which keeps each layout as a line of whole pieces.
fn with_join(line: [List<Int>], left: [Int], right: [Int]) -> List<List<Int>> {
  line
    .filter(piece => piece != right)
    .map(piece => if piece == left { piece + right } else { copy piece })
}

test "among any lays and joins, undo goes back as by keeping every line of pieces" (
  letters: [Letter; 8],
  seed: Int,
) {
  var rng = random.new(seed)
  var puzzle = dealt(letters.map(each => each.name).join(""), 3, seed)
  var line = List.filled_by(8, strip => List.filled(1, strip))
  var past = List<List<List<Int>>>(), forgotten = 0
  for _ in 0..200 {
    if line.size == 1 { break }
    if rng.chance(0.1) {
      [left, right] = rng.sample(line, 2) else panic("there are two pieces")
      puzzle.tape = 2
      if puzzle.join(left[left.size - 1], right[0]) is :taped {
        past = past.map(earlier => with_join(earlier, left, right))
        line = with_join(copy line, copy left, copy right)
      }
    } else if rng.chance(0.55) {
      next = if rng.chance(0.2) { copy line } else { rng.sample(line, line.size) }
      puzzle.lay(next.flat_map(piece => piece))
      if next != line { past.push(line) }
      forgotten = max(forgotten, past.size - 10)
      line = next
    } else if past.size > forgotten {
      puzzle.undo()
      line = past.remove(past.size - 1)
    } else {
      expect puzzle.undo() fails Refusal { .. }
    }

    expect puzzle.layout == line.flat_map(piece => piece)
  }
}
