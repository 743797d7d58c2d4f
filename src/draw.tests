import random
import ./samples { page_of, ragged_text }
import ./shredder

const names: List<Text> = ["ann", "bob", "cy"]

fn dealt(text: Str) -> Puzzle {
  var rng = random.new(1)
  puzzle.deal(page_of(text), 3, edit rng)
}

test "the board shows a player's own strips, and of the others only what was read" {
  var strips = dealt("abcdef\nABCDEF")
  strips.read_out(1, 2, 1)
  expect board(strips, 0, names) == """
    Held by bob: C D, cy: E F
         C   D   E   F
      1 |░| |░| |░| |░|
      2 |B| |░| |░| |░|
    Your strips
         A   B
      1 |a| |d|
      2 |A| |D|
    """
}

test "the widest page's strips fit the screen" {
  lines = board(dealt("x".repeat(80)), none, names).lines().map(line => unicode.display_width(line))
  expect lines.all(width => width <= 80)
}

test "wide characters don't bend the frame" {
  expect band([framed(["A"], ["字b", "cd"])]) == "     A\n  1 |字b|\n  2 |cd |"
}

test "a team that gives up sees its layout beside the original" {
  var strips = dealt("abcdef\nABCDEF")
  expect strips.original_rows() is none and strips.wrong_pairs() is none
  expect strips.join(0, 2) == :taped
  strips.give_up()
  expect outcome(strips) == """
         Your attempt   The original
         ACBDEF
      1 |abdfce      | |abcdef      |
      2 |ABDFCE      | |ABCDEF      |
    """
}

test "the ending draws the host's text, and every strip once beside it" (seed: Int) {
  var rng = random.new(seed)
  text = ragged_text(rng.between(6, 80), edit rng)
  players = rng.between(3, 6)
  var strips = puzzle.deal(page_of(text), players, edit rng)
  order = rng.sample(strips.layout, strips.strip_count())
  strips.lay(order)
  strips.give_up()
  ending = outcome(strips)
  lines = ending.lines()
  expect lines.size == 5
  expect lines[1].replace(" ", "") == letters(order).replace(" ", "")
  for row, original in text.lines() {
    attempt = row_across(strips, none, order, row)
    expect lines[row + 2].replace(" ", "").replace("·", "")
      == "{row + 1}|{attempt}||{original}|".replace(" ", "")
    expect lines[row + 2].trim_suffix("|").trim_end().ends_with(" |{original}")
  }
}

// Characters of one, two and four columns. A skin tone can stand alone at the start of a line, and
// it, or an emoji after a joiner, could be drawn as part of the character to its left.
fn mixed_text(edit rng: random.Rng) -> Text {
  characters: List<Text> = ["a", "b", " ", "e\u{301}", "字", "👍", "👩‍🔬", "❤\u{fe0f}", "\u{1100}가"]
  palette = rng.sample(characters, rng.between(1, 4))
  var text = "{"x".repeat(rng.between(6, 30))}\n"
  for _ in 0..rng.between(1, 3) {
    if rng.chance(0.2) { text.add("🏻") }
    for _ in 0..rng.below(30) { text.add(palette[rng.below(palette.size)]) }
    text.add(if rng.chance(0.2) { "👩\u{200d}\n" } else { "z\n" })
  }

  text
}

// What a terminal shows in each column. A wide character is in its first, and leaves the rest
// empty.
fn columns_of(line: Str) -> List<Text> {
  var columns = List<Text>(), so_far = "", latest = 0
  for c in line.chars {
    so_far.push_char(c)
    width = unicode.display_width(so_far)
    if width > columns.size and c != '\u{fe0f}' { latest = columns.size }
    columns.grow_to(width, "")
    if c != '\u{200b}' { columns[latest].push_char(c) }
  }

  columns
}

// Reads a drawing as a player would, by looking straight down from each letter. Returns the strips
// that it has letters for.
fn read_under_letters(drawing: Str, strips: Puzzle, viewer: Int?) -> List<Int> {
  lines = drawing.lines().map(line => columns_of(line))
  var lettered = List<Int>()
  for at, line in drawing.lines() {
    if not line.bytes.all(byte => byte is ' ' | 'A'..='Z') { continue }
    for column, byte in line.bytes {
      if byte == ' ' { continue }
      strip = Int(byte) - Int('A')
      lettered.push(strip)
      seen = List.filled_by(strips.row_count, row => strips.row_seen_by(viewer, strip, row))
      width = seen.filter_map(cells => cells?.sum(cell => unicode.display_width(cell))).max()
        else strips.width
      for row, cells in seen {
        shown = lines[at + 1 + row]
        expect shown[column..column + width].join("") == match cells {
          some(visible) => unicode.pad_end(visible.join(""), width, '·')
          none => "░".repeat(width)
        }

        // The strip ends where the next letter stands, or else at the frame.
        is_frame_next = shown[column + width..].join("").trim_start().starts_with("|")
        expect is_frame_next or line.bytes.get(column + width) is some('A'..='Z')
      }
    }
  }

  lettered
}

test "in any drawing, each letter has its own strip under it, as wide as the viewer sees it" (
  seed: Int,
) {
  var rng = random.new(seed)
  var strips = puzzle.deal(page_of(mixed_text(edit rng)), 3, edit rng)
  count = strips.strip_count()
  for _ in 0..rng.below(2 * count) {
    strip = rng.below(count)
    strips.read_out(strips.holder(strip), strip, rng.below(strips.row_count))
  }

  order = rng.sample(strips.layout, count)
  strips.lay(order)
  _ = strips.join(order[0], order[1])
  for viewer in [none, some(rng.below(3))] {
    expect read_under_letters(edge_to_edge(strips, viewer, order), strips, viewer) == order
    expect read_under_letters(board(strips, viewer, names), strips, viewer).sorted()
      == order.sorted()
  }

  strips.give_up()
  expect read_under_letters(outcome(strips), strips, none) == order
}

test "a restored page is the host's text, with letters just if its strips line up" (seed: Int) {
  var rng = random.new(seed)
  text = if rng.chance(0.2) { "字".repeat(rng.between(3, 12)) } else { mixed_text(edit rng) }
  var strips = puzzle.deal(page_of(text), 3, edit rng)

  // Strips are found by their text, once it's all on show.
  var shown = copy strips
  shown.give_up()
  var loose = copy strips.layout, order = List<Int>()
  cut = shredder.cut(page_of(text), strips.width)
  for wanted in cut {
    found = loose.find_where(strip => every row, cells in wanted {
      shown.row_seen_by(none, strip, row) == cells
    })

    order.push(loose.remove(found else panic("every strip was dealt")))
  }

  strips.lay(order)
  strips.hand_in()
  ending = outcome(strips)
  rows = ending.lines().filter_map(line => line.cut('|').1?.trim_suffix("|"))
  expect rows.map(row => row.trim_end()) == unicode.nfc(text).lines()
  expect rows.all(row => unicode.display_width(row) == unicode.display_width(rows[0]))

  lines_up = cut.all(strip => strip.all(cells => {
    unicode.display_width(cells.join("")) == unicode.display_width(strip[0].join(""))
  }))

  expect ending.lines().size == rows.size + if lines_up { 1 } else { 0 }
  if lines_up { expect read_under_letters(ending, strips, none) == order }
}
