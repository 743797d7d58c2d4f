import random
import ./samples { page_of, ragged_text }

const names: List<Text> = ["ann", "bob", "cy"]

fn dealt(text: Str) -> Puzzle {
  var rng = random.new(1)
  puzzle.deal(page_of(text), 3, edit rng)
}

test "the board shows a player's own strips, and of the others only what was read" {
  var strips = dealt("abcdef\nABCDEF")
  strips.read_out(1, 2, 1)
  expect board(strips, 0, names) == """
    Held by bob: C D, cy: E F
         C   D   E   F
      1 |░| |░| |░| |░|
      2 |B| |░| |░| |░|
    Your strips
         A   B
      1 |a| |d|
      2 |A| |D|
    """
}

test "the widest page's strips fit the screen" {
  lines = board(dealt("x".repeat(80)), none, names).lines().map(line => unicode.display_width(line))
  expect lines.all(width => width <= 80)
}

test "wide characters don't bend the frame" {
  expect band([framed("A", ["字b", "cd"])]) == "     A\n  1 |字b|\n  2 |cd |"
}

test "a team that gives up sees its layout beside the original" {
  var strips = dealt("abcdef\nABCDEF")
  expect strips.original_rows() is none and strips.wrong_pairs() is none
  expect strips.join(0, 2) == :taped
  strips.give_up()
  expect outcome(strips) == """
         Your attempt   The original
         ACBDEF
      1 |abdfce      | |abcdef      |
      2 |ABDFCE      | |ABCDEF      |
    """
}

test "the ending draws the host's text, and every strip once beside it" (seed: Int) {
  var rng = random.new(seed)
  text = ragged_text(rng.between(6, 80), edit rng)
  players = rng.between(3, 6)
  var strips = puzzle.deal(page_of(text), players, edit rng)
  order = rng.sample(strips.layout, strips.strip_count())
  strips.lay(order)
  strips.give_up()
  ending = outcome(strips)
  lines = ending.lines()
  expect lines.size == 5
  expect lines[1].replace(" ", "") == letters(order).replace(" ", "")
  for row, original in text.lines() {
    attempt = order.map(strip => row_text(strips, none, strip, row))
    expect lines[row + 2].replace(" ", "")
      == "{row + 1}|{attempt.join("")}||{original}|".replace(" ", "")
    expect lines[row + 2].trim_suffix("|").trim_end().ends_with("| |{original}")
  }
}
