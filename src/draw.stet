// Draws strips as text, as one viewer may see them.
part draw_proofs

import unicode
import ./puzzle { Puzzle }

const screen_width = 80
const margin = 4  // for the rows' numbers
const hidden: Str = "░"

// Strips that are drawn edge to edge. All of its lines are equally wide.
type Block { heading: Text, rows: List<Text> }

// A loose strip or a run of taped ones, as it's drawn. `holder` has its first strip.
type Piece { strips: List<Int>, holder: Int, block: Block }

// Players know strips by letters, so that they aren't mixed up with rows.
pub fn letter(strip: Int) -> Text {
  require 0 <= strip < 26

  "{Char(u8(Int('A') + strip))}"
}

pub fn letters(strips: [Int]) -> Text { strips.map(strip => letter(strip)).join(" ") }

fn row_text(puzzle: Puzzle, viewer: Int?, strip: Int, row: Int) -> Text {
  cells = puzzle.row_seen_by(viewer, strip, row) else return hidden.repeat(puzzle.width)
  cells.join("")
}

// Frames rows of text. Characters can be wider than a column, so the rows are padded to match.
fn framed(heading: Str, rows: [Text]) -> Block {
  widest = rows.map(row => unicode.display_width(row)).max() else panic("a page has a row")
  width = max(widest, heading.size)
  Block {
    heading: " {unicode.pad_end(heading, width)} ",
    rows: rows.map(row => "|{unicode.pad_end(row, width)}|"),
  }
}

// One row of some strips, edge to edge.
pub fn row_across(puzzle: Puzzle, viewer: Int?, strips: [Int], row: Int) -> Text {
  strips.map(strip => row_text(puzzle, viewer, strip, row)).join("")
}

fn rows_across(puzzle: Puzzle, viewer: Int?, strips: [Int]) -> List<Text> {
  List.filled_by(puzzle.row_count, row => row_across(puzzle, viewer, strips, row))
}

fn heading_of(strips: [Int], width: Int) -> Text {
  strips.map(strip => letter(strip).pad_end(width)).join("")
}

fn block_of(puzzle: Puzzle, viewer: Int?, strips: [Int]) -> Block {
  framed(heading_of(strips, puzzle.width), rows_across(puzzle, viewer, strips))
}

// Draws blocks next to each other, with numbered rows.
fn band(blocks: [Block]) -> Text {
  var lines: List<Text> = [" ".repeat(margin) + blocks.map(block => block.heading).join(" ")]
  for row in 0..blocks[0].rows.size {
    number = "{row + 1} ".pad_start(margin)
    lines.push(number + blocks.map(block => block.rows[row]).join(" "))
  }

  lines.map(line => copy line.trim_end()).join("\n")
}

// Draws a title, and under it as many bands as it takes for the blocks to fit the screen.
fn section(title: Str, blocks: [Block]) -> List<Text> {
  if blocks.is_empty() { return [] }
  var parts: List<Text> = [title], first = 0, used = margin
  for at, block in blocks {
    width = unicode.display_width(block.heading)
    if at > first and used + width > screen_width {
      parts.push(band(blocks[first..at]))
      first = at
      used = margin
    }

    used += width + 1
  }

  parts.push(band(blocks[first..]))
  parts
}

// Lays strips edge to edge, to see how they'd read.
pub fn edge_to_edge(puzzle: Puzzle, viewer: Int?, strips: [Int]) -> Text {
  band([block_of(puzzle, viewer, strips)])
}

fn piece_of(puzzle: Puzzle, viewer: Int?, strips: [Int]) -> Piece {
  Piece { strips, holder: puzzle.holder(strips[0]), block: block_of(puzzle, viewer, strips) }
}

// Draws every strip. `names` are the players', by seat.
pub fn board(puzzle: Puzzle, viewer: Int?, names: [Text]) -> Text {
  lay_out(puzzle.pieces().map(strips => piece_of(puzzle, viewer, strips)), viewer, names)
}

// This isn't given the puzzle, so no width or order here can depend on what's hidden.
fn lay_out(pieces: [Piece], viewer: Int?, names: [Text]) -> Text {
  var taped = List<Block>(), own = List<Block>(), others = List<Block>(), hands = List<Text>()
  for piece in pieces {
    edit blocks = if piece.strips.size > 1 {
      taped
    } else if viewer == piece.holder {
      own
    } else {
      others
    }

    blocks.push(piece.block)
  }

  for seat, name in names {
    hand = pieces.filter_map(piece => if piece.holder == seat and piece.strips is [strip] {
      strip
    } else {
      none
    })

    if viewer != seat and not hand.is_empty() { hands.push("{name}: {letters(hand)}") }
  }

  parts = section("Taped", taped)
    + section("Held by {hands.join(", ")}", others)
    + section("Your strips", own)
  parts.join("\n")
}

// Draws the layout, and unless it restored the page, the page as it was beside it.
pub fn outcome(puzzle: Puzzle) -> Text {
  rows = puzzle.original_rows() else panic("the match is over")
  if puzzle.ending() == :restored { return edge_to_edge(puzzle, none, puzzle.layout) }

  attempt = framed("Your attempt", rows_across(puzzle, none, puzzle.layout))
  both = band([attempt, framed("The original", rows)])
  (titles, some(body)) = both.cut('\n') else panic("a page has a row")
  lettering = " ".repeat(margin + 1) + heading_of(puzzle.layout, puzzle.width)
  "{titles}\n{lettering.trim_end()}\n{body}"
}
