// Draws strips as text, as one viewer may see them.
part draw_proofs

import unicode
import ./puzzle { Puzzle }

const screen_width = 80
const margin = 4  // for the rows' numbers
const hidden: Str = "░"
const filler = '·'  // A space would look like a break between words.
const zero_width_space: Str = "\u{200b}"

// Strips that are drawn edge to edge. All of its lines are equally wide.
type Block { heading: Text, rows: List<Text> }

// A loose strip or a run of taped ones, as it's drawn. `holder` has its first strip.
type Piece { strips: List<Int>, holder: Int, block: Block }

// Players know strips by letters, so that they aren't mixed up with rows.
pub fn letter(strip: Int) -> Text {
  require 0 <= strip < 26

  "{Char(u8(Int('A') + strip))}"
}

pub fn letters(strips: [Int]) -> Text { strips.map(strip => letter(strip)).join(" ") }

fn row_text(puzzle: Puzzle, viewer: Int?, strip: Int, row: Int) -> Text {
  cells = puzzle.row_seen_by(viewer, strip, row) else return hidden.repeat(puzzle.width)
  cells.join("")
}

// One row of some strips, to quote in a sentence, where there's nothing to line it up with.
pub fn row_across(puzzle: Puzzle, viewer: Int?, strips: [Int], row: Int) -> Text {
  strips.map(strip => row_text(puzzle, viewer, strip, row)).join("")
}

// A strip's rows, with none for those that are hidden.
fn rows_seen(puzzle: Puzzle, viewer: Int?, strip: Int) -> List<Text?> {
  List.filled_by(puzzle.row_count, row => puzzle.row_seen_by(viewer, strip, row)?.join(""))
}

// Characters can be wider than a column, so a strip's rows can differ in width.
fn widths_of(rows: [Text?]) -> List<Int> {
  rows.filter_map(row => row.map(text => unicode.display_width(text)))
}

// One strip under its letter, as wide as the widest of the rows that the viewer can see.
fn strip_block(puzzle: Puzzle, viewer: Int?, strip: Int) -> Block {
  rows = rows_seen(puzzle, viewer, strip)
  width = widths_of(rows).max() else puzzle.width
  Block { heading: letter(strip).pad_end(width), rows: rows.map(row => filled_out(row, width)) }
}

fn filled_out(row: Text?, width: Int) -> Text {
  text = row else return hidden.repeat(width)
  unicode.pad_end(text, width, filler)
}

fn strips_block(puzzle: Puzzle, viewer: Int?, strips: [Int]) -> Block {
  joined(strips.map(strip => strip_block(puzzle, viewer, strip)), puzzle.row_count)
}

fn joined(blocks: [Block], row_count: Int) -> Block {
  heading = blocks.map(block => block.heading).join("")
  rows = List.filled_by(row_count, row => {
    parts = blocks.map(block => block.rows[row])
    line = parts.join("")

    // An emoji and the next strip's skin tone, say, would be drawn as one narrower picture.
    if unicode.display_width(line) == heading.size { line } else { parts.join(zero_width_space) }
  })

  Block { heading, rows }
}

// Frames rows of text, with spaces to make them equally wide. A longer heading overhangs the frame.
fn framed(heading: Str, rows: [Text]) -> Block {
  widest = rows.map(row => unicode.display_width(row)).max() else panic("a page has a row")
  width = max(widest, heading.size)
  Block {
    heading: " {unicode.pad_end(heading, width)} ",
    rows: rows.map(row => "|{unicode.pad_end(row, widest)}|{" ".repeat(width - widest)}"),
  }
}

fn block_of(puzzle: Puzzle, viewer: Int?, strips: [Int]) -> Block {
  block = strips_block(puzzle, viewer, strips)
  framed(block.heading, block.rows)
}

// Draws blocks next to each other, with numbered rows.
fn band(blocks: [Block]) -> Text {
  var lines: List<Text> = [" ".repeat(margin) + blocks.map(block => block.heading).join(" ")]
  for row in 0..blocks[0].rows.size {
    number = "{row + 1} ".pad_start(margin)
    lines.push(number + blocks.map(block => block.rows[row]).join(" "))
  }

  lines.map(line => copy line.trim_end()).join("\n")
}

// Draws a title, and under it as many bands as it takes for the blocks to fit the screen.
fn section(title: Str, blocks: [Block]) -> List<Text> {
  if blocks.is_empty() { return [] }
  var parts: List<Text> = [title], first = 0, used = margin
  for at, block in blocks {
    width = unicode.display_width(block.heading)
    if at > first and used + width > screen_width {
      parts.push(band(blocks[first..at]))
      first = at
      used = margin
    }

    used += width + 1
  }

  parts.push(band(blocks[first..]))
  parts
}

// Lays strips edge to edge, to see how they'd read.
pub fn edge_to_edge(puzzle: Puzzle, viewer: Int?, strips: [Int]) -> Text {
  band([block_of(puzzle, viewer, strips)])
}

fn piece_of(puzzle: Puzzle, viewer: Int?, strips: [Int]) -> Piece {
  Piece { strips, holder: puzzle.holder(strips[0]), block: block_of(puzzle, viewer, strips) }
}

// Draws every strip. `names` are the players', by seat.
pub fn board(puzzle: Puzzle, viewer: Int?, names: [Text]) -> Text {
  lay_out(puzzle.pieces().map(strips => piece_of(puzzle, viewer, strips)), viewer, names)
}

// This isn't given the puzzle, so no width or order here can depend on what's hidden.
fn lay_out(pieces: [Piece], viewer: Int?, names: [Text]) -> Text {
  var taped = List<Block>(), own = List<Block>(), others = List<Block>(), hands = List<Text>()
  for piece in pieces {
    edit blocks = if piece.strips.size > 1 {
      taped
    } else if viewer == piece.holder {
      own
    } else {
      others
    }

    blocks.push(piece.block)
  }

  for seat, name in names {
    hand = pieces.filter_map(piece => if piece.holder == seat and piece.strips is [strip] {
      strip
    } else {
      none
    })

    if viewer != seat and not hand.is_empty() { hands.push("{name}: {letters(hand)}") }
  }

  parts = section("Taped", taped)
    + section("Held by {hands.join(", ")}", others)
    + section("Your strips", own)
  parts.join("\n")
}

// Draws the layout, and unless it restored the page, the page as it was beside it.
pub fn outcome(puzzle: Puzzle) -> Text {
  original = puzzle.original_rows() else panic("the match is over")
  needs_filler = puzzle.layout.any(strip => {
    widths = widths_of(rows_seen(puzzle, none, strip))
    widths.min() != widths.max()
  })

  if puzzle.ending() == :restored {
    if not needs_filler { return edge_to_edge(puzzle, none, puzzle.layout) }
    return cut_heading(band([framed("", original)])).1
  }

  // A narrow page's frames are widened to their titles, unless that would mix spaces with filler.
  attempt = strips_block(puzzle, none, puzzle.layout)
  (titles, body) = cut_heading(band([
    titled("Your attempt", attempt.rows, is_widened: not needs_filler),
    titled("The original", original, is_widened: not needs_filler),
  ]))
  lettering = " ".repeat(margin + 1) + attempt.heading
  "{titles}\n{lettering.trim_end()}\n{body}"
}

fn titled(title: Str, rows: [Text], is_widened: Bool) -> Block {
  framed(title, if is_widened { rows.map(row => unicode.pad_end(row, title.size)) } else { rows })
}

// Returns a band's first line, and the rest.
fn cut_heading(drawing: Str) -> (Text, Text) {
  (heading, some(rows)) = drawing.cut('\n') else panic("a page has a row")
  (heading, rows)
}
