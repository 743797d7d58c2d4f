// Draws strips as text, as one viewer may see them.
part draw_proofs

import unicode
import ./puzzle { Puzzle }

const screen_width = 80
const margin = 4  // for the rows' numbers
const hidden: Str = "░"
const filler = '·'  // A space would look like a break between words.
const zero_width_space: Str = "\u{200b}"
const attempt_title: Str = "Your attempt"
const original_title: Str = "The original"

// One or more strips edge to edge, with no frame. `lettering` has each strip's letter over its
// first column, and is as wide as each of the rows.
type Bare { lettering: Text, rows: List<Text> }

// Rows between bars, under any number of headings. Each of its lines is `width` columns wide.
type Frame { width: Int, headings: List<Text>, rows: List<Text> }

// A loose strip or a run of taped ones, as it's drawn. `holder` has its first strip.
type Piece { strips: List<Int>, holder: Int, frame: Frame }

// Players know strips by letters, so that they aren't mixed up with rows.
pub fn letter(strip: Int) -> Text {
  require 0 <= strip < 26

  "{Char(u8(Int('A') + strip))}"
}

pub fn letters(strips: [Int]) -> Text { strips.map(strip => letter(strip)).join(" ") }

// Returns none if the row is hidden from the viewer.
fn row_seen(puzzle: Puzzle, viewer: Int?, strip: Int, row: Int) -> Text? {
  puzzle.row_seen_by(viewer, strip, row)?.join("")
}

fn rows_seen(puzzle: Puzzle, viewer: Int?, strip: Int) -> List<Text?> {
  List.filled_by(puzzle.row_count, row => row_seen(puzzle, viewer, strip, row))
}

// One row of some strips, to quote in a sentence, where there's nothing to line it up with.
pub fn row_across(puzzle: Puzzle, viewer: Int?, strips: [Int], row: Int) -> Text {
  strips
    .map(strip => row_seen(puzzle, viewer, strip, row) else hidden.repeat(puzzle.width))
    .join("")
}

// Characters can be wider than a column, so a strip's rows can differ in width.
fn widths_of(rows: [Text?]) -> List<Int> {
  rows.filter_map(row => row.map(text => unicode.display_width(text)))
}

// One strip under its letter, as wide as the widest of the rows that the viewer can see.
fn bare_strip(puzzle: Puzzle, viewer: Int?, strip: Int) -> Bare {
  rows = rows_seen(puzzle, viewer, strip)
  width = widths_of(rows).max() else puzzle.width
  Bare { lettering: letter(strip).pad_end(width), rows: rows.map(row => filled_out(row, width)) }
}

fn filled_out(row: Text?, width: Int) -> Text {
  text = row else return hidden.repeat(width)
  unicode.pad_end(text, width, filler)
}

fn bare_strips(puzzle: Puzzle, viewer: Int?, strips: [Int]) -> Bare {
  joined(strips.map(strip => bare_strip(puzzle, viewer, strip)), puzzle.row_count)
}

fn joined(strips: [Bare], row_count: Int) -> Bare {
  lettering = strips.map(strip => strip.lettering).join("")
  rows = List.filled_by(row_count, row => {
    parts = strips.map(strip => strip.rows[row])
    line = parts.join("")

    // An emoji and the next strip's skin tone, say, would be drawn as one narrower picture.
    if unicode.display_width(line) == lettering.size { line } else { parts.join(zero_width_space) }
  })

  Bare { lettering, rows }
}

// Puts rows between bars, with spaces to make them equally wide, and at least `min_inside` columns.
// A heading that's wider than that overhangs the right bar.
fn framed(headings: [Text], rows: [Text], min_inside: Int = 0) -> Frame {
  inside = max(widest(rows), min_inside)
  width = max(inside, widest(headings))
  overhang = " ".repeat(width - inside)
  Frame {
    width: width + 2,
    headings: headings.map(heading => " {unicode.pad_end(heading, width)} "),
    rows: rows.map(row => "|{unicode.pad_end(row, inside)}|{overhang}"),
  }
}

fn widest(lines: [Text]) -> Int {
  var width = 0
  for line in lines { width = max(width, unicode.display_width(line)) }
  width
}

fn framed_strips(puzzle: Puzzle, viewer: Int?, strips: [Int]) -> Frame {
  bare = bare_strips(puzzle, viewer, strips)
  framed([bare.lettering], bare.rows)
}

// Draws frames next to each other, with numbered rows. They all have as many headings as the first.
fn band(frames: [Frame]) -> Text {
  var drawing = ""
  for at in 0..frames[0].headings.size {
    add_line(edit drawing, "", frames, frame => frame.headings[at])
  }

  for row in 0..frames[0].rows.size {
    add_line(edit drawing, "{row + 1}", frames, frame => frame.rows[row])
  }

  drawing
}

fn add_line(edit drawing: Text, label: Str, frames: [Frame], part_of: fn(Frame) -> Str) {
  if not drawing.is_empty() { drawing.push('\n') }
  drawing.add(label.pad_start(margin - 1))
  for frame in frames {
    drawing.push(' ')
    drawing.add(part_of(frame))
  }

  drawing.truncate(drawing.trim_end().size)
}

// Draws a title, and under it as many bands as it takes for the frames to fit the screen.
fn section(title: Str, frames: [Frame]) -> List<Text> {
  if frames.is_empty() { return [] }
  var parts: List<Text> = [title], first = 0, used = margin
  for at, frame in frames {
    if at > first and used + frame.width > screen_width {
      parts.push(band(frames[first..at]))
      first = at
      used = margin
    }

    used += frame.width + 1
  }

  parts.push(band(frames[first..]))
  parts
}

// Draws strips in one frame, to see how they'd read.
pub fn edge_to_edge(puzzle: Puzzle, viewer: Int?, strips: [Int]) -> Text {
  band([framed_strips(puzzle, viewer, strips)])
}

fn piece_of(puzzle: Puzzle, viewer: Int?, strips: [Int]) -> Piece {
  Piece { strips, holder: puzzle.holder(strips[0]), frame: framed_strips(puzzle, viewer, strips) }
}

// Draws every strip. `names` are the players', by seat.
pub fn board(puzzle: Puzzle, viewer: Int?, names: [Text]) -> Text {
  arrange_board(puzzle.pieces().map(strips => piece_of(puzzle, viewer, strips)), viewer, names)
}

// This isn't given the puzzle, so no width or order here can depend on what's hidden.
fn arrange_board(pieces: [Piece], viewer: Int?, names: [Text]) -> Text {
  var taped = List<Frame>(), own = List<Frame>(), others = List<Frame>(), hands = List<Text>()
  for piece in pieces {
    edit frames = if piece.strips.size > 1 {
      taped
    } else if viewer == piece.holder {
      own
    } else {
      others
    }

    frames.push(piece.frame)
  }

  for seat, name in names {
    hand = pieces.filter_map(piece => if piece.holder == seat and piece.strips is [strip] {
      strip
    } else {
      none
    })

    if viewer != seat and not hand.is_empty() { hands.push("{name}: {letters(hand)}") }
  }

  parts = section("Taped", taped)
    + section("Held by {hands.join(", ")}", others)
    + section("Your strips", own)
  parts.join("\n")
}

// Draws the page if it's restored, and otherwise the layout with the page as it was beside it.
pub fn outcome(puzzle: Puzzle) -> Text {
  original = puzzle.original_rows() else panic("the match is over")
  is_filled_out = puzzle.layout.any(strip => needs_filler(rows_seen(puzzle, none, strip)))
  if puzzle.ending() != :restored {
    beside_original(bare_strips(puzzle, none, puzzle.layout), original, is_filled_out)
  } else if is_filled_out {
    band([framed([], original)])  // Without filler, no letter could stand over its strip.
  } else {
    edge_to_edge(puzzle, none, puzzle.layout)
  }
}

fn needs_filler(rows: [Text?]) -> Bool {
  widths = widths_of(rows)
  widths.min() != widths.max()
}

// A narrow page's frames are widened to their titles, unless that would mix spaces with filler.
fn beside_original(attempt: Bare, original: [Text], is_filled_out: Bool) -> Text {
  min_inside = if is_filled_out { 0 } else { max(attempt_title.size, original_title.size) }
  band([
    framed([attempt_title, attempt.lettering], attempt.rows, min_inside),
    framed([original_title, ""], original, min_inside),
  ])
}
