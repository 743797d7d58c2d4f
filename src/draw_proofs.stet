// Two puzzles that look alike to a viewer are drawn alike for them, byte for byte.
part of draw

proof fn row_across_tells_nothing(
  one: Puzzle,
  other: Puzzle,
  viewer: Int?,
  strips: [Int],
  row: Int,
) {
  require one.looks_like(other, viewer)
  claim if row_across(one, viewer, strips, row) returns a
      and row_across(other, viewer, strips, row) returns b {
    a == b
  }
}

proof fn block_tells_nothing(one: Puzzle, other: Puzzle, viewer: Int?, strips: [Int]) {
  require one.looks_like(other, viewer)
  claim if block_of(one, viewer, strips) returns a and block_of(other, viewer, strips) returns b {
    a == b
  }

  prove every row in 0..one.row_count {
    if row_across(one, viewer, strips, row) returns a
        and row_across(other, viewer, strips, row) returns b {
      a == b
    }
  } by {
    row_across_tells_nothing(one, other, viewer, strips, row)
  }
}

pub proof fn strips_tell_nothing(one: Puzzle, other: Puzzle, viewer: Int?, strips: [Int]) {
  require one.looks_like(other, viewer)
  claim if edge_to_edge(one, viewer, strips) returns a
      and edge_to_edge(other, viewer, strips) returns b {
    a == b
  }

  block_tells_nothing(one, other, viewer, strips)
}

pub proof fn board_tells_nothing(one: Puzzle, other: Puzzle, viewer: Int?, names: [Text]) {
  require one.looks_like(other, viewer)
  claim if board(one, viewer, names) returns a and board(other, viewer, names) returns b { a == b }

  prove every strips in one.pieces() {
    if piece_of(one, viewer, strips) returns a and piece_of(other, viewer, strips) returns b {
      a == b
    }
  } by {
    block_tells_nothing(one, other, viewer, strips)
  }
}
