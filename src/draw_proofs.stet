// Two puzzles that look alike to a viewer are drawn alike for them, byte for byte.
part of draw

// That includes a strip's width, which comes only from the rows that the viewer can see.
proof fn strip_tells_nothing(one: Puzzle, other: Puzzle, viewer: Int?, strip: Int) {
  require one.looks_like(other, viewer)
  claim if strip_block(one, viewer, strip) returns a
      and strip_block(other, viewer, strip) returns b {
    a == b
  }

  prove if rows_seen(one, viewer, strip) returns a and rows_seen(other, viewer, strip) returns b {
    a == b
  }
}

proof fn block_tells_nothing(one: Puzzle, other: Puzzle, viewer: Int?, strips: [Int]) {
  require one.looks_like(other, viewer)
  claim if block_of(one, viewer, strips) returns a and block_of(other, viewer, strips) returns b {
    a == b
  }

  prove every strip in strips {
    if strip_block(one, viewer, strip) returns a and strip_block(other, viewer, strip) returns b {
      a == b
    }
  } by {
    strip_tells_nothing(one, other, viewer, strip)
  }
}

pub proof fn strips_tell_nothing(one: Puzzle, other: Puzzle, viewer: Int?, strips: [Int]) {
  require one.looks_like(other, viewer)
  claim if edge_to_edge(one, viewer, strips) returns a
      and edge_to_edge(other, viewer, strips) returns b {
    a == b
  }

  block_tells_nothing(one, other, viewer, strips)
}

pub proof fn board_tells_nothing(one: Puzzle, other: Puzzle, viewer: Int?, names: [Text]) {
  require one.looks_like(other, viewer)
  claim if board(one, viewer, names) returns a and board(other, viewer, names) returns b { a == b }

  prove every strips in one.pieces() {
    if piece_of(one, viewer, strips) returns a and piece_of(other, viewer, strips) returns b {
      a == b
    }
  } by {
    block_tells_nothing(one, other, viewer, strips)
  }
}
