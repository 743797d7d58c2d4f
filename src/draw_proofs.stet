// Two puzzles that look alike to a viewer are drawn alike for them, byte for byte.
part of draw

// That includes a strip's width, which comes only from the rows that the viewer can see.
proof fn strip_tells_nothing(one: Puzzle, other: Puzzle, viewer: Int?, strip: Int) {
  require one.looks_like(other, viewer)
  claim if bare_strip(one, viewer, strip) returns a and bare_strip(other, viewer, strip) returns b {
    a == b
  }

  prove if rows_seen(one, viewer, strip) returns a and rows_seen(other, viewer, strip) returns b {
    a == b
  }
}

proof fn frame_tells_nothing(one: Puzzle, other: Puzzle, viewer: Int?, strips: [Int]) {
  require one.looks_like(other, viewer)
  claim if framed_strips(one, viewer, strips) returns a
      and framed_strips(other, viewer, strips) returns b {
    a == b
  }

  prove every strip in strips {
    if bare_strip(one, viewer, strip) returns a and bare_strip(other, viewer, strip) returns b {
      a == b
    }
  } by {
    strip_tells_nothing(one, other, viewer, strip)
  }
}

pub proof fn strips_tell_nothing(one: Puzzle, other: Puzzle, viewer: Int?, strips: [Int]) {
  require one.looks_like(other, viewer)
  claim if edge_to_edge(one, viewer, strips) returns a
      and edge_to_edge(other, viewer, strips) returns b {
    a == b
  }

  frame_tells_nothing(one, other, viewer, strips)
}

pub proof fn board_tells_nothing(one: Puzzle, other: Puzzle, viewer: Int?, names: [Text]) {
  require one.looks_like(other, viewer)
  claim if board(one, viewer, names) returns a and board(other, viewer, names) returns b { a == b }

  prove every strips in one.pieces() {
    if piece_of(one, viewer, strips) returns a and piece_of(other, viewer, strips) returns b {
      a == b
    }
  } by {
    frame_tells_nothing(one, other, viewer, strips)
  }
}
