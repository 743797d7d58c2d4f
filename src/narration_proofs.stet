// Two matches that look alike to a viewer are narrated alike for them, byte for byte.
part of narration

pub proof fn status_tells_nothing(one: Game, other: Game, viewer: Int?, names: [Text]) {
  require one.looks_like(other, viewer)
  claim if prompt(one, names, viewer) returns a and prompt(other, names, viewer) returns b {
    a == b
  }

  claim if progress(one) returns a and progress(other) returns b { a == b }
  claim if reminder(one) returns a and reminder(other) returns b { a == b }
  claim finale(one) is none

  if one.question is some(open) {
    quote_tells_nothing(one, other, viewer, [open.strip], open.row)
  }
}

proof fn pieces_tell_nothing(one: Game, other: Game, viewer: Int?, strips: [Int]) {
  require one.looks_like(other, viewer)
  claim if pieces_with(one, viewer, strips) returns a
      and pieces_with(other, viewer, strips) returns b {
    a == b
  }

  draw.strips_tell_nothing(
    one.puzzle,
    other.puzzle,
    viewer,
    with_neighbors(strips, one.puzzle.pieces()),
  )
}

proof fn quote_tells_nothing(one: Game, other: Game, viewer: Int?, strips: [Int], row: Int) {
  require one.looks_like(other, viewer)
  claim if quote(one, strips, row) returns a and quote(other, strips, row) returns b { a == b }
}

pub proof fn event_tells_nothing(
  one: Game,
  other: Game,
  viewer: Int?,
  names: [Text],
  event: Event,
) {
  require one.looks_like(other, viewer)
  claim if describe(event, one, names, viewer) returns a
      and describe(event, other, names, viewer) returns b {
    a == b
  }

  match event {
    :was_read(_, strip, row) | :asked(_, strip, row) =>
      quote_tells_nothing(one, other, viewer, [strip], row)
    :offered(_, strip, follows, row) =>
      quote_tells_nothing(one, other, viewer, [follows, strip], row)
    :proposed(_, :tape(left, right)) => pieces_tell_nothing(one, other, viewer, [left, right])
    :proposed(_, :submit(_)) =>
      draw.strips_tell_nothing(one.puzzle, other.puzzle, viewer, one.puzzle.layout)
    :judged(left, _, _) => pieces_tell_nothing(one, other, viewer, [left])
    else => {}
  }
}
