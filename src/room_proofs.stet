// The answer to `look` or `layout` doesn't depend on what's hidden from the one who asks.
part of room

pub proof fn look_tells_nothing(one: Room, other: Room, viewer: Int?, view: View) {
  require one.players == other.players
  require one.game is some(first)
    and other.game is some(second)
    and first.looks_like(second, viewer)
  claim if one.look(viewer, view) returns a and other.look(viewer, view) returns b { a == b }
  claim if one.look(viewer, view) fails refused {
    other.look(viewer, view) fails again and again == refused
  }

  if one.game is some(first) and other.game is some(second) {
    if view is :strips(strips) {
      draw.strips_tell_nothing(first.puzzle, second.puzzle, viewer, strips)
    }

    draw.strips_tell_nothing(first.puzzle, second.puzzle, viewer, first.puzzle.layout)
    draw.board_tells_nothing(first.puzzle, second.puzzle, viewer, one.names())
    narration.status_tells_nothing(first, second, viewer, one.names())
  }
}
