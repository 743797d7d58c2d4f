// The answer to `look` doesn't depend on what's hidden from the one who asks.
part of room

pub proof fn look_tells_nothing(one: Room, other: Room, viewer: Int?, strips: [Int]) {
  require one.players == other.players
  require one.game is some(first)
    and other.game is some(second)
    and first.looks_like(second, viewer)
  claim if one.look(viewer, strips) returns a and other.look(viewer, strips) returns b { a == b }
  claim if one.look(viewer, strips) fails refused {
    other.look(viewer, strips) fails again and again == refused
  }

  if one.game is some(first) and other.game is some(second) {
    draw.strips_tell_nothing(first.puzzle, second.puzzle, viewer, strips)
    draw.board_tells_nothing(first.puzzle, second.puzzle, viewer, one.names())
    narration.status_tells_nothing(first, second, viewer, one.names())
  }
}
