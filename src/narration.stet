// Puts a match's events into words. `names` are the players', by seat.
import ./draw { letter }
import ./game { Event, Game }

pub fn describe(event: Event, current: Game, names: [Text]) -> Text {
  match event {
    :was_read(seat, strip, row) => "* {names[seat]} reads {row_label(current, strip, row)}"
    :passed(seat) => "* {names[seat]} passes."
  }
}

// Says what the match is waiting for.
pub fn prompt(current: Game, names: [Text], viewer: Int?) -> Text {
  if viewer != current.turn { return "* It's {names[current.turn]}'s turn." }
  "* Your turn: `read STRIP ROW` or `pass`."
}

// Everyone is told the same, so this only shows what's public.
fn row_label(current: Game, strip: Int, row: Int) -> Text {
  "{letter(strip)}, row {row + 1}: |{draw.row_text(current.puzzle, none, strip, row)}|"
}
