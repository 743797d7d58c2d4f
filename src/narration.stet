// Puts a match's events into words. `names` are the players', by seat.
import ./draw { letter }
import ./game { Event, Game }

pub fn describe(event: Event, current: Game, names: [Text]) -> Text {
  match event {
    :was_read(seat, strip, row) => "* {names[seat]} reads {quote(current, [strip], row)}"
    :asked(seat, strip, row) => {
      "* {names[seat]} asks who can continue {quote(current, [strip], row)}  (`offer STRIP`)"
    }
    :offered(seat, strip, follows, row) => {
      "* {names[seat]} offers {letter(strip)}, making {quote(current, [follows, strip], row)}"
    }
    :passed(seat) => "* {names[seat]} passes."
  }
}

// True if the match is waiting for the same thing after this event as before it.
pub fn is_aside(event: Event) -> Bool { event is :offered(_, _, _, _) }

// Says what the match is waiting for.
pub fn prompt(current: Game, names: [Text], viewer: Int?) -> Text {
  if viewer != current.turn { return "* It's {names[current.turn]}'s turn." }
  "* Your turn: `read STRIP ROW`, `ask STRIP ROW` or `pass`."
}

// Everyone is told the same, so this only shows what's public.
fn quote(current: Game, strips: [Int], row: Int) -> Text {
  text = strips.map(strip => draw.row_text(current.puzzle, none, strip, row)).join("")
  "{draw.letters(strips)}, row {row + 1}: |{text}|"
}
