// Puts a match's events into words. `names` are the players', by seat.
part narration_proofs

import ./ballot { Motion }
import ./draw { letter }
import ./game { Event, Game }
import ./hints

pub fn describe(event: Event, current: Game, names: [Text], viewer: Int?) -> Text {
  match event {
    :was_read(seat, strip, row) => "* {names[seat]} reads {quote(current, [strip], row)}"
    :asked(seat, strip, row) => "* {names[seat]} asks {question_about(current, strip, row)}"
    :offered(seat, strip, follows, row) => {
      "* {names[seat]} offers {letter(strip)}, making {quote(current, [follows, strip], row)}"
    }
    :laid(seat, strips) => {
      "* {names[seat]} lays out {draw.letters(strips)}.\n{layout_line(current)}"
    }
    :undid(seat) => "* {names[seat]} takes back a `lay`.\n{layout_line(current)}"
    :proposed(seat, motion) => {
      proposal = "* {names[seat]} proposes {wording(motion)}."
      match motion {
        :tape(left, right) => "{proposal}\n{pieces_with(current, viewer, [left, right])}"
        :resign => proposal
        :submit(_) =>
          "{proposal}\n{draw.edge_to_edge(current.puzzle, viewer, current.puzzle.layout)}"
      }
    }
    :voted(seat, is_in_favor) => "* {names[seat]} votes {if is_in_favor { "yes" } else { "no" }}."
    :voted_down => "* The proposal is voted down."
    :resigned | :handed_in => "* The proposal is carried."
    :judged(left, right, :taped) if current.puzzle.ending() is not none => {
      "* {draw.letters([left, right])} fits!"
    }
    :judged(left, right, :taped) => {
      "* {draw.letters([left, right])} fits!\n{pieces_with(current, viewer, [left])}"
    }
    :judged(left, right, :wrong) => {
      "* {draw.letters([left, right])} doesn't fit. Tape left: {current.puzzle.tape}."
    }
    :judged(left, right, :dead_end) => {
      "* {draw.letters([left, right])} reads correctly, but the page couldn't be finished that "
        + "way: an identical strip goes there. No tape is used."
    }
    :passed(seat) => "* {names[seat]} passes."
    :was_away(seat) => "* {names[seat]} is away, and misses a turn."
  }
}

// True if the match is waiting for the same thing after this event as before it.
pub fn is_aside(event: Event) -> Bool {
  event is :offered(_, _, _, _) | :laid(_, _) | :undid(_) | :voted(_, _)
}

// Says what the match is waiting for.
pub fn prompt(current: Game, names: [Text], viewer: Int?) -> Text {
  if current.ballot is some(ballot) {
    lines = hints.vote_lines(ballot.motion)
    if viewer is some(seat) and ballot.votes[seat] is not :cast(_) {
      return "* Do you agree to {wording(ballot.motion)}? Type {lines}."
    }

    return "* The players are voting on {wording(ballot.motion)}, with {lines}."
  }

  is_out_of_turns = current.turns_left() == 0
  whose = if viewer != current.turn {
    "It's {names[current.turn]}'s turn."
  } else if is_out_of_turns {
    "Your turn."
  } else {
    "Your turn: `read STRIP ROW`, `ask STRIP ROW`, `tape LEFT RIGHT` or `pass`."
  }

  line = "* {whose}{turn_count(current)}"
  if not is_out_of_turns { return line }
  "{line} A turn can only be `submit`, `resign` or `pass`. Offers and `lay` still work."
}

// A sentence to add to a line, or nothing if there's no limit.
fn turn_count(current: Game) -> Text {
  if current.turns_left() is some(left) { " Turns left: {left}." } else { "" }
}

pub fn progress(current: Game) -> Text {
  to_go = current.puzzle.pieces().size - 1
  counts = "Joins to go: {to_go}. Tape left: {current.puzzle.tape}.{turn_count(current)}"
  if current.wrong_joins.is_empty() { return counts }
  "{counts} Didn't fit: {listed(current.wrong_joins)}."
}

fn listed(pairs: [(Int, Int)]) -> Text {
  pairs.map(((left, right)) => draw.letters([left, right])).join(", ")
}

pub fn layout_line(current: Game) -> Text { "Layout: {draw.letters(current.puzzle.layout)}" }

// A line that repeats the open question, if there is one.
pub fn reminder(current: Game) -> Text? {
  open = try current.question
  "* A question is open: {question_about(current, open.strip, open.row)}"
}

// Returns none while the match goes on.
pub fn finale(current: Game) -> Text? {
  ending = try current.puzzle.ending()
  verdict = match ending {
    :restored => "The page is restored"
    :out_of_tape => "The tape has run out"
    :given_up => "The team gives up"
    :handed_in => "The attempt is handed in"
  }

  joins = current.puzzle.strip_count() - 1
  made = current.puzzle.strip_count() - current.puzzle.pieces().size
  turns = current.turns_taken.with_noun("turn", "turns")
  score = "Joins made: {made} of {joins}. Tape left: {current.puzzle.tape}."
  text = "* {verdict}, after {turns}. {score}\n{draw.outcome(current.puzzle)}"
  if ending is :restored { text } else { "{text}\n{pair_count(current)}" }
}

fn pair_count(current: Game) -> Text {
  wrong = current.puzzle.wrong_pairs() else panic("the match is over")
  pairs = current.puzzle.strip_count() - 1
  count = "Pairs right: {pairs - wrong.size} of {pairs}."
  if wrong.is_empty() { count } else { "{count} Wrong: {listed(wrong)}." }
}

fn wording(motion: Motion) -> Text {
  match motion {
    :tape(left, right) => "taping {letter(left)} to the left of {letter(right)}"
    :resign => "giving up"
    :submit(_) => "handing in the layout"
  }
}

fn question_about(current: Game, strip: Int, row: Int) -> Text {
  "who can continue {quote(current, [strip], row)}  ({hints.offer_form(row)})"
}

// Draws the strips edge to edge, each with whatever it's taped to.
fn pieces_with(current: Game, viewer: Int?, strips: [Int]) -> Text {
  draw.edge_to_edge(current.puzzle, viewer, with_neighbors(strips, current.puzzle.pieces()))
}

fn with_neighbors(strips: [Int], pieces: [List<Int>]) -> List<Int> {
  strips.flat_map(strip => pieces.filter(piece => piece.has(strip)).flat_map(piece => piece))
}

// Everyone is told the same, so this only shows what's public.
fn quote(current: Game, strips: [Int], row: Int) -> Text {
  text = draw.row_across(current.puzzle, none, strips, row)
  "{draw.letters(strips)}, row {row + 1}: |{text}|"
}
