// Proves that hidden rows and the strips' true order make no difference to the course of a match,
// other than by a join's verdict, and that `undo` takes back a `lay`. Nothing calls this code.
//
// These rules are about calls that edit a match, which a claim can't make. So each proof is an
// ordinary function that makes the calls and returns whether the rule held, and `claim result` has
// the prover show that it always does. If the rule uses a spec function such as `looks_like`, which
// code can't call, the result has to be a `ProofOnly<Bool>` (`stet doc PROVE-MORE.two`).
part of game

// A refusal is caught and kept as a value, so that two matches' refusals can be compared.
type Outcome = accepted(Event) | refused(Refusal)

fn outcome_of(edit current: Game, seat: Int, move: Move) -> Outcome {
  :accepted(current.play(seat, move) catch refused { return :refused(refused) })
}

// A `lay` has the same event or the same refusal in two matches that look alike, and they still do.
fn lay_tells_nothing(
  edit one: Game,
  edit other: Game,
  viewer: Int?,
  seat: Int,
  strips: [Int],
) -> ProofOnly<Bool> fails nothing {
  proved require one.looks_like(other, viewer)
  claim result

  // Either match refuses the strips that are named just if the other does, in the same words.
  prove if one.check_can_line_up(strips) fails refused {
    other.check_can_line_up(strips) fails again and again == refused
  }

  prove if other.check_can_line_up(strips) fails refused {
    one.check_can_line_up(strips) fails again and again == refused
  }

  first = outcome_of(edit one, seat, :lay(strips))
  second = outcome_of(edit other, seat, :lay(strips))
  prove first == second
  prove one.puzzle.layout == other.puzzle.layout
  proof_only(first == second and one.looks_like(other, viewer))
}

// So does an `undo`.
fn undo_tells_nothing(edit one: Game, edit other: Game, viewer: Int?, seat: Int) -> ProofOnly<Bool>
    fails nothing {
  proved require one.looks_like(other, viewer)
  claim result

  first = outcome_of(edit one, seat, :undo)
  second = outcome_of(edit other, seat, :undo)
  proof_only(first == second and one.looks_like(other, viewer))
}

// Anyone's move has the same event or the same refusal in two matches that look alike. They still
// look alike afterward, unless it read out a row in which they differ.
pub fn move_tells_nothing(
  edit one: Game,
  edit other: Game,
  viewer: Int?,
  seat: Int,
  move: Move,
) -> ProofOnly<Bool> fails nothing {
  proved require one.looks_like(other, viewer)
  claim result

  // The steps below rest on a move changing the puzzle only by reading out a row. `lay` and `undo`
  // change the layout instead, so each has a proof of its own.
  if move is :lay(strips) {
    return lay_tells_nothing(edit one, edit other, viewer, seat, strips)
  }

  if move is :undo {
    return undo_tells_nothing(edit one, edit other, viewer, seat)
  }

  spec one_before = one.puzzle
  spec other_before = other.puzzle
  first = outcome_of(edit one, seat, move)
  second = outcome_of(edit other, seat, move)
  prove first == second by { cases move }
  prove (one.turn, one.turns_taken) == (other.turn, other.turns_taken) by { cases move }
  prove one.ballot == other.ballot by { cases move }
  prove identical(one.question, other.question) by { cases move }
  prove identical(one.puzzle.read_aloud, other.puzzle.read_aloud) by { cases move }
  spec read_a_difference = first is :accepted(:was_read(_, strip, row) | :offered(_, strip, _, row))
    and not one.puzzle.has_same_row(other.puzzle, strip, row)
  prove if not read_a_difference { one.puzzle.looks_like(other.puzzle, viewer) } by {
    puzzle.reading_keeps_likeness(one_before, other_before, one.puzzle, other.puzzle, viewer)
  }

  proof_only(first == second and (read_a_difference or one.looks_like(other, viewer)))
}

// Votes are counted alike too. Only the verdict on a join that was agreed can differ, and only that
// can make the layouts differ. This rule needs no spec function, so it returns a plain Bool.
pub fn step_tells_only_verdict(edit one: Game, edit other: Game, present: [Bool]) -> Bool
    fails nothing {
  proved require one.looks_like(other, none)
  claim result

  (first, second) = (one.advance(present), other.advance(present))
  if first == second {
    return one.puzzle.layout == other.puzzle.layout
      and one.puzzle.earlier_layouts == other.puzzle.earlier_layouts
  }

  first is some(:judged(a, b, _)) and second is some(:judged(c, d, _)) and (a, b) == (c, d)
}

// After a `lay` that moves something, anyone's `undo` is accepted, and leaves the match just as it
// was, but for what it remembers.
pub fn undo_takes_back_lay(
  edit current: Game,
  seat: Int,
  strips: [Int],
  undoer: Int,
) -> ProofOnly<Bool> fails nothing {
  claim result

  spec before = current
  _ = outcome_of(edit current, seat, :lay(strips))
  spec has_moved = current.puzzle.layout != before.puzzle.layout
  undone = outcome_of(edit current, undoer, :undo)
  proof_only(
    not has_moved
      or (undone == :accepted(:undid(undoer))
        and current.puzzle.layout == before.puzzle.layout
        and current.puzzle.differs_only_in_layout(before.puzzle)
        and identical(current, Game { ..before, puzzle: current.puzzle }))
  )
}
