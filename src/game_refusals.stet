// The checks that a move has to pass, and what its sender is told if it doesn't. A refusal is free,
// so none may depend on anything that's hidden.
part of game

fn Game.check_can_read(self, seat: Int, strip: Int, row: Int) {
  @check_can_use_turn(seat)
  @check_has_turns_left()
  @check_has_row(strip, row)
  if @is_public(strip, row) { fail refuse("Everyone already knows that row.") }
  @check_holds(seat, strip)
}

fn Game.check_can_ask(self, seat: Int, strip: Int, row: Int) {
  @check_can_use_turn(seat)
  @check_has_turns_left()
  @check_has_row(strip, row)
  if not @is_public(strip, row) { fail refuse("That row hasn't been read out yet.") }
  @check_right_edge_is_free(strip)
}

fn Game.check_can_offer(self, seat: Int, strip: Int, row: Int?) {
  question = @question else fail refuse("No question is open.")
  if row != question.row {
    form = hints.offer_form(question.row)
    fail refuse("An offer has to name the open question's row. Type {form}.")
  }

  @check_has_strip(strip)
  if strip == question.strip { fail refuse("A strip can't continue itself.") }
  if question.spoken.has(seat) { fail refuse("You've had your say on this question.") }
  @check_holds(seat, strip)
}

fn Game.check_can_propose(self, seat: Int, proposal: Proposal) {
  @check_can_use_turn(seat)
  if proposal is :tape(left, right) {
    @check_has_turns_left()
    @check_can_touch(left, right)
  }
}

fn Game.check_can_touch(self, left: Int, right: Int) {
  claim if @puzzle.can_finish_with(left, right) and @puzzle.right_of[left] != right { succeeds }

  proof puzzle.good_join_is_open(@puzzle, left, right)
  @check_has_strip(left)
  @check_has_strip(right)
  @check_right_edge_is_free(left)
  if @puzzle.right_of.has(right) { fail refuse("That strip's left edge is already taped.") }
  if @puzzle.pieces().any(piece => piece.has(left) and piece.has(right)) {
    fail refuse("That would roll the page into a tube.")
  }

  if @wrong_joins.has((left, right)) { fail refuse("That join has been tried, and was wrong.") }
}

fn Game.check_can_vote(self, motion: Motion?) {
  open = @ballot?.motion else fail refuse("There's nothing to vote on.")
  if motion != open {
    fail refuse("A vote has to name the open proposal. Type {hints.vote_lines(open)}.")
  }
}

// `layout.laid` also refuses an order that would part or reorder what's taped.
fn Game.check_can_lay(self, strips: [Int]) {
  @check_layout_can_change()
  if strips.size < 2 { fail refuse("Name at least two strips, as in `lay C F A`.") }
  @check_can_line_up(strips)
}

fn Game.check_layout_can_change(self) {
  if @ballot?.motion is some(:submit(_)) {
    fail refuse("The layout can't change while the team votes on handing it in.")
  }
}

fn Game.check_turn(self, seat: Int) {
  if seat != @turn { fail refuse("It isn't your turn.") }
}

fn Game.check_can_use_turn(self, seat: Int) {
  @check_turn(seat)
  if @ballot is not none {
    fail refuse("Your proposal is being voted on. `pass` withdraws it.")
  }
}

fn Game.check_has_turns_left(self) {
  if @turns_left() == 0 {
    fail refuse("No turns are left. You can `submit`, `resign` or `pass`.")
  }
}

fn Game.check_right_edge_is_free(self, strip: Int) {
  if @puzzle.right_of[strip] is not none {
    fail refuse("That strip's right edge is already taped.")
  }
}

pub fn Game.check_can_line_up(self, strips: [Int]) {
  for strip in strips { @check_has_strip(strip) }
  if Set.of(strips).size < strips.size { fail refuse("A strip can't be in two places.") }
}

fn Game.check_has_strip(self, strip: Int) {
  if not @puzzle.has_strip(strip) { fail refuse("There's no such strip.") }
}

fn Game.check_has_row(self, strip: Int, row: Int) {
  @check_has_strip(strip)
  if not 0 <= row < @puzzle.row_count { fail refuse("The rows are 1 to {@puzzle.row_count}.") }
}

fn Game.is_public(self, strip: Int, row: Int) -> Bool {
  @puzzle.row_seen_by(none, strip, row) is not none
}

fn Game.check_holds(self, seat: Int, strip: Int) {
  if @puzzle.holder(strip) != seat { fail refuse("That isn't your strip.") }
}
