// The rules of a match: whose turn it is, and what each move does. Nothing here waits or speaks.
import ./puzzle { Puzzle }
import ./refusal { refuse }

pub type Move =
  | read_out(strip: Int, row: Int)
  | ask(strip: Int, row: Int)
  | pass
  | offer(strip: Int)

// What happened, for the table to be told.
pub type Event =
  | was_read(seat: Int, strip: Int, row: Int)
  | asked(seat: Int, strip: Int, row: Int)
  | offered(seat: Int, strip: Int, follows: Int, row: Int)
  | passed(seat: Int)

// Who can continue this row? It stays open until the next is asked, so nobody has to wait for
// answers. `spoken` has the seats that can't answer it: the asker's, and those that already have.
type Question { strip: Int, row: Int, spoken: Set<Int> }

pub type Game {
  pub readonly puzzle: Puzzle,
  pub readonly turn: Int = 0,  // a seat
  pub readonly turns_taken: Int = 0,
  question: Question? = none,
}

pub fn Game.new(take dealt: Puzzle) -> Game { Game { puzzle: dealt } }

pub fn Game.play(edit self, seat: Int, move: Move) -> Event {
  // Nobody moves out of turn, except to answer.
  claim if succeeds and move is not :offer(_) { seat == old @turn }
  claim if move is :offer(_) { @turn == old @turn }

  // A row only becomes known when its holder chooses to read it.
  claim every strip: Int {
    every row: Int {
      if @puzzle.read_aloud.has((strip, row)) and not (old @puzzle).read_aloud.has((strip, row)) {
        (old @puzzle).holder(strip) == seat
          and (move == :read_out(strip, row)
            or (move == :offer(strip) and (old @question)?.row == row))
      }
    }
  }

  match move {
    :read_out(strip, row) => @read_out(seat, strip, row)
    :ask(strip, row) => @ask(seat, strip, row)
    :pass => {
      @check_turn(seat)
      @skip_turn()
    }
    :offer(strip) => @offer(seat, strip)
  }
}

fn Game.read_out(edit self, seat: Int, strip: Int, row: Int) -> Event {
  @check_turn(seat)
  @check_has_row(strip, row)
  if @is_public(strip, row) { fail refuse("Everyone already knows that row.") }
  @read_own(seat, strip, row)
  @end_turn()
  :was_read(seat, strip, row)
}

fn Game.ask(edit self, seat: Int, strip: Int, row: Int) -> Event {
  @check_turn(seat)
  @check_has_row(strip, row)
  if not @is_public(strip, row) { fail refuse("That row hasn't been read out yet.") }
  @question = Question { strip, row, spoken: Set.of([seat]) }
  @end_turn()
  :asked(seat, strip, row)
}

fn Game.offer(edit self, seat: Int, strip: Int) -> Event {
  var question = @question else fail refuse("No question is open.")
  @check_has_strip(strip)
  if strip == question.strip { fail refuse("A strip can't continue itself.") }
  if not question.spoken.add(seat) { fail refuse("You've had your say on this question.") }
  @read_own(seat, strip, question.row)
  @question = question
  :offered(seat, strip, question.strip, question.row)
}

pub fn Game.skip_turn(edit self) -> Event {
  seat = @turn
  @end_turn()
  :passed(seat)
}

fn Game.end_turn(edit self) {
  @turn = (@turn + 1) % @puzzle.players
  @turns_taken += 1
}

fn Game.check_turn(self, seat: Int) {
  if seat != @turn { fail refuse("It isn't your turn.") }
}

pub fn Game.check_has_strip(self, strip: Int) {
  if not @puzzle.has_strip(strip) { fail refuse("There's no such strip.") }
}

fn Game.check_has_row(self, strip: Int, row: Int) {
  @check_has_strip(strip)
  if not 0 <= row < @puzzle.row_count { fail refuse("The rows are 1 to {@puzzle.row_count}.") }
}

fn Game.is_public(self, strip: Int, row: Int) -> Bool {
  @puzzle.row_seen_by(none, strip, row) is not none
}

fn Game.read_own(edit self, seat: Int, strip: Int, row: Int) {
  if @puzzle.holder(strip) != seat { fail refuse("That isn't your strip.") }
  @puzzle.read_out(seat, strip, row)
}
