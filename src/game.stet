// The rules of a match: whose turn it is, and what each move does. Nothing here waits or speaks.
import ./puzzle { Puzzle }
import ./refusal { refuse }

pub type Move = read_out(strip: Int, row: Int) | pass

// What happened, for the table to be told.
pub type Event = was_read(seat: Int, strip: Int, row: Int) | passed(seat: Int)

pub type Game {
  pub readonly puzzle: Puzzle,
  pub readonly turn: Int = 0,  // a seat
  pub readonly turns_taken: Int = 0,
}

pub fn Game.new(take dealt: Puzzle) -> Game { Game { puzzle: dealt } }

pub fn Game.play(edit self, seat: Int, move: Move) -> Event {
  // Nobody moves out of turn.
  claim if succeeds { seat == old @turn }

  // A row only becomes known when its holder chooses to read it.
  claim every strip: Int {
    every row: Int {
      if @puzzle.read_aloud.has((strip, row)) and not (old @puzzle).read_aloud.has((strip, row)) {
        move == :read_out(strip, row) and (old @puzzle).holder(strip) == seat
      }
    }
  }

  if seat != @turn { fail refuse("It isn't your turn.") }
  match move {
    :read_out(strip, row) => {
      @check_has_row(strip, row)
      if @is_public(strip, row) { fail refuse("Everyone already knows that row.") }
      @read_own(seat, strip, row)
      @end_turn()
      :was_read(seat, strip, row)
    }
    :pass => @skip_turn()
  }
}

pub fn Game.skip_turn(edit self) -> Event {
  seat = @turn
  @end_turn()
  :passed(seat)
}

fn Game.end_turn(edit self) {
  @turn = (@turn + 1) % @puzzle.players
  @turns_taken += 1
}

pub fn Game.check_has_strip(self, strip: Int) {
  if not @puzzle.has_strip(strip) { fail refuse("There's no such strip.") }
}

fn Game.check_has_row(self, strip: Int, row: Int) {
  @check_has_strip(strip)
  if not 0 <= row < @puzzle.row_count { fail refuse("The rows are 1 to {@puzzle.row_count}.") }
}

fn Game.is_public(self, strip: Int, row: Int) -> Bool {
  @puzzle.row_seen_by(none, strip, row) is not none
}

fn Game.read_own(edit self, seat: Int, strip: Int, row: Int) {
  if @puzzle.holder(strip) != seat { fail refuse("That isn't your strip.") }
  @puzzle.read_out(seat, strip, row)
}
