import random
import ./refusal { Refusal }
import ./samples { page_of }

// Each player holds two strips of one column: seat 0 has strips 0 and 1, and so on.
fn new_game(players: Int = 3, turn_limit: TurnLimit? = none) -> Game {
  var rng = random.new(1)
  text = "{"abcdefghijkl"[..2 * players]}\n{"ABCDEFGHIJKL"[..2 * players]}"
  Game(puzzle.deal(page_of(text), players, edit rng), turn_limit)
}

test "turns go round the table" {
  var game = new_game()
  expect game.play(1, :pass) fails Refusal { reason: "It isn't your turn." }
  expect game.play(0, :read_out(1, 1)) == :was_read(0, 1, 1)
  expect game.play(1, :pass) == :passed(1)
  expect game.skip_turn() == :passed(2)
  expect game.turn == 0 and game.turns_taken == 3
}

test "a player reads a new row of their own, and a mistake doesn't cost the turn" {
  var game = new_game()
  expect game.play(0, :read_out(2, 0)) fails Refusal { reason: "That isn't your strip." }
  expect game.play(0, :read_out(6, 0)) fails Refusal { reason: "There's no such strip." }
  expect game.play(0, :read_out(0, each(-1, 2))) fails Refusal { reason: "The rows are 1 to 2." }
  _ = game.play(0, :read_out(0, 0))
  for _ in 0..2 { _ = game.skip_turn() }
  expect game.play(0, :read_out(0, 0)) fails Refusal { reason: "Everyone already knows that row." }
}

test "each other player may answer a question once, out of turn" {
  var game = new_game()
  expect game.play(0, :ask(0, 1)) fails Refusal { reason: "That row hasn't been read out yet." }
  expect game.play(1, :offer(2, 1)) fails Refusal { reason: "No question is open." }
  _ = game.play(0, :read_out(0, 1))
  expect game.play(1, :ask(0, 1)) == :asked(1, 0, 1)

  expect game.play(0, :offer(0, 1)) fails Refusal { reason: "A strip can't continue itself." }
  expect game.play(0, :offer(4, 1)) fails Refusal { reason: "That isn't your strip." }
  expect game.play(0, :offer(1, 1)) == :offered(0, 1, 0, 1)
  expect game.play(0, :offer(1, 1)) fails Refusal {
    reason: "You've had your say on this question.",
  }

  expect game.play(1, :offer(2, 1)) fails Refusal {
    reason: "You've had your say on this question.",
  }

  expect game.turn == 2
  expect game.puzzle.read_aloud == Set.of([(0, 1), (1, 1)])
}

fn Game.strip_with(self, character: Str) -> Int {
  strips = List.filled_by(@puzzle.strip_count(), strip => strip)
  strips.first_where(strip => @puzzle.row_seen_by(@puzzle.holder(strip), strip, 0) == [character])
    else panic("no such strip")
}

fn Game.taping(self, left: Str, right: Str) -> Move {
  :propose(:tape(@strip_with(left), @strip_with(right)))
}

// A vote that names the open proposal.
fn Game.voting(self, is_in_favor: Bool) -> Move { :vote(is_in_favor, @ballot?.motion) }

// The player whose turn it is makes the proposal, and everyone agrees.
fn Game.carry(edit self, proposal: Move) -> Event? {
  _ = @play(@turn, proposal)
  for seat in 0..@puzzle.players { _ = @play(seat, @voting(true)) }
  @advance(List.filled(@puzzle.players, true))
}

test "a join is tried once more than half agree, and a tie drops it" {
  var game = new_game(4)
  everyone = [true; 4]
  expect game.play(1, :vote(true, :resign)) fails Refusal { reason: "There's nothing to vote on." }
  _ = game.play(0, game.taping("a", "b"))
  expect game.play(0, :read_out(0, 0)) fails
  for _ in 0..2 { _ = game.play(1, game.voting(true)) }
  _ = game.play(2, game.voting(false))
  expect game.advance(everyone) is none

  is_in_favor = each(true, false)
  _ = game.play(3, game.voting(is_in_favor))
  expect (game.advance(everyone) == :voted_down) == not is_in_favor
  expect game.puzzle.is_taped(game.strip_with("a")) == is_in_favor
  expect game.turn == 1 and game.ballot is none and game.puzzle.tape == 3
}

test "passing withdraws a proposal" {
  var game = new_game()
  _ = game.play(0, game.taping("a", "b"))
  late = game.voting(true)
  _ = game.play(0, :pass)
  expect game.play(1, late) fails Refusal { reason: "There's nothing to vote on." }
}

test "a join that anyone can see is impossible is refused for free" {
  var game = new_game()
  expect game.carry(game.taping("a", "b")) is some(:judged(_, _, :taped))
  expect game.carry(game.taping("d", "c")) is some(:judged(_, _, :wrong))
  (left, right, reason) = each(
    ("a", "c", "That strip's right edge is already taped."),
    ("c", "b", "That strip's left edge is already taped."),
    ("b", "a", "That would roll the page into a tube."),
    ("c", "c", "That would roll the page into a tube."),
    ("d", "c", "That join has been tried, and was wrong."),
  )
  expect game.play(2, game.taping(left, right)) fails Refusal { reason: told } and told == reason
  expect game.turn == 2 and game.puzzle.tape == 2
}

test "a dead end keeps the turn and the tape" {
  var rng = random.new(1)
  var game = Game(puzzle.deal(page_of("abcb"), 4, edit rng), 2)
  (a, b, c) = (game.strip_with("a"), game.strip_with("b"), game.strip_with("c"))
  twin = 0 + 1 + 2 + 3 - a - b - c
  _ = game.carry(:propose(:tape(a, b)))
  expect game.carry(:propose(:tape(twin, c))) == :judged(twin, c, :dead_end)
  expect game.turn == 1 and game.ballot is none and game.puzzle.tape == 2
  expect game.turns_left() == 1
}

test "a player who is away misses their turns, and their vote isn't waited for" {
  var game = new_game(4)
  _ = game.play(0, game.taping("a", "b"))
  _ = game.play(3, game.voting(true))
  present = [true, false, true, true]
  expect game.advance(present) is some(:judged(_, _, :taped))
  expect game.advance([false; 4]) is none
  expect game.advance(present) == :was_away(1)
  expect game.advance(present) is none and game.turn == 2
}

test "a voter who leaves still counts, and a proposal that everyone leaves is dropped" {
  var game = new_game(4)
  _ = game.play(0, game.taping("a", "b"))
  _ = game.play(3, game.voting(true))
  expect game.advance([true; 4]) is none
  expect game.advance([true, false, true, true]) is none
  expect game.advance([false; 4]) == :voted_down
  expect game.advance([false; 4]) is none and game.turn == 1 and game.turns_taken == 1
}

test "a question closes when its strip's right edge is taped, and not for any other join" {
  var game = new_game()
  (asked, answer) = (game.strip_with("b"), game.strip_with("e"))
  while game.turn != game.puzzle.holder(asked) { _ = game.skip_turn() }
  _ = game.play(game.turn, :read_out(asked, 1))
  answerer = game.puzzle.holder(answer)
  if game.turn == answerer { _ = game.skip_turn() }
  _ = game.play(game.turn, :ask(asked, 1))

  (left, right) = each(("b", "c"), ("a", "b"), ("c", "d"), ("b", "d"))
  _ = game.carry(game.taping(left, right))
  if (left, right) == ("b", "c") {
    expect game.play(answerer, :offer(answer, 1)) fails Refusal { reason: "No question is open." }
    expect not game.is_public(answer, 1)
  } else {
    expect game.play(answerer, :offer(answer, 1)) == :offered(answerer, answer, asked, 1)
  }
}

test "the last turn can be a join, and after it the team can only pass or end the match" {
  var game = new_game(turn_limit: 2)
  _ = game.skip_turn()
  expect game.carry(game.taping("a", "b")) is some(:judged(_, _, :taped))
  for _ in 0..4 {
    expect game.turns_left() == 0 and game.advance([true; 3]) is none
    expect game.play(game.turn, game.taping("b", "c")) fails Refusal { reason }
      and reason.starts_with("No turns are left.")
    _ = game.play(game.turn, :pass)
  }

  _ = game.carry(:propose(each(:resign, :submit)))
  expect game.puzzle.ending() is not none and game.turns_taken == 7
}
