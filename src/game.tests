import random
import ./refusal { Refusal }
import ./samples { page_of }

// Each player holds two strips of one column: seat 0 has strips 0 and 1, and so on.
fn new_game(players: Int = 3) -> Game {
  var rng = random.new(1)
  text = "{"abcdefghijkl"[..2 * players]}\n{"ABCDEFGHIJKL"[..2 * players]}"
  Game(puzzle.deal(page_of(text), players, edit rng))
}

test "turns go round the table" {
  var game = new_game()
  expect game.play(1, :pass) fails Refusal { reason: "It isn't your turn." }
  expect game.play(0, :read_out(1, 1)) == :was_read(0, 1, 1)
  expect game.play(1, :pass) == :passed(1)
  expect game.skip_turn() == :passed(2)
  expect game.turn == 0 and game.turns_taken == 3
}

test "a player reads a new row of their own, and a mistake doesn't cost the turn" {
  var game = new_game()
  expect game.play(0, :read_out(2, 0)) fails Refusal { reason: "That isn't your strip." }
  expect game.play(0, :read_out(6, 0)) fails Refusal { reason: "There's no such strip." }
  expect game.play(0, :read_out(0, each(-1, 2))) fails Refusal { reason: "The rows are 1 to 2." }
  _ = game.play(0, :read_out(0, 0))
  for _ in 0..2 { _ = game.skip_turn() }
  expect game.play(0, :read_out(0, 0)) fails Refusal { reason: "Everyone already knows that row." }
}

test "each other player may answer a question once, out of turn" {
  var game = new_game()
  expect game.play(0, :ask(0, 1)) fails Refusal { reason: "That row hasn't been read out yet." }
  expect game.play(1, :offer(2)) fails Refusal { reason: "No question is open." }
  _ = game.play(0, :read_out(0, 1))
  expect game.play(1, :ask(0, 1)) == :asked(1, 0, 1)

  expect game.play(0, :offer(0)) fails Refusal { reason: "A strip can't continue itself." }
  expect game.play(0, :offer(4)) fails Refusal { reason: "That isn't your strip." }
  expect game.play(0, :offer(1)) == :offered(0, 1, 0, 1)
  expect game.play(0, :offer(1)) fails Refusal { reason: "You've had your say on this question." }
  expect game.play(1, :offer(2)) fails Refusal { reason: "You've had your say on this question." }
  expect game.turn == 2
  expect game.puzzle.read_aloud == Set.of([(0, 1), (1, 1)])
}
