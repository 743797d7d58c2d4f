// The rules of a match: whose turn it is, and what each move does. game_refusals says when a move
// is refused and why, and game_steps moves the match on between moves. What happens is returned as
// an Event, for narration to word.
part game_refusals, game_steps, game_proofs

import ./ballot { Ballot, Motion, Proposal, has_majority, is_blocked }
import ./hints
import ./puzzle { Puzzle, Verdict }
import ./refusal { Refusal, refuse }

pub const max_turn_limit = 999

pub type TurnLimit = Int where 1 <= it <= max_turn_limit

// An offer names its row, and a vote its proposal, since another may be open by the time that it
// arrives. One that names none is still a move, so that its refusal can say what to type.
pub type Move =
  | read_out(strip: Int, row: Int)
  | ask(strip: Int, row: Int)
  | propose(Proposal)
  | pass
  | offer(strip: Int, row: Int?)
  | vote(is_in_favor: Bool, motion: Motion?)
  | lay(strips: List<Int>)
  | undo

// What happened, for the table to be told.
pub type Event =
  | was_read(seat: Int, strip: Int, row: Int)
  | asked(seat: Int, strip: Int, row: Int)
  | offered(seat: Int, strip: Int, follows: Int, row: Int)
  | laid(seat: Int, strips: List<Int>)
  | undid(seat: Int)
  | proposed(seat: Int, motion: Motion)
  | voted(seat: Int, is_in_favor: Bool)
  | voted_down
  | resigned
  | handed_in
  | judged(left: Int, right: Int, verdict: Verdict)
  | passed(seat: Int)
  | was_away(seat: Int)

// Who can continue this row? It stays open until the next is asked, so nobody has to wait for
// answers. `spoken` has the seats that can't answer it: the asker's, and those that already have.
pub type Question { pub readonly strip: Int, pub readonly row: Int, spoken: Set<Int> }

pub type Game {
  pub readonly puzzle: Puzzle,
  pub readonly turn: Int = 0,  // a seat
  pub readonly turns_taken: Int = 0,
  pub readonly turn_limit: TurnLimit? = none,
  pub readonly ballot: Ballot? = none,
  pub readonly submits: Int = 0,  // how many have been proposed
  pub readonly wrong_joins: List<(Int, Int)> = [],
  pub readonly question: Question? = none,
}
  claim if @ballot is some(cast) { cast.votes.size == @puzzle.players }

  // Nobody is asked to give away a row to continue a strip that's already continued.
  claim if @question is some(open) { @puzzle.right_of.get(open.strip) is some(none) }

  claim every (left, right) in @wrong_joins { not @puzzle.is_on_page(left, right) }

  claim every method { identical(@puzzle.sheet, (old @puzzle).sheet) }

  // No turn is given back, and no join is voted on once the turns have run out.
  claim every method {
    @turn_limit == old @turn_limit and @turns_taken >= old @turns_taken
  }
  claim if @ballot?.motion is some(:tape(_, _)) { not @is_out_of_turns() }

  // A `submit`'s number stands for one layout. No number is used twice, and the layout stays as it
  // is until that proposal has been decided or withdrawn.
  claim if @ballot?.motion is some(:submit(number)) { number == @submits }
  claim every method {
    if @ballot?.motion is some(:submit(_)) and @ballot?.motion != (old @ballot)?.motion {
      @submits == old @submits + 1 and @puzzle.layout == (old @puzzle).layout
    } else {
      @submits == old @submits
    }
  }

  claim every method except [try_join] {
    if (old @ballot)?.motion is some(:submit(_)) { @puzzle.layout == (old @puzzle).layout }
  }

// True if the two differ only in what's hidden from this viewer.
pub spec fn Game.looks_like(self, other: Game, viewer: Int?) -> Bool {
  @puzzle.looks_like(other.puzzle, viewer)
    and (@turn, @turns_taken, @submits) == (other.turn, other.turns_taken, other.submits)
    and @turn_limit == other.turn_limit
    and @ballot == other.ballot
    and @wrong_joins == other.wrong_joins
    and identical(@question, other.question)
}

pub fn Game.new(take dealt: Puzzle, turn_limit: TurnLimit? = none) -> Game {
  Game { puzzle: dealt, turn_limit }
}

spec fn Game.is_out_of_turns(self) -> Bool { @turn_limit is some(limit) and @turns_taken >= limit }

// Returns none if there's no limit. Turns still go round at 0, for the team to end the match.
pub fn Game.turns_left(self) -> Int? { max((try @turn_limit) - @turns_taken, 0) }

// Makes one player's move, or refuses it. Call `advance` afterward, to count any votes.
pub fn Game.play(edit self, seat: Int, move: Move) -> Event {
  require @puzzle.ending() is none

  // Every move
  // ----------

  // A refused move changes nothing.
  claim if fails { identical(self, old self) }

  // Only `lay` and `undo` change the layout, and they change nothing else. Any other move can only
  // change the puzzle by reading out a row. So no move tapes anything or ends the match by itself.
  claim if move is :lay(_) | :undo {
    @puzzle.differs_only_in_layout(old @puzzle)
      and identical(self, Game { ..old self, puzzle: @puzzle })
  } else {
    @puzzle.differs_only_in_reading(old @puzzle)
  }

  // Turns
  // -----

  // Nobody moves out of turn, except to answer, to vote or to rearrange the layout.
  claim if move is :offer(_, _) | :vote(_, _) | :lay(_) | :undo {
    @turn == old @turn
  } else {
    fails or seat == old @turn
  }

  // Reading, asking and passing each use a turn, and hand it to the next seat. No other move does.
  claim if succeeds and move is :read_out(_, _) | :ask(_, _) | :pass {
    @turn == (seat + 1) % @puzzle.players and @turns_taken == old @turns_taken + 1
  } else {
    @turns_taken == old @turns_taken
  }

  // On their turn, a player can always pass.
  claim if move is :pass and seat == old @turn { succeeds and @ballot is none }

  // When no turns are left, nobody reads, asks or proposes a join.
  claim if (old self).is_out_of_turns()
      and move is :read_out(_, _) | :ask(_, _) | :propose(:tape(_, _)) {
    fails
  }

  // Reading out
  // -----------

  // On their turn, a player can read a hidden row of their own, unless they've made a proposal or
  // no turns are left.
  claim if move is :read_out(strip, row)
      and seat == old @turn
      and old @ballot is none
      and not (old self).is_out_of_turns()
      and (old @puzzle).has_strip(strip)
      and 0 <= row < @puzzle.row_count
      and (old @puzzle).holder(strip) == seat
      and not (old @puzzle).is_taped(strip) {
    @puzzle.read_aloud.has((strip, row))
  }

  // A row only becomes known when its holder names it, to read it or to answer a question about it.
  claim every strip: Int {
    every row: Int {
      if @puzzle.read_aloud.has((strip, row)) and not (old @puzzle).read_aloud.has((strip, row)) {
        (old @puzzle).holder(strip) == seat
          and (move == :read_out(strip, row)
            or (move == :offer(strip, row) and (old @question)?.row == row))
      }
    }
  }

  // The table is told of each row that becomes known.
  claim every known in @puzzle.read_aloud {
    (old @puzzle).read_aloud.has(known)
      or (succeeds
        and result is :was_read(_, strip, row) | :offered(_, strip, _, row)
        and known == (strip, row))
  }

  // Proposals and votes
  // -------------------

  // The team can always propose to end the match.
  claim if move is :propose(:submit | :resign) and seat == old @turn and old @ballot is none {
    succeeds
  }

  // Nothing that we've taped or tried stops us from proposing a join that would help to finish.
  claim if move is :propose(:tape(left, right))
      and seat == old @turn
      and old @ballot is none
      and not (old self).is_out_of_turns()
      and (old @puzzle).can_finish_with(left, right)
      and (old @puzzle).right_of[left] != right {
    succeeds
  }

  // What's put to the vote is what was proposed.
  claim if move is :propose(proposal) and succeeds {
    @ballot is some(now) and now.motion.is_for(proposal) and now.votes[seat] == :cast(true)
  }

  // Anyone can vote on an open proposal, and that leaves the other votes as they were.
  claim if move is :vote(is_in_favor, named)
      and old @ballot is some(before)
      and named == before.motion {
    succeeds
      and @ballot is some(now)
      and now.votes == before.votes.with_item_at(seat, :cast(is_in_favor))
  }

  // Any other vote is refused.
  claim if move is :vote(_, named) and succeeds {
    old @ballot is some(before) and named == before.motion
  }

  // No move casts anyone else's vote, and a vote is only ever counted for the proposal that it
  // named.
  claim if @ballot is some(now) {
    every voter, vote in now.votes {
      (vote is :not_a_voter and move is :propose(_))
        or (voter == seat and vote is :cast(is_in_favor) and move == :vote(is_in_favor, now.motion))
        or (voter == seat and move is :propose(proposal) and now.motion.is_for(proposal))
        or (old @ballot is some(before)
          and before.motion == now.motion
          and before.votes.get(voter) == some(vote))
    }
  }

  // The layout
  // ----------

  // A `lay` that moves something is remembered, in place of the oldest if there are 10 already.
  claim if move is :lay(_) {
    before = old @puzzle
    if @puzzle.layout == before.layout {
      @puzzle.earlier_layouts == before.earlier_layouts
    } else {
      @puzzle.earlier_layouts == before.earlier_layouts.last_items(9) + [before.layout]
    }
  }

  // Anyone can go back to the latest layout that's remembered, unless a `submit` is open.
  claim if move is :undo {
    remembered = (old @puzzle).earlier_layouts
    succeeds == (not remembered.is_empty() and (old @ballot)?.motion is not some(:submit(_)))
      and (fails or @puzzle.earlier_layouts + [@puzzle.layout] == remembered)
  }

  match move {
    :read_out(strip, row) => @read_out(seat, strip, row)
    :ask(strip, row) => @ask(seat, strip, row)
    :offer(strip, row) => @offer(seat, strip, row)
    :propose(proposal) => @propose(seat, proposal)
    :vote(is_in_favor, motion) => @vote(seat, is_in_favor, motion)
    :pass => @pass(seat)
    :lay(strips) => @lay(seat, strips)
    :undo => @undo(seat)
  }
}

fn Game.read_out(edit self, seat: Int, strip: Int, row: Int) -> Event {
  @check_can_read(seat, strip, row)
  @puzzle.read_out(seat, strip, row)
  @end_turn()
  :was_read(seat, strip, row)
}

fn Game.ask(edit self, seat: Int, strip: Int, row: Int) -> Event {
  @check_can_ask(seat, strip, row)
  @question = Question { strip, row, spoken: Set.of([seat]) }
  @end_turn()
  :asked(seat, strip, row)
}

fn Game.offer(edit self, seat: Int, strip: Int, row: Int?) -> Event {
  @check_can_offer(seat, strip, row)
  edit question = @question else panic("an offer with no question is refused")
  question.spoken.add(seat)
  @puzzle.read_out(seat, strip, question.row)
  :offered(seat, strip, question.strip, question.row)
}

fn Game.propose(edit self, seat: Int, proposal: Proposal) -> Event {
  @check_can_propose(seat, proposal)
  motion: Motion = match proposal {
    :tape(left, right) => :tape(left, right)
    :resign => :resign
    :submit => {
      @submits += 1
      :submit(@submits)
    }
  }

  @ballot = Ballot(motion, seat, @puzzle.players)
  :proposed(seat, motion)
}

fn Game.vote(edit self, seat: Int, is_in_favor: Bool, motion: Motion?) -> Event {
  @check_can_vote(motion)
  edit ballot = @ballot else panic("a vote with no proposal is refused")
  ballot.votes[seat] = :cast(is_in_favor)
  :voted(seat, is_in_favor)
}

fn Game.pass(edit self, seat: Int) -> Event {
  @check_turn(seat)
  @skip_turn()
}

fn Game.lay(edit self, seat: Int, strips: [Int]) -> Event {
  @check_can_lay(strips)
  @puzzle.lay(strips)
  :laid(seat, strips)
}

fn Game.undo(edit self, seat: Int) -> Event {
  @check_layout_can_change()
  @puzzle.undo()
  :undid(seat)
}

// Ends the turn, and withdraws any proposal.
pub fn Game.skip_turn(edit self) -> Event {
  claim identical(@puzzle, old @puzzle) and @ballot is none

  seat = @turn
  @end_turn()
  :passed(seat)
}

fn Game.end_turn(edit self) {
  @ballot = none
  @turn = (@turn + 1) % @puzzle.players
  @turns_taken += 1
}
