// What happens between moves: a proposal that its votes decide is carried out or dropped, and a
// player who is away misses their turn.
part of game

// True if this is the event that the votes so far call for.
spec fn follows_votes(event: Event?, ballot: Ballot, present: [Bool]) -> Bool {
  if has_majority(ballot, present) {
    match ballot.motion {
      :tape(left, right) => event is some(:judged(a, b, _)) and a == left and b == right
      :resign => event is some(:resigned)
      :submit(_) => event is some(:handed_in)
    }
  } else if is_blocked(ballot, present) {
    event is some(:voted_down)
  } else {
    event is none
  }
}

// True if the event tells all that happened to the joins and the tape, and any choice to stop.
spec fn accounts_for(event: Event?, before: Puzzle, after: Puzzle) -> Bool {
  joins_agree = if event is some(:judged(left, right, :taped)) {
    after.right_of.size == before.right_of.size and every strip, neighbor in after.right_of {
      if strip == left { neighbor == right } else { neighbor == before.right_of[strip] }
    }
  } else {
    after.right_of == before.right_of
  }

  cost = if event is some(:judged(_, _, :wrong)) { 1 } else { 0 }
  endings_agree = match event {
    some(:resigned) => after.chosen_ending is some(:given_up)
    some(:handed_in) => after.chosen_ending is some(:restored | :handed_in)
    else => after.chosen_ending == before.chosen_ending
  }

  joins_agree and after.tape == before.tape - cost and endings_agree
}

// True if the votes so far carry the proposal, with nobody new to count as a voter.
pub spec fn Game.has_enough_yeses(self) -> Bool { has_majority(@ballot, []) }

pub spec fn Game.is_waiting_for(self, seat: Int) -> Bool {
  if @ballot is some(open) { open.votes.get(seat) == :undecided } else { seat == @turn }
}

// Takes the next step that needs no player, if there is one. `present` is by seat.
pub fn Game.advance(edit self, present: [Bool]) -> Event? {
  require present.size == @puzzle.players

  // The strips and the tape are only touched, or the match ended, when more than half agree.
  claim identical(@puzzle, old @puzzle) or has_majority(old @ballot, present)

  // No majority is left waiting, for someone's leaving or coming back to carry out later.
  claim @puzzle.ending() is not none or not @has_enough_yeses()

  // A proposal with a majority is always carried out, and what's done is what was voted for.
  claim if old @ballot is some(ballot) and (old @puzzle).ending() is none {
    follows_votes(result, ballot, present)
  }

  // An undecided proposal keeps its votes and its voters, whoever has left, and gains as voters
  // just those who are here. A decided one is never counted again.
  claim if result is none {
    identical(self, Game { ..old self, ballot: @ballot })
      and @ballot?.motion == (old @ballot)?.motion
  } else {
    @ballot is none
  }

  claim if @ballot is some(now) and old @ballot is some(before) and @puzzle.ending() is none {
    every seat, vote in before.votes {
      now.votes[seat] == if vote is :not_a_voter and present[seat] { :undecided } else { vote }
    }
  }

  // The table is told what really happened, and no row is read out.
  claim accounts_for(result, old @puzzle, @puzzle)
  claim @puzzle.read_aloud == (old @puzzle).read_aloud

  // A proposal that's decided uses one turn. A missed turn or a dead end is free.
  claim if result is none | some(:was_away(_) | :judged(_, _, :dead_end)) {
    @turns_taken == old @turns_taken
  } else {
    @turns_taken == old @turns_taken + 1
  }

  // Only a join that's taped moves the layout, or any that `undo` would go back to.
  claim result is some(:judged(_, _, :taped))
    or (@puzzle.layout == (old @puzzle).layout
      and @puzzle.earlier_layouts == (old @puzzle).earlier_layouts)

  // Handing the layout in ends the match, and restores the page just if it reads as the page.
  claim if result is some(:handed_in) {
    @puzzle.ending() == if (old @puzzle).layout_reads_as_page() { :restored } else { :handed_in }
  }

  // Giving up or running out of tape never does.
  claim if (old @puzzle).ending() is none and @puzzle.ending() == :restored {
    result is some(:handed_in | :judged(_, _, :taped))
  }

  // We're only told that a join is wrong, and lose tape for it, if it doesn't read correctly.
  claim if result is some(:judged(left, right, verdict)) {
    (verdict is not :wrong) == (old @puzzle).is_on_page(left, right)
  }

  // A join that we agree on is made, if there's any way to finish the page with it.
  claim if result is some(:judged(left, right, verdict))
      and (old @puzzle).can_finish_with(left, right) {
    verdict is :taped
  }

  // While anyone is here, the match only stops for the turn or the vote of someone who is.
  claim if result is none and @puzzle.ending() is none and present.has(true) {
    any seat in 0..present.size { present[seat] and @is_waiting_for(seat) }
  }

  if @puzzle.ending() is not none { return none }
  if @ballot is not none { return @count_votes(present) }
  seat = @turn
  if present[seat] or not present.has(true) { return none }
  @turn = (seat + 1) % @puzzle.players
  :was_away(seat)
}

// Carries out or drops the proposal, if the votes so far decide it.
fn Game.count_votes(edit self, present: [Bool]) -> Event? {
  require present.size == @puzzle.players

  edit ballot = @ballot else return none
  match ballot.count(present) {
    :open => return none
    :dropped => {
      @end_turn()
      return :voted_down
    }
    :carried => {}
  }

  match ballot.motion {
    :tape(left, right) => @try_join(left, right)
    :resign => {
      @puzzle.give_up()
      @end_turn()
      :resigned
    }
    :submit(_) => {
      @puzzle.hand_in()
      @end_turn()
      :handed_in
    }
  }
}

fn Game.try_join(edit self, left: Int, right: Int) -> Event {
  // allow(slow-guard): there are at most 24 strips.
  verdict = @puzzle.join(left, right)
  match verdict {
    :taped => {
      if @question?.strip == left { @question = none }
      @end_turn()
    }
    :wrong => {
      @wrong_joins.push((left, right))
      @end_turn()
    }
    :dead_end => @ballot = none  // It reads correctly, so it doesn't even cost the turn.
  }

  :judged(left, right, verdict)
}
