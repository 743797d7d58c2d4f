// What can be proposed, and how its votes are counted. `present` is by seat, and says who is here.

pub type Proposal = tape(left: Int, right: Int) | resign | submit

// A proposal as the table votes on it. Each `submit` may be of another layout, so it has a number.
pub type Motion = tape(left: Int, right: Int) | resign | submit(number: Int)

pub spec fn Motion.is_for(self, proposal: Proposal) -> Bool {
  match proposal {
    :tape(left, right) => self == :tape(left, right)
    :resign => self is :resign
    :submit => self is :submit(_)
  }
}

// A proposal's voters are the players who have been here at any time since it was made.
pub type Vote = not_a_voter | undecided | cast(is_in_favor: Bool)

// A proposal by the player whose turn it is. `votes` is by seat.
pub data Ballot { motion: Motion, votes: List<Vote> }

pub type Standing = carried | dropped | open

// Counts those who are here now, and those who have been since the proposal was made.
spec fn voter_count(votes: [Vote], present: [Bool]) -> Int {
  range_list(0, votes.size).count(seat => present.get(seat) == true or votes[seat] != :not_a_voter)
}

pub spec fn has_majority(ballot: Ballot?, present: [Bool]) -> Bool {
  ballot is some(open)
    and 2 * open.votes.count(vote => vote == :cast(true)) > voter_count(open.votes, present)
}

// True if the yeses, and those who are here and have yet to vote, are half of the voters or fewer.
pub spec fn is_blocked(ballot: Ballot, present: [Bool]) -> Bool {
  votes = ballot.votes
  yet_to_vote = range_list(0, votes.size)
    .count(seat => { present.get(seat) == true and votes[seat] is not :cast(_) })

  2 * (votes.count(vote => vote == :cast(true)) + yet_to_vote) <= voter_count(votes, present)
}

// Proposing counts as a yes. The other players become voters when the votes are counted.
pub fn Ballot.new(motion: Motion, proposer: Int, players: Int) -> Ballot {
  var votes = List.filled(players, Vote.not_a_voter)
  votes[proposer] = :cast(true)
  Ballot { motion, votes }
}

// Makes voters of those who are here, and says what the votes so far come to.
pub fn Ballot.count(edit self, present: [Bool]) -> Standing {
  proved require present.size == @votes.size
  claim (result is :carried) == has_majority(old self, present)
  claim result is :carried or (result is :dropped) == is_blocked(old self, present)

  @add_voters(present)
  voters = @votes.count(vote => vote != :not_a_voter)
  yeses = @votes.count(vote => vote == :cast(true))
  yet_to_vote = List
    .filled_by(present.size, seat => seat)
    .count(seat => present[seat] and @votes[seat] == :undecided)
  if 2 * yeses > voters { return :carried }
  if 2 * (yeses + yet_to_vote) > voters { :open } else { :dropped }
}

fn Ballot.add_voters(edit self, present: [Bool]) {
  claim @votes.size == (old @votes).size and every seat, vote in old @votes {
    @votes[seat] == if vote is :not_a_voter and present[seat] { :undecided } else { vote }
  }

  for seat, edit vote in @votes {
    if present[seat] and vote is :not_a_voter { vote = :undecided }
  }
}
