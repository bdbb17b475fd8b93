// The contests of an election, with their reported results.
import json { Json }
import ./names { Name }

pub const max_ballots = 5_000_000
pub const max_contests = 50
pub const max_candidates = 50

pub type Votes = Int where 0 <= it <= max_ballots
pub data Candidate { name: Name, votes: Votes }

// The `seats` candidates with the most votes win, and a voter may mark that many.
pub data Contest { name: Name, seats: Int = 1, candidates: List<Candidate> }
  where 1 <= seats < candidates.size <= max_candidates,
    "needs at least one seat, more candidates than seats, and at most 50 candidates"

pub Contest is Json

pub type Contests = List<Contest> where 1 <= it.size <= max_contests, "must have 1 to 50 contests"

pub fn have_distinct_names(contests: [Contest]) -> Bool {
  names.are_distinct(contests.map(contest => contest.name))
    and contests.all(contest => names.are_distinct(contest.candidates.map(each => each.name)))
}

// A candidate's position in their contest's list.
pub type CandidateIndex = Int where 0 <= it < max_candidates

// `margin` is the winner's lead in votes over the strongest loser. It's 0 for a tie.
pub data Winner { candidate: CandidateIndex, margin: Votes }
pub data Standings { winners: List<Winner>, losers: List<CandidateIndex> }

// Who was reported to win. Of candidates who tie for the last seat, the first listed counts as
// the winner, with a margin of 0.
pub fn Contest.standings(self) -> Standings {
  claim result.winners.size == @seats
  claim result.losers.size == @candidates.size - @seats

  // Every candidate is a winner or a loser, and is listed once.
  claim is_permutation(
    result.winners.map(winner => Int(winner.candidate)) + result.losers.map(loser => Int(loser)),
    range_list(0, @candidates.size),
  )

  // No loser has more votes than a winner, and a margin is the lead over the closest of them.
  claim every winner in result.winners {
    every loser in result.losers { 0 <= winner.margin <= @lead(winner.candidate, loser) }
      and any loser in result.losers { winner.margin == @lead(winner.candidate, loser) }
  }

  var ranking = List<CandidateIndex>()
  for candidate in 0..@candidates.size { ranking.push(candidate) }
  ranking.sort_by(candidate => -@candidates[candidate].votes)

  runner_up = @candidates[ranking[@seats]]
  winners = ranking[..@seats].map(candidate => {
    Winner { candidate, margin: @candidates[candidate].votes - runner_up.votes }
  })

  Standings { winners, losers: copy ranking[@seats..] }
}

spec fn Contest.lead(self, winner: Int, loser: Int) -> Int {
  @candidates[winner].votes - @candidates[loser].votes
}
