// What's marked on a ballot, and how a board's reading of it compares with the scanner's record.
import ./contests { CandidateIndex }

// The candidates who are marked in one contest, with a bit for each.
pub type Choices = u64

// A ballot's choices in each of the audit's contests, in their order.
pub type Marks = List<Choices>

// What a board saw.
pub type Reading = found(Marks) | missing

// Returns none if the ballot is missing.
pub fn Reading.choices(self, contest: Int) -> Choices? {
  claim (result is none) == (self is :missing)

  match self {
    :found(marks) => marks[contest]
    :missing => none
  }
}

pub fn is_marked(choices: Choices, candidate: CandidateIndex) -> Bool {
  ((choices >> candidate) & 1) == 1
}

pub type Vote = Int where 0 <= it <= 1

// A ballot with more marks than seats is an overvote, and counts for nobody in that contest.
pub fn vote_for(candidate: CandidateIndex, choices: Choices, seats: Int) -> Vote {
  if is_marked(choices, candidate) and choices.count_ones() <= seats { 1 } else { 0 }
}

// How many votes the scanner's record of one ballot added to a winner's lead that the paper
// doesn't. It's negative if the scanner shortchanged the winner.
pub type Overstatement = Int where -2 <= it <= 2

// A reported winner, and the losers who might really have beaten them.
pub data Race { winner: CandidateIndex, losers: List<CandidateIndex>, seats: Int }
  where not losers.is_empty()

// The most that the winner's lead over any loser was overstated. `paper` is none if the ballot
// couldn't be found.
pub fn Race.overstatement(self, scanned: Choices, paper: Choices?) -> Overstatement {
  claim if paper is some(seen) {
    every loser in @losers { result >= @lead(loser, scanned) - @lead(loser, seen) }
      and any loser in @losers { result == @lead(loser, scanned) - @lead(loser, seen) }
  } else {
    result == 2
  }

  claim result == @error_on(scanned, paper)

  read = paper else return 2
  least_excess =
    @losers.map(loser => @excess(loser, scanned, read)).min() else panic("a race has a loser")
  @excess(@winner, scanned, read) - least_excess
}

// The votes that the scanner gave a candidate beyond those on the paper.
fn Race.excess(self, candidate: CandidateIndex, scanned: Choices, paper: Choices) -> Int {
  vote_for(candidate, scanned, @seats) - vote_for(candidate, paper, @seats)
}

// The same amount as README.md words it, for claims that add it up over a sample.
pub spec fn Race.error_on(self, scanned: Choices, paper: Choices?) -> Int {
  seen = paper else return 2
  @losers.map(loser => @lead(loser, scanned) - @lead(loser, seen)).max() else 2
}

spec fn Race.lead(self, loser: CandidateIndex, choices: Choices) -> Int {
  vote_for(@winner, choices, @seats) - vote_for(loser, choices, @seats)
}

// Nobody can help a winner by making an awkward ballot disappear.
pub proof fn losing_a_ballot_never_helps(race: Race, scanned: Choices, paper: Choices) {
  claim race.overstatement(scanned, none) >= race.overstatement(scanned, paper)
}

pub proof fn a_match_is_no_error(race: Race, choices: Choices) {
  claim race.overstatement(choices, choices) == 0
}
