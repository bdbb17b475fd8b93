// What a sample shows about each reported winner.
import ./ballots { Marks, Race, Reading }
import ./contests { Contest, Standings, Votes }
import ./risk { BallotCount, Draws, Errors, Finding, Gain, Test }
import ./state { Outcome, Terms }

// A ballot of the sample. It counts once for each time that it was drawn.
pub data Comparison { draws: Draws, record: Marks, reading: Reading }

// Puts every reported winner of every contest to the test.
pub fn weigh(terms: Terms, ballot_count: BallotCount, sample: [Comparison]) -> Outcome {
  claim result.findings.size == terms.contests.sum(contest => contest.seats)
  claim every finding in result.findings { finding.errors.two_over >= missing_draws(sample) }
  claim if sample.is_empty() { result.decision is not :confirm }
  claim follows_from(result, terms, ballot_count, sample)

  var findings = List<Finding>()
  for at, contest in terms.contests {
    invariant findings.size == terms.contests[..at].sum(done => done.seats)
    invariant findings.size >= at
    invariant every finding in findings { finding.errors.two_over >= missing_draws(sample) }
    invariant if sample.is_empty() {
      every finding in findings { finding.errors == Errors {} }
    }

    invariant cover(findings, terms.contests[..at], ballot_count, sample)

    findings += weigh_contest(contest, at, ballot_count, sample)
  }

  risk_test = Test(terms.risk_limit, terms.draw_limit, ballot_count)
  decision = risk_test.decide(findings, sample.sum(ballot => ballot.draws))
  Outcome { risk_test, findings, decision }
}

fn weigh_contest(
  contest: Contest,
  at: Int,
  ballot_count: BallotCount,
  sample: [Comparison],
) -> List<Finding> {
  claim result.size == contest.seats
  claim every finding in result { finding.errors.two_over >= missing_draws(sample) }
  claim if sample.is_empty() {
    every finding in result { finding.errors == Errors {} }
  }

  claim are_findings_of(result, contest, at, ballot_count, sample)

  standings = contest.standings()
  standings.winners.map(winner => {
    race = Race { winner: winner.candidate, losers: copy standings.losers, seats: contest.seats }
    Finding {
      contest: contest.name,
      winner: contest.candidates[winner.candidate].name,
      margin: winner.margin,
      gain: risk.gain_for(winner.margin, ballot_count),
      errors: count_errors(race, at, sample),
    }
  })
}

fn count_errors(race: Race, contest: Int, sample: [Comparison]) -> Errors {
  claim are_errors_in(result, race, contest, sample)
  claim result.two_over >= missing_draws(sample)
  claim if sample.is_empty() { result == Errors {} }

  var errors = Errors {}
  for at, ballot in sample {
    invariant errors.two_over >= missing_draws(sample[..at])
    invariant are_errors_in(errors, race, contest, sample[..at])

    errors.add(
      race.overstatement(ballot.record[contest], ballot.reading.choices(contest)),
      ballot.draws,
    )
  }

  errors
}

// ## What the claims mean

// The outcome has the audit's own test, a finding for each winner, and the test's decision on them.
pub spec fn follows_from(
  outcome: Outcome,
  terms: Terms,
  ballot_count: BallotCount,
  sample: [Comparison],
) -> Bool {
  Outcome { risk_test, findings, decision } = outcome
  draws = sample.sum(ballot => ballot.draws)
  risk_test == stated_test(terms, ballot_count)
    and cover(findings, terms.contests, ballot_count, sample)
    and draws <= risk_test.largest_sample
    and decision == risk_test.decide(findings, draws)
}

// The findings are those of each contest in turn, and no others.
spec fn cover(
  findings: [Finding],
  on_ballot: [Contest],
  ballot_count: BallotCount,
  sample: [Comparison],
) -> Bool {
  contest = on_ballot.last() else return findings.is_empty()
  at = on_ballot.size - 1
  first = findings.size - contest.seats
  first >= 0
    and cover(findings[..first], on_ballot[..at], ballot_count, sample)
    and are_findings_of(findings[first..], contest, at, ballot_count, sample)
}

spec fn are_findings_of(
  findings: [Finding],
  contest: Contest,
  at: Int,
  ballot_count: BallotCount,
  sample: [Comparison],
) -> Bool {
  Standings { winners, losers } = contest.standings()
  findings.size == winners.size and not losers.is_empty() and every place, winner in winners {
    finding = findings[place]
    race = Race { winner: winner.candidate, losers, seats: contest.seats }
    finding.contest == contest.name
      and finding.winner == contest.candidates.get(winner.candidate)?.name
      and finding.margin == winner.margin
      and finding.gain == stated_gain(winner.margin, ballot_count)
      and are_errors_in(finding.errors, race, at, sample)
  }
}

// Each draw is counted under the error that its ballot shows, so none is dropped or made up.
spec fn are_errors_in(errors: Errors, race: Race, contest: Int, sample: [Comparison]) -> Bool {
  errors.two_over == draws_off_by(2, race, contest, sample)
    and errors.one_over == draws_off_by(1, race, contest, sample)
    and errors.one_under == draws_off_by(-1, race, contest, sample)
    and errors.two_under == draws_off_by(-2, race, contest, sample)
}

spec fn draws_off_by(votes: Int, race: Race, contest: Int, sample: [Comparison]) -> Int {
  sample.sum(ballot => if ballot.error(race, contest) == votes { ballot.draws } else { 0 })
}

spec fn Comparison.error(self, race: Race, contest: Int) -> Int {
  paper = if @reading is :found(marks) { marks.get(contest) } else { none }
  race.error_on(@record.get(contest) else 0, paper)
}

spec fn missing_draws(sample: [Comparison]) -> Int {
  sample.sum(ballot => if ballot.reading is :missing { ballot.draws } else { 0 })
}

// A proof can't see that the logarithms in these two never panic. It reads such a call as none.
fn stated_test(terms: Terms, ballot_count: BallotCount) -> Test? {
  Test(terms.risk_limit, terms.draw_limit, ballot_count)
}

fn stated_gain(margin: Votes, ballot_count: BallotCount) -> Gain? {
  if margin > ballot_count { return none }
  risk.gain_for(margin, ballot_count)
}
