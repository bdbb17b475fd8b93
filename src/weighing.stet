// What a sample shows about each reported winner.
import ./ballots { Marks, Race, Reading }
import ./contests { Contest, Standings, Votes }
import ./outcomes { ContestOutcome, Outcome, Verdict, Weighing }
import ./risk { BallotCount, Decision, Draws, Errors, Finding, Gain, Test }
import ./state { Terms }

// A ballot of the sample. It counts once for each time that it was drawn.
pub data Comparison { draws: Draws, record: Marks, reading: Reading }

// Puts each open contest to the test. `ended` has each contest's verdict, or none if it's open.
pub fn weigh(
  terms: Terms,
  ballot_count: BallotCount,
  ended: [Verdict?],
  sample: [Comparison],
) -> Outcome {
  require ended.size == terms.contests.size
  claim follows_from(result, terms, ballot_count, ended, sample)

  contests = List.filled_by(ended.size, at => ContestOutcome {
    weighing: if ended[at] is none { weigh_contest(terms, at, ballot_count, sample) } else { none },
  })

  Outcome { contests, decision: decide(contests, ended) }
}

// Rounds go on while any contest is open, with the largest sample that one of those asks for.
fn decide(contests: [ContestOutcome], ended: [Verdict?]) -> Decision {
  if contests.filter_map(found => found.draws_wanted()).max() is some(size) {
    return :enlarge(size)
  }

  verdicts = List.filled_by(ended.size, at => ended[at] else contests[at].verdict())
  if verdicts.all(verdict => verdict == :confirmed) { :confirm } else { :full_count }
}

fn weigh_contest(
  terms: Terms,
  at: Int,
  ballot_count: BallotCount,
  sample: [Comparison],
) -> Weighing {
  claim result.findings.size == terms.contests[at].seats
  claim every finding in result.findings { finding.errors.two_over >= missing_draws(sample) }
  claim if sample.is_empty() { result.decision is not :confirm }
  claim is_weighing_of(result, terms, at, ballot_count, sample)

  contest = terms.contests[at]
  standings = contest.standings()
  findings = standings.winners.map(winner => {
    race = Race { winner: winner.candidate, losers: copy standings.losers, seats: contest.seats }
    Finding {
      contest: contest.name,
      winner: contest.candidates[winner.candidate].name,
      margin: winner.margin,
      gain: risk.gain_for(winner.margin, ballot_count),
      errors: count_errors(race, at, sample),
    }
  })

  risk_test = Test(terms.risk_limit, terms.draw_limit, ballot_count)
  decision = risk_test.decide(findings, sample.sum(ballot => ballot.draws))
  Weighing { risk_test, findings, decision }
}

fn count_errors(race: Race, contest: Int, sample: [Comparison]) -> Errors {
  claim are_errors_in(result, race, contest, sample)
  claim result.two_over >= missing_draws(sample)
  claim if sample.is_empty() { result == Errors {} }

  var errors = Errors {}
  for at, ballot in sample {
    invariant errors.two_over >= missing_draws(sample[..at])
    invariant are_errors_in(errors, race, contest, sample[..at])

    errors.add(
      race.overstatement(ballot.record[contest], ballot.reading.choices(contest)),
      ballot.draws,
    )
  }

  errors
}

// ## What the claims mean

// Just the open contests are weighed, and the audit's decision follows from theirs.
pub spec fn follows_from(
  outcome: Outcome,
  terms: Terms,
  ballot_count: BallotCount,
  ended: [Verdict?],
  sample: [Comparison],
) -> Bool {
  outcome.contests.size == terms.contests.size
    and ended.size == terms.contests.size
    and outcome.decision == decide(outcome.contests, ended)
    and every at, found in outcome.contests {
      match found.weighing {
        some(weighed) =>
          ended[at] is none and is_weighing_of(weighed, terms, at, ballot_count, sample)
        none => ended[at] is not none
      }
    }
}

// It has the stated test, a finding for each of the contest's winners, and the test's decision.
spec fn is_weighing_of(
  weighed: Weighing,
  terms: Terms,
  at: Int,
  ballot_count: BallotCount,
  sample: [Comparison],
) -> Bool {
  Weighing { risk_test, findings, decision } = weighed
  draws = sample.sum(ballot => ballot.draws)
  risk_test == stated_test(terms, ballot_count)
    and terms.contests.get(at) is some(contest)
    and are_findings_of(findings, contest, at, ballot_count, sample)
    and draws <= risk_test.largest_sample
    and decision == risk_test.decide(findings, draws)
}

spec fn are_findings_of(
  findings: [Finding],
  contest: Contest,
  at: Int,
  ballot_count: BallotCount,
  sample: [Comparison],
) -> Bool {
  Standings { winners, losers } = contest.standings()
  findings.size == winners.size and not losers.is_empty() and every place, winner in winners {
    finding = findings[place]
    race = Race { winner: winner.candidate, losers, seats: contest.seats }
    finding.contest == contest.name
      and finding.winner == contest.candidates.get(winner.candidate)?.name
      and finding.margin == winner.margin
      and finding.gain == stated_gain(winner.margin, ballot_count)
      and are_errors_in(finding.errors, race, at, sample)
  }
}

// Each draw is counted under the error that its ballot shows, so none is dropped or made up.
spec fn are_errors_in(errors: Errors, race: Race, contest: Int, sample: [Comparison]) -> Bool {
  errors.two_over == draws_off_by(2, race, contest, sample)
    and errors.one_over == draws_off_by(1, race, contest, sample)
    and errors.one_under == draws_off_by(-1, race, contest, sample)
    and errors.two_under == draws_off_by(-2, race, contest, sample)
}

spec fn draws_off_by(votes: Int, race: Race, contest: Int, sample: [Comparison]) -> Int {
  sample.sum(ballot => if ballot.error(race, contest) == votes { ballot.draws } else { 0 })
}

spec fn Comparison.error(self, race: Race, contest: Int) -> Int {
  paper = if @reading is :found(marks) { marks.get(contest) } else { none }
  race.error_on(@record.get(contest) else 0, paper)
}

spec fn missing_draws(sample: [Comparison]) -> Int {
  sample.sum(ballot => if ballot.reading is :missing { ballot.draws } else { 0 })
}

// A proof can't see that the logarithms in these two never panic. It reads such a call as none.
fn stated_test(terms: Terms, ballot_count: BallotCount) -> Test? {
  Test(terms.risk_limit, terms.draw_limit, ballot_count)
}

fn stated_gain(margin: Votes, ballot_count: BallotCount) -> Gain? {
  if margin > ballot_count { return none }
  risk.gain_for(margin, ballot_count)
}
