// What a sample shows about each reported winner.
import ./ballots { Marks, Race, Reading }
import ./risk { BallotCount, Draws, Errors, Finding, Test }
import ./state { Outcome, Terms }

// A ballot of the sample. It counts once for each time that it was drawn.
pub data Comparison { draws: Draws, record: Marks, reading: Reading }

// Puts every reported winner of every contest to the test.
pub fn weigh(terms: Terms, ballot_count: BallotCount, sample: [Comparison]) -> Outcome {
  claim result.findings.size == terms.contests.sum(contest => contest.seats)
  claim every finding in result.findings { finding.errors.two_over >= missing_draws(sample) }
  claim if sample.is_empty() { result.decision is not :confirm }

  var findings = List<Finding>()
  for at, contest in terms.contests {
    invariant findings.size == terms.contests[..at].sum(done => done.seats)
    invariant findings.size >= at
    invariant every finding in findings { finding.errors.two_over >= missing_draws(sample) }
    invariant if sample.is_empty() {
      every finding in findings { finding.errors == Errors {} }
    }

    standings = contest.standings()
    for place, winner in standings.winners {
      invariant findings.size == terms.contests[..at].sum(done => done.seats) + place
      invariant findings.size >= at + place
      invariant every finding in findings { finding.errors.two_over >= missing_draws(sample) }
      invariant if sample.is_empty() {
        every finding in findings { finding.errors == Errors {} }
      }

      race = Race { winner: winner.candidate, losers: copy standings.losers, seats: contest.seats }
      findings.push(Finding {
        contest: contest.name,
        winner: contest.candidates[winner.candidate].name,
        margin: winner.margin,
        gain: risk.gain_for(winner.margin, ballot_count),
        errors: count_errors(race, at, sample),
      })
    }
  }

  risk_test = Test(terms.risk_limit, terms.draw_limit, ballot_count)
  decision = risk_test.decide(findings, sample.sum(ballot => ballot.draws))
  Outcome { risk_test, findings, decision }
}

fn count_errors(race: Race, contest: Int, sample: [Comparison]) -> Errors {
  claim result.two_over >= missing_draws(sample)
  claim if sample.is_empty() { result == Errors {} }

  var errors = Errors {}
  for at, ballot in sample {
    invariant errors.two_over >= missing_draws(sample[..at])

    errors.add(
      race.overstatement(ballot.record[contest], ballot.reading.choices(contest)),
      ballot.draws,
    )
  }

  errors
}

spec fn missing_draws(sample: [Comparison]) -> Int {
  sample.sum(ballot => if ballot.reading is :missing { ballot.draws } else { 0 })
}
