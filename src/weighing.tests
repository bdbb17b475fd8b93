import ./box_lists { BallotBox }
import ./contests { Candidate, Contest }

fn contest_of(name: Str, seats: Int, votes: [Int]) -> Contest {
  candidates = List.filled_by(votes.size, at => Candidate { name: "{name} {at}", votes: votes[at] })
  Contest { name, seats, candidates }
}

fn two_contests() -> Terms {
  on_ballot = [contest_of("Mayor", 1, [300, 700]), contest_of("Council", 2, [900, 200, 600])]
  Terms { name: "Spring", risk_limit: 5, draw_limit: 100, contests: copy on_ballot[..] }
}

// A ballot, and how many times it was drawn.
data Drawn { draws: Draws, record: Marks, reading: Reading }

// A ballot for every winner, read as `reading`.
fn winners_ballot(draws: Draws, reading: Reading = :found([0b10, 0b101])) -> Drawn {
  Drawn { draws, record: [0b10, 0b101], reading }
}

// Both contests are on all of 1,000 ballots.
fn weigh_both(sample: [Drawn]) -> Outcome {
  weigh(Facts {
    terms: two_contests(),
    listed: BoxList { boxes: [BallotBox { name: "east", ballots: 1_000 }] },
    sample_of: [0, 0],
    ended: [none, none],
    round: 1,
    sizes: Sizes { by_sample: [sample.sum(ballot => ballot.draws)] },
    pulled: sample.map(ballot => Comparison {
      box: "east",
      round: 1,
      draws: List.filled_by(ballot.draws, at => Draw { sample: 0, number: at + 1 }),
      record: ballot.record,
      reading: ballot.reading,
    }),
  })
}

fn Outcome.findings(self) -> List<Finding> {
  @contests.filter_map(found => found.weighing).flat_map(weighed => weighed.findings)
}

test "one winner in doubt keeps their own contest going" {
  expect weigh_both([winners_ballot(15)]).decision == :confirm

  outcome = weigh_both([winners_ballot(14), winners_ballot(1, :found([0b10, 0b001]))])
  expect outcome.findings()
      .map(finding => "{finding.winner}: {finding.margin}, {finding.errors.one_over}")
    == ["Mayor 1: 400, 0", "Council 0: 700, 0", "Council 2: 400, 1"]
  expect outcome.decision == :enlarge(Sizes { by_sample: [18, 0] })
  expect outcome.contests.map(found => found.verdict()) == [some(Verdict.confirmed), none]
}

test "a missing ballot counts against every winner, each time that it's drawn" {
  findings = weigh_both([winners_ballot(13), winners_ballot(2, :missing)]).findings()
  expect findings.map(finding => finding.errors) == List.filled(3, Errors { two_over: 2 })
}

test "each kind of error is counted once for each draw of its ballot" {
  (for_winner, for_loser): (Marks, Marks) = ([0b10, 0b101], [0b01, 0b101])
  blank: Marks = [0, 0b101]
  sample = [
    Drawn { draws: 1, record: for_winner, reading: :found(for_loser) },
    Drawn { draws: 2, record: for_winner, reading: :found(blank) },
    Drawn { draws: 3, record: blank, reading: :found(for_winner) },
    Drawn { draws: 4, record: for_loser, reading: :found(for_winner) },
    Drawn { draws: 5, record: for_loser, reading: :found(for_loser) },
  ]

  expect weigh_both(sample).findings().map(finding => finding.errors)
    == [Errors { two_over: 1, one_over: 2, one_under: 3, two_under: 4 }, Errors {}, Errors {}]
}
