// What the samples show about each reported winner.
import ./ballots { Marks, Race, Reading }
import ./box_lists { BoxList }
import ./contests { Contest, Standings, Votes }
import ./outcomes { ContestOutcome, Outcome, RoundDecision, Verdict, Weighing }
import ./risk { BallotCount, Draws, Errors, Finding, Gain, Test }
import ./samples { Draw, Sizes }
import ./state { Terms }

// A ballot that was pulled. It counts in a sample once for each time that the sample drew it.
pub data Comparison { box: Text, round: Int, draws: List<Draw>, record: Marks, reading: Reading }

fn Comparison.times_in(self, sample: Int) -> Int { @draws.count(draw => draw.sample == sample) }

// All that a round's outcome depends on. `ended` has each contest's verdict, or none if it's open.
pub data Facts {
  terms: Terms,
  listed: BoxList,
  ended: List<Verdict?>,
  round: Int,
  sizes: Sizes,
  pulled: List<Comparison>,
}

// Puts each open contest to the test.
pub fn weigh(facts: Facts) -> Outcome {
  require facts.ended.size == facts.terms.contests.size
  claim follows_from(result, facts)

  sample_of = samples.by_contest(facts.listed, facts.ended.size)
  contests = List.filled_by(facts.ended.size, at => ContestOutcome {
    weighing: if facts.ended[at] is none { weigh_contest(facts, at, sample_of[at]) } else { none },
    strays: count_strays(facts, at),
  })

  Outcome { contests, decision: decide(contests, facts.ended, sample_of, facts.sizes) }
}

// How many of the round's ballots have a mark in a contest that isn't in their box.
fn count_strays(facts: Facts, contest: Int) -> Size {
  var other_boxes = Set<Text>()
  for box, is_held in facts.listed.coverage(contest) {
    if not is_held { other_boxes.add(facts.listed.boxes[box].name) }
  }

  facts.pulled.count(ballot => {
    ballot.round == facts.round
      and ballot.reading.choices(contest) is some(marked)
      and marked != 0
      and other_boxes.has(ballot.box)
  })
}

// Rounds go on while any contest is open. Each sample grows to the most that one of its own wants.
fn decide(
  contests: [ContestOutcome],
  ended: [Verdict?],
  sample_of: [Int],
  sizes: Sizes,
) -> RoundDecision {
  verdicts = List.filled_by(ended.size, at => ended[at] else contests[at].verdict())
  if verdicts.all(verdict => verdict == :confirmed) { return :confirm }
  if verdicts.all(verdict => verdict is not none) { return :full_count }

  var by_sample = List.filled_by(contests.size, sample => sizes.of(sample))
  for at, found in contests {
    sample = sample_of[at]
    if found.draws_wanted() is some(size) { by_sample[sample] = max(by_sample[sample], size) }
  }

  :enlarge(Sizes { by_sample })
}

fn weigh_contest(facts: Facts, at: Int, sample: Int) -> Weighing {
  claim result.findings.size == facts.terms.contests[at].seats
  claim every finding in result.findings {
    finding.errors.two_over >= missing_draws(sample, facts.pulled)
  }

  claim if facts.pulled.is_empty() { result.decision is not :confirm }
  claim is_weighing_of(result, facts, at, sample)

  drawn = facts.pulled.filter(ballot => ballot.times_in(sample) > 0)
  draws = facts.sizes.of(sample)
  if drawn.sum(ballot => ballot.times_in(sample)) != draws {
    panic("the pull list has each draw once")
  }

  contest = facts.terms.contests[at]
  ballot_count: BallotCount = facts.listed.ballot_count(at)
  standings = contest.standings()
  findings = standings.winners.map(winner => {
    race = Race { winner: winner.candidate, losers: copy standings.losers, seats: contest.seats }
    Finding {
      contest: contest.name,
      winner: contest.candidates[winner.candidate].name,
      margin: winner.margin,
      gain: risk.gain_for(winner.margin, ballot_count),
      errors: count_errors(race, at, sample, drawn),
    }
  })

  risk_test = Test(facts.terms.risk_limit, facts.terms.draw_limit, ballot_count)
  Weighing { risk_test, findings, decision: risk_test.decide(findings, draws) }
}

fn count_errors(race: Race, contest: Int, sample: Int, pulled: [Comparison]) -> Errors {
  claim are_errors_in(result, race, contest, sample, pulled)
  claim result.two_over >= missing_draws(sample, pulled)
  claim if pulled.is_empty() { result == Errors {} }

  var errors = Errors {}
  for at, ballot in pulled {
    invariant errors.two_over >= missing_draws(sample, pulled[..at])
    invariant are_errors_in(errors, race, contest, sample, pulled[..at])

    errors.add(
      race.overstatement(ballot.record[contest], ballot.reading.choices(contest)),
      ballot.times_in(sample),
    )
  }

  errors
}

// ## What the claims mean

// Just the open contests are weighed, and the audit's decision follows from theirs.
pub spec fn follows_from(outcome: Outcome, facts: Facts) -> Bool {
  sample_of = samples.by_contest(facts.listed, facts.ended.size)
  outcome.contests.size == facts.terms.contests.size
    and facts.ended.size == facts.terms.contests.size
    and outcome.decision == decide(outcome.contests, facts.ended, sample_of, facts.sizes)
    and every at, found in outcome.contests {
      match found.weighing {
        some(weighed) =>
          facts.ended[at] is none and is_weighing_of(weighed, facts, at, sample_of[at])
        none => facts.ended[at] is not none
      }
    }
}

// It has the stated test for the contest's own ballots, a finding for each of its winners, and the
// test's decision on them.
spec fn is_weighing_of(weighed: Weighing, facts: Facts, at: Int, sample: Int) -> Bool {
  Weighing { risk_test, findings, decision } = weighed
  draws = facts.sizes.of(sample)
  draws == facts.pulled.sum(ballot => ballot.times_in(sample))
    and BallotCount.of(facts.listed.ballot_count(at)) is some(ballot_count)
    and risk_test == stated_test(facts.terms, ballot_count)
    and facts.terms.contests.get(at) is some(contest)
    and are_findings_of(findings, contest, at, ballot_count, sample, facts.pulled)
    and draws <= risk_test.largest_sample
    and decision == risk_test.decide(findings, draws)
}

spec fn are_findings_of(
  findings: [Finding],
  contest: Contest,
  at: Int,
  ballot_count: BallotCount,
  sample: Int,
  pulled: [Comparison],
) -> Bool {
  Standings { winners, losers } = contest.standings()
  findings.size == winners.size and not losers.is_empty() and every place, winner in winners {
    finding = findings[place]
    race = Race { winner: winner.candidate, losers, seats: contest.seats }
    finding.contest == contest.name
      and finding.winner == contest.candidates.get(winner.candidate)?.name
      and finding.margin == winner.margin
      and finding.gain == stated_gain(winner.margin, ballot_count)
      and are_errors_in(finding.errors, race, at, sample, pulled)
  }
}

// Each of the sample's draws is counted under the error that its ballot shows, so none is dropped
// or made up.
spec fn are_errors_in(
  errors: Errors,
  race: Race,
  contest: Int,
  sample: Int,
  pulled: [Comparison],
) -> Bool {
  errors.two_over == draws_off_by(2, race, contest, sample, pulled)
    and errors.one_over == draws_off_by(1, race, contest, sample, pulled)
    and errors.one_under == draws_off_by(-1, race, contest, sample, pulled)
    and errors.two_under == draws_off_by(-2, race, contest, sample, pulled)
}

spec fn draws_off_by(
  votes: Int,
  race: Race,
  contest: Int,
  sample: Int,
  pulled: [Comparison],
) -> Int {
  pulled.sum(ballot => if ballot.error(race, contest) == votes {
    ballot.times_in(sample)
  } else {
    0
  })
}

spec fn Comparison.error(self, race: Race, contest: Int) -> Int {
  paper = if @reading is :found(marks) { marks.get(contest) } else { none }
  race.error_on(@record.get(contest) else 0, paper)
}

spec fn missing_draws(sample: Int, pulled: [Comparison]) -> Int {
  pulled.sum(ballot => if ballot.reading is :missing { ballot.times_in(sample) } else { 0 })
}

// A proof can't see that the logarithms in these two never panic. It reads such a call as none.
fn stated_test(terms: Terms, ballot_count: BallotCount) -> Test? {
  Test(terms.risk_limit, terms.draw_limit, ballot_count)
}

fn stated_gain(margin: Votes, ballot_count: BallotCount) -> Gain? {
  if margin > ballot_count { return none }
  risk.gain_for(margin, ballot_count)
}
