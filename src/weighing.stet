// What the samples show about each reported winner.
import ./ballots { Marks, Race, Reading }
import ./box_lists { BoxList }
import ./contests { Contest, Standings, Votes }
import ./outcomes { ContestOutcome, Outcome, RoundDecision, Verdict, Weighing }
import ./risk { BallotCount, Draws, Errors, Finding, Gain, Test }
import ./samples { Draw, Sizes }
import ./terms { Terms }

// A ballot that was pulled. It counts in a sample once for each time that the sample drew it.
pub data Comparison { box: Text, round: Int, draws: List<Draw>, record: Marks, reading: Reading }

fn Comparison.times_in(self, sample: Int) -> Int { @draws.count(draw => draw.sample == sample) }

// All that a round's outcome depends on. `ended` has each contest's verdict, or none if it's open.
pub data Facts {
  terms: Terms,
  listed: BoxList,
  sample_of: List<Size>,
  ended: List<Verdict?>,
  round: Int,
  sizes: Sizes,
  pulled: List<Comparison>,
}

// Puts each open contest to the test.
pub fn weigh(facts: Facts) -> Outcome {
  require facts.ended.size == facts.terms.contests.size, facts.sample_of.size == facts.ended.size
  claim follows_from(result, facts)
  claim every at, found in result.contests {
    if found.verdict() is some(verdict) {
      found.shows(verdict, facts.terms.contests[at].seats, facts.sizes.of(facts.sample_of[at]))
    }
  }

  // Nothing is confirmed before a ballot has been looked at.
  claim if facts.sizes.by_sample.is_empty() and facts.ended[0] is none {
    result.decision is not :confirm
  }

  sample_of = facts.sample_of
  contests = List.filled_by(facts.ended.size, at => ContestOutcome {
    weighing: if facts.ended[at] is none { weigh_contest(facts, at, sample_of[at]) } else { none },
    strays: count_strays(facts, at),
  })

  Outcome { contests, decision: decide(contests, facts.ended, sample_of, facts.sizes) }
}

// How many of the round's ballots have a mark in a contest that isn't in their box.
fn count_strays(facts: Facts, contest: Int) -> Size {
  claim result == strays_in(facts, contest)

  var other_boxes = Set<Text>()
  for box, is_held in facts.listed.coverage(contest) {
    invariant every name: Text {
      other_boxes.has(name) == lacks(facts.listed, name, contest, box)
    }

    if not is_held { other_boxes.add(facts.listed.boxes[box].name) }
  }

  facts.pulled.count(ballot => {
    ballot.round == facts.round
      and ballot.reading.choices(contest) is some(marked)
      and marked != 0
      and other_boxes.has(ballot.box)
  })
}

// Rounds go on while any contest is open. Each sample grows to the most that one of its own wants.
fn decide(
  contests: [ContestOutcome],
  ended: [Verdict?],
  sample_of: [Size],
  sizes: Sizes,
) -> RoundDecision {
  require ended.size == contests.size, sample_of.size == contests.size
  claim is_decision_on(result, contests, ended, sample_of, sizes)

  verdicts = List.filled_by(ended.size, at => ended[at] else contests[at].verdict())
  if verdicts.all(verdict => verdict == :confirmed) { return :confirm }
  if verdicts.all(verdict => verdict is not none) { return :full_count }

  var by_sample = List.filled_by(contests.size, sample => sizes.of(sample))
  for at, found in contests {
    invariant are_sizes_for(by_sample, contests[..at], sample_of, sizes)

    sample = sample_of[at]
    if found.draws_wanted() is some(size) { by_sample[sample] = max(by_sample[sample], size) }
  }

  :enlarge(Sizes { by_sample })
}

fn weigh_contest(facts: Facts, at: Int, sample: Size) -> Weighing {
  claim result.findings.size == facts.terms.contests[at].seats
  claim every finding in result.findings {
    finding.errors.two_over >= missing_draws(sample, facts.pulled)
  }

  claim if facts.sizes.of(sample) == 0 { result.decision is not :confirm }
  claim is_weighing_of(result, facts, at, sample)

  draws = facts.sizes.of(sample)
  if facts.pulled.sum(ballot => ballot.times_in(sample)) != draws {
    panic("the pull list has each draw once")
  }

  ballot_count: BallotCount = facts.listed.ballot_count(at)
  findings = find_for_winners(facts.terms.contests[at], at, ballot_count, sample, facts.pulled)
  risk_test = Test(facts.terms.risk_limit, facts.terms.draw_limit, ballot_count)
  Weighing { risk_test, findings, decision: risk_test.decide(findings, draws) }
}

fn find_for_winners(
  contest: Contest,
  at: Int,
  ballot_count: BallotCount,
  sample: Int,
  pulled: [Comparison],
) -> List<Finding> {
  claim result.size == contest.seats
  claim every finding in result { finding.errors.two_over >= missing_draws(sample, pulled) }
  claim if pulled.sum(ballot => ballot.times_in(sample)) == 0 {
    every finding in result { finding.errors == Errors {} }
  }

  claim are_findings_of(result, contest, at, ballot_count, sample, pulled)

  // Leave out other samples' ballots once, and not for each winner. That copies the rest.
  has_others = pulled.any(ballot => ballot.times_in(sample) == 0)
  own = if has_others { pulled.filter(ballot => ballot.times_in(sample) > 0) } else { [] }
  drawn = if has_others { own[..] } else { pulled }
  proof only_its_draws_count(pulled, sample)
  standings = contest.standings()
  standings.winners.map(winner => {
    race = Race { winner: winner.candidate, losers: copy standings.losers, seats: contest.seats }
    proof only_its_errors_count(pulled, sample, race, at)
    Finding {
      contest: contest.name,
      winner: contest.candidates[winner.candidate].name,
      margin: winner.margin,
      gain: risk.gain_for(winner.margin, ballot_count),
      errors: count_errors(race, at, sample, drawn),
    }
  })
}

fn count_errors(race: Race, contest: Int, sample: Int, pulled: [Comparison]) -> Errors {
  claim are_errors_in(result, race, contest, sample, pulled)
  claim result.two_over >= missing_draws(sample, pulled)
  claim if pulled.is_empty() { result == Errors {} }

  var errors = Errors {}
  for at, ballot in pulled {
    // Each draw of a missing ballot so far has been counted as the worst case.
    invariant errors.two_over >= missing_draws(sample, pulled[..at])
    invariant are_errors_in(errors, race, contest, sample, pulled[..at])

    error = race.overstatement(ballot.record[contest], ballot.reading.choices(contest))
    if error != 0 { errors.add(error, ballot.times_in(sample)) }
  }

  errors
}

// ## What the claims mean

// Just the open contests are weighed, and the audit's decision follows from theirs.
pub spec fn follows_from(outcome: Outcome, facts: Facts) -> Bool {
  sample_of = facts.sample_of
  outcome.contests.size == facts.terms.contests.size
    and facts.ended.size == facts.terms.contests.size
    and sample_of.size == facts.terms.contests.size
    and is_decision_on(outcome.decision, outcome.contests, facts.ended, sample_of, facts.sizes)
    and every at, found in outcome.contests {
      found.strays == strays_in(facts, at) and match found.weighing {
        some(weighed) =>
          facts.ended[at] is none and is_weighing_of(weighed, facts, at, sample_of[at])
        none => facts.ended[at] is not none
      }
    }
}

// The audit goes on just while a contest is open, and is confirmed just when every contest is.
spec fn is_decision_on(
  decision: RoundDecision,
  contests: [ContestOutcome],
  ended: [Verdict?],
  sample_of: [Size],
  sizes: Sizes,
) -> Bool {
  ended.size == contests.size
    and (decision is :confirm)
      == (every at, found in contests { (ended[at] else found.verdict()) == :confirmed })
    and (decision is :enlarge(_))
      == (any at, found in contests { ended[at] is none and found.verdict() is none })
    and if decision is :enlarge(next) {
      next.by_sample.size == contests.size
        and are_sizes_for(next.by_sample, contests, sample_of, sizes)
    }
}

// Each sample is as large as its open contests want, and no larger unless it already was.
spec fn are_sizes_for(
  next: [Draws],
  contests: [ContestOutcome],
  sample_of: [Size],
  sizes: Sizes,
) -> Bool {
  every sample, size in next {
    size >= sizes.of(sample)
      and every at, found in contests {
        if sample_of.get(at) == sample and found.draws_wanted() is some(wanted) { wanted <= size }
      }
      and (size == sizes.of(sample) or any at, found in contests {
        sample_of.get(at) == sample and found.draws_wanted() == size
      })
  }
}

spec fn strays_in(facts: Facts, contest: Int) -> Int {
  facts.pulled.count(ballot => {
    ballot.round == facts.round
      and ballot.reading is :found(marks)
      and (marks.get(contest) else 0) != 0
      and lacks(facts.listed, ballot.box, contest, facts.listed.boxes.size)
  })
}

// One of the list's first `count` boxes has this name, and doesn't hold the contest.
spec fn lacks(listed: BoxList, name: Str, contest: Int, count: Int) -> Bool {
  any box in 0..count {
    listed.boxes.get(box)?.name == name and not listed.holds(box, contest)
  }
}

// It has the stated test for the contest's own ballots, a finding for each of its winners, and the
// test's decision on them.
spec fn is_weighing_of(weighed: Weighing, facts: Facts, at: Int, sample: Size) -> Bool {
  Weighing { risk_test, findings, decision } = weighed
  draws = facts.sizes.of(sample)
  draws == facts.pulled.sum(ballot => ballot.times_in(sample))
    and BallotCount.of(facts.listed.ballot_count(at)) is some(ballot_count)
    and risk_test == stated_test(facts.terms, ballot_count)
    and facts.terms.contests.get(at) is some(contest)
    and are_findings_of(findings, contest, at, ballot_count, sample, facts.pulled)
    and draws <= risk_test.largest_sample
    and decision == risk_test.decide(findings, draws)
}

spec fn are_findings_of(
  findings: [Finding],
  contest: Contest,
  at: Int,
  ballot_count: BallotCount,
  sample: Int,
  pulled: [Comparison],
) -> Bool {
  Standings { winners, losers } = contest.standings()
  findings.size == winners.size and not losers.is_empty() and every place, winner in winners {
    finding = findings[place]
    race = Race { winner: winner.candidate, losers, seats: contest.seats }
    finding.contest == contest.name
      and finding.winner == contest.candidates.get(winner.candidate)?.name
      and finding.margin == winner.margin
      and finding.gain == stated_gain(winner.margin, ballot_count)
      and are_errors_in(finding.errors, race, at, sample, pulled)
  }
}

// Each of the sample's draws is counted under the error that its ballot shows, so none is dropped
// or made up.
spec fn are_errors_in(
  errors: Errors,
  race: Race,
  contest: Int,
  sample: Int,
  pulled: [Comparison],
) -> Bool {
  errors.two_over == draws_off_by(2, race, contest, sample, pulled)
    and errors.one_over == draws_off_by(1, race, contest, sample, pulled)
    and errors.one_under == draws_off_by(-1, race, contest, sample, pulled)
    and errors.two_under == draws_off_by(-2, race, contest, sample, pulled)
}

spec fn draws_off_by(
  votes: Int,
  race: Race,
  contest: Int,
  sample: Int,
  pulled: [Comparison],
) -> Int {
  pulled.sum(ballot => if ballot.error(race, contest) == votes {
    ballot.times_in(sample)
  } else {
    0
  })
}

spec fn Comparison.error(self, race: Race, contest: Int) -> Int {
  paper = if @reading is :found(marks) { marks.get(contest) } else { none }
  race.error_on(@record.get(contest) else 0, paper)
}

spec fn missing_draws(sample: Int, pulled: [Comparison]) -> Int {
  pulled.sum(ballot => if ballot.reading is :missing { ballot.times_in(sample) } else { 0 })
}

// Leaving out the ballots that a sample didn't draw changes none of its counts.
proof fn only_its_draws_count(pulled: [Comparison], sample: Int) {
  claim if pulled.sum(ballot => ballot.times_in(sample)) == 0 {
    pulled.filter(ballot => ballot.times_in(sample) > 0).is_empty()
  }

  claim missing_draws(sample, pulled.filter(ballot => ballot.times_in(sample) > 0))
    == missing_draws(sample, pulled)
}

proof fn only_its_errors_count(pulled: [Comparison], sample: Int, race: Race, contest: Int) {
  claim every votes in -2..=2 {
    draws_off_by(votes, race, contest, sample, pulled.filter(ballot => ballot.times_in(sample) > 0))
      == draws_off_by(votes, race, contest, sample, pulled)
  }
}

// A proof can't see that the logarithms in these two never panic. It reads such a call as none.
fn stated_test(terms: Terms, ballot_count: BallotCount) -> Test? {
  Test(terms.risk_limit, terms.draw_limit, ballot_count)
}

fn stated_gain(margin: Votes, ballot_count: BallotCount) -> Gain? {
  if margin > ballot_count { return none }
  risk.gain_for(margin, ballot_count)
}
