// The sequential test, which is Kaplan-Markov as in Lindeman and Stark's "A Gentle Introduction to
// Risk-limiting Audits" (2012). With N ballots, the risk for a winner whose margin is V votes is
// the product over all draws of
//
//     (1 - V / (2 * gamma * N)) / (1 - overstatement / (2 * gamma))
//
// This module works with evidence, which is -ln(risk) in whole trillionths. Each draw gains some
// and each error costs some. Every amount is rounded against the winner, and adding them is exact.
import json { Json }
import ./ballots { Overstatement }
import ./contests { Votes, max_ballots }
import ./names { Name }

const gamma = 1.03905
const scale = 1e12

pub const max_draws = 10_000

pub type Draws = Int where 0 <= it <= max_draws
pub type DrawLimit = Int where 1 <= it <= max_draws
pub type BallotCount = Int where 1 <= it <= max_ballots
pub type RiskLimit = Int where 1 <= it <= 99  // in percent

// How many draws overstated or understated a winner's lead, by one vote or two.
pub data Errors {
  two_over: Draws = 0,
  one_over: Draws = 0,
  one_under: Draws = 0,
  two_under: Draws = 0,
}

pub Errors is Json

pub fn Errors.add(edit self, overstatement: Overstatement, draws: Draws) {
  claim @cost() == (old self).cost() + draws * cost_of(overstatement)

  match overstatement {
    2 => @two_over += draws
    1 => @one_over += draws
    0 => {}
    -1 => @one_under += draws
    -2 => @two_under += draws
  }
}

// -ln(1 - overstatement / (2 * gamma)), rounded up.
table cost_of(overstatement: Overstatement) -> Int {
  2  => 3_281_219_236_852
  1  => 656_253_782_152
  0  => 0
  -1 => -392_858_508_803
  -2 => -674_177_178_961
}

fn Errors.cost(self) -> Int {
  @two_over * cost_of(2)
    + @one_over * cost_of(1)
    + @one_under * cost_of(-1)
    + @two_under * cost_of(-2)
}

// The evidence that each draw gains for a winner. A tie gains none.
pub type Gain = Int where 0 <= it <= 1_000_000_000_000

// Taking off 1 more covers the float's own rounding.
pub fn gain_for(margin: Votes, ballot_count: BallotCount) -> Gain {
  require margin <= ballot_count
  claim if margin == 0 { result == 0 }

  if margin == 0 { return 0 }
  gain = -(-F64(margin) / (2.0 * gamma * F64(ballot_count))).log1p() * scale
  (gain.floor() - 1.0).to_int(1, 1_000_000_000_000) else panic("a draw gains less than ln(2)")
}

// What the sample has shown so far about one reported winner.
pub data Finding { contest: Name, winner: Name, margin: Votes, gain: Gain, errors: Errors }

// The evidence at which the risk is down to its limit.
pub type Threshold = Int where 1 <= it <= 5_000_000_000_000

pub data Test { threshold: Threshold, largest_sample: DrawLimit }

// A sample is never larger than the election, since it's then less work to count every ballot.
pub fn Test.new(risk_limit: RiskLimit, draw_limit: DrawLimit, ballot_count: BallotCount) -> Test {
  exact = (100.0 / F64(risk_limit)).ln() * scale
  threshold = (exact.ceil() + 1.0).to_int(1, 5_000_000_000_000) else panic("ln(100) is less than 5")
  Test { threshold, largest_sample: min(draw_limit, ballot_count) }
}

// A tie has none, whatever its errors, since no sample can show who won it.
fn Finding.evidence(self, draws: Draws) -> Int {
  if @gain == 0 { 0 } else { draws * @gain - @errors.cost() }
}

pub fn Test.passes(self, finding: Finding, draws: Draws) -> Bool {
  finding.evidence(draws) >= @threshold
}

// This is only for people to read. Decisions go by `passes`.
pub fn Finding.risk_percent(self, draws: Draws) -> F64 {
  evidence = @evidence(draws)
  if evidence <= 0 { 100.0 } else { 100.0 * (-F64(evidence) / scale).exp() }
}

// The sample at which a winner passes if it shows no more errors, or none if none is enough.
fn Test.draws_needed(self, finding: Finding) -> Int? {
  claim every draws: Draws {
    @passes(finding, draws) == (result is some(needed) and needed <= draws)
  }

  if finding.gain == 0 { return none }
  (@threshold + finding.errors.cost()).ceil_div(finding.gain)
}

// `enlarge` holds the size of the whole sample, including what's been drawn already.
pub type Decision = confirm | enlarge(Draws) | full_count

// With no draws yet, this gives the size of the first round.
pub fn Test.decide(self, findings: [Finding], draws: Draws) -> Decision {
  require draws <= @largest_sample

  claim (result is :confirm) == every finding in findings { @passes(finding, draws) }
  claim (result is :full_count) == any finding in findings { not @passes(finding, @largest_sample) }
  claim if result is :enlarge(size) {
    draws < size <= @largest_sample and every finding in findings { @passes(finding, size) }
  }

  // A tie is never confirmed, and nor is anyone before a ballot has been looked at.
  claim if any finding in findings { finding.gain == 0 } { result is :full_count }
  claim if draws == 0 and any finding in findings { finding.errors == Errors {} } {
    result is not :confirm
  }

  var needed = 0
  for at, finding in findings {
    invariant every done in findings[..at] { @draws_needed(done) is some(size) and size <= needed }

    needed = max(needed, @draws_needed(finding) else return :full_count)
  }

  if needed <= draws { return :confirm }
  if needed > @largest_sample { return :full_count }

  // Growing by at least a quarter keeps a trickle of errors from causing a long run of tiny rounds.
  :enlarge(min(max(needed, draws + draws / 4), @largest_sample))
}

// No ballot costs a winner more than a missing one, which is a two-vote overstatement.
pub proof fn a_larger_error_costs_more(smaller: Overstatement, larger: Overstatement) {
  require smaller < larger

  claim cost_of(smaller) < cost_of(larger)
}
