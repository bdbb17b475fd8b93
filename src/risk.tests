import big { Nat }

const five_percent = Test(5, 1_000, 100_000)

fn lead(margin: Votes, errors: Errors = Errors {}, out_of: BallotCount = 100_000) -> Finding {
  Finding { contest: "Mayor", winner: "Ada", margin, gain: gain_for(margin, out_of), errors }
}

test "the first round is sized by the closest winner" {
  expect five_percent.decide([lead(10_000)], 0) == :enlarge(61)
  expect five_percent.decide([lead(10_000), lead(2_000), lead(50_000)], 0) == :enlarge(310)
}

test "a clean sample confirms, and one with an error grows" {
  expect five_percent.decide([lead(10_000)], 61) == :confirm
  expect five_percent.decide([lead(10_000, Errors { two_over: 1 })], 61) == :enlarge(128)
}

test "a sample grows by at least a quarter, but not past its limit" {
  expect five_percent.decide([lead(10_000)], 60) == :enlarge(75)
  expect Test(5, 61, 100_000).decide([lead(10_000)], 60) == :enlarge(61)
}

test "a sample that would be too large is a full count" {
  expect Test(5, 60, 100_000).decide([lead(10_000)], 0) == :full_count
  expect Test(5, 1_000, 60).decide([lead(6, out_of: 60)], 0) == :full_count
  expect Test(5, max_draws, max_ballots).decide([lead(1, out_of: max_ballots)], 0) == :full_count
}

test "understatements can't confirm a tie" {
  tie = lead(0, Errors { two_under: 100 })
  expect five_percent.decide([tie], 100) == :full_count
  expect tie.risk_percent(100) == 100.0
}

test "the risk that's shown is the formula's" {
  expect lead(10_000).risk_percent(61).to_fixed(2) == "4.94"
  expect lead(10_000, Errors { two_over: 1 }).risk_percent(61) == 100.0
}

// The stated formula in exact fractions, where 2 * gamma is 20,781 / 10,000.
fn passes_exactly(size: Int, risk_limit: Int, finding: Finding, draws: Int) -> Bool {
  var risk = power(20_781 * size - 10_000 * finding.margin, draws).mul(power(100, 1))
  var limit = power(20_781 * size, draws).mul(power(risk_limit, 1))
  Errors { two_over, one_over, one_under, two_under } = finding.errors
  for (votes, count) in [(2, two_over), (1, one_over), (-1, one_under), (-2, two_under)] {
    risk = risk.mul(power(20_781, count))
    limit = limit.mul(power(20_781 - 10_000 * votes, count))
  }

  risk.compare(limit) <= 0
}

fn power(base: Int, exponent: Int) -> Nat { Nat.from_u64(u64(base)).pow(exponent) }

type Few = Int where 0 <= it <= 12
type Thousandths = Int where 1 <= it <= 1_000

test "a winner passes at just the draw that exact fractions say" (
  size: BallotCount,
  risk_limit: RiskLimit,
  share: Thousandths,
  counts: (Few, Few, Few, Few),
) {
  terms = Test(risk_limit, max_draws, size)
  (two_over, one_over, one_under, two_under) = counts
  finding =
    lead((size * share).ceil_div(1_000), Errors { two_over, one_over, one_under, two_under }, size)
  needed = terms.draws_needed(finding) else panic("it isn't a tie")

  // The fractions get slow for samples of many thousands.
  nearest = needed.clamp(1, 2_000)
  for draws in [nearest - 1, nearest] {
    expect terms.passes(finding, draws) == passes_exactly(size, risk_limit, finding, draws)
  }
}
