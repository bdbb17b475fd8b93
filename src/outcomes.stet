// What a round's close finds for each contest, and how a contest ends.
import server/store
import ./risk { Decision, Draws, Finding, Test }
import ./samples { Sizes }

// All but the first are the reasons for a full count.
pub type Verdict = confirmed | too_close | stray_ballot | ordered

// `round` is the last in which the contest was open, or 0 if it ended before there was one.
pub data Ending { verdict: Verdict, round: Int }

// One contest's test, its winners' findings, and what the test makes of them.
pub data Weighing { risk_test: Test, findings: List<Finding>, decision: Decision }

// `weighing` is none if the contest had already ended. `strays` counts the round's ballots that
// were marked in the contest, though they weren't in its boxes.
pub data ContestOutcome { weighing: Weighing?, strays: Size = 0 }

// It's none unless the contest ends here.
pub fn ContestOutcome.verdict(self) -> Verdict? {
  decision = try @weighing?.decision

  // The box list was wrong, so the test didn't cover all of the contest's ballots.
  if @strays > 0 { return :stray_ballot }
  match decision {
    :confirm => :confirmed
    :full_count => :too_close
    :enlarge(_) => none
  }
}

// This is what `State.rules` asks of a verdict. It doesn't go by the decision, or a slip there
// would change the rule too.
pub fn ContestOutcome.shows(self, verdict: Verdict, seats: Int, draws: Draws) -> Bool {
  Weighing { risk_test, findings, .. } = @weighing else return false
  match verdict {
    :confirmed => @strays == 0
      and findings.size == seats
      and findings.all(finding => risk_test.passes(finding, draws))
    :too_close => findings.any(finding => not risk_test.passes(finding, risk_test.largest_sample))
    :stray_ballot => @strays > 0
    :ordered => false
  }
}

// The size that its sample has to grow to. It's none unless the contest stays open.
pub fn ContestOutcome.draws_wanted(self) -> Draws? {
  claim (result is not none) == (@weighing is not none and @verdict() is none)
  claim if result is some(size) { @weighing?.decision == :enlarge(size) }

  if @strays == 0 and @weighing?.decision is some(:enlarge(size)) { size } else { none }
}

// What becomes of the audit as a whole. `enlarge` holds the size of every sample in the next round.
pub type RoundDecision = confirm | enlarge(Sizes) | full_count

// What the samples showed when a round closed. `contests` is in the order of the terms.
pub data Outcome { contests: List<ContestOutcome>, decision: RoundDecision }

// An earlier outcome had the findings of every contest in turn, and one decision for them all.
pub Outcome is store.Row {
  version = 2

  fn upgrade(take old: OutcomeV1) -> Outcome {
    OutcomeV1 { risk_test, findings, decision } = old
    var contests = List<ContestOutcome>()
    for own in findings.chunks_by(finding => finding.contest[..]) {
      contests.push(ContestOutcome { weighing: Weighing { risk_test, findings: own, decision } })
    }

    Outcome {
      contests,
      decision: match decision {
        :confirm => :confirm
        :enlarge(size) => :enlarge(Sizes { by_sample: [size] })
        :full_count => :full_count
      },
    }
  }
}

data OutcomeV1 { risk_test: Test, findings: List<Finding>, decision: Decision }
pub OutcomeV1 is store.Row
