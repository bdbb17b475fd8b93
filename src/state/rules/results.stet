// How a round closes, and how a contest and an audit end.
part of state

fn keep_result_rules(before: State, after: State, edit tx: Tx) {
  user = tx.user_id

  results_are_final = tx.keeps_rule(
    "a closed round never changes",
    after.rounds.all_old_rows(before.rounds, round => round.closed_at is none)
      and after.outcomes.all_old_rows(before.outcomes, _ => false),
  )
  proved require results_are_final

  confirmed_by_test = tx.keeps_rule(
    "an audit is confirmed only if every contest is",
    after.audits.all_changes(before.audits, (id, _, now) => {
      now?.phase != :confirmed or after.verdicts(id).all(verdict => verdict == :confirmed)
    }),
  )
  proved require confirmed_by_test

  closes_with_a_decision = tx.keeps_rule(
    "an open round closes with a decision, which is carried out",
    after.rounds.all_changes(before.rounds, ((id, number), _, now) => {
      now?.closed_at is none or (before.is_open(id, number) and after.has_carried_out(id, number))
    })
      and after.outcomes.all_changes(before.outcomes, ((id, number), _, _) => {
        if number == 0 {
          return before.is_in(id, :revealing) and after.has_carried_out(id, 0)
        }

        before.is_open(id, number) and after.rounds.get((id, number))?.closed_at is not none
      }),
  )
  proved require closes_with_a_decision

  endings_are_final = tx.keeps_rule(
    "a contest that has ended stays as it is",
    after.endings.all_old_rows(before.endings, _ => false),
  )
  proved require endings_are_final

  ends_for_cause = tx.keeps_rule(
    "a contest ends only by its own outcome or the official's order",
    after.endings.all_changes(before.endings, ((id, contest), _, new_ending) => {
      ending = new_ending else return false
      is_under_way = before.is_in(id, :revealing) or before.is_in(id, :reading)
      is_under_way and ending.round == before.rounds.count_under(id) and match ending.verdict {
        :ordered => before.has_role(id, user, :official) and after.is_in(id, :full_count)
        else => after.outcomes.get((id, ending.round)) is some(outcome)
          and before.bears_out(id, outcome, contest, ending.verdict)
      }
    }),
  )
  proved require ends_for_cause

  counted_for_cause = tx.keeps_rule(
    "an audit goes to a full count only once every contest has ended",
    after.audits.all_changes(before.audits, (id, _, now) => {
      if now?.phase != :full_count { return true }
      after.verdicts(id).all(verdict => verdict is not none)
    }),
  )
  proved require counted_for_cause
}

// Whether an outcome of the draws so far shows what a contest's verdict says.
pub fn State.bears_out(
  self,
  audit_id: Str,
  outcome: Outcome,
  contest: Int,
  verdict: Verdict,
) -> Bool {
  terms = @audits.get(audit_id)?.terms else return false
  seats = terms.contests.get(contest)?.seats else return false
  sample = @samples(audit_id).get(contest) else return false
  outcome.contests.get(contest) is some(found)
    and found.shows(verdict, seats, @sizes(audit_id).of(sample))
}

// Whether the contests' endings, the phase and the next round are as a round's outcome says.
pub fn State.has_carried_out(self, audit_id: Str, round: Int) -> Bool {
  outcome = @outcomes.get((audit_id, round)) else return false
  has_verdicts = every at, found in outcome.contests {
    found.weighing is none or @endings.get((audit_id, at))?.verdict == found.verdict()
  }

  if not has_verdicts { return false }
  match outcome.decision {
    :confirm => @is_in(audit_id, :confirmed)
    :full_count => @is_in(audit_id, :full_count)
    :enlarge(sizes) => @is_open(audit_id, round + 1) and @sizes_in(audit_id, round + 1) == sizes
  }
}
