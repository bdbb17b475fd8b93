// The rules that every change has to follow. Each subject has a file in rules/, with its helpers.
//
// `keeps_rule` refuses a change that breaks a rule, and the `proved require` under it has the
// prover show that no route makes one. A helper around the pair would hide them from `stet review`.
part of state

pub State is saved_state.Stored {
  keeps_members = true

  fn rules(before: State, after: State, edit tx: Tx) {
    // A new table won't compile until it's listed here, as a reminder to give it rules.
    State {
      audits: _,
      box_lists: _,
      scans: _,
      people: _,
      contributions: _,
      rounds: _,
      outcomes: _,
      endings: _,
      pulls: _,
      board_changes: _,
    } = after

    // Keep a rule in this function. Without a `proved require` of its own, it couldn't leave those
    // of the functions below for each route to prove.
    terms_are_fixed = tx.keeps_rule(
      "an audit keeps its terms and only moves forward",
      after.audits.all_changes(before.audits, (_, old_audit, new_audit) => {
        match (old_audit, new_audit) {
          (some(was), some(now)) => was.terms == now.terms and may_follow(was.phase, now.phase)
          (some(only), none) | (none, some(only)) => only.phase == :setup
          (none, none) => true
        }
      }),
    )
    proved require terms_are_fixed

    keep_lock_rules(before, after, edit tx)
    keep_result_rules(before, after, edit tx)
    keep_reading_rules(before, after, edit tx)
    keep_draw_rules(before, after, edit tx)
    keep_people_rules(before, after, edit tx)
  }
}

table may_follow(earlier: Phase, later: Phase) -> Bool {
  :setup     | :revealing or :full_count => true
  :revealing | :reading or :full_count   => true
  :reading   | :confirmed or :full_count => true
  _          | _                         => false
}

fn State.has_role(self, audit_id: Str, member_id: Str, role: Role) -> Bool {
  @people.get((audit_id, member_id))?.role == role
}
