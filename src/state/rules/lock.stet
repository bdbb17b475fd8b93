// What the lock needs, and what it fixes, so that nobody can steer the sample.
part of state

fn keep_lock_rules(before: State, after: State, edit tx: Tx) {
  user = tx.user_id

  loaded_in_setup = tx.keeps_rule(
    "only the official changes boxes and records, before the lock",
    after.box_lists.all_changes(before.box_lists, (id, _, _) => before.may_load(id, user))
      and after.scans.all_changed_audits(before.scans, id => before.may_load(id, user)),
  )
  proved require loaded_in_setup

  observers_are_fixed = tx.keeps_rule(
    "observers don't change after the lock",
    after.people.all_changes(before.people, ((id, _), was, now) => {
      (was?.role != :observer and now?.role != :observer) or before.is_in(id, :setup)
    }),
  )
  proved require observers_are_fixed

  seals_are_kept = tx.keeps_rule(
    "a piece is sealed before the lock, and revealed once after it",
    after.contributions.all_changes(before.contributions, ((id, _), was, now) => {
      if before.is_in(id, :setup) {
        now?.piece is none
      } else {
        was?.seal == now?.seal and was?.piece is none
      }
    }),
  )
  proved require seals_are_kept

  seals_are_own = tx.keeps_rule(
    "only an observer sets their seal, and only the official removes it",
    after.contributions.all_changes(before.contributions, ((id, member), _, now) => {
      if now is none { return before.has_role(id, user, :official) }
      member == user and before.has_role(id, user, :observer)
    }),
  )
  proved require seals_are_own

  locked_with_every_seal = tx.keeps_rule(
    "the lock needs two observers, and a seal from each",
    after.audits.all_changes(before.audits, (id, _, now) => {
      now?.phase != :revealing or after.has_every_seal(id)
    }),
  )
  proved require locked_with_every_seal

  locked_with_new_pieces = tx.keeps_rule(
    "no audit is locked with the seal of a known piece",
    after.audits.all_changes(before.audits, (id, _, now) => {
      now?.phase != :revealing or not after.has_known_piece(id)
    }),
  )
  proved require locked_with_new_pieces

  locked_with_every_record = tx.keeps_rule(
    "the lock needs a record for every ballot",
    after.audits.all_changes(before.audits, (id, _, now) => {
      now?.phase != :revealing or after.scans.has_whole_boxes(id, after.box_list(id).boxes)
    }),
  )
  proved require locked_with_every_record
}

fn State.may_load(self, audit_id: Str, member_id: Str) -> Bool {
  @is_in(audit_id, :setup) and @has_role(audit_id, member_id, :official)
}

fn State.has_every_seal(self, audit_id: Str) -> Bool {
  observers = @people_in(audit_id, :observer)
  observers.size >= 2
    and observers.all(((member_id, _)) => @contributions.has((audit_id, member_id)))
}
