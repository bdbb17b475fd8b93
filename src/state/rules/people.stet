// Who may change an audit, and how its people come and go. lock.stet fixes its observers.
part of state

fn keep_people_rules(before: State, after: State, edit tx: Tx) {
  State { audits, rounds, outcomes, endings, pulls, .. } = after
  user = tx.user_id

  changed_by_its_people = tx.keeps_rule(
    "only an audit's people move it on",
    audits.all_changes(before.audits, (id, was, _) => was is none or before.people.has((id, user)))
      and rounds.all_changes(before.rounds, ((id, _), _, _) => before.people.has((id, user)))
      and outcomes.all_changes(before.outcomes, ((id, _), _, _) => before.people.has((id, user)))
      and endings.all_changes(before.endings, ((id, _), _, _) => before.people.has((id, user)))
      and pulls.all_changes(before.pulls, ((id, _, _), _, _) => before.people.has((id, user))),
  )
  proved require changed_by_its_people

  appointed_by_official = tx.keeps_rule(
    "only its official changes an audit's people",
    after.people.all_changes(before.people, ((id, member), _, _) => {
      before.has_role(id, user, :official) or (member == user and not before.audits.has(id))
    }),
  )
  proved require appointed_by_official

  // An official may read the records, so making a board one would end its blindness.
  started_by_official = tx.keeps_rule(
    "nobody becomes an audit's official but by starting it",
    after.people.all_changes(before.people, ((id, member), _, now) => {
      now?.role != :official or (member == user and not before.audits.has(id))
    }),
  )
  proved require started_by_official

  boards_are_on_record = tx.keeps_rule(
    "after the lock, no board comes or goes without an entry",
    after.people.all_changes(before.people, ((id, _), was, now) => {
      if (was?.role != :board and now?.role != :board) or not after.is_locked(id) { return true }
      entry =
        after.board_changes.get((id, before.board_changes.count_under(id) + 1)) else return false
      entry.tells_of(was, now) and entry.at == tx.now
    }),
  )
  proved require boards_are_on_record

  entries_are_only_added = tx.keeps_rule(
    "a locked audit's official adds its board changes in order, and none changes or goes",
    after.board_changes.all_changes(before.board_changes, ((id, number), was, _) => {
      was is none
        and number == before.board_changes.count_under(id) + 1
        and before.is_locked(id)
        and before.has_role(id, user, :official)
    }),
  )
  proved require entries_are_only_added
}

// Whether it says what became of one member's place in an audit.
fn BoardChange.tells_of(self, was: Person?, now: Person?) -> Bool {
  board = Person { name: @name, role: :board }
  match @change {
    :appointed => was is none and now == board
    :dismissed => was == board and now is none
  }
}
