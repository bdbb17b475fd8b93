// Who reads a ballot, and when.
part of state

fn keep_reading_rules(before: State, after: State, edit tx: Tx) {
  user = tx.user_id

  read_by_own_board = tx.keeps_rule(
    "a drawn ballot stays drawn, and only its board reads it, in its open round",
    after.pulls.all_changes(before.pulls, ((id, _, _), old_pull, new_pull) => {
      now = new_pull else return false
      was = old_pull else return now.reading is none
      is_its_board = before.people.get((id, user)) == Person { name: was.board, role: :board }
      now.round == was.round
        and (now.reading == was.reading or (is_its_board and before.is_open(id, was.round)))
    }),
  )
  proved require read_by_own_board

  stays_with_its_reader = tx.keeps_rule(
    "a ballot that has been read stays with its board",
    after.pulls.all_changes(before.pulls, (_, was, now) => {
      was?.board == now?.board or (was?.reading is none and now?.reading is none)
    }),
  )
  proved require stays_with_its_reader
}
