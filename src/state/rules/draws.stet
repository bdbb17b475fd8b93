// Which ballots a round draws.
part of state

fn keep_draw_rules(before: State, after: State, edit tx: Tx) {
  rounds_are_in_order = tx.keeps_rule(
    "a round comes next in order, and keeps its larger sample",
    after.rounds.all_changes(before.rounds, ((id, number), old_round, new_round) => {
      now = new_round else return false
      if old_round is some(was) { return now.sizes == was.sizes }
      number == before.rounds.count_under(id) + 1 and now.sizes.exceeds(before.sizes(id))
    }),
  )
  proved require rounds_are_in_order

  // A closed round's list is its ballots' draws up to its sizes, so this keeps it as it was.
  draws_are_only_added = tx.keeps_rule(
    "a ballot keeps its draws, and only a new round adds a ballot or a draw",
    after.pulls.all_changes(before.pulls, ((id, _, _), was, new_pull) => {
      now = new_pull else return false
      if was?.draws == now.draws { return true }
      earlier = was?.draws else []
      (drawn, to_draw) = (before.sizes(id), after.sizes(id))
      now.draws.first_items(earlier.size) == earlier
        and now.draws[earlier.size..].all(
          draw => to_draw.includes(draw) and not drawn.includes(draw)
        )
        and (was is not none
          or (not now.draws.is_empty() and now.round == before.rounds.count_under(id) + 1))
    }),
  )
  proved require draws_are_only_added

  // This one is checked and not proved, since a rule's proof can't follow the sampler. The claims
  // on `progress.open_round` prove it of the code that opens rounds.
  tx.guard_rule(
    "a round opens with each of the sampler's draws listed once",
    after.rounds.all_changes(before.rounds, ((id, _), was, _) => {
      was is not none or after.lists_each_draw_once(id)
    }),
  )
}

fn State.lists_each_draw_once(self, audit_id: Str) -> Bool {
  sizes = @sizes(audit_id)
  for sample, size in sizes.by_sample {
    if size == 0 { continue }
    sampler = @sampler(audit_id, sample) else return false
    for number in 1..=size {
      Location { box, position } = sampler.draw(number)
      draw = Draw { sample, number }
      if @pulls.read((audit_id, box, position), pull => pull.draws.has(draw)) != true {
        return false
      }
    }
  }

  @pulls.all().under(audit_id).values().sum(pull => pull.draws.size) == sizes.total()
}
