// The rules that every change has to follow.
part of state

pub State is saved_state.Stored {
  keeps_members = true

  fn rules(before: State, after: State, edit tx: Tx) {
    // A new table won't compile until it's listed here.
    State {
      audits,
      box_lists,
      scans,
      people,
      contributions,
      rounds,
      outcomes,
      endings,
      pulls,
      board_changes,
    } = after

    user = tx.user_id
    time: Moment = tx.now

    terms_are_fixed = audits.all_changes(before.audits, (_, old_audit, new_audit) => {
      match (old_audit, new_audit) {
        (some(was), some(now)) => was.terms == now.terms and may_follow(was.phase, now.phase)
        (some(only), none) | (none, some(only)) => only.phase == :setup
        (none, none) => true
      }
    })

    kept_terms_are_fixed =
      tx.keeps_rule("an audit keeps its terms and only moves forward", terms_are_fixed)
    proved require kept_terms_are_fixed

    loaded_in_setup = box_lists.all_changes(
      before.box_lists,
      (id, _, _) => before.may_load(id, user),
    ) and scans.all_changed_audits(before.scans, id => before.may_load(id, user))
    kept_loaded_in_setup =
      tx.keeps_rule("only the official changes boxes and records, before the lock", loaded_in_setup)
    proved require kept_loaded_in_setup

    observers_are_fixed = people.all_changes(before.people, ((id, _), was, now) => {
      (was?.role != :observer and now?.role != :observer) or before.is_in(id, :setup)
    })

    kept_observers_are_fixed =
      tx.keeps_rule("observers don't change after the lock", observers_are_fixed)
    proved require kept_observers_are_fixed

    seals_are_kept = contributions.all_changes(before.contributions, ((id, _), was, now) => {
      if before.is_in(id, :setup) {
        now?.piece is none
      } else {
        was?.seal == now?.seal and was?.piece is none
      }
    })

    kept_seals_are_kept =
      tx.keeps_rule("a piece is sealed before the lock, and revealed once after it", seals_are_kept)
    proved require kept_seals_are_kept

    locked_with_every_seal = audits.all_changes(before.audits, (id, _, now) => {
      now?.phase != :revealing or after.has_every_seal(id)
    })

    kept_locked_with_every_seal =
      tx.keeps_rule("the lock needs two observers, and a seal from each", locked_with_every_seal)
    proved require kept_locked_with_every_seal

    locked_with_new_pieces = audits.all_changes(before.audits, (id, _, now) => {
      now?.phase != :revealing or not after.has_known_piece(id)
    })

    kept_locked_with_new_pieces =
      tx.keeps_rule("no audit is locked with the seal of a known piece", locked_with_new_pieces)
    proved require kept_locked_with_new_pieces

    locked_with_every_record = audits.all_changes(before.audits, (id, _, now) => {
      now?.phase != :revealing or scans.has_whole_boxes(id, after.box_list(id).boxes)
    })

    kept_locked_with_every_record =
      tx.keeps_rule("the lock needs a record for every ballot", locked_with_every_record)
    proved require kept_locked_with_every_record

    results_are_final = rounds.all_old_rows(before.rounds, round => round.closed_at is none)
      and outcomes.all_old_rows(before.outcomes, _ => false)
    kept_results_are_final = tx.keeps_rule("a closed round never changes", results_are_final)
    proved require kept_results_are_final

    confirmed_by_test = audits.all_changes(before.audits, (id, _, now) => {
      now?.phase != :confirmed or after.verdicts(id).all(verdict => verdict == :confirmed)
    })

    kept_confirmed_by_test =
      tx.keeps_rule("an audit is confirmed only if every contest is", confirmed_by_test)
    proved require kept_confirmed_by_test

    closes_with_a_decision = rounds.all_changes(before.rounds, ((id, number), _, now) => {
      now?.closed_at is none or (before.is_open(id, number) and after.has_carried_out(id, number))
    })
      and outcomes.all_changes(before.outcomes, ((id, number), _, _) => {
        if number == 0 {
          return before.is_in(id, :revealing) and after.has_carried_out(id, 0)
        }

        before.is_open(id, number) and rounds.get((id, number))?.closed_at is not none
      })

    kept_closes_with_a_decision = tx.keeps_rule(
      "an open round closes with a decision, which is carried out",
      closes_with_a_decision,
    )
    proved require kept_closes_with_a_decision

    endings_are_final = endings.all_old_rows(before.endings, _ => false)
    kept_endings_are_final =
      tx.keeps_rule("a contest that has ended stays as it is", endings_are_final)
    proved require kept_endings_are_final

    ends_for_cause = endings.all_changes(before.endings, ((id, contest), _, new_ending) => {
      ending = new_ending else return false
      is_under_way = before.is_in(id, :revealing) or before.is_in(id, :reading)
      is_under_way and ending.round == before.rounds.count_under(id) and match ending.verdict {
        :ordered => before.has_role(id, user, :official) and after.is_in(id, :full_count)
        else => outcomes.get((id, ending.round)) is some(outcome)
          and before.bears_out(id, outcome, contest, ending.verdict)
      }
    })

    kept_ends_for_cause = tx.keeps_rule(
      "a contest ends only by its own outcome or the official's order",
      ends_for_cause,
    )
    proved require kept_ends_for_cause

    counted_for_cause = audits.all_changes(before.audits, (id, _, now) => {
      if now?.phase != :full_count { return true }
      after.verdicts(id).all(verdict => verdict is not none)
    })

    kept_counted_for_cause = tx.keeps_rule(
      "an audit goes to a full count only once every contest has ended",
      counted_for_cause,
    )
    proved require kept_counted_for_cause

    read_by_own_board = pulls.all_changes(before.pulls, ((id, _, _), old_pull, new_pull) => {
      now = new_pull else return false
      was = old_pull else return now.reading is none
      is_its_board = before.people.get((id, user)) == Person { name: was.board, role: :board }
      now.round == was.round
        and (now.reading == was.reading or (is_its_board and before.is_open(id, was.round)))
    })

    kept_read_by_own_board = tx.keeps_rule(
      "a drawn ballot stays drawn, and only its board reads it, in its open round",
      read_by_own_board,
    )
    proved require kept_read_by_own_board

    stays_with_its_reader = pulls.all_changes(before.pulls, (_, was, now) => {
      was?.board == now?.board or (was?.reading is none and now?.reading is none)
    })

    kept_stays_with_its_reader =
      tx.keeps_rule("a ballot that has been read stays with its board", stays_with_its_reader)
    proved require kept_stays_with_its_reader

    rounds_are_in_order = rounds.all_changes(
      before.rounds,
      ((id, number), old_round, new_round) => {
        now = new_round else return false
        if old_round is some(was) { return now.sizes == was.sizes }
        number == before.rounds.count_under(id) + 1 and now.sizes.exceeds(before.sizes(id))
      },
    )

    kept_rounds_are_in_order =
      tx.keeps_rule("a round comes next in order, and keeps its larger sample", rounds_are_in_order)
    proved require kept_rounds_are_in_order

    // A closed round's list is its ballots' draws up to its sizes, so this keeps it as it
    // was.
    draws_are_only_added = pulls.all_changes(before.pulls, ((id, _, _), was, new_pull) => {
      now = new_pull else return false
      if was?.draws == now.draws { return true }
      earlier = was?.draws else []
      (drawn, to_draw) = (before.sizes(id), after.sizes(id))
      now.draws.first_items(earlier.size) == earlier
        and now.draws[earlier.size..].all(
          draw => to_draw.includes(draw) and not drawn.includes(draw)
        )
        and (was is not none
          or (not now.draws.is_empty() and now.round == before.rounds.count_under(id) + 1))
    })

    kept_draws_are_only_added = tx.keeps_rule(
      "a ballot keeps its draws, and only a new round adds a ballot or a draw",
      draws_are_only_added,
    )
    proved require kept_draws_are_only_added

    // This one is checked and not proved, since a rule's proof can't follow the sampler. The claims
    // on `progress.open_round` prove it of the code that opens rounds.
    is_the_samplers = rounds.all_changes(before.rounds, ((id, _), was, _) => {
      was is not none or after.lists_each_draw_once(id)
    })

    tx.guard_rule("a round opens with each of the sampler's draws listed once", is_the_samplers)

    changed_by_its_people = audits.all_changes(before.audits, (id, was, _) => {
      was is none or before.people.has((id, user))
    })
      and rounds.all_changes(before.rounds, ((id, _), _, _) => before.people.has((id, user)))
      and outcomes.all_changes(before.outcomes, ((id, _), _, _) => before.people.has((id, user)))
      and endings.all_changes(before.endings, ((id, _), _, _) => before.people.has((id, user)))
      and pulls.all_changes(before.pulls, ((id, _, _), _, _) => before.people.has((id, user)))
    kept_changed_by_its_people =
      tx.keeps_rule("only an audit's people move it on", changed_by_its_people)
    proved require kept_changed_by_its_people

    appointed_by_official = people.all_changes(before.people, ((id, member), _, _) => {
      before.has_role(id, user, :official) or (member == user and not before.audits.has(id))
    })

    kept_appointed_by_official =
      tx.keeps_rule("only its official changes an audit's people", appointed_by_official)
    proved require kept_appointed_by_official

    // An official may read the records, so making a board one would end its blindness.
    started_by_official = people.all_changes(before.people, ((id, member), _, now) => {
      now?.role != :official or (member == user and not before.audits.has(id))
    })

    kept_started_by_official =
      tx.keeps_rule("nobody becomes an audit's official but by starting it", started_by_official)
    proved require kept_started_by_official

    seals_are_own = contributions.all_changes(before.contributions, ((id, member), _, now) => {
      if now is none { return before.has_role(id, user, :official) }
      member == user and before.has_role(id, user, :observer)
    })

    kept_seals_are_own = tx.keeps_rule(
      "only an observer sets their seal, and only the official removes it",
      seals_are_own,
    )
    proved require kept_seals_are_own

    boards_are_on_record = people.all_changes(before.people, ((id, _), was, now) => {
      if (was?.role != :board and now?.role != :board) or not after.is_locked(id) { return true }
      entry = board_changes.get((id, before.board_changes.count_under(id) + 1)) else return false
      entry.tells_of(was, now) and entry.at == time
    })

    kept_boards_are_on_record =
      tx.keeps_rule("after the lock, no board comes or goes without an entry", boards_are_on_record)
    proved require kept_boards_are_on_record

    entries_are_only_added = board_changes.all_changes(
      before.board_changes,
      ((id, number), was, _) => {
        was is none
          and number == before.board_changes.count_under(id) + 1
          and before.is_locked(id)
          and before.has_role(id, user, :official)
      },
    )

    kept_entries_are_only_added = tx.keeps_rule(
      "a locked audit's official adds its board changes in order, and none changes or goes",
      entries_are_only_added,
    )
    proved require kept_entries_are_only_added
  }
}

table may_follow(earlier: Phase, later: Phase) -> Bool {
  :setup     | :revealing or :full_count => true
  :revealing | :reading or :full_count   => true
  :reading   | :confirmed or :full_count => true
  _          | _                         => false
}

// Whether it says what became of one member's place in an audit.
fn BoardChange.tells_of(self, was: Person?, now: Person?) -> Bool {
  board = Person { name: @name, role: :board }
  match @change {
    :appointed => was is none and now == board
    :dismissed => was == board and now is none
  }
}

fn State.has_role(self, audit_id: Str, member_id: Str, role: Role) -> Bool {
  @people.get((audit_id, member_id))?.role == role
}

fn State.may_load(self, audit_id: Str, member_id: Str) -> Bool {
  @is_in(audit_id, :setup) and @has_role(audit_id, member_id, :official)
}

fn State.has_every_seal(self, audit_id: Str) -> Bool {
  observers = @people_in(audit_id, :observer)
  observers.size >= 2
    and observers.all(((member_id, _)) => @contributions.has((audit_id, member_id)))
}

fn State.lists_each_draw_once(self, audit_id: Str) -> Bool {
  sizes = @sizes(audit_id)
  for sample, size in sizes.by_sample {
    if size == 0 { continue }
    sampler = @sampler(audit_id, sample) else return false
    for number in 1..=size {
      Location { box, position } = sampler.draw(number)
      draw = Draw { sample, number }
      if @pulls.read((audit_id, box, position), pull => pull.draws.has(draw)) != true {
        return false
      }
    }
  }

  @pulls.all().under(audit_id).values().sum(pull => pull.draws.size) == sizes.total()
}

// Whether an outcome of the draws so far shows what a contest's verdict says.
pub fn State.bears_out(
  self,
  audit_id: Str,
  outcome: Outcome,
  contest: Int,
  verdict: Verdict,
) -> Bool {
  terms = @audits.get(audit_id)?.terms else return false
  seats = terms.contests.get(contest)?.seats else return false
  sample = @samples(audit_id).get(contest) else return false
  outcome.contests.get(contest) is some(found)
    and found.shows(verdict, seats, @sizes(audit_id).of(sample))
}

pub fn State.has_carried_out(self, audit_id: Str, round: Int) -> Bool {
  outcome = @outcomes.get((audit_id, round)) else return false
  has_verdicts = every at, found in outcome.contests {
    found.weighing is none or @endings.get((audit_id, at))?.verdict == found.verdict()
  }

  if not has_verdicts { return false }
  match outcome.decision {
    :confirm => @is_in(audit_id, :confirmed)
    :full_count => @is_in(audit_id, :full_count)
    :enlarge(sizes) => @is_open(audit_id, round + 1) and @sizes_in(audit_id, round + 1) == sizes
  }
}
