// Proves that a record makes no difference to anyone but its audit's official, until a round that
// drew its ballot has closed. Nothing calls this code. Add a function for each new route that a
// board or an observer can use.
import error
import ./access
import ./audits
import ./ballots { Marks }
import ./boxes
import ./ceremony
import ./contests { Contest }
import ./named_marks { NamedReading }
import ./paging { Page }
import ./people
import ./pulls
import ./rounds
import ./scans { Totals }
import ./state { Pull, State }

// One ballot, with any other record that it might have had, and any other totals for its box.
pub data Secret { audit_id: Text, box: Text, position: Int, marks: Marks, totals: Totals }

// This doesn't call the code that it judges, or a slip there would change the rule too.
fn Secret.may_be_known(self, state: State, member_id: Str) -> Bool {
  state.people.get((@audit_id, member_id))?.role == :official
    or (state.pulls.get((@audit_id, @box, @position)) is some(pull)
      and state.rounds.get((@audit_id, pull.round))?.closed_at is not none)
}

fn Secret.swap_into(self, edit state: State) {
  state.scans.alter(@audit_id, @box, @position, @marks, @totals)
}

// A refusal could give a record away too.
type Answer<T> = replied(T) | refused(error.Error)

inline fn answer<T: Copy + Owned>(reply: fn() -> T fails error.Error) -> Answer<T> {
  :replied(reply() catch refusal { return :refused(refusal) })
}

inline fn Secret.is_kept_by<T: Copy + Owned>(
  self,
  edit state: State,
  member_id: Str,
  reply: fn(State) -> T fails error.Error,
) -> ProofOnly<Bool> {
  if @may_be_known(state, member_id) { return proof_only(true) }
  before = answer(() => reply(state))
  @swap_into(edit state)
  after = answer(() => reply(state))
  proof_only(identical(before, after))
}

// Every input that a route takes from its path or its query.
pub data Ask {
  member_id: Text,
  id: Text,
  box: Text,
  position: Int,
  round: Int,
  wanted: Page,
  part_of_box: boxes.Part,
}

pub fn list_audits_is_blind(edit state: State, secret: Secret, ask: Ask) -> ProofOnly<Bool>
    fails nothing {
  claim result

  secret.is_kept_by(
    edit state,
    ask.member_id,
    seen => audits.list_for(seen, ask.member_id, ask.wanted),
  )
}

pub fn show_audit_is_blind(edit state: State, secret: Secret, ask: Ask) -> ProofOnly<Bool>
    fails nothing {
  claim result

  secret.is_kept_by(
    edit state,
    ask.member_id,
    seen => audits.describe(seen, access.admit(seen, ask.member_id, ask.id, :see)),
  )
}

pub fn list_people_is_blind(edit state: State, secret: Secret, ask: Ask) -> ProofOnly<Bool>
    fails nothing {
  claim result

  secret.is_kept_by(edit state, ask.member_id, seen => people.list_for(seen, ask.member_id, ask.id))
}

pub fn list_boxes_is_blind(edit state: State, secret: Secret, ask: Ask) -> ProofOnly<Bool>
    fails nothing {
  claim result

  secret.is_kept_by(edit state, ask.member_id, seen => boxes.list_for(seen, ask.member_id, ask.id))
}

pub fn show_records_is_blind(edit state: State, secret: Secret, ask: Ask) -> ProofOnly<Bool>
    fails nothing {
  claim result

  secret.is_kept_by(
    edit state,
    ask.member_id,
    seen => boxes.records_for(seen, ask.member_id, ask.id, ask.box, ask.part_of_box),
  )
}

pub fn show_seed_is_blind(edit state: State, secret: Secret, ask: Ask) -> ProofOnly<Bool>
    fails nothing {
  claim result

  secret.is_kept_by(
    edit state,
    ask.member_id,
    seen => ceremony.seed_for(seen, ask.member_id, ask.id),
  )
}

pub fn show_round_is_blind(edit state: State, secret: Secret, ask: Ask) -> ProofOnly<Bool>
    fails nothing {
  claim result

  secret.is_kept_by(
    edit state,
    ask.member_id,
    seen => rounds.describe(seen, access.admit(seen, ask.member_id, ask.id, :see), ask.round),
  )
}

pub fn list_pulls_is_blind(edit state: State, secret: Secret, ask: Ask) -> ProofOnly<Bool>
    fails nothing {
  claim result

  secret.is_kept_by(
    edit state,
    ask.member_id,
    seen => pulls.list_for(seen, ask.member_id, ask.id, ask.round, ask.wanted),
  )
}

pub fn list_repeats_is_blind(edit state: State, secret: Secret, ask: Ask) -> ProofOnly<Bool>
    fails nothing {
  claim result

  secret.is_kept_by(
    edit state,
    ask.member_id,
    seen => pulls.repeats_for(seen, ask.member_id, ask.id, ask.round, ask.wanted),
  )
}

// The prover can't follow a record through a page of comparisons, so this is about each entry,
// with its look-alikes, and whether it's listed.
pub fn compare_is_blind(
  edit state: State,
  secret: Secret,
  ask: Ask,
  pull: Pull,
  on_ballot: [Contest],
  only: rounds.Only?,
) -> ProofOnly<Bool> fails nothing {
  claim result

  if secret.may_be_known(state, ask.member_id) { return proof_only(true) }
  Ask { member_id, id, box, position, .. } = ask

  // The proofs above cover a refusal at the door.
  viewer = access.admit(state, member_id, id, :see) catch _ { return proof_only(true) }
  before = rounds.compare(state, viewer, box, position, pull, on_ballot, only)
  spec unaltered = state
  secret.swap_into(edit state)
  prove scans.disclose(state, id, box, position) == scans.disclose(unaltered, id, box, position)
  prove every other: Int {
    scans.disclose(state, id, box, other) == scans.disclose(unaltered, id, box, other)
  }

  after = rounds.compare(state, viewer, box, position, pull, on_ballot, only)
  proof_only(identical(before, after))
}

// This is the only way that package.stet lets the closing of a round read a record.
pub fn disclose_is_blind(edit state: State, secret: Secret, ask: Ask) -> ProofOnly<Bool>
    fails nothing {
  claim result

  secret.is_kept_by(
    edit state,
    ask.member_id,
    seen => scans.disclose(seen, ask.id, ask.box, ask.position),
  )
}

// A reading is taken or refused alike, and what it saves is the same too.
pub fn enter_reading_is_blind(
  edit state: State,
  secret: Secret,
  ask: Ask,
  sent: NamedReading,
) -> ProofOnly<Bool> fails nothing {
  claim result

  if secret.may_be_known(state, ask.member_id) { return proof_only(true) }
  var other = copy state

  // allow(lost-edit): this is the other world, which is only compared.
  secret.swap_into(edit other)
  Ask { member_id, id, box, position, .. } = ask
  first = answer(() => pulls.save_reading(edit state, member_id, id, box, position, sent))
  second = answer(() => pulls.save_reading(edit other, member_id, id, box, position, sent))
  other.scans = copy state.scans
  proof_only(identical(first, second) and identical(state, other))
}
