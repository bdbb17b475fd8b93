// Who may do what in an audit. A handler gets an audit's id only from a Viewer.
import error
import server/store
import ./paging { Page }
import ./state { Audit, Phase, Pull, Role, Round, State }

pub type Action = see | manage | contribute | read_ballots

table may(role: Role, action: Action) -> Bool {
  _         | :see          => true
  :official | :manage       => true
  :observer | :contribute   => true
  :board    | :read_ballots => true
  _         | _             => false
}

// Someone who has been let into an audit.
pub check Viewer {
  pub readonly audit_id: Text,
  pub readonly id: Text,
  pub readonly name: Text,
  pub readonly role: Role,
}

// Someone who isn't in the audit gets 404, as if it didn't exist.
pub fn admit(state: State, member_id: Str, audit_id: Str, action: Action) -> Viewer {
  claim succeeds
    == (state.people.get((audit_id, member_id)) is some(found) and may(found.role, action))
  claim if succeeds {
    result.audit_id == audit_id
      and result.id == member_id
      and state.people.get((audit_id, member_id)) is some(known)
      and known.name == result.name
      and known.role == result.role
  }

  person = error.found(state.people.get((audit_id, member_id)))
  if not may(person.role, action) {
    fail error.forbidden("an audit's {person.role} can't do that", code: "wrong_role")
  }

  Viewer { audit_id, id: member_id, name: person.name, role: person.role }
}

pub fn Viewer.was_given(self, pull: Pull) -> Bool { @role == :board and pull.board == @name }

pub fn Viewer.may_list(self, pull: Pull) -> Bool { @role != :board or @was_given(pull) }

pub fn Viewer.audit(self, state: State) -> Audit {
  state.audits.get(@audit_id) else panic("an audit's people are removed with it")
}

// Returns the audit, and fails unless it's in this phase.
pub fn Viewer.audit_in(self, state: State, phase: Phase) -> Audit {
  audit = @audit(state)
  if audit.phase != phase { fail wrong_phase(audit.phase) }
  audit
}

// Fails with 404 unless the round has been opened.
pub fn Viewer.round(self, state: State, round: Int) -> Round {
  error.found(state.rounds.get((@audit_id, round)))
}

// A page of the audit's ballots from all its rounds, by box and position. `entry_for` is given each
// one's box, position and row, and returns none to leave it out.
pub inline fn Viewer.page_of_pulls<Entry: Owned>(
  self,
  state: State,
  wanted: Page,
  entry_for: fn(Text, Int, Pull) -> Entry?,
) -> store.Page<Entry> {
  rows = state.pulls.all().under(@audit_id)
  rows.page(wanted.from, wanted.limit, ((_, box, position), pull) => entry_for(box, position, pull))
}

pub fn Viewer.check_open(self, state: State, round: Int) {
  if not state.is_open(@audit_id, round) {
    fail error.conflict("round {round} has closed", code: "round_closed")
  }
}

pub fn wrong_phase(phase: Phase) -> error.Error {
  error.conflict("that can't be done while the audit's phase is {phase}", code: "wrong_phase")
}
