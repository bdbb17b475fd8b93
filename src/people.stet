// The routes that appoint and dismiss an audit's observers and boards.
import error
import json { Json }
import server/http { Created, Reply, Request, Response, SignedIn }
import server/verbs { Verbs }
import ./access
import ./dealing
import ./limits
import ./state { BoardChange, Person, Phase, Role, State, database }

const max_people = 500
const max_board_changes = 1_000

pub fn add_reads(edit router: http.Router<Text>) { router.read("GET /audits/:id/people", list) }

pub fn add_writes(edit router: http.Router<Text>) {
  router.write("POST /audits/:id/people", appoint)
  router.with(limits.whole_round_write, group => {
    group.write("DELETE /audits/:id/people/:name", dismiss)
  })
}

pub data Appointment is Json { name: Text, role: Role }
pub data PeopleView is Json { people: List<Appointment>, board_changes: List<BoardChange> }

fn list(caller: SignedIn<Text>, request: Request, id: Str) -> PeopleView {
  database.read(request, state => list_for(state, caller.id, id))
}

pub fn list_for(state: State, member_id: Str, id: Str) -> PeopleView {
  viewer = access.admit(state, member_id, id, :see)
  people = state.people.all().under(viewer.audit_id).values()
  PeopleView {
    people: people.map(person => Appointment { name: person.name, role: person.role }),
    board_changes: state.board_changes.all().under(viewer.audit_id).values(),
  }
}

// Boards may join while the ballots are being read, but the observers are fixed by the lock.
fn check_can_change(role: Role, phase: Phase) {
  is_allowed = match role {
    :official => fail error.conflict(
      "an audit's only official is the one who started it",
      code: "one_official",
    )
    :observer => phase == :setup
    :board => not phase.is_over()
  }

  if not is_allowed { fail access.wrong_phase(phase) }
}

fn check_is_not_last_board(state: State, audit_id: Str) {
  if state.people_in(audit_id, :board).size < 2 {
    fail error.conflict("appoint another board before dismissing the last", code: "needs_board")
  }
}

// Changes are only listed after the lock, when none but boards come or go.
fn list_change(edit state: State, audit_id: Str, take entry: BoardChange) {
  if not state.is_locked(audit_id) { return }
  count = state.board_changes.count_under(audit_id)
  if count >= max_board_changes {
    fail error.conflict(
      "an audit's boards can change at most {max_board_changes} times after the lock",
      code: "too_many_changes",
    )
  }

  state.board_changes.insert((audit_id, count + 1), entry)
}

fn appoint(caller: SignedIn<Text>, request: Request, id: Str, new: Appointment) -> Response {
  database.write(request, caller, (state, tx) => {
    viewer = access.admit(state, tx.user_id, id, :manage)
    check_can_change(new.role, viewer.audit(state).phase)
    member = error.check_field("name", tx.members.by_name(new.name), "isn't anyone's name")
    if state.people.has((viewer.audit_id, member.id)) {
      fail error.conflict("they already have a role in this audit", code: "already_appointed")
    }

    if state.people.count_under(viewer.audit_id) >= max_people {
      fail error.conflict("an audit has at most {max_people} people", code: "too_many_people")
    }

    entry = BoardChange { name: member.name, change: :appointed, at: tx.now }
    list_change(edit state, viewer.audit_id, entry)
    state.people.insert((viewer.audit_id, member.id), Person { name: member.name, role: new.role })
    Created(Appointment { name: member.name, role: new.role }).respond()
  })
}

fn dismiss(caller: SignedIn<Text>, request: Request, id: Str, name: Str) -> Response {
  database.write(request, caller, (state, tx) => {
    viewer = access.admit(state, tx.user_id, id, :manage)
    member = error.found(tx.members.by_name(name))
    person = error.found(state.people.get((viewer.audit_id, member.id)))
    check_can_change(person.role, viewer.audit(state).phase)
    is_locked = state.is_locked(viewer.audit_id)
    if is_locked { check_is_not_last_board(state, viewer.audit_id) }

    entry = BoardChange { name: person.name, change: :dismissed, at: tx.now }
    list_change(edit state, viewer.audit_id, entry)
    state.people.remove((viewer.audit_id, member.id))

    // After the lock a board may leave unread ballots, and before it an observer may leave a seal.
    if is_locked {
      dealing.hand_over(edit state, viewer.audit_id, person.name)
    } else {
      state.contributions.remove((viewer.audit_id, member.id))
    }

    http.empty(204)
  })
}
