// The routes for an audit as a whole.
import error
import json { Json }
import server/http { Created, Reply, Request, Response, SignedIn }
import server/verbs { Verbs }
import ./access
import ./accounts { Official }
import ./contests { Candidate, Contests }
import ./limits
import ./names { Name }
import ./outcomes { Verdict }
import ./paging { Page }
import ./progress
import ./risk { DrawLimit, RiskLimit }
import ./state { Audit, Person, Phase, Role, State, database }
import ./terms { Terms }

pub fn add_reads(edit router: http.Router<Text>) {
  router.read("GET /audits", list)
  router.read("GET /audits/:id", show)
}

pub fn add_writes(edit router: http.Router<Text>) {
  router.write("POST /audits/:id/full-count", order_full_count)
  router.write("DELETE /audits/:id", delete)
  router.with(limits.whole_ballot_write, group => group.write("POST /audits", create))
}

pub data Summary { id: Text, name: Text, phase: Phase, your_role: Role }
pub data AuditList is Json { audits: List<Summary>, next: Text? }

fn list(caller: SignedIn<Text>, request: Request, wanted: Page) -> AuditList {
  database.read(request, state => list_for(state, caller.id, wanted))
}

pub fn list_for(state: State, member_id: Str, wanted: Page) -> AuditList {
  places = state.people.all_with_key(it => it.member, member_id)
  page = places.page(wanted.from, wanted.limit, ((id, _), person) => {
    audit = access.admit(state, member_id, id, :see).audit(state)
    Summary { id, name: audit.terms.name, phase: audit.phase, your_role: person.role }
  })

  AuditList { audits: page.items, next: page.next }
}

pub type Status = open | confirmed | full_count
pub type Warning = late_stray

// `sample_size` counts the draws that were made while it was open.
pub data ContestView {
  name: Text,
  seats: Int,
  candidates: List<Candidate>,
  ballots: Int,
  sample_size: Int,
  status: Status,
  reason: Verdict?,
  strays: Int,
  warning: Warning?,
}

// The phase only matters in an audit that ended before each contest had its own verdict.
table status_of(verdict: Verdict?, phase: Phase) -> Status {
  some(:confirmed) | _           => :confirmed
  some(_)          | _           => :full_count
  none             | :confirmed  => :confirmed
  none             | :full_count => :full_count
  none             | _           => :open
}

fn describe_contests(state: State, audit_id: Str, audit: Audit) -> List<ContestView> {
  // No contest passes for confirmed, with no warning, once a closed round has found a stray in it.
  claim every at, shown in result {
    (shown.warning is not none)
      == (shown.status == :confirmed
        and state.has_stray(audit_id, at, state.rounds.count_under(audit_id)))
  }

  listed = state.box_list(audit_id)
  (verdicts, sample_of) = (state.verdicts(audit_id), state.samples(audit_id))
  List.filled_by(audit.terms.contests.size, at => {
    contest = audit.terms.contests[at]
    (status, strays) = (status_of(verdicts[at], audit.phase), state.strays(audit_id, at))
    ContestView {
      name: contest.name,
      seats: contest.seats,
      candidates: contest.candidates,
      ballots: listed.ballot_count(at),
      sample_size: state.sizes_in(audit_id, state.last_round_of(audit_id, at)).of(sample_of[at]),
      status,
      reason: if verdicts[at] == :confirmed { none } else { verdicts[at] },
      strays,
      warning: if status == :confirmed and strays > 0 { :late_stray } else { none },
    }
  })
}

pub data AuditView is Json {
  id: Text,
  name: Text,
  phase: Phase,
  rounds: Int,  // how many have been opened
  risk_limit_percent: Int,
  max_draws: Int,
  contests: List<ContestView>,
}

pub fn describe(state: State, viewer: access.Viewer) -> AuditView {
  audit = viewer.audit(state)
  Audit { terms, phase } = audit
  AuditView {
    id: viewer.audit_id,
    name: terms.name,
    phase,
    rounds: state.rounds.count_under(viewer.audit_id),
    risk_limit_percent: terms.risk_limit,
    max_draws: terms.draw_limit,
    contests: describe_contests(state, viewer.audit_id, audit),
  }
}

fn show(caller: SignedIn<Text>, request: Request, id: Str) -> AuditView {
  database.read(request, state => describe(state, access.admit(state, caller.id, id, :see)))
}

data NewAudit is Json {
  name: Name,
  risk_limit_percent: RiskLimit = 5,
  max_draws: DrawLimit = risk.max_draws,
  contests: Contests,
}

fn create(official: Official, request: Request, new: NewAudit) -> Response {
  error.check(
    contests.have_distinct_names(new.contests),
    "two contests, or two candidates in one contest, have the same name",
    code: "duplicate_name",
  )

  database.write(request, official.caller, (state, tx) => {
    id = tx.new_id()
    terms = Terms {
      name: new.name,
      risk_limit: new.risk_limit_percent,
      draw_limit: new.max_draws,
      contests: new.contests,
    }

    member = tx.members.get(tx.user_id) else panic("the caller is signed in")
    state.audits.insert(id, Audit { terms, phase: :setup })
    state.people.insert((id, tx.user_id), Person { name: member.name, role: :official })
    Created(describe(state, access.admit(state, tx.user_id, id, :see))).respond()
  })
}

// This is for a mistake in the terms. Once an audit is locked, it stays on the record.
fn delete(caller: SignedIn<Text>, request: Request, id: Str) -> Response {
  database.write(request, caller, (state, tx) => {
    viewer = access.admit(state, tx.user_id, id, :manage)
    _ = viewer.audit_in(state, :setup)
    state.audits.remove(viewer.audit_id)
    state.box_lists.remove(viewer.audit_id)
    state.scans.keep_only(viewer.audit_id, [])
    _ = state.contributions.remove_range(:under(viewer.audit_id))
    _ = state.people.remove_range(:under(viewer.audit_id))
    http.empty(204)
  })
}

// A full count can only correct a wrong result, so the official may order one at any time after the
// lock. It's the way out when an observer won't reveal their piece.
fn order_full_count(caller: SignedIn<Text>, request: Request, id: Str) -> Response {
  database.write(request, caller, (state, tx) => {
    viewer = access.admit(state, tx.user_id, id, :manage)
    phase = viewer.audit(state).phase
    if phase is not :revealing | :reading { fail access.wrong_phase(phase) }
    progress.order_full_count(edit state, viewer.audit_id)
    http.empty(204)
  })
}
