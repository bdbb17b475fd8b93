// The routes that make the seed. Each observer seals a piece, the official locks the audit, and
// then the observers reveal their pieces.
import error
import json { Json }
import server/http { Request, Response, SignedIn }
import server/verbs { Verbs }
import ./access { Viewer }
import ./limits
import ./progress
import ./seeds { Contribution, Seal }
import ./state { State, database }

// One observer alone would know the seed in advance.
const min_observers = 2

pub fn add_reads(edit router: http.Router<Text>) { router.read("GET /audits/:id/seed", show) }

pub fn add_writes(edit router: http.Router<Text>) {
  router.write("PUT /audits/:id/seal", seal_piece)
  router.write("POST /audits/:id/lock", lock)
  router.with(
    limits.whole_round_write,
    group => group.write("POST /audits/:id/reveal", reveal_piece),
  )
}

pub data ObserverView { name: Text, seal: Text?, piece: Text? }
pub data SeedView is Json { observers: List<ObserverView>, seed: Text? }

fn show(caller: SignedIn<Text>, request: Request, id: Str) -> SeedView {
  database.read(request, state => seed_for(state, caller.id, id))
}

pub fn seed_for(state: State, member_id: Str, id: Str) -> SeedView {
  viewer = access.admit(state, member_id, id, :see)
  observers = state.people_in(viewer.audit_id, :observer).map(((observer_id, person)) => {
    given = state.contributions.get((viewer.audit_id, observer_id))
    ObserverView { name: person.name, seal: given?.seal, piece: given?.piece }
  })

  SeedView { observers, seed: state.seed(viewer.audit_id) }
}

data NewSeal is Json { seal: Seal }

fn seal_piece(caller: SignedIn<Text>, request: Request, id: Str, new: NewSeal) -> Response {
  database.write(request, caller, (state, tx) => {
    viewer = access.admit(state, tx.user_id, id, :contribute)
    _ = viewer.audit_in(state, :setup)
    for row in state.contributions.all().under(viewer.audit_id) {
      if row.key().1 != viewer.id and row.value().seal == new.seal {
        fail error.conflict("another observer has sent that seal", code: "duplicate_seal")
      }
    }

    if state.is_known(new.seal) {
      fail error.conflict("that piece is already known, so make a new piece", code: "piece_known")
    }

    state.contributions.put((viewer.audit_id, viewer.id), Contribution { seal: new.seal })
    http.empty(204)
  })
}

fn lock(caller: SignedIn<Text>, request: Request, id: Str) -> Response {
  database.write(request, caller, (state, tx) => {
    viewer = access.admit(state, tx.user_id, id, :manage)
    _ = viewer.audit_in(state, :setup)
    check_records(state, viewer)
    check_people(state, viewer.audit_id)

    // A piece may have been revealed in another audit since it was sealed in this one.
    if state.has_known_piece(viewer.audit_id) { return ask_to_seal_again(state, viewer.audit_id) }
    state.set_phase(viewer.audit_id, :revealing)
    http.empty(204)
  })
}

// The audit compares paper with records. That says nothing about the reported results unless the
// records add up to them.
fn check_records(state: State, viewer: Viewer) {
  proved require viewer.role == :official
  claim if succeeds {
    state.scans.has_whole_boxes(viewer.audit_id, state.box_list(viewer.audit_id).boxes)
  }

  listed = state.box_list(viewer.audit_id).boxes
  if listed.is_empty() {
    fail error.conflict("there's no list of boxes yet", code: "no_boxes")
  }

  if not state.scans.has_whole_boxes(viewer.audit_id, listed) {
    fail error.conflict("some boxes don't have all their records yet", code: "records_missing")
  }

  for at, contest in viewer.audit(state).terms.contests {
    totals = state.scans.totals(viewer, at, contest)
    for index, candidate in contest.candidates {
      if totals[index] == candidate.votes { continue }
      mismatch = error.conflict(
        "is {candidate.votes}, but the records add up to {totals[index]}",
        code: "totals_differ",
      )
      fail error.with_field(mismatch, "contests[{at}].candidates[{index}].votes")
    }
  }
}

fn check_people(state: State, audit_id: Str) {
  if state.people_in(audit_id, :board).is_empty() {
    fail error.conflict("an audit needs a board", code: "needs_board")
  }

  observers = state.people_in(audit_id, :observer)
  if observers.size < min_observers {
    fail error.conflict("an audit needs {min_observers} observers", code: "needs_observers")
  }

  if not observers.all(((member_id, _)) => state.contributions.has((audit_id, member_id))) {
    fail error.conflict("some observers haven't sealed a piece yet", code: "seals_missing")
  }
}

// This isn't an `error.Error`, whose message is logged, and so can't hold people's names.
fn ask_to_seal_again(state: State, audit_id: Str) -> Response {
  names = state.people_in(audit_id, :observer).filter_map(((member_id, person)) => {
    given = try state.contributions.get((audit_id, member_id))
    if state.is_known(given.seal) { person.name } else { none }
  })

  message = "these observers' pieces are known, so each has to seal a new one: {names.join(", ")}"
  http.json(409, json.object().put("error", "piece_known").put("message", message).finish())
}

data Revelation is Json { piece: Text }

// The last piece opens the first round in the same change, so nobody gets to decide whether to go
// on with the seed that it makes.
fn reveal_piece(caller: SignedIn<Text>, request: Request, id: Str, sent: Revelation) -> Response {
  database.write(request, caller, (state, tx) => {
    viewer = access.admit(state, tx.user_id, id, :contribute)
    _ = viewer.audit_in(state, :revealing)
    Contribution { seal, piece } = state.contributions.get((viewer.audit_id, viewer.id))
      else panic("a locked audit has every observer's seal")
    if seeds.hash(sent.piece) != seal {
      fail error.conflict("that isn't the piece that you sealed", code: "wrong_piece")
    }

    if piece is not none { return http.empty(204) }
    state.contributions.put((viewer.audit_id, viewer.id), Contribution { seal, piece: sent.piece })
    if state.seed(viewer.audit_id) is not none {
      progress.begin(edit state, viewer.audit_id, tx.now)
    }

    http.empty(204)
  })
}
