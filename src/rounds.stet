// The routes that close a round, and show what it found.
import error
import json { Json }
import server/http { Request, Response, SignedIn }
import server/verbs { Verbs }
import ./access { Viewer }
import ./contests { Contest }
import ./discrepancies
import ./limits
import ./named_marks { NamedMarks, NamedReading }
import ./outcomes { Outcome, RoundDecision }
import ./paging { Page }
import ./progress
import ./risk { Errors }
import ./samples { Sizes }
import ./scans
import ./state { Pull, Round, State, database }

pub fn add_reads(edit router: http.Router<Text>) {
  router.read("GET /audits/:id/rounds/:round", show)
  router.read("GET /audits/:id/rounds/:round/comparisons", list_comparisons)
}

pub fn add_writes(edit router: http.Router<Text>) {
  router.with(limits.whole_round_write, group => {
    group.write("POST /audits/:id/rounds/:round/close", close)
  })
}

pub data WinnerView {
  contest: Text,
  name: Text,
  margin: Int,
  errors: Errors,
  risk_percent: F64,
  passes: Bool,
}

// The last four are left out until the round has closed.
pub data RoundView is Json {
  round: Int,
  sample_size: Int,
  ballots: Int,
  unread: Int,
  opened_at: Moment,
  closed_at: Moment?,
  decision: Text?,
  winners: List<WinnerView>?,
  strays: Map<Text, Int>?,
}

table name_of(decision: RoundDecision) -> Str {
  :confirm    => "confirm"
  :enlarge(_) => "enlarge"
  :full_count => "full_count"
}

pub fn describe(state: State, viewer: Viewer, round: Int) -> RoundView {
  Round { sizes, opened_at, closed_at } = viewer.round(state, round)
  var ballots = 0, unread = 0
  for row in state.pulls.all().under(viewer.audit_id) {
    pull = row.value()
    if pull.round != round { continue }
    ballots += 1
    if pull.reading is none { unread += 1 }
  }

  outcome = state.outcomes.get((viewer.audit_id, round))
  RoundView {
    round,
    sample_size: sizes.total(),
    ballots,
    unread,
    opened_at,
    closed_at,
    decision: outcome.map(found => "{name_of(found.decision)}"),
    winners: outcome.map(found => describe_winners(found, state.samples(viewer.audit_id), sizes)),
    strays: outcome.map(found => describe_strays(found, viewer.audit(state).terms.contests)),
  }
}

fn describe_winners(outcome: Outcome, sample_of: [Size], sizes: Sizes) -> List<WinnerView> {
  var winners = List<WinnerView>()
  for at, found in outcome.contests {
    weighed = found.weighing else continue
    draws = sizes.of(sample_of[at])
    winners += weighed.findings.map(finding => WinnerView {
      contest: finding.contest,
      name: finding.winner,
      margin: finding.margin,
      errors: finding.errors,
      risk_percent: finding.risk_percent(draws),
      passes: weighed.risk_test.passes(finding, draws),
    })
  }

  winners
}

fn describe_strays(outcome: Outcome, on_ballot: [Contest]) -> Map<Text, Int> {
  var strays = Map<Text, Int>()
  for at, found in outcome.contests {
    if found.strays > 0 { strays[on_ballot[at].name] = found.strays }
  }

  strays
}

fn show(caller: SignedIn<Text>, request: Request, id: Str, round: Int) -> RoundView {
  database.read(request, state => describe(state, access.admit(state, caller.id, id, :see), round))
}

fn close(caller: SignedIn<Text>, request: Request, id: Str, round: Int) -> Response {
  database.write(request, caller, (state, tx) => {
    viewer = access.admit(state, tx.user_id, id, :manage)
    _ = viewer.audit_in(state, :reading)
    unread = describe(state, viewer, round).unread
    viewer.check_open(state, round)
    if unread > 0 {
      fail error.conflict(
        "{unread} of the round's ballots have no reading yet",
        code: "unread_ballots",
      )
    }

    progress.close_round(edit state, viewer.audit_id, round, tx.now)
    http.json_of(200, describe(state, viewer, round))
  })
}

pub data ComparisonView {
  box: Text,
  position: Int,
  board: Text,
  record: NamedMarks,
  reading: NamedReading,
  differs: List<Text>,
  look_alikes: List<Int>,
}

data ComparisonList is Json { comparisons: List<ComparisonView>, next: Text? }

pub type Only = discrepancies

// An empty `only` is refused too.
data Filter { only: Only? }
Filter is http.Query { null_is_none = false }

fn list_comparisons(
  caller: SignedIn<Text>,
  request: Request,
  id: Str,
  round: Int,
  wanted: Page,
  filter: Filter,
) -> ComparisonList {
  database.read(request, state => {
    viewer = access.admit(state, caller.id, id, :see)
    if viewer.round(state, round).closed_at is none {
      fail error.conflict("round {round} hasn't closed", code: "round_not_closed")
    }

    on_ballot = viewer.audit(state).terms.contests
    page = viewer.page_of_pulls(state, wanted, (box, position, pull) => {
      if pull.round != round { return none }
      compare(state, viewer, box, position, pull, on_ballot, filter.only)
    })

    ComparisonList { comparisons: page.items, next: page.next }
  })
}

// The entry for a ballot of a closed round, or none if `only` leaves it out.
pub fn compare(
  state: State,
  viewer: Viewer,
  box: Str,
  position: Int,
  pull: Pull,
  on_ballot: [Contest],
  only: Only?,
) -> ComparisonView? {
  claim (result is none)
    == (only is not none
      and pull.reading is some(:found(seen))
      and scans.disclose(state, viewer.audit_id, box, position) is some(scanned)
      and every at in 0..on_ballot.size { seen[at] == scanned[at] })

  record = scans.disclose(state, viewer.audit_id, box, position) else panic("its round is closed")
  reading = pull.reading else panic("a closed round has every reading")
  differs = discrepancies.differs(record, reading, on_ballot)
  if only is some(:discrepancies) and reading is :found(_) and differs.is_empty() { return none }

  ComparisonView {
    box,
    position,
    board: pull.board,
    record: named_marks.describe(record, on_ballot),
    reading: named_marks.describe_reading(reading, on_ballot),
    differs,
    look_alikes: if differs.is_empty() {
      []
    } else {
      discrepancies.look_alikes(state, viewer, box, position, reading)
    },
  }
}
