// The routes that list a round's draws, and by which boards enter what they see.
import error
import json { Json }
import server/http { Request, Response, SignedIn }
import server/verbs { Verbs }
import ./access
import ./contests { Contest }
import ./limits
import ./named_marks { NamedReading }
import ./paging { Page }
import ./samples { Draw }
import ./state { State, database }

pub fn add_reads(edit router: http.Router<Text>) {
  router.read("GET /audits/:id/rounds/:round/pulls", list)
  router.read("GET /audits/:id/rounds/:round/repeats", list_repeats)
}

pub fn add_writes(edit router: http.Router<Text>) {
  router.with(limits.whole_ballot_write, group => {
    group.write("PUT /audits/:id/readings/:box/:position", enter_reading)
  })
}

// `reading` is only sent to the board that entered it. The official knows the records, and could
// otherwise send a board back to just the ballots that differ.
pub data PullView {
  box: Text,
  position: Int,
  draws: List<Int>,
  draws_by_contest: Map<Text, List<Int>>,
  board: Text,
  is_read: Bool,
  reading: NamedReading?,
}

pub data PullList { pulls: List<PullView>, next: Text? }
pub PullList is Json

// A board gets its own ballots, and the official and the observers get every board's.
fn list(caller: SignedIn<Text>, request: Request, id: Str, round: Int, wanted: Page) -> PullList {
  database.read(request, state => list_for(state, caller.id, id, round, wanted))
}

pub fn list_for(state: State, member_id: Str, id: Str, round: Int, wanted: Page) -> PullList {
  viewer = access.admit(state, member_id, id, :see)
  sizes = viewer.round(state, round).sizes
  on_ballot = viewer.audit(state).terms.contests
  open = open_in(state, viewer.audit_id, round, on_ballot)
  page = viewer.page_of_pulls(state, wanted, (box, position, pull) => {
    if pull.round != round or not viewer.may_list(pull) { return none }
    own_reading = if viewer.was_given(pull) { pull.reading } else { none }

    // Later rounds may have drawn this ballot again.
    draws = pull.draws.filter(draw => sizes.includes(draw))
    PullView {
      box,
      position,
      draws: Set.of(draws.map(draw => draw.number)).keys().sorted(),
      draws_by_contest: by_contest(draws, open),
      board: pull.board,
      is_read: pull.reading is not none,
      reading: own_reading.map(reading => named_marks.describe_reading(reading, on_ballot)),
    }
  })

  PullList { pulls: page.items, next: page.next }
}

// A ballot that an earlier round pulled, with the draws that this round added to it.
pub data RepeatView {
  box: Text,
  position: Int,
  pulled_in: Int,
  draws_by_contest: Map<Text, List<Int>>,
}

pub data RepeatList is Json { repeats: List<RepeatView>, next: Text? }

// Nobody reads these again, so a board gets them all.
fn list_repeats(
  caller: SignedIn<Text>,
  request: Request,
  id: Str,
  round: Int,
  wanted: Page,
) -> RepeatList {
  database.read(request, state => repeats_for(state, caller.id, id, round, wanted))
}

pub fn repeats_for(state: State, member_id: Str, id: Str, round: Int, wanted: Page) -> RepeatList {
  viewer = access.admit(state, member_id, id, :see)
  sizes = viewer.round(state, round).sizes
  earlier = state.sizes_in(viewer.audit_id, round - 1)
  open = open_in(state, viewer.audit_id, round, viewer.audit(state).terms.contests)
  page = viewer.page_of_pulls(state, wanted, (box, position, pull) => {
    if pull.round >= round { return none }
    draws = pull.draws.filter(draw => sizes.includes(draw) and not earlier.includes(draw))
    if draws.is_empty() { return none }
    RepeatView { box, position, pulled_in: pull.round, draws_by_contest: by_contest(draws, open) }
  })

  RepeatList { repeats: page.items, next: page.next }
}

data OpenContest { name: Text, sample: Int }

fn open_in(state: State, audit_id: Str, round: Int, on_ballot: [Contest]) -> List<OpenContest> {
  var open = List<OpenContest>()
  for at, sample in state.samples(audit_id) {
    if state.last_round_of(audit_id, at) >= round {
      open.push(OpenContest { name: on_ballot[at].name, sample })
    }
  }

  open
}

fn by_contest(draws: [Draw], open: [OpenContest]) -> Map<Text, List<Int>> {
  var named = Map<Text, List<Int>>()
  for contest in open {
    for draw in draws {
      if draw.sample == contest.sample { named.get_or_insert(contest.name, []).push(draw.number) }
    }
  }

  named
}

// A board may correct a reading until its round closes.
fn enter_reading(
  caller: SignedIn<Text>,
  request: Request,
  id: Str,
  box: Str,
  position: Int,
  sent: NamedReading,
) -> Response {
  database.write(request, caller, (state, tx) => {
    save_reading(edit state, tx.user_id, id, box, position, sent)
    http.empty(204)
  })
}

pub fn save_reading(
  edit state: State,
  member_id: Str,
  id: Str,
  box: Str,
  position: Int,
  sent: NamedReading,
) {
  viewer = access.admit(state, member_id, id, :read_ballots)
  audit = viewer.audit_in(state, :reading)
  var pull = error.found(state.pulls.get((viewer.audit_id, box, position)))
  if not viewer.was_given(pull) {
    fail error.forbidden("that ballot is on another board's list", code: "other_board")
  }

  viewer.check_open(state, pull.round)
  pull.reading = sent.parse(audit.terms.contests)
  state.pulls.put((viewer.audit_id, box, position), pull)
}
