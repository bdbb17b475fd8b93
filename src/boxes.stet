// The routes that load the list of boxes, and the scanner's records for each.
import error
import json { Json, RawJson }
import server/http { Later, Request, Response, SignedIn }
import server/verbs { Verbs }
import ./access
import ./ballots { Marks }
import ./box_lists { BoxList, BoxSize, Boxes, max_box_size }
import ./contests { Contest, Contests, max_ballots }
import ./limits
import ./named_locals { NamedLocal }
import ./named_marks { NamedMarks }
import ./names
import ./state { State, database }

pub fn add_reads(edit router: http.Router<Text>) {
  router.with(limits.box_list_read, group => group.read("GET /audits/:id/boxes", list))
  router.with(limits.records_read, group => {
    group.read("GET /audits/:id/boxes/:box/records", show_records)
  })
}

pub fn add_writes(edit router: http.Router<Text>) {
  router.with(limits.box_list_write, group => group.write("PUT /audits/:id/boxes", load_list))
  router.with(limits.records_write, group => {
    group.write("PUT /audits/:id/boxes/:box/records", load_records)
  })
}

pub data BoxView { name: Text, ballots: Int, has_records: Bool }

pub data BoxListView is Json {
  ballots: Int,
  boxes: List<BoxView>,
  local_contests: List<NamedLocal>,
}

fn list(caller: SignedIn<Text>, request: Request, id: Str) -> BoxListView {
  database.read(request, state => list_for(state, caller.id, id))
}

pub fn list_for(state: State, member_id: Str, id: Str) -> BoxListView {
  viewer = access.admit(state, member_id, id, :see)
  listed = state.box_list(viewer.audit_id)
  views = listed.boxes.map(box => {
    has_records = state.scans.has_whole_box(viewer.audit_id, box)
    BoxView { name: box.name, ballots: box.ballots, has_records }
  })

  BoxListView {
    ballots: box_lists.ballot_count(listed.boxes),
    boxes: views,
    local_contests: named_locals.describe(listed, viewer.audit(state).terms.contests),
  }
}

// An audit's contests never change, so it's safe to read them ahead of a write.
fn contests_to_load(caller: SignedIn<Text>, request: Request, id: Str) -> Contests {
  database.read(request, state => {
    access.admit(state, caller.id, id, :manage).audit(state).terms.contests
  })
}

data NewBoxList is Json { boxes: Boxes, local_contests: List<NamedLocal> = [] }

// This and `load_records` check the caller before they parse the body, which may be large.
fn load_list(
  caller: SignedIn<Text>,
  request: Request,
  id: Str,
  body: Later<NewBoxList>,
) -> Response {
  on_ballot = contests_to_load(caller, request, id)

  // allow(mass-assignment): the official gives all that there is to a box.
  NewBoxList { boxes, local_contests } = body.read()
  error.check(
    names.are_distinct(boxes.map(box => box.name)),
    "two boxes have the same name",
    code: "duplicate_name",
  )
  error.check(
    boxes.all(box => box_lists.fits_in_a_path(box.name)),
    "a box's name can't have only a dot or two after a semicolon",
    code: "bad_name",
  )
  error.check(
    box_lists.ballot_count(boxes) <= max_ballots,
    "an audit has at most {max_ballots} ballots",
    code: "too_many_ballots",
  )

  listed = BoxList { boxes, local_contests: named_locals.parse(local_contests, boxes, on_ballot) }
  database.write(request, caller, (state, tx) => {
    viewer = access.admit(state, tx.user_id, id, :manage)
    _ = viewer.audit_in(state, :setup)
    state.scans.keep_only(viewer.audit_id, listed.boxes_kept_from(state.box_list(viewer.audit_id)))
    state.box_lists.put(viewer.audit_id, listed)
    http.empty(204)
  })
}

pub type BoxOfMarks = List<NamedMarks>
  where it.size <= max_box_size, "must have at most 10,000 records"

data Records is Json { ballots: BoxOfMarks }

// `from` is the position in the box at which a part of its records begins.
pub data Part is http.Query { from: BoxSize? }

pub data RecordPage is Json { ballots: List<RawJson>, next: Int? }

fn show_records(
  caller: SignedIn<Text>,
  request: Request,
  id: Str,
  box: Str,
  wanted: Part,
) -> RecordPage {
  database.read(request, state => records_for(state, caller.id, id, box, wanted))
}

pub fn records_for(state: State, member_id: Str, id: Str, box: Str, wanted: Part) -> RecordPage {
  viewer = access.admit(state, member_id, id, :manage)
  on_ballot = viewer.audit(state).terms.contests
  page_of(error.found(state.scans.box_records(viewer, box)), wanted.from else 1, on_ballot)
}

fn page_of(records: [Marks], from: BoxSize, on_ballot: [Contest]) -> RecordPage {
  var shown = List<RawJson>(), bytes = 0
  for position in from..=records.size {
    record = json.encode_raw(named_marks.describe(records[position - 1], on_ballot))
    bytes += record.text().size
    if bytes > limits.max_part_bytes { return RecordPage { ballots: shown, next: position } }
    shown.push(record)
  }

  RecordPage { ballots: shown, next: none }
}

fn load_records(
  caller: SignedIn<Text>,
  request: Request,
  id: Str,
  box: Str,
  part_of_box: Part,
  body: Later<Records>,
) -> Response {
  on_ballot = contests_to_load(caller, request, id)
  sent = body.read().ballots
  records = List.filled_by(sent.size, at => named_marks.parse(sent[at], on_ballot, "ballots[{at}]"))

  database.write(request, caller, (state, tx) => {
    viewer = access.admit(state, tx.user_id, id, :manage)
    _ = viewer.audit_in(state, :setup)
    listed = state.box_list(viewer.audit_id)
    at = error.found(listed.boxes.find_where(each => each.name == box))
    check_no_strays(records, listed, at)
    ballots = listed.boxes[at].ballots
    if part_of_box.from is none and records.size != ballots {
      fail error.conflict(
        "the box has {ballots} ballots, but there are {records.size} records",
        code: "wrong_count",
      )
    }

    state.scans.put(viewer.audit_id, listed.boxes[at], part_of_box.from else 1, records, on_ballot)
    http.empty(204)
  })
}

// A vote that was recorded outside a contest's boxes would add to its margin, and never be drawn.
fn check_no_strays(records: [Marks], listed: BoxList, box: Int) {
  for local in listed.local_contests {
    if local.boxes.has(box) { continue }
    if records.find_where(marks => marks[local.contest] != 0) is some(at) {
      fail named_marks.refusal("ballots[{at}]", "has a mark in a contest that isn't in this box")
    }
  }
}
