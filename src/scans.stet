// The scanner's records. Their table is private, so the functions here are the only ways to learn
// anything of them. Keep it that way, since it's what keeps the boards blind.
import error
import server/store
import ./access { Viewer }
import ./ballots { Marks }
import ./box_lists { BallotBox, BoxSize }
import ./contests { Contest }
import ./state { State }

// The votes for each candidate, by contest.
pub type Totals = List<List<Int>>

// One box's records, in the order of its ballots. Until the lock, it may have only the first of
// them. It keeps their totals, so that locking an audit doesn't have to go through millions of
// records.
pub type BoxScan { records: List<Marks>, totals: Totals }
pub BoxScan is store.Row

pub fn BoxScan.new(take records: List<Marks>, on_ballot: [Contest]) -> BoxScan {
  totals = List.filled_by(on_ballot.size, at => {
    contest = on_ballot[at]
    List.filled_by(contest.candidates.size, candidate => {
      records.sum(marks => ballots.vote_for(candidate, marks[at], contest.seats))
    })
  })

  BoxScan { records, totals }
}

// The keys are an audit's id and a box's name.
pub type Scans { boxes: store.Table<(Text, Text), BoxScan> = store.Table() }
pub Scans is store.Tables

pub fn Scans.new() -> Scans { Scans {} }

// ## Changing records

// Keeps a box's records before the position `from`, and replaces all the rest with these.
pub fn Scans.put(
  edit self,
  audit_id: Str,
  box: BallotBox,
  from: BoxSize,
  records: [Marks],
  on_ballot: [Contest],
) {
  loaded = @boxes.read((audit_id, box.name), scan => scan.records) else []
  if from > loaded.size + 1 {
    fail error.conflict("the box's next record is at {loaded.size + 1}", code: "records_missing")
  }

  joined = loaded[..from - 1] + records
  if joined.size > box.ballots {
    fail error.conflict(
      "the box has {box.ballots} ballots, but there would be {joined.size} records",
      code: "wrong_count",
    )
  }

  @boxes.put((audit_id, box.name), BoxScan(joined, on_ballot))
}

// Removes the records of every other box.
pub fn Scans.keep_only(edit self, audit_id: Str, kept: [BallotBox]) {
  names = Set.of(kept.map(box => box.name))
  for key in @boxes.keys_in(:under(audit_id)) {
    if not names.has(key.1) { @boxes.remove(key) }
  }
}

// This is only for blindness.stet, whose proofs change a record to show that nothing depends on it.
pub fn Scans.alter(
  edit self,
  audit_id: Str,
  box: Str,
  position: Int,
  take marks: Marks,
  take totals: Totals,
) {
  // If this changed nothing, those proofs would pass whatever the routes did.
  claim if (old @boxes).row((audit_id, box)) is some(was) and 1 <= position <= was.records.size {
    @boxes.row((audit_id, box)) is some(now)
      and now.records.get(position - 1) == old marks
      and now.totals == old totals
  }

  var scan = @boxes.get((audit_id, box)) else return
  if 1 <= position <= scan.records.size { scan.records[position - 1] = marks }
  scan.totals = totals
  @boxes.put((audit_id, box), scan)
}

// Whether every audit whose records have changed since `before` passes a test.
pub inline fn Scans.all_changed_audits(self, before: Scans, test_id: fn(Str) -> Bool) -> Bool {
  @boxes.all_changes(before.boxes, ((audit_id, _), _, _) => test_id(audit_id))
}

// ## Reading records

pub fn Scans.has_whole_box(self, audit_id: Str, box: BallotBox) -> Bool {
  @boxes.read((audit_id, box.name), scan => scan.records.size) == box.ballots
}

pub fn Scans.has_whole_boxes(self, audit_id: Str, listed: [BallotBox]) -> Bool {
  listed.all(box => @has_whole_box(audit_id, box))
}

// One ballot's record. It's none unless the ballot was drawn in a round that has closed.
pub fn disclose(state: State, audit_id: Str, box: Str, position: Int) -> Marks? {
  claim if result is not none {
    state.pulls.get((audit_id, box, position)) is some(drawn)
      and state.rounds.get((audit_id, drawn.round)) is some(its_round)
      and its_round.closed_at is not none
  }

  claim if result is some(marks) {
    state.scans.boxes.row((audit_id, box)) is some(scan) and scan.records.get(position - 1) == marks
  }

  pull = try state.pulls.get((audit_id, box, position))
  if state.rounds.get((audit_id, pull.round))?.closed_at is none { return none }
  state.scans.boxes.read((audit_id, box), scan => scan.records[position - 1])
}

// One ballot's record, if this person may know it. The official may know any that the box has.
pub fn disclose_to(state: State, viewer: Viewer, box: Str, position: Int) -> Marks? {
  claim if viewer.role != :official { result == disclose(state, viewer.audit_id, box, position) }
  claim if viewer.role == :official
      and state.scans.boxes.row((viewer.audit_id, box)) is some(scan) {
    result == scan.records.get(position - 1)
  }

  if viewer.role != :official { return disclose(state, viewer.audit_id, box, position) }
  try state.scans.boxes.read((viewer.audit_id, box), scan => scan.records.get(position - 1))
}

// Only the official, who loaded them, may read a whole box's records.
pub fn Scans.box_records(self, viewer: Viewer, box: Str) -> List<Marks>? {
  claim if result is not none { viewer.role == :official }

  if viewer.role != :official { return none }
  @boxes.read((viewer.audit_id, box), scan => scan.records)
}

// The votes for each candidate over all the boxes, in the contest at position `at`. They're only
// for the official, since anyone who watched them grow would learn each box's.
pub fn Scans.totals(self, viewer: Viewer, at: Int, contest: Contest) -> List<Int> {
  require viewer.role == :official
  proved require viewer.role == :official

  var totals = List.filled(contest.candidates.size, 0)
  for key in @boxes.keys_in(:under(viewer.audit_id)) {
    in_box = @boxes.read(key, scan => scan.totals[at]) else panic("its key was just listed")
    for candidate, votes in in_box { totals[candidate] += votes }
  }

  totals
}
