// The stored data. Its parts in state/ have the rows, the ways to look them up, and the rules that
// every change has to follow.
part state/rows, state/old_rows, state/queries, state/rules
part state/rules/lock, state/rules/results, state/rules/readings, state/rules/draws
part state/rules/people

import json { Json }
import server/saved_state { Tx }
import server/store
import ./ballots { Reading }
import ./box_lists { BoxList, Boxes }
import ./drawing { Location, Sampler }
import ./outcomes { Ending, Outcome, Verdict }
import ./risk { Draws }
import ./samples { Draw, Sizes }
import ./scans { Scans }
import ./seeds { Contribution }
import ./terms { Terms }
import ./weighing { Comparison, Facts }

// Every key begins with an audit's id.
pub type State {
  pub audits: store.Table<Text, Audit> = store.Table(),
  pub box_lists: store.Table<Text, BoxList> = store.Table(),
  pub scans: Scans = Scans(),

  // By member id.
  pub people: store.Table<(Text, Text), Person, store.InMemory, PersonIndexes> = store.Table(),
  pub contributions: store.Table<(Text, Text), Contribution, store.InMemory, ContributionIndexes> =
    store.Table(),

  // Those after the lock, numbered from 1 in the order that they were made.
  pub board_changes: store.Table<(Text, Int), BoardChange> = store.Table(),

  // By the round's number, from 1. Outcome 0 is from before any draws, and sizes round 1.
  pub rounds: store.Table<(Text, Int), Round> = store.Table(),
  pub readonly outcomes: store.Table<(Text, Int), Outcome> = store.Table(),  // see `add_outcome`

  // By the contest's position in the terms. An audit that ended before these were kept has none.
  pub endings: store.Table<(Text, Int), Ending> = store.Table(),

  // By box and position.
  pub pulls: store.Table<(Text, Text, Int), Pull> = store.Table(),
}

pub State is store.Tables

pub const database = saved_state.Database<State>.new()

pub fn State.set_phase(edit self, audit_id: Str, phase: Phase) {
  if not @audits.update(audit_id, audit => { audit.phase = phase }) {
    panic("there's no such audit")
  }
}

// This is the only way to store an outcome. Whoever calls it has to prove that the outcome follows
// from the stored terms, boxes, records and readings, since checking would take as long again.
pub fn State.add_outcome(edit self, audit_id: Str, round: Int, take outcome: Outcome) {
  proved require weighing.follows_from(outcome, @facts(audit_id))

  @outcomes.insert((audit_id, round), outcome)
}
