// The stored data, and the rules that every change to it has to follow.
import json { Json }
import server/saved_state { Tx }
import server/store
import ./contests { Contests }
import ./names { Name }
import ./risk { DrawLimit, RiskLimit }

// An audit goes through these in order, and ends in one of the last two.
pub type Phase = setup | revealing | reading | confirmed | full_count
pub Phase is Json

pub fn Phase.is_over(self) -> Bool { self is :confirmed | :full_count }

// What's audited, and how strictly.
pub data Terms { name: Name, risk_limit: RiskLimit, draw_limit: DrawLimit, contests: Contests }
pub data Audit { terms: Terms, phase: Phase }

pub type Role = official | observer | board
pub Role is Json

// `name` is their account's, which never changes.
pub data Person { name: Text, role: Role }
pub data PersonIndexes { member: store.Index<Text> }

pub PersonIndexes is store.Indexes<(Text, Text), Person> {
  fn add_keys(edit self, key: (Text, Text), _person: Person) { @member.add(key.1) }
}

// Every key begins with an audit's id.
pub type State {
  pub audits: store.Table<Text, Audit> = store.Table(),

  // By member id.
  pub people: store.Table<(Text, Text), Person, store.InMemory, PersonIndexes> = store.Table(),
}

pub State is store.Tables

pub const database = saved_state.Database<State>.new()

pub State is saved_state.Stored {
  keeps_members = true

  fn rules(before: State, after: State, edit tx: Tx) {
    // A new table won't compile until it's listed here.
    State { audits, people: _ } = after

    terms_are_fixed = audits.all_changes(before.audits, (_, old_audit, new_audit) => {
      match (old_audit, new_audit) {
        (some(was), some(now)) => was.terms == now.terms and may_follow(was.phase, now.phase)
        (some(only), none) | (none, some(only)) => only.phase == :setup
        (none, none) => true
      }
    })

    tx.guard_rule("an audit keeps its terms and only moves forward", terms_are_fixed)
  }
}

table may_follow(earlier: Phase, later: Phase) -> Bool {
  :setup     | :revealing or :full_count => true
  :revealing | :reading or :full_count   => true
  :reading   | :confirmed or :full_count => true
  _          | _                         => false
}
