// The stored data, and the rules that every change to it has to follow.
import server/saved_state { Tx }
import server/store
import ./contests { Contests }
import ./names { Name }

pub data Audit { name: Name, contests: Contests }

pub type State { pub audits: store.Table<Text, Audit> = store.Table() }
pub State is store.Tables

pub const database = saved_state.Database<State>.new()

pub State is saved_state.Stored {
  keeps_members = true

  fn rules(before: State, after: State, edit tx: Tx) {
    State { audits } = after
    tx.guard_rule("an audit's terms never change", audits.all_old_rows(before.audits, _ => false))
  }
}
