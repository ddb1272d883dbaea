// The stored data, and the rules that every change to it has to pass.
import server/saved_state { Tx }
import server/store
import ./carriers { Carrier }

// A member has one duty for good, so nobody both writes a run and releases it.
pub type Duty = author | reviewer | sender

// The library's role for those who manage accounts. They have no duty.
pub const admin_role = 1

pub type State {
  pub duties: store.Table<Text, Duty> = store.Table(),       // by member
  pub carriers: store.Table<Text, Carrier> = store.Table(),  // by name
}

pub State is store.Tables

pub const database = saved_state.Database<State>.new()

pub State is saved_state.Stored {
  keeps_members = true

  fn rules(before: State, after: State, edit tx: Tx) {
    // A new table won't compile until it's listed here.
    State { duties, carriers } = after
    duty = before.duties.get(tx.user_id)

    given_once =
      duties.all_changes(before.duties, (_, was, _) => was is none and tx.role >= admin_role)
    tx.guard_rule("an admin gives a duty, and it never changes", given_once)

    by_author =
      carriers.all_changes(before.carriers, (_, _, now) => duty == :author and now is not none)
    tx.guard_rule("only an author sets a carrier, and none is removed", by_author)
  }
}
