// The stored data, and the rules that every change to it has to pass.
import server/private_rows { Private }
import server/saved_state { Tx }
import server/store
import ./carriers { Carrier }
import ./runs { Run }

// A member has one duty for good, so nobody both writes a run and releases it.
pub type Duty = author | reviewer | sender

// The library's role for those who manage accounts. They have no duty.
pub const admin_role = 1

// The recipients' file, as the author sent it.
pub data Upload { file: Text }

// Recipients' details are large, so they're on disk. The owner of each such row is its run's id.
pub type State {
  pub duties: store.Table<Text, Duty> = store.Table(),       // by member
  pub carriers: store.Table<Text, Carrier> = store.Table(),  // by name
  pub runs: store.Table<Text, Run> = store.Table(),
  pub uploads: store.Table<Text, Private<Upload>, store.OnDisk> = store.Table(),  // by run
}

pub State is store.Tables

pub const database = saved_state.Database<State>.new()

pub State is saved_state.Stored {
  keeps_members = true

  fn rules(before: State, after: State, edit tx: Tx) {
    // A new table won't compile until it's listed here.
    State { duties, carriers, runs, uploads } = after
    duty = before.duties.get(tx.user_id)

    given_once =
      duties.all_changes(before.duties, (_, was, _) => was is none and tx.role >= admin_role)
    tx.guard_rule("an admin gives a duty, and it never changes", given_once)

    by_author =
      carriers.all_changes(before.carriers, (_, _, now) => duty == :author and now is not none)
    tx.guard_rule("only an author sets a carrier, and none is removed", by_author)

    by_the_right_member =
      runs.all_changes(before.runs, (_, was, now) => may_change(tx.user_id, duty, was, now))
    tx.guard_rule("a run is written by its author, one revision at a time", by_the_right_member)

    in_a_revision =
      uploads.all_changes(before.uploads, (id, _, now) => is_revised(before, after, id, now?.owner))
    tx.guard_rule("a run's details only change with its revision", in_a_revision)
  }
}

fn may_change(member: Str, duty: Duty?, was: Run?, now: Run?) -> Bool {
  match (was, now) {
    (none, none) => true
    (none, some(run)) => duty == :author and run.author == member
    (some(run), none) => run.author == member or duty == :reviewer
    (some(earlier), some(run)) =>
      earlier.author == member and run.author == member and run.revision == earlier.revision + 1
  }
}

// Returns whether this change may save a row of the run's with that owner, or remove one if the
// owner is none.
fn is_revised(before: State, after: State, id: Str, owner: Str?) -> Bool {
  earlier = before.runs.get(id) else return false
  run = after.runs.get(id) else return owner is none
  run.revision > earlier.revision and (owner is none or owner == id)
}
