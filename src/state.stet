// The stored data, and the rules that every change to it has to pass.
import server/private_rows { Private }
import server/saved_state { Tx }
import server/store
import ./carriers { Carrier }
import ./exceptions { Exception }
import ./plans { Notice, Plan }
import ./runs { Run }

// A member has one duty for good, so nobody both writes a run and releases it.
pub type Duty = author | reviewer | sender

// The library's role for those who manage accounts. They have no duty.
pub const admin_role = 1

// The recipients' file, as the author sent it.
pub data Upload { file: Text }

// A run's long list is stored in batches, by the run's id and the batch's number. All but the last
// are full, so changing `batch_size` would misplace the pages of runs that are already saved.
pub const batch_size = 500
pub data Batch<T> { items: List<T> }

pub type Batches<T: Copy + Owned + store.Row> =
  store.Table<(Text, Int), Private<Batch<T>>, store.OnDisk>

// Recipients' details are large, so they're on disk. The owner of each such row is its run's id.
pub type State {
  pub duties: store.Table<Text, Duty> = store.Table(),       // by member
  pub carriers: store.Table<Text, Carrier> = store.Table(),  // by name
  pub runs: store.Table<Text, Run> = store.Table(),
  pub uploads: store.Table<Text, Private<Upload>, store.OnDisk> = store.Table(),  // by run
  pub notices: Batches<Notice> = store.Table(),
  pub exceptions: Batches<Exception> = store.Table(),
}

pub State is store.Tables

pub const database = saved_state.Database<State>.new()

pub fn State.carrier_of(self, run: Run) -> Carrier {
  @carriers.get(run.brief.carrier) else panic("a carrier is never removed")
}

pub fn State.save_plan(edit self, id: Str, plan: Plan) {
  save_batches(edit @notices, id, plan.notices)
  save_batches(edit @exceptions, id, plan.exceptions)
}

fn save_batches<T: Copy + Owned + store.Row>(edit batches: Batches<T>, id: Str, items: [T]) {
  for number, chunk in items.chunks(batch_size).list() {
    batches.insert((id, number), Private(id, Batch { items: copy chunk }))
  }
}

pub fn State.remove_plan(edit self, id: Str) {
  _ = @notices.remove_range(:under(id))
  _ = @exceptions.remove_range(:under(id))
}

pub State is saved_state.Stored {
  keeps_members = true

  fn rules(before: State, after: State, edit tx: Tx) {
    // A new table won't compile until it's listed here.
    State { duties, carriers, runs, uploads, notices, exceptions } = after
    duty = before.duties.get(tx.user_id)

    given_once =
      duties.all_changes(before.duties, (_, was, _) => was is none and tx.role >= admin_role)
    tx.guard_rule("an admin gives a duty, and it never changes", given_once)

    by_author =
      carriers.all_changes(before.carriers, (_, _, now) => duty == :author and now is not none)
    tx.guard_rule("only an author sets a carrier, and none is removed", by_author)

    by_the_right_member =
      runs.all_changes(before.runs, (_, was, now) => may_change(tx.user_id, duty, was, now))
    tx.guard_rule("a run is written by its author, one revision at a time", by_the_right_member)

    in_a_revision = uploads.all_changes(
      before.uploads,
      (id, _, now) => is_revised(before, after, id, now?.owner),
    )
      and notices.all_changes(
        before.notices,
        ((id, _), _, now) => is_revised(before, after, id, now?.owner),
      )
      and exceptions.all_changes(
        before.exceptions,
        ((id, _), _, now) => is_revised(before, after, id, now?.owner),
      )
    tx.guard_rule("a run's details only change with its revision", in_a_revision)
  }
}

fn may_change(member: Str, duty: Duty?, was: Run?, now: Run?) -> Bool {
  match (was, now) {
    (none, none) => true
    (none, some(run)) => duty == :author and run.author == member and run.stage is :draft
    (some(run), none) => run.author == member or duty == :reviewer
    (some(earlier), some(run)) =>
      earlier.author == member and run.author == member and run.revision == earlier.revision + 1
  }
}

// Returns whether this change may save a row of the run's with that owner, or remove one if the
// owner is none.
fn is_revised(before: State, after: State, id: Str, owner: Str?) -> Bool {
  earlier = before.runs.get(id) else return false
  run = after.runs.get(id) else return owner is none
  run.revision > earlier.revision and (owner is none or owner == id)
}
