// Who may do what. Handlers ask here, and don't test the caller themselves.
import error
import server/private_rows { Private, Reader }
import server/store
import ./listing { Filter, ListedRun }
import ./runs { Run }
import ./state { Duty, State }

pub type Action =
  | see_carriers
  | set_carrier
  | list_runs
  | write_run
  | inspect_run
  | discard_run
  | release_run
  | fetch_outbox
  | withdraw_run
  | close_run

table may(duty: Duty, action: Action) -> Bool {
  _                    | :list_runs                 => true
  :author or :reviewer | :see_carriers or :inspect_run or :discard_run => true
  :author or :reviewer | :withdraw_run              => true
  :reviewer            | :release_run               => true
  :reviewer or :sender | :fetch_outbox              => true
  :sender              | :close_run                 => true
  :author              | :set_carrier or :write_run => true
  _                    | _                          => false
}

// Returns the member's duty, or fails with 403 if that doesn't allow the action.
fn duty_for(state: State, member: Str, action: Action) -> Duty {
  if state.duties.get(member) is some(duty) and may(duty, action) { return duty }
  fail error.forbidden("your duty doesn't allow that", code: "not_allowed")
}

pub fn permit(state: State, member: Str, action: Action) { _ = duty_for(state, member, action) }

fn may_see(duty: Duty, member: Str, run: Run) -> Bool {
  match duty {
    :author => run.author == member
    :reviewer => true
    :sender => run.release() is not none
  }
}

// The item is true of the run, and has all that the member may know of it, and no more.
spec fn may_be_told(state: State, member: Str, item: ListedRun, run: Run) -> Bool {
  duty = state.duties.get(member)
  item.outlines(run)
    and if duty == :sender {
      has_released_follow_up = run.followed_by is some(next)
        and state.runs.row(next) is some(it)
        and it.stage is not (:draft | :prepared(_))
      run.stage is not (:draft | :prepared(_))
        and item.recipients is none
        and item.exceptions is none
        and if has_released_follow_up {
          item.followed_by == run.followed_by
        } else {
          item.followed_by is none
        }
    } else {
      (duty == :reviewer or (duty == :author and run.author == member))
        and item.recipients == run.recipients
        and item.exceptions == run.prepared()?.summary.exceptions
        and item.followed_by == run.followed_by
    }
}

// Returns a page of the runs that the member may see and the filter keeps, newest first.
pub fn list_runs(
  state: State,
  member: Str,
  filter: Filter,
  cursor: Str,
  limit: Int,
) -> store.Page<ListedRun> {
  claim if succeeds {
    every item in result.items {
      state.runs.row(item.id) is some(run)
        and filter.keeps(run)
        and may_be_told(state, member, item, run)
    }
  }

  // A sender can't learn a secret from which closed runs are listed.
  claim if succeeds and state.duties.get(member) == :sender and filter.needs_follow_up is not none {
    filter.status is some(status) and status != :closed
  }

  duty = duty_for(state, member, :list_runs)
  if filter.inspects_runs() { permit(state, member, :inspect_run) }
  state.runs.all().reversed().page(cursor, limit, (id, run) => {
    is_listed = may_see(duty, member, run) and filter.keeps(run)
    if is_listed { some(listed_for(state, duty, id, run)) } else { none }
  })
}

// A sender mustn't learn of exceptions, or of a follow-up that isn't released. The number of
// recipients would tell them, since it's the quote's notices plus the exceptions.
fn listed_for(state: State, duty: Duty, id: Str, run: Run) -> ListedRun {
  if may(duty, :inspect_run) { return listing.in_full(id, run) }

  var listed = listing.outline(id, run)
  if run.followed_by is some(next) and state.runs.get(next)?.release() is not none {
    listed.followed_by = next
  }

  listed
}

// A run that the caller may work with. It's the only way to read its recipients' details.
pub check OpenRun { pub readonly id: Text, pub readonly run: Run, reader: Reader }

// A run that the member may not see gets 404, as if it didn't exist.
pub fn open_run(state: State, member: Str, id: Str, action: Action) -> OpenRun {
  claim if succeeds {
    result.reader.owner == id and state.runs.get(id) == result.run
  }

  claim if succeeds {
    duty = state.duties.get(member)
    duty == :reviewer
      or (duty == :author and result.run.author == member)
      or (duty == :sender and result.run.stage is not (:draft | :prepared(_)))
  }

  claim if succeeds and action is :release_run { state.duties.get(member) == :reviewer }
  claim if succeeds and action is :close_run { state.duties.get(member) == :sender }
  claim if succeeds and action is :inspect_run | :withdraw_run {
    state.duties.get(member) != :sender
  }

  claim if succeeds and action is :fetch_outbox { state.duties.get(member) != :author }

  duty = duty_for(state, member, action)
  run = error.found(state.runs.get(id))
  if not may_see(duty, member, run) { fail error.not_found() }
  OpenRun { id, run, reader: private_rows.read_as(id) }
}

pub fn OpenRun.read<T: Copy + Owned>(self, stored: Private<T>) -> T {
  stored.read(@reader) else panic("a run's rows are stored under its id")
}
