// The rules that every change to the tables has to pass.
part of state

pub State is saved_state.Stored {
  keeps_members = true

  fn rules(before: State, after: State, edit tx: Tx) {
    // A new table won't compile until it's listed here, so that its rules aren't forgotten.
    State {
      duties: _,
      carriers: _,
      booked: _,
      runs: _,
      uploads: _,
      notices: _,
      exceptions: _,
      reports: _,
    } = after

    guard_duties(before, after, edit tx)
    guard_carriers(before, after, edit tx)
    guard_runs(before, after, edit tx)
    guard_bookings(before, after, edit tx)
    guard_details(before, after, edit tx)
    guard_reports(before, after, edit tx)

    // Some rules' proofs also need what earlier changes have kept true of the rows.
    if not tx.skips_proof {
      proved require if before.is_valid() { after.is_valid() }
    }
  }
}

inline fn guard_duties(before: State, after: State, edit tx: Tx) {
  given_once =
    after.duties.all_changes(before.duties, (_, was, _) => was is none and tx.role >= admin_role)
  kept_given_once = tx.keeps_rule("an admin gives a duty, and it never changes", given_once)
  proved require kept_given_once
}

inline fn guard_carriers(before: State, after: State, edit tx: Tx) {
  duty = before.duties.get(tx.user_id)
  by_author =
    after.carriers.all_changes(before.carriers, (_, _, now) => duty == :author and now is not none)
  kept_by_author = tx.keeps_rule("only an author sets a carrier, and none is removed", by_author)
  proved require kept_by_author
}

inline fn guard_runs(before: State, after: State, edit tx: Tx) {
  is_final = after.runs.all_changes(before.runs, (_, was, now) => keeps_its_release(was, now))
  kept_is_final = tx.keeps_rule("what was released never changes", is_final)
  proved require kept_is_final

  duty = before.duties.get(tx.user_id)
  by_the_right_member =
    after.runs.all_changes(before.runs, (_, was, now) => may_change(tx.user_id, duty, was, now))
  tx.guard_rule(
    "a run takes one step at a time, each by the member whose duty it is",
    by_the_right_member,
  )

  is_linked =
    after.runs.all_changes(before.runs, (id, was, now) => keeps_links(before, after, id, was, now))
  tx.guard_rule("only a closed run has a follow-up, and it has just one", is_linked)

  is_current = after.runs.all_changes(
    before.runs,
    (_, _, now) => now is not some(run) or not is_stale_release(after, run, tx.now),
  )
  kept_is_current =
    tx.keeps_rule("a release has the carrier's current tables, and no overdue notice", is_current)
  proved require kept_is_current

  if not tx.skips_proof {
    proved require if before.is_valid() { by_the_right_member }
    proved require if before.is_valid() { is_linked }
  }
}

fn keeps_its_release(was: Run?, now: Run?) -> Bool {
  earlier = was else return true
  earlier.release() is none
    or (now is some(run)
      and run.release() == earlier.release()
      and run.prepared() == earlier.prepared()
      and earlier == Run { ..run, stage: earlier.stage, followed_by: earlier.followed_by })
}

fn may_change(member: Str, duty: Duty?, was: Run?, now: Run?) -> Bool {
  match (was, now) {
    (none, none) => true
    (none, some(run)) => duty == :author and run.author == member and run.stage is :draft
    (some(run), none) => run.author == member or duty == :reviewer
    (some(earlier), some(run)) => match run.stage {
      :released(prepared, release) => duty == :reviewer
        and release.reviewer == member
        and earlier.author != member
        and earlier == Run { ..run, stage: :prepared(prepared) }
      :withdrawn(_, _, withdrawal) => (duty == :reviewer or earlier.author == member)
        and withdrawal.member == member
        and earlier.stage is :released(_, _)
      :closed(_, _, _, _) if run.stage == earlier.stage =>
        earlier.author == member or duty == :reviewer
      :closed(_, _, withdrawal, _) => duty == :sender
        and earlier.stage is :released(_, _) | :withdrawn(_, _, _)
        and withdrawal == earlier.withdrawal()
      :draft | :prepared(_) =>
        earlier.author == member and run.author == member and run.revision == earlier.revision + 1
    }
  }
}

// A follow-up and the run that it follows name each other, from its draft until it's discarded.
fn keeps_links(before: State, after: State, id: Str, was: Run?, now: Run?) -> Bool {
  match (was, now) {
    (none, none) => true
    (none, some(run)) => run.followed_by is none and may_follow(before, after, id, run)
    (some(run), none) => run.origin is not some(origin)
      or (after.runs.get(origin.follows) is some(closed) and closed.followed_by is none)
    (some(earlier), some(run)) => run.origin == earlier.origin
      and match (earlier.followed_by, run.followed_by) {
        (none, some(next)) => after.runs.get(next)?.origin?.follows == id
        (some(next), none) => not after.runs.has(next)
        else => run.followed_by == earlier.followed_by
      }
  }
}

fn may_follow(before: State, after: State, id: Str, run: Run) -> Bool {
  origin = run.origin else return true
  before.runs.get(origin.follows) is some(closed)
    and closed.stage is :closed(_, _, _, _)
    and closed.followed_by is none
    and closed.author == run.author
    and closed.first_id(origin.follows) == origin.first
    and after.runs.get(origin.follows)?.followed_by == id
}

fn is_stale_release(state: State, run: Run, now: Moment) -> Bool {
  :released(prepared, _) = run.stage else return false
  state.carriers.get(run.brief.carrier) != prepared.carrier
    or (prepared.summary.first_send_at is some(first) and first < now)
}

inline fn guard_bookings(before: State, after: State, edit tx: Tx) {
  is_booked = after.runs.all_changes(
    before.runs,
    (_, _, now) => now is not some(run) or books_its_hours(before, after, run),
  )
  tx.guard_rule("a release books the segments that it sends", is_booked)

  is_settled = after.runs.all_changes(
    before.runs,
    (_, was, now) => not closes(was, now) or (now is some(run) and settles(before, after, run)),
  )
  tx.guard_rule("a closing adds up to the quote, and gives back what wasn't sent", is_settled)

  closes_a_run = not after.runs.all_changes(before.runs, (_, was, now) => not closes(was, now))
  within_capacity = after.booked.all_changes(before.booked, ((name, hour), _, now) => {
    earlier = before.booked_in(name, hour)
    now is some(changed)
      and after.carriers.get(name) is some(carrier)
      and (grows_within_shares(earlier, changed, carrier)
        or (closes_a_run and never_grows(earlier, changed)))
  })

  tx.guard_rule(
    "bookings never grow past a share of the capacity, and only shrink when a run is closed",
    within_capacity,
  )

  if not tx.skips_proof {
    proved require if before.is_valid() { is_booked }
    proved require if before.is_valid() { is_settled }
    proved require if before.is_valid() { within_capacity }
  }
}

fn books_its_hours(before: State, after: State, run: Run) -> Bool {
  :released(prepared, _) = run.stage else return true
  name = run.brief.carrier
  prepared.summary.by_hour.all(
    scheduled => grows_by(
      before.booked_in(name, scheduled.hour),
      after.booked_in(name, scheduled.hour),
      scheduled,
    )
  )
}

fn closes(was: Run?, now: Run?) -> Bool {
  was?.stage is not some(:closed(_, _, _, _)) and now?.stage is some(:closed(_, _, _, _))
}

fn settles(before: State, after: State, run: Run) -> Bool {
  :closed(prepared, _, _, outcome) = run.stage else return false
  name = run.brief.carrier
  outcome.adds_up_to(prepared.summary.quote)
    and outcome.given_back.all(
      it => grows_by(after.booked_in(name, it.hour), before.booked_in(name, it.hour), it)
    )
}

fn never_grows(was: Booking, now: Booking) -> Bool {
  every minutes in 0..=60 { now.within[minutes] <= was.within[minutes] }
}

fn grows_by(was: Booking, now: Booking, scheduled: HourTotal) -> Bool {
  every minutes in 0..=60 {
    was.within[minutes].checked_add(scheduled.within(minutes)) == now.within[minutes]
  }
}

fn grows_within_shares(was: Booking, now: Booking, carrier: Carrier) -> Bool {
  was.within[60] < now.within[60] and every minutes in 0..=60 {
    now.within[minutes] == was.within[minutes]
      or was.within[minutes] < now.within[minutes] <= share(carrier.segments_per_hour, minutes)
  }
}

inline fn guard_details(before: State, after: State, edit tx: Tx) {
  in_a_revision = after.uploads.all_changes(
    before.uploads,
    ((id, _), _, now) => is_revised(before, after, id, now?.owner),
  )
    and after.notices.all_changes(
      before.notices,
      ((id, _), _, now) => is_revised(before, after, id, now?.owner),
    )
    and after.exceptions.all_changes(
      before.exceptions,
      ((id, _), _, now) => is_revised(before, after, id, now?.owner),
    )
  kept_in_a_revision = tx.keeps_rule("a run's details only change with its revision", in_a_revision)
  proved require kept_in_a_revision
}

// Returns whether this change may save a row of the run's with that owner, or remove one if the
// owner is none.
fn is_revised(before: State, after: State, id: Str, owner: Str?) -> Bool {
  earlier = before.runs.get(id) else return false
  run = after.runs.get(id) else return owner is none
  run.revision > earlier.revision and (owner is none or owner == id)
}

inline fn guard_reports(before: State, after: State, edit tx: Tx) {
  with_a_closing = after.reports.all_changes(
    before.reports,
    ((_, id), was, _) => was is none and closes(before.runs.get(id), after.runs.get(id)),
  )
    and after.runs.all_changes(before.runs, (id, was, now) => {
      not closes(was, now) or (now is some(run) and after.reports.has((run.first_id(id), id)))
    })

  kept_with_a_closing =
    tx.keeps_rule("a report is saved as its run is closed, and never changes", with_a_closing)
  proved require kept_with_a_closing
}
