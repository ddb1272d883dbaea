// The stored data, and the rules that every change to it has to pass.
import error
import server/private_rows { Private, Reader }
import server/saved_state { Tx }
import server/store
import ./carriers { Carrier }
import ./exceptions { Exception }
import ./plans { Notice, Plan }
import ./quiet { Span }
import ./runs { Origin, Run }
import ./shares { Booking, Length, Room, share, unbooked }
import ./summaries { HourTotal }

// A member has one duty for good, so nobody both writes a run and releases it.
pub type Duty = author | reviewer | sender

// The library's role for those who manage accounts. They have no duty.
pub const admin_role = 1

// A piece of the recipients' file, as the author sent it. It may end inside a character.
pub data Upload { bytes: List<u8> }
const upload_bytes = 256 << 10

// The rows whose notices were reported sent when a run was closed. They're stored under the id of
// the file's first run, and then the run's own.
pub data Sent { rows: Set<Size> }

// A run's long list is stored in batches, by the run's id and the batch's number. All but the last
// are full, so changing `batch_size` would misplace the pages of runs that are already saved.
pub const batch_size = 500
pub data Batch<T> { items: List<T> }

pub type Batches<T: Copy + Owned + store.Row> =
  store.Table<(Text, Int), Private<Batch<T>>, store.OnDisk>

// The items of the batch with this number, of which there are none past the last.
pub spec fn batch_of<T: Exact>(items: [T], number: Int) -> [T] {
  from = number * batch_size
  if 0 <= from < items.size { items[from..min(from + batch_size, items.size)] } else { [] }
}

// So reading batches until there are no more gives every item once, in order.
pub proof fn batches_join_up(notices: [Notice], count: Size) {
  require batch_of(notices, count).is_empty()
  claim range_list(0, count).flat_map(number => batch_of(notices, number)) == notices

  first_batches(notices, count)
}

proof fn first_batches(notices: [Notice], count: Size) {
  claim range_list(0, count).flat_map(number => batch_of(notices, number))
    == notices[..min(count * batch_size, notices.size)]

  if count > 0 { first_batches(notices, count - 1) }
}

spec fn is_batch<T: Copy + Owned + store.Row>(
  stored: Private<Batch<T>>?,
  id: Text,
  items: [T],
) -> Bool {
  row = stored else return items.is_empty()
  not items.is_empty() and row.owner == id and every reader: Reader {
    if row.read(reader) is some(batch) { identical(batch.items, items) }
  }
}

// The run's batches are just these items, in order.
pub spec fn holds<T: Copy + Owned + store.Row>(batches: Batches<T>, id: Text, items: [T]) -> Bool {
  every number: Int {
    is_batch(batches.row((id, number)), id, batch_of(items, number))
  }
}

spec fn keeps_other_runs<T: Copy + Owned + store.Row>(
  now: Batches<T>,
  earlier: Batches<T>,
  id: Text,
) -> Bool {
  every other: Text {
    every number: Int {
      other == id or identical(now.row((other, number)), earlier.row((other, number)))
    }
  }
}

// Recipients' details are large, so they're on disk. The owner of each such row is its run's id.
pub type State {
  pub duties: store.Table<Text, Duty> = store.Table(),               // by member
  pub carriers: store.Table<Text, Carrier> = store.Table(),          // by name
  pub booked: store.Table<(Text, Moment), Booking> = store.Table(),  // by carrier and hour
  pub runs: store.Table<Text, Run> = store.Table(),
  pub uploads: store.Table<(Text, Int), Private<Upload>, store.OnDisk> = store.Table(),
  pub notices: Batches<Notice> = store.Table(),
  pub exceptions: Batches<Exception> = store.Table(),
  pub reports: store.Table<(Text, Text), Sent, store.OnDisk> = store.Table(),
}

pub State is store.Tables

pub const database = saved_state.Database<State>.new()

pub fn State.carrier_of(self, run: Run) -> Carrier {
  @carriers.get(run.brief.carrier) else panic("a carrier is never removed")
}

// What was sent through a carrier, or still might be, in the hour that begins at `hour`.
fn State.booked_in(self, carrier: Str, hour: Moment) -> Booking {
  @booked.get((carrier, hour)) else unbooked
}

// Returns what the run's carrier can still take in that hour.
fn State.room_for(self, run: Run, hour: Moment) -> Room {
  @booked_in(run.brief.carrier, hour).room(@carrier_of(run).segments_per_hour)
}

// Returns the room in each UTC hour that the period touches.
pub fn State.room_by_hour(self, run: Run, period: Span) -> List<Room> {
  claim result.size == (period.until + 59) / 60 - period.from / 60
  claim every at, free in result {
    hour = Moment.from_seconds((period.from / 60 + at) * 3600)
    @carriers.row(run.brief.carrier) is some(carrier) and every minutes: Length {
      taken = booking(@booked, run.brief.carrier, hour, minutes)
      free[minutes] == max(share(carrier.segments_per_hour, minutes) - taken, 0)
    }
  }

  period.hours().map(hour => @room_for(run, hour))
}

// Just these hours have been added to the `earlier` bookings, and no count has grown past its
// share.
spec fn State.has_booked(
  self,
  earlier: store.Table<(Text, Moment), Booking>,
  carrier: Text,
  hours: [HourTotal],
) -> Bool {
  every name: Text {
    every hour: Moment {
      if name == carrier and any it in hours { it.hour == hour } {
        @booked.row((name, hour)) is some(now)
          and @carriers.row(name) is some(tables)
          and now.within[60] > booking(earlier, name, hour, 60)
          and every minutes: Length {
            added = summaries.load(hours, hour, minutes)
            now.within[minutes] == booking(earlier, name, hour, minutes) + added
              and (added == 0
                or (added > 0 and now.within[minutes] <= share(tables.segments_per_hour, minutes)))
          }
      } else {
        identical(@booked.row((name, hour)), earlier.row((name, hour)))
      }
    }
  }
}

// Takes a run's part of each hour, or fails with 409 if other runs have taken it first.
pub fn State.book(edit self, run: Run, hours: [HourTotal]) {
  claim if succeeds and summaries.are_bookable(hours) {
    @has_booked(old @booked, run.brief.carrier, hours)
  }

  for at, scheduled in hours {
    invariant if summaries.are_bookable(hours) {
      @has_booked(old @booked, run.brief.carrier, hours[..at])
    }

    free = @room_for(run, scheduled.hour)
    if any minutes in 0..=60 { scheduled.within(minutes) > free[minutes] } {
      fail error.conflict(
        "other runs have taken its room in the hour from {scheduled.hour}, so prepare this one again",
        code: "capacity_taken",
      )
    }

    @booked.put(
      (run.brief.carrier, scheduled.hour),
      plus(@booked_in(run.brief.carrier, scheduled.hour), scheduled),
    )
  }
}

fn plus(earlier: Booking, scheduled: HourTotal) -> Booking {
  claim every minutes: Length {
    result.within[minutes] == earlier.within[minutes] + scheduled.within(minutes)
  }

  var total = unbooked
  for minutes, taken in earlier.within { total.within[minutes] = taken + scheduled.within(minutes) }
  total
}

// Just these hours have been taken from the `earlier` bookings.
spec fn State.has_given_back(
  self,
  earlier: store.Table<(Text, Moment), Booking>,
  carrier: Text,
  hours: [HourTotal],
) -> Bool {
  every name: Text {
    every hour: Moment {
      if name == carrier and any it in hours { it.hour == hour } {
        @booked.row((name, hour)) is some(now) and every minutes: Length {
          freed = summaries.load(hours, hour, minutes)
          freed >= 0 and now.within[minutes] == booking(earlier, name, hour, minutes) - freed
        }
      } else {
        identical(@booked.row((name, hour)), earlier.row((name, hour)))
      }
    }
  }
}

// Frees a part of what the run has booked.
pub fn State.give_back(edit self, run: Run, hours: [HourTotal]) {
  claim if summaries.are_bookable(hours) { @has_given_back(old @booked, run.brief.carrier, hours) }

  for at, unsent in hours {
    invariant if summaries.are_bookable(hours) {
      @has_given_back(old @booked, run.brief.carrier, hours[..at])
    }

    @booked.put(
      (run.brief.carrier, unsent.hour),
      minus(@booked_in(run.brief.carrier, unsent.hour), unsent),
    )
  }
}

fn minus(earlier: Booking, unsent: HourTotal) -> Booking {
  claim every minutes: Length {
    result.within[minutes] == earlier.within[minutes] - unsent.within(minutes)
  }

  var total = unbooked
  for minutes, taken in earlier.within { total.within[minutes] = taken - unsent.within(minutes) }
  total
}

pub fn State.save_upload(edit self, id: Str, file: [u8]) {
  @remove_upload(id)
  for number, bytes in file.chunks(upload_bytes).list() {
    @uploads.insert((id, number), Private(id, Upload { bytes }))
  }
}

pub fn State.remove_upload(edit self, id: Str) { _ = @uploads.remove_range(:under(id)) }

pub spec fn State.holds_plan(self, id: Text, plan: Plan) -> Bool {
  holds(@notices, id, plan.notices) and holds(@exceptions, id, plan.exceptions)
}

pub fn State.save_plan(edit self, id: Str, plan: Plan) {
  proved require every number: Int {
    @notices.row((id, number)) is none and @exceptions.row((id, number)) is none
  }

  claim @holds_plan(id, plan)
  claim every other: Text {
    every kept: Plan {
      if other != id and (old self).holds_plan(other, kept) { @holds_plan(other, kept) }
    }
  }

  save_batches(edit @notices, id, plan.notices)
  save_batches(edit @exceptions, id, plan.exceptions)
}

fn save_batches<T: Copy + Owned + store.Row>(edit batches: Batches<T>, id: Str, items: [T]) {
  claim if holds(old batches, id, items[..0]) { holds(batches, id, items) }
  claim keeps_other_runs(batches, old batches, id)

  for number, chunk in items.chunks(batch_size).list() {
    invariant keeps_other_runs(batches, old batches, id)
    invariant every at: Int {
      if 0 <= at < number {
        is_batch(batches.row((id, at)), id, batch_of(items, at))
      } else {
        identical(batches.row((id, at)), (old batches).row((id, at)))
      }
    }

    prove identical(chunk, batch_of(items, number))
    batches.insert((id, number), Private(id, Batch { items: copy chunk }))
  }
}

pub fn State.remove_plan(edit self, id: Str) {
  claim every other: Text {
    every kept: Plan {
      if other != id and (old self).holds_plan(other, kept) { @holds_plan(other, kept) }
    }
  }

  _ = @notices.remove_range(:under(id))
  _ = @exceptions.remove_range(:under(id))
}

pub fn State.sent_by(self, id: Str, run: Run) -> Set<Size> {
  @reports.get((run.first_id(id), id))?.rows else panic("a closed run has a report")
}

pub spec fn State.was_sent(self, first_id: Text, row: Size) -> Bool {
  any id: Text {
    @reports.row((first_id, id)) is some(report) and report.rows.has(row)
  }
}

// Returns the rows that a file's first run and all of its follow-ups have sent.
pub fn State.sent_from_file_of(self, first_id: Str) -> Set<Size> {
  claim every row: Size { result.has(row) == @was_sent(first_id, row) }

  var rows = Set<Size>()
  keys = @reports.keys_in(:under(first_id))
  for at, key in keys {
    invariant every row: Size {
      rows.has(row)
        == any done in keys[..at] { @reports.row(done) is some(it) and it.rows.has(row) }
    }

    rows.add_all(@reports.get(key)?.rows else panic("its key was just listed"))
  }

  rows
}

spec fn State.is_valid(self) -> Bool {
  @has_sound_runs()
    and @has_one_line_of_runs_per_file()
    and @books_just_what_is_released()
    and every id: Text { @stores_quoted_plan(id) }
}

pub proof fn new_state_is_valid() { claim State {}.is_valid() }

spec fn State.has_sound_runs(self) -> Bool {
  every id: Text {
    if @runs.row(id) is some(run) {
      @duties.row(run.author) == :author
        and (run.release() is none or @carriers.row(run.brief.carrier) is not none)
        and if run.stage is :prepared(prepared) { summaries.are_bookable(prepared.summary.by_hour) }
    }
  }
}

// All of a file's runs but the latest are closed, and have been followed up.
spec fn State.has_one_line_of_runs_per_file(self) -> Bool {
  every id: Text {
    if @runs.row(id) is some(run) {
      (run.followed_by is none or run.stage is :closed(_, _, _, _))
        and (run.origin is not some(origin) or @is_origin_of(id, run, origin))
        and every other_id: Text {
          if other_id != id
              and @runs.row(other_id) is some(other)
              and other.first_id(other_id) == run.first_id(id) {
            run.followed_by is not none or other.followed_by is not none
          }
        }
    }
  }
}

spec fn State.is_origin_of(self, id: Text, run: Run, origin: Origin) -> Bool {
  @runs.row(origin.first)?.stage is some(:closed(_, _, _, _))
    and @runs.row(origin.follows) is some(closed)
    and closed.followed_by == id
    and closed.author == run.author
    and closed.first_id(origin.follows) == origin.first
}

// So no row is in two released files that aren't yet closed.
pub proof fn a_file_has_one_open_run(state: State, id: Text, other_id: Text) {
  require state.is_valid() and id != other_id
  claim if state.runs.row(id) is some(run)
      and state.runs.row(other_id) is some(other)
      and run.first_id(id) == other.first_id(other_id) {
    run.stage is :closed(_, _, _, _) or other.stage is :closed(_, _, _, _)
  }
}

// A run's stored notices and exceptions are the plan that its summary adds up.
pub spec fn State.stores_quoted_plan(self, id: Text) -> Bool {
  if @runs.row(id) is some(run) and run.prepared() is some(prepared) {
    any plan: Plan {
      prepared.is_for(plan) and @holds_plan(id, plan) and @agrees_with_reports(id, run, plan)
    }
  }
}

// A closed run's outcome follows from its report. Any other has no notice for a row that was sent.
pub spec fn State.agrees_with_reports(self, id: Text, run: Run, plan: Plan) -> Bool {
  if run.stage is :closed(prepared, _, _, outcome) {
    @reports.row((run.first_id(id), id)) is some(report)
      and outcome.describes(prepared.summary, plan.notices, report.rows)
  } else {
    every notice in plan.notices { not @was_sent(run.first_id(id), notice.row) }
  }
}

// An hour's booking is the segments that all the runs released to that carrier have in it, less
// those that closed runs have given back.
spec fn State.books_just_what_is_released(self) -> Bool {
  every carrier: Text {
    every hour: Moment {
      every minutes: Length {
        booking(@booked, carrier, hour, minutes)
          == @runs.sum(run => released_in(run, carrier, hour, minutes))
      }
    }
  }
}

spec fn booking(
  booked: store.Table<(Text, Moment), Booking>,
  carrier: Text,
  hour: Moment,
  minutes: Length,
) -> Int {
  if booked.row((carrier, hour)) is some(it) { it.within[minutes] } else { 0 }
}

spec fn released_in(run: Run, carrier: Text, hour: Moment, minutes: Length) -> Int {
  if run.brief.carrier != carrier { return 0 }
  match run.stage {
    :draft | :prepared(_) => 0
    :released(prepared, _) | :withdrawn(prepared, _, _) =>
      summaries.load(prepared.summary.by_hour, hour, minutes)
    :closed(prepared, _, _, outcome) => summaries.load(prepared.summary.by_hour, hour, minutes)
      - summaries.load(outcome.given_back, hour, minutes)
  }
}

pub State is saved_state.Stored {
  keeps_members = true

  fn rules(before: State, after: State, edit tx: Tx) {
    // A new table won't compile until it's listed here.
    State { duties, carriers, booked, runs, uploads, notices, exceptions, reports } = after
    duty = before.duties.get(tx.user_id)

    given_once =
      duties.all_changes(before.duties, (_, was, _) => was is none and tx.role >= admin_role)
    kept_given_once = tx.keeps_rule("an admin gives a duty, and it never changes", given_once)
    proved require kept_given_once

    by_author =
      carriers.all_changes(before.carriers, (_, _, now) => duty == :author and now is not none)
    kept_by_author = tx.keeps_rule("only an author sets a carrier, and none is removed", by_author)
    proved require kept_by_author

    is_final = runs.all_changes(before.runs, (_, was, now) => keeps_its_release(was, now))
    kept_is_final = tx.keeps_rule("what was released never changes", is_final)
    proved require kept_is_final

    by_the_right_member =
      runs.all_changes(before.runs, (_, was, now) => may_change(tx.user_id, duty, was, now))
    tx.guard_rule(
      "a run takes one step at a time, each by the member whose duty it is",
      by_the_right_member,
    )

    is_linked =
      runs.all_changes(before.runs, (id, was, now) => keeps_links(before, after, id, was, now))
    tx.guard_rule("only a closed run has a follow-up, and it has just one", is_linked)

    is_current = runs.all_changes(
      before.runs,
      (_, _, now) => now is not some(run) or not is_stale_release(after, run, tx.now),
    )
    kept_is_current =
      tx.keeps_rule("a release has the carrier's current tables, and no overdue notice", is_current)
    proved require kept_is_current

    is_booked = runs.all_changes(
      before.runs,
      (_, _, now) => now is not some(run) or books_its_hours(before, after, run),
    )
    tx.guard_rule("a release books the segments that it sends", is_booked)

    is_settled = runs.all_changes(
      before.runs,
      (_, was, now) => not closes(was, now) or (now is some(run) and settles(before, after, run)),
    )
    tx.guard_rule("a closing adds up to the quote, and gives back what wasn't sent", is_settled)

    closes_a_run = not runs.all_changes(before.runs, (_, was, now) => not closes(was, now))
    within_capacity = booked.all_changes(before.booked, ((name, hour), _, now) => {
      earlier = before.booked_in(name, hour)
      now is some(changed)
        and carriers.get(name) is some(carrier)
        and (grows_within_shares(earlier, changed, carrier)
          or (closes_a_run and never_grows(earlier, changed)))
    })

    tx.guard_rule(
      "bookings never grow past a share of the capacity, and only shrink when a run is closed",
      within_capacity,
    )

    in_a_revision = uploads.all_changes(
      before.uploads,
      ((id, _), _, now) => is_revised(before, after, id, now?.owner),
    )
      and notices.all_changes(
        before.notices,
        ((id, _), _, now) => is_revised(before, after, id, now?.owner),
      )
      and exceptions.all_changes(
        before.exceptions,
        ((id, _), _, now) => is_revised(before, after, id, now?.owner),
      )
    kept_in_a_revision =
      tx.keeps_rule("a run's details only change with its revision", in_a_revision)
    proved require kept_in_a_revision

    with_a_closing = reports.all_changes(
      before.reports,
      ((_, id), was, _) => was is none and closes(before.runs.get(id), runs.get(id)),
    )
      and runs.all_changes(before.runs, (id, was, now) => {
        not closes(was, now) or (now is some(run) and reports.has((run.first_id(id), id)))
      })

    kept_with_a_closing =
      tx.keeps_rule("a report is saved as its run is closed, and never changes", with_a_closing)
    proved require kept_with_a_closing

    // These proofs also need what earlier changes have kept true of the rows.
    if not tx.skips_proof {
      proved require if before.is_valid() { after.is_valid() }
      proved require if before.is_valid() { by_the_right_member }
      proved require if before.is_valid() { is_linked }
      proved require if before.is_valid() { is_booked }
      proved require if before.is_valid() { is_settled }
      proved require if before.is_valid() { within_capacity }
    }
  }
}

fn keeps_its_release(was: Run?, now: Run?) -> Bool {
  earlier = was else return true
  earlier.release() is none
    or (now is some(run)
      and run.release() == earlier.release()
      and run.prepared() == earlier.prepared()
      and earlier == Run { ..run, stage: earlier.stage, followed_by: earlier.followed_by })
}

fn may_change(member: Str, duty: Duty?, was: Run?, now: Run?) -> Bool {
  match (was, now) {
    (none, none) => true
    (none, some(run)) => duty == :author and run.author == member and run.stage is :draft
    (some(run), none) => run.author == member or duty == :reviewer
    (some(earlier), some(run)) => match run.stage {
      :released(prepared, release) => duty == :reviewer
        and release.reviewer == member
        and earlier.author != member
        and earlier == Run { ..run, stage: :prepared(prepared) }
      :withdrawn(_, _, withdrawal) => (duty == :reviewer or earlier.author == member)
        and withdrawal.member == member
        and earlier.stage is :released(_, _)
      :closed(_, _, _, _) if run.stage == earlier.stage =>
        earlier.author == member or duty == :reviewer
      :closed(_, _, withdrawal, _) => duty == :sender
        and earlier.stage is :released(_, _) | :withdrawn(_, _, _)
        and withdrawal == earlier.withdrawal()
      :draft | :prepared(_) =>
        earlier.author == member and run.author == member and run.revision == earlier.revision + 1
    }
  }
}

// A follow-up and the run that it follows name each other, from its draft until it's discarded.
fn keeps_links(before: State, after: State, id: Str, was: Run?, now: Run?) -> Bool {
  match (was, now) {
    (none, none) => true
    (none, some(run)) => run.followed_by is none and may_follow(before, after, id, run)
    (some(run), none) => run.origin is not some(origin)
      or (after.runs.get(origin.follows) is some(closed) and closed.followed_by is none)
    (some(earlier), some(run)) => run.origin == earlier.origin
      and match (earlier.followed_by, run.followed_by) {
        (none, some(next)) => after.runs.get(next)?.origin?.follows == id
        (some(next), none) => not after.runs.has(next)
        else => run.followed_by == earlier.followed_by
      }
  }
}

fn may_follow(before: State, after: State, id: Str, run: Run) -> Bool {
  origin = run.origin else return true
  before.runs.get(origin.follows) is some(closed)
    and closed.stage is :closed(_, _, _, _)
    and closed.followed_by is none
    and closed.author == run.author
    and closed.first_id(origin.follows) == origin.first
    and after.runs.get(origin.follows)?.followed_by == id
}

fn is_stale_release(state: State, run: Run, now: Moment) -> Bool {
  :released(prepared, _) = run.stage else return false
  state.carriers.get(run.brief.carrier) != prepared.carrier
    or (prepared.summary.first_send_at is some(first) and first < now)
}

fn books_its_hours(before: State, after: State, run: Run) -> Bool {
  :released(prepared, _) = run.stage else return true
  name = run.brief.carrier
  prepared.summary.by_hour.all(
    scheduled => grows_by(
      before.booked_in(name, scheduled.hour),
      after.booked_in(name, scheduled.hour),
      scheduled,
    )
  )
}

fn closes(was: Run?, now: Run?) -> Bool {
  was?.stage is not some(:closed(_, _, _, _)) and now?.stage is some(:closed(_, _, _, _))
}

fn settles(before: State, after: State, run: Run) -> Bool {
  :closed(prepared, _, _, outcome) = run.stage else return false
  name = run.brief.carrier
  outcome.adds_up_to(prepared.summary.quote)
    and outcome.given_back.all(
      it => grows_by(after.booked_in(name, it.hour), before.booked_in(name, it.hour), it)
    )
}

fn never_grows(was: Booking, now: Booking) -> Bool {
  every minutes in 0..=60 { now.within[minutes] <= was.within[minutes] }
}

fn grows_by(was: Booking, now: Booking, scheduled: HourTotal) -> Bool {
  every minutes in 0..=60 {
    was.within[minutes].checked_add(scheduled.within(minutes)) == now.within[minutes]
  }
}

fn grows_within_shares(was: Booking, now: Booking, carrier: Carrier) -> Bool {
  was.within[60] < now.within[60] and every minutes in 0..=60 {
    now.within[minutes] == was.within[minutes]
      or was.within[minutes] < now.within[minutes] <= share(carrier.segments_per_hour, minutes)
  }
}

// Returns whether this change may save a row of the run's with that owner, or remove one if the
// owner is none.
fn is_revised(before: State, after: State, id: Str, owner: Str?) -> Bool {
  earlier = before.runs.get(id) else return false
  run = after.runs.get(id) else return owner is none
  run.revision > earlier.revision and (owner is none or owner == id)
}
