// These tests break each rule in `State.rules` on purpose. The routes never do, so nothing else
// would notice if a rule were weakened or removed.
import ./outcomes { Outcome }
import ./runs { Origin, Prepared, Release, Withdrawal }
import ./samples
import ./summaries { Summary, Total }
import ./templates { Template }

fn with_duties() -> State {
  var state = State {}
  state.duties.put("ann", :author)
  state.duties.put("rita", :reviewer)
  state
}

fn is_allowed(before: State, user_id: Str, make_edit: fn(edit State)) -> Bool {
  role = if user_id == "admin" { admin_role } else { 0 }
  var after = copy before, tx = saved_state.fake_tx(user_id, noon, role)
  make_edit(edit after)
  saved_state.run_rules(before, after, edit tx)
  tx.broken_rule is none
}

test "an admin gives a duty, and it never changes" {
  expect is_allowed(with_duties(), "admin", state => state.duties.put("bo", :author))
  expect not is_allowed(with_duties(), "ann", state => state.duties.put("bo", :author))
  expect not is_allowed(with_duties(), "admin", state => state.duties.put("ann", :reviewer))
  expect not is_allowed(with_duties(), "admin", state => state.duties.remove("ann"))
}

test "only an author sets a carrier, and none is removed" {
  var before = with_duties()
  expect is_allowed(before, "ann", state => state.carriers.put("acme", samples.carrier()))
  expect not is_allowed(before, "rita", state => state.carriers.put("acme", samples.carrier()))
  before.carriers.put("acme", samples.carrier())
  expect not is_allowed(before, "ann", state => state.carriers.remove("acme"))
}

fn with_run(take run: Run) -> State {
  var state = with_duties()
  state.carriers.put("acme", samples.carrier())
  state.runs.put("r", run)
  state
}

fn draft() -> Run { Run { author: "ann", brief: samples.brief() } }
fn revised() -> Run { Run { ..draft(), revision: 2, recipients: 1 } }

test "a run is written by its author, one revision at a time" {
  before = with_run(draft())
  expect is_allowed(before, "ann", state => state.runs.put("new", draft()))
  expect not is_allowed(before, "rita", state => state.runs.put("new", Run {
    ..draft(),
    author: "rita",
  }))

  expect is_allowed(before, "ann", state => state.runs.put("r", revised()))
  expect not is_allowed(before, "rita", state => state.runs.put("r", revised()))
  expect not is_allowed(before, "ann", state => state.runs.put("r", Run {
    ..revised(),
    revision: 1,
  }))

  expect is_allowed(before, "rita", state => state.runs.remove("r"))
  expect not is_allowed(before, "bo", state => state.runs.remove("r"))
}

test "a run's details only change with its revision" {
  (owner, run) = (each("r", "other"), each(draft(), revised()))
  kind = each(0..3)
  allowed = is_allowed(with_run(draft()), "ann", state => {
    state.runs.put("r", run)
    match kind {
      0 => state.uploads.put(("r", 0), Private(owner, Upload { bytes: [] }))
      1 => state.notices.put(("r", 0), Private(owner, Batch<Notice> { items: [] }))
      else => state.exceptions.put(("r", 0), Private(owner, Batch<Exception> { items: [] }))
    }
  })

  expect allowed == (owner == "r" and run.revision == 2)
}

const noon = Moment.from_seconds(1_803_902_400)

// A plan that schedules three segments at noon.
fn plan() -> Prepared {
  nothing = summaries.summarize(
    Plan { notices: [], exceptions: [] },
    [],
    Template(samples.brief().template),
  )
  quote = Total { notices: 3, segments: 3, cost: 0.0225 }
  by_hour: List<HourTotal> = [HourTotal { hour: noon, total: quote }]
  Prepared { carrier: samples.carrier(), summary: Summary { ..nothing, quote, by_hour } }
}

fn prepared() -> Run { Run { ..draft(), stage: :prepared(plan()) } }

fn released(reviewer: Str) -> Run {
  Run { ..draft(), stage: :released(plan(), Release { reviewer, at: noon }) }
}

// `short` of the segments have windows of half an hour, and the rest have the whole hour.
fn booking_of(segments: Int, short: Int = 0) -> Booking {
  var made = unbooked
  made.within[30..60].fill(short)
  made.within[60] = segments
  made
}

fn may_release(before: State, member: Str, run: Run, booked: Int = 3, short: Int = 0) -> Bool {
  is_allowed(before, member, state => {
    state.runs.put("r", run)
    state.booked.put(("acme", noon), booking_of(booked, short))
  })
}

test "only a reviewer releases a run, and only as it was prepared" {
  expect may_release(with_run(prepared()), "rita", released("rita"))
  expect not may_release(with_run(prepared()), "ann", released("ann"))
  expect not may_release(with_run(prepared()), "bo", released("bo"))
  expect not may_release(with_run(prepared()), "rita", released("bo"))
  expect not may_release(with_run(prepared()), "rita", Run { ..released("rita"), revision: 2 })
  expect not may_release(with_run(draft()), "rita", released("rita"))
  expect not may_release(with_duties(), "ann", released("rita"))
}

test "a release books its segments, within the hour's capacity" {
  var before = with_run(prepared())
  expect not may_release(before, "rita", released("rita"), booked: 2)
  before.booked.put(("acme", noon), booking_of(1))
  expect may_release(before, "rita", released("rita"), booked: 4)
  before.booked.put(("acme", noon), booking_of(2))
  expect not may_release(before, "rita", released("rita"), booked: 5)
  expect not is_allowed(before, "rita", state => state.booked.put(("acme", noon), booking_of(1)))
  expect not is_allowed(before, "rita", state => state.booked.remove(("acme", noon)))
}

test "a release books its short windows, within their share of the capacity" {
  var quoted = plan()
  quoted.summary.by_hour[0].in_short_windows = List.filled_by(60, minutes => Size(minutes / 30))
  var before = with_run(Run { ..draft(), stage: :prepared(quoted) })
  run = Run { ..draft(), stage: :released(quoted, Release { reviewer: "rita", at: noon }) }
  expect may_release(before, "rita", run, short: 1)
  expect not may_release(before, "rita", run, short: 0)

  // Half an hour's share is two. A count that's already over it can stay, but can't grow.
  (was, now) = (each(0..=3), each(0..=4))
  before.booked.put(("acme", noon), booking_of(3, short: was))
  expect is_allowed(
    before,
    "rita",
    state => state.booked.put(("acme", noon), booking_of(4, short: now)),
  ) == (now == was or was < now <= 2)
}

test "a release has the carrier's current tables, and no overdue notice" {
  (currency, first) = (each("USD", "EUR"), each(noon, noon - 1ms))
  var quoted = plan()
  quoted.carrier.currency = currency
  quoted.summary.first_send_at = first
  before = with_run(Run { ..draft(), stage: :prepared(quoted) })
  run = Run { ..draft(), stage: :released(quoted, Release { reviewer: "rita", at: noon }) }
  expect may_release(before, "rita", run) == (currency == "USD" and first == noon)
}

test "a released run and its notices never change" {
  var before = with_run(released("rita"))
  before.notices.put(("r", 0), Private("r", Batch<Notice> { items: [] }))
  expect not is_allowed(before, "ann", state => state.runs.put("r", revised()))
  expect not is_allowed(before, "rita", state => state.runs.remove("r"))
  expect not is_allowed(before, "ann", state => state.remove_plan("r"))
}

fn withdrawn(member: Str, quoted: Prepared = plan(), reviewer: Str = "rita") -> Run {
  release = Release { reviewer, at: noon }
  Run { ..draft(), stage: :withdrawn(quoted, release, Withdrawal { member, at: noon }) }
}

fn may_replace(was: Run, member: Str, now: Run) -> Bool {
  is_allowed(with_run(was), member, state => state.runs.put("r", now))
}

test "a released run is withdrawn once, as it stands, by its author or a reviewer" {
  (run, member) = (released("rita"), each("ann", "rita"))
  expect may_replace(run, member, withdrawn(member))
  expect not may_replace(run, "bo", withdrawn("bo"))
  expect not may_replace(run, member, withdrawn("bo"))
  expect not may_replace(prepared(), member, withdrawn(member))
  expect not may_replace(withdrawn("bo"), member, withdrawn(member))
  expect not may_release(with_run(withdrawn(member)), "rita", run)

  var repriced = plan()
  repriced.summary.quote.cost = 1
  expect not may_replace(run, member, withdrawn(member, repriced))
  expect not may_replace(run, member, withdrawn(member, reviewer: "bo"))
  expect not may_replace(run, member, Run { ..withdrawn(member), revision: 2 })
}

// One of the plan's three notices was sent.
fn one_sent() -> Outcome {
  unsent = Total { notices: 2, segments: 2, cost: 0.015 }
  Outcome {
    sent: Total { notices: 1, segments: 1, cost: 0.0075 },
    unsent,
    given_back: [HourTotal { hour: noon, total: unsent }],
  }
}

fn closed(outcome: Outcome = one_sent(), withdrawal: Withdrawal? = none) -> Run {
  release = Release { reviewer: "rita", at: noon }
  Run { ..draft(), stage: :closed(plan(), release, withdrawal, outcome) }
}

fn report_row(edit state: State, row: Size) {
  state.reports.put(("r", "r"), Sent { rows: Set.of([row]) })
}

fn may_close(was: Run, member: Str, now: Run, booked: Int = 1, has_report: Bool = true) -> Bool {
  var before = with_run(was)
  before.duties.put("sam", :sender)
  before.booked.put(("acme", noon), booking_of(3))
  is_allowed(before, member, state => {
    state.runs.put("r", now)
    state.booked.put(("acme", noon), booking_of(booked))
    if has_report { report_row(edit state, 2) }
  })
}

test "only a sender closes a run, once, and it keeps any withdrawal" {
  run = each(released("rita"), withdrawn("ann"))
  done = closed(withdrawal: run.withdrawal())
  expect may_close(run, "sam", done)
  expect not may_close(run, each("ann", "rita"), done)
  expect not may_close(prepared(), "sam", done)
  expect not may_close(withdrawn("ann"), "sam", closed())

  corrected = Outcome { sent: one_sent().unsent, unsent: one_sent().sent, given_back: [] }
  expect not may_close(closed(), "sam", closed(corrected), booked: 3, has_report: false)
  expect not may_replace(closed(), "ann", withdrawn("ann"))
}

test "a closing adds up to the quote, and gives back what wasn't sent" {
  expect not may_close(released("rita"), "sam", closed(), booked: each(0, 2, 3))

  sent = one_sent().sent
  wrong =
    each(Total { ..sent, notices: 2 }, Total { ..sent, segments: 2 }, Total { ..sent, cost: 0 })
  expect not may_close(released("rita"), "sam", closed(Outcome { ..one_sent(), sent: wrong }))
}

test "a report is saved as its run is closed, and never changes" {
  expect not may_close(released("rita"), "sam", closed(), has_report: false)
  expect not is_allowed(with_run(released("rita")), "sam", state => report_row(edit state, 2))

  var before = with_run(closed())
  report_row(edit before, 2)
  expect not is_allowed(before, "sam", state => report_row(edit state, 3))
  expect not is_allowed(before, "sam", state => state.reports.remove(("r", "r")))
}

fn follow_up(first: Str = "r") -> Run { Run { ..draft(), origin: Origin { first, follows: "r" } } }

fn may_follow_up(run: Run, next: Run = follow_up(), followed_by: Text? = "next") -> Bool {
  is_allowed(with_run(run), "ann", state => {
    state.runs.put("r", Run { ..run, followed_by })
    state.runs.put("next", next)
  })
}

test "only a closed run has a follow-up, and it has just one" {
  expect may_follow_up(closed())
  expect not may_follow_up(each(prepared(), released("rita"), withdrawn("ann")))
  expect not may_follow_up(Run { ..closed(), followed_by: "another" })
  expect not may_follow_up(closed(), followed_by: none)
  expect not may_follow_up(closed(), draft())
  expect not may_follow_up(closed(), follow_up("another"))
}

test "a follow-up stays linked to its run until it's discarded" {
  var before = with_run(Run { ..closed(), followed_by: "next" })
  before.runs.put("next", follow_up())
  expect not is_allowed(before, "ann", state => state.runs.put("next", revised()))

  (unlinks, discards) = (each(false, true), each(false, true))
  allowed = is_allowed(before, "rita", state => {
    if unlinks { state.runs.put("r", closed()) }
    if discards { state.runs.remove("next") }
  })

  expect allowed == (unlinks == discards)
}
