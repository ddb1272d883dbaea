// A run of notices, from its draft until it's closed.
import error
import json { Json }
import ./carriers { Carrier, CarrierName }
import ./outcomes { Outcome }
import ./plans { Plan }
import ./summaries { Summary }
import ./quiet { Minute, QuietHours, Span }
import ./templates { Part, Template }

const max_days = 31

pub type Title = Text where 1 <= it.size <= 200

// What an author asks for.
pub data Brief {
  title: Title,
  carrier: CarrierName,
  template: List<Part>,
  quiet_hours: QuietHours,
  starts_at: Moment,
  deadline: Moment,
}

pub Brief is Json

// Returns the whole minutes between the start and the deadline, or fails with 400.
pub fn Brief.period(self) -> Span {
  claim if succeeds {
    @starts_at <= quiet.moment(result.from) and quiet.moment(result.until) <= @deadline
  }

  // No whole minute is left out, or a notice could be called late when it isn't.
  claim if succeeds {
    (result.from - 1) * 60_000_000 < @starts_at.micros()
      and @deadline.micros() < (result.until + 1) * 60_000_000
  }

  from = minute(@starts_at.round_up(1m))
  until = minute(@deadline.round_down(1m))
  error.check(from < until, "the deadline has to be at least a whole minute after the start")
  error.check(until - from <= max_days * 24 * 60, "a run lasts at most {max_days} days")
  Span { from, until }
}

fn minute(time: Moment) -> Minute {
  Minute.of(time.seconds() / 60) else fail error.bad_request("a time has to be from 1970 to 9999")
}

pub fn Brief.validate(self) {
  _ = @period()
  _ = Template(@template)
}

// A plan's summary, and the carrier's tables as they were when it was made.
pub data Prepared { carrier: Carrier, summary: Summary }

pub spec fn Prepared.is_for(self, plan: Plan) -> Bool {
  opaque
  @summary.describes(plan) and every notice in plan.notices { notice.suits(@carrier) }
}

pub data Release { reviewer: Text, at: Moment }
pub Release is Json

pub data Withdrawal { member: Text, at: Moment }
pub Withdrawal is Json

pub type Stage =
  | draft
  | prepared(Prepared)
  | released(Prepared, Release)
  | withdrawn(Prepared, Release, Withdrawal)
  | closed(Prepared, Release, Withdrawal?, Outcome)

// A stage without what it holds.
pub type Status = draft | prepared | released | withdrawn | closed

// A follow-up has no file of its own. It has what's left of the `first` run's, after the one that
// it `follows` was closed.
pub data Origin { first: Text, follows: Text }

// The revision goes up whenever the brief, the recipients or the plan changes.
pub data Run {
  author: Text,
  brief: Brief,
  recipients: Size = 0,
  revision: Int = 1,
  stage: Stage = :draft,
  origin: Origin? = none,
  followed_by: Text? = none,
}

// Given this run's id, returns that of the run that its file was uploaded to.
pub fn Run.first_id(self, id: Str) -> Text {
  if @origin is some(origin) { origin.first } else { id }
}

pub fn Run.status(self) -> Status {
  claim result.name == @stage.name

  match @stage {
    :draft => :draft
    :prepared(_) => :prepared
    :released(_, _) => :released
    :withdrawn(_, _, _) => :withdrawn
    :closed(_, _, _, _) => :closed
  }
}

pub fn Run.prepared(self) -> Prepared? {
  match @stage {
    :draft => none
    :prepared(prepared)
      | :released(prepared, _)
      | :withdrawn(prepared, _, _)
      | :closed(prepared, _, _, _) => prepared
  }
}

// A run keeps its release through every later stage.
pub fn Run.release(self) -> Release? {
  match @stage {
    :draft | :prepared(_) => none
    :released(_, release) | :withdrawn(_, release, _) | :closed(_, release, _, _) => release
  }
}

pub fn Run.withdrawal(self) -> Withdrawal? {
  match @stage {
    :draft | :prepared(_) | :released(_, _) => none
    :withdrawn(_, _, withdrawal) => withdrawal
    :closed(_, _, withdrawal, _) => withdrawal
  }
}

pub fn Run.outcome(self) -> Outcome? {
  if @stage is :closed(_, _, _, outcome) { outcome } else { none }
}

// Returns the run's plan if it may be released, and otherwise fails with 409. `revision` is the one
// that the reviewer inspected, and `carrier` has the carrier's tables as they are now.
pub fn Run.check_release(self, revision: Int, carrier: Carrier, now: Moment) -> Prepared {
  // The reviewer saw this very plan, its prices still stand, and none of its times has passed.
  claim succeeds
    == (@stage is :prepared(plan)
      and revision == @revision
      and plan.carrier == carrier
      and plan.summary.first_send_at is some(first)
      and now <= first)

  claim if succeeds { @stage == :prepared(result) }

  @check_unreleased()
  :prepared(prepared) = @stage else fail not_prepared()
  if revision != @revision {
    fail error.conflict(
      "the run is now at revision {@revision}, so inspect that",
      code: "run_changed",
    )
  }

  if prepared.carrier != carrier {
    fail error.conflict(
      "the carrier's tables have changed, so prepare the run again",
      code: "carrier_changed",
    )
  }

  first_send_at = prepared.summary.first_send_at
    else fail error.conflict("the run has no notice to send", code: "nothing_to_send")

  if now > first_send_at {
    fail error.conflict(
      "the first notice was due at {first_send_at}, so the run needs a later start",
      code: "start_passed",
    )
  }

  prepared
}

pub fn not_prepared() -> error.Error {
  error.conflict("the run isn't prepared", code: "not_prepared")
}

pub fn Run.check_unreleased(self) {
  if @release() is not none {
    fail error.conflict("the run has been released", code: "released")
  }
}

// Fails with 409 unless the run is released, and hasn't been stopped since.
pub fn Run.check_sendable(self) -> (Prepared, Release) {
  match @stage {
    :draft | :prepared(_) => fail error.conflict("the run isn't released", code: "not_released")
    :released(prepared, release) => (prepared, release)
    :withdrawn(_, _, _) => fail error.conflict("the run has been withdrawn", code: "withdrawn")
    :closed(_, _, _, _) => fail error.conflict("the run has been closed", code: "closed")
  }
}

// Fails with 409 unless the run is released or withdrawn.
pub fn Run.check_closable(self) -> (Prepared, Release) {
  if @stage is :withdrawn(prepared, release, _) { (prepared, release) } else { @check_sendable() }
}

pub fn Run.check_closed(self) -> Outcome {
  @outcome() else fail error.conflict("the run isn't closed", code: "not_closed")
}

// A row that was an exception wasn't sent either.
pub fn Run.needs_follow_up(self) -> Bool {
  @outcome() is some(outcome) and outcome.sent.notices < @recipients and @followed_by is none
}

// Returns a draft for the rows that this run didn't send, or fails with 409.
pub fn Run.follow_up(self, id: Str, starts_at: Moment, deadline: Moment) -> Run {
  claim succeeds == @needs_follow_up()

  outcome = @check_closed()
  if @followed_by is not none {
    fail error.conflict("the run already has a follow-up", code: "followed_up")
  }

  recipients = @recipients - outcome.sent.notices
  if recipients == 0 {
    fail error.conflict("all of its rows were sent", code: "nothing_left")
  }

  Run {
    author: @author,
    brief: Brief { ..@brief, starts_at, deadline },
    recipients,
    origin: Origin { first: @first_id(id), follows: id },
    followed_by: none,
  }
}

pub fn Run.check_has_own_file(self) {
  if @origin is not none {
    fail error.conflict("a follow-up's recipients can't be replaced", code: "is_follow_up")
  }
}
