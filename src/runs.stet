// A run of notices, from its draft to its release.
import error
import json { Json }
import ./carriers { Carrier, CarrierName }
import ./summaries { Summary }
import ./quiet { Minute, QuietHours, Span }
import ./templates { Part, Template }

const max_days = 31

pub type Title = Text where 1 <= it.size <= 200

// What an author asks for.
pub data Brief {
  title: Title,
  carrier: CarrierName,
  template: List<Part>,
  quiet_hours: QuietHours,
  starts_at: Moment,
  deadline: Moment,
}

pub Brief is Json

// Returns the whole minutes between the start and the deadline, or fails with 400.
pub fn Brief.period(self) -> Span {
  claim if succeeds {
    @starts_at <= quiet.moment(result.from) and quiet.moment(result.until) <= @deadline
  }

  from = minute(@starts_at.round_up(1m))
  until = minute(@deadline.round_down(1m))
  error.check(from < until, "the deadline has to be at least a whole minute after the start")
  error.check(until - from <= max_days * 24 * 60, "a run lasts at most {max_days} days")
  Span { from, until }
}

fn minute(time: Moment) -> Minute {
  Minute.of(time.seconds() / 60) else fail error.bad_request("a time has to be from 1970 to 9999")
}

pub fn Brief.validate(self) {
  _ = @period()
  _ = Template(@template)
}

// A plan's summary, and the carrier's tables as they were when it was made.
pub data Prepared { carrier: Carrier, summary: Summary }

pub type Stage = draft | prepared(Prepared)

// The revision goes up whenever the brief, the recipients or the plan changes.
pub data Run {
  author: Text,
  brief: Brief,
  recipients: Size = 0,
  revision: Int = 1,
  stage: Stage = :draft,
}

pub fn Run.prepared(self) -> Prepared? {
  match @stage {
    :draft => none
    :prepared(prepared) => prepared
  }
}
