// Turns a sender's report into what a run sent, and what it gives back.
import error
import json { Json }
import server/store
import ./plans { Notice, Plan }
import ./shares { Length }
import ./summaries { HourTotal, Summary, Total }

part proofs/outcomes

// `given_back` is what the unsent notices had booked.
pub data Outcome { sent: Total, unsent: Total, given_back: List<HourTotal> = [] }
pub Outcome is Json { skip given_back }
pub Outcome is store.Row

pub fn Outcome.adds_up_to(self, quote: Total) -> Bool {
  @sent.notices.checked_add(@unsent.notices) == quote.notices
    and @sent.segments.checked_add(@unsent.segments) == quote.segments
    and @sent.cost.units.checked_add(@unsent.cost.units) == quote.cost.units
}

pub spec fn are_rows_of(rows: Set<Size>, run_id: Str, notices: [Notice], ids: [Text]) -> Bool {
  rows.size == ids.size
    and every id in ids {
      any notice in notices { id == "{run_id}-{notice.row}" and rows.has(notice.row) }
    }
    and every row in rows { ids.has("{run_id}-{row}") }
}

// Returns the rows of the notices that have these ids, or fails with 400. The refusal mustn't tell
// a row that's an exception from one that doesn't exist.
pub fn reported_rows(run_id: Str, notices: [Notice], ids: [Text]) -> Set<Size> {
  // Each id is a notice's, no id comes twice, and the rows are just those that the ids name.
  claim if succeeds { are_rows_of(result, run_id, notices, ids) }

  var row_by_id = Map<Text, Size>(), rows = Set<Size>()
  for notice in notices {
    invariant every id, row in row_by_id {
      id == "{run_id}-{row}" and any it in notices { it.row == row }
    }

    row_by_id[notice.id_in(run_id)] = notice.row
  }

  for at, id in ids {
    invariant are_rows_of(rows, run_id, notices, ids[..at])

    row = row_by_id.get(id)
      else fail error.bad_request("sent[{at}] isn't a notice of this run", code: "unknown_notice")
    error.check(not rows.has(row), "sent[{at}] is repeated", code: "repeated_notice")
    rows.add(row)
  }

  rows
}

spec fn is_total_of(total: Total, notices: [Notice]) -> Bool {
  total.notices == notices.size
    and total.segments == segments_in(notices)
    and total.cost.units == cost_of(notices)
}

spec fn segments_in(notices: [Notice]) -> Int { notices.sum(notice => notice.segments.size) }

spec fn cost_of(notices: [Notice]) -> Int {
  notices.sum(notice => { notice.segments.sum(_ => notice.price_per_segment.units) })
}

// Each notice is in just one of the totals, and what stays booked is just the sent ones.
pub spec fn Outcome.describes(
  self,
  summary: Summary,
  notices: [Notice],
  sent_rows: Set<Size>,
) -> Bool {
  opaque
  sent = notices.filter(notice => sent_rows.has(notice.row))
  is_total_of(@sent, sent)
    and is_total_of(@unsent, notices.filter(notice => not sent_rows.has(notice.row)))
    and every hour: Moment {
      every minutes: Length {
        summaries.load(summary.by_hour, hour, minutes) - summaries.load(@given_back, hour, minutes)
          == summaries.scheduled_in(sent, hour, minutes)
      }
    }
}

// `summary` is the one that the notices were released with.
pub fn settle(summary: Summary, notices: [Notice], sent_rows: Set<Size>) -> Outcome {
  claim every plan: Plan {
    if summary.describes(plan) and identical(plan.notices, notices) {
      result.describes(summary, notices, sent_rows) and result.adds_up_to(summary.quote)
    }
  }

  claim if notices.all(notice => notice.segments.size > 0) {
    summaries.are_bookable(result.given_back)
  }

  sent = notices.filter(notice => sent_rows.has(notice.row))
  unsent = notices.filter(notice => not sent_rows.has(notice.row))
  prove are_parts_of(sent, unsent, notices) by { filters_add_up(notices, sent_rows) }
  given_back = as_booked(summaries.totals_by_hour(unsent), summary)
  prove every hour: Moment {
    every minutes: Length {
      booked = summaries.load(summary.by_hour, hour, minutes)
      if booked == summaries.scheduled_in(notices, hour, minutes) {
        booked - summaries.load(given_back, hour, minutes)
          == summaries.scheduled_in(sent, hour, minutes)
      }
    }
  }

  Outcome { sent: summaries.total_of(sent), unsent: summaries.total_of(unsent), given_back }
}

// A run that was prepared before shares were counted has booked none, however short its windows
// are. Giving those back would free other runs' shares.
fn as_booked(hours: [HourTotal], summary: Summary) -> List<HourTotal> {
  claim if summaries.are_bookable(hours) { summaries.are_bookable(result) }
  claim every hour: Moment {
    every minutes: Length {
      summaries.load(result, hour, minutes) == summaries.load(hours, hour, minutes)
        or summaries.load(result, hour, minutes)
          == 0
          == summaries.load(summary.by_hour, hour, minutes)
    }
  }

  if summary.by_hour.any(it => not it.in_short_windows.is_empty()) { return hours }
  hours.map(it => HourTotal { ..it, in_short_windows: [] })
}
