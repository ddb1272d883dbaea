// Turns a sender's report into what a run sent, and what it gives back.
import error
import json { Json }
import server/store
import ./plans { Notice }
import ./summaries { HourTotal, Summary, Total }

// `given_back` is what the unsent notices had booked.
pub data Outcome { sent: Total, unsent: Total, given_back: List<HourTotal> = [] }
pub Outcome is Json { skip given_back }
pub Outcome is store.Row

pub fn Outcome.adds_up_to(self, quote: Total) -> Bool {
  @sent.notices.checked_add(@unsent.notices) == quote.notices
    and @sent.segments.checked_add(@unsent.segments) == quote.segments
    and @sent.cost.units.checked_add(@unsent.cost.units) == quote.cost.units
}

// Returns the rows of the notices that have these ids, or fails with 400. The refusal mustn't tell
// a row that's an exception from one that doesn't exist.
pub fn reported_rows(run_id: Str, notices: [Notice], ids: [Text]) -> Set<Size> {
  row_by_id = Map.of(notices, notice => (notice.id_in(run_id), notice.row))
  var rows = Set<Size>()
  for at, id in ids {
    row = row_by_id.get(id)
      else fail error.bad_request("sent[{at}] isn't a notice of this run", code: "unknown_notice")
    error.check(not rows.has(row), "sent[{at}] is repeated", code: "repeated_notice")
    rows.add(row)
  }

  rows
}

// `summary` is the one that the notices were released with.
pub fn settle(summary: Summary, notices: [Notice], sent_rows: Set<Size>) -> Outcome {
  unsent = notices.filter(notice => not sent_rows.has(notice.row))
  Outcome {
    sent: summaries.total_of(notices.filter(notice => sent_rows.has(notice.row))),
    unsent: summaries.total_of(unsent),
    given_back: as_booked(summaries.totals_by_hour(unsent), summary),
  }
}

// A run that was prepared before shares were counted has booked none, however short its windows
// are. Giving those back would free other runs' shares.
fn as_booked(hours: [HourTotal], summary: Summary) -> List<HourTotal> {
  if summary.by_hour.any(it => not it.in_short_windows.is_empty()) { return hours }
  hours.map(it => HourTotal { ..it, in_short_windows: [] })
}
