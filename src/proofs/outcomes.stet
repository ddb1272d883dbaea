// Why the sent and the unsent notices add up to all of them.
part of outcomes

spec fn are_parts_of(sent: [Notice], unsent: [Notice], all: [Notice]) -> Bool {
  sent.size + unsent.size == all.size
    and segments_in(sent) + segments_in(unsent) == segments_in(all)
    and cost_of(sent) + cost_of(unsent) == cost_of(all)
    and every hour: Moment {
      every minutes: Length {
        (kept, freed) = (
          summaries.scheduled_in(sent, hour, minutes),
          summaries.scheduled_in(unsent, hour, minutes),
        )
        kept >= 0 and freed >= 0 and kept + freed == summaries.scheduled_in(all, hour, minutes)
      }
    }
}

proof fn filters_add_up(notices: [Notice], sent_rows: Set<Size>) {
  claim are_parts_of(
    notices.filter(notice => sent_rows.has(notice.row)),
    notices.filter(notice => not sent_rows.has(notice.row)),
    notices,
  )

  if notices.size > 0 { filters_add_up(notices[..notices.size - 1], sent_rows) }
}
