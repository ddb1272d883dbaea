// Works out a run's plan and summary. The claims here are about what the author supplied, so they
// also cover how the parts are joined.
import ./carriers { Carrier }
import ./fitting { Fitter }
import ./plans { Notice, Plan }
import ./quiet { Locality, Span }
import ./recipients { Recipient, Roster, Row }
import ./runs { Brief, Prepared }
import ./shares { Room }
import ./summaries
import ./templates { Template }
import ./places

pub type Proposal {
  pub readonly plan: Plan,
  pub readonly prepared: Prepared,
  pub readonly sent: Set<Size>,  // the rows that were left out
  roster: ProofOnly<Roster>,
  fitter: ProofOnly<Fitter>,
}
  claim @prepared.is_for(@plan) and summaries.are_bookable(@prepared.summary.by_hour)

  // Nobody is sent a row's notice again.
  claim every notice in @plan.notices { not @sent.has(notice.row) }

// The notice goes to the row's phone, and is a version of the template with that row's cells.
spec fn is_worded_for(notice: Notice, row: Row, template: Template) -> Bool {
  notice.phone == row.cell("phone")
    and template.versions.get(notice.version) is some(version)
    and notice.segments.flat_map(segment => segment.bytes)
      == templates.spelled(version.pieces, template.fields.map(field => row.cell(field)))
}

// Its window is within the run's times, and in the row's zone it misses both sets of quiet hours.
spec fn is_timed_for(notice: Notice, row: Row, brief: Brief) -> Bool {
  brief.starts_at.ms()
      <= notice.window.from * 60_000
      < notice.window.until * 60_000
      <= brief.deadline.ms()
    and notice.window.from / 60 == (notice.window.until - 1) / 60
    and any locality: Locality {
      places.is_locality_of(locality, row.place(), brief.quiet_hours)
        and every minute in notice.window.from..notice.window.until {
          not locality.shows_quiet_time(minute)
        }
    }
}

proof fn suits_each_row(
  notice: Notice,
  recipient: Recipient,
  roster: Roster,
  brief: Brief,
  period: Span,
) {
  require roster.joins_each_phones_rows(brief.quiet_hours) and roster.recipients.has(recipient)
  require brief.starts_at <= quiet.moment(period.from)
    and quiet.moment(period.until) <= brief.deadline
  require roster.phones.times_of(recipient.phone) is some(times)
    and times.is_window(notice.window, period)
  claim every row in roster.rows {
    if row.counts_for(recipient.phone) { is_timed_for(notice, row, brief) }
  }
}

// `room` has the segments that the carrier can still take in each hour of the brief's period.
// `sent` has the rows of the file that earlier runs have sent.
pub fn Proposal.new(
  brief: Brief,
  file: Str,
  sent: Set<Size>,
  carrier: Carrier,
  room: [Room],
) -> Proposal {
  claim if succeeds {
    recipients.are_rows_of(result.roster.rows, file)
      and result.roster.accounts_for_its_rows(result.fitter.template.fields, sent)
      and result.roster.joins_each_phones_rows(brief.quiet_hours)
      and identical(result.fitter.template, Template(brief.template))
      and result.fitter.carrier == carrier
      and result.prepared.carrier == carrier
  }

  // Each row of the file has one notice or one exception, or neither if it has been sent.
  claim if succeeds {
    every row in result.roster.rows {
      result.plan.count_row(row.number) == if sent.has(row.number) { 0 } else { 1 }
    }
  }

  // Nobody is sent another's details, or is woken.
  claim if succeeds {
    every notice in result.plan.notices {
      any row in result.roster.rows {
        notice.row == row.number
          and is_worded_for(notice, row, result.fitter.template)
          and is_timed_for(notice, row, brief)
      }
    }
  }

  // Nor is a phone sent anything in a minute that another of its rows makes quiet.
  claim if succeeds {
    every notice in result.plan.notices {
      every row in result.roster.rows {
        if row.counts_for(notice.phone) { is_timed_for(notice, row, brief) }
      }
    }
  }

  // Nobody is left out without cause.
  claim if succeeds {
    every listed in result.plan.exceptions {
      plans.is_justified(
        listed,
        result.roster,
        result.fitter,
        brief.period(),
        room,
        (hour, minutes) => plans.load(result.plan.notices, hour, minutes),
      )
    }
  }

  claim if succeeds {
    every at, free in room {
      every minutes in 0..=60 {
        plans.load(result.plan.notices, brief.period().hour() + at, minutes) <= free[minutes]
      }
    }
  }

  template = Template(brief.template)
  roster = recipients.read(file, template.fields, brief.quiet_hours, sent)
  fitter = Fitter(template, carrier)
  period = brief.period()
  plan = plans.make(roster, fitter, period, room)
  prove every notice in plan.notices {
    every recipient in roster.recipients {
      if roster.phones.times_of(recipient.phone) is some(times)
          and times.is_window(notice.window, period) {
        every row in roster.rows {
          if row.counts_for(recipient.phone) { is_timed_for(notice, row, brief) }
        }
      }
    }
  } by {
    suits_each_row(notice, recipient, roster, brief, period)
  }

  summary = summaries.summarize(plan, brief.template, template)
  Proposal {
    plan,
    prepared: Prepared { carrier, summary },
    sent,
    roster: proof_only(roster),
    fitter: proof_only(fitter),
  }
}
