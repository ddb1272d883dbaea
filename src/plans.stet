// Puts the parts together: every recipient gets a scheduled notice, or else an exception.
import error
import ./carriers { Carrier }
import ./charsets { Money }
import ./exceptions { Exception, Reason }
import ./fitting { Fit, Fitted, Fitter, Unfit }
import ./quiet { Span }
import ./recipients { Recipient, Roster }
import ./schedule { Demand }
import ./shares { Room }
import ./templates

// These keep a plan small enough to be saved in one change.
const max_text_bytes = 32 << 20
const max_segments = 1_000_000

pub data Notice {
  row: Size,
  phone: Text,
  window: Span,
  segments: List<Text>,
  character_set: Text,
  price_per_segment: Money,
  forced_by: Char?,   // the first character that the carrier's first set lacks
  version: Size,      // of the template, where 0 is the full wording
  full_cost: Money?,  // without shortening, if it could be sent that way
}

pub fn Notice.id_in(self, run_id: Str) -> Text { "{run_id}-{@row}" }
pub fn Notice.cost(self) -> Money { @price_per_segment * @segments.size }
pub fn Notice.send_at(self) -> Moment { quiet.moment(@window.from) }
pub fn Notice.send_before(self) -> Moment { quiet.moment(@window.until) }

// The notices are in order of sending, and the exceptions in the order of the file.
pub data Plan { notices: List<Notice>, exceptions: List<Exception> }

pub spec fn Plan.count_row(self, row: Int) -> Int {
  @notices.count(it => it.row == row) + @exceptions.count(it => it.row == row)
}

// The notice goes to the recipient's phone, and spells out one of the template's versions with the
// recipient's own values.
spec fn Notice.is_for(self, recipient: Recipient, fitter: Fitter) -> Bool {
  @row == recipient.row
    and @phone == recipient.phone
    and @version < fitter.template.versions.size
    and @segments.flat_map(segment => segment.bytes)
      == templates.spelled(fitter.template.versions[@version].pieces, recipient.values)
}

// The set that the notice names is one of the carrier's, can send its segments, and has its price.
pub spec fn Notice.suits(self, carrier: Carrier) -> Bool {
  @segments.size <= carrier.max_segments and any set in carrier.character_sets {
    set.name == @character_set
      and set.price_per_segment == @price_per_segment
      and set.can_send(@segments)
  }
}

spec fn Notice.is_cheapest(self, recipient: Recipient, fitter: Fitter) -> Bool {
  any fit: Fit {
    fitter.is_cheapest(fit, recipient.values)
      and fit.version == @version
      and fit.cost.units == @segments.size * @price_per_segment.units
  }
}

spec fn Notice.is_well_timed(self, recipient: Recipient, roster: Roster, period: Span) -> Bool {
  roster.phones.times_of(recipient.phone) is some(times) and times.is_window(@window, period)
}

// The segments that are scheduled in a UTC hour, in windows that last `minutes` or less.
pub spec fn load(notices: [Notice], hour: Int, minutes: Int) -> Int {
  notices.sum(notice => {
    Span { from, until } = notice.window
    if from / 60 == hour and until - from <= minutes { notice.segments.size } else { 0 }
  })
}

// Whether `reason` is true of a recipient who was left out. `taken` gives the plan's `load`.
spec fn is_true_reason(
  reason: Reason,
  recipient: Recipient,
  roster: Roster,
  fitter: Fitter,
  period: Span,
  room: [Room],
  taken: fn(Int, Int) -> Int,
) -> Bool {
  match reason {
    :unsupported_character => fitter.lacks_a_character(recipient.values)
    :too_long => not fitter.lacks_a_character(recipient.values)
      and fitter.nothing_beats(none, recipient.values)
    :quiet_until_deadline =>
      roster.phones.times_of(recipient.phone) is some(times) and times.is_quiet_throughout(period)
    :no_capacity_before_deadline => roster.phones.times_of(recipient.phone) is some(times)
      and any fit: Fit {
        fitter.is_cheapest(fit, recipient.values)
          and schedule.is_crowded_out(times, fit.segments.size, period, room, taken)
      }

    // These are for rows that aren't recipients.
    :invalid_phone | :unknown_time_zone | :invalid_quiet_hours | :blank_field | :duplicate_row =>
      false
  }
}

// The exception was found as the file was read, or else it names a recipient and a true reason.
pub spec fn is_justified(
  listed: Exception,
  roster: Roster,
  fitter: Fitter,
  period: Span,
  room: [Room],
  taken: fn(Int, Int) -> Int,
) -> Bool {
  roster.exceptions.has(listed) or any recipient in roster.recipients {
    listed.row == recipient.row
      and listed.phone == recipient.phone
      and is_true_reason(listed.reason, recipient, roster, fitter, period, room, taken)
  }
}

// `room` has the segments that the carrier can still take in each hour of the period.
pub fn make(roster: Roster, fitter: Fitter, period: Span, room: [Room]) -> Plan {
  // There's one notice or one exception for each row.
  claim if succeeds {
    result.notices.size + result.exceptions.size == roster.recipients.size + roster.exceptions.size
  }

  // No row is lost, and none is repeated.
  claim if succeeds {
    every row: Int { result.count_row(row) == roster.count_row(row) }
  }

  claim if succeeds {
    every notice in result.notices {
      any recipient in roster.recipients {
        notice.is_for(recipient, fitter)
          and notice.is_cheapest(recipient, fitter)
          and notice.is_well_timed(recipient, roster, period)
      }
    }
  }

  claim if succeeds {
    every notice in result.notices { notice.suits(fitter.carrier) }
  }

  claim if succeeds {
    every at, free in room {
      every minutes in 0..=60 {
        load(result.notices, period.hour() + at, minutes) <= free[minutes]
      }
    }
  }

  claim if succeeds {
    every listed in result.exceptions {
      is_justified(
        listed,
        roster,
        fitter,
        period,
        room,
        (hour, minutes) => load(result.notices, hour, minutes),
      )
    }
  }

  var exceptions = copy roster.exceptions
  worded = fit_all(roster, fitter, edit exceptions)
  demands = worded.map(it => it.demand)
  slots = schedule.arrange(demands, roster.phones.quiet_times, period, room)

  var notices = List<Notice>()
  for at, each in worded {
    invariant notices.size + exceptions.size + worded.size - at
      == roster.recipients.size + roster.exceptions.size
    invariant every row: Int {
      notices.count(it => it.row == row)
          + exceptions.count(it => it.row == row)
          + worded[at..].count(it => it.row_in(roster) == row)
        == roster.count_row(row)
    }

    invariant every notice in notices {
      any recipient in roster.recipients {
        notice.is_for(recipient, fitter)
          and notice.is_cheapest(recipient, fitter)
          and notice.is_well_timed(recipient, roster, period)
      }
    }

    invariant every notice in notices { notice.suits(fitter.carrier) }
    invariant every listed in exceptions {
      is_justified(
        listed,
        roster,
        fitter,
        period,
        room,
        (hour, minutes) => schedule.load(slots, hour, minutes),
      )
    }

    invariant every hour: Int {
      every minutes: Int {
        load(notices, hour, minutes) == schedule.load(slots[..at], hour, minutes)
      }
    }

    recipient = roster.recipients[each.position]
    match slots[at].placement {
      :scheduled_in(window) => {
        notice = notice_for(recipient, each.fitted, fitter, window)
        prove notice.is_well_timed(recipient, roster, period)
        prove notice.suits(fitter.carrier)
        notices.push(notice)
      }
      :always_quiet => exceptions.push(exception(recipient, :quiet_until_deadline))
      :no_room => exceptions.push(exception(recipient, :no_capacity_before_deadline))
    }
  }

  notices.sort_by(notice => notice.window.from)
  exceptions.sort_by(it => it.row)
  Plan { notices, exceptions }
}

// A notice that has its words, for the recipient at `position`, and still needs a time.
data Worded { position: Size, fitted: Fitted, demand: Demand }

spec fn Worded.row_in(self, roster: Roster) -> Int { roster.recipients.get(@position)?.row else -1 }

spec fn Worded.is_right(self, roster: Roster, fitter: Fitter) -> Bool {
  @position < roster.recipients.size
    and fitter.is_cheapest(@fitted.best, roster.recipients[@position].values)
    and roster.phones.positions.get(roster.recipients[@position].phone) == @demand.quiet_times
    and @demand.segments == @fitted.best.segments.size
}

spec fn is_unfit(listed: Exception, roster: Roster, fitter: Fitter) -> Bool {
  any recipient in roster.recipients {
    listed.row == recipient.row
      and listed.phone == recipient.phone
      and fitter.nothing_beats(none, recipient.values)
      and listed.reason
        == if fitter.lacks_a_character(recipient.values) {
          Reason.unsupported_character
        } else {
          :too_long
        }
  }
}

fn fit_all(roster: Roster, fitter: Fitter, edit exceptions: List<Exception>) -> List<Worded> {
  claim if succeeds {
    result.size + exceptions.size == roster.recipients.size + old exceptions.size
  }

  claim if succeeds {
    every row: Int {
      result.count(it => it.row_in(roster) == row) + exceptions.count(it => it.row == row)
        == roster.recipients.count(it => it.row == row)
          + (old exceptions).count(it => it.row == row)
    }
  }

  claim if succeeds {
    every each in result { each.is_right(roster, fitter) }
  }

  claim if succeeds {
    every listed in exceptions {
      (old exceptions).has(listed) or is_unfit(listed, roster, fitter)
    }
  }

  var worded = List<Worded>(), text_bytes = 0, segment_count = 0
  for position, recipient in roster.recipients {
    invariant every row: Int {
      worded.count(it => it.row_in(roster) == row) + exceptions.count(it => it.row == row)
        == roster.recipients[..position].count(it => it.row == row)
          + (old exceptions).count(it => it.row == row)
    }

    fitted = fitter.fit(recipient.values) catch unfit {
      exceptions.push(exception(recipient, reason_for(unfit)))
      continue
    }

    text_bytes += fitted.best.segments.sum(segment => segment.size)
    segment_count += fitted.best.segments.size
    if text_bytes > max_text_bytes or segment_count > max_segments {
      fail error.conflict(
        "a run has at most {max_segments} segments and {max_text_bytes} bytes of text, so split this one",
        code: "run_too_large",
      )
    }

    demand = Demand {
      quiet_times: roster.phones.positions[recipient.phone],
      segments: fitted.best.segments.size,
    }

    worded.push(Worded { position, fitted, demand })
  }

  worded
}

table reason_for(unfit: Unfit) -> Reason {
  :unsupported_character => :unsupported_character
  :too_long              => :too_long
}

fn exception(recipient: Recipient, reason: Reason) -> Exception {
  Exception { row: recipient.row, phone: recipient.phone, reason }
}

fn notice_for(recipient: Recipient, fitted: Fitted, fitter: Fitter, window: Span) -> Notice {
  best = fitted.best
  set = fitter.encodings[best.encoding].set
  Notice {
    row: recipient.row,
    phone: recipient.phone,
    window,
    segments: best.segments,
    character_set: set.name,
    price_per_segment: set.price_per_segment,
    forced_by: best.segments.join("").chars
      .first_where(character => not fitter.encodings[0].has(character)),
    version: best.version,
    full_cost: fitted.full_cost,
  }
}
