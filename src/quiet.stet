// Quiet hours, and the windows between them in which a notice may be sent.
import json { Json }
import time { TimeOfDay }
import zone { Zone }

part proofs/quiet

// Minutes since 1970 in UTC, up to the end of the year 9999. Clocks only change on a whole minute.
pub type Minute = Int where 0 <= it <= 4_223_371_679

pub fn moment(minute: Minute) -> Moment { Moment.from_seconds(minute * 60) }

// `until` isn't included.
pub data Span { from: Minute, until: Minute }

pub fn Span.minutes(self) -> Int { @until - @from }

// The UTC hour that the span begins in, counted from 1970.
pub fn Span.hour(self) -> Int { @from / 60 }

// Returns when each UTC hour that the span touches begins.
pub fn Span.hours(self) -> List<Moment> {
  List.filled_by(@until.ceil_div(60) - @hour(), at => moment((@hour() + at) * 60))
}

const minutes_per_day = 1440

pub type ClockTime = TimeOfDay where it.second == 0 and it.ms == 0, "has to be a whole minute"

fn minute_of_day(time: TimeOfDay) -> Int { time.hour * 60 + time.minute }

// Local times, which may run past midnight. It's quiet at `from`, and no longer at `until`. Equal
// times could mean always or never, so they're refused.
pub data QuietHours { from: ClockTime, until: ClockTime } where from != until
pub QuietHours is Json

fn QuietHours.covers(self, local_minute: Int) -> Bool {
  require 0 <= local_minute < minutes_per_day

  // It's quiet if less time has passed since the quiet hours last began than they last for.
  claim result
    == ((local_minute - minute_of_day(@from)).floor_mod(minutes_per_day)
      < (minute_of_day(@until) - minute_of_day(@from)).floor_mod(minutes_per_day))

  (from, until) = (minute_of_day(@from), minute_of_day(@until))
  if from < until {
    from <= local_minute < until
  } else {
    local_minute >= from or local_minute < until
  }
}

// Returns the minutes until the quiet hours next begin or end.
fn QuietHours.minutes_to_turn(self, local_minute: Int) -> Int {
  require 0 <= local_minute < minutes_per_day

  claim 0 < result < minutes_per_day

  next = if @covers(local_minute) { @until } else { @from }
  (minute_of_day(next) - local_minute).floor_mod(minutes_per_day)
}

// Where a row says that its recipient is, and the quiet hours that apply there.
pub data Locality { zone: Frozen<Zone>, quiet_hours: List<QuietHours> }

// The time on the zone's clocks as a minute begins, in milliseconds since midnight.
spec fn clock_reading(place: Zone, minute: Minute) -> Int {
  offset = place.offset_at(Moment.from_seconds(minute * 60))
  (minute * 60_000 + offset.seconds * 1000).floor_mod(86_400_000)
}

// That's the library's local time too, up to the end of 9999, after which the library clamps it.
pub proof fn clock_reading_is_local_time(place: Zone, minute: Minute) {
  require minute * 60_000 + place.offset_at(Moment.from_seconds(minute * 60)).seconds * 1000
    <= time.max_millis
  claim clock_reading(place, minute)
    == place.to_local(Moment.from_seconds(minute * 60)).time.ms_since_midnight()
}

// What the claims mean by quiet. It shares none of `is_quiet`'s helpers, so that it can check them.
pub spec fn Locality.shows_quiet_time(self, minute: Minute) -> Bool {
  opaque
  clock = clock_reading(@zone, minute)
  any hours in @quiet_hours {
    (from, until) = (hours.from.ms_since_midnight(), hours.until.ms_since_midnight())
    if from < until { from <= clock < until } else { not (until <= clock < from) }
  }
}

fn Locality.is_quiet(self, minute: Minute) -> Bool {
  claim result == @shows_quiet_time(minute)

  local_minute = @local_minute(minute)
  @quiet_hours.any(hours => hours.covers(local_minute))
}

fn Locality.local_minute(self, minute: Minute) -> Int {
  local_seconds = minute * 60 + @zone.offset_at(moment(minute)).seconds
  local_seconds.floor_div(60).floor_mod(minutes_per_day)
}

// Returns when the clocks next change, or some quiet hours begin or end, or else the span's end.
fn Locality.next_turn(self, span: Span) -> Minute {
  require span.from < span.until

  claim span.from < result <= span.until
  claim every minute in span.from..result {
    @shows_quiet_time(minute) == @shows_quiet_time(span.from)
  }

  var turn = Int(span.until)
  if @zone.next_change(moment(span.from)) is some(change) {
    turn = min(turn, change.micros().ceil_div(60_000_000))
  }

  local_minute = @local_minute(span.from)
  for hours in @quiet_hours {
    turn = min(turn, span.from + hours.minutes_to_turn(local_minute))
  }

  prove every minute in span.from..turn {
    @shows_quiet_time(minute) == @shows_quiet_time(span.from)
  } by {
    is_steady(self, span.from, minute)
  }

  turn
}

// A phone is quiet whenever any of its rows' localities is.
pub data QuietTimes { localities: List<Locality> }

pub spec fn QuietTimes.include(self, minute: Minute) -> Bool {
  opaque
  any locality in @localities { locality.shows_quiet_time(minute) }
}

// Returns whether each minute of the period is quiet. A phone may have a locality for every row of
// the file, so this doesn't read each one's clock at each minute.
fn QuietTimes.quiet_minutes(self, period: Span) -> List<Bool> {
  claim result.size == period.until - period.from
  claim every minute in period.from..period.until {
    result[minute - period.from] == @include(minute)
  }

  var is_quiet = List.filled(period.until - period.from, false)
  for at, locality in @localities {
    // A minute is marked just if it's quiet in one of the localities so far.
    invariant every minute in period.from..period.until {
      is_quiet[minute - period.from] == any it in @localities[..at] { it.shows_quiet_time(minute) }
    }

    locality.mark_quiet_minutes(period, edit is_quiet)
  }

  is_quiet
}

fn Locality.mark_quiet_minutes(self, period: Span, edit is_quiet: [Bool]) {
  require is_quiet.size == period.until - period.from

  claim every minute in period.from..period.until {
    is_quiet[minute - period.from]
      == ((old is_quiet)[minute - period.from] or @shows_quiet_time(minute))
  }

  var from = period.from
  while from < period.until {
    invariant every minute in period.from..period.until {
      is_quiet[minute - period.from]
        == ((old is_quiet)[minute - period.from] or (minute < from and @shows_quiet_time(minute)))
    }

    until = @next_turn(Span { from, until: period.until })
    if @is_quiet(from) { is_quiet[from - period.from..until - period.from].fill(true) }
    from = until
  }
}

// A window lies inside the period and inside one UTC hour, and none of its minutes is quiet.
pub spec fn QuietTimes.is_window(self, window: Span, period: Span) -> Bool {
  period.from <= window.from < window.until <= period.until
    and window.from / 60 == (window.until - 1) / 60
    and every minute in window.from..window.until { not @include(minute) }
}

// The window is all of the first stretch in its hour, and in the period, that isn't quiet.
pub spec fn QuietTimes.is_first_opening(self, window: Span, period: Span) -> Bool {
  opaque
  @is_window(window, period)
    and every minute in max(window.from / 60 * 60, period.from)..window.from { @include(minute) }
    and (window.until % 60 == 0 or window.until == period.until or @include(window.until))
}

pub spec fn QuietTimes.has_each_open_hour(self, windows: [Span], period: Span) -> Bool {
  every minute in period.from..period.until {
    @include(minute) or any window in windows { window.from / 60 == minute / 60 }
  }
}

pub spec fn QuietTimes.is_quiet_throughout(self, span: Span) -> Bool {
  every minute in span.from..span.until { @include(minute) }
}

// Returns a window for each UTC hour of the period that isn't quiet throughout, earliest first.
pub fn QuietTimes.windows(self, period: Span) -> List<Span> {
  claim every window in result { @is_window(window, period) }
  claim every window in result { @is_first_opening(window, period) }
  claim @has_each_open_hour(result, period)

  is_quiet = @quiet_minutes(period)
  var windows = List<Span>()
  for hour in period.hour()..period.until.ceil_div(60) {
    invariant every minute in period.from..min(hour * 60, period.until) {
      @include(minute) or any window in windows { window.from / 60 == minute / 60 }
    }

    in_period = Span { from: max(hour * 60, period.from), until: min(hour * 60 + 60, period.until) }
    if first_opening(in_period, minute => is_quiet[minute - period.from]) is some(window) {
      windows.push(window)
    }
  }

  windows
}

fn first_opening(span: Span, is_quiet: pure fn(Minute) -> Bool) -> Span? {
  claim if result is some(window) {
    span.from <= window.from < window.until <= span.until
      and every minute in span.from..window.from { is_quiet(minute) }
      and every minute in window.from..window.until { not is_quiet(minute) }
      and (window.until == span.until or is_quiet(window.until))
  }

  claim if result is none {
    every minute in span.from..span.until { is_quiet(minute) }
  }

  var from = span.from
  while from < span.until and is_quiet(from) { from += 1 }
  var until = from
  while until < span.until and not is_quiet(until) { until += 1 }
  if from < until { Span { from, until } } else { none }
}
