import tzdata
import ./samples { hours, span }

fn locality(zone_name: Str, take quiet_hours: List<QuietHours>) -> Locality {
  Locality { zone: Frozen.of(tzdata.load(zone_name) else panic("that's a zone")), quiet_hours }
}

fn quiet_in(zone_name: Str, take quiet_hours: List<QuietHours>) -> QuietTimes {
  QuietTimes { localities: [locality(zone_name, quiet_hours)] }
}

fn shown(windows: [Span]) -> Text {
  windows
    .map(
      window => zone.format("%H:%M-", moment(window.from))
        + zone.format("%H:%M", moment(window.until))
    )
    .join(" ")
}

test "a night's quiet hours are in the recipient's own time" {
  new_york = quiet_in("America/New_York", [hours("21:00", "08:00")])
  night = span("2027-03-02T00:20:00Z", "2027-03-02T14:10:00Z")
  expect shown(new_york.windows(night)) == "00:20-01:00 01:00-02:00 13:00-14:00 14:00-14:10"
}

test "a zone that's off the hour gets part of an hour" {
  kathmandu = quiet_in("Asia/Kathmandu", [hours("21:00", "08:00")])
  night = span("2027-03-01T15:00:00Z", "2027-03-02T03:00:00Z")
  expect shown(kathmandu.windows(night)) == "15:00-15:15 02:15-03:00"
}

test "quiet hours follow the clocks when they change" {
  spring = span("2027-03-14T02:00:00Z", "2027-03-14T13:00:00Z")
  expect shown(quiet_in("America/New_York", [hours("21:00", "08:00")]).windows(spring))
    == "12:00-13:00"

  // The clocks show 01:00 to 01:30 twice on this night.
  autumn = span("2027-11-07T05:00:00Z", "2027-11-07T07:00:00Z")
  expect shown(quiet_in("America/New_York", [hours("22:00", "01:30")]).windows(autumn))
    == "05:30-06:00 06:30-07:00"
}

test "quiet hours that cover the day between them leave no window" {
  always_quiet = quiet_in("UTC", [hours("21:00", "08:00"), hours("08:00", "21:00")])
  expect always_quiet.windows(span("2027-03-01T00:00:00Z", "2027-03-03T00:00:00Z")).is_empty()
}

test "equal times and odd seconds are refused" {
  expect json.try_decode<QuietHours>(`{"from":"21:00","until":"08:00"}`) == hours("21:00", "08:00")
  expect json.try_decode<QuietHours>(`{"from":"21:00","until":"21:00"}`) is none
  expect json.try_decode<QuietHours>(`{"from":"21:00:30","until":"08:00"}`) is none
}

type MinuteOfDay = Int where 0 <= it < 1440
type DayOfYear = Int where 0 <= it < 365

test "an hour has a window just if the local clock shows a time that isn't quiet" (
  zone_number: u16,
  day: DayOfYear,
  from: MinuteOfDay,
  until: MinuteOfDay,
) {
  if from == until { return }
  (begins, ends) = (
    TimeOfDay.from_ms_since_midnight(from * 60_000),
    TimeOfDay.from_ms_since_midnight(until * 60_000),
  )
  names = tzdata.names()
  place = quiet_in(names[zone_number % names.size], [QuietHours { from: begins, until: ends }])
  first = span("2027-01-01T00:00:00Z", "2028-01-01T00:00:00Z").from + day * 1440
  windows = place.windows(Span { from: first, until: first + 1440 })
  for minute in first..first + 1440 {
    clock = place.localities[0].zone.to_local(moment(minute) + 59s).time
    is_quiet = if begins < ends { begins <= clock < ends } else { not (ends <= clock < begins) }
    if is_quiet {
      expect not windows.any(window => window.from <= minute < window.until)
    } else {
      expect windows.count(window => window.hour() == minute / 60) == 1
    }
  }
}

test "a phone is quiet just when one of its localities is, even as their clocks change" (
  drawn: [(u16, MinuteOfDay, MinuteOfDay); 3],
) {
  names = ["America/New_York", "Europe/London", "Australia/Lord_Howe", "America/Santiago"]
  localities = drawn.filter(it => it.1 != it.2).map(((zone_number, from, until)) => {
    own = QuietHours {
      from: TimeOfDay.from_ms_since_midnight(from * 60_000),
      until: TimeOfDay.from_ms_since_midnight(until * 60_000),
    }

    locality(names[zone_number % names.size], [hours("01:30", "02:15"), own])
  })

  for changing in localities {
    change = changing.zone.next_change(samples.at("2027-01-01T00:00:00Z")) else panic("they all do")
    period = Span { from: change.seconds() / 60 - 1440, until: change.seconds() / 60 + 1440 }
    expect QuietTimes { localities }.quiet_minutes(period)
      == List.filled_by(2880, at => localities.any(it => it.is_quiet(period.from + at)))
  }
}

// The claims read the clock only as each minute begins, and this is why that's enough.
test "every zone's clocks change on a whole minute, and by whole minutes" {
  for name in tzdata.names() {
    place = locality(name, []).zone
    var change = samples.at("2027-01-01T00:00:00Z")
    while change < samples.at("2127-01-01T00:00:00Z") {
      expect change.ms() % 60_000 == 0 and place.offset_at(change).seconds % 60 == 0
      change = place.next_change(change) else break
    }
  }
}

test "summer time still applies centuries from now" {
  summer = span("2527-07-01T00:00:00Z", "2527-07-01T13:00:00Z")
  expect shown(quiet_in("America/New_York", [hours("21:00", "08:00")]).windows(summer))
    == "00:00-01:00 12:00-13:00"
}
