// Books a carrier's hours as runs are released, and gives them back as runs are closed.
part of state

// What was sent through a carrier, or still might be, in the hour that begins at `hour`.
fn State.booked_in(self, carrier: Str, hour: Moment) -> Booking {
  @booked.get((carrier, hour)) else unbooked
}

spec fn booking(
  booked: store.Table<(Text, Moment), Booking>,
  carrier: Text,
  hour: Moment,
  minutes: Length,
) -> Int {
  if booked.row((carrier, hour)) is some(it) { it.within[minutes] } else { 0 }
}

// Returns what the run's carrier can still take in that hour.
fn State.room_for(self, run: Run, hour: Moment) -> Room {
  @booked_in(run.brief.carrier, hour).room(@carrier_of(run).segments_per_hour)
}

// Returns the room in each UTC hour that the period touches.
pub fn State.room_by_hour(self, run: Run, period: Span) -> List<Room> {
  claim result.size == (period.until + 59) / 60 - period.from / 60
  claim every at, free in result {
    hour = Moment.from_seconds((period.from / 60 + at) * 3600)
    @carriers.row(run.brief.carrier) is some(carrier) and every minutes: Length {
      taken = booking(@booked, run.brief.carrier, hour, minutes)
      free[minutes] == max(share(carrier.segments_per_hour, minutes) - taken, 0)
    }
  }

  period.hours().map(hour => @room_for(run, hour))
}

// Just these hours have been added to the `earlier` bookings, and no count has grown past its
// share.
spec fn State.has_booked(
  self,
  earlier: store.Table<(Text, Moment), Booking>,
  carrier: Text,
  hours: [HourTotal],
) -> Bool {
  every name: Text {
    every hour: Moment {
      if name == carrier and any it in hours { it.hour == hour } {
        @booked.row((name, hour)) is some(now)
          and @carriers.row(name) is some(tables)
          and now.within[60] > booking(earlier, name, hour, 60)
          and every minutes: Length {
            added = summaries.load(hours, hour, minutes)
            now.within[minutes] == booking(earlier, name, hour, minutes) + added
              and (added == 0
                or (added > 0 and now.within[minutes] <= share(tables.segments_per_hour, minutes)))
          }
      } else {
        identical(@booked.row((name, hour)), earlier.row((name, hour)))
      }
    }
  }
}

// Takes a run's part of each hour, or fails with 409 if other runs have taken it first.
pub fn State.book(edit self, run: Run, hours: [HourTotal]) {
  claim if succeeds and summaries.are_bookable(hours) {
    @has_booked(old @booked, run.brief.carrier, hours)
  }

  for at, scheduled in hours {
    invariant if summaries.are_bookable(hours) {
      @has_booked(old @booked, run.brief.carrier, hours[..at])
    }

    free = @room_for(run, scheduled.hour)
    if any minutes in 0..=60 { scheduled.within(minutes) > free[minutes] } {
      fail error.conflict(
        "other runs have taken its room in the hour from {scheduled.hour}, so prepare this one again",
        code: "capacity_taken",
      )
    }

    @booked.put(
      (run.brief.carrier, scheduled.hour),
      plus(@booked_in(run.brief.carrier, scheduled.hour), scheduled),
    )
  }
}

fn plus(earlier: Booking, scheduled: HourTotal) -> Booking {
  claim every minutes: Length {
    result.within[minutes] == earlier.within[minutes] + scheduled.within(minutes)
  }

  var total = unbooked
  for minutes, taken in earlier.within { total.within[minutes] = taken + scheduled.within(minutes) }
  total
}

// Just these hours have been taken from the `earlier` bookings.
spec fn State.has_given_back(
  self,
  earlier: store.Table<(Text, Moment), Booking>,
  carrier: Text,
  hours: [HourTotal],
) -> Bool {
  every name: Text {
    every hour: Moment {
      if name == carrier and any it in hours { it.hour == hour } {
        @booked.row((name, hour)) is some(now) and every minutes: Length {
          freed = summaries.load(hours, hour, minutes)
          freed >= 0 and now.within[minutes] == booking(earlier, name, hour, minutes) - freed
        }
      } else {
        identical(@booked.row((name, hour)), earlier.row((name, hour)))
      }
    }
  }
}

// Frees a part of what the run has booked.
pub fn State.give_back(edit self, run: Run, hours: [HourTotal]) {
  claim if summaries.are_bookable(hours) { @has_given_back(old @booked, run.brief.carrier, hours) }

  for at, unsent in hours {
    invariant if summaries.are_bookable(hours) {
      @has_given_back(old @booked, run.brief.carrier, hours[..at])
    }

    @booked.put(
      (run.brief.carrier, unsent.hour),
      minus(@booked_in(run.brief.carrier, unsent.hour), unsent),
    )
  }
}

fn minus(earlier: Booking, unsent: HourTotal) -> Booking {
  claim every minutes: Length {
    result.within[minutes] == earlier.within[minutes] - unsent.within(minutes)
  }

  var total = unbooked
  for minutes, taken in earlier.within { total.within[minutes] = taken - unsent.within(minutes) }
  total
}
