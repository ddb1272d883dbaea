// Books a carrier's hours as runs are released, and gives them back as runs are closed.
part of state

// What was sent through a carrier, or still might be, in the hour that begins at `hour`.
fn State.booked_in(self, carrier: Str, hour: Moment) -> Booking {
  @booked.get((carrier, hour)) else unbooked
}

spec fn booking(
  booked: store.Table<(Text, Moment), Booking>,
  carrier: Text,
  hour: Moment,
  minutes: Length,
) -> Int {
  if booked.row((carrier, hour)) is some(it) { it.within[minutes] } else { 0 }
}

// Returns what the run's carrier can still take in that hour.
fn State.room_for(self, run: Run, hour: Moment) -> Room {
  @booked_in(run.brief.carrier, hour).room(@carrier_of(run).segments_per_hour)
}

// Returns the room in each UTC hour that the period touches.
pub fn State.room_by_hour(self, run: Run, period: Span) -> List<Room> {
  claim result.size == (period.until + 59) / 60 - period.from / 60
  claim every at, free in result {
    hour = Moment.from_seconds((period.from / 60 + at) * 3600)
    @carriers.row(run.brief.carrier) is some(carrier) and every minutes: Length {
      taken = booking(@booked, run.brief.carrier, hour, minutes)
      free[minutes] == max(share(carrier.segments_per_hour, minutes) - taken, 0)
    }
  }

  period.hours().map(hour => @room_for(run, hour))
}

// Just these hours have been added to the `earlier` bookings, or taken from them.
spec fn State.has_adjusted(
  self,
  earlier: store.Table<(Text, Moment), Booking>,
  adjustment: Adjustment,
  carrier: Text,
  hours: [HourTotal],
) -> Bool {
  every name: Text {
    every hour: Moment {
      if name == carrier and any it in hours { it.hour == hour } {
        @booked.row((name, hour)) is some(now)
          and summaries.load(hours, hour, 60) > 0
          and every minutes: Length {
            (was, segments) =
              (booking(earlier, name, hour, minutes), summaries.load(hours, hour, minutes))
            segments >= 0
              and now.within[minutes]
                == if adjustment is :book { was + segments } else { was - segments }
          }
      } else {
        identical(@booked.row((name, hour)), earlier.row((name, hour)))
      }
    }
  }
}

fn State.adjust(edit self, adjustment: Adjustment, carrier: Str, hours: [HourTotal]) {
  claim if summaries.are_bookable(hours) { @has_adjusted(old @booked, adjustment, carrier, hours) }

  for at, total in hours {
    invariant if summaries.are_bookable(hours) {
      @has_adjusted(old @booked, adjustment, carrier, hours[..at])
    }

    @booked.put((carrier, total.hour), @booked_in(carrier, total.hour).adjusted(adjustment, total))
  }
}

// No count that these hours would add to would then be past its share.
spec fn State.has_room_for(self, carrier: Text, hours: [HourTotal]) -> Bool {
  every it in hours {
    @carriers.row(carrier) is some(tables) and every minutes: Length {
      total = booking(@booked, carrier, it.hour, minutes) + it.within(minutes)
      it.within(minutes) <= 0 or total <= share(tables.segments_per_hour, minutes)
    }
  }
}

fn State.check_room(self, run: Run, hours: [HourTotal]) {
  claim if succeeds { @has_room_for(run.brief.carrier, hours) }

  for scheduled in hours {
    free = @room_for(run, scheduled.hour)
    if any minutes in 0..=60 { scheduled.within(minutes) > free[minutes] } {
      fail error.conflict(
        "other runs have taken its room in the hour from {scheduled.hour}, so prepare this one again",
        code: "capacity_taken",
      )
    }
  }
}

// Takes a run's part of each hour, or fails with 409 if other runs have taken it first.
pub fn State.book(edit self, run: Run, hours: [HourTotal]) {
  claim if succeeds and summaries.are_bookable(hours) {
    @has_adjusted(old @booked, :book, run.brief.carrier, hours)
      and (old self).has_room_for(run.brief.carrier, hours)
  }

  @check_room(run, hours)
  @adjust(:book, run.brief.carrier, hours)
}

// Frees a part of what the run has booked.
pub fn State.give_back(edit self, run: Run, hours: [HourTotal]) {
  claim if summaries.are_bookable(hours) {
    @has_adjusted(old @booked, :give_back, run.brief.carrier, hours)
  }

  @adjust(:give_back, run.brief.carrier, hours)
}
