// Gives each notice a window, within the carrier's capacity for each hour and each part of one.
import ./quiet { QuietTimes, Span }
import ./shares { Room }

// A notice to be scheduled. `quiet_times` is a position in the list that's passed with it.
pub data Demand { quiet_times: Size, segments: Size }

pub type Placement = scheduled_in(Span) | always_quiet | no_room
pub data Slot { demand: Demand, placement: Placement }

// The segments that are scheduled in a UTC hour, in windows that last `minutes` or less.
pub spec fn load(slots: [Slot], hour: Int, minutes: Int) -> Int {
  slots.sum(slot => {
    if slot.placement is :scheduled_in(window)
        and window.from / 60 == hour
        and window.until - window.from <= minutes {
      slot.demand.segments
    } else {
      0
    }
  })
}

// Some minutes aren't quiet, but each is in an hour whose window hasn't room for these segments
// beside the `taken` ones.
pub spec fn is_crowded_out(
  times: QuietTimes,
  segments: Int,
  period: Span,
  room: [Room],
  taken: fn(Int, Int) -> Int,
) -> Bool {
  not times.is_quiet_throughout(period) and every minute in period.from..period.until {
    times.include(minute) or any window: Span {
      times.is_first_opening(window, period)
        and window.from / 60 == minute / 60
        and room.get(window.from / 60 - period.hour()) is some(free)
        and any minutes in 0..=60 {
          window.until - window.from <= minutes
            and taken(window.from / 60, minutes) + segments > free[minutes]
        }
    }
  }
}

// `room` has the segments that the carrier can still take in each hour of the period. A notice's
// segments all go in the same hour, and earlier notices are served first.
pub fn arrange(
  demands: [Demand],
  quiet_times: [QuietTimes],
  period: Span,
  room: [Room],
) -> List<Slot> {
  claim result.size == demands.size and every at, slot in result { slot.demand == demands[at] }

  // Nothing is scheduled in its recipient's quiet hours, before the start or after the deadline.
  claim every slot in result {
    if slot.placement is :scheduled_in(window) {
      slot.demand.quiet_times < quiet_times.size
        and quiet_times[slot.demand.quiet_times].is_window(window, period)
    }
  }

  // No hour, or part of one, is given more than it has room for.
  claim every at, free in room {
    every minutes in 0..=60 { load(result, period.hour() + at, minutes) <= free[minutes] }
  }

  // A notice is only left out for the reason that's given.
  claim every slot in result {
    quiet_times.get(slot.demand.quiet_times) is some(times) and match slot.placement {
      :scheduled_in(_) => true
      :always_quiet => times.is_quiet_throughout(period)
      :no_room => is_crowded_out(
        times,
        slot.demand.segments,
        period,
        room,
        (hour, minutes) => load(result, hour, minutes),
      )
    }
  }

  windows = quiet_times.map(times => times.windows(period))
  soonest = first_fit(demands, windows, period.hour(), room)
  if crowded_out(soonest) == 0 { return soonest }

  // Some notices may have taken the only hours that others could use. So try again, with each one
  // going to the hours that are least in demand.
  pressure = pressure_by_hour(demands, windows, period.hour(), room.size)
  reordered = windows.map(open => open.sorted_by(window => pressure[window.hour() - period.hour()]))
  spread = first_fit(demands, reordered, period.hour(), room)
  if crowded_out(spread) < crowded_out(soonest) { spread } else { soonest }
}

fn crowded_out(slots: [Slot]) -> Int { slots.count(slot => slot.placement is :no_room) }

// Returns the segments that each hour would get if every notice used its windows evenly.
fn pressure_by_hour(
  demands: [Demand],
  windows: [List<Span>],
  first_hour: Int,
  hour_count: Size,
) -> List<F64> {
  var segments = List.filled(windows.size, 0), pressure = List.filled(hour_count, 0.0)
  for demand in demands { segments[demand.quiet_times] += demand.segments }
  for at, open in windows {
    for window in open {
      pressure[window.hour() - first_hour] += F64(segments[at]) / F64(open.size)
    }
  }

  pressure
}

// Puts each notice in the first of its windows that has room.
fn first_fit(
  demands: [Demand],
  windows: [List<Span>],
  first_hour: Int,
  room: [Room],
) -> List<Slot> {
  claim result.size == demands.size and every at, slot in result { slot.demand == demands[at] }
  claim every slot in result { slot.is_among(windows) }
  claim every at, free in room {
    every minutes in 0..=60 { load(result, first_hour + at, minutes) <= free[minutes] }
  }

  claim every slot in result {
    if slot.placement is :no_room {
      every window in windows[slot.demand.quiet_times] {
        room.get(window.from / 60 - first_hour) is some(free) and any minutes in 0..=60 {
          window.until - window.from <= minutes
            and load(result, window.from / 60, minutes) + slot.demand.segments > free[minutes]
        }
      }
    }
  }

  var slots = List<Slot>(), left = copy room
  for demand in demands {
    invariant every at, free in room {
      every minutes in 0..=60 {
        load(slots, first_hour + at, minutes) + left[at][minutes] == free[minutes]
      }
    }

    // Room only shrinks, so a notice that didn't fit in its turn won't fit at the end.
    invariant every slot in slots {
      if slot.placement is :no_room {
        every window in windows[slot.demand.quiet_times] {
          left.get(window.from / 60 - first_hour) is some(free) and any minutes in 0..=60 {
            window.until - window.from <= minutes and slot.demand.segments > free[minutes]
          }
        }
      }
    }

    open = windows[demand.quiet_times]
    var placement: Placement = if open.is_empty() { :always_quiet } else { :no_room }
    if open.first_where(it => fits(demand.segments, it, left[it.hour() - first_hour]))
        is some(window) {
      use_up(demand.segments, window, edit left[window.hour() - first_hour])
      placement = :scheduled_in(window)
    }

    slots.push(Slot { demand, placement })
  }

  slots
}

// A window's segments count toward the share of its own length, and of each longer one.
fn fits(segments: Size, window: Span, free: Room) -> Bool {
  every minutes in window.minutes()..61 { segments <= free[minutes] }
}

fn use_up(segments: Size, window: Span, edit free: Room) {
  claim every minutes in 0..=60 {
    free[minutes]
      == (old free)[minutes] - if window.until - window.from <= minutes { segments } else { 0 }
  }

  for minutes in window.minutes()..61 { free[minutes] -= segments }
}

spec fn Slot.is_among(self, windows: [List<Span>]) -> Bool {
  @demand.quiet_times < windows.size and match @placement {
    :scheduled_in(window) => windows[@demand.quiet_times].has(window)
    :always_quiet => windows[@demand.quiet_times].is_empty()
    :no_room => not windows[@demand.quiet_times].is_empty()
  }
}
