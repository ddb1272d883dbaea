// Gives each notice a window, within the carrier's capacity for each hour.
import ./quiet { Locality, Span }

// A notice to be sent. `locality` is a position in the list that's passed with it.
pub data Demand { locality: Size, segments: Size }

pub type Placement = sent_in(Span) | always_quiet | no_room
pub data Slot { demand: Demand, placement: Placement }

// The segments that are sent in a UTC hour.
pub spec fn load(slots: [Slot], hour: Int) -> Int {
  slots.sum(slot => {
    if slot.placement is :sent_in(window) and window.from / 60 == hour {
      slot.demand.segments
    } else {
      0
    }
  })
}

// `room` has the segments that the carrier can still take in each hour of the period. A notice's
// segments all go in the same hour, and earlier notices are served first.
pub fn arrange(
  demands: [Demand],
  localities: [Locality],
  period: Span,
  room: [Size],
) -> List<Slot> {
  claim result.size == demands.size and every at, slot in result { slot.demand == demands[at] }

  // Nothing is sent in its recipient's quiet hours, before the start or after the deadline.
  claim every slot in result {
    if slot.placement is :sent_in(window) {
      slot.demand.locality < localities.size
        and localities[slot.demand.locality].is_window(window, period)
    }
  }

  // No hour is given more than it has room for.
  claim every at, free in room { load(result, period.hour() + at) <= free }

  windows = localities.map(locality => locality.windows(period))
  first_fit(demands, windows, period.hour(), room)
}

// Puts each notice in the first of its locality's windows that has room.
fn first_fit(
  demands: [Demand],
  windows: [List<Span>],
  first_hour: Int,
  room: [Size],
) -> List<Slot> {
  claim result.size == demands.size and every at, slot in result { slot.demand == demands[at] }
  claim every slot in result { slot.is_among(windows) }
  claim every at, free in room { load(result, first_hour + at) <= free }

  var slots = List<Slot>(), left = copy room
  for done, demand in demands {
    invariant slots.size == done and every at, slot in slots { slot.demand == demands[at] }
    invariant every slot in slots { slot.is_among(windows) }
    invariant left.size == room.size
    invariant every at, free in room { load(slots, first_hour + at) + left[at] == free }

    open = windows[demand.locality]
    var placement: Placement = if open.is_empty() { :always_quiet } else { :no_room }
    if open.first_where(it => left[it.hour() - first_hour] >= demand.segments) is some(window) {
      left[window.hour() - first_hour] -= demand.segments
      placement = :sent_in(window)
    }

    slots.push(Slot { demand, placement })
  }

  slots
}

spec fn Slot.is_among(self, windows: [List<Span>]) -> Bool {
  @demand.locality < windows.size
    and if @placement is :sent_in(window) { windows[@demand.locality].has(window) }
}
