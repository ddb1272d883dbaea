// A part of an hour has just its share of a carrier's capacity. So an hour's segments are counted
// once for each length of window, and a count includes those whose windows are shorter.
import server/store
import ./carriers { Capacity }
import ./summaries { HourTotal }

// Of a window, in minutes.
pub type Length = Int where 0 <= it <= 60

pub fn share(per_hour: Capacity, minutes: Length) -> Int {
  claim result * 60 <= per_hour * minutes < (result + 1) * 60

  per_hour * minutes / 60
}

// `within[m]` is the segments that are booked in an hour, in windows of m minutes or less.
pub data Booking { within: [Int; 61] }

pub Booking is store.Row {
  version = 2

  // A booking used to be just a count, which is taken to have whole-hour windows.
  fn upgrade(take old: Int) -> Booking {
    var booking = unbooked
    booking.within[60] = old
    booking
  }
}

pub const unbooked = Booking { within: [0; 61] }

// A release books segments, and a closing gives some of them back.
pub type Adjustment = book | give_back

fn Adjustment.signed(self, segments: Int) -> Int {
  match self {
    :book => segments
    :give_back => -segments
  }
}

pub fn Booking.adjusted(self, adjustment: Adjustment, hour: HourTotal) -> Booking {
  claim every minutes: Length {
    (was, segments) = (@within[minutes], hour.within(minutes))
    result.within[minutes] == if adjustment is :book { was + segments } else { was - segments }
  }

  var total = unbooked
  for minutes, taken in @within {
    total.within[minutes] = taken + adjustment.signed(hour.within(minutes))
  }

  total
}

// `room[m]` is the segments that an hour can still take in windows of m minutes or less.
pub type Room = [Size; 61]

// More than a share may be booked, if the capacity was lowered afterward.
pub fn Booking.room(self, per_hour: Capacity) -> Room {
  claim every minutes in 0..=60 {
    result[minutes] == max(share(per_hour, minutes) - @within[minutes], 0)
  }

  var free: Room = [0; 61]
  for minutes, taken in @within { free[minutes] = max(share(per_hour, minutes) - taken, 0) }
  free
}
