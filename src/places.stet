// Reads each row's zone and quiet hours, and joins those of the rows that share a phone.
import error
import time { TimeOfDay }
import tzdata
import zone { Zone }
import ./exceptions { Reason }
import ./quiet { ClockTime, Locality, QuietHours, QuietTimes }

const max_combinations = 1_000

// A row's cells under time_zone, quiet_from and quiet_until.
pub type Place = (Text, Text, Text)

// The locality has the zone that the cells name, the run's quiet hours, and any of their own.
pub spec fn is_locality_of(locality: Locality, place: Place, run_hours: QuietHours) -> Bool {
  opaque
  (zone_name, from, until) = place
  tzdata.load(zone_name) is some(named)
    and identical(locality.zone, Frozen.of(named))
    and if from == "" and until == "" {
      locality.quiet_hours == [run_hours]
    } else {
      locality.quiet_hours is [first, own]
        and first == run_hours
        and TimeOfDay.parse(from) == own.from
        and TimeOfDay.parse(until) == own.until
    }
}

pub spec fn has_fault(place: Place, reason: Reason) -> Bool {
  (zone_name, from, until) = place
  match reason {
    :unknown_time_zone => find_zone(zone_name) is none
    :invalid_quiet_hours => (from != "" or until != "") and read_quiet_hours(from, until) is none
    else => false
  }
}

pub spec fn is_readable(place: Place) -> Bool {
  opaque
  not has_fault(place, :unknown_time_zone) and not has_fault(place, :invalid_quiet_hours)
}

// The places that a file's rows give for each phone, apart from those that can't be read.
pub type Places {
  pub readonly run_hours: QuietHours,
  by_phone: Map<Text, List<Place>> = Map(),
  localities: Map<Place, Locality> = Map(),
  zones: Map<Text, Frozen<Zone>> = Map(),  // by name, since each takes kilobytes
}

pub spec fn Places.is_sound(self) -> Bool {
  opaque
  are_named_zones(@zones) and every place, locality in @localities {
    is_readable(place) and is_locality_of(locality, place, @run_hours)
  }
}

spec fn are_named_zones(zones: Map<Text, Frozen<Zone>>) -> Bool {
  every name, kept in zones {
    find_zone(name) is some(named) and identical(kept, Frozen.of(named))
  }
}

pub spec fn Places.has(self, phone: Text, place: Place) -> Bool {
  @by_phone.get(phone) is some(given) and given.has(place)
}

pub fn Places.new(run_hours: QuietHours) -> Places {
  claim result.is_sound()

  Places { run_hours }
}

// If the place can't be read, this leaves it out, and returns why.
pub fn Places.add(edit self, phone: Text, place: Place) -> Reason? {
  claim if (old self).is_sound() { @is_sound() and (result is none) == is_readable(place) }
  claim if result is some(reason) { has_fault(place, reason) }
  claim every number: Text {
    every given: Place {
      @has(number, given)
        == ((old self).has(number, given)
          or (result is none and number == phone and given == place))
    }
  }

  if not @localities.has(place) {
    @localities[place] = read_locality(place, @run_hours, edit @zones) catch reason {
      return reason
    }
  }

  @by_phone.get_or_insert(phone, []).push(place)
  none
}

// The quiet times have a locality for each of the phone's places, and no others.
pub spec fn Places.are_joined_in(self, times: QuietTimes, phone: Text) -> Bool {
  every place: Place {
    if @has(phone, place) {
      any locality in times.localities { is_locality_of(locality, place, @run_hours) }
    }
  }
    and every locality in times.localities {
      any place: Place {
        @has(phone, place) and is_locality_of(locality, place, @run_hours)
      }
    }
}

// Phones that have the same set of places share a position in `quiet_times`.
pub data Phones { quiet_times: List<QuietTimes> = [], positions: Map<Text, Size> = Map() }

pub spec fn Phones.times_of(self, phone: Text) -> QuietTimes? {
  @quiet_times.get(try @positions.get(phone))
}

// Each of the phones has to have a place. Fails with 400 if they have too many different sets.
pub fn Places.join(self, phones: [Text]) -> Phones {
  claim if succeeds and @is_sound() {
    every phone in phones {
      result.times_of(phone) is some(times) and @are_joined_in(times, phone)
    }
  }

  var joined = Phones {}, position_by_set = Map<List<Place>, Size>()
  spec is_sound = @is_sound()
  for at, phone in phones {
    invariant every done in phones[..at] { joined.positions.has(done) }
    invariant not is_sound or every set, position in position_by_set {
      position < joined.quiet_times.size and @are_read_into(joined.quiet_times[position], set)
    }

    invariant not is_sound or every done, position in joined.positions {
      position < joined.quiet_times.size and @are_joined_in(joined.quiet_times[position], done)
    }

    if joined.positions.has(phone) { continue }

    set = @set_of(phone)
    if not position_by_set.has(set) {
      position_by_set[set] = joined.quiet_times.size
      joined.quiet_times.push(@quiet_times(set))
      error.check(
        joined.quiet_times.size <= max_combinations,
        "a run has at most {max_combinations} combinations of time zone and quiet hours",
      )
    }

    joined.positions[phone] = position_by_set[set]
  }

  joined
}

fn Places.set_of(self, phone: Text) -> List<Place> {
  claim every place: Place { result.has(place) == @has(phone, place) }

  Set.of(@by_phone[phone]).keys().sorted()
}

spec fn Places.are_read_into(self, times: QuietTimes, set: [Place]) -> Bool {
  times.localities.size == set.size
    and every at, place in set { is_locality_of(times.localities[at], place, @run_hours) }
}

fn Places.quiet_times(self, set: [Place]) -> QuietTimes {
  claim if @is_sound() { @are_read_into(result, set) }

  QuietTimes { localities: set.map(place => @localities[place]) }
}

fn read_locality(
  place: Place,
  run_hours: QuietHours,
  edit zones: Map<Text, Frozen<Zone>>,
) -> Locality {
  claim if are_named_zones(old zones) { are_named_zones(zones) }
  claim if succeeds and are_named_zones(old zones) { is_locality_of(result, place, run_hours) }

  (zone_name, from, until) = place
  if not zones.has(zone_name) {
    zones[zone_name] = Frozen.of(find_zone(zone_name) else fail Reason.unknown_time_zone)
  }

  var locality = Locality { zone: zones[zone_name], quiet_hours: [run_hours] }
  if from != "" or until != "" {
    locality.quiet_hours.push(read_quiet_hours(from, until) else fail Reason.invalid_quiet_hours)
  }

  locality
}

// The database also has names such as EST, which ignores summer time. Taking that for New York
// would send an hour into the night. Etc/GMT-5 is worse, since it's five hours east.
fn find_zone(name: Str) -> Zone? {
  is_a_place = name.has('/') and not name.starts_with("Etc/")
  if is_a_place or name is "UTC" | "Etc/UTC" { tzdata.load(name) } else { none }
}

fn read_quiet_hours(from_cell: Str, until_cell: Str) -> QuietHours? {
  from = try ClockTime.of(try TimeOfDay.parse(from_cell))
  until = try ClockTime.of(try TimeOfDay.parse(until_cell))
  if from == until { none } else { QuietHours { from, until } }
}
