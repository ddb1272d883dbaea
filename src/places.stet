// Reads where a row says that its recipient is, and when they want quiet.
import time { TimeOfDay }
import tzdata
import zone { Zone }
import ./exceptions { Reason }
import ./quiet { ClockTime, Locality, QuietHours }

// A row's cells under time_zone, quiet_from and quiet_until.
pub type Place = (Text, Text, Text)

// The locality has the zone that the cells name, the run's quiet hours, and any of their own.
pub spec fn is_locality_of(locality: Locality, place: Place, run_hours: QuietHours) -> Bool {
  (zone_name, from, until) = place
  tzdata.load(zone_name) is some(named)
    and identical(locality.zone, named)
    and if from == "" and until == "" {
      locality.quiet_hours == [run_hours]
    } else {
      locality.quiet_hours is [first, own]
        and first == run_hours
        and TimeOfDay.parse(from) == own.from
        and TimeOfDay.parse(until) == own.until
    }
}

pub fn read_locality(place: Place, quiet_hours: QuietHours) -> Locality {
  claim if succeeds { is_locality_of(result, place, quiet_hours) }

  (zone_name, from, until) = place
  var locality = Locality {
    zone: find_zone(zone_name) else fail Reason.unknown_time_zone,
    quiet_hours: [quiet_hours],
  }

  if from != "" or until != "" {
    locality.quiet_hours.push(read_quiet_hours(from, until) else fail Reason.invalid_quiet_hours)
  }

  locality
}

// The database also has names such as EST, which ignores summer time. Taking that for New York
// would send an hour into the night. Etc/GMT-5 is worse, since it's five hours east.
pub fn find_zone(name: Str) -> Zone? {
  is_a_place = name.has('/') and not name.starts_with("Etc/")
  if is_a_place or name is "UTC" | "Etc/UTC" { tzdata.load(name) } else { none }
}

pub fn read_quiet_hours(from_cell: Str, until_cell: Str) -> QuietHours? {
  from = try ClockTime.of(try TimeOfDay.parse(from_cell))
  until = try ClockTime.of(try TimeOfDay.parse(until_cell))
  if from == until { none } else { QuietHours { from, until } }
}
