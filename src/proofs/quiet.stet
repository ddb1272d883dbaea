// Why a locality's clock only has to be read at each turn.
part of quiet

proof fn is_steady(locality: Locality, first: Minute, later: Minute) {
  require first <= later
  require locality.zone.offset_at(moment(later)) == locality.zone.offset_at(moment(first))
  require every hours in locality.quiet_hours {
    later - first < hours.minutes_to_turn(locality.local_minute(first))
  }

  claim locality.shows_quiet_time(later) == locality.shows_quiet_time(first)

  local = locality.local_minute(first)
  prove locality.local_minute(later) == (local + later - first) % minutes_per_day
  prove every hours in locality.quiet_hours {
    hours.covers(locality.local_minute(later)) == hours.covers(local)
  }

  prove locality.is_quiet(later) == locality.is_quiet(first)
}
