import zone { Zone }
import ./samples { hours, span }

fn quiet_in_utc(from: Str, until: Str) -> QuietTimes {
  QuietTimes {
    localities: [
      quiet.Locality { zone: Frozen.of(Zone.new_utc()), quiet_hours: [hours(from, until)] },
    ],
  }
}

fn morning() -> Span { span("2027-03-01T06:00:00Z", "2027-03-01T10:00:00Z") }

// Returns each notice's hour of the day, or why it has none.
fn placements(demands: [(Size, Size)], localities: [QuietTimes], room: [Size]) -> List<Text> {
  wanted = demands.map(((locality, segments)) => Demand { quiet_times: locality, segments })
  arrange(wanted, localities, morning(), samples.room(room)).map(slot => match slot.placement {
    :scheduled_in(window) => "{window.hour() % 24}"
    :always_quiet => "quiet"
    :no_room => "full"
  })
}

test "notices fill the earliest open hours, and the rest are late" {
  expect placements(
    [(0, 2), (0, 2), (0, 1), (0, 2), (0, 1)],
    [quiet_in_utc("21:00", "08:00")],
    [3, 3, 3, 3],
  ) == ["8", "9", "8", "full", "9"]
}

test "an hour that another run has filled is skipped" {
  expect placements([(0, 1)], [quiet_in_utc("21:00", "06:00")], [0, 0, 1, 1]) == ["8"]
}

test "a recipient who's asleep until the deadline is late however much room there is" {
  expect placements([(0, 1)], [quiet_in_utc("21:00", "10:00")], [9, 9, 9, 9]) == ["quiet"]
}

test "a notice that can wait makes way for one that can't" {
  localities = [quiet_in_utc("21:00", "06:00"), quiet_in_utc("07:00", "21:00")]
  expect placements([(0, 1), (0, 1), (1, 1)], localities, [1, 1, 1, 1]) == ["7", "8", "6"]
}

type Few = Int where 0 <= it <= 3
type Position = Int where 0 <= it <= 4

test "a notice is only late if none of its open hours has room left" (
  demands: List<(Position, Few)>,
  room: [Few; 4],
) {
  localities = [
    quiet_in_utc("21:00", "08:00"),
    quiet_in_utc("07:30", "21:00"),
    quiet_in_utc("07:00", "09:00"),
    quiet_in_utc("00:00", "12:00"),
    quiet_in_utc("06:20", "07:15"),
  ]

  // Each locality's open hours, with the minutes in their windows.
  windows: List<Map<Int, Int>> = [
    Map.of_pairs([(8, 60), (9, 60)]),
    Map.of_pairs([(6, 60), (7, 30)]),
    Map.of_pairs([(6, 60), (9, 60)]),
    Map(),
    Map.of_pairs([(6, 20), (7, 45), (8, 60), (9, 60)]),
  ]

  wanted = demands.map(((locality, extra)) => (Size(locality), Size(1 + extra)))
  placed = placements(wanted, localities, room.map(free => Size(free * 3)))

  // This has the length of each segment's window, by hour.
  var lengths = List.filled(4, List<Int>())
  for at, (locality, segments) in wanted {
    hour = placed[at].to_int() else continue
    expect windows[locality].has(hour)
    lengths[hour - 6].grow_by(segments, windows[locality][hour])
  }

  for at, scheduled in lengths { expect can_be_sent(scheduled, room[at] * 3) }
  for at, (locality, segments) in wanted {
    expect (placed[at] == "quiet") == windows[locality].is_empty()
    if placed[at] != "full" { continue }
    for hour, minutes in windows[locality] {
      expect not can_be_sent(lengths[hour - 6] + List.filled(segments, minutes), room[hour - 6] * 3)
    }
  }
}

// Whether each segment is out in time, if those with the shortest windows go first.
fn can_be_sent(lengths: [Int], per_hour: Int) -> Bool {
  every ahead, minutes in lengths.sorted() { (ahead + 1) * 60 <= per_hour * minutes }
}
