import ./samples { hours, span }
import ./recipients
import ./templates { Part, Template }

fn plan_for(rows: [Text], period: Span, room: [Size]) -> Plan {
  template = Template([
    Part { text: `{name}, your card ending 4242 was replaced.` },
    Part { text: " Thank you for banking with us this year.", optional: true },
  ])

  roster = recipients.read(
    "phone,time_zone,name\n" + rows.join("\n"),
    template.fields,
    hours("21:00", "08:00"),
  )
  make(roster, Fitter(template, samples.carrier()), period, samples.room(room))
}

test "each recipient gets a notice or an exception" {
  plan = plan_for(
    [
      "+12025550101,America/New_York,Zoë",
      "+447700900101,Europe/London,Ann",
      "+12135550101,America/Los_Angeles,Bo",
      "+447700900102,Europe/London,李",
      "0123,Europe/London,Cy",
      "+447700900103,Europe/London,Di",
      "+447700900104,Europe/London," + "e".repeat(500),
    ],
    span("2027-03-01T12:30:00Z", "2027-03-01T14:00:00Z"),
    [2, 1],
  )

  expect plan.notices.map(notice => notice.row) == [3, 2]
  expect plan.notices[0].window == span("2027-03-01T12:30:00Z", "2027-03-01T13:00:00Z")
  expect plan.notices[1] == Notice {
    row: 2,
    phone: "+12025550101",
    window: span("2027-03-01T13:00:00Z", "2027-03-01T14:00:00Z"),
    segments: ["Zoë, your card ending 4242 was replaced."],
    character_set: "UCS-2",
    price_per_segment: 0.008,
    forced_by: 'ë',
    version: 1,
    full_cost: 0.016,
  }

  expect plan.exceptions.map(it => "{it.row} {it.reason.name}") == [
    "4 quiet_until_deadline",
    "5 unsupported_character",
    "6 invalid_phone",
    "7 no_capacity_before_deadline",
    "8 too_long",
  ]
}

// The hours are those from 07:00 to 18:00 UTC that are outside the place's night on 2027-03-01.
table Place | zone: Str          | opens: Int | closes: Int {
  london    | "Europe/London"    | 8          | 18
  tokyo     | "Asia/Tokyo"       | 7          | 12
  new_york  | "America/New_York" | 13         | 18
  honolulu  | "Pacific/Honolulu" | 7          | 7
  nowhere   | "Nowhere"          | 0          | 0
}

type Length = Int where 0 <= it <= 200
type Capacity = Size where it <= 4
data Person { place: Place, name_length: Length, is_accented: Bool }

fn Person.name(self) -> Text {
  (if @is_accented { "ë" } else { "e" }).repeat(@name_length)
}

test "whoever the recipients are, each has one outcome, and a notice is their own" (
  people: List<Person>,
  room: [Capacity; 11],
) {
  rows = List.filled_by(
    people.size,
    at => "+1202555{at.zero_pad(4)},{people[at].place.zone},{people[at].name()}",
  )
  period = span("2027-03-01T07:00:00Z", "2027-03-01T18:00:00Z")
  plan = plan_for(rows, period, room)
  listed = plan.notices.map(it => it.row) + plan.exceptions.map(it => it.row)
  expect listed.sorted() == List.filled_by(people.size, at => at + 2)
  expect plan.notices.map(it => it.window.from).is_sorted()

  for notice in plan.notices {
    person = people[notice.row - 2]
    expect notice.phone == "+1202555{(notice.row - 2).zero_pad(4)}"
    expect notice.segments.join("")
      .starts_with("{person.name()}, your card ending 4242 was replaced.")
    expect person.place.opens <= notice.window.hour() % 24 < person.place.closes
  }

  for at, free in room {
    in_hour = plan.notices.filter(notice => notice.window.hour() == period.hour() + at)
    expect in_hour.sum(notice => notice.segments.size) <= free
  }
}
