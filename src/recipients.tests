import error
import ./samples { hours, Sparse }

fn roster_of(rows: [Str]) -> Roster {
  file = "phone,time_zone,quiet_from,quiet_until,name\n" + rows.join("\n")
  read(file, ["name"], hours("21:00", "08:00"))
}

test "values are read exactly, and a recipient's own quiet hours are added to the run's" {
  roster = roster_of([
    `+12025550101,America/New_York,,," O""Neil, Zoë"`,
    "+12025550102,America/New_York,12:00,14:00,Bo",
    "+12025550103,America/New_York,,,Cy",
  ])

  expect roster.recipients[0]
    == Recipient { row: 2, phone: "+12025550101", values: [` O"Neil, Zoë`] }
  expect roster.recipients.map(it => roster.phones.positions[it.phone]) == [0, 1, 0]
  expect roster.phones.quiet_times[0].localities[0].quiet_hours == [hours("21:00", "08:00")]
  expect roster.phones.quiet_times[1].localities[0].quiet_hours
    == [hours("21:00", "08:00"), hours("12:00", "14:00")]
}

test "a bad row is an exception, and the rest are still read" {
  (row, reason): (Str, Reason) = each(
    ("2025550102,UTC,,,Bo", Reason.invalid_phone),
    ("+1 202 555 0102,UTC,,,Bo", Reason.invalid_phone),
    ("+1234567890123456,UTC,,,Bo", Reason.invalid_phone),
    (",,,,", Reason.invalid_phone),
    ("+12025550102,America/Gotham,,,Bo", Reason.unknown_time_zone),
    ("+12025550102,EST,,,Bo", Reason.unknown_time_zone),
    ("+12025550102,Etc/GMT-5,,,Bo", Reason.unknown_time_zone),
    ("+12025550102,,,,Bo", Reason.unknown_time_zone),
    ("+12025550102,UTC,22:00,,Bo", Reason.invalid_quiet_hours),
    ("+12025550102,UTC,22:00,22:00,Bo", Reason.invalid_quiet_hours),
    ("+12025550102,UTC,10pm,07:00,Bo", Reason.invalid_quiet_hours),
    ("+12025550102,UTC,,,\u{a0}", Reason.blank_field),
    ("+12025550102,UTC,,,\u{200b}", Reason.blank_field),
    ("+12025550101,UTC,,,Ann", Reason.duplicate_row),
  )

  roster = roster_of(["+12025550101,UTC,,,Ann", row, "+12025550101,UTC,,,Ann's son"])
  expect roster.recipients.map(recipient => recipient.row) == [2, 4]
  expect roster.exceptions == [Exception { row: 3, phone: row.cut(',').0, reason }]
}

test "a value is blank just if it shows nothing" (name: Sparse) {
  roster = roster_of(["+12025550101,UTC,,,\"{name.spelled()}\""])
  if name.has_letter {
    expect roster.recipients[0].values == [name.spelled()]
  } else {
    expect roster.exceptions.map(it => it.reason) == [:blank_field]
  }
}

test "a heading's case and spaces don't matter, nor a byte-order mark" {
  file =
    "\u{feff}Phone, Time_Zone,Quiet_From,QUIET_UNTIL,name\r\n+12025550101,UTC,12:00,13:00,Ann\r\n"
  roster = read(file, ["Name"], hours("21:00", "08:00"))
  expect roster.recipients[0].values == ["Ann"]
    and roster.phones.quiet_times[0].localities[0].quiet_hours.size == 2
}

test "a field that has no column is refused" {
  expect read(
    "phone,time_zone\n+12025550101,UTC",
    ["name"],
    hours("21:00", "08:00"),
  ) fails error.Error { status: 400, .. }
}

test "the localities are limited" {
  rows = List.filled_by(1_001, at => row_with(phone: at, quiet_from: at))
  expect combinations_in(rows[..1_000]) == 1_000
  expect combinations_in(rows) fails error.Error { status: 400, .. }
}

fn row_with(phone: Int, quiet_from: Int, name: Str = "Ann") -> Text {
  from = "{(quiet_from / 60).zero_pad(2)}:{(quiet_from % 60).zero_pad(2)}"
  "+1202555{phone.zero_pad(4)},UTC,{from},23:00,{name}"
}

fn combinations_in(rows: [Text]) -> Size {
  roster_of(rows.map(row => row[..])).phones.quiet_times.size
}

test "each different set of places counts once toward the limit" {
  expect combinations_in(List.filled_by(1_001, at => row_with(phone: 0, quiet_from: at))) == 1

  // These are 1,001 pairs of just 90 places.
  pairs = List.filled_by(2_002, at => {
    phone = at / 2
    row_with(phone, if at % 2 == 0 { phone % 13 } else { 13 + phone / 13 })
  })

  expect combinations_in(pairs[..2_000]) == 1_000
  expect combinations_in(pairs) fails error.Error { status: 400, .. }

  // Neither order nor repeats make another set, and nor does a phone whose rows are all set aside.
  same = [row_with(0, 1), row_with(0, 2), row_with(1, 2), row_with(1, 1), row_with(1, 2, "Bo")]
  expect combinations_in(same) == 1
  expect combinations_in([row_with(0, 1), row_with(1, 2, "")]) == 1
}

data Layout { has_blank_line: Bool, has_quoted_break: Bool, has_return: Bool }

fn Layout.line(self, cells: Str) -> Text {
  ending = if @has_return { "\r\n" } else { "\n" }
  last_cell: Text = if @has_quoted_break { "\"a{ending}{ending}b\r\"" } else { "a" }
  "{if @has_blank_line { ending } else { "" }}{cells},{last_cell}{ending}"
}

test "a row's number counts blank lines, and not the line breaks inside a cell" (
  headings: Layout,
  layouts: List<Layout>,
) {
  var file = headings.line("phone,time_zone"), number = 1 + Int(headings.has_blank_line)
  var numbers = List<Int>()
  for at, layout in layouts {
    file.add(layout.line("+1202555{at.zero_pad(4)},UTC"))
    number += 1 + Int(layout.has_blank_line)
    numbers.push(number)
  }

  expect read(file, [], hours("21:00", "08:00")).recipients.map(it => Int(it.row)) == numbers
}

test "a phone whose rows were all sent doesn't count toward the 1,000 combinations" {
  rows = List.filled_by(1_001, at => {
    "+1555{at.zero_pad(7)},UTC,23:59,{(at / 60).zero_pad(2)}:{(at % 60).zero_pad(2)}\n"
  })

  file = "phone,time_zone,quiet_from,quiet_until\n" + rows.join("")
  expect read(file, [], hours("21:00", "08:00")) fails error.Error { status: 400, .. }
  expect read(file, [], hours("21:00", "08:00"), Set.of([Size(2)])).recipients.size == 1_000
}
