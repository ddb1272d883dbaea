import ./samples { hours, Sparse }

fn roster_of(rows: [Str]) -> Roster {
  file = "phone,time_zone,quiet_from,quiet_until,name\n" + rows.join("\n")
  read(file, ["name"], hours("21:00", "08:00"))
}

test "values are read exactly, and a recipient's own quiet hours are added to the run's" {
  roster = roster_of([
    `+12025550101,America/New_York,,," O""Neil, Zoë"`,
    "+12025550102,America/New_York,12:00,14:00,Bo",
    "+12025550103,America/New_York,,,Cy",
  ])

  expect roster.recipients[0]
    == Recipient { row: 2, phone: "+12025550101", values: [` O"Neil, Zoë`] }
  expect roster.recipients.map(it => roster.phones.positions[it.phone]) == [0, 1, 0]
  expect roster.phones.quiet_times[0].localities[0].quiet_hours == [hours("21:00", "08:00")]
  expect roster.phones.quiet_times[1].localities[0].quiet_hours
    == [hours("21:00", "08:00"), hours("12:00", "14:00")]
}

test "a bad row is an exception, and the rest are still read" {
  (row, reason): (Str, Reason) = each(
    ("2025550102,UTC,,,Bo", Reason.invalid_phone),
    ("+1 202 555 0102,UTC,,,Bo", Reason.invalid_phone),
    ("+1234567890123456,UTC,,,Bo", Reason.invalid_phone),
    (",,,,", Reason.invalid_phone),
    ("+12025550102,America/Gotham,,,Bo", Reason.unknown_time_zone),
    ("+12025550102,EST,,,Bo", Reason.unknown_time_zone),
    ("+12025550102,Etc/GMT-5,,,Bo", Reason.unknown_time_zone),
    ("+12025550102,,,,Bo", Reason.unknown_time_zone),
    ("+12025550102,UTC,22:00,,Bo", Reason.invalid_quiet_hours),
    ("+12025550102,UTC,22:00,22:00,Bo", Reason.invalid_quiet_hours),
    ("+12025550102,UTC,10pm,07:00,Bo", Reason.invalid_quiet_hours),
    ("+12025550102,UTC,,,\u{a0}", Reason.blank_field),
    ("+12025550102,UTC,,,\u{200b}", Reason.blank_field),
    ("+12025550101,UTC,,,Ann", Reason.duplicate_row),
  )

  roster = roster_of(["+12025550101,UTC,,,Ann", row, "+12025550101,UTC,,,Ann's son"])
  expect roster.recipients.map(recipient => recipient.row) == [2, 4]
  expect roster.exceptions == [Exception { row: 3, phone: row.cut(',').0, reason }]
}

test "a value is blank just if it shows nothing" (name: Sparse) {
  roster = roster_of(["+12025550101,UTC,,,\"{name.spelled()}\""])
  if name.has_letter {
    expect roster.recipients[0].values == [name.spelled()]
  } else {
    expect roster.exceptions.map(it => it.reason) == [:blank_field]
  }
}

test "a heading's case and spaces don't matter, nor a byte-order mark" {
  file =
    "\u{feff}Phone, Time_Zone,Quiet_From,QUIET_UNTIL,name\r\n+12025550101,UTC,12:00,13:00,Ann\r\n"
  roster = read(file, ["Name"], hours("21:00", "08:00"))
  expect roster.recipients[0].values == ["Ann"]
    and roster.phones.quiet_times[0].localities[0].quiet_hours.size == 2
}

test "quiet hours under headings with a space in them aren't ignored" {
  file = "phone,time_zone,Quiet From,Quiet Until\n+12025550101,UTC,07:00,15:00"
  expect count(file) fails error.Error { status: 400, .. }
}

test "however the quiet hours' columns are headed, they're obeyed or the file is refused" {
  (before, word) = (each("", " ", "\u{a0}", "sms_"), each("quiet", "Quiet"))
  (joint, after) = (each("_", " ", "-", "", "_hours_"), each("", " ", "\u{200b}", "_2"))
  (from, until) = each(("from", "until"), ("FROM", "UNTIL"), ("start", "end"))
  headings = [from, until].map(end => "{before}{word}{joint}{end}{after}").join(",")

  // These may be a row's only quiet hours, or come beside another pair of columns.
  (others, blanks) = each(("", ""), ("quiet_from,quiet_until,", ",,"))
  file = "phone,time_zone,{others}{headings}\n+12025550101,UTC,{blanks}07:00,15:00"
  roster = read(file, [], hours("21:00", "08:00")) catch error.Error { status: 400, .. } {
    expect count(file) fails error.Error { status: 400, .. }
    return
  }

  expect roster.phones.quiet_times[0].localities[0].quiet_hours.has(hours("07:00", "15:00"))
}

test "a file that can't be used as a whole is refused" {
  file = each(
    "",
    "phone,time_zone\n",
    "phone\n+12025550101",
    "phone,time_zone,quiet_from\n+12025550101,UTC,21:00",
    "phone,time_zone,Phone\n+12025550101,UTC,+12025550102",
    "phone,time_zone\n+12025550101,UTC,Ann",
    "phone,time_zone\n\"+12025550101,UTC",
  )

  expect count(file) fails error.Error { status: 400, .. }
}

test "a field that has no column is refused" {
  expect read(
    "phone,time_zone\n+12025550101,UTC",
    ["name"],
    hours("21:00", "08:00"),
  ) fails error.Error { status: 400, .. }
}

test "the rows and the localities are limited" {
  full = "phone,time_zone\n" + "a,b\n".repeat(100_000)
  expect count(full) == 100_000
  expect count(full + "a,b") fails error.Error { status: 400, .. }

  rows = List.filled_by(1_001, at => row_with(phone: at, quiet_from: at))
  expect combinations_in(rows[..1_000]) == 1_000
  expect combinations_in(rows) fails error.Error { status: 400, .. }
}

fn row_with(phone: Int, quiet_from: Int, name: Str = "Ann") -> Text {
  from = "{(quiet_from / 60).zero_pad(2)}:{(quiet_from % 60).zero_pad(2)}"
  "+1202555{phone.zero_pad(4)},UTC,{from},23:00,{name}"
}

fn combinations_in(rows: [Text]) -> Size {
  roster_of(rows.map(row => row[..])).phones.quiet_times.size
}

test "each different set of places counts once toward the limit" {
  expect combinations_in(List.filled_by(1_001, at => row_with(phone: 0, quiet_from: at))) == 1

  // These are 1,001 pairs of just 90 places.
  pairs = List.filled_by(2_002, at => {
    phone = at / 2
    row_with(phone, if at % 2 == 0 { phone % 13 } else { 13 + phone / 13 })
  })

  expect combinations_in(pairs[..2_000]) == 1_000
  expect combinations_in(pairs) fails error.Error { status: 400, .. }

  // Neither order nor repeats make another set, and nor does a phone whose rows are all set aside.
  same = [row_with(0, 1), row_with(0, 2), row_with(1, 2), row_with(1, 1), row_with(1, 2, "Bo")]
  expect combinations_in(same) == 1
  expect combinations_in([row_with(0, 1), row_with(1, 2, "")]) == 1
}

data Layout { has_blank_line: Bool, has_quoted_break: Bool, has_return: Bool }

fn Layout.line(self, cells: Str) -> Text {
  ending = if @has_return { "\r\n" } else { "\n" }
  last_cell: Text = if @has_quoted_break { "\"a{ending}{ending}b\r\"" } else { "a" }
  "{if @has_blank_line { ending } else { "" }}{cells},{last_cell}{ending}"
}

test "a row's number counts blank lines, and not the line breaks inside a cell" (
  headings: Layout,
  layouts: List<Layout>,
) {
  var file = headings.line("phone,time_zone"), number = 1 + Int(headings.has_blank_line)
  var numbers = List<Int>()
  for at, layout in layouts {
    file.add(layout.line("+1202555{at.zero_pad(4)},UTC"))
    number += 1 + Int(layout.has_blank_line)
    numbers.push(number)
  }

  expect read(file, [], hours("21:00", "08:00")).recipients.map(it => Int(it.row)) == numbers
}

test "a phone whose rows were all sent doesn't count toward the 1,000 combinations" {
  rows = List.filled_by(1_001, at => {
    "+1555{at.zero_pad(7)},UTC,23:59,{(at / 60).zero_pad(2)}:{(at % 60).zero_pad(2)}\n"
  })

  file = "phone,time_zone,quiet_from,quiet_until\n" + rows.join("")
  expect read(file, [], hours("21:00", "08:00")) fails error.Error { status: 400, .. }
  expect read(file, [], hours("21:00", "08:00"), Set.of([Size(2)])).recipients.size == 1_000
}

// A cell that has no value doesn't end on the line where it begins.
table Cell   | typed: Str         | value: Str? {
  plain      | "$1"               | "$1"
  other      | "$900"             | "$900"
  quoted     | `"$1,200"`         | "$1,200"
  has_quotes | `"say ""hi"", Bo"` | `say "hi", Bo`
  one_quote  | `""""`             | `"`
  ditto      | `"`                | none
  unclosed   | `"$3`              | none
  has_lf     | "\"a\nb\""         | none
  has_cr     | "\"a\rb\""         | none
  ends_in_lf | "\"a\r\n\""        | none
  bare_cr    | "a\rb"             | none
}

// The CSV library words some faults, by their line. That's their row if no earlier row is broken.
fn refuses_row(refusal: error.Error, row: Int) -> Bool {
  message = refusal.public_message()
  refusal.status == 400 and (message.starts_with("row {row} ") or message.ends_with(" line {row}"))
}

data TypedRow { follows_blank_line: Bool, note: Cell, amount: Cell }
type TypedRows = List<TypedRow> where 1 <= it.size <= 4

test "a file is read line for line, or is refused at the first row that isn't one line" (
  rows: TypedRows,
  has_return: Bool,
) {
  var lines: List<Text> = ["phone,time_zone,note,amount"], wanted = List<Recipient>()
  var broken = List<Size>()
  for at, TypedRow { follows_blank_line, note, amount } in rows {
    if follows_blank_line { lines.push("") }
    phone = "+1202555010{at}"
    lines.push("{phone},UTC,{note.typed},{amount.typed}")
    if note.value is not none and amount.value is some(value) {
      wanted.push(Recipient { row: lines.size, phone, values: [value] })
    } else {
      broken.push(lines.size)
    }
  }

  file = lines.join(if has_return { "\r\n" } else { "\n" })
  if broken.first() is some(row) {
    expect count(file) fails e and refuses_row(e, row)
  } else {
    expect count(file) == rows.size
    expect read(file, ["amount"], hours("21:00", "08:00")).recipients == wanted
  }
}

test "a heading has to be on one line too, even if its column isn't used" {
  (heading, (above, row)) = (each(Cell.all), each(("", 1), ("\u{feff}", 1), ("\n\r\n", 3)))
  file = "{above}phone,time_zone,{heading.typed}\n+12025550101,UTC,\"x\"\n"
  if heading.value is none {
    expect count(file) fails e and refuses_row(e, row)
  } else {
    expect count(file) == 1
  }
}

test "a line break is what's reported, even if it also makes the CSV invalid" {
  rows = each("1,UTC,a\rb", "1,\",a\n2,UTC,\"", "1,UTC,\"\n2,UTC,\"b\"")
  expect count("phone,time_zone,note\n\n{rows}") fails e
    and e.public_message() == "row 3 has a line break in a cell, perhaps because of a stray quote"
}
