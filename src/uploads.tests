import ./recipients { Recipient }
import ./samples { hours }

test "a file that can't be used as a whole is refused" {
  file = each(
    "",
    "phone,time_zone\n",
    "phone\n+12025550101",
    "phone,time_zone,quiet_from\n+12025550101,UTC,21:00",
    "phone,time_zone,Phone\n+12025550101,UTC,+12025550102",
    "phone,time_zone\n+12025550101,UTC,Ann",
    "phone,time_zone\n\"+12025550101,UTC",
  )

  expect check_and_count(file) fails error.Error { status: 400, .. }
}

test "the rows are limited" {
  full = "phone,time_zone\n" + "a,b\n".repeat(100_000)
  expect check_and_count(full) == 100_000
  expect check_and_count(full + "a,b") fails error.Error { status: 400, .. }
}

test "quiet hours under headings with a space in them aren't ignored" {
  file = "phone,time_zone,Quiet From,Quiet Until\n+12025550101,UTC,07:00,15:00"
  expect check_and_count(file) fails error.Error { status: 400, .. }
}

test "however the quiet hours' columns are headed, they're obeyed or the file is refused" {
  (before, word) = (each("", " ", "\u{a0}", "sms_"), each("quiet", "Quiet"))
  (joint, after) = (each("_", " ", "-", "", "_hours_"), each("", " ", "\u{200b}", "_2"))
  (from, until) = each(("from", "until"), ("FROM", "UNTIL"), ("start", "end"))
  headings = [from, until].map(end => "{before}{word}{joint}{end}{after}").join(",")

  // These may be a row's only quiet hours, or come beside another pair of columns.
  (others, blanks) = each(("", ""), ("quiet_from,quiet_until,", ",,"))
  file = "phone,time_zone,{others}{headings}\n+12025550101,UTC,{blanks}07:00,15:00"
  roster = recipients.read(
    file,
    [],
    hours("21:00", "08:00"),
  ) catch error.Error { status: 400, .. } {
    expect check_and_count(file) fails error.Error { status: 400, .. }
    return
  }

  expect roster.phones.quiet_times[0].localities[0].quiet_hours.has(hours("07:00", "15:00"))
}

// A cell that has no value doesn't end on the line where it begins.
table Cell   | typed: Str         | value: Str? {
  plain      | "$1"               | "$1"
  other      | "$900"             | "$900"
  quoted     | `"$1,200"`         | "$1,200"
  has_quotes | `"say ""hi"", Bo"` | `say "hi", Bo`
  one_quote  | `""""`             | `"`
  ditto      | `"`                | none
  unclosed   | `"$3`              | none
  has_lf     | "\"a\nb\""         | none
  has_cr     | "\"a\rb\""         | none
  ends_in_lf | "\"a\r\n\""        | none
  bare_cr    | "a\rb"             | none
}

// The CSV library words some faults, by their line. That's their row if no earlier row is broken.
fn refuses_row(refusal: error.Error, row: Int) -> Bool {
  message = refusal.public_message()
  refusal.status == 400 and (message.starts_with("row {row} ") or message.ends_with(" line {row}"))
}

data TypedRow { follows_blank_line: Bool, note: Cell, amount: Cell }
type TypedRows = List<TypedRow> where 1 <= it.size <= 4

test "a file is read line for line, or is refused at the first row that isn't one line" (
  rows: TypedRows,
  has_return: Bool,
) {
  var lines: List<Text> = ["phone,time_zone,note,amount"], wanted = List<Recipient>()
  var broken = List<Size>()
  for at, TypedRow { follows_blank_line, note, amount } in rows {
    if follows_blank_line { lines.push("") }
    phone = "+1202555010{at}"
    lines.push("{phone},UTC,{note.typed},{amount.typed}")
    if note.value is not none and amount.value is some(value) {
      wanted.push(Recipient { row: lines.size, phone, values: [value] })
    } else {
      broken.push(lines.size)
    }
  }

  file = lines.join(if has_return { "\r\n" } else { "\n" })
  if broken.first() is some(row) {
    expect check_and_count(file) fails e and refuses_row(e, row)
  } else {
    expect check_and_count(file) == rows.size
    expect recipients.read(file, ["amount"], hours("21:00", "08:00")).recipients == wanted
  }
}

test "a heading has to be on one line too, even if its column isn't used" {
  (heading, (above, row)) = (each(Cell.all), each(("", 1), ("\u{feff}", 1), ("\n\r\n", 3)))
  file = "{above}phone,time_zone,{heading.typed}\n+12025550101,UTC,\"x\"\n"
  if heading.value is none {
    expect check_and_count(file) fails e and refuses_row(e, row)
  } else {
    expect check_and_count(file) == 1
  }
}

test "a line break is what's reported, even if it also makes the CSV invalid" {
  rows = each("1,UTC,a\rb", "1,\",a\n2,UTC,\"", "1,UTC,\"\n2,UTC,\"b\"")
  expect check_and_count("phone,time_zone,note\n\n{rows}") fails e
    and e.public_message() == "row 3 has a line break in a cell, perhaps because of a stray quote"
}
