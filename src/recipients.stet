// Reads a run's recipients from its stored file. An earlier build may have accepted that file, so a
// new rule for files belongs in uploads.stet, and not here.
import csv
import ./blanks { shows_nothing }
import ./exceptions { Exception, Reason }
import ./headings { column_key, find_columns }
import ./places { Phones, Place, Places }
import ./quiet { QuietHours }

// `values` go with the template's fields.
pub data Recipient { row: Size, phone: Text, values: List<Text> }

// `number` is the one that a spreadsheet shows beside the row.
pub data Row { number: Size, headings: List<Text>, cells: List<Text> }

// Each row of the file is either a recipient or an exception, unless it has been sent already.
pub data Roster {
  recipients: List<Recipient> = [],
  exceptions: List<Exception> = [],
  phones: Phones = Phones {},
  rows: ProofOnly<List<Row>> = proof_only([]),
}

pub spec fn Roster.count_row(self, row: Int) -> Int {
  @recipients.count(it => it.row == row) + @exceptions.count(it => it.row == row)
}

// These are all the rows that the csv library finds below the headings, with rising numbers.
pub spec fn are_rows_of(rows: [Row], file: Str) -> Bool {
  headings.open(file) returns reader
    and rows.map(row => row.cells.map(cell => cell.bytes)) == csv.table_of(reader.remaining(), ',')
    and every at, row in rows {
      row.headings == reader.names and every earlier in 0..at { rows[earlier].number < row.number }
    }
}

pub spec fn Row.cell(self, heading: Str) -> Text {
  if @headings.find(column_key(heading)) is some(at) and at < @cells.size { @cells[at] } else { "" }
}

pub spec fn Row.place(self) -> Place {
  (@cell("time_zone"), @cell("quiet_from"), @cell("quiet_until"))
}

spec fn Recipient.is_from(self, row: Row, fields: [Text]) -> Bool {
  @row == row.number and row.counts_for(@phone) and @values == fields.map(field => row.cell(field))
}

spec fn Row.has_fault(self, reason: Reason, fields: [Text], rows: [Row]) -> Bool {
  match reason {
    :invalid_phone => not is_phone_number(@cell("phone"))
    :blank_field => any field in fields { blanks.has_only_unseen(@cell(field)) }
    :duplicate_row => any earlier in rows { earlier.number < @number and earlier.cells == @cells }
    :unknown_time_zone | :invalid_quiet_hours => places.has_fault(@place(), reason)

    // These depend on the carrier and the schedule.
    :unsupported_character | :too_long | :quiet_until_deadline | :no_capacity_before_deadline =>
      false
  }
}

// A row counts toward its phone's quiet times, unless its zone or its quiet hours can't be read.
pub spec fn Row.counts_for(self, phone: Text) -> Bool {
  @cell("phone") == phone and places.is_readable(@place())
}

spec fn Row.line(self) -> [u8] { csv.format_row(@cells, @cells.size, ',') + "\r\n" }

proof fn lines_differ(a: Row, b: Row) {
  require a.cells.size > 0, b.cells.size > 0
  claim if a.line() == b.line() { a.cells == b.cells }

  csv.row_round_trip(a.cells, ',', "\r\n", [], true)
  csv.row_round_trip(b.cells, ',', "\r\n", [], true)
}

// Each row appears once, as the recipient that it describes or as an exception with a true reason.
// One that has been sent doesn't appear.
pub spec fn Roster.accounts_for_its_rows(self, fields: [Text], sent: Set<Size>) -> Bool {
  every row in @rows {
    @count_row(row.number) == if sent.has(row.number) { 0 } else { 1 }
  }
    and every recipient in @recipients {
      any row in @rows { recipient.is_from(row, fields) }
    }
    and every listed in @exceptions {
      any row in @rows {
        listed.row == row.number
          and listed.phone == row.cell("phone")
          and row.has_fault(listed.reason, fields, @rows)
      }
    }
}

// A recipient's quiet times have a locality for each row that counts for their phone, and no
// others.
pub spec fn Roster.joins_each_phones_rows(self, run_hours: QuietHours) -> Bool {
  every recipient in @recipients {
    @phones.times_of(recipient.phone) is some(times)
      and every row in @rows {
        if row.counts_for(recipient.phone) {
          any it in times.localities { places.is_locality_of(it, row.place(), run_hours) }
        }
      }
      and every it in times.localities {
        any row in @rows {
          row.counts_for(recipient.phone) and places.is_locality_of(it, row.place(), run_hours)
        }
      }
  }
}

// The run's quiet hours apply to every row, and a row's own are added to them. A phone is quiet
// when any of its rows is, even one that's an exception. The rows in `sent` are left out, but still
// count for quiet hours and for duplicates.
pub fn read(file: Str, fields: [Text], quiet_hours: QuietHours, sent: Set<Size> = Set()) -> Roster {
  claim if succeeds { are_rows_of(result.rows, file) }
  claim if succeeds { result.accounts_for_its_rows(fields, sent) }
  claim if succeeds { result.joins_each_phones_rows(quiet_hours) }

  var reader = headings.open(file), roster = Roster {}, seen = Set<Text>()
  var given = Places(quiet_hours)
  columns = find_columns(reader.names, fields)
  spec opened = reader
  while next_stored_row(edit reader) {
    invariant reader.names == opened.names
      and reader.separator_byte() == ','
      and not reader.is_exact()
    invariant roster.rows.map(it => it.cells.map(cell => cell.bytes))
        + csv.table_of(reader.remaining(), ',')
      == csv.table_of(opened.remaining(), ',')
    invariant every at, it in roster.rows {
      it.headings == opened.names
        and it.number <= reader.row_number
        and every earlier in 0..at { roster.rows[earlier].number < it.number }
    }

    invariant every it in roster.rows { it.cells.size > 0 }
    invariant every number: Int { number <= reader.row_number or roster.count_row(number) == 0 }
    invariant roster.accounts_for_its_rows(fields, sent)
    invariant every text in seen {
      any it in roster.rows { it.line() == text.bytes }
    }

    invariant given.is_sound()
    invariant every it in roster.rows {
      if places.is_readable(it.place()) { given.has(it.cell("phone"), it.place()) }
    }

    invariant every number: Text {
      every key: Place {
        if given.has(number, key) {
          any it in roster.rows { it.counts_for(number) and it.place() == key }
        }
      }
    }

    (row, cells) = (reader.row_number, reader.row)
    spec current = Row { number: row, headings: reader.names, cells }
    roster.rows = proof_only(roster.rows + [current])
    phone = cells[columns.phone]
    prove phone == current.cell("phone")
    place = columns.place(cells)
    prove place == current.place()
    fault_in_place = given.add(phone, place)
    {
      if not is_phone_number(phone) { fail Reason.invalid_phone }
      values = columns.fields.map(at => cells[at])
      prove every at, field in fields { values[at] == current.cell(field) }
      if values.any(value => shows_nothing(value)) { fail Reason.blank_field }

      var line = ""
      csv.add_exact_row(edit line, cells, ',')
      prove every it in roster.rows {
        if it.line() == current.line() { it.cells == cells }
      } by {
        lines_differ(it, current)
      }

      if seen.has(line) { fail Reason.duplicate_row }
      if fault_in_place is some(reason) { fail reason }

      seen.add(line)
      recipient = Recipient { row, phone, values }
      prove recipient.is_from(current, fields)
      if not sent.has(row) { roster.recipients.push(recipient) }
    } catch Reason(reason) {
      prove current.has_fault(reason, fields, roster.rows)
      if not sent.has(row) { roster.exceptions.push(Exception { row, phone, reason }) }
    }
  }

  roster.phones = given.join(roster.recipients.map(it => it.phone))
  roster
}

// A stored file's row may have several lines, since earlier builds accepted those.
fn next_stored_row(edit reader: csv.Reader) -> Bool {
  previous = reader.row_number
  has_row = reader.next() catch e { fail e.error() }

  // A notice's id depends on this, and the library doesn't claim it.
  if has_row and reader.row_number <= previous { panic("each row has a higher number") }
  has_row
}

// E.164: a plus sign, and up to 15 digits that begin with the country's code.
fn is_phone_number(cell: Str) -> Bool {
  digits = cell.strip_prefix("+") else return false
  7 <= digits.size <= 15 and digits[0] != '0' and digits.bytes.all(byte => byte.is_digit())
}
