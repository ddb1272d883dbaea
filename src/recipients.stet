// Reads a run's recipients from CSV.
import csv
import error
import time { TimeOfDay }
import tzdata
import unicode
import zone { Zone }
import ./exceptions { Exception, Reason }
import ./quiet { ClockTime, Locality, QuietHours }

pub const max_file_bytes = 16 << 20
const max_recipients = 100_000
const max_columns = 100
const max_localities = 1_000

// `locality` is a position in the Roster's list, and `values` go with the template's fields.
pub data Recipient { row: Size, phone: Text, locality: Size, values: List<Text> }

// Each row of the file is either a recipient or an exception.
pub data Roster {
  recipients: List<Recipient> = [],
  exceptions: List<Exception> = [],
  localities: List<Locality> = [],
}

pub spec fn Roster.count_row(self, row: Int) -> Int {
  @recipients.count(it => it.row == row) + @exceptions.count(it => it.row == row)
}

// Returns the number of rows. Fails with 400 if the file as a whole can't be used.
pub fn count(file: Str) -> Size {
  var reader = open(file), rows = 0
  _ = find_columns(reader.names, [])
  while next_row(edit reader) {
    rows += 1
    error.check(rows <= max_recipients, "a run has at most {max_recipients} recipients")
  }

  error.check(rows > 0, "the file has no recipients")
  rows
}

// The run's quiet hours apply to everyone, and a recipient's own are added to them.
pub fn read(file: Str, fields: [Text], quiet_hours: QuietHours) -> Roster {
  var reader = open(file), roster = Roster {}, seen = Set<Text>()
  var locality_by_cells = Map<(Text, Text, Text), Size>()
  columns = find_columns(reader.names, fields)
  while next_row(edit reader) {
    (row, cells) = (reader.row_number, reader.row)
    phone = cells[columns.phone]
    {
      if not is_phone_number(phone) { fail Reason.invalid_phone }
      values = columns.fields.map(at => cells[at])
      if values.any(value => unicode.trim(value).is_empty()) { fail Reason.blank_field }

      var line = ""
      csv.add_exact_row(edit line, cells, ',')
      if seen.has(line) { fail Reason.duplicate_row }

      place = columns.locality_cells(cells)
      if not locality_by_cells.has(place) {
        roster.localities.push(read_locality(place, quiet_hours))
        locality_by_cells[place] = roster.localities.size - 1
        error.check(
          roster.localities.size <= max_localities,
          "a run has at most {max_localities} combinations of time zone and quiet hours",
        )
      }

      seen.add(line)
      roster.recipients.push(Recipient { row, phone, locality: locality_by_cells[place], values })
    } catch Reason(reason) {
      roster.exceptions.push(Exception { row, phone, reason })
    }
  }

  roster
}

// A heading's case and spaces are ignored, so that "Quiet_From" isn't taken for some other column.
fn column_key(name: Str) -> Text { name.trim().lower_ascii() }

fn open(file: Str) -> csv.Reader {
  {
    var reader = csv.named_reader(file, ',', max_cells: max_columns)
    reader.rename_columns(column_key)
    reader
  } catch e {
    fail e.error()
  }
}

fn next_row(edit reader: csv.Reader) -> Bool {
  reader.next() catch e { fail e.error() }
}

data Columns { phone: Size, time_zone: Size, quiet_hours: (Size, Size)?, fields: List<Size> }

fn find_columns(names: [Text], fields: [Text]) -> Columns {
  has_quiet_hours = names.has("quiet_from") or names.has("quiet_until")
  Columns {
    phone: column(names, "phone"),
    time_zone: column(names, "time_zone"),
    quiet_hours: if has_quiet_hours {
      (column(names, "quiet_from"), column(names, "quiet_until"))
    } else {
      none
    },
    fields: fields.map(field => column(names, field)),
  }
}

fn column(names: [Text], name: Str) -> Size {
  names.find(column_key(name)) else fail error.with_field(
    error.bad_request("the recipients lack this column", code: "missing_column"),
    name,
  )
}

fn Columns.locality_cells(self, cells: [Text]) -> (Text, Text, Text) {
  (from, until) = @quiet_hours else return (cells[@time_zone], "", "")
  (cells[@time_zone], cells[from], cells[until])
}

fn read_locality(cells: (Text, Text, Text), quiet_hours: QuietHours) -> Locality {
  (zone_name, from, until) = cells
  var locality = Locality {
    zone: find_zone(zone_name) else fail Reason.unknown_time_zone,
    quiet_hours: [quiet_hours],
  }

  if from != "" or until != "" {
    locality.quiet_hours.push(read_quiet_hours(from, until) else fail Reason.invalid_quiet_hours)
  }

  locality
}

// The database also has names such as EST, which ignores summer time. Taking that for New York
// would send an hour into the night.
fn find_zone(name: Str) -> Zone? {
  if name == "UTC" or name.has('/') { tzdata.load(name) } else { none }
}

fn read_quiet_hours(from_cell: Str, until_cell: Str) -> QuietHours? {
  from = try ClockTime.of(try TimeOfDay.parse(from_cell))
  until = try ClockTime.of(try TimeOfDay.parse(until_cell))
  if from == until { none } else { QuietHours { from, until } }
}

// E.164: a plus sign, and up to 15 digits that begin with the country's code.
fn is_phone_number(cell: Str) -> Bool {
  digits = cell.strip_prefix("+") else return false
  7 <= digits.size <= 15 and digits[0] != '0' and digits.bytes.all(byte => byte.is_digit())
}
