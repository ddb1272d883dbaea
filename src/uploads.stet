// Checks a new file of recipients, before it's stored. recipients.stet reads a stored one.
import csv
import error
import ./headings

pub const max_file_bytes = 16 << 20
const max_recipients = 100_000

spec fn are_on_one_line(cells: [List<u8>]) -> Bool {
  every cell in cells { not cell.has('\n') and not cell.has('\r') }
}

// Returns the number of rows, or fails with 400 if the file as a whole can't be used.
pub fn check_and_count(file: Str) -> Size {
  // No cell has taken in any of another line.
  claim if succeeds and headings.open(file) returns opened {
    every cells in csv.table_of(opened.remaining(), ',') { are_on_one_line(cells) }
  }

  // The headings are checked as they're typed, since `open` trims them.
  var as_typed = csv.reader(file, ',')
  as_typed.max_cells = headings.max_columns
  _ = next_one_line_row(edit as_typed)

  var reader = headings.open(file), rows = 0
  _ = headings.find_columns(reader.names, [])
  spec all = csv.table_of(reader.remaining(), ',')
  while next_one_line_row(edit reader) {
    invariant reader.separator_byte() == ',' and not reader.is_exact()
    invariant if every cells in csv.table_of(reader.remaining(), ',') { are_on_one_line(cells) } {
      every cells in all { are_on_one_line(cells) }
    }

    rows += 1
    error.check(rows <= max_recipients, "a run has at most {max_recipients} recipients")
  }

  error.check(rows > 0, "the file has no recipients")
  rows
}

// Reads a row, which has to be one line. Two stray quotes make a cell of all the lines between
// them, and nobody can tell those from intended ones.
fn next_one_line_row(edit reader: csv.Reader) -> Bool {
  has_row = reader.next() catch e {
    // After a stray quote, the fault that the library finds may be many lines further on.
    is_broken = e.kind is :bare_cr or has_line_break(reader.row)
    fail if is_broken { broken_row(reader.row_number) } else { e.error() }
  }

  if has_row and has_line_break(reader.row) { fail broken_row(reader.row_number) }
  has_row
}

fn has_line_break(cells: [Text]) -> Bool { cells.any(cell => cell.has('\n') or cell.has('\r')) }

fn broken_row(number: Size) -> error.Error {
  error.bad_request("row {number} has a line break in a cell, perhaps because of a stray quote")
}
