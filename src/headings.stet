// Opens a file of recipients, and finds its columns. This is used on new files and on stored ones.
import csv
import error
import ./places { Place }

pub const max_columns = 100

// A heading's case and spaces are ignored, so that "Quiet_From" isn't taken for some other column.
pub fn column_key(name: Str) -> Text { name.trim().lower_ascii() }

pub fn open(file: Str) -> csv.Reader {
  claim if succeeds { result.separator_byte() == ',' and not result.is_exact() }

  // It reads the headings, and no further.
  claim if succeeds and csv.named_reader(file, ',', max_cells: max_columns) returns plain {
    result.remaining() == plain.remaining()
      and result.names.size == plain.names.size
      and every at, name in plain.names { result.names[at] == column_key(name) }
  }

  {
    var reader = csv.named_reader(file, ',', max_cells: max_columns)
    reader.rename_columns(column_key)
    reader
  } catch e {
    fail e.error()
  }
}

pub data Columns { phone: Size, time_zone: Size, quiet_hours: (Size, Size)?, fields: List<Size> }

spec fn Columns.are_in(self, names: [Text], fields: [Text]) -> Bool {
  names.find(column_key("phone")) == @phone
    and names.find(column_key("time_zone")) == @time_zone
    and names.find(column_key("quiet_from")) == @quiet_hours?.0
    and names.find(column_key("quiet_until")) == @quiet_hours?.1
    and @fields.size == fields.size
    and every at, field in fields { names.find(column_key(field)) == @fields[at] }
}

pub fn find_columns(names: [Text], fields: [Text]) -> Columns {
  claim if succeeds { result.are_in(names, fields) }

  // No cell is kept twice, so the recipients' values are never larger than their file.
  claim if succeeds {
    every at, position in result.fields {
      every earlier in 0..at { result.fields[earlier] != position }
    }
  }

  // Other columns are ignored, but ignoring one such as "Quiet From" would wake people.
  for at, name in names {
    error.check(
      not name.contains("quiet") or name is "quiet_from" | "quiet_until",
      "column {at + 1} seems to have quiet hours, which go in quiet_from and quiet_until",
      code: "unknown_column",
    )
  }

  has_quiet_hours = names.has(column_key("quiet_from")) or names.has(column_key("quiet_until"))
  columns = Columns {
    phone: column(names, "phone"),
    time_zone: column(names, "time_zone"),
    quiet_hours: if has_quiet_hours {
      (column(names, "quiet_from"), column(names, "quiet_until"))
    } else {
      none
    },
    fields: fields.map(field => column(names, field)),
  }

  error.check(
    Set.of(columns.fields).size == fields.size,
    "the template has to spell each column's name the same way throughout",
  )

  columns
}

fn column(names: [Text], name: Str) -> Size {
  names.find(column_key(name)) else fail error.with_field(
    error.bad_request("the recipients lack this column", code: "missing_column"),
    name,
  )
}

pub fn Columns.place(self, cells: [Text]) -> Place {
  (from, until) = @quiet_hours else return (cells[@time_zone], "", "")
  (cells[@time_zone], cells[from], cells[until])
}
