// Reads the rows that senders have reported sent.
part of state

pub fn State.sent_by(self, id: Str, run: Run) -> Set<Size> {
  @reports.get((run.first_id(id), id))?.rows else panic("a closed run has a report")
}

pub spec fn State.was_sent(self, first_id: Text, row: Size) -> Bool {
  any id: Text {
    @reports.row((first_id, id)) is some(report) and report.rows.has(row)
  }
}

// Returns the rows that a file's first run and all of its follow-ups have sent.
pub fn State.sent_from_file_of(self, first_id: Str) -> Set<Size> {
  claim every row: Size { result.has(row) == @was_sent(first_id, row) }

  var rows = Set<Size>()
  keys = @reports.keys_in(:under(first_id))
  for at, key in keys {
    invariant every row: Size {
      rows.has(row)
        == any done in keys[..at] { @reports.row(done) is some(it) and it.rows.has(row) }
    }

    rows.add_all(@reports.get(key)?.rows else panic("its key was just listed"))
  }

  rows
}
