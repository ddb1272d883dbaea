// The files of recipients and the briefs that scenes share, and what they draw at random.
import ../../runs { Brief }
import ../../samples { at }
import ../../templates { Part }

pub const header = "phone,time_zone,name,amount,date\n"

pub const two_recipients = header
  + "+447700900101,Europe/London,Ann,£12.50,5 March\n"
  + "+12025550101,America/New_York,Zoë,\"$1,200.00\",5 March\n"

// Returns a file of recipients in London, whose notices each take one segment.
pub fn londoners(count: Size) -> Text {
  header
    + List
      .filled_by(count, i => "+4477009{i.zero_pad(5)},Europe/London,Ann,£{i},5 March\n")
      .join("")
}

pub fn reminder_file(rows: [Text]) -> Text {
  "phone,time_zone,quiet_from,quiet_until,amount\n" + rows.join("\n")
}

// Returns rows for `reminder_file`, each with a phone of its own.
pub fn rows_in(zone_name: Str, count: Size, first_phone: Int = 0) -> List<Text> {
  List.filled_by(count, at => "+1555{(first_phone + at).zero_pad(7)},{zone_name},,,$1")
}

pub fn rows_from(first: Int, last: Int) -> List<Int> {
  List.filled_by(last + 1 - first, at => first + at)
}

// The times are of 1 March 2035, in UTC.
pub fn reminder_brief(
  from: Str = "14:00",
  until: Str = "20:00",
  template: List<Part> = [Part { text: `Pay {amount}.` }],
) -> Brief {
  Brief {
    ..samples.brief(),
    template,
    starts_at: at("2035-03-01T{from}:00Z"),
    deadline: at("2035-03-01T{until}:00Z"),
  }
}

// Returns each pair of values for `status` and `needs_follow_up`.
pub fn every_filter() -> List<(Text, Text)> {
  statuses: List<Text> = ["", "draft", "prepared", "released", "withdrawn", "closed"]
  answers: List<Text> = ["", "true", "false"]
  statuses.flat_map(status => answers.map(answer => (copy status, copy answer)))
}

// One of two places where a test keeps a run, so that its steps often meet the same one.
pub type Tray = Int where 0 <= it <= 1
pub type Few = Int where 1 <= it <= 6

// How far a run has got.
pub type Progress = drafted | planned | out | stopped | done
