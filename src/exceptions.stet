// The recipients who won't get a notice, and why.
import json { Json }

pub table Reason              | misses_deadline: Bool {
  invalid_phone               | false
  unknown_time_zone           | false
  invalid_quiet_hours         | false
  blank_field                 | false
  duplicate_row               | false
  unsupported_character       | false
  too_long                    | false
  quiet_until_deadline        | true
  no_capacity_before_deadline | true
}

// `row` is the number that a spreadsheet shows beside the recipient, so the first one is 2.
pub data Exception { row: Size, phone: Text, reason: Reason }
pub Exception is Json
