// Quiet hours belong to a phone, whichever of its rows gives them.
import server/scenarios
import ./helpers/replies { windows_or_reasons }
import ./helpers/setups { with_example_carrier }
import ./helpers/steps { reminders }

test "a phone's quiet hours hold for both of its rows" with scenarios {
  with_example_carrier(ann => {
    both: List<Text> = [
      "+12025550101,America/New_York,08:00,12:00,$1",
      "+12025550101,America/New_York,,,$2",
    ]

    for rows in [both, both.reversed()] {
      expect windows_or_reasons(ann, reminders(ann, "14:00", "20:00", rows))
        == ["17:00-18:00", "17:00-18:00"]
      expect windows_or_reasons(ann, reminders(ann, "14:00", "17:00", rows))
        == ["quiet_until_deadline", "quiet_until_deadline"]
    }
  })
}

test "a phone's other zone counts if it can be read, even in an exception" with scenarios {
  with_example_carrier(ann => {
    cases = [
      ("America/Los_Angeles,,,$2", "16:00-17:00 16:00-17:00"),
      ("America/Los_Angeles,,,", "16:00-17:00 blank_field"),
      ("EST,,,$2", "14:00-15:00 unknown_time_zone"),
      ("EST,,,", "14:00-15:00 blank_field"),
      ("America/Los_Angeles,08:00,,$2", "14:00-15:00 invalid_quiet_hours"),
    ]

    for (second, expected) in cases {
      rows: List<Text> = ["+12025550101,America/New_York,,,$1", "+12025550101,{second}"]
      expect windows_or_reasons(ann, reminders(ann, "14:00", "20:00", rows)).join(" ") == expected
    }
  })
}
