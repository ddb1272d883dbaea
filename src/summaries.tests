import ./fitting { Fitter }
import ./recipients
import ./samples { at, hours, span }

test "the summary adds up the cost, the shortenings and the exceptions" {
  parts: List<Part> = [
    Part { text: `Dear {name}, we can now confirm that `, shorter: [`{name}: `] },
    Part { text: "your card ending 4242 was replaced." },
    Part { text: " Thanks for your custom.", optional: true },
  ]

  // These cost one GSM-7 segment, one and one of UCS-2 when shortened, and two of UCS-2.
  names: List<Text> = ["Ann", "Zoë", "Zoë-Anaïs Lefèvre", "ë".repeat(80), "Bo", "李"]
  file = "phone,time_zone,name\n" + names.map(name => "+12025550101,UTC,{name}\n").join("")
  template = Template(parts)
  plan = plans.make(
    recipients.read(file, template.fields, hours("21:00", "08:00")),
    Fitter(template, samples.carrier()),
    span("2027-03-01T12:30:00Z", "2027-03-01T14:00:00Z"),
    samples.room([6, 2]),
  )

  expect summarize(plan, parts, template) == Summary {
    quote: Total { notices: 4, segments: 5, cost: 0.0395 },
    by_character_set: [
      SetTotal { character_set: "GSM-7", total: Total { notices: 1, segments: 1, cost: 0.0075 } },
      SetTotal { character_set: "UCS-2", total: Total { notices: 3, segments: 4, cost: 0.032 } },
    ],
    by_hour: [
      HourTotal {
        hour: at("2027-03-01T12:00:00Z"),
        total: Total { notices: 3, segments: 3, cost: 0.0235 },
        in_short_windows: List.filled_by(60, minutes => if minutes < 30 { 0 } else { 3 }),
      },
      HourTotal {
        hour: at("2027-03-01T13:00:00Z"),
        total: Total { notices: 1, segments: 2, cost: 0.016 },
      },
    ],
    first_send_at: at("2027-03-01T12:30:00Z"),
    shortenings: [
      Shortening { part: 0, text: `{name}: `, notices: 3 },
      Shortening { part: 2, text: "", notices: 2 },
    ],
    saved_by_shortening: 0.024,
    exceptions: 2,
    missing_deadline: 1,
    by_reason: [
      ReasonCount { reason: :unsupported_character, recipients: 1 },
      ReasonCount { reason: :no_capacity_before_deadline, recipients: 1 },
    ],
  }
}
