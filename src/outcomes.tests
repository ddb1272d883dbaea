import ./proposals { Proposal }
import ./runs { Brief }
import ./samples { at }
import ./templates { Part }

// Rows 2 and 3 go from 12:30, and rows 4 and 5 from 13:00. Row 3 takes two segments of UCS-2, and
// row 6 is an exception.
fn proposal() -> Proposal {
  brief = Brief {
    ..samples.brief(),
    template: [Part { text: `Pay {amount}.` }],
    starts_at: at("2027-03-01T12:30:00Z"),
  }

  amounts: List<Text> = ["$2", "ł".repeat(70), "$4", "$5", ""]
  file = "phone,time_zone,amount\n" + amounts.map(it => "+12025550101,UTC,{it}\n").join("")
  Proposal(brief, file, Set(), samples.carrier(), samples.room([6, 6]))
}

test "a report may name any of the notices, in any order" {
  notices = proposal().plan.notices
  expect reported_rows("r", notices, []).is_empty()
  expect reported_rows("r", notices, ["r-5", "r-2"]).keys().sorted() == [2, 5]
  expect reported_rows("r", notices, ["r-5", "r-4", "r-3", "r-2"]).size == 4
}

test "an id that's repeated, or isn't spelled as a notice's, is refused" {
  id = each("r-3", "r-6", "r-7", "other-2", "r-02", "r-+2", "r-2 ", "R-2", "r-", "2", "")
  expect reported_rows("r", proposal().plan.notices, ["r-3", id]) fails error.Error {
    status: 400,
    ..,
  }
}

test "the unsent notices give back their hours and their shares" {
  made = proposal()
  outcome = settle(made.prepared.summary, made.plan.notices, Set.of([Size(2), 4]))
  expect outcome.sent == Total { notices: 2, segments: 2, cost: 0.015 }
  expect outcome.unsent == Total { notices: 2, segments: 3, cost: 0.0235 }
  expect outcome.adds_up_to(made.prepared.summary.quote)
  expect outcome.given_back.map(it => (it.hour, it.within(29), it.within(30), it.within(60)))
    == [(at("2027-03-01T12:00:00Z"), 0, 2, 2), (at("2027-03-01T13:00:00Z"), 0, 0, 1)]
}

test "a run from before shares were counted gives back no share" {
  made = proposal()
  var summary = copy made.prepared.summary
  for edit hour in summary.by_hour { hour.in_short_windows.clear() }
  outcome = settle(summary, made.plan.notices, Set.of([Size(2), 4]))
  expect outcome.given_back.map(it => (it.within(59), it.within(60))) == [(0, 2), (0, 1)]
}
