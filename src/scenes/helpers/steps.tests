// The requests that take a run through its stages. A run is known by its path, as in /runs/ID.
import json
import server/scenarios { Reply, TestClient }
import ../../carriers { Carrier }
import ../../runs { Brief }
import ../../samples
import ./inputs { londoners, reminder_brief, reminder_file, two_recipients }
import ./replies { conflict, created, notice_id }
import ./setups { example_carrier, set_carrier }

// Returns the new run's path.
pub fn draft(
  author: TestClient,
  file: Str = two_recipients,
  brief: Brief = samples.brief(),
) -> Text {
  run = created(author.post("/runs", json.encode(brief)))
  expect author.put("{run}/recipients", file, :text).status() == 200
  run
}

pub fn prepare(author: TestClient, run: Str) -> Reply { author.post("{run}/prepare", "") }

pub fn release(reviewer: TestClient, run: Str, revision: Int = 3) -> Reply {
  reviewer.post("{run}/release", json.object().put("revision", revision).finish())
}

pub fn withdraw(member: TestClient, run: Str) -> Reply { member.post("{run}/withdraw", "") }

pub fn report(sender: TestClient, run: Str, ids: List<Text>) -> Reply {
  sender.post("{run}/close", json.object().put("sent", ids).finish())
}

pub fn close(sender: TestClient, run: Str, sent_rows: [Int]) -> Reply {
  report(sender, run, sent_rows.map(row => notice_id(run, row)))
}

pub fn follow_up(
  author: TestClient,
  run: Str,
  from: Str = "15:00",
  until: Str = "20:00",
  day: Int = 1,
) -> Reply {
  times = json.object()
    .put("starts_at", "2035-03-0{day}T{from}:00Z")
    .put("deadline", "2035-03-0{day}T{until}:00Z")
  author.post("{run}/follow-up", times.finish())
}

// Returns the path of a new run, which is prepared and at revision 3.
pub fn prepared(author: TestClient, file: Str = two_recipients) -> Text {
  run = draft(author, file)
  expect prepare(author, run).status() == 200
  run
}

// Returns the path of a prepared run of `reminder_brief` and `reminder_file`.
pub fn reminders(author: TestClient, from: Str, until: Str, rows: [Text]) -> Text {
  run = draft(author, reminder_file(rows), reminder_brief(from, until))
  expect prepare(author, run).status() == 200
  run
}

// Returns a released run of rows 2 to 5, after which the carrier's prices have gone up to 0.01. Row
// 3 takes two segments, and row 5 is an exception.
pub fn released_before_a_price_rise(author: TestClient, reviewer: TestClient) -> Text {
  rows: List<Text> = [
    "+12025550102,UTC,,,$1",
    "+12025550103,UTC,,,{"ł".repeat(70)}",
    "+12025550104,UTC,,,$1",
    "555,UTC,,,$1",
  ]

  run = reminders(author, "14:00", "20:00", rows)
  expect release(reviewer, run).json_at("summary.quote")
    == `{"notices":3,"segments":4,"cost":0.030000}`

  var carrier = json.decode<Carrier>(example_carrier)
  for edit set in carrier.character_sets { set.price_per_segment = 0.01 }
  expect set_carrier(author, carrier) == 204
  run
}

// In the sample brief's two hours.
pub fn room_left(author: TestClient) -> Int {
  author.get(prepared(author, londoners(20))).int_at("summary.quote.segments")
}

pub fn expect_no_edits(author: TestClient, reviewer: TestClient, run: Str) {
  refusals = [
    release(reviewer, run, reviewer.get(run).int_at("revision")),
    prepare(author, run),
    author.put(run, json.encode(samples.brief())),
    author.put("{run}/recipients", londoners(2), :text),
    reviewer.delete(run),
  ]

  expect refusals.all(reply => conflict(reply) == "released")
}
