// Reads what the server says about a run. A run is known by its path, as in /runs/ID.
import json
import zone
import server/scenarios { Reply, TestClient }
import ../../charsets { Money }
import ../../exceptions { Exception }

// Returns the path of the run that a reply has created.
pub fn created(reply: Reply) -> Text {
  expect reply.status() == 201
  "/runs/" + reply.text_at("id")
}

// Returns the code of a reply that has to be a 400.
pub fn bad_request(reply: Reply) -> Text {
  expect reply.status() == 400
  reply.text_at("error")
}

// Returns the code of a reply that has to be a 409.
pub fn conflict(reply: Reply) -> Text {
  expect reply.status() == 409
  reply.text_at("error")
}

pub fn id_of(run: Str) -> Text { run.trim_prefix("/runs/") }

pub fn notice_id(run: Str, row: Int) -> Text { "{id_of(run)}-{row}" }

// Reads every page of a run's notices or exceptions.
pub fn all_items<T: json.Json + Owned>(
  reader: TestClient,
  path: Str,
  filter: Str = "",
  limit: Int = 1_000,
) -> List<T> {
  var items = List<T>(), from = "0"
  while from != "null" {
    page = reader.get("{path}?limit={limit}&from={from}{filter}")
    items.append(json.decode<List<T>>(page.json_at("items")))
    from = page.json_at("next")
  }

  items
}

pub data Line is json.Json {
  id: Text,
  phone: Text,
  send_at: Moment,
  segments: List<Text>,
  cost: Money,
}

pub fn outbox(sender: TestClient, run: Str) -> List<Line> {
  reply = sender.get("{run}/outbox")
  expect reply.status() == 200
  reply.body.lines().map(line => json.decode<Line>(line))
}

pub fn notice_texts(reader: TestClient, run: Str) -> List<Text> {
  all_items<Line>(reader, "{run}/notices").map(it => it.segments.join(""))
}

// A prepared run, as its reviewer saw it.
pub data Inspected { run: Text, capacity: Int, quote: Money, lines: List<Line> }

pub fn inspect(reviewer: TestClient, run: Str) -> Inspected {
  lines = all_items<Line>(reviewer, "{run}/notices", limit: 300)
  shown = reviewer.get(run)
  Inspected {
    run,
    capacity: shown.int_at("carrier.segments_per_hour"),
    quote: json.decode<Money>(shown.json_at("summary.quote.cost")),
    lines,
  }
}

pub data Timed is json.Json { row: Size, send_at: Moment, send_before: Moment }

// Returns each row's window, or why it has none, in the order of the file.
pub fn windows_or_reasons(reader: TestClient, run: Str) -> List<Text> {
  var by_row: List<(Size, Text)> = all_items<Timed>(reader, "{run}/notices")
    .map(it => (it.row, zone.format("%H:%M-", it.send_at) + zone.format("%H:%M", it.send_before)))

  for it in all_items<Exception>(reader, "{run}/exceptions") {
    by_row.push((it.row, it.reason.name))
  }

  by_row.sorted().map(it => it.1)
}

// Counts each stretch of rows that have the same window, or the same reason for having none.
pub fn tally(reader: TestClient, run: Str) -> List<Text> {
  windows_or_reasons(reader, run).chunks_by(it => it).map(same => "{same.size} {same[0]}")
}

// Returns the rows of the run's notices, and those of its exceptions.
pub fn rows_listed(reader: TestClient, run: Str) -> (List<Int>, List<Int>) {
  (
    all_items<Timed>(reader, "{run}/notices").map(it => Int(it.row)),
    all_items<Exception>(reader, "{run}/exceptions").map(it => Int(it.row)),
  )
}

pub fn rows_by_report(reader: TestClient, run: Str, sent: Bool) -> List<Int> {
  all_items<Timed>(reader, "{run}/notices", "&sent={sent}").map(it => Int(it.row))
}
