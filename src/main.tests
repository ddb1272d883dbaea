// These tests run the real server on a simulated network, disk and clock, which starts on Monday
// 2027-03-01 just after 09:00 UTC.
import json
import tasks
import server/access_test { Customer }
import server/request_search
import server/scenarios { Reply, TestClient, kill, power_loss, start }
import ./carriers { Carrier }
import ./runs { Brief }
import ./samples { at }
import ./templates { Part }
import ./scenes/helpers/inputs {
  Progress, Tray, every_filter, header, londoners, rows_from, rows_in, two_recipients,
}
import ./scenes/helpers/replies {
  Timed, all_items, conflict, created, id_of, notice_id, outbox, rows_by_report, rows_listed,
  windows_or_reasons,
}
import ./scenes/helpers/setups {
  hire, log_in, set_carrier, with_author, with_each_duty, with_reviewer_and_senders,
}
import ./scenes/helpers/steps {
  close, draft, follow_up, prepare, prepared, release, released_before_a_price_rise, reminders,
  report, room_left, withdraw,
}

pub fn with_server(scenario: fn()) {
  scenarios.run(main, settings: ["ADMIN_NAME=admin", "ADMIN_PASSWORD=admin password"], scenario)
}

test "an author sees their own runs, and a reviewer sees all" with scenarios {
  with_author(ann => {
    (bo, rita) = (hire("bo", "author"), hire("rita", "reviewer"))
    (anns, bos) = (draft(ann), draft(bo))
    expect ann.get("/runs").int_at("runs.size") == 1
    expect ann.get(bos).status() == 404 and ann.delete(bos).status() == 404
    expect rita.put("{anns}/recipients", two_recipients, :text).status() == 403

    first = rita.get("/runs?limit=1")
    expect bos.ends_with(first.text_at("runs.0.id"))
    expect anns.ends_with(rita.get("/runs?from={first.text_at("next")}").text_at("runs.0.id"))
  })
}

// Here a "customer" is an author, with one released run, one that's only prepared, and one that's
// closed and can be followed up.
fn set_up_author(name: Str) -> Customer {
  (author, rita, sam) = (hire(name, "author"), log_in("rita"), log_in("sam"))
  expect set_carrier(author, Carrier { ..samples.carrier(), segments_per_hour: 8 }) == 204
  file = header + "+447700900101,Europe/London,{name},£1,5 March\n{name},UTC,{name},£2,5 March"
  brief = Brief { ..samples.brief(), title: "{name}'s run" }
  (waiting, released) = (draft(author, file, brief), draft(author, file, brief))
  expect author.put(waiting, json.encode(brief)).status() == 200
  expect prepare(author, released).status() == 200 and prepare(author, waiting).status() == 200

  // Another sender closes this, since the test can't try a release as one whom the set-up still
  // needs.
  stopped = draft(author, file, brief)
  expect prepare(author, stopped).status() == 200 and release(rita, stopped).status() == 200
  expect withdraw(author, stopped).status() == 200
    and close(log_in("sid"), stopped, []).status() == 200
  expect author.get("{stopped}/notices?sent=false").status() == 200
  expect author.delete(created(follow_up(author, stopped))).status() == 204

  spare = log_in(name)
  expect release(rita, released).status() == 200

  Customer {
    people: [author],
    staff: [rita, sam, log_in("admin")],
    staff_only: ["/runs/:id/release", "/runs/:id/outbox", "/runs/:id/close", "/members/*"],
    refused: [
      (sam, "/* except /runs /runs/:id/outbox /runs/:id/close /login /logout /password /healthz"),
      (rita, "PUT /*"),
      (rita, "POST /runs/:id/prepare"),
      (rita, "POST /runs/:id/close"),
      (rita, "POST /runs/:id/follow-up"),
    ],
    leavers: [(spare, spare.new_request("POST", "/logout", ""))],
  }
}

test "each route keeps authors' runs apart" with scenarios {
  set_time_limit(5m)
  access_test.run(with_reviewer_and_senders, set_up_author, [
    :shared("/carriers/*"),
    :shared_table("carriers"),
  ])
}

// This fails if a generated request breaks a rule in state.stet, causes a panic or gets a 500.
test "no sequence of requests breaks a rule" (seed: request_search.Seed) with scenarios {
  set_time_limit(5m)
  request_search.run(with_reviewer_and_senders, seed, set_up_author)
}

test "a closed run's unsent rows are followed up, once, at today's prices" with scenarios {
  with_each_duty((ann, rita, sam) => {
    first = released_before_a_price_rise(ann, rita)
    expect close(sam, first, [2]).status() == 200
    expect follow_up(ann, first, "15:00", "15:00").status() == 400

    drafted = follow_up(ann, first)
    unwanted = created(drafted)
    expect drafted.text_at("status") == "draft" and drafted.int_at("recipients") == 3
    expect "/runs/" + drafted.text_at("follows") == first
    expect "/runs/" + ann.get(first).text_at("followed_by") == unwanted
    expect drafted.json_at("brief") == ann.get(first).json_at("brief").replace("T14:", "T15:")
    expect conflict(ann.put("{unwanted}/recipients", londoners(1), :text)) == "is_follow_up"
    expect conflict(follow_up(ann, first)) == "followed_up"
    expect rita.delete(unwanted).status() == 204 and not ann.get(first).contains("followed_by")

    second = created(follow_up(ann, first))
    expect prepare(ann, second).json_at("summary.quote.cost") == "0.030000"
    expect rows_listed(ann, second) == ([3, 4], [5])
    expect windows_or_reasons(ann, second) == ["15:00-16:00", "15:00-16:00", "invalid_phone"]
    expect release(rita, second, 2).status() == 200
    expect outbox(sam, second).map(it => it.id) == [notice_id(second, 3), notice_id(second, 4)]
    expect report(sam, second, [notice_id(first, 4)]).status() == 400
    expect close(sam, second, [4]).status() == 200

    third = created(follow_up(ann, second))
    expect prepare(ann, third).int_at("recipients") == 2 and rows_listed(ann, third) == ([3], [5])
    expect conflict(follow_up(ann, first)) == "followed_up"
    expect rows_by_report(ann, first, false) == [3, 4] and rows_by_report(ann, second, true) == [4]
  })
}

test "sent rows still count for a follow-up's quiet hours and duplicates" with scenarios {
  with_each_duty((ann, rita, sam) => {
    rows: List<Text> = [
      "+12025550101,America/New_York,08:00,12:00,$1",
      "+12025550101,America/New_York,,,$2",
      "+12025550102,America/New_York,,,$1",
      "+12025550102,America/New_York,,,$1",
    ]

    first = reminders(ann, "14:00", "20:00", rows)
    expect release(rita, first).status() == 200 and close(sam, first, [2, 4]).status() == 200
    second = created(follow_up(ann, first, "14:00", day: 2))
    expect prepare(ann, second).text_at("summary.first_send_at") == "2035-03-02T17:00:00.000Z"
    expect rows_listed(ann, second) == ([3], [5])
    expect windows_or_reasons(ann, second) == ["17:00-18:00", "duplicate_row"]
  })
}

test "a follow-up's new brief can reach a row that was an exception" with scenarios {
  with_each_duty((ann, rita, sam) => {
    first = reminders(ann, "14:00", "20:00", ["+12025550101,UTC,,,$1", "+12025550102,UTC,,,"])
    expect release(rita, first).status() == 200 and close(sam, first, [2]).status() == 200
    second = created(follow_up(ann, first))
    brief = Brief { ..samples.brief(), template: [Part { text: "Please call us." }] }
    expect ann.put(second, json.encode(brief)).status() == 200
    expect prepare(ann, second).status() == 200 and release(rita, second).status() == 200
    expect outbox(sam, second).map(it => "{it.phone} {it.segments[0]}")
      == ["+12025550102 Please call us."]

    expect withdraw(ann, second).status() == 200 and close(sam, second, [3]).status() == 200
    expect conflict(follow_up(ann, second)) == "nothing_left"
  })
}

test "of two follow-ups that are asked for at once, one is made" with scenarios {
  with_author(ann => {
    (rita, sam, run) = (hire("rita", "reviewer"), hire("sam", "sender"), prepared(ann))
    expect release(rita, run).status() == 200 and close(sam, run, []).status() == 200
    replies = simulate(only: [], () => tasks.map_index(2, _ => follow_up(ann, run)))
      .sorted_by(reply => reply.status())
    expect created(replies[0]) == "/runs/" + ann.get(run).text_at("followed_by")
    expect conflict(replies[1]) == "followed_up" and ann.get("/runs").int_at("runs.size") == 2
  })
}

test "whatever fails, a run gives back its room once, and has one follow-up" with scenarios {
  set_time_limit(3m)
  with_author(ann => {
    (rita, sam, run) =
      (hire("rita", "reviewer"), hire("sam", "sender"), prepared(ann, londoners(5)))
    expect release(rita, run).status() == 200
    (author, sender) =
      (ann.with_header("idempotency-key", "k"), sam.with_header("idempotency-key", "k"))
    reply = simulate(() => {
      closing = close(sender, run, [2, 6])
      _ = follow_up(author, run)
      closing
    })

    if reply.end is :status(200) { expect rita.get(run).text_at("status") == "closed" }

    // Clients that got no reply send the same requests again.
    expect close(sender, run, [2, 6]).int_at("sent.notices") == 2
    next = created(follow_up(author, run))
    expect ann.get("/runs").int_at("runs.size") == 2 and room_left(ann) == 6
    expect prepare(ann, next).status() == 200 and rows_listed(ann, next).0 == [3, 4, 5]
  })
}

// `advance` takes a file's latest run to its next stage, and has the rows to report if that closes
// it.
type Move = advance(Tray, [Bool; 5]) | withdraw_run(Tray) | discard_run(Tray) | lose_power
type Moves = List<Move> where it.size <= 16

// A file of rows 2 to 6 and a bad row 7, with its runs so far. `notices` are the last run's.
data Campaign {
  runs: List<Text>,
  progress: Progress = :drafted,
  notices: List<Timed> = [],
  sent: List<Timed> = [],
}

fn Campaign.booked(self) -> List<Timed> {
  if @progress is :out | :stopped { @sent + @notices } else { @sent }
}

// Counts the notices that go from 12:30, and those from 13:00.
fn by_window(notices: [Timed]) -> (Int, Int) {
  early = notices.count(it => it.send_at == at("2035-03-01T12:30:00Z"))
  (early, notices.size - early)
}

fn Campaign.advance(
  edit self,
  team: (TestClient, TestClient, TestClient),
  room: (Int, Int),
  went: [Bool; 5],
) {
  (ann, rita, sam) = team
  run = @latest()
  match @progress {
    :drafted => {
      expect prepare(ann, run).status() == 200
      (noticed, listed) = rows_listed(rita, run)
      expect (noticed + listed).sorted()
        == rows_from(2, 7).filter(row => not @sent.any(it => it.row == row))

      @notices = all_items<Timed>(rita, "{run}/notices")
      early = min(5 - @sent.size, room.0)
      expect by_window(@notices) == (early, min(5 - @sent.size - early, room.1))
      @progress = :planned
    }
    :planned => {
      (early, late) = by_window(@notices)
      fits = early + late > 0 and early <= room.0 and late <= room.1
      expect release(rita, run, rita.get(run).int_at("revision")).status()
        == if fits { 200 } else { 409 }
      @progress = if fits { :out } else { :drafted }
    }
    :out | :stopped => {
      expect conflict(follow_up(ann, run)) == "not_closed"
      gone = @notices.filter(it => went[it.row - 2])
      reply = close(sam, run, gone.map(it => Int(it.row)))
      expect reply.int_at("sent.notices") == gone.size
      expect reply.int_at("unsent.notices") == @notices.size - gone.size
      @sent += gone
      @progress = :done
    }
    :done => {
      @runs.push(created(follow_up(ann, run, "12:30", "14:00")))
      for earlier in @runs[..@runs.size - 1] {
        expect conflict(follow_up(ann, earlier)) == "followed_up"
      }

      @progress = :drafted
    }
  }
}

fn Campaign.latest(self) -> Text { @runs[@runs.size - 1] }

test "no row is sent twice or lost, and just what may be sent is booked" (
  went: [Bool; 5],
  moves: Moves,
) with scenarios {
  set_time_limit(3m)
  with_author(ann => {
    team = (ann, hire("rita", "reviewer"), hire("sam", "sender"))
    rows = rows_in("UTC", 5) + ["555,UTC,,,$1"]
    var both = List.filled_by(2, _ => Campaign { runs: [reminders(ann, "12:30", "14:00", rows)] })
    onward = List.filled_by(12, turn => Move.advance(turn % 2, went))
    for move in onward[..7] + moves + onward {
      match move {
        :advance(tray, reported) => {
          (early, late) = by_window(both.flat_map(it => it.booked()))
          both[tray].advance(team, (2 - early, 4 - late), reported)
        }
        :withdraw_run(tray) => {
          is_allowed = both[tray].progress is :out
          expect withdraw(ann, both[tray].latest()).status() == if is_allowed { 200 } else { 409 }
          if is_allowed { both[tray].progress = :stopped }
        }
        :discard_run(tray) => if both[tray].runs.size > 1 {
          is_allowed = both[tray].progress is :drafted | :planned
          expect ann.delete(both[tray].latest()).status() == if is_allowed { 204 } else { 409 }
          if is_allowed {
            _ = both[tray].runs.pop()
            both[tray].progress = :done
          }
        }
        :lose_power => {
          power_loss()
          start([])
        }
      }
    }
  })
}

// The paths of five runs, oldest first. A and B are closed with every notice sent, but A has an
// exception. C is withdrawn, D is prepared with one exception, and E is an empty draft.
data Month { a: Text, b: Text, c: Text, d: Text, e: Text }

fn a_month_of_runs(ann: TestClient, rita: TestClient, sam: TestClient) -> Month {
  a = reminders(ann, "14:00", "20:00", rows_in("UTC", 2) + ["555,UTC,,,$1"])
  b = reminders(ann, "14:00", "20:00", rows_in("UTC", 2, first_phone: 2))
  for run in [a, b] {
    expect release(rita, run).status() == 200 and close(sam, run, [2, 3]).status() == 200
  }

  c = reminders(ann, "14:00", "20:00", rows_in("UTC", 2, first_phone: 4))
  expect release(rita, c).status() == 200 and withdraw(ann, c).status() == 200
  far_apart = rows_in("UTC", 2, first_phone: 6) + rows_in("Asia/Tokyo", 1, first_phone: 8)
  d = reminders(ann, "14:00", "20:00", far_apart)
  Month { a, b, c, d, e: created(ann.post("/runs", ann.get(d).json_at("brief"))) }
}

// Returns the paths of the runs on a page.
fn paths_in(page: Reply) -> List<Text> {
  expect page.status() == 200
  List.filled_by(page.int_at("runs.size"), at => "/runs/" + page.text_at("runs.{at}.id"))
}

// Returns what the list has for one of the month's runs, which ends with these fields.
fn entry(run: Str, status: Str, fields: [Text], from: Str = "14:00") -> Text {
  start = json.object()
    .put("id", id_of(run))
    .put("title", "Payments due")
    .put("carrier", "acme")
    .put("status", status)
    .put("starts_at", "2035-03-01T{from}:00.000Z")
    .put("deadline", "2035-03-01T20:00:00.000Z")
  "{start.finish().trim_suffix("}")},{fields.join(",")}}"
}

const two_notices = `{"notices":2,"segments":2,"cost":0.015000}`
const no_notices = `{"notices":0,"segments":0,"cost":0.000000}`
const quote_of_two = `"quote":` + two_notices
const both_sent = `"outcome":{"sent":` + two_notices + `,"unsent":` + no_notices + `}`

test "the list shows where each run stands, and leaves out what a run lacks" with scenarios {
  with_each_duty((ann, rita, sam) => {
    Month { a, b, c, d, e } = a_month_of_runs(ann, rita, sam)
    entries = [
      entry(e, "draft", [`"recipients":0`]),
      entry(d, "prepared", [`"recipients":3`, quote_of_two, `"exceptions":1`]),
      entry(c, "withdrawn", [`"recipients":2`, quote_of_two, `"exceptions":0`]),
      entry(b, "closed", [`"recipients":2`, quote_of_two, `"exceptions":0`, both_sent]),
      entry(a, "closed", [`"recipients":3`, quote_of_two, `"exceptions":1`, both_sent]),
    ]

    for member in [ann, rita] {
      expect member.get("/runs").body == `{"runs":[` + entries.join(",") + `],"next":null}`
    }
  })
}

test "a sender's list has no counts of rows, and links just the released runs" with scenarios {
  with_each_duty((ann, rita, sam) => {
    Month { a, b, c, .. } = a_month_of_runs(ann, rita, sam)
    entries = [
      entry(c, "withdrawn", [quote_of_two]),
      entry(b, "closed", [quote_of_two, both_sent]),
      entry(a, "closed", [quote_of_two, both_sent]),
    ]

    expect sam.get("/runs").json_at("runs") == "[{entries.join(",")}]"
    expect close(sam, c, []).status() == 200
    (before, next) = (sam.get("/runs").body, created(follow_up(ann, c)))
    expect sam.get("/runs").body == before
    expect prepare(ann, next).status() == 200 and sam.get("/runs").body == before

    expect release(rita, next, 2).status() == 200
    page = sam.get("/runs")
    expect page.json_at("runs.0")
      == entry(next, "released", [quote_of_two, "\"follows\":\"{id_of(c)}\""], from: "15:00")
    expect page.text_at("runs.1.followed_by") == id_of(next)
  })
}

fn runs_with(member: TestClient, filter: Str) -> List<Text> {
  paths_in(member.get("/runs?{filter}"))
}

test "the list is filtered by status before it's cut into pages" with scenarios {
  with_each_duty((ann, rita, sam) => {
    Month { a, b, c, d, e } = a_month_of_runs(ann, rita, sam)
    expect runs_with(rita, "status=closed") == [b, a]
    first = rita.get("/runs?status=closed&limit=1")
    second = rita.get("/runs?status=closed&limit=1&from={first.text_at("next")}")
    expect paths_in(first) == [b] and paths_in(second) == [a] and second.json_at("next") == "null"
    expect rita.get("/runs?status=released").body == `{"runs":[],"next":null}`
    expect runs_with(rita, "status=draft") == [e] and runs_with(rita, "status=prepared") == [d]
    expect runs_with(sam, "status=draft") == [] and runs_with(sam, "status=prepared") == []
    expect runs_with(rita, "status=&needs_follow_up=") == [e, d, c, b, a]
    expect runs_with(sam, "status=&needs_follow_up=") == [c, b, a]
  })
}

test "a filter's value has to be spelled exactly" with scenarios {
  with_author(ann => {
    for status in ["sent", "Closed", "closed,draft", "closed%20", "4"] {
      expect ann.get("/runs?status={status}").status() == 400
    }

    for answer in ["maybe", "True", "FALSE", "1", "0", "on", "off", "yes", "null"] {
      expect ann.get("/runs?needs_follow_up={answer}").status() == 400
    }
  })
}

test "a closed run needs a follow-up while it has an unsent row and no follow-up" with scenarios {
  with_each_duty((ann, rita, sam) => {
    Month { a, b, c, d, e } = a_month_of_runs(ann, rita, sam)
    expect runs_with(ann, "needs_follow_up=true") == [a]
    expect runs_with(ann, "needs_follow_up=false") == [e, d, c, b]
    expect runs_with(ann, "status=closed&needs_follow_up=false") == [b]
    expect runs_with(hire("bo", "author"), "needs_follow_up=true") == []

    f = created(follow_up(ann, a))
    page = ann.get("/runs")
    expect page.json_at("runs.0")
      == entry(f, "draft", [`"recipients":1`, "\"follows\":\"{id_of(a)}\""], from: "15:00")
    expect paths_in(page)[5] == a and page.text_at("runs.5.followed_by") == id_of(f)
    expect runs_with(ann, "needs_follow_up=true") == []
    expect rita.delete(f).status() == 204
    again = ann.get("/runs?needs_follow_up=true")
    expect paths_in(again) == [a] and not again.contains("followed_by")

    expect runs_with(sam, "status=withdrawn") == [c]
    expect close(sam, c, []).status() == 200 and runs_with(sam, "status=withdrawn") == []
    both = ann.get("/runs?needs_follow_up=true")
    expect paths_in(both) == [c, a] and both.json_at("runs.0.outcome.unsent") == two_notices

    brief = ann.get(d).json_at("brief")
    expect ann.put(d, brief).status() == 200
    for _ in 0..300 { expect ann.post("/runs", brief).status() == 201 }
    kill()
    start([])
    later = ann.get("/runs?limit=200").text_at("next")
    expect ann.get("/runs?limit=200&from={later}").json_at("runs.101")
      == entry(d, "draft", [`"recipients":3`])
    expect runs_with(ann, "status=closed") == [c, b, a]
  })
}

test "a sender can't ask which closed runs need a follow-up" with scenarios {
  with_each_duty((ann, rita, sam) => {
    month = a_month_of_runs(ann, rita, sam)
    for answer in [true, false] {
      for status in ["", "closed"] {
        refusal = sam.get("/runs?status={status}&needs_follow_up={answer}")
        expect refusal.status() == 403 and refusal.text_at("error") == "not_allowed"
      }
    }

    expect runs_with(sam, "status=withdrawn&needs_follow_up=false") == [month.c]
    expect runs_with(sam, "status=withdrawn&needs_follow_up=true") == []
  })
}

type Author = ann | bo

// How far a run of two good rows gets. It's a follow-up of the run before it, if that can have one
// and `follows` is set.
data Fate { author: Author, follows: Bool, has_bad_row: Bool, reaches: Progress, went: [Bool; 2] }

type Fates = List<Fate> where it.size <= 6

// Returns the run's path. `last` is that of the run before it.
fn play_out(fate: Fate, author: TestClient, staff: (TestClient, TestClient), last: Str?) -> Text {
  (rita, sam) = staff
  asked = if fate.follows and last is some(earlier) {
    some(follow_up(author, earlier))
  } else {
    none
  }

  run = if asked is some(reply) and reply.status() == 201 {
    created(reply)
  } else {
    draft(author, londoners(2) + if fate.has_bad_row { "555,UTC,Cy,$1,5 March" } else { "" })
  }

  if fate.reaches is :drafted { return run }
  plan = prepare(author, run)
  if fate.reaches is :planned or plan.int_at("summary.quote.notices") == 0 { return run }
  expect release(rita, run, plan.int_at("revision")).status() == 200
  if fate.reaches is :stopped { expect withdraw(author, run).status() == 200 }
  if fate.reaches is :done {
    sent = rows_listed(rita, run).0.filter(row => fate.went[row - 2])
    expect close(sam, run, sent).status() == 200
  }

  run
}

// What's found by opening a run. `fields` has its JSON for each of `listed_fields`.
data Opened { path: Text, author: Author, status: Text, needs_follow_up: Bool, fields: List<Text> }

// Each field of the list, and where the run itself has it.
const listed_fields: List<(Text, Text)> = [
  ("id", "id"),
  ("title", "brief.title"),
  ("carrier", "brief.carrier"),
  ("status", "status"),
  ("starts_at", "brief.starts_at"),
  ("deadline", "brief.deadline"),
  ("recipients", "recipients"),
  ("quote", "summary.quote"),
  ("exceptions", "summary.exceptions"),
  ("outcome", "outcome"),
  ("follows", "follows"),
  ("followed_by", "followed_by"),
]

// Returns "" if there's no such field.
fn field_in(body: Str, path: Str) -> Text {
  doc = json.parse(body)
  var node = doc.root()
  for name in path.split('.') { node = node.get(name) else return "" }
  node.json()
}

fn open_in_turn(reviewer: TestClient, run: Str, author: Author) -> Opened {
  shown = reviewer.get(run)
  status = shown.text_at("status")
  needs_follow_up = status == "closed"
    and not shown.contains("followed_by")
    and rows_by_report(reviewer, run, false) + rows_listed(reviewer, run).1 != []
  fields = listed_fields.map(it => field_in(shown.body, it.1))
  Opened { path: run, author, status, needs_follow_up, fields }
}

// Returns the JSON of each run on each page, and expects all pages but the last to be full.
fn page_through(member: TestClient, filter: Str, limit: Int) -> List<Text> {
  var entries = List<Text>(), from = ""
  loop {
    page = member.get("/runs?{filter}&limit={limit}&from={from}")
    size = page.int_at("runs.size")
    expect size <= limit and (size > 0 or from == "")
    entries += List.filled_by(size, at => page.json_at("runs.{at}"))
    if page.json_at("next") == "null" { return entries }
    expect size == limit
    from = page.text_at("next")
  }
}

type ShortPage = Int where 1 <= it <= 2

test "a filtered list has just what opening every run would find" (fates: Fates, limit: ShortPage)
    with scenarios {
  set_time_limit(3m)
  with_author(ann => {
    (bo, rita, sam) = (hire("bo", "author"), hire("rita", "reviewer"), hire("sam", "sender"))
    expect set_carrier(ann, Carrier { ..samples.carrier(), segments_per_hour: 16 }) == 204
    closed = Fate {
      author: :ann,
      follows: true,
      has_bad_row: true,
      reaches: :done,
      went: [true, false],
    }

    var made = List<(Text, Author)>()
    for fate in [closed, closed] + fates {
      (author, last) =
        (if fate.author is :ann { ann } else { bo }, made.last().map(it => copy it.0))
      made.push((play_out(fate, author, (rita, sam), last), fate.author))
    }

    opened = made.reversed().map(it => open_in_turn(rita, it.0, it.1))
    for (status, answer) in every_filter() {
      filter = "status={status}&needs_follow_up={answer}"
      matching = opened.filter(it => {
        (status == "" or it.status == status) and (answer == "" or "{it.needs_follow_up}" == answer)
      })

      for (member, sees_all) in [(rita, true), (ann, false)] {
        listed = page_through(member, filter, limit)
        expect listed.map(run => listed_fields.map(it => field_in(run, it.0)))
          == matching.filter(it => sees_all or it.author is :ann).map(it => it.fields)
      }

      if answer != "" { continue }
      expect page_through(sam, filter, limit).map(run => field_in(run, "id"))
        == matching.filter(it => it.status is not ("draft" | "prepared")).map(it => it.fields[0])
    }
  })
}
