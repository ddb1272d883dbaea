// The list of runs: what each member sees of it, and its filters and pages.
import json
import server/scenarios { Reply, TestClient, kill, start }
import ../carriers { Carrier }
import ../samples
import ./helpers/inputs { Progress, every_filter, londoners, rows_in, two_recipients }
import ./helpers/replies { created, id_of, rows_by_report, rows_listed }
import ./helpers/setups { hire, set_carrier, with_author, with_each_duty }
import ./helpers/steps { close, draft, follow_up, prepare, release, reminders, withdraw }

test "an author sees their own runs, and a reviewer sees all" with scenarios {
  with_author(ann => {
    (bo, rita) = (hire("bo", "author"), hire("rita", "reviewer"))
    (anns, bos) = (draft(ann), draft(bo))
    expect ann.get("/runs").int_at("runs.size") == 1
    expect ann.get(bos).status() == 404 and ann.delete(bos).status() == 404
    expect rita.put("{anns}/recipients", two_recipients, :text).status() == 403

    first = rita.get("/runs?limit=1")
    expect bos.ends_with(first.text_at("runs.0.id"))
    expect anns.ends_with(rita.get("/runs?from={first.text_at("next")}").text_at("runs.0.id"))
  })
}

// The paths of five runs, oldest first. A and B are closed with every notice sent, but A has an
// exception. C is withdrawn, D is prepared with one exception, and E is an empty draft.
data Month { a: Text, b: Text, c: Text, d: Text, e: Text }

fn a_month_of_runs(ann: TestClient, rita: TestClient, sam: TestClient) -> Month {
  a = reminders(ann, "14:00", "20:00", rows_in("UTC", 2) + ["555,UTC,,,$1"])
  b = reminders(ann, "14:00", "20:00", rows_in("UTC", 2, first_phone: 2))
  for run in [a, b] {
    expect release(rita, run).status() == 200 and close(sam, run, [2, 3]).status() == 200
  }

  c = reminders(ann, "14:00", "20:00", rows_in("UTC", 2, first_phone: 4))
  expect release(rita, c).status() == 200 and withdraw(ann, c).status() == 200
  far_apart = rows_in("UTC", 2, first_phone: 6) + rows_in("Asia/Tokyo", 1, first_phone: 8)
  d = reminders(ann, "14:00", "20:00", far_apart)
  Month { a, b, c, d, e: created(ann.post("/runs", ann.get(d).json_at("brief"))) }
}

// Returns the paths of the runs on a page.
fn paths_in(page: Reply) -> List<Text> {
  expect page.status() == 200
  List.filled_by(page.int_at("runs.size"), at => "/runs/" + page.text_at("runs.{at}.id"))
}

fn runs_with(member: TestClient, filter: Str) -> List<Text> {
  paths_in(member.get("/runs?{filter}"))
}

// Returns what the list has for one of the month's runs, which ends with these fields.
fn entry(run: Str, status: Str, fields: [Text], from: Str = "14:00") -> Text {
  start = json.object()
    .put("id", id_of(run))
    .put("title", "Payments due")
    .put("carrier", "acme")
    .put("status", status)
    .put("starts_at", "2035-03-01T{from}:00.000Z")
    .put("deadline", "2035-03-01T20:00:00.000Z")
  "{start.finish().trim_suffix("}")},{fields.join(",")}}"
}

const two_notices = `{"notices":2,"segments":2,"cost":0.015000}`
const no_notices = `{"notices":0,"segments":0,"cost":0.000000}`
const quote_of_two = `"quote":` + two_notices
const both_sent = `"outcome":{"sent":` + two_notices + `,"unsent":` + no_notices + `}`

test "the list shows where each run stands, and leaves out what a run lacks" with scenarios {
  with_each_duty((ann, rita, sam) => {
    Month { a, b, c, d, e } = a_month_of_runs(ann, rita, sam)
    entries = [
      entry(e, "draft", [`"recipients":0`]),
      entry(d, "prepared", [`"recipients":3`, quote_of_two, `"exceptions":1`]),
      entry(c, "withdrawn", [`"recipients":2`, quote_of_two, `"exceptions":0`]),
      entry(b, "closed", [`"recipients":2`, quote_of_two, `"exceptions":0`, both_sent]),
      entry(a, "closed", [`"recipients":3`, quote_of_two, `"exceptions":1`, both_sent]),
    ]

    for member in [ann, rita] {
      expect member.get("/runs").body == `{"runs":[` + entries.join(",") + `],"next":null}`
    }
  })
}

test "a sender's list has no counts of rows, and links just the released runs" with scenarios {
  with_each_duty((ann, rita, sam) => {
    Month { a, b, c, .. } = a_month_of_runs(ann, rita, sam)
    entries = [
      entry(c, "withdrawn", [quote_of_two]),
      entry(b, "closed", [quote_of_two, both_sent]),
      entry(a, "closed", [quote_of_two, both_sent]),
    ]

    expect sam.get("/runs").json_at("runs") == "[{entries.join(",")}]"
    expect close(sam, c, []).status() == 200
    (before, next) = (sam.get("/runs").body, created(follow_up(ann, c)))
    expect sam.get("/runs").body == before
    expect prepare(ann, next).status() == 200 and sam.get("/runs").body == before

    expect release(rita, next, 2).status() == 200
    page = sam.get("/runs")
    expect page.json_at("runs.0")
      == entry(next, "released", [quote_of_two, "\"follows\":\"{id_of(c)}\""], from: "15:00")
    expect page.text_at("runs.1.followed_by") == id_of(next)
  })
}

test "the list is filtered by status before it's cut into pages" with scenarios {
  with_each_duty((ann, rita, sam) => {
    Month { a, b, c, d, e } = a_month_of_runs(ann, rita, sam)
    expect runs_with(rita, "status=closed") == [b, a]
    first = rita.get("/runs?status=closed&limit=1")
    second = rita.get("/runs?status=closed&limit=1&from={first.text_at("next")}")
    expect paths_in(first) == [b] and paths_in(second) == [a] and second.json_at("next") == "null"
    expect rita.get("/runs?status=released").body == `{"runs":[],"next":null}`
    expect runs_with(rita, "status=draft") == [e] and runs_with(rita, "status=prepared") == [d]
    expect runs_with(sam, "status=draft") == [] and runs_with(sam, "status=prepared") == []
    expect runs_with(rita, "status=&needs_follow_up=") == [e, d, c, b, a]
    expect runs_with(sam, "status=&needs_follow_up=") == [c, b, a]
  })
}

test "a filter's value has to be spelled exactly" with scenarios {
  with_author(ann => {
    for status in ["sent", "Closed", "closed,draft", "closed%20", "4"] {
      expect ann.get("/runs?status={status}").status() == 400
    }

    for answer in ["maybe", "True", "FALSE", "1", "0", "on", "off", "yes", "null"] {
      expect ann.get("/runs?needs_follow_up={answer}").status() == 400
    }
  })
}

test "a closed run needs a follow-up while it has an unsent row and no follow-up" with scenarios {
  with_each_duty((ann, rita, sam) => {
    Month { a, b, c, d, e } = a_month_of_runs(ann, rita, sam)
    expect runs_with(ann, "needs_follow_up=true") == [a]
    expect runs_with(ann, "needs_follow_up=false") == [e, d, c, b]
    expect runs_with(ann, "status=closed&needs_follow_up=false") == [b]
    expect runs_with(hire("bo", "author"), "needs_follow_up=true") == []

    f = created(follow_up(ann, a))
    page = ann.get("/runs")
    expect page.json_at("runs.0")
      == entry(f, "draft", [`"recipients":1`, "\"follows\":\"{id_of(a)}\""], from: "15:00")
    expect paths_in(page)[5] == a and page.text_at("runs.5.followed_by") == id_of(f)
    expect runs_with(ann, "needs_follow_up=true") == []
    expect rita.delete(f).status() == 204
    again = ann.get("/runs?needs_follow_up=true")
    expect paths_in(again) == [a] and not again.contains("followed_by")

    expect runs_with(sam, "status=withdrawn") == [c]
    expect close(sam, c, []).status() == 200 and runs_with(sam, "status=withdrawn") == []
    both = ann.get("/runs?needs_follow_up=true")
    expect paths_in(both) == [c, a] and both.json_at("runs.0.outcome.unsent") == two_notices

    brief = ann.get(d).json_at("brief")
    expect ann.put(d, brief).status() == 200
    for _ in 0..300 { expect ann.post("/runs", brief).status() == 201 }
    kill()
    start([])
    later = ann.get("/runs?limit=200").text_at("next")
    expect ann.get("/runs?limit=200&from={later}").json_at("runs.101")
      == entry(d, "draft", [`"recipients":3`])
    expect runs_with(ann, "status=closed") == [c, b, a]
  })
}

test "a sender can't ask which closed runs need a follow-up" with scenarios {
  with_each_duty((ann, rita, sam) => {
    month = a_month_of_runs(ann, rita, sam)
    for answer in [true, false] {
      for status in ["", "closed"] {
        refusal = sam.get("/runs?status={status}&needs_follow_up={answer}")
        expect refusal.status() == 403 and refusal.text_at("error") == "not_allowed"
      }
    }

    expect runs_with(sam, "status=withdrawn&needs_follow_up=false") == [month.c]
    expect runs_with(sam, "status=withdrawn&needs_follow_up=true") == []
  })
}

type Author = ann | bo

// How far a run of two good rows gets. It's a follow-up of the run before it, if that can have one
// and `follows` is set.
data Fate { author: Author, follows: Bool, has_bad_row: Bool, reaches: Progress, went: [Bool; 2] }

type Fates = List<Fate> where it.size <= 6

// Returns the run's path. `last` is that of the run before it.
fn play_out(fate: Fate, author: TestClient, staff: (TestClient, TestClient), last: Str?) -> Text {
  (rita, sam) = staff
  asked = if fate.follows and last is some(earlier) {
    some(follow_up(author, earlier))
  } else {
    none
  }

  run = if asked is some(reply) and reply.status() == 201 {
    created(reply)
  } else {
    draft(author, londoners(2) + if fate.has_bad_row { "555,UTC,Cy,$1,5 March" } else { "" })
  }

  if fate.reaches is :drafted { return run }
  plan = prepare(author, run)
  if fate.reaches is :planned or plan.int_at("summary.quote.notices") == 0 { return run }
  expect release(rita, run, plan.int_at("revision")).status() == 200
  if fate.reaches is :stopped { expect withdraw(author, run).status() == 200 }
  if fate.reaches is :done {
    sent = rows_listed(rita, run).0.filter(row => fate.went[row - 2])
    expect close(sam, run, sent).status() == 200
  }

  run
}

// What's found by opening a run. `fields` has its JSON for each of `listed_fields`.
data Opened { path: Text, author: Author, status: Text, needs_follow_up: Bool, fields: List<Text> }

// Each field of the list, and where the run itself has it.
const listed_fields: List<(Text, Text)> = [
  ("id", "id"),
  ("title", "brief.title"),
  ("carrier", "brief.carrier"),
  ("status", "status"),
  ("starts_at", "brief.starts_at"),
  ("deadline", "brief.deadline"),
  ("recipients", "recipients"),
  ("quote", "summary.quote"),
  ("exceptions", "summary.exceptions"),
  ("outcome", "outcome"),
  ("follows", "follows"),
  ("followed_by", "followed_by"),
]

// Returns "" if there's no such field.
fn field_in(body: Str, path: Str) -> Text {
  doc = json.parse(body)
  var node = doc.root()
  for name in path.split('.') { node = node.get(name) else return "" }
  node.json()
}

fn open_in_turn(reviewer: TestClient, run: Str, author: Author) -> Opened {
  shown = reviewer.get(run)
  status = shown.text_at("status")
  needs_follow_up = status == "closed"
    and not shown.contains("followed_by")
    and rows_by_report(reviewer, run, false) + rows_listed(reviewer, run).1 != []
  fields = listed_fields.map(it => field_in(shown.body, it.1))
  Opened { path: run, author, status, needs_follow_up, fields }
}

// Returns the JSON of each run on each page, and expects all pages but the last to be full.
fn page_through(member: TestClient, filter: Str, limit: Int) -> List<Text> {
  var entries = List<Text>(), from = ""
  loop {
    page = member.get("/runs?{filter}&limit={limit}&from={from}")
    size = page.int_at("runs.size")
    expect size <= limit and (size > 0 or from == "")
    entries += List.filled_by(size, at => page.json_at("runs.{at}"))
    if page.json_at("next") == "null" { return entries }
    expect size == limit
    from = page.text_at("next")
  }
}

type ShortPage = Int where 1 <= it <= 2

test "a filtered list has just what opening every run would find" (fates: Fates, limit: ShortPage)
    with scenarios {
  set_time_limit(3m)
  with_author(ann => {
    (bo, rita, sam) = (hire("bo", "author"), hire("rita", "reviewer"), hire("sam", "sender"))
    expect set_carrier(ann, Carrier { ..samples.carrier(), segments_per_hour: 16 }) == 204
    closed = Fate {
      author: :ann,
      follows: true,
      has_bad_row: true,
      reaches: :done,
      went: [true, false],
    }

    var made = List<(Text, Author)>()
    for fate in [closed, closed] + fates {
      (author, last) =
        (if fate.author is :ann { ann } else { bo }, made.last().map(it => copy it.0))
      made.push((play_out(fate, author, (rita, sam), last), fate.author))
    }

    opened = made.reversed().map(it => open_in_turn(rita, it.0, it.1))
    for (status, answer) in every_filter() {
      filter = "status={status}&needs_follow_up={answer}"
      matching = opened.filter(it => {
        (status == "" or it.status == status) and (answer == "" or "{it.needs_follow_up}" == answer)
      })

      for (member, sees_all) in [(rita, true), (ann, false)] {
        listed = page_through(member, filter, limit)
        expect listed.map(run => listed_fields.map(it => field_in(run, it.0)))
          == matching.filter(it => sees_all or it.author is :ann).map(it => it.fields)
      }

      if answer != "" { continue }
      expect page_through(sam, filter, limit).map(run => field_in(run, "id"))
        == matching.filter(it => it.status is not ("draft" | "prepared")).map(it => it.fields[0])
    }
  })
}
