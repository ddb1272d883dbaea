// The routes that read a run's plan: its pages for a reviewer, and its file for the sending system.
import json { Json }
import server/http { Request, SignedIn }
import server/store
import server/verbs { Verbs }
import ./access { OpenRun }
import ./charsets { Money }
import ./exceptions { Exception }
import ./plans { Notice, Plan }
import ./state { batch_of, batch_size, Batches, database, State }
import ./runs

pub fn add_routes(edit router: http.Router<Text>) {
  // One page or batch may hold all of a run's text, which JSON's escapes can make six times larger.
  router.with(http.Options { cpu: 10s, memory: 1 << 30 }, group => {
    group.read("GET /runs/:id/notices", list_notices)
    group.read("GET /runs/:id/exceptions", list_exceptions)
    group.stream("GET /runs/:id/outbox", send_outbox)
  })
}

type PageSize = Int where 1 <= it <= 1_000

// `next` is the following page's `from`. Pages belong together if they have the same revision.
data Page<T> { revision: Int, items: List<T>, next: Size? }
Page<T: Json> is Json { writes_null = true }

fn page<T: Copy + Owned + store.Row, Item: Owned>(
  open: OpenRun,
  batches: Batches<T>,
  from: Size,
  limit: PageSize,
  to_item: fn(T) -> Item?,
) -> Page<Item> {
  if open.run.stage is :draft { fail runs.not_prepared() }

  var items = List<Item>()
  for row in batches.all().under(open.id).from((open.id, from / batch_size)) {
    for offset, stored in open.read(row.value()).items {
      position = row.key().1 * batch_size + offset
      if position < from { continue }
      item = to_item(stored) else continue
      if items.size == limit {
        return Page { revision: open.run.revision, items, next: position }
      }

      items.push(item)
    }
  }

  Page { revision: open.run.revision, items, next: none }
}

data NoticeResponse is Json {
  id: Text,  // the same in every download, so that the sending system can tell what it has sent
  row: Size,
  phone: Text,
  send_at: Moment,
  send_before: Moment,
  character_set: Text,
  forced_by: Text?,
  shortened: Bool,
  segments: List<Text>,
  cost: Money,
}

spec fn NoticeResponse.tells(self, run_id: Str, notice: Notice) -> Bool {
  @id == "{run_id}-{notice.row}"
    and @row == notice.row
    and @phone == notice.phone
    and @send_at.micros() == notice.window.from * 60_000_000
    and @send_before.micros() == notice.window.until * 60_000_000
    and @character_set == notice.character_set
    and @segments == notice.segments
    and @cost.units == notice.segments.size * notice.price_per_segment.units
}

fn notice_response(run_id: Str, notice: Notice) -> NoticeResponse {
  claim result.tells(run_id, notice)

  NoticeResponse {
    id: notice.id_in(run_id),
    row: notice.row,
    phone: notice.phone,
    send_at: notice.send_at(),
    send_before: notice.send_before(),
    character_set: notice.character_set,
    forced_by: notice.forced_by.map(character => "{character}"),
    shortened: notice.version > 0,
    segments: notice.segments,
    cost: notice.cost(),
  }
}

data WantedNotices is http.Query { from: Size = 0, limit: PageSize = 100, sent: Bool? }

fn list_notices(
  caller: SignedIn<Text>,
  request: Request,
  id: Str,
  wanted: WantedNotices,
) -> Page<NoticeResponse> {
  database.read(request, state => {
    open = access.open_run(state, caller.id, id, :inspect_run)
    var sent_rows = Set<Size>()
    if wanted.sent is not none {
      _ = open.run.check_closed()
      sent_rows = state.sent_by(id, open.run)
    }

    page(open, state.notices, wanted.from, wanted.limit, notice => {
      is_wanted = wanted.sent is none or wanted.sent == sent_rows.has(notice.row)
      if is_wanted { some(notice_response(id, notice)) } else { none }
    })
  })
}

data WantedExceptions is http.Query {
  from: Size = 0,
  limit: PageSize = 100,
  missing_deadline: Bool?,
}

fn list_exceptions(
  caller: SignedIn<Text>,
  request: Request,
  id: Str,
  wanted: WantedExceptions,
) -> Page<Exception> {
  database.read(request, state => {
    open = access.open_run(state, caller.id, id, :inspect_run)
    page(open, state.exceptions, wanted.from, wanted.limit, exception => {
      is_wanted = wanted.missing_deadline is none
        or wanted.missing_deadline == exception.reason.misses_deadline
      if is_wanted { some(exception) } else { none }
    })
  })
}

// Sends a line of JSON for each notice. A released file never changes, so its batches can be read
// one at a time, and a slow client holds nothing open. If the run is stopped meanwhile, the next
// read fails, and the response breaks off before its end marker.
fn send_outbox(caller: SignedIn<Text>, edit out: http.Stream, request: Request, id: Str) {
  // It reads the batches in order from the first, and sends each once before it reads the next.
  claim before outbox_batch(_, _, run_id, number) {
    run_id == id and number == outbox_batch.calls.size and number == add_lines.calls.size
  }

  claim before add_lines(_, run_id, notices) {
    run_id == id
      and add_lines.calls.size + 1 == outbox_batch.calls.size
      and last outbox_batch returned some(fetched)
      and fetched == notices
  }

  claim if succeeds { http.Stream.send_with returned _ }
  claim never uses http.BodyWriter.add except [add_lines]

  var batch = outbox_batch(caller, request, id, 0)
  out.send_with(http.download("outbox.jsonl", []), to => {
    // The file is only completed after the last batch.
    claim if succeeds { old batch is none or last outbox_batch returned none }

    var number = 0
    while batch is some(notices) {
      add_lines(edit to, id, notices)
      number += 1
      batch = outbox_batch(caller, request, id, number)
    }
  })
}

fn add_lines(edit to: http.BodyWriter, id: Str, notices: [Notice]) {
  claim before http.BodyWriter.add(_, bytes) {
    notices.get(http.BodyWriter.add.calls.size) is some(notice)
      and last outbox_line(run_id, given) returned line
      and run_id == id
      and given == notice
      and bytes == line.bytes
  }

  claim if succeeds { http.BodyWriter.add.calls.size == notices.size }

  for notice in notices { to.add(outbox_line(id, notice)) }
}

fn outbox_line(id: Str, notice: Notice) -> Text {
  claim result.ends_with("\n") and not result.bytes[..result.size - 1].has('\n')
  claim any sent: NoticeResponse { json.means(result, sent) and sent.tells(id, notice) }

  "{json.encode(notice_response(id, notice))}\n"
}

fn outbox_batch(caller: SignedIn<Text>, request: Request, id: Str, number: Int) -> List<Notice>? {
  database.read(request, state => released_batch(state, caller.id, id, number))
}

// Returns none after the last batch.
fn released_batch(state: State, member: Str, id: Str, number: Int) -> List<Notice>? {
  claim if succeeds { state.runs.row(id)?.stage is some(:released(_, _)) }
  claim every plan: Plan {
    if succeeds and state.holds_plan(id, plan) {
      wanted = batch_of(plan.notices, number)
      if wanted.is_empty() { result is none } else { result is some(notices) and notices == wanted }
    }
  }

  open = access.open_run(state, member, id, :fetch_outbox)
  _ = open.run.check_sendable()
  some(open.read(try state.notices.get((id, number))).items)
}
