// The routes by which a reviewer inspects a run's notices and exceptions.
import json { Json }
import server/http { Request, SignedIn }
import server/store
import server/verbs { Verbs }
import ./access { OpenRun }
import ./charsets { Money }
import ./exceptions { Exception }
import ./plans { Notice }
import ./state { batch_size, Batches, database }
import ./runs

pub fn add_routes(edit router: http.Router<Text>) {
  router.read("GET /runs/:id/notices", list_notices)
  router.read("GET /runs/:id/exceptions", list_exceptions)
}

type PageSize = Int where 1 <= it <= 1_000

// `next` is the following page's `from`. Pages belong together if they have the same revision.
data Page<T> { revision: Int, items: List<T>, next: Size? }
Page<T: Json> is Json { writes_null = true }

fn page<T: Copy + Owned + store.Row, Item: Owned>(
  open: OpenRun,
  batches: Batches<T>,
  from: Size,
  limit: PageSize,
  to_item: fn(T) -> Item?,
) -> Page<Item> {
  if open.run.stage is :draft { fail runs.not_prepared() }

  var items = List<Item>()
  for row in batches.all().under(open.id).from((open.id, from / batch_size)) {
    for offset, stored in open.read(row.value()).items {
      position = row.key().1 * batch_size + offset
      if position < from { continue }
      item = to_item(stored) else continue
      if items.size == limit {
        return Page { revision: open.run.revision, items, next: position }
      }

      items.push(item)
    }
  }

  Page { revision: open.run.revision, items, next: none }
}

data NoticeResponse is Json {
  row: Size,
  phone: Text,
  send_at: Moment,
  send_before: Moment,
  character_set: Text,
  forced_by: Text?,
  shortened: Bool,
  segments: List<Text>,
  cost: Money,
}

fn notice_response(notice: Notice) -> NoticeResponse {
  NoticeResponse {
    row: notice.row,
    phone: notice.phone,
    send_at: notice.send_at(),
    send_before: notice.send_before(),
    character_set: notice.character_set,
    forced_by: notice.forced_by.map(character => "{character}"),
    shortened: notice.version > 0,
    segments: notice.segments,
    cost: notice.cost(),
  }
}

data WantedNotices is http.Query { from: Size = 0, limit: PageSize = 100 }

fn list_notices(
  caller: SignedIn<Text>,
  request: Request,
  id: Str,
  wanted: WantedNotices,
) -> Page<NoticeResponse> {
  database.read(request, state => {
    open = access.open_run(state, caller.id, id, :inspect_run)
    page(open, state.notices, wanted.from, wanted.limit, notice => some(notice_response(notice)))
  })
}

data WantedExceptions is http.Query {
  from: Size = 0,
  limit: PageSize = 100,
  missing_deadline: Bool?,
}

fn list_exceptions(
  caller: SignedIn<Text>,
  request: Request,
  id: Str,
  wanted: WantedExceptions,
) -> Page<Exception> {
  database.read(request, state => {
    open = access.open_run(state, caller.id, id, :inspect_run)
    page(open, state.exceptions, wanted.from, wanted.limit, exception => {
      is_wanted = wanted.missing_deadline is none
        or wanted.missing_deadline == exception.reason.misses_deadline
      if is_wanted { some(exception) } else { none }
    })
  })
}
