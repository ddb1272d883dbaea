// The routes by which a run is drafted, prepared, released, withdrawn, closed and followed up.
import error
import json { Json }
import tasks
import server/http { Created, Reply, Request, Response, SignedIn }
import server/saved_state { Tx }
import server/verbs { Verbs }
import ./access
import ./carriers { Carrier }
import ./listing { Filter, ListedRun }
import ./outcomes { Outcome }
import ./plans { Plan }
import ./proposals { Proposal }
import ./runs { Brief, Release, Run, Status, Withdrawal }
import ./shares { Room }
import ./summaries { Summary }
import ./state { database, Sent, State }
import ./uploads

const large = http.Options { cpu: 60s, time_limit: 10m, memory: 1 << 30 }
const max_planning_time = 1m

// The ids of the largest run take under 5 MB, so this has room for any layout of them.
const max_report_bytes = 16 << 20

pub fn add_routes(edit router: http.Router<Text>) {
  router.read("GET /runs", list)
  router.read("GET /runs/:id", show)
  router.write("POST /runs/:id/release", release)
  router.write("POST /runs/:id/withdraw", withdraw)
  router.write("POST /runs/:id/follow-up", follow_up)
  router.with(large, group => {
    // allow(mass-assignment): the author supplies all of a brief
    group.write("POST /runs", create)

    // allow(mass-assignment): the author supplies all of a brief
    group.write("PUT /runs/:id", rewrite)
    group.write("DELETE /runs/:id", discard)
    group.write("POST /runs/:id/prepare", prepare)
  })

  router.with(http.Options { ..large, max_body: uploads.max_file_bytes }, group => {
    group.write("PUT /runs/:id/recipients", upload)
  })

  router.with(http.Options { ..large, max_body: max_report_bytes }, group => {
    group.write("POST /runs/:id/close", close)
  })
}

data RunResponse is Json {
  id: Text,
  status: Text,
  revision: Int,
  author: Text,
  brief: Brief,
  recipients: Size,
  carrier: Carrier?,
  summary: Summary?,
  release: Release?,
  withdrawal: Withdrawal?,
  outcome: Outcome?,
  follows: Text?,
  followed_by: Text?,
}

fn response(id: Str, run: Run) -> RunResponse {
  prepared = run.prepared()
  RunResponse {
    id,
    status: run.stage.name,
    revision: run.revision,
    author: run.author,
    brief: run.brief,
    recipients: run.recipients,
    carrier: prepared?.carrier,
    summary: prepared?.summary,
    release: run.release(),
    withdrawal: run.withdrawal(),
    outcome: run.outcome(),
    follows: run.origin?.follows,
    followed_by: run.followed_by,
  }
}

// A query's Bool would also take other spellings, such as "True".
type Answer = yes | no

Answer is http.Query {
  yes as "true"
  no as "false"
}

type PageSize = Int where 1 <= it <= 200

data Wanted is http.Query {
  from: Text = "",
  limit: PageSize = 50,
  status: Status?,
  needs_follow_up: Answer?,
}

data RunsResponse { runs: List<ListedRun>, next: Text? }
RunsResponse is Json { writes_null = true }

fn list(caller: SignedIn<Text>, request: Request, wanted: Wanted) -> RunsResponse {
  filter = Filter {
    status: wanted.status,
    needs_follow_up: wanted.needs_follow_up.map(it => it is :yes),
  }

  database.read(request, state => {
    page = access.list_runs(state, caller.id, filter, wanted.from, wanted.limit)
    RunsResponse { runs: page.items, next: page.next }
  })
}

fn show(caller: SignedIn<Text>, request: Request, id: Str) -> RunResponse {
  database.read(
    request,
    state => response(id, access.open_run(state, caller.id, id, :inspect_run).run),
  )
}

fn create(caller: SignedIn<Text>, request: Request, brief: Brief) -> Response {
  check_brief(caller, request, brief)
  database.write(request, caller, (state, tx) => {
    access.permit(state, tx.user_id, :write_run)
    (id, run) = (tx.new_id(), Run { author: tx.user_id, brief })
    state.runs.insert(id, run)
    Created(response(id, run)).respond()
  })
}

// This can come before the change, since a carrier is never removed.
fn check_brief(caller: SignedIn<Text>, request: Request, brief: Brief) {
  access.permit(database.state(), caller.id, :write_run)
  request.compute(() => brief.validate())
  has_carrier = database.state().carriers.has(brief.carrier)
  error.check(has_carrier, "there's no such carrier", code: "unknown_carrier")
}

// Makes the run's next revision, which is a draft with no plan unless `change` says otherwise.
fn revise(edit state: State, tx: Tx, id: Str, change: fn(edit Run) fails error.Error) -> Response {
  var run = access.open_run(state, tx.user_id, id, :write_run).run
  run.check_unreleased()
  run.revision += 1
  run.stage = :draft
  change(edit run)
  state.remove_plan(id)
  state.runs.put(id, run)
  http.json_of(200, response(id, run))
}

fn rewrite(caller: SignedIn<Text>, request: Request, id: Str, brief: Brief) -> Response {
  check_brief(caller, request, brief)
  database.write(request, caller, (state, tx) => {
    revise(edit state, tx, id, run => run.brief = brief)
  })
}

fn upload(caller: SignedIn<Text>, request: Request, id: Str, body: http.Body) -> Response {
  access.permit(database.state(), caller.id, :write_run)
  file = body.bytes.utf8() else fail error.bad_request("the file has to be in UTF-8")
  count = request.compute(() => uploads.check_and_count(file))
  database.write(request, caller, (state, tx) => {
    reply = revise(edit state, tx, id, run => {
      run.check_has_own_file()
      run.recipients = count
    })

    state.save_upload(id, file)
    reply
  })
}

// All that a run's plan is worked out from, as it stood at one revision.
data PlanInputs {
  revision: Int,
  brief: Brief,
  file: Text,
  sent: Set<Size>,
  carrier: Carrier,
  room: List<Room>,
}

fn plan_inputs(state: State, member: Str, id: Str) -> PlanInputs {
  run = access.open_run(state, member, id, :write_run).run
  run.check_unreleased()
  if run.recipients == 0 {
    fail error.conflict("the run has no recipients", code: "no_recipients")
  }

  first = access.open_run(state, member, run.first_id(id), :write_run)
  PlanInputs {
    revision: run.revision,
    brief: run.brief,
    file: state.uploaded_file(first),
    sent: state.sent_from_file_of(first.id),
    carrier: state.carrier_of(run),
    room: state.room_by_hour(run, run.brief.period()),
  }
}

// The plan is worked out before the change begins, so that other writers don't wait for it.
fn prepare(caller: SignedIn<Text>, request: Request, id: Str) -> Response {
  inputs = database.read(request, state => plan_inputs(state, caller.id, id))
  if inputs.brief.starts_at < Clock.now() {
    fail error.conflict("the run's start has passed, so give it a later one", code: "start_passed")
  }

  // This is the last use of the inputs, so their file is freed before the plan is saved.
  (revision, proposal) = (inputs.revision, propose(request, inputs))
  database.write(request, caller, (state, tx) => {
    if state.runs.get(id)?.revision != revision {
      fail error.conflict("the run changed while it was being prepared", code: "run_changed")
    }

    save_proposal(edit state, tx, id, proposal)
  })
}

// A run can be made to need every version of every notice cut, and a route's `cpu` limit doesn't
// stop `compute`.
fn propose(request: Request, inputs: PlanInputs) -> Frozen<Proposal> {
  PlanInputs { brief, file, sent, carrier, room, .. } = inputs
  tasks.limit_waits(max_planning_time, () => {
    request.compute(() => Frozen.of(Proposal(brief, file, sent, carrier, room))) catch e {
      if tasks.cancel_reason() is not some(:timed_out) { fail e }
      fail error.conflict(
        "preparing took over {max_planning_time}, so split the run, or try when the server is less busy",
        code: "too_slow",
      )
    }
  })
}

// This takes the whole Proposal, so that the store's proofs know that its parts belong together.
fn save_proposal(edit state: State, tx: Tx, id: Str, proposal: Proposal) -> Response {
  claim if succeeds {
    state.holds_plan(id, proposal.plan)
      and state.runs.row(id)?.stage == :prepared(proposal.prepared)
  }

  claim if succeeds { state.stores_quoted_plan(id) }
  claim if succeeds {
    every other: Text {
      if other != id and (old state).stores_quoted_plan(other) { state.stores_quoted_plan(other) }
    }
  }

  reply = revise(edit state, tx, id, run => run.stage = :prepared(proposal.prepared))
  if state.runs.get(id) is some(run)
      and state.sent_from_file_of(run.first_id(id)) != proposal.sent {
    panic("a file's other runs are all closed, so nothing is reported while this one is prepared")
  }

  state.save_plan(id, proposal.plan)
  reply
}

data Approval is Json { revision: Int }

fn release(caller: SignedIn<Text>, request: Request, id: Str, approval: Approval) -> Response {
  database.write(
    request,
    caller,
    (state, tx) => release_revision(edit state, tx, id, approval.revision),
  )
}

fn release_revision(edit state: State, tx: Tx, id: Str, revision: Int) -> Response {
  claim if succeeds {
    state.runs.row(id) is some(saved)
      and saved.stage is :released(_, _)
      and saved.revision == revision
  }

  var run = access.open_run(state, tx.user_id, id, :release_run).run
  prepared = run.check_release(revision, state.carrier_of(run), tx.now)
  state.book(run, prepared.summary.by_hour)
  run.stage = :released(prepared, Release { reviewer: tx.user_id, at: tx.now })
  state.runs.put(id, run)
  http.json_of(200, response(id, run))
}

// The run keeps its bookings, since the sender may have the file already.
fn withdraw(caller: SignedIn<Text>, request: Request, id: Str) -> Response {
  database.write(request, caller, (state, tx) => {
    var run = access.open_run(state, tx.user_id, id, :withdraw_run).run
    (prepared, released) = run.check_sendable()
    run.stage = :withdrawn(prepared, released, Withdrawal { member: tx.user_id, at: tx.now })
    state.runs.put(id, run)
    http.json_of(200, response(id, run))
  })
}

data Report is Json { sent: List<Text> }

// The reply is just the outcome, since the run would tell a sender about its exceptions.
fn close(caller: SignedIn<Text>, request: Request, id: Str, body: http.Later<Report>) -> Response {
  access.permit(database.state(), caller.id, :close_run)
  report = request.compute(() => body.read())
  database.write(
    request,
    caller,
    (state, tx) => http.json_of(200, close_run(edit state, tx, id, report.sent)),
  )
}

fn close_run(edit state: State, tx: Tx, id: Str, sent_ids: [Text]) -> Outcome {
  // What's saved as sent is just what the sender named.
  claim every plan: Plan {
    if succeeds and (old state).holds_plan(id, plan) {
      state.runs.row(id) is some(saved)
        and saved.outcome() == result
        and state.reports.row((saved.first_id(id), id)) is some(report)
        and outcomes.are_rows_of(report.rows, id, plan.notices, sent_ids)
    }
  }

  claim if succeeds and (old state).stores_quoted_plan(id) {
    state.stores_quoted_plan(id)
      and summaries.are_bookable(result.given_back)
      and state.runs.row(id)?.prepared() is some(quoted)
      and result.adds_up_to(quoted.summary.quote)
  }

  open = access.open_run(state, tx.user_id, id, :close_run)
  run = open.run
  (prepared, released) = run.check_closable()
  notices = state.stored_notices(open)
  rows = outcomes.reported_rows(id, notices, sent_ids)
  outcome = outcomes.settle(prepared.summary, notices, rows)
  state.give_back(run, outcome.given_back)
  state.reports.insert((run.first_id(id), id), Sent { rows })
  state.runs.put(id, Run { ..run, stage: :closed(prepared, released, run.withdrawal(), outcome) })
  outcome
}

data Times is Json { starts_at: Moment, deadline: Moment }

fn follow_up(caller: SignedIn<Text>, request: Request, id: Str, times: Times) -> Response {
  database.write(request, caller, (state, tx) => {
    closed = access.open_run(state, tx.user_id, id, :write_run).run
    (next_id, next) = (tx.new_id(), closed.follow_up(id, times.starts_at, times.deadline))
    _ = next.brief.period()  // The rest of the brief was checked when it was written.
    state.runs.insert(next_id, next)
    state.runs.put(id, Run { ..closed, followed_by: next_id })
    Created(response(next_id, next)).respond()
  })
}

fn discard(caller: SignedIn<Text>, request: Request, id: Str) -> Response {
  database.write(request, caller, (state, tx) => {
    run = access.open_run(state, tx.user_id, id, :discard_run).run
    run.check_unreleased()
    if run.origin is some(origin) {
      closed = state.runs.get(origin.follows) else panic("a closed run is never removed")
      if closed.stage is not :closed(_, _, _, _) { panic("only a closed run is followed up") }
      state.runs.put(origin.follows, Run { ..closed, followed_by: none })
    }

    state.remove_plan(id)
    state.remove_upload(id)
    state.runs.remove(id)
    http.empty(204)
  })
}
