// Withdrawing a run, and closing it with the sender's report.
import tasks
import server/scenarios { TestClient }
import ../samples { at }
import ./helpers/inputs { rows_from, rows_in, two_recipients }
import ./helpers/replies { conflict, notice_id, rows_by_report }
import ./helpers/setups { hire, log_in, try_log_in, with_author, with_each_duty }
import ./helpers/steps {
  close, draft, expect_no_edits, follow_up, prepared, release, released_before_a_price_rise,
  reminders, report, room_left, withdraw,
}

// Returns all that a run has to keep once it's released.
fn record_of(reader: TestClient, run: Str) -> List<Text> {
  shown = reader.get(run)
  ["release", "summary", "carrier", "brief"].map(field => shown.json_at(field))
    + ["notices", "exceptions"].map(list => reader.get("{run}/{list}").body)
}

test "a withdrawn run keeps its record, and its file can't be fetched" with scenarios {
  name = each("ann", "rita")
  with_each_duty((ann, rita, sam) => {
    (member, run) = (log_in(name), prepared(ann, two_recipients + "555,UTC,Cy,$1,5 March"))
    expect conflict(withdraw(member, run)) == "not_released"
    expect release(rita, run).status() == 200
    expect withdraw(sam, run).status() == 403
      and withdraw(hire("bo", "author"), run).status() == 404

    (record, asked_at) = (record_of(rita, run), Clock.now().round_down(1ms))
    reply = withdraw(member, run)
    expect reply.text_at("status") == "withdrawn" and reply.body == rita.get(run).body
    expect asked_at <= at(reply.text_at("withdrawal.at")) <= Clock.now()
    expect reply.text_at("withdrawal.member") == try_log_in(name, "{name} password").text_at("id")

    expect sam.get("/runs").text_at("runs.0.status") == "withdrawn"
    refusals = [sam.get("{run}/outbox"), rita.get("{run}/outbox"), withdraw(member, run)]
    expect refusals.all(it => conflict(it) == "withdrawn")
    expect_no_edits(ann, rita, run)
    expect record_of(rita, run) == record
  })
}

test "a sender closes a run once, with its own notices, at the quoted prices" with scenarios {
  with_each_duty((ann, rita, sam) => {
    other = reminders(ann, "14:00", "20:00", rows_in("UTC", 1))
    expect release(rita, other).status() == 200
    run = released_before_a_price_rise(ann, rita)
    (shown, record) = (rita.get(run).body, record_of(rita, run))

    refusals = [
      close(sam, run, [2, 2]),
      close(sam, run, [5]),
      report(sam, run, [notice_id(other, 2)]),
    ]
    expect refusals.all(it => it.status() == 400)
    expect sam.post("{run}/close", `{}`).status() == 400
    expect close(sam, run, [5]).body == close(sam, run, [6]).body
    expect rita.get(run).body == shown
    expect conflict(ann.get("{run}/notices?sent=false")) == "not_closed"

    outcome = close(sam, run, [2]).body
    expect outcome
      == `{"sent":{"notices":1,"segments":1,"cost":0.007500},`
        + `"unsent":{"notices":2,"segments":3,"cost":0.022500}}`
    expect ann.get(run).json_at("outcome") == outcome
    expect rows_by_report(ann, run, true) == [2] and rows_by_report(ann, run, false) == [3, 4]
    expect sam.get("/runs").text_at("runs.0.status") == "closed"

    too_late = [
      close(sam, run, [2]),
      close(sam, run, [5]),
      withdraw(ann, run),
      sam.get("{run}/outbox"),
    ]
    expect too_late.all(it => conflict(it) == "closed")
    expect_no_edits(ann, rita, run)
    expect record_of(rita, run) == record
  })
}

test "pages list a closed run's sent or unsent notices" with scenarios {
  with_each_duty((ann, rita, sam) => {
    expect conflict(ann.get("{draft(ann)}/notices?sent=true")) == "not_closed"
    (run, rows) = (reminders(ann, "14:00", "15:00", rows_in("UTC", 1_800)), rows_from(2, 1_801))
    expect release(rita, run).status() == 200 and withdraw(rita, run).status() == 200
    expect conflict(rita.get("{run}/notices?sent=true")) == "not_closed"

    sent = rows.filter(row => row % 3 != 0)
    expect close(sam, run, sent.reversed()).status() == 200
    expect rows_by_report(rita, run, true) == sent
    expect rows_by_report(rita, run, false) == rows.filter(row => row % 3 == 0)
    expect sam.get("{run}/notices?sent=true").status() == 403
  })
}

test "withdrawing, closing and following up each need their duty and their stage" with scenarios {
  with_each_duty((ann, rita, sam) => {
    (bo, run) = (hire("bo", "author"), reminders(ann, "14:00", "20:00", rows_in("UTC", 2)))
    expect conflict(withdraw(rita, run)) == "not_released" and close(sam, run, []).status() == 404
    expect release(rita, run).status() == 200

    forbidden = [
      withdraw(sam, run),
      close(ann, run, []),
      close(rita, run, []),
      follow_up(rita, run),
      follow_up(sam, run),
    ]
    expect forbidden.all(it => it.status() == 403)
    expect withdraw(bo, run).status() == 404 and follow_up(bo, run).status() == 404
    expect conflict(follow_up(ann, run)) == "not_closed"
    expect withdraw(ann, run).status() == 200
    expect conflict(follow_up(ann, run)) == "not_closed"
  })
}

test "of two reports and a withdrawal at once, just the accepted ones count" with scenarios {
  with_author(ann => {
    (rita, sam, run) = (hire("rita", "reviewer"), hire("sam", "sender"), prepared(ann))
    expect release(rita, run).status() == 200
    reports: List<List<Int>> = [[], [3]]
    replies = simulate(only: [], () => tasks.map_index(3, i => {
      if i < 2 { close(sam, run, reports[i]) } else { withdraw(ann, run) }
    }))

    winner = if replies[0].status() == 200 { 0 } else { 1 }
    expect conflict(replies[1 - winner]) == "closed"
    expect ann.get(run).json_at("outcome") == replies[winner].body
    expect ann.get(run).contains("withdrawal") == (replies[2].status() == 200)
    expect rows_by_report(ann, run, true) == reports[winner]
    expect room_left(ann) == 8 - reports[winner].size
  })
}
