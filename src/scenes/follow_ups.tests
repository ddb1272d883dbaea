// Following up the rows that a closed run didn't send.
import json
import tasks
import server/scenarios { TestClient, power_loss, start }
import ../runs { Brief }
import ../samples { at }
import ../templates { Part }
import ./helpers/inputs { Progress, Tray, londoners, reminder_file, rows_from, rows_in }
import ./helpers/replies {
  Timed, all_items, bad_request, conflict, created, notice_id, outbox, rows_by_report, rows_listed,
  windows_or_reasons,
}
import ./helpers/setups { hire, with_author, with_each_duty }
import ./helpers/steps {
  close, follow_up, prepare, prepared, release, released_before_a_price_rise, reminders, report,
  room_left, withdraw,
}

test "a closed run's unsent rows are followed up, once, at today's prices" with scenarios {
  with_each_duty((ann, rita, sam) => {
    first = released_before_a_price_rise(ann, rita)
    expect close(sam, first, [2]).status() == 200
    expect follow_up(ann, first, "15:00", "15:00").status() == 400

    drafted = follow_up(ann, first)
    unwanted = created(drafted)
    expect drafted.text_at("status") == "draft" and drafted.int_at("recipients") == 3
    expect "/runs/" + drafted.text_at("follows") == first
    expect "/runs/" + ann.get(first).text_at("followed_by") == unwanted
    expect drafted.json_at("brief") == ann.get(first).json_at("brief").replace("T14:", "T15:")
    expect conflict(ann.put("{unwanted}/recipients", londoners(1), :text)) == "is_follow_up"
    expect conflict(follow_up(ann, first)) == "followed_up"
    expect rita.delete(unwanted).status() == 204 and not ann.get(first).contains("followed_by")

    second = created(follow_up(ann, first))
    expect prepare(ann, second).json_at("summary.quote.cost") == "0.030000"
    expect rows_listed(ann, second) == ([3, 4], [5])
    expect windows_or_reasons(ann, second) == ["15:00-16:00", "15:00-16:00", "invalid_phone"]
    expect release(rita, second, 2).status() == 200
    expect outbox(sam, second).map(it => it.id) == [notice_id(second, 3), notice_id(second, 4)]
    expect report(sam, second, [notice_id(first, 4)]).status() == 400
    expect close(sam, second, [4]).status() == 200

    third = created(follow_up(ann, second))
    expect prepare(ann, third).int_at("recipients") == 2 and rows_listed(ann, third) == ([3], [5])
    expect conflict(follow_up(ann, first)) == "followed_up"
    expect rows_by_report(ann, first, false) == [3, 4] and rows_by_report(ann, second, true) == [4]
  })
}

test "a bad report, and an upload to a follow-up, are each refused with their code" with scenarios {
  with_each_duty((ann, rita, sam) => {
    first = reminders(ann, "14:00", "20:00", rows_in("UTC", 2) + ["555,UTC,,,$1"])
    expect release(rita, first).status() == 200
    expect bad_request(close(sam, first, [2, 2])) == "repeated_notice"
    expect bad_request(close(sam, first, [4])) == "unknown_notice"
    expect close(sam, first, [2]).status() == 200

    (second, file) = (created(follow_up(ann, first)), reminder_file(rows_in("UTC", 1)))
    expect prepare(ann, second).status() == 200
    expect conflict(ann.put("{second}/recipients", file, :text)) == "is_follow_up"
    expect release(rita, second, 2).status() == 200
    expect conflict(ann.put("{second}/recipients", file, :text)) == "released"
  })
}

test "sent rows still count for a follow-up's quiet hours and duplicates" with scenarios {
  with_each_duty((ann, rita, sam) => {
    rows: List<Text> = [
      "+12025550101,America/New_York,08:00,12:00,$1",
      "+12025550101,America/New_York,,,$2",
      "+12025550102,America/New_York,,,$1",
      "+12025550102,America/New_York,,,$1",
    ]

    first = reminders(ann, "14:00", "20:00", rows)
    expect release(rita, first).status() == 200 and close(sam, first, [2, 4]).status() == 200
    second = created(follow_up(ann, first, "14:00", day: 2))
    expect prepare(ann, second).text_at("summary.first_send_at") == "2035-03-02T17:00:00.000Z"
    expect rows_listed(ann, second) == ([3], [5])
    expect windows_or_reasons(ann, second) == ["17:00-18:00", "duplicate_row"]
  })
}

test "a follow-up's new brief can reach a row that was an exception" with scenarios {
  with_each_duty((ann, rita, sam) => {
    first = reminders(ann, "14:00", "20:00", ["+12025550101,UTC,,,$1", "+12025550102,UTC,,,"])
    expect release(rita, first).status() == 200 and close(sam, first, [2]).status() == 200
    second = created(follow_up(ann, first))
    brief = Brief { ..samples.brief(), template: [Part { text: "Please call us." }] }
    expect ann.put(second, json.encode(brief)).status() == 200
    expect prepare(ann, second).status() == 200 and release(rita, second).status() == 200
    expect outbox(sam, second).map(it => "{it.phone} {it.segments[0]}")
      == ["+12025550102 Please call us."]

    expect withdraw(ann, second).status() == 200 and close(sam, second, [3]).status() == 200
    expect conflict(follow_up(ann, second)) == "nothing_left"
  })
}

test "of two follow-ups that are asked for at once, one is made" with scenarios {
  with_author(ann => {
    (rita, sam, run) = (hire("rita", "reviewer"), hire("sam", "sender"), prepared(ann))
    expect release(rita, run).status() == 200 and close(sam, run, []).status() == 200
    replies = simulate(only: [], () => tasks.map_index(2, _ => follow_up(ann, run)))
      .sorted_by(reply => reply.status())
    expect created(replies[0]) == "/runs/" + ann.get(run).text_at("followed_by")
    expect conflict(replies[1]) == "followed_up" and ann.get("/runs").int_at("runs.size") == 2
  })
}

test "whatever fails, a run gives back its room once, and has one follow-up" with scenarios {
  set_time_limit(3m)
  with_author(ann => {
    (rita, sam, run) =
      (hire("rita", "reviewer"), hire("sam", "sender"), prepared(ann, londoners(5)))
    expect release(rita, run).status() == 200
    (author, sender) =
      (ann.with_header("idempotency-key", "k"), sam.with_header("idempotency-key", "k"))
    reply = simulate(() => {
      closing = close(sender, run, [2, 6])
      _ = follow_up(author, run)
      closing
    })

    if reply.end is :status(200) { expect rita.get(run).text_at("status") == "closed" }

    // Clients that got no reply send the same requests again.
    expect close(sender, run, [2, 6]).int_at("sent.notices") == 2
    next = created(follow_up(author, run))
    expect ann.get("/runs").int_at("runs.size") == 2 and room_left(ann) == 6
    expect prepare(ann, next).status() == 200 and rows_listed(ann, next).0 == [3, 4, 5]
  })
}

// `advance` takes a file's latest run to its next stage, and has the rows to report if that closes
// it.
type Move = advance(Tray, [Bool; 5]) | withdraw_run(Tray) | discard_run(Tray) | lose_power
type Moves = List<Move> where it.size <= 16

// A file of rows 2 to 6 and a bad row 7, with its runs so far. `notices` are the last run's.
data Campaign {
  runs: List<Text>,
  progress: Progress = :drafted,
  notices: List<Timed> = [],
  sent: List<Timed> = [],
}

fn Campaign.latest(self) -> Text { @runs[@runs.size - 1] }

fn Campaign.booked(self) -> List<Timed> {
  if @progress is :out | :stopped { @sent + @notices } else { @sent }
}

// Counts the notices that go from 12:30, and those from 13:00.
fn by_window(notices: [Timed]) -> (Int, Int) {
  early = notices.count(it => it.send_at == at("2035-03-01T12:30:00Z"))
  (early, notices.size - early)
}

fn Campaign.advance(
  edit self,
  team: (TestClient, TestClient, TestClient),
  room: (Int, Int),
  went: [Bool; 5],
) {
  (ann, rita, sam) = team
  run = @latest()
  match @progress {
    :drafted => {
      expect prepare(ann, run).status() == 200
      (noticed, listed) = rows_listed(rita, run)
      expect (noticed + listed).sorted()
        == rows_from(2, 7).filter(row => not @sent.any(it => it.row == row))

      @notices = all_items<Timed>(rita, "{run}/notices")
      early = min(5 - @sent.size, room.0)
      expect by_window(@notices) == (early, min(5 - @sent.size - early, room.1))
      @progress = :planned
    }
    :planned => {
      (early, late) = by_window(@notices)
      fits = early + late > 0 and early <= room.0 and late <= room.1
      expect release(rita, run, rita.get(run).int_at("revision")).status()
        == if fits { 200 } else { 409 }
      @progress = if fits { :out } else { :drafted }
    }
    :out | :stopped => {
      expect conflict(follow_up(ann, run)) == "not_closed"
      gone = @notices.filter(it => went[it.row - 2])
      reply = close(sam, run, gone.map(it => Int(it.row)))
      expect reply.int_at("sent.notices") == gone.size
      expect reply.int_at("unsent.notices") == @notices.size - gone.size
      @sent += gone
      @progress = :done
    }
    :done => {
      @runs.push(created(follow_up(ann, run, "12:30", "14:00")))
      for earlier in @runs[..@runs.size - 1] {
        expect conflict(follow_up(ann, earlier)) == "followed_up"
      }

      @progress = :drafted
    }
  }
}

test "no row is sent twice or lost, and just what may be sent is booked" (
  went: [Bool; 5],
  moves: Moves,
) with scenarios {
  set_time_limit(3m)
  with_author(ann => {
    team = (ann, hire("rita", "reviewer"), hire("sam", "sender"))
    rows = rows_in("UTC", 5) + ["555,UTC,,,$1"]
    var both = List.filled_by(2, _ => Campaign { runs: [reminders(ann, "12:30", "14:00", rows)] })
    onward = List.filled_by(12, turn => Move.advance(turn % 2, went))
    for move in onward[..7] + moves + onward {
      match move {
        :advance(tray, reported) => {
          (early, late) = by_window(both.flat_map(it => it.booked()))
          both[tray].advance(team, (2 - early, 4 - late), reported)
        }
        :withdraw_run(tray) => {
          is_allowed = both[tray].progress is :out
          expect withdraw(ann, both[tray].latest()).status() == if is_allowed { 200 } else { 409 }
          if is_allowed { both[tray].progress = :stopped }
        }
        :discard_run(tray) => if both[tray].runs.size > 1 {
          is_allowed = both[tray].progress is :drafted | :planned
          expect ann.delete(both[tray].latest()).status() == if is_allowed { 204 } else { 409 }
          if is_allowed {
            _ = both[tray].runs.pop()
            both[tray].progress = :done
          }
        }
        :lose_power => {
          power_loss()
          start([])
        }
      }
    }
  })
}
