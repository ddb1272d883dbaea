// How runs share a carrier's hours, and the parts of an hour.
import json
import tasks
import server/scenarios { kill, start }
import ../carriers { Carrier }
import ../runs { Brief }
import ../samples { at }
import ./helpers/inputs { Few, Tray, londoners, rows_from, rows_in }
import ./helpers/replies { Inspected, Line, conflict, inspect, outbox, tally, windows_or_reasons }
import ./helpers/setups { hire, set_carrier, with_author, with_each_duty, with_example_carrier }
import ./helpers/steps { close, draft, prepare, prepared, release, reminders, withdraw }

test "a run that starts at 12:59 puts a minute's share in that minute" with scenarios {
  with_example_carrier(ann => {
    expect tally(ann, reminders(ann, "12:59", "20:00", rows_in("UTC", 6_000)))
      == ["83 12:59-13:00", "5000 13:00-14:00", "917 14:00-15:00"]
  })
}

test "quiet hours that end inside an hour leave just a share of it" with scenarios {
  with_example_carrier(ann => {
    (tokyo, kolkata) =
      (rows_in("Asia/Tokyo", 2_500), rows_in("Asia/Kolkata", 3_000, first_phone: 2_500))
    in_tokyo: List<Text> = ["2500 02:00-03:00"]
    in_kolkata: List<Text> = ["2500 02:30-03:00", "500 no_capacity_before_deadline"]
    orders = [(tokyo + kolkata, in_tokyo + in_kolkata), (kolkata + tokyo, in_kolkata + in_tokyo)]
    for (rows, expected) in orders {
      run = reminders(ann, "02:00", "03:00", rows)
      expect tally(ann, run) == expected

      total = `{"notices":5000,"segments":5000,"cost":37.500000}`
      expect ann.get(run).json_at("summary.quote") == total
      expect ann.get(run).json_at("summary.by_hour")
        == `[{"hour":"2035-03-01T02:00:00.000Z","total":` + total + `}]`
    }
  })
}

test "runs in the same half hour share half of the capacity" with scenarios {
  with_example_carrier(ann => {
    rita = hire("rita", "reviewer")
    first = reminders(ann, "14:00", "14:30", rows_in("UTC", 2_000))
    second = reminders(ann, "14:00", "14:30", rows_in("UTC", 2_000, first_phone: 2_000))
    expect tally(ann, first) == ["2000 14:00-14:30"] and tally(ann, second) == ["2000 14:00-14:30"]
    expect release(rita, first).status() == 200

    kill()
    start([])
    refusal = release(rita, second)
    expect refusal.status() == 409 and refusal.text_at("error") == "capacity_taken"
    expect prepare(ann, second).status() == 200
    expect tally(ann, second) == ["500 14:00-14:30", "1500 no_capacity_before_deadline"]
    expect release(rita, second, 4).status() == 200

    third = reminders(ann, "14:00", "15:00", rows_in("UTC", 3_000, first_phone: 4_000))
    expect tally(ann, third) == ["2500 14:00-15:00", "500 no_capacity_before_deadline"]
  })
}

test "one carrier's bookings take none of another's room" with scenarios {
  with_author(ann => {
    rita = hire("rita", "reviewer")
    expect release(rita, prepared(ann, londoners(8))).status() == 200
    expect ann.put("/carriers/zenith", json.encode(samples.carrier())).status() == 204
    run = draft(ann, londoners(8), Brief { ..samples.brief(), carrier: "zenith" })
    expect prepare(ann, run).int_at("summary.quote.segments") == 8
    expect release(rita, run).status() == 200
  })
}

test "two runs that are released at once can't both have the same hours" with scenarios {
  with_author(ann => {
    rita = hire("rita", "reviewer")
    both = [prepared(ann, londoners(5)), prepared(ann, londoners(5))]
    replies = simulate(only: [], () => tasks.map_index(2, i => release(rita, both[i])))
    expect replies.count(reply => reply.status() == 200) == 1
    loser = if replies[0].status() == 200 { 1 } else { 0 }
    expect replies[loser].text_at("error") == "capacity_taken"

    // Prepared again, it gets the three segments that are left, and lists the others as late.
    again = prepare(ann, both[loser])
    expect again.int_at("summary.quote.segments") == 3
      and again.int_at("summary.missing_deadline") == 2
    expect again.text_at("summary.first_send_at") == "2027-03-01T13:00:00.000Z"
    expect release(rita, both[loser], 4).status() == 200

    // A capacity that's now below what's booked leaves no room.
    expect set_carrier(ann, Carrier { ..samples.carrier(), segments_per_hour: 3 }) == 204
    expect ann.get(prepared(ann)).int_at("summary.missing_deadline") == 2
  })
}

test "a withdrawn run keeps its room until it's closed" with scenarios {
  with_each_duty((ann, rita, sam) => {
    first = reminders(ann, "14:00", "15:00", rows_in("UTC", 5_000))
    expect release(rita, first).status() == 200
    withdrawal = withdraw(ann, first).json_at("withdrawal")
    expect sam.get("/runs").text_at("runs.0.status") == "withdrawn"
    expect conflict(sam.get("{first}/outbox")) == "withdrawn"
    expect conflict(ann.delete(first)) == "released"

    second = reminders(ann, "14:00", "15:00", rows_in("UTC", 500, first_phone: 5_000))
    expect tally(ann, second) == ["500 no_capacity_before_deadline"]
    expect close(sam, first, []).json_at("unsent.cost") == "37.500000"

    kill()
    start([])
    expect ann.get(first).json_at("withdrawal") == withdrawal
    expect prepare(ann, second).int_at("summary.quote.notices") == 500
    expect release(rita, second, 4).status() == 200
  })
}

test "unsent notices give back their shares, and sent ones keep theirs" with scenarios {
  with_each_duty((ann, rita, sam) => {
    first = reminders(ann, "12:59", "14:00", rows_in("UTC", 5_083))
    expect release(rita, first).status() == 200
    expect close(sam, first, rows_from(2, 51) + rows_from(85, 4_084)).status() == 200
    expect tally(ann, reminders(ann, "12:59", "14:00", rows_in("UTC", 2_000, first_phone: 5_083)))
      == ["33 12:59-13:00", "1000 13:00-14:00", "967 no_capacity_before_deadline"]
  })
}

type Step = propose(Tray, Few) | approve(Tray) | change_capacity(Few) | crash

type Steps = List<Step> where it.size <= 8

fn segments_in(lines: [Line], hour: Moment) -> Int {
  lines.filter(line => hour <= line.send_at < hour + 1h).sum(line => line.segments.size)
}

// The proofs are about one request at a time, so this follows runs from one request to the next.
test "the room that's left is what the released files don't use" (steps: Steps) with scenarios {
  set_time_limit(3m)
  with_author(ann => {
    (rita, sam) = (hire("rita", "reviewer"), hire("sam", "sender"))
    hours = [at("2027-03-01T12:00:00Z"), at("2027-03-01T13:00:00Z")]
    var capacity = 4, waiting = Map<Int, Inspected>(), released = List<Inspected>()
    opening: List<Step> = [:propose(0, 2), :propose(1, 3)]
    closing: List<Step> = [:approve(0), :approve(1), :propose(0, 6), :approve(0)]
    for step in opening + steps + closing {
      booked = released.flat_map(it => it.lines)
      room = hours.map(hour => max(capacity - segments_in(booked, hour), 0))
      match step {
        :propose(tray, count) => {
          waiting[tray] = inspect(rita, prepared(ann, londoners(count)))
          expect waiting[tray].lines.size == min(count, room.sum())
        }
        :approve(tray) => {
          seen = waiting.swap_remove(tray) else continue
          fits = [0, 1].all(i => segments_in(seen.lines, hours[i]) <= room[i])
          is_allowed = fits and seen.capacity == capacity and not seen.lines.is_empty()
          expect release(rita, seen.run).status() == if is_allowed { 200 } else { 409 }
          if is_allowed { released.push(seen) }
        }
        :change_capacity(extra) => {
          capacity = 2 + extra
          expect set_carrier(ann, Carrier { ..samples.carrier(), segments_per_hour: capacity })
            == 204
        }
        :crash => {
          kill()
          start([])
        }
      }
    }

    for seen in released {
      expect outbox(sam, seen.run) == seen.lines and seen.lines.sum(line => line.cost) == seen.quote
    }
  })
}

type PastNoon = Int where 0 <= it <= 59

fn past_noon(minutes: Int) -> Text { "{12 + minutes / 60}:{(minutes % 60).zero_pad(2)}" }

// A run within one hour. Some of its recipients are quiet until `wakes`, and come first or last.
data Brisk {
  ends: (PastNoon, PastNoon),
  awake: Few,
  asleep: Few,
  wakes: PastNoon,
  asleep_first: Bool,
}

type Turn = prepare_run(Tray, Brisk) | release_run(Tray) | set_capacity(Few)
type Turns = List<Turn> where it.size <= 6

// `lengths` has the minutes in each segment's window. Returns whether each share of the hour that a
// window of `minutes` counts toward is kept to. The others may be over a capacity that was lowered.
fn keeps_to_shares(lengths: [Int], minutes: Int, capacity: Int) -> Bool {
  every most in minutes..=60 { lengths.count(it => it <= most) * 60 <= capacity * most }
}

test "every part of an hour gets up to its share, across runs, and no more" (
  first: Brisk,
  second: Brisk,
  turns: Turns,
) with scenarios {
  set_time_limit(3m)
  with_author(ann => {
    rita = hire("rita", "reviewer")
    var capacity = 0, booked = List<Int>(), waiting = Map<Int, (Text, List<Int>)>()
    opening: List<Turn> = [
      :set_capacity(4),
      :prepare_run(0, first),
      :prepare_run(1, second),
      :release_run(0),
    ]
    closing: List<Turn> = [:release_run(1), :prepare_run(0, second), :release_run(0)]
    for turn in opening + turns + closing {
      match turn {
        :prepare_run(tray, brisk) => {
          (from, until) = (min(brisk.ends.0, brisk.ends.1), max(brisk.ends.0, brisk.ends.1) + 1)
          var wakings = List.filled(brisk.awake, 0) + List.filled(brisk.asleep, Int(brisk.wakes))
          if brisk.asleep_first { wakings.reverse() }

          var rows = List<Text>(), expected = List<Text>(), lengths = List<Int>()
          for position, wakes in wakings {
            rows.push("+1555{position.zero_pad(7)},UTC,11:00,{past_noon(wakes)},$1")
            opens = max(from, wakes)
            if opens >= until {
              expected.push("quiet_until_deadline")
            } else if keeps_to_shares(booked + lengths + [until - opens], until - opens, capacity) {
              expected.push("{past_noon(opens)}-{past_noon(until)}")
              lengths.push(until - opens)
            } else {
              expected.push("no_capacity_before_deadline")
            }
          }

          run = reminders(ann, past_noon(from), past_noon(until), rows)
          expect windows_or_reasons(rita, run) == expected
          waiting[tray] = (run, lengths)
        }
        :release_run(tray) => {
          (run, lengths) = waiting.swap_remove(tray) else continue
          fits = keeps_to_shares(booked + lengths, lengths.min() else continue, capacity)
          expect release(rita, run).status() == if fits { 200 } else { 409 }
          if fits { booked += lengths }
        }
        :set_capacity(size) => {
          capacity = 7 * size
          expect set_carrier(ann, Carrier { ..samples.carrier(), segments_per_hour: capacity })
            == 204
          waiting.clear()
        }
      }
    }
  })
}
