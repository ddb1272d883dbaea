// These tests try every route, and find a new one by themselves. src/scenes has the tests of each
// subject.
import json
import server/access_test { Customer }
import server/request_search
import server/scenarios
import ./carriers { Carrier }
import ./runs { Brief }
import ./samples
import ./scenes/helpers/inputs { header }
import ./scenes/helpers/replies { created }
import ./scenes/helpers/setups { hire, log_in, set_carrier, with_reviewer_and_senders }
import ./scenes/helpers/steps { close, draft, follow_up, prepare, release, withdraw }

// Runs the real server on a simulated network, disk and clock, which starts on Monday 2027-03-01
// just after 09:00 UTC.
pub fn with_server(scenario: fn()) {
  scenarios.run(main, settings: ["ADMIN_NAME=admin", "ADMIN_PASSWORD=admin password"], scenario)
}

// Here a "customer" is an author, with one released run, one that's only prepared, and one that's
// closed and can be followed up.
fn set_up_author(name: Str) -> Customer {
  (author, rita, sam) = (hire(name, "author"), log_in("rita"), log_in("sam"))
  expect set_carrier(author, Carrier { ..samples.carrier(), segments_per_hour: 8 }) == 204
  file = header + "+447700900101,Europe/London,{name},£1,5 March\n{name},UTC,{name},£2,5 March"
  brief = Brief { ..samples.brief(), title: "{name}'s run" }
  (waiting, released) = (draft(author, file, brief), draft(author, file, brief))
  expect author.put(waiting, json.encode(brief)).status() == 200
  expect prepare(author, released).status() == 200 and prepare(author, waiting).status() == 200

  // Another sender closes this, since the test can't try a release as one whom the set-up still
  // needs.
  stopped = draft(author, file, brief)
  expect prepare(author, stopped).status() == 200 and release(rita, stopped).status() == 200
  expect withdraw(author, stopped).status() == 200
    and close(log_in("sid"), stopped, []).status() == 200
  expect author.get("{stopped}/notices?sent=false").status() == 200
  expect author.delete(created(follow_up(author, stopped))).status() == 204

  spare = log_in(name)
  expect release(rita, released).status() == 200

  Customer {
    people: [author],
    staff: [rita, sam, log_in("admin")],
    staff_only: ["/runs/:id/release", "/runs/:id/outbox", "/runs/:id/close", "/members/*"],
    refused: [
      (sam, "/* except /runs /runs/:id/outbox /runs/:id/close /login /logout /password /healthz"),
      (rita, "PUT /*"),
      (rita, "POST /runs/:id/prepare"),
      (rita, "POST /runs/:id/close"),
      (rita, "POST /runs/:id/follow-up"),
    ],
    leavers: [(spare, spare.new_request("POST", "/logout", ""))],
  }
}

test "each route keeps authors' runs apart" with scenarios {
  set_time_limit(5m)
  access_test.run(with_reviewer_and_senders, set_up_author, [
    :shared("/carriers/*"),
    :shared_table("carriers"),
  ])
}

// This fails if a generated request breaks one of `State.rules`, causes a panic or gets a 500.
test "no sequence of requests breaks a rule" (seed: request_search.Seed) with scenarios {
  set_time_limit(5m)
  request_search.run(with_reviewer_and_senders, seed, set_up_author)
}
