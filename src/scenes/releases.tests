// Releasing a run, and fetching its file.
import tasks
import server/scenarios { power_loss, start, wait }
import ../carriers { Carrier }
import ../samples
import ./helpers/inputs { header, londoners }
import ./helpers/replies { inspect, outbox }
import ./helpers/setups { hire, set_carrier, with_author }
import ./helpers/steps { draft, expect_no_edits, prepare, prepared, release }

test "a reviewer releases the revision that they saw, and then nothing changes it" with scenarios {
  with_author(ann => {
    (rita, run) = (hire("rita", "reviewer"), prepared(ann))
    expect release(ann, run).status() == 403
    expect ann.put("{run}/recipients", londoners(1), :text).status() == 200
    expect release(rita, run).text_at("error") == "not_prepared"
    expect prepare(ann, run).int_at("revision") == 5
    expect release(rita, run).text_at("error") == "run_changed"
    expect release(rita, run, 5).text_at("status") == "released"

    expect_no_edits(ann, rita, run)
  })
}

test "a plan that's empty or out of date isn't released" with scenarios {
  with_author(ann => {
    (rita, run) = (hire("rita", "reviewer"), prepared(ann))
    expect release(rita, prepared(ann, header + "0,UTC,,,")).text_at("error") == "nothing_to_send"
    expect set_carrier(ann, Carrier { ..samples.carrier(), currency: "EUR" }) == 204
    expect release(rita, run).text_at("error") == "carrier_changed"
    expect set_carrier(ann) == 204
    wait(3h)
    expect release(rita, run).text_at("error") == "start_passed"
  })
}

test "a release and an edit at once never release what wasn't seen" with scenarios {
  with_author(ann => {
    (rita, run) = (hire("rita", "reviewer"), prepared(ann))
    replies = simulate(only: [], () => tasks.map_index(2, i => {
      if i == 0 { release(rita, run) } else { prepare(ann, run) }
    }))

    expect replies.map(reply => reply.status()).sorted() == [200, 409]
    expect (rita.get(run).text_at("status") == "released") == (replies[0].status() == 200)
  })
}

// This runs many times, each with a different crash, power loss or disk fault.
test "whatever fails, a run is released whole and books its hours once" with scenarios {
  set_time_limit(3m)
  with_author(ann => {
    (rita, run) = (hire("rita", "reviewer"), draft(ann, londoners(5)))
    (author, reviewer) =
      (ann.with_header("idempotency-key", "k"), rita.with_header("idempotency-key", "k"))
    reply = simulate(() => {
      _ = prepare(author, run)
      release(reviewer, run)
    })

    if reply.end is :status(200) { expect rita.get(run).text_at("status") == "released" }

    // Clients that got no reply send the same requests again.
    if rita.get(run).text_at("status") != "released" { expect prepare(author, run).status() == 200 }
    expect release(reviewer, run).status() == 200
    expect outbox(rita, run).size == 5
    expect ann.get(prepared(ann, londoners(5))).int_at("summary.quote.segments") == 3
  })
}

test "the sending system gets a file only once it's released, and nothing else" with scenarios {
  with_author(ann => {
    (rita, sam, run) = (hire("rita", "reviewer"), hire("sam", "sender"), prepared(ann))
    expect sam.get("{run}/outbox").status() == 404 and sam.get("/runs").int_at("runs.size") == 0
    expect rita.get("{run}/outbox").text_at("error") == "not_released"
    expect release(sam, run).status() == 403
    expect release(rita, run).status() == 200

    expect run.ends_with(sam.get("/runs").text_at("runs.0.id"))
    expect outbox(sam, run).map(line => line.phone) == ["+447700900101", "+12025550101"]
    expect sam.get("{run}/exceptions").status() == 403 and ann.get("{run}/outbox").status() == 403
  })
}

test "the file adds up to the quote, and outlasts new prices and a power failure" with scenarios {
  with_author(ann => {
    (rita, sam) = (hire("rita", "reviewer"), hire("sam", "sender"))
    expect set_carrier(ann, Carrier { ..samples.carrier(), segments_per_hour: 600 }) == 204
    run = prepared(
      ann,
      londoners(1_000) + "+12025550101,America/New_York,{"ë".repeat(80)},$1,5 March",
    )
    seen = inspect(rita, run)
    quote = release(rita, run).json_at("summary.quote")
    expect quote == `{"notices":1001,"segments":1002,"cost":7.516000}`

    lines = outbox(sam, run)
    expect lines == seen.lines
    expect Set.of(lines.map(line => line.id)).size == 1_001 and lines.size == 1_001
    expect lines.sum(line => line.segments.size) == 1_002 and lines.sum(line => line.cost) == 7.516
    expect lines.map(line => line.send_at).is_sorted()

    expect set_carrier(ann, Carrier { ..samples.carrier(), character_sets: [samples.ucs()] }) == 204
    power_loss()
    start([])
    expect outbox(sam, run) == lines
  })
}
