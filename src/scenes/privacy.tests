// Each scene is played in two worlds that differ by a secret, and outsiders have to get the same
// replies in both.
import json
import server/scenarios { Reply, TestClient, anonymous }
import server/two_worlds
import ../samples
import ./helpers/inputs { every_filter, londoners, two_recipients }
import ./helpers/replies { created, outbox }
import ./helpers/setups { hire, log_in, set_carrier, with_reviewer_and_senders }
import ./helpers/steps { close, draft, follow_up, prepare, prepared, release, withdraw }

fn prepare_for(author: TestClient, run: Str, file: Str) -> Reply {
  expect author.put("{run}/recipients", file, :text).status() == 200
  prepare(author, run)
}

fn try_to_change(outsider: TestClient, run: Str) {
  _ = outsider.put(run, json.encode(samples.brief()))
  _ = withdraw(outsider, run)
  _ = follow_up(outsider, run)
  for row in [4, 2] { _ = close(outsider, run, [row]) }
}

fn filtered_lists() -> List<Text> {
  every_filter().map(((status, answer)) => "/runs?status={status}&needs_follow_up={answer}")
}

test "until a release, no reply to an outsider depends on the recipients" with scenarios {
  set_time_limit(5m)
  two_worlds.run(with_reviewer_and_senders, worlds => {
    (ann, bo) = (hire("ann", "author"), hire("bo", "author"))
    expect set_carrier(ann) == 204
    (run, bos_run) = (draft(ann), draft(bo))
    outsiders = [bo, log_in("sam"), log_in("admin"), anonymous()]
    _ = worlds.secretly_either(
      owner: ann,
      outsiders: outsiders,
      () => prepare_for(ann, run, two_recipients),
      () => prepare_for(ann, run, londoners(9)),
    )

    expect prepare(bo, bos_run).status() == 200
    for outsider in outsiders { try_to_change(outsider, run) }
    worlds.also_get(["{run}/exceptions?missing_deadline=true"])
  })
}

test "a release tells the sending system nothing about those who were left out" with scenarios {
  set_time_limit(5m)
  two_worlds.run(with_reviewer_and_senders, worlds => {
    (ann, bo, sam) = (hire("ann", "author"), hire("bo", "author"), log_in("sam"))
    expect set_carrier(ann) == 204
    run = draft(ann)
    _ = worlds.secretly_either(
      owner: ann,
      outsiders: [bo, sam],
      () => prepare_for(ann, run, two_recipients),
      () => prepare_for(
        ann,
        run,
        two_recipients + "+12135550101,America/Los_Angeles,Cy,$1,5 March",
      ),
    )

    expect release(log_in("rita"), run, 4).status() == 200
    expect outbox(sam, run).size == 2
    for outsider in [bo, sam] {
      try_to_change(outsider, run)
      _ = outsider.post("/members/{ann.get(run).text_at("author")}/disable", "")
    }
  })
}

test "the sending system can't tell that a follow-up is waiting" with scenarios {
  set_time_limit(5m)
  two_worlds.run(with_reviewer_and_senders, worlds => {
    (ann, sam) = (hire("ann", "author"), log_in("sam"))
    expect set_carrier(ann) == 204
    run = prepared(ann)
    expect release(log_in("rita"), run).status() == 200 and close(sam, run, [2]).status() == 200
    _ = worlds.secretly(
      owner: ann,
      outsiders: [sam],
      () => prepare(ann, created(follow_up(ann, run))),
    )
    expect release(log_in("rita"), prepared(ann)).status() == 200
    try_to_change(sam, run)
    _ = sam.post("/members/{ann.get(run).text_at("author")}/disable", "")
    worlds.also_get(filtered_lists() + ["/runs?limit=1"])
  })
}

test "a sender can't tell from the list that a fully sent run had an exception" with scenarios {
  set_time_limit(5m)
  two_worlds.run(with_reviewer_and_senders, worlds => {
    (ann, sam) = (hire("ann", "author"), log_in("sam"))
    expect set_carrier(ann) == 204
    run = draft(ann)
    _ = worlds.secretly_either(
      owner: ann,
      outsiders: [sam],
      () => prepare_for(ann, run, two_recipients),
      () => prepare_for(ann, run, two_recipients + "555,UTC,Cy,$1,5 March"),
    )

    expect release(log_in("rita"), run, 4).status() == 200
    expect close(sam, run, [2, 3]).status() == 200
    try_to_change(sam, run)
    _ = sam.post("/members/{ann.get(run).text_at("author")}/disable", "")
    worlds.also_get(filtered_lists())
  })
}
