// The ways in which a scene can begin, and the steps that they're made of.
import json
import server/scenarios { Reply, TestClient, anonymous, as_user }
import ../../carriers { Carrier }
import ../../main { with_server }
import ../../samples

// The scenario is given an author, who has set the sample carrier, of 4 segments an hour.
pub fn with_author(scenario: fn(TestClient)) {
  with_server(() => {
    ann = hire("ann", "author")
    expect set_carrier(ann) == 204
    scenario(ann)
  })
}

pub const example_carrier: [u8] = embed "../../../examples/carrier.json"

// This is like `with_author`, but the carrier takes 5,000 segments an hour.
pub fn with_example_carrier(scenario: fn(TestClient)) {
  with_author(ann => {
    expect set_carrier(ann, json.decode<Carrier>(example_carrier)) == 204
    scenario(ann)
  })
}

// The scenario is given an author, a reviewer and a sender, and has the example's carrier.
pub fn with_each_duty(scenario: fn(TestClient, TestClient, TestClient)) {
  with_example_carrier(ann => scenario(ann, hire("rita", "reviewer"), hire("sam", "sender")))
}

// Hires rita, sam and sid, and leaves the scenario to hire its authors and set a carrier.
pub fn with_reviewer_and_senders(scenario: fn()) {
  with_server(() => {
    _ = hire("rita", "reviewer")
    _ = hire("sam", "sender")
    _ = hire("sid", "sender")
    scenario()
  })
}

pub fn hire(name: Str, duty: Str) -> TestClient {
  expect log_in("admin").post("/members", member_json(name, duty)).status() == 201
  log_in(name)
}

pub fn member_json(name: Str, duty: Str) -> Text {
  json.object().put("name", name).put("password", "{name} password").put("duty", duty).finish()
}

pub fn log_in(name: Str) -> TestClient {
  as_user(name).with_login(try_log_in(name, "{name} password"))
}

pub fn try_log_in(name: Str, password: Str) -> Reply {
  anonymous().post("/login", json.object().put("name", name).put("password", password).finish())
}

pub fn set_carrier(author: TestClient, carrier: Carrier = samples.carrier()) -> Int {
  author.put("/carriers/acme", json.encode(carrier)).status()
}
