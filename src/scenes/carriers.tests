// Setting and reading a carrier's tables.
import json
import server/scenarios
import ../carriers { Carrier }
import ../main { with_server }
import ../samples
import ./helpers/setups { hire, set_carrier }

test "an author uploads a carrier's tables, and a reviewer reads them" with scenarios {
  with_server(() => {
    (ann, rita) = (hire("ann", "author"), hire("rita", "reviewer"))
    expect set_carrier(rita) == 403
    expect rita.get("/carriers/acme").status() == 404
    expect set_carrier(ann) == 204
    expect rita.get("/carriers").json_at("carriers") == `["acme"]`
    expect json.decode<Carrier>(rita.get("/carriers/acme").body) == samples.carrier()
    expect hire("sam", "sender").get("/carriers").status() == 403
  })
}

test "a carrier that makes no sense is refused" with scenarios {
  with_server(() => {
    (ann, carrier) = (hire("ann", "author"), samples.carrier())
    expect set_carrier(ann, Carrier { ..carrier, max_segments: 5 }) == 400
    expect set_carrier(ann, Carrier { ..carrier, character_sets: [samples.gsm(), samples.gsm()] })
      == 400

    sent = json.encode(carrier)
    expect ann.put("/carriers/Acme", sent).status() == 400
    expect ann.put("/carriers/acme", sent.replace("xyz", "xyz€")).status() == 400
    expect ann.put("/carriers/acme", sent.replace("153", "161")).status() == 400
    expect ann.put("/carriers/acme", sent.replace("0.007500", "0.0000001")).status() == 400
    expect ann.get("/carriers").int_at("carriers.size") == 0
  })
}
