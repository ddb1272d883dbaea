// The routes for carriers' tables, which all authors share.
import error
import json { Json }
import server/http { Request, Response, SignedIn }
import server/verbs { Verbs }
import ./access
import ./carriers { Carrier, CarrierName }
import ./state { database }

pub fn add_routes(edit router: http.Router<Text>) {
  router.read("GET /carriers", list)
  router.read("GET /carriers/:name", show)

  // allow(mass-assignment): the author supplies all of a carrier
  router.write("PUT /carriers/:name", set)
}

data CarrierNames is Json { carriers: List<Text> }

fn list(caller: SignedIn<Text>, request: Request) -> CarrierNames {
  database.read(request, state => {
    access.permit(state, caller.id, :see_carriers)
    CarrierNames { carriers: state.carriers.all().keys() }
  })
}

fn show(caller: SignedIn<Text>, request: Request, name: Str) -> Carrier {
  database.read(request, state => {
    access.permit(state, caller.id, :see_carriers)
    error.found(state.carriers.get(name))
  })
}

fn set(caller: SignedIn<Text>, request: Request, name: Str, carrier: Carrier) -> Response {
  access.permit(database.state(), caller.id, :set_carrier)
  error.check(
    CarrierName.of(name) is not none,
    "a carrier's name is 1 to 64 lower-case letters, digits and hyphens",
  )

  request.compute(() => carrier.validate())
  database.write(request, caller, (state, tx) => {
    access.permit(state, tx.user_id, :set_carrier)
    state.carriers.put(name, carrier)
    http.empty(204)
  })
}
