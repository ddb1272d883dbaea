// A service that prepares a bank's bulk text notices. NOTES.md lists the rules that must always
// hold, and README.md says what checks each of them.

import cores
import settings
import system
import server/auth
import server/config
import server/http
import server/members
import server/private_rows
import server/saved_state
import server/saved_state_disk
import ./access
import ./accounts
import ./carrier_routes
import ./plan_routes
import ./refusals
import ./run_routes
import ./state { admin_role, database }
import ./templates

// Recipients' details can only be read through `access.open_run`, whose claims say who for.
claim never uses private_rows.read_as except [access.open_run]

// Working out a template's versions can be long, so it never holds up other requests or writers.
claim before templates.Template.new(_) inside http.Request.compute { true }

fn add_routes(edit router: http.Router<Text>) {
  accounts.add_routes(edit router)
  carrier_routes.add_routes(edit router)
  run_routes.add_routes(edit router)
  plan_routes.add_routes(edit router)
  router.health("/healthz", () => true)
}

fn sign_in(request: http.SignInRequest) -> auth.SignIn<Text> {
  members.identify_caller(request, database.members())
}

fn main() {
  system.private_file_modes()  // so that this machine's other users can't read what it saves
  host = settings.host("HOST") else "127.0.0.1"
  port = settings.port("PORT") else 8080
  http_config = http.Config { max_body: 262_144, staff_role: admin_role, logged_params: ["id"] }

  // Check the settings first, since opening the data may upgrade it, and that can't be undone.
  http_config.validate(host)
  with saved_state.Store = saved_state_disk.open(database) {
    members.add_admin_from_env("ADMIN_NAME", "ADMIN_PASSWORD", database, role: admin_role)
    cores.each(config.core_count(port), _ => {
      upkeep = database.upkeep()
      http.serve(host, port, http_config, sign_in, refusals.reply, add_routes, store: upkeep)
    })
  }
}
