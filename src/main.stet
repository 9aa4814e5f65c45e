// A service that tests residents' claims for snowplow damage against the plows' logs. NOTES.md
// lists the rules that must always hold, and README.md says how each is checked.

import cores
import settings
import system
import server/auth
import server/config
import server/http
import server/members
import server/saved_state
import server/saved_state_disk
import ./privacy
import ./routes/accounts
import ./routes/answers
import ./routes/bills
import ./routes/claims
import ./routes/costs
import ./routes/dispatch
import ./routes/evidence
import ./routes/fleet
import ./routes/logs
import ./routes/map
import ./routes/queues
import ./routes/schedules
import ./routes/settlement
import ./routes/staff
import ./routes/storms
import ./state { admin_role, database }

fn add_routes(edit router: http.Router<Text>, has_log_routes: Bool) {
  accounts.add_routes(edit router)
  fleet.add_routes(edit router)
  staff.add_routes(edit router)
  map.add_routes(edit router)
  storms.add_routes(edit router)
  if has_log_routes { logs.add_routes(edit router) }
  claims.add_routes(edit router)
  evidence.add_routes(edit router)
  dispatch.add_routes(edit router)
  answers.add_routes(edit router)
  schedules.add_routes(edit router)
  settlement.add_routes(edit router)
  queues.add_routes(edit router)
  bills.add_routes(edit router)
  costs.add_routes(edit router)
  router.health("/healthz", () => true)
}

fn sign_in(request: http.SignInRequest) -> auth.SignIn<Text> {
  members.identify_caller(request, database.members())
}

pub fn main() { serve(has_log_routes: true) }

// Only privacy.tests leaves out the routes for logs, and it says why.
pub fn serve(has_log_routes: Bool) {
  system.private_file_modes()  // so that this machine's other users can't read what it saves
  host = settings.host("HOST") else "127.0.0.1"
  port = settings.port("PORT") else 8080
  http_config = http.Config { max_body: 65_536, staff_role: admin_role, logged_params: ["id"] }

  // Check the settings first, since opening the data may upgrade it, and that can't be undone.
  http_config.validate(host)
  with saved_state.Store = saved_state_disk.open(database) {
    members.add_admin_from_env("ADMIN_NAME", "ADMIN_PASSWORD", database, role: admin_role)
    cores.each(config.core_count(port), _ => {
      http.serve(
        host,
        port,
        http_config,
        sign_in,
        http.coded_errors,
        router => add_routes(edit router, has_log_routes),
        store: database.upkeep(),
      )
    })
  }
}
