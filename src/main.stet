// A service that offers claimants callbacks from the staff time that the phone line can spare.
// NOTES.md lists what must never happen, and README.md says what stops each of those things.

import cores
import settings
import system
import server/auth
import server/config
import server/http
import server/members
import server/private_rows
import server/saved_state
import ./absence_routes
import ./access
import ./account_routes
import ./admins
import ./agent_routes
import ./appointment_routes
import ./call_list_routes
import ./forecast_routes
import ./outcome_routes
import ./plan_routes
import ./privacy
import ./query
import ./shift_routes
import ./state { database }
import ./subject_routes

// A phone number can only be read for its owner, the agent who is to ring it, or a supervisor.
claim never uses private_rows.read_as except [
  access.own_phone,
  access.phone_to_ring,
  access.any_phone,
]

// An account is only closed by its holder or an admin.
claim never uses members.remove_account except [account_routes.leave, account_routes.close]

// A route that takes a period only writes once it has found no other parameter in its query.
claim before saved_state.Database.write(_, _, _, _) inside http.run_route {
  if query.PeriodQuery.checked called { query.refuse_other_parameters returned _ }
}

const claimants_routes: List<Text> = [
  "GET /healthz",
  "POST /join",
  "POST /login",
  "POST /logout",
  "DELETE /me",
  "GET /subjects",
  "GET /subjects/:subject/openings",
  "GET /appointments",
  "POST /appointments",
  "PATCH /appointments/:subject",
  "DELETE /appointments/:subject",
  "POST /appointments/:subject/change-subject",
]

// Any account can reach these, so each handler asks access.stet whether the caller is an agent.
const agents_routes: List<Text> = ["GET /my-callbacks", "POST /outcomes"]

fn add_routes(edit router: http.Router<Text>) {
  // Every other route is for supervisors.
  // Before you add a claimant's, see that privacy.stet covers it.
  claim before http.Router.adds(_, route, _) {
    route.entry is :staff or claimants_routes.has(route.text) or agents_routes.has(route.text)
  }

  account_routes.add_routes(edit router)
  subject_routes.add_routes(edit router)
  forecast_routes.add_routes(edit router)
  agent_routes.add_routes(edit router)
  shift_routes.add_routes(edit router)
  absence_routes.add_routes(edit router)
  plan_routes.add_routes(edit router)
  appointment_routes.add_routes(edit router)
  call_list_routes.add_routes(edit router)
  outcome_routes.add_routes(edit router)
  router.health("/healthz", () => true)
}

fn sign_in(request: http.SignInRequest) -> auth.SignIn<Text> {
  members.identify_caller(request, database.members())
}

fn main() {
  system.private_file_modes()  // so that this machine's other users can't read what it saves
  host = settings.host("HOST") else "127.0.0.1"
  port = settings.port("PORT") else 8080
  http_config = http.Config { max_body: 65_536, staff_role: access.supervisor_role }

  // Check the settings first, since opening the data may upgrade it, and that can't be undone.
  http_config.validate(host)
  with saved_state.Store = database.open() {
    admins.add_from_env()
    cores.each(config.core_count(port), _ => {
      http.serve(
        host,
        port,
        http_config,
        sign_in,
        http.coded_errors,
        add_routes,
        store: database.upkeep(),
      )
    })
  }
}
