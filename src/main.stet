// Books experiments in shared laser rooms. NOTES.md lists the rules that must always hold, and
// README.md has the settings and the routes.

import cores
import settings
import system
import tzdata
import zone { Zone }
import server/auth
import server/config
import server/http
import server/members
import server/saved_state
import ./accounts
import ./booking_routes
import ./calendar
import ./change_routes
import ./record_routes
import ./sign_routes
import ./state { database, officer_role }

// That's where the rules about lasers that may be on are kept.
claim never uses calendar.Calendar.cancel except [booking_routes.cancel_if_allowed]
claim never uses calendar.Calendar.change except [change_routes.change_if_allowed]

fn add_routes(edit router: http.Router<Text>) {
  accounts.add_routes(edit router)
  booking_routes.add_routes(edit router)
  change_routes.add_routes(edit router)
  record_routes.add_routes(edit router)
  sign_routes.add_routes(edit router)
  router.health("/healthz", () => true)
}

fn sign_in(request: http.SignInRequest) -> auth.SignIn<Text> {
  members.identify_caller(request, database.members())
}

// The zone in which door signs give times.
fn time_zone() -> Zone {
  name = settings.text("TIME_ZONE") else return Zone.new_utc()
  tzdata.load("{name}")
    else fail config.invalid("TIME_ZONE", "set it to a name such as Europe/Berlin")
}

fn main() {
  system.private_file_modes()  // so that this machine's other users can't read what it saves
  host = settings.host("HOST") else "127.0.0.1"
  port = settings.port("PORT") else 8080
  http_config = http.Config {
    max_body: 65_536,
    staff_role: officer_role,
    logged_params: ["id", "name"],
  }

  // Check the settings first, since opening the data may upgrade it, and that can't be undone.
  http_config.validate(host)
  local = time_zone()
  with settings.Given = settings.give(local), saved_state.Store = database.open() {
    members.add_admin_from_env("OFFICER_NAME", "OFFICER_PASSWORD", database, officer_role)
    cores.each(config.core_count(port), _ => {
      http.serve(
        host,
        port,
        http_config,
        sign_in,
        http.coded_errors,
        add_routes,
        store: database.upkeep(),
      )
    })
  }
}
