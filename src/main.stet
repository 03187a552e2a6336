// A service that turns a molten salt tank's temperature swings into spent fatigue life, and judges
// operating plans against the year's allowance. NOTES.md lists the rules that must always hold, and
// README.md says what checks each.

import cores
import settings
import system
import server/auth
import server/config
import server/http
import server/members
import server/rules
import server/saved_state
import server/saved_state_disk
import ./access { Role }
import ./accounts
import ./booking_routes
import ./plans
import ./reports
import ./sensors
import ./state { database }
import ./tanks

fn add_routes(edit router: http.Router<Text>) {
  accounts.add_routes(edit router)
  tanks.add_routes(edit router)
  sensors.add_routes(edit router)
  plans.add_routes(edit router)
  booking_routes.add_routes(edit router)
  reports.add_routes(edit router)
  router.health("/healthz", () => true)
}

fn sign_in(request: http.SignInRequest) -> auth.SignIn<Text> {
  members.identify_caller(request, database.members())
}

fn main() {
  system.private_file_modes()
  host = settings.host("HOST") else "127.0.0.1"
  port = settings.port("PORT") else 8080
  http_config = http.Config {
    max_body: 65_536,
    logged_params: ["tank", "year", "id"],
    staff_role: Role.admin.rank,
  }

  // Check the settings first, since opening the data may upgrade it, and that can't be undone.
  http_config.validate(host)
  with saved_state.Store = saved_state_disk.open(database) {
    members.add_admin_from_env("ADMIN_NAME", "ADMIN_PASSWORD", database, Role.admin.rank)

    // Data from an earlier release may have such keys.
    database.change(rules.no_caller(), (state, tx) => {
      tx.allow_when_full()
      sensors.end_keys_of_disabled(state, edit tx)
    })

    cores.each(config.core_count(port), _ => {
      http.serve(
        host,
        port,
        http_config,
        sign_in,
        http.coded_errors,
        add_routes,
        store: database.upkeep(),
      )
    })
  }
}
