// A service that tells volunteer mirrors what to fetch, advertise and remove, and tells maintainers
// when a release can be announced. NOTES.md lists the rules that must always hold.

import cores
import settings
import system
import server/config
import server/http
import server/saved_state
import ./access
import ./charges { Charges, Ledger }
import ./check_ins
import ./downloads
import ./gaps
import ./mirrors
import ./regions
import ./releases
import ./startup { Startup }
import ./state { database }
import ./volunteers

fn add_routes(edit router: http.Router<Text>) {
  regions.add_routes(edit router)
  volunteers.add_routes(edit router)
  mirrors.add_routes(edit router)
  releases.add_routes(edit router)
  check_ins.add_routes(edit router)
  downloads.add_routes(edit router)
  gaps.add_routes(edit router)
  router.health("/healthz", () => true)
}

pub fn main() {
  system.private_file_modes()  // so that this machine's other users can't read what it saves
  host = settings.host("HOST") else "127.0.0.1"
  port = settings.port("PORT") else 8080
  maintainers = config.tokens_from_env("MAINTAINER_TOKENS")
  http_config = http.Config {
    max_body: 65_536,
    calls_per_tenant: access.max_open_calls,
    staff_role: access.maintainer_role,
    logged_params: ["name", "version"],
  }

  // Check the settings first, since opening the data may upgrade it, and that can't be undone.
  http_config.validate(host)
  with saved_state.Store = database.open() {
    with settings.Given = settings.give(Startup { at: Clock.monotonic() }), Charges = Ledger() {
      cores.each(config.core_count(port), _ => {
        http.serve(
          host,
          port,
          http_config,
          request => access.sign_in(maintainers, request),
          http.coded_errors,
          add_routes,
          store: database.upkeep(),
        )
      })
    }
  }
}
