// Meters physics groups' computing on a shared grid. NOTES.md lists the rules that must always
// hold, and README.md says what checks each of them.

import cores
import settings
import system
import server/config
import server/http
import server/saved_state
import server/saved_state_disk
import ./access
import ./capacity_routes
import ./charge_routes
import ./group_routes
import ./job_routes
import ./key_routes
import ./policy
import ./site_routes
import ./standing_routes
import ./state { admin_role, database }

fn add_routes(edit router: http.Router<Text>) {
  group_routes.add_routes(edit router)
  site_routes.add_routes(edit router)
  job_routes.add_routes(edit router)
  charge_routes.add_routes(edit router)
  standing_routes.add_routes(edit router)
  capacity_routes.add_routes(edit router)
  key_routes.add_routes(edit router)
  router.health("/healthz", () => true)
}

pub fn main() {
  system.private_file_modes()
  host = settings.host("HOST") else "127.0.0.1"
  port = settings.port("PORT") else 8080
  admins = config.tokens_from_env("ADMIN_TOKENS")
  grid_policy = policy.from_settings()
  http_config = http.Config { max_body: 65_536, staff_role: admin_role }

  // A site sends an idempotency key with each write, and has no quota. The keys are kept on disk.
  store_options = saved_state.Options { max_idempotency_keys_per_caller: system.no_limit }

  // Check the settings first, since opening the data may upgrade it, and that can't be undone.
  http_config.validate(host)
  with saved_state.Store = saved_state_disk.open(database, store_options),
      settings.Given = settings.give(grid_policy) {
    cores.each(config.core_count(port), _ => {
      http.serve(
        host,
        port,
        http_config,
        request => access.sign_in(request, admins),
        http.coded_errors,
        add_routes,
        store: database.upkeep(),
      )
    })
  }
}
