// Reduces ships' depth soundings to a zoomable grid. README.md describes the API, and NOTES.md has
// the rules that must always hold.

import cores
import settings
import system
import server/config
import server/http
import server/saved_state
import ./access
import ./bulk_rulings
import ./grid
import ./keys
import ./rulings
import ./soundings
import ./state { database }
import ./stations
import ./survey/background
import ./survey/tides
import ./turns

fn add_routes(edit router: http.Router<Text>) {
  keys.add_routes(edit router)
  stations.add_routes(edit router)
  soundings.add_routes(edit router)
  rulings.add_routes(edit router)
  bulk_rulings.add_routes(edit router)
  grid.add_routes(edit router)
  background.add_jobs(edit router)
  router.health("/healthz", () => true)
}

pub fn main() {
  system.private_file_modes()  // so that this machine's other users can't read what it saves
  host = settings.host("HOST") else "127.0.0.1"
  port = settings.port("PORT") else 8080
  admins = config.tokens_from_env("ADMIN_TOKENS")
  http_config = http.Config { max_body: 65_536, logged_params: ["id", "name"] }

  // The routes limit the size of a change, and a bulk ruling's can be over the store's default.
  options = saved_state.Options { max_change_bytes: system.no_limit }

  // Check the settings first, since opening the data may upgrade it, and that can't be undone.
  http_config.validate(host)
  with saved_state.Store = database.open(options), turns.Writers = turns.Line.new() {
    tides.repair_once()
    cores.each(config.core_count(port), _ => {
      http.serve(
        host,
        port,
        http_config,
        request => access.sign_in(admins, request),
        http.coded_errors,
        add_routes,
        store: database.upkeep(),
      )
    })
  }
}
