// Sends instrument histories over a thin link, within a byte budget. NOTES.md lists the rules that
// must always hold, and README.md says what checks each of them.

import cores
import settings
import system
import server/config
import server/http
import server/saved_state
import server/saved_state_disk
import ./access
import ./curves
import ./readings
import ./receipts
import ./series
import ./state { database }
import ./refusals

fn add_routes(edit router: http.Router<Text>) {
  series.add_routes(edit router)
  readings.add_routes(edit router)
  curves.add_routes(edit router)
  router.background(() => receipts.remove_as_they_expire())
  router.health("/healthz", () => true)
}

fn main() {
  system.private_file_modes()  // so that this machine's other users can't read what it saves
  host = settings.host("HOST") else "127.0.0.1"
  port = settings.port("PORT") else 8080
  tokens = access.Tokens.from_settings()
  http_config = http.Config {
    max_body: 65_536,
    staff_role: access.manager_role,
    logged_params: ["name"],
  }

  // Check the settings first, since opening the data may upgrade it, and that can't be undone.
  http_config.validate(host)
  with saved_state.Store = saved_state_disk.open(database) {
    cores.each(config.core_count(port), _ => {
      http.serve(
        host,
        port,
        http_config,
        request => tokens.sign_in(request),
        refusals.short_errors,
        add_routes,
        store: database.upkeep(),
      )
    })
  }
}
