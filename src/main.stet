// A service that keeps fading reputations for mail senders. NOTES.md lists the rules that must
// always hold, and README.md says what checks each one.

import cores
import settings
import system
import server/config
import server/http
import server/saved_state
import server/saved_state_disk
import ./access { Identity }
import ./analysis
import ./api_keys
import ./fairness
import ./privacy
import ./reports
import ./sender_list { Baselines }
import ./shared_domains
import ./state { database }
import ./totals

fn add_routes(edit router: http.Router<Identity>) {
  api_keys.add_routes(edit router)
  shared_domains.add_routes(edit router)
  reports.add_routes(edit router)
  analysis.add_routes(edit router)
  totals.add_routes(edit router)
  router.health("/healthz", () => true)
}

pub fn main() {
  system.private_file_modes()  // so that this machine's other users can't read what it saves
  host = settings.host("HOST") else "127.0.0.1"
  port = settings.port("PORT") else 8080
  admins = config.tokens_from_env("ADMIN_TOKENS")
  http_config = http.Config { max_body: 65_536 }

  // Check the settings first, since opening the data may upgrade it, and that can't be undone.
  http_config.validate(host)
  with saved_state.Store = saved_state_disk.open(database), Baselines = sender_list.Recent() {
    cores.each(config.core_count(port), _ => {
      http.serve(
        host,
        port,
        http_config,
        request => access.sign_in(admins, request),
        http.coded_errors,
        add_routes,
        store: database.upkeep(),
      )
    })
  }
}
