// Totals the time that test hosts spend throttled, and mails a host's owner when a budget is
// passed. NOTES.md lists what must always hold, and README.md has the settings and the routes.

import cores
import settings
import system
import server/attachments
import server/auth
import server/config
import server/http
import server/members
import server/saved_state
import ./accounts { JoinCode }
import ./fleet
import ./hosts
import ./keys
import ./logs { HistoryLimit }
import ./mailer { Mailer }
import ./models
import ./periods
import ./removal
import ./state { database, max_history_size }

fn add_routes(edit router: http.Router<Text>, alert_mailer: Mailer) {
  from alert_mailer

  accounts.add_routes(edit router)
  models.add_routes(edit router)
  hosts.add_routes(edit router)
  keys.add_routes(edit router)
  logs.add_routes(edit router)
  periods.add_routes(edit router)
  fleet.add_routes(edit router)
  removal.add_work(edit router)
  database.background(edit router, operator => alert_mailer.run(operator))
  database.background(edit router, operator => alert_mailer.run_copies(operator))
  router.health("/healthz", () => true)
}

fn sign_in(request: http.SignInRequest) -> auth.SignIn<Text> {
  members.identify_caller(request, database.members())
}

fn main() {
  serve(logs.quota, HistoryLimit { max_size: max_history_size })
}

// The limits are parameters so that tests can reach them.
pub fn serve(quota: attachments.Options, history_limit: HistoryLimit) {
  system.private_file_modes()  // so that this machine's other users can't read what it saves
  host = settings.host("HOST") else "127.0.0.1"
  port = settings.port("PORT") else 8080

  http_config = http.Config {
    max_body: 65_536,
    logged_params: ["id"],  // The log shows each write's :id, so it mustn't be a secret.
  }

  // Check the settings first, since opening the data may upgrade it, and that can't be undone.
  http_config.validate(host)
  _ = mailer.from_settings()
  join_code = JoinCode.from_settings()
  with settings.Given = settings.give(join_code),
      settings.Given = settings.give(history_limit),
      saved_state.Store = database.open(saved_state.Options { files: quota }) {
    // Up to four cores serve requests. They share what's provided above, and each has its own
    // copy of anything that's created inside this call.
    cores.each(config.core_count(port), _ => {
      alert_mailer = mailer.from_settings()
      http.serve(
        host,
        port,
        http_config,
        sign_in,
        http.coded_errors,
        router => add_routes(edit router, alert_mailer),
        store: database.upkeep(),
      )
    })
  }
}
