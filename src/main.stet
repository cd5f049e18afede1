// Fills a survey's interview quotas from contractors' batches, and uses spot checks to decide what
// is accepted, paid for or reopened. Any number of copies can share the database.

import cores
import keys
import settings
import system
import server/config
import server/db { Db }
import server/http
import ./access { Identity, Role }
import ./accounts
import ./batches
import ./checking
import ./connections
import ./contracts
import ./database
import ./deliveries
import ./interviewers
import ./payables
import ./progress
import ./samples
import ./surveys
import ./watches

// These are all the handlers that reach a stored sample. A contractor may call three of them,
// `show_sample`, `list_interviewers` and `deliver`, whose own claims say why they give nothing
// away. Before you add one, give it such a claim, or make it the office's.
claim never uses access.checks except [
  samples.show_sample,
  samples.list_open_checks,
  checking.record_result,
  progress.show_progress,
  interviewers.list_interviewers,
  watches.start_watch,
]

claim never uses access.Turn.checks except [
  samples.draw,
  samples.draw_in_full,
  checking.record_result,
]

claim never uses samples.draw except [deliveries.deliver, checking.record_result]

claim never uses samples.draw_in_full except [
  deliveries.deliver,
  checking.record_result,
  watches.start_watch,
]

fn add_routes(edit router: http.Router<Identity>, with_spare: db.Database) {
  from with_spare

  accounts.add_routes(edit router, with_spare)
  surveys.add_routes(edit router)
  contracts.add_routes(edit router)
  deliveries.add_routes(edit router)
  batches.add_routes(edit router)
  samples.add_routes(edit router)
  checking.add_routes(edit router)
  interviewers.add_routes(edit router)
  watches.add_routes(edit router)
  payables.add_routes(edit router)
  progress.add_routes(edit router)
  router.health("/healthz", () => true)
}

// HOSTS lists the names that the server answers to, and DATABASE_URL names the database.
pub fn main() {
  system.private_file_modes()  // so that this machine's other users can't read what it saves
  host = settings.host("HOST") else "127.0.0.1"
  port = settings.port("PORT") else 8080
  admin_token = Keys.get("ADMIN_TOKEN") else fail config.invalid("ADMIN_TOKEN", "it isn't set")
  if not keys.has_min_size(admin_token, 16) {
    fail config.invalid("ADMIN_TOKEN", "it's under 16 bytes, so it could be guessed")
  }

  http_config = http.Config { max_body: 65_536, staff_role: Int(Role.manager) }

  // Check the settings first, since a migration can't be undone.
  http_config.validate(host)

  var pools = connections.open()
  pools.usual.migrate<database.Migrations>()

  // Up to four cores serve requests. They share what's created above, and the database's
  // connections. Each has its own copy of anything that's created inside this call.
  cores.each(config.core_count(port), _ => {
    with Db = pools.usual {
      http.serve(
        host,
        port,
        http_config,
        request => access.sign_in(request, admin_token),
        http.json_errors,
        router => add_routes(edit router, pools.with_spare),
      )
    }
  })
}
