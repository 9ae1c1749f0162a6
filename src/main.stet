// A service that turns river gauge readings into daily flows, and publishes them in revisions. Any
// number of copies can share the database. NOTES.md lists the rules that must always hold, and
// README.md says what checks each.

import cores
import keys
import settings
import system
import server/config
import server/db { Db, Tx }
import server/http
import ./access { Account, Role }
import ./accounts
import ./archive
import ./calibrations
import ./database
import ./flows
import ./moves
import ./posts
import ./published
import ./readings
import ./revisions

// So the claims on `publish` cover every revision.
claim never uses published.issue except [revisions.publish]
claim never uses access.revisions_to_issue except [published.issue]
claim never uses access.days_to_issue except [published.issue]

fn add_routes(edit router: http.Router<Account>) {
  accounts.add_routes(edit router)
  posts.add_routes(edit router)
  readings.add_routes(edit router)
  moves.add_routes(edit router)
  calibrations.add_routes(edit router)

  // These may work through a century of readings.
  router.with(http.Options { cpu: 5s }, group => {
    flows.add_routes(edit group)
    revisions.add_routes(edit group)
    archive.add_routes(edit group)
  })

  router.health("/healthz", () => true)
}

// HOSTS lists the names that the server answers to, and DATABASE_URL names the database.
fn main() {
  system.private_file_modes()  // so that this machine's other users can't read what it saves
  host = settings.host("HOST") else "127.0.0.1"
  port = settings.port("PORT") else 8080
  admin_token = Keys.get("ADMIN_TOKEN") else fail config.invalid("ADMIN_TOKEN", "it isn't set")
  if not keys.has_min_size(admin_token, 16) {
    fail config.invalid("ADMIN_TOKEN", "it's under 16 bytes, so it could be guessed")
  }

  http_config = http.Config { max_body: 262_144, staff_role: Int(Role.admin) }

  // Check the settings first, since a migration can't be undone.
  http_config.validate(host)

  // A `locks.Turn` keeps what a handler has checked true until it commits, across all copies of
  // the server. If transactions were serializable, any post's writes could make a long one start
  // again.
  var opened = db.open_from_settings(db.all_read_committed())
  opened.migrate<database.Migrations>()

  // Up to four cores serve requests. They share what's created above, and the database's
  // connections. Each has its own copy of anything that's created inside this call.
  cores.each(config.core_count(port), _ => {
    with Db = opened {
      http.serve(
        host,
        port,
        http_config,
        request => access.sign_in(request, admin_token),
        http.json_errors,
        add_routes,
      )
    }
  })
}
