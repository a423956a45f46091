// Scenes Still Owed matches daily shooting reports to a changing script. Any number of copies can
// share the database. NOTES.md lists the rules that must always hold.

import cores
import keys
import settings
import system
import server/config
import server/db { Db, Tx }
import server/http
import ./absences
import ./access { Role }
import ./accounts
import ./database
import ./days
import ./episodes
import ./progress_routes
import ./reports
import ./reviews
import ./revisions
import ./storage

fn add_routes(edit router: http.Router<Text>) {
  accounts.add_routes(edit router)
  episodes.add_routes(edit router)
  absences.add_routes(edit router)

  // These load a whole script or episode, which can take 2 s and 750 MB at the quotas.
  router.with(http.Options { cpu: 10s, memory: 1 << 30 }, group => {
    revisions.add_routes(edit group)
    reports.add_routes(edit group)
    reviews.add_routes(edit group)
  })

  // These may load five episodes, or the calls of many dates, one at a time.
  router.with(http.Options { cpu: 30s, memory: 1 << 30 }, group => {
    days.add_routes(edit group)
    progress_routes.add_routes(edit group)
  })

  router.health("/healthz", () => true)
}

// HOSTS lists the names that the server answers to, and DATABASE_URL names the database.
fn main() {
  system.private_file_modes()  // so that this machine's other users can't read what it saves
  host = settings.host("HOST") else "127.0.0.1"
  port = settings.port("PORT") else 8080
  admin_token = Keys.get("ADMIN_TOKEN") else fail config.invalid("ADMIN_TOKEN", "it isn't set")
  if not keys.has_min_size(admin_token, 16) {
    fail config.invalid("ADMIN_TOKEN", "it's under 16 bytes, so it could be guessed")
  }

  http_config = http.Config { max_body: 65_536, staff_role: Int(Role.producer) }

  // Check the settings first, since a migration can't be undone.
  http_config.validate(host)

  // Changes to an episode take turns by locking its row. See `access.Locked`.
  var opened = db.open_from_settings(db.all_read_committed())

  // A change may spend its CPU time between two statements, when it has a plan to follow too.
  opened.idle_transaction_timeout = 10s
  opened.migrate<database.Migrations>()
  with Db = opened { storage.upgrade_saved_episodes() }

  // Up to four cores serve requests. They share what's created above, and the database's
  // connections. Each has its own copy of anything that's created inside this call.
  cores.each(config.core_count(port), _ => {
    with Db = opened {
      http.serve(
        host,
        port,
        http_config,
        request => access.sign_in(request, admin_token),
        http.json_errors,
        add_routes,
      )
    }
  })
}
