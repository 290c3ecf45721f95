// Estimates the frozen meals left in each senior's home, and fills the next boxes. NOTES.md lists
// the rules that must always hold, and README.md says what checks each.

import cores
import keys
import settings
import system
import tzdata
import zone
import server/config
import server/db { Db, Tx }
import server/http
import ./access { Role }
import ./accounts
import ./database
import ./drops
import ./boxes
import ./packing_runs
import ./calls
import ./freezer_reports
import ./visits
import ./door_reports
import ./absences
import ./households
import ./dishes
import ./ingredients
import ./restock
import ./swaps

fn add_routes(edit router: http.Router<Text>) {
  accounts.add_routes(edit router)
  ingredients.add_routes(edit router)
  dishes.add_routes(edit router)
  restock.add_routes(edit router)
  households.add_routes(edit router)
  absences.add_routes(edit router)
  visits.add_routes(edit router)
  door_reports.add_routes(edit router)
  freezer_reports.add_routes(edit router)
  calls.add_routes(edit router)
  packing_runs.add_routes(edit router)
  boxes.add_routes(edit router)
  swaps.add_routes(edit router)
  drops.add_routes(edit router)
  router.health("/healthz", () => true)
}

// HOSTS lists the names that the server answers to, and DATABASE_URL names the database.
fn main() {
  system.private_file_modes()  // so that this machine's other users can't read what it saves
  host = settings.host("HOST") else "127.0.0.1"
  port = settings.port("PORT") else 8080
  admin_token = Keys.get("ADMIN_TOKEN") else fail config.invalid("ADMIN_TOKEN", "it isn't set")
  if not keys.has_min_size(admin_token, 16) {
    fail config.invalid("ADMIN_TOKEN", "it's under 16 bytes, so it could be guessed")
  }

  local_zone = settings.parsed("TIME_ZONE", tzdata.load, "a zone such as America/Chicago")
    else zone.Zone.new_utc()
  http_config = http.Config { max_body: 65_536, staff_role: Int(Role.coordinator) }

  // Check the settings first, since a migration can't be undone.
  http_config.validate(host)

  // Transactions behave as if they ran one at a time, across all copies of the server. So what a
  // handler has checked is still true when it commits.
  var opened = db.open_from_settings(db.all_serializable())
  opened.migrate<database.Migrations>()

  // A packing run takes seconds and conflicts with every drop, so drops may have to wait for it.
  // This is half of a request's time limit, which is the longest that a write will wait.
  opened.max_write_pause = 15s

  // Up to four cores serve requests. They share what's created above, and the database's
  // connections. Each has its own copy of anything that's created inside this call.
  cores.each(config.core_count(port), _ => {
    with Db = opened, settings.Given = settings.give(local_zone) {
      http.serve(
        host,
        port,
        http_config,
        request => access.sign_in(request, admin_token),
        http.json_errors,
        add_routes,
      )
    }
  })
}
