// A legal publisher's service, which keeps subscribers' loose-leaf binders up to date. Any number
// of copies can share the database. NOTES.md lists the rules that must always hold, database.stet
// has the tables, and access.stet says who may do what.

import cores
import keys
import settings
import system
import server/config
import server/db { Db }
import server/http
import ./access
import ./accounts
import ./billing
import ./checks
import ./database
import ./locks
import ./orders
import ./owed
import ./packets
import ./sheets
import ./shipments
import ./volumes

// Whichever route makes one of these writes has taken its lock, in the same transaction.
claim before access.Warehouse.shipments(_) inside db.change { locks.on_order returned _ }

claim before access.Warehouse.shipped_steps(_) inside db.change {
  locks.against_releases returned _
}

claim before access.Buyer.checks(_) inside db.change { locks.on_order returned _ }
claim before access.Editor.releases(_) inside db.change { locks.for_release returned _ }
claim before access.Office.invoices(_) inside db.change { locks.on_firm returned _ }

fn add_routes(edit router: http.Router<Text>) {
  accounts.add_routes(edit router)
  volumes.add_routes(edit router)
  orders.add_routes(edit router)
  packets.add_routes(edit router)
  shipments.add_routes(edit router)
  checks.add_routes(edit router)
  billing.add_routes(edit router)
  owed.add_routes(edit router)
  sheets.add_routes(edit router)
  router.health("/healthz", () => true)
}

// HOSTS lists the names that the server answers to, and DATABASE_URL names the database.
fn main() {
  system.private_file_modes()  // so that this machine's other users can't read what it saves
  host = settings.host("HOST") else "127.0.0.1"
  port = settings.port("PORT") else 8080
  admin_token = Keys.get("ADMIN_TOKEN") else fail config.invalid("ADMIN_TOKEN", "it isn't set")
  if not keys.has_min_size(admin_token, 16) {
    fail config.invalid("ADMIN_TOKEN", "it's under 16 bytes, so it could be guessed")
  }

  // A packet for a large volume with a long history can need more than the usual 250 ms of CPU.
  http_config = http.Config { max_body: 65_536, cpu: 2s }

  // Check the settings first, since a migration can't be undone.
  http_config.validate(host)

  // Serializable transactions would undo each other even for different firms, since Postgres tracks
  // what they read by index page or by table. Writes take the locks in locks.stet instead.
  var opened = db.open_from_settings(db.all_read_committed())
  opened.migrate<database.Migrations>()

  // Up to four cores serve requests. They share what's created above, and the database's
  // connections. Each has its own copy of anything that's created inside this call
  // (`stet doc SERVICE.cores`).
  cores.each(config.core_count(port), _ => {
    with Db = opened {
      http.serve(
        host,
        port,
        http_config,
        request => access.sign_in(request, admin_token),
        http.json_errors,
        add_routes,
      )
    }
  })
}
