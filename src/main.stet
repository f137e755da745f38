// A manufacturer's service for distributors' special price claims. NOTES.md has the rules that must
// always hold. database.stet has the tables, and access.stet says who may reach which rows. Any
// number of copies can share the database.

import cores
import keys
import settings
import system
import tasks
import server/config
import server/db { Db, Tx }
import server/http
import server/slots
import ./access
import ./accounts
import ./catalog
import ./database
import ./credits
import ./claims
import ./approvals
import ./price_cuts
import ./purchases
import ./stock
import ./stock_reports
import ./turn_queue

fn add_routes(edit router: access.Router) {
  // Whatever a client adds has a code or a reference of its own, which stops a repeat for good.
  router.ignore_idempotency_keys()

  accounts.add_routes(edit router)
  catalog.add_routes(edit router)
  purchases.add_routes(edit router)
  price_cuts.add_routes(edit router)
  stock_reports.add_routes(edit router)
  stock.add_routes(edit router)
  approvals.add_routes(edit router)
  claims.add_routes(edit router)
  credits.add_routes(edit router)
  router.health("/healthz", is_database_answering)
}

// The pool keeps two connections for statements outside a transaction, so claims and waiting writes
// can't hold this up. The limit has to be under the 15 s in which /healthz answers.
fn is_database_answering() -> Bool {
  _ = tasks.limit_waits(10s, () => db.one<Int>("select 1")) catch _ { return false }
  true
}

// HOSTS lists the names that the server answers to, and DATABASE_URL names the database.
pub fn main() {
  system.private_file_modes()  // so that this machine's other users can't read what it saves
  host = settings.host("HOST") else "127.0.0.1"
  port = settings.port("PORT") else 8080
  admin_token = Keys.get("ADMIN_TOKEN") else fail config.invalid("ADMIN_TOKEN", "it isn't set")
  if not keys.has_min_size(admin_token, 16) {
    fail config.invalid("ADMIN_TOKEN", "it's under 16 bytes, so it could be guessed")
  }

  http_config = http.Config { max_body: 65_536 }

  // Check the settings first, since a migration can't be undone.
  http_config.validate(host)

  // Writes take turns by the locks in access.stet. Claims are long transactions that share rows and
  // arrive together at a month's end, so serializable ones would keep making each other start
  // again.
  var opened = db.open_from_settings(db.all_read_committed())
  opened.migrate<database.Migrations>()

  // Up to four cores serve requests. They share the writes' queues, and the database's connections.
  // Each has its own copy of anything that's created inside `cores.each`
  // (`stet doc SERVICE.cores`).
  with slots.Slots = slots.SlotTable.new(), turn_queue.Turns = turn_queue.Queue() {
    cores.each(config.core_count(port), _ => {
      with Db = opened {
        http.serve(
          host,
          port,
          http_config,
          request => access.sign_in(request, admin_token),
          http.json_errors,
          add_routes,
        )
      }
    })
  }
}
