// A service that follows retired disks through sealed bins to the shredder, and works out which can
// be certified as destroyed. Any number of copies can share the database. NOTES.md has the rules
// that must always hold.

import cores
import keys
import settings
import system
import server/config
import server/db { Db, Tx }
import server/http
import server/kept_replies
import ./access { Role }
import ./accounts
import ./arrivals { Line }
import ./bin_histories
import ./bins
import ./certificates
import ./corrections
import ./counts
import ./database
import ./discrepancies
import ./disks
import ./findings
import ./rescans

// Nothing is written by a change that hasn't taken its turn.
claim before Tx.execute(_, _) inside db.change, db.transaction { database.take_turn(_) returned _ }
claim before Tx.execute_one(_, _) inside db.change { database.take_turn(_) returned _ }
claim before Tx.execute_and_count(_, _) inside db.change { database.take_turn(_) returned _ }
claim before Tx.must_change(_, _) inside db.change { database.take_turn(_) returned _ }

claim before Tx.insert_all_into(_, _, _) inside db.change, db.transaction {
  database.take_turn(_) returned _
}

// No statement that reads many rows leaves its plan to Postgres's statistics.
claim before Tx.all(_, _) inside db.snapshot, db.change, db.transaction {
  database.plan_by_index(_) called
}

claim before Tx.page(_, _, _, _) inside db.snapshot { database.plan_by_index(_) called }

claim never uses Db.write except [
  Tx.execute,
  Tx.execute_one,
  Tx.execute_and_count,
  Tx.must_change,
  Tx.insert_all_into,
]

fn add_routes(edit router: http.Router<Text>) {
  accounts.add_routes(edit router)
  bins.add_routes(edit router)
  counts.add_routes(edit router)
  rescans.add_routes(edit router)
  corrections.add_routes(edit router)
  disks.add_routes(edit router)
  discrepancies.add_routes(edit router)
  bin_histories.add_routes(edit router)
  certificates.add_routes(edit router)
  kept_replies.delete_when_expired(edit router)
  router.health("/healthz", () => true)
}

// HOSTS lists the names that the server answers to, and DATABASE_URL names the database.
fn main() {
  system.private_file_modes()  // so that this machine's other users can't read what it saves
  host = settings.host("HOST") else "127.0.0.1"
  port = settings.port("PORT") else 8080
  admin_token = Keys.get("ADMIN_TOKEN") else fail config.invalid("ADMIN_TOKEN", "it isn't set")
  if not keys.has_min_size(admin_token, 16) {
    fail config.invalid("ADMIN_TOKEN", "it's under 16 bytes, so it could be guessed")
  }

  // A body has room for some 100,000 serial numbers.
  http_config = http.Config { max_body: 2 << 20, staff_role: Int(Role.admin) }

  // Check the settings first, since a migration can't be undone.
  http_config.validate(host)

  // `database.take_turn` keeps what a handler has checked true until it commits.
  var opened = db.open_from_settings(db.all_read_committed())
  opened.migrate<database.Migrations>()
  with Db = opened { findings.reassess_outdated() }

  // Up to four cores serve requests. They share what's created above, and the database's
  // connections. Each has its own copy of anything that's created inside this call
  // (`stet doc SERVICE.cores`).
  with Line = arrivals.Waiting.new() {
    cores.each(config.core_count(port), _ => {
      with Db = opened {
        http.serve(
          host,
          port,
          http_config,
          request => access.sign_in(request, admin_token),
          http.json_errors,
          add_routes,
        )
      }
    })
  }
}
