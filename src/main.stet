// Starts the server. Any number of copies can share the database. Its settings are HOST, PORT,
// HOSTS, DATABASE_URL, ADMIN_NAME and ADMIN_PASSWORD.

import cores
import settings
import system
import server/config
import server/db { Db }
import server/http
import server/session
import server/session_sql
import ./accounts
import ./database
import ./errors
import ./executor
import ./hosts
import ./runbooks
import ./runs

// A run is only changed from the row that the same transaction has locked, so no change is lost.
claim before executor.save(_, before, _, _) inside db.transaction {
  last db.Tx.find_for_update<executor.RunRow> returned some(locked) and identical(locked, before)
}

// Nothing else writes, so the claims on these functions cover every change to a run or a host.
claim never uses Db.write except [
  executor.add_run,
  executor.save,
  hosts.set_up,
  hosts.perform,
  runbooks.save,
  accounts.add_routes,
  accounts.add_first_admin,
]

claim never uses executor.add_run except [executor.start, executor.rerun]
claim never uses executor.save except [executor.decide, executor.advance]
claim never uses hosts.perform except [executor.advance]
claim never uses hosts.apply except [hosts.perform]

// A host's state may be of any size, so no run and no set-up depends on reading it.
claim never uses hosts.state_of except [hosts.show]

fn add_routes(edit router: http.Router<Text>) {
  accounts.add_routes(edit router)
  hosts.add_routes(edit router)
  runbooks.add_routes(edit router)
  runs.add_routes(edit router)
  router.background(executor.run_jobs)
  router.background(executor.run_timed_jobs)
  router.health("/healthz", database.is_answering)
}

pub fn main() {
  system.private_file_modes()
  host = settings.host("HOST") else "127.0.0.1"
  port = settings.port("PORT") else 8080
  http_config = http.Config { max_body: 65_536, staff_role: accounts.admin_role }

  // Check the settings first, since a migration can't be undone.
  http_config.validate(host)

  // A run's parallel steps all write its row, so they queue for its lock. Serializable
  // transactions would keep conflicting there.
  var opened = db.open_from_settings(db.all_read_committed())
  opened.migrate<database.Migrations>()
  with Db = opened { accounts.add_first_admin() }

  cores.each(config.core_count(port), _ => {
    with Db = opened, session.Sessions = session_sql.in_db() {
      http.serve(host, port, http_config, accounts.sign_in, errors.respond, add_routes)
    }
  })
}
