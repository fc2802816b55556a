// Starts the real server beside a database, on a simulated network and clock, and disturbs them.
import sql
import server/db { Schema }
import server/scenarios { kill, start, wait }
import server/test_db
import /src/database
import /src/main

const admin_settings: [Str] = ["ADMIN_NAME=root", "ADMIN_PASSWORD=a long phrase of root"]

// The database starts empty.
pub fn with_server(scene: fn()) {
  test_db.run(main.main, database.Migrations.steps, settings: admin_settings, scene)
}

// Earlier builds, each with the number of migrations that it had.
pub table OldBuild | migrations: Size {
  one_row_hosts    | 11  // Its last was events_are_kept.
  before_stops     | 12  // Its last was split_host_state.
  before_reruns    | 14  // Its last was add_stop_reason.
}

// The server starts on a database that `build` left, with these rows, and has to upgrade it.
pub fn with_old_database(build: OldBuild, rows: [Sql], scene: fn()) {
  applied = database.Migrations.steps[..build.migrations]
  test_db.run(main.main, applied, settings: admin_settings, inserts: rows, scene)
}

pub const runs_before_stops: Sql = embed "../../../test/before_stops.sql"
pub const runs_before_reruns: Sql = embed "../../../test/before_reruns.sql"

// ## Disturbances

pub fn go_down_for(outage: Duration) {
  kill()
  wait(outage)
  start([])
}

// Keeps the rows that `lock` takes for 2 s, so that whatever would change one has to queue up.
pub fn hold(lock: sql.Statement) {
  with db.Db = test_db.of_scene() {
    db.transaction_no_retry(tx => {
      tx.execute(lock)
      wait(2s)
    })
  }
}

// The tables that a change to a run writes. server/jobs_sql keeps its jobs in st_call.
pub type Written = run | record | jobs

// During `part`, the database fails every new version of a run, every new event or every new job.
pub fn with_failing_writes(written: Written, part: fn()) {
  with db.Db = test_db.of_scene() {
    _ = db.execute(
      "create function fail_write() returns trigger language plpgsql as 'begin raise exception ''no''; end'"
    )
    _ = db.execute(match written {
      :run =>
        "create trigger fail_write before insert or update on run execute function fail_write()"
      :record =>
        "create trigger fail_write before insert on run_event execute function fail_write()"
      :jobs => "create trigger fail_write before insert on st_call execute function fail_write()"
    })

    part()
    _ = db.execute("drop function fail_write cascade")
  }
}
