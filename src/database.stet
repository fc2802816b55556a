// The tables.
import server/db
import server/idempotency_sql
import server/jobs_sql
import server/members_sql
import server/session_sql

pub type Migrations {}

// At startup the server runs any of these that it hasn't run before. To change a table, add a step
// at the end, and never edit one that has run.
pub Migrations is db.Schema {
  steps = [
    db.app_id("78215b16916459c0"),
    members_sql.create_table,
    session_sql.create_table,
    idempotency_sql.create_table,
    db.step("create_host", "create table host (name text primary key, simulation json not null)"),
    db.step(
      "create_runbook",
      """
        create table runbook (
          id bigserial primary key,
          title text not null,
          saved_by text not null,
          saved_at timestamptz not null default now(),
          plan json not null)
        """,
    ),
    jobs_sql.create_calls_table,
    db.step(
      "create_run",
      """
        create table run (
          id bigserial primary key,
          runbook_id bigint not null references runbook,
          started_by text not null,
          started_at timestamptz not null default now(),
          hosts json not null,
          state json not null,
          status text not null);
        create index run_by_status on run (status, id)
        """,
    ),
  ]
}
