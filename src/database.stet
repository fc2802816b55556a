// The tables, and whether they can be reached.
import tasks
import server/db
import server/db_rules
import server/idempotency_sql
import server/jobs_sql
import server/members_sql
import server/session_sql

// After a failover, the pool's old connections never answer. The pool gives up on one after two
// seconds, and closes those that have been idle as long, but a try may then get another. So several
// tries run side by side. Four was found by trial: with fewer, the check can still fail five
// seconds after a failover, as scenes/health.tests shows.
const health_tries = 4

// The first answer calls the other tries off, so this gap means that a healthy database is only
// asked once. It's short, since even the last try needs the pool's two seconds within the limit.
const gap_between_tries = 100ms

pub fn is_answering() -> Bool {
  answers = tasks.limit_waits(3s, () => {
    tasks.map_index(health_tries, turn => answers_after(gap_between_tries * turn))
  })

  answers.has(true)
}

fn answers_after(pause: Duration) -> Bool {
  if tasks.sleep(pause) is not :woke { return false }
  _ = db.one<Bool>("select true") catch _ { return false }
  tasks.cancel_siblings()
  true
}

pub type Migrations {}

// At startup the server runs any of these that it hasn't run before. To change a table, add a step
// at the end, and never edit one that has run.
pub Migrations is db.Schema {
  steps = [
    db.app_id("78215b16916459c0"),
    members_sql.create_table,
    session_sql.create_table,
    idempotency_sql.create_table,
    db.step("create_host", "create table host (name text primary key, simulation json not null)"),
    db.step(
      "create_runbook",
      """
        create table runbook (
          id bigserial primary key,
          title text not null,
          saved_by text not null,
          saved_at timestamptz not null default now(),
          plan json not null)
        """,
    ),
    jobs_sql.create_calls_table,
    db.step(
      "create_run",
      """
        create table run (
          id bigserial primary key,
          runbook_id bigint not null references runbook,
          started_by text not null,
          started_at timestamptz not null default now(),
          hosts json not null,
          state json not null,
          status text not null);
        create index run_by_status on run (status, id)
        """,
    ),
    db.step(
      "create_run_event",
      """
        create table run_event (
          id bigserial primary key,
          run_id bigint not null references run,
          at timestamptz not null,
          kind text not null,
          engineer text,
          step text,
          host text,
          action text,
          attempt bigint);
        create index run_event_by_run on run_event (run_id, id)
        """,
    ),
    db_rules.on_update("events_never_change", "run_event", "false"),
    db_rules.on_delete("events_are_kept", "run_event", "false"),
    // An older build can't use a host after this, so it changes none that this build would miss.
    db.step(
      "split_host_state",
      """
        alter table host
          add column is_drained boolean not null default false,
          add column behavior json;
        create table host_setting (
          id bigserial,
          host text not null references host,
          name text not null,
          value text not null,
          primary key (host, name));
        create table host_process (
          id bigserial,
          host text not null references host,
          name text not null,
          restarts bigint not null,
          primary key (host, name));
        insert into host_setting (host, name, value)
          select name, key, value from host, json_each_text(simulation -> 'state' -> 'settings');
        insert into host_process (host, name, restarts)
          select name, key, value::bigint
          from host, json_each_text(simulation -> 'state' -> 'restarts');
        update host set
          is_drained = (simulation -> 'state' ->> 'is_drained')::boolean,
          behavior = simulation -> 'behavior';
        alter table host alter column behavior set not null, drop column simulation
        """,
    ).block_rollback(),
    // A run may have a million events before its cause.
    db.step(
      "index_causes",
      """
        create index concurrently if not exists run_event_causes on run_event (run_id, id)
        where kind in ('gave_up', 'aborted', 'gate_refused', 'gate_expired')
        """,
    ),
    // An older build wouldn't see that a run is stopped, and would go on with it.
    db.step("add_stop_reason", "alter table run_event add column reason text").block_rollback(),
    db.step("add_rerun_of", "alter table run add column rerun_of bigint references run"),
    // A run is rerun at most once.
    db.step(
      "index_reruns",
      """
        create unique index concurrently if not exists run_by_rerun_of on run (rerun_of)
        where rerun_of is not null
        """,
    ),
    // A rerun reads this table to see who's disabled, and the rule after it keeps it equal to the
    // accounts. An older build wouldn't keep it up, so it couldn't disable anyone. Blocking that
    // build also protects the queue of timed jobs, which came in the same release with no migration
    // of its own. An older build wouldn't run those, so runs would stand still if it served alone.
    db.step(
      "create_disabled_engineer",
      """
        create table disabled_engineer (id text primary key references st_member);
        insert into disabled_engineer select id from st_member where disabled
        """,
    ).block_rollback(),
    db_rules.always(
      "disabled_are_listed",
      "st_member",
      "disabled = exists (select from disabled_engineer listed where listed.id = st_member.id)",
    ),
  ]
}
