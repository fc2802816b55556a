// The record of each run, for a later review. Events are only ever added.
import format
import json { Json }
import logging
import sql { Row }
import server/db { Page, Tx }
import server/tables
import ./simulator { ActionType }

type Events {}
Events is tables.Shared { name = "run_event" }

pub table Kind           | level: logging.Level {
  run_started            | :info
  approved               | :info
  approval_carried       | :info
  action_began           | :info
  action_succeeded       | :info
  action_failed          | :warn
  gave_up                | :error
  aborted                | :warn
  gate_refused           | :warn
  gate_expired           | :warn
  compensation_began     | :info
  compensation_succeeded | :info
  compensation_failed    | :warn
  run_succeeded          | :info
  run_rolled_back        | :warn
}

pub Kind is Json, Row

pub data Event is Json, Row {
  run_id: Int,
  at: Moment,
  kind: Kind,
  engineer: Text? = none,
  step: Text? = none,
  host: Text? = none,
  action: ActionType? = none,
  attempt: Int? = none,
  reason: Text? = none,
}

// Call this in the change that the events describe. That holds the run's lock, so a run's events
// are numbered in the order that they happened. They're only logged once it commits, since a
// transaction may be rolled back or run twice.
pub fn record(edit tx: Tx, events: [Event]) {
  claim if succeeds {
    any Tx.insert_all<Events, sql.Everyone, Event>(_, _, items, _) returned _ { items == events }
  }

  _ = tx.insert_all(Events.rows(), events)
  for event in events {
    if event.kind is not :run_started { tx.log_after_commit(line_of(event)) }
  }
}

pub data Entry is Json, Row { id: Int, event: format.Flat<Event> }

pub fn page(edit tx: Tx, run_id: Int, wanted: db.PageRequest) -> Page<Entry> {
  tx.page<Entry>(Events.rows().where("run_id = {run_id}"), "id", wanted)
}

// The event that began the run's rollback. Its kinds are those of the index run_event_causes.
pub fn cause_of(edit tx: Tx, run_id: Int) -> Entry? {
  tx.one<Entry>("""
    select * from {Events.rows()}
    where run_id = {run_id} and kind in ('gave_up', 'aborted', 'gate_refused', 'gate_expired')
    order by id limit 1
    """)
}

fn line_of(event: Event) -> LogLine {
  var line: LogLine = "{event.kind.level}: {event.kind}"
  for (name, value) in fields_of(event) { line.add(" {name}={value}") }
  line
}

fn fields_of(event: Event) -> List<(LogLine, LogLine)> {
  var fields: List<(LogLine, LogLine)> = [("run", "{event.run_id}")]
  if event.step is some(step) { fields.push(("step", "{step}")) }
  if event.host is some(host) { fields.push(("host", "{host}")) }
  if event.action is some(action) { fields.push(("action", "{action}")) }
  if event.attempt is some(attempt) { fields.push(("attempt", "{attempt}")) }
  if event.engineer is some(engineer) { fields.push(("engineer", "{engineer}")) }
  if event.reason is some(reason) { fields.push(("reason", "{reason}")) }
  fields
}
