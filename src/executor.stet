// Keeps the runs, and carries them out. Each task that's due has a job, which is added in the
// transaction that made it due, so a crash can't leave a run with work and no job.
//
// This file has the table, and the two functions that write to it. Engineers change a run by way of
// requests.stet. Jobs are kept by queues.stet, and change a run by way of advancing.stet.
part executor/requests, executor/queues, executor/advancing

import error
import json { AsText, Json }
import sql { Row }
import server/db { Tx }
import server/jobs
import server/jobs_sql { Queue }
import server/row
import server/tables
import ./accounts
import ./engine { Attempt, Phase, Run, Stage, Status, Task }
import ./history { Event }
import ./hosts
import ./plans { Plan }
import ./simulator

pub type Runs {}
Runs is tables.Shared { name = "run" }

pub fn runs() -> sql.Rows<Runs> { Runs.rows().read_only() }

// The name of the host that has each of a runbook's roles.
pub type Cast = Map<Text, Text>

// `status` repeats the state's, so that a list of runs needn't read each one's state.
pub data RunRow is Row {
  id: Int,
  runbook_id: Int,
  hosts: AsText<Cast>,
  state: AsText<Run>,
  status: Status,
  rerun_of: Int?,
}

pub fn RunRow.host_of(self, step: Size) -> Text {
  @hosts.value.get(@state.value.plan.steps[step].host) else panic("a run has a host for each role")
}

// ## Saving a run

// Saves a new run, with its first events and its jobs. Returns its id.
fn add_run(edit tx: Tx, runbook_id: Int, cast: Cast, run: Run, rerun_of: Int?, now: Moment) -> Int {
  claim history.record.calls.size <= 1
  claim if succeeds {
    any history.record(_, events) returned _ {
      events.first() == Event { run_id: result, at: now, kind: :run_started, engineer: run.starter }
        and lists_approvals(events[1..], result, run, now)
    }
  }

  claim if succeeds {
    every task: Task {
      if run.is_due(task) { has_added_job(result, task) }
    }
  }

  started = row.required(tx.execute_one<RunRow>("""
    insert into {Runs.rows()} (runbook_id, started_by, hosts, state, status, rerun_of)
    values ({runbook_id}, {run.starter}, {AsText(cast)}, {AsText(run)}, {run.status()}, {rerun_of})
    returning *
    """))
  for task in run.due_tasks() { schedule(edit tx, started, task) }
  event = Event { run_id: started.id, at: now, kind: :run_started, engineer: run.starter }
  history.record(edit tx, [event] + carried_approvals(started.id, run, now))
  started.id
}

// An event for each approval that a new run starts with, in the order of its steps.
fn carried_approvals(run_id: Int, run: Run, at: Moment) -> List<Event> {
  claim lists_approvals(result, run_id, run, at)

  var events = List<Event>()
  for i, progress in run.progress {
    if progress.approver is some(engineer) {
      step = run.plan.steps[i].name
      events.push(Event { run_id, at, kind: :approval_carried, step, engineer })
    }
  }

  events
}

// Saves a change to a run that's locked, with its events and the jobs that it makes due.
fn save(edit tx: Tx, before: RunRow, run: Run, take events: List<Event>) {
  claim if succeeds {
    any Tx.save<Runs, sql.Everyone, RunRow>(_, _, _, after) returned _ {
      identical(after, RunRow { ..before, state: AsText(run), status: run.status() })
    }
  }

  // A task that was already due has a job from the change that made it so.
  claim if succeeds {
    every task: Task {
      if run.is_due(task) and not before.state.value.is_due(task) { has_added_job(before.id, task) }
    }
  }

  // The events are recorded once, and are followed by the run's ending if it has ended.
  claim history.record.calls.size <= 1
  claim if succeeds {
    any history.record(_, recorded) returned _ {
      match run.status() {
        :succeeded => adds_ending(old events, recorded, before.id, :run_succeeded)
        :rolled_back => adds_ending(old events, recorded, before.id, :run_rolled_back)
        :running | :awaiting_approval | :rolling_back => recorded == old events
      }
    }
  }

  status = run.status()
  tx.save(Runs.rows(), before, RunRow { ..before, state: AsText(run), status })
  for task in run.due_tasks() {
    if not before.state.value.is_due(task) { schedule(edit tx, before, task) }
  }

  if ending_of(status) is some(kind) {
    events.push(Event { run_id: before.id, at: Clock.now(), kind })
  }

  history.record(edit tx, events)
}

table ending_of(status: Status) -> history.Kind? {
  :succeeded                                      => :run_succeeded
  :rolled_back                                    => :run_rolled_back
  :running or :awaiting_approval or :rolling_back => none
}

// ## What the claims mean

spec fn adds_ending(given: [Event], recorded: [Event], run_id: Int, kind: history.Kind) -> Bool {
  recorded.last() is some(ending)
    and recorded == given + [ending]
    and ending == Event { run_id, at: ending.at, kind }
    and Clock.now returned ending.at
}

// Whether `events` tell of each approval that the run has, in the order of its steps, and no more.
spec fn lists_approvals(events: [Event], run_id: Int, run: Run, at: Moment) -> Bool {
  events.size == count_approvals(run.progress) and every i, progress in run.progress {
    if progress.approver is some(engineer) {
      events.get(count_approvals(run.progress[..i]))
        == Event { run_id, at, kind: :approval_carried, step: run.plan.steps[i].name, engineer }
    }
  }
}

spec fn count_approvals(steps: [engine.Progress]) -> Int {
  steps.count(progress => progress.approver is not none)
}

// Whether a run that was going on now has this stop, with every step as it was.
spec fn stops(was: Run, now: Run, stop: engine.Stop) -> Bool {
  not was.is_called_off() and now.stop == stop and now.progress == was.progress
}
