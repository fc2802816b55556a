// Keeps the runs, and carries them out. Each task that's due has a job, which is added in the
// transaction that made it due, so a crash can't leave a run with work and no job.
import error
import json { AsText, Json }
import sql { Row }
import server/db { Tx }
import server/jobs
import server/jobs_sql { Queue }
import server/row
import server/tables
import ./accounts
import ./engine { Attempt, Phase, Run, Stage, Status, Task }
import ./history { Event }
import ./hosts
import ./plans { Plan }
import ./simulator

pub type Runs {}
Runs is tables.Shared { name = "run" }

pub fn runs() -> sql.Rows<Runs> { Runs.rows().read_only() }

// The name of the host that has each of a runbook's roles.
pub type Cast = Map<Text, Text>

// `status` repeats the state's, so that a list of runs needn't read each one's state.
pub data RunRow is Row {
  id: Int,
  runbook_id: Int,
  hosts: AsText<Cast>,
  state: AsText<Run>,
  status: Status,
  rerun_of: Int?,
}

pub fn RunRow.host_of(self, step: Size) -> Text {
  @hosts.value.get(@state.value.plan.steps[step].host) else panic("a run has a host for each role")
}

// ## Changing a run

// Returns the new run's id.
pub fn start(edit tx: Tx, runbook_id: Int, take plan: Plan, cast: Cast, starter: Str) -> Int {
  claim before Run.new(planned, by, at) {
    planned == old plan and by == starter and Clock.now returned at
  }

  claim if succeeds {
    any history.record(_, events) returned _ {
      events is [event]
        and event == Event { run_id: result, at: event.at, kind: :run_started, engineer: starter }
        and Clock.now returned event.at
    }
  }

  claim if succeeds {
    last Run.new returned run and every task: Task {
      if run.is_due(task) { has_added_job(result, task) }
    }
  }

  now = Clock.now()
  add_run(edit tx, runbook_id, cast, Run(plan, starter, now), none, now)
}

// Returns the new run's id.
pub fn rerun(edit tx: Tx, run_id: Int, starter: Str) -> Int {
  // The new run is made from the old one's locked row, once that's been found to have no rerun.
  claim if succeeds { add_run returned result }
  claim before has_rerun(_, asked) {
    asked == run_id and last Tx.find_for_update<RunRow> returned some(_)
  }

  claim before add_run(_, runbook_id, cast, run, rerun_of, at) {
    not add_run called
      and rerun_of == run_id
      and last has_rerun returned false
      and last Clock.now returned at
      and last Tx.find_for_update<RunRow> returned some(locked)
      and runbook_id == locked.runbook_id
      and identical(cast, locked.hosts.value)
      and any Run.rerun(earlier, by, left_out, began) returned made {
        identical(earlier, locked.state.value)
          and by == starter
          and last accounts.hold_disabled returned disabled
          and identical(left_out, disabled)
          and began == at
          and identical(made, run)
      }
  }

  // It has no approval from anyone who was found to be disabled, after the wait for the old run.
  claim before accounts.hold_disabled { Tx.find_for_update<RunRow> returned _ }
  claim before add_run(_, _, _, run, _, _) {
    last accounts.hold_disabled returned disabled and every progress in run.progress {
      if progress.approver is some(name) { not disabled.has(name) }
    }
  }

  // The old run isn't changed. Its lock makes those who would rerun it take turns.
  stored = error.found(tx.find_for_update<RunRow>(Runs.rows(), run_id))
  if has_rerun(edit tx, run_id) {
    fail error.conflict("that run has been rerun", code: "already_rerun")
  }

  disabled = accounts.hold_disabled(edit tx)
  now = Clock.now()
  run = stored.state.value.rerun(starter, disabled, now) catch rejection {
    fail error_for(rejection)
  }

  add_run(edit tx, stored.runbook_id, stored.hosts.value, run, run_id, now)
}

fn has_rerun(edit tx: Tx, run_id: Int) -> Bool {
  tx.one<Int>("select id from {Runs.rows()} where rerun_of = {run_id}") is not none
}

// Saves a new run, with its first events and its jobs. Returns its id.
fn add_run(edit tx: Tx, runbook_id: Int, cast: Cast, run: Run, rerun_of: Int?, now: Moment) -> Int {
  claim history.record.calls.size <= 1
  claim if succeeds {
    any history.record(_, events) returned _ {
      events.first() == Event { run_id: result, at: now, kind: :run_started, engineer: run.starter }
        and lists_approvals(events[1..], result, run, now)
    }
  }

  claim if succeeds {
    every task: Task {
      if run.is_due(task) { has_added_job(result, task) }
    }
  }

  started = row.required(tx.execute_one<RunRow>("""
    insert into {Runs.rows()} (runbook_id, started_by, hosts, state, status, rerun_of)
    values ({runbook_id}, {run.starter}, {AsText(cast)}, {AsText(run)}, {run.status()}, {rerun_of})
    returning *
    """))
  for task in run.due_tasks() { schedule(edit tx, started, task) }
  event = Event { run_id: started.id, at: now, kind: :run_started, engineer: run.starter }
  history.record(edit tx, [event] + carried_approvals(started.id, run, now))
  started.id
}

// An event for each approval that a new run starts with, in the order of its steps.
fn carried_approvals(run_id: Int, run: Run, at: Moment) -> List<Event> {
  claim lists_approvals(result, run_id, run, at)

  var events = List<Event>()
  for i, progress in run.progress {
    if progress.approver is some(engineer) {
      step = run.plan.steps[i].name
      events.push(Event { run_id, at, kind: :approval_carried, step, engineer })
    }
  }

  events
}

pub fn approve(edit tx: Tx, run_id: Int, step_name: Str, approver: Str) {
  // An approval that's acknowledged has been saved, on the step that it names and no other.
  claim if succeeds { save returned _ }
  claim before save(_, stored, run, _) {
    any step in 0..run.progress.size {
      run.plan.steps[step].name == step_name
        and run.progress[step].approver == approver
        and every other, was in stored.state.value.progress {
          other == step or run.progress[other] == was
        }
    }
  }

  claim before save(_, stored, _, events) {
    events is [event]
      and event
        == Event { run_id, at: event.at, kind: :approved, step: step_name, engineer: approver }
      and is_in_time(stored, event.at)
  }

  // Time that's spent waiting for the lock counts against a deadline.
  claim before Clock.now { Tx.find_for_update<RunRow> returned _ }

  stored = error.found(tx.find_for_update<RunRow>(Runs.rows(), run_id))
  var run = copy stored.state.value
  step = error.found(run.plan.steps.find_where(each => each.name == step_name))
  now = Clock.now()
  run.approve(step, approver, now) catch rejection { fail error_for(rejection) }
  event = Event { run_id, at: now, kind: :approved, step: step_name, engineer: approver }
  save(edit tx, stored, run, [event])
}

pub fn refuse(edit tx: Tx, run_id: Int, step_name: Str, engineer: Str, reason: Str) {
  // A refusal that's acknowledged has been saved and recorded, and it's the run's only stop.
  claim if succeeds { save returned _ }
  claim before save(_, stored, run, _) {
    any step in 0..run.progress.size {
      run.plan.steps[step].name == step_name
        and engineer != run.starter
        and stops(stored.state.value, run, :refused(step))
    }
  }

  claim before save(_, stored, _, events) {
    events is [event]
      and event
        == Event { run_id, at: event.at, kind: :gate_refused, step: step_name, engineer, reason }
      and is_in_time(stored, event.at)
  }

  stored = error.found(tx.find_for_update<RunRow>(Runs.rows(), run_id))
  var run = copy stored.state.value
  step = error.found(run.plan.steps.find_where(each => each.name == step_name))
  now = Clock.now()
  run.refuse(step, engineer, now) catch rejection { fail error_for(rejection) }
  event = Event { run_id, at: now, kind: :gate_refused, step: step_name, engineer, reason }
  save(edit tx, stored, run, [event])
}

pub fn abort(edit tx: Tx, run_id: Int, engineer: Str, reason: Str) {
  // An abort that's acknowledged has been saved and recorded, and it's the run's only stop.
  claim if succeeds { save returned _ }
  claim before save(_, stored, run, events) {
    stops(stored.state.value, run, :aborted)
      and events is [event]
      and event == Event { run_id, at: event.at, kind: :aborted, engineer, reason }
      and is_in_time(stored, event.at)
  }

  stored = error.found(tx.find_for_update<RunRow>(Runs.rows(), run_id))
  var run = copy stored.state.value
  now = Clock.now()
  run.abort(now) catch rejection { fail error_for(rejection) }
  save(edit tx, stored, run, [Event { run_id, at: now, kind: :aborted, engineer, reason }])
}

fn error_for(rejection: engine.Rejection) -> error.Error {
  match rejection {
    :own_run => error.forbidden("someone else has to approve your run", code: "own_run")
    :not_gated => error.conflict("that step has no gate", code: "not_gated")
    :already_approved => error.conflict("that step has been approved", code: "already_approved")
    :stopped => error.conflict("that run has been stopped", code: "stopped")
    :given_up => error.conflict("a step of that run has given up", code: "given_up")
    :succeeded => error.conflict("that run has succeeded", code: "succeeded")
    :not_rolled_back => error.conflict("that run hasn't been rolled back", code: "not_rolled_back")
  }
}

// Saves a change to a run that's locked, with its events and the jobs that it makes due.
fn save(edit tx: Tx, before: RunRow, run: Run, take events: List<Event>) {
  claim if succeeds {
    any Tx.save<Runs, sql.Everyone, RunRow>(_, _, _, after) returned _ {
      identical(after, RunRow { ..before, state: AsText(run), status: run.status() })
    }
  }

  // A task that was already due has a job from the change that made it so.
  claim if succeeds {
    every task: Task {
      if run.is_due(task) and not before.state.value.is_due(task) { has_added_job(before.id, task) }
    }
  }

  // The events are recorded once, and are followed by the run's ending if it has ended.
  claim history.record.calls.size <= 1
  claim if succeeds {
    any history.record(_, recorded) returned _ {
      match run.status() {
        :succeeded => adds_ending(old events, recorded, before.id, :run_succeeded)
        :rolled_back => adds_ending(old events, recorded, before.id, :run_rolled_back)
        :running | :awaiting_approval | :rolling_back => recorded == old events
      }
    }
  }

  status = run.status()
  tx.save(Runs.rows(), before, RunRow { ..before, state: AsText(run), status })
  for task in run.due_tasks() {
    if not before.state.value.is_due(task) { schedule(edit tx, before, task) }
  }

  if ending_of(status) is some(kind) {
    events.push(Event { run_id: before.id, at: Clock.now(), kind })
  }

  history.record(edit tx, events)
}

spec fn adds_ending(given: [Event], recorded: [Event], run_id: Int, kind: history.Kind) -> Bool {
  recorded.last() is some(ending)
    and recorded == given + [ending]
    and ending == Event { run_id, at: ending.at, kind }
    and Clock.now returned ending.at
}

table ending_of(status: Status) -> history.Kind? {
  :succeeded                                      => :run_succeeded
  :rolled_back                                    => :run_rolled_back
  :running or :awaiting_approval or :rolling_back => none
}

// ## Jobs

data Work { run_id: Int, task: Task }
Work is Json { is_saved = true }

type Tasks {}

Tasks is Queue<Text> {
  name = "tasks"
  Value = Work
}

// Work that waits for a time. It has a queue of its own, so that an older build that's still
// serving leaves it alone.
data TimedWork { work: Work, at: Moment }
TimedWork is Json { is_saved = true }

type TimedTasks {}

TimedTasks is Queue<Text> {
  name = "timed_tasks"
  Value = TimedWork
}

// A queue only looks for jobs whose time has come twice a second, but it's punctual with one that
// has asked to come again. So timed work first comes this much early, and then asks for its exact
// time.
const head_start = 1s

spec fn has_added_job(run_id: Int, task: Task) -> Bool {
  any add_job(_, work, _) returned _ { work == Work { run_id, task } }
}

fn schedule(edit tx: Tx, stored: RunRow, task: Task) {
  claim if succeeds { has_added_job(stored.id, task) }

  at = match task {
    :begin(attempt) => time_after(engine.wait_before(attempt.number))
    :end(attempt) => time_after(hosts.delay(edit tx, stored.host_of(attempt.step)))
    :expire(deadline) => some(deadline.at)
  }

  add_job(edit tx, Work { run_id: stored.id, task }, at)
}

fn time_after(wait: Duration) -> Moment? {
  if wait > 0s { Clock.now() + wait } else { none }
}

// A claim can't read the value that a queue is given, so claims name this function instead.
fn add_job(edit tx: Tx, work: Work, at: Moment?) {
  claim if succeeds { Queue.add returned _ }

  owner = "{work.run_id}"
  match at {
    some(time) => TimedTasks {}.add(edit tx, owner, TimedWork { work, at: time }, time - head_start)
    none => Tasks {}.add(edit tx, owner, work)
  }
}

// A host's failure is an outcome, and the job that meets it is done. A job itself only fails if
// the database does, which mustn't cost a step an attempt, so it's retried for good. A run's jobs
// are short and all take its lock, so there's no gain in doing two at once.
const job_options = jobs.Options {
  waits: jobs.doubling(1s, 30s),
  give_up: :not_ever,
  max_concurrent_per_owner: 1,
}

pub fn run_jobs() {
  Tasks {}.run_calls(:exact, (_: Text, job: jobs.Job<Work>) => do_work(job.value), job_options)
}

pub fn run_timed_jobs() {
  TimedTasks {}.run_calls(
    :exact,
    (_: Text, job: jobs.Job<TimedWork>) => do_on_time(job.value),
    job_options,
  )
}

fn do_on_time(timed: TimedWork) {
  // The work is never done early, and its job is kept until it's been done.
  claim if succeeds { do_work returned _ }
  claim before do_work(work) {
    work == timed.work and last Clock.now returned now and timed.at <= now
  }

  now = Clock.now()
  if now < timed.at { fail jobs.again_in(timed.at - now) }
  do_work(timed.work)
}

fn do_work(work: Work) {
  // A job whose change isn't committed fails, and so is kept.
  claim if succeeds { db.transaction returned _ and carry_out returned _ }
  claim before carry_out(_, carried) { carried == work }

  db.transaction(tx => carry_out(edit tx, work))
}

// Whichever of a run's jobs comes first after a deadline expires the gate. So no step gets ahead of
// an expiry after an outage, and an expiry doesn't wait behind the run's other jobs.
fn carry_out(edit tx: Tx, work: Work) {
  // A job that returns is removed, so its task has to have been done, or not be due, unless it's
  // been given a new job.
  claim if succeeds {
    any Tx.find_for_update<RunRow>(_, _, _) returned some(locked) {
      not locked.state.value.is_due(work.task) or any save(_, _, run, _) returned _ {
        not run.is_due(work.task) or has_added_job(work.run_id, work.task)
      }
    }
  }

  // It's only left undone for an expiry, which is all that a job whose task isn't due may save.
  claim before save(_, stored, run, _) {
    if run.stop == stored.state.value.stop {
      stored.state.value.is_due(work.task) and run.has_done(work.task)
    } else {
      hosts.perform never called
    }
  }

  // A host is only asked once, at the end of an attempt that's under way, for what its step says.
  claim before hosts.perform(_, host, action) {
    not hosts.perform called
      and work.task is :end(attempt)
      and last Tx.find_for_update<RunRow> returned some(locked)
      and locked.state.value.is_due(work.task)
      and is_asked(locked, attempt, host, action)
  }

  // What's saved and recorded is what happened.
  claim before save(_, stored, run, events) {
    if run.stop != stored.state.value.stop {
      tells_of_expiry(events, stored, run)
    } else {
      match work.task {
        :begin(attempt) =>
          run.stage_of(attempt) == :under_way and tells(events, stored, attempt, :under_way)
        :end(attempt) => last hosts.perform returned outcome
          and run.stage_of(attempt) is some(stage)
          and stage is not :under_way
          and (stage is :succeeded) == (outcome is :succeeded)
          and tells(events, stored, attempt, stage)
        :expire(_) => false
      }
    }
  }

  claim before save(_, stored, run, _) {
    not save called
      and if run.stop == stored.state.value.stop {
        work.task is :begin(attempt) | :end(attempt)
          and engine.differs_only_at(stored.state.value.progress, run.progress, attempt)
      }
  }

  claim before save(_, _, _, events) {
    every event in events { Clock.now returned event.at }
  }

  // No step starts once a gate is overdue, and a timeout counts from the time that's recorded.
  claim before Run.begin(run, attempt) {
    if attempt.phase is :action { last Clock.now returned now and not run.has_late_gate(now) }
  }

  // An attempt never ends between a deadline and its expiry, so no give-up gets ahead of that.
  claim before Run.end(run, _, _, at) { run.is_called_off() or not run.has_late_gate(at) }

  claim before save(_, _, _, events) {
    every Run.end(_, _, _, at) returned _ {
      every event in events { event.at == at }
    }
  }

  stored = tx.find_for_update<RunRow>(Runs.rows(), work.run_id) else panic("a run is never removed")
  var run = copy stored.state.value
  now = Clock.now()
  if run.expire(now) is some(step) {
    // An attempt that's under way still has to end.
    if run.is_due(work.task) { add_job(edit tx, work, none) }
    name = run.plan.steps[step].name
    event = Event { run_id: stored.id, at: now, kind: :gate_expired, step: name }
    return save(edit tx, stored, run, [event])
  }

  // The job is being repeated after a crash, or an approval, a stop or a give-up has overtaken it.
  if not run.is_due(work.task) { return }

  (attempt, stage, at) = match work.task {
    :begin(attempt) => {
      run.begin(attempt)
      (attempt, Stage.under_way, now)
    }
    :end(attempt) => {
      // The host changes in the transaction that saves the outcome, so neither happens alone.
      outcome = hosts.perform(edit tx, stored.host_of(attempt.step), run.action_of(attempt))
      ended_at = Clock.now()

      // A deadline passed during the wait for the host's lock. This undoes the host's change, so
      // that the attempt ends after the expiry.
      if run.overdue_gate(ended_at) is not none { fail jobs.again_in(0s) }
      (attempt, run.end(attempt, outcome, ended_at), ended_at)
    }
    // The job is early by this server's clock.
    :expire(deadline) => fail jobs.again_in(deadline.at - now)
  }

  var events: List<Event> = [stored.event_of(attempt, kind_of(attempt.phase, stage), at)]
  if stage is :gave_up { events.push(stored.event_of(attempt, :gave_up, at)) }
  save(edit tx, stored, run, events)
}

// What happened to an attempt, if it left its action or its compensation in this stage.
table kind_of(phase: Phase, stage: Stage) -> history.Kind {
  :action       | :under_way        => :action_began
  :action       | :succeeded        => :action_succeeded
  :action       | :idle or :gave_up => :action_failed
  :compensation | :under_way        => :compensation_began
  :compensation | :succeeded        => :compensation_succeeded
  :compensation | :idle or :gave_up => :compensation_failed
}

fn RunRow.event_of(self, attempt: Attempt, kind: history.Kind, at: Moment) -> Event {
  run = @state.value
  Event {
    run_id: @id,
    at,
    kind,
    step: run.plan.steps[attempt.step].name,
    host: @host_of(attempt.step),
    action: simulator.type_of(run.action_of(attempt)),
    attempt: attempt.number,
  }
}

// ## What the claims mean

// Whether `events` tell of each approval that the run has, in the order of its steps, and no more.
spec fn lists_approvals(events: [Event], run_id: Int, run: Run, at: Moment) -> Bool {
  events.size == count_approvals(run.progress) and every i, progress in run.progress {
    if progress.approver is some(engineer) {
      events.get(count_approvals(run.progress[..i]))
        == Event { run_id, at, kind: :approval_carried, step: run.plan.steps[i].name, engineer }
    }
  }
}

spec fn count_approvals(steps: [engine.Progress]) -> Int {
  steps.count(progress => progress.approver is not none)
}

// Whether a run that was going on now has this stop, with every step as it was.
spec fn stops(was: Run, now: Run, stop: engine.Stop) -> Bool {
  not was.is_called_off() and now.stop == stop and now.progress == was.progress
}

// Whether the clock was last read at this time, when none of the run's gates was overdue.
spec fn is_in_time(stored: RunRow, at: Moment) -> Bool {
  last Clock.now returned at and not stored.state.value.has_late_gate(at)
}

// Whether the gate whose time was up first has stopped the run, and `events` say so and no more.
spec fn tells_of_expiry(events: [Event], stored: RunRow, run: Run) -> Bool {
  run.stop is some(:expired(step))
    and stops(stored.state.value, run, :expired(step))
    and events is [event]
    and stored.state.value.is_late(step, event.at)
    and stored.state.value.has_first_deadline(step)
    and event == Event {
      run_id: stored.id,
      at: event.at,
      kind: :gate_expired,
      step: run.plan.steps[step].name,
    }
}

// Whether these are the host and the action that the runbook has for this attempt.
spec fn is_asked(stored: RunRow, attempt: Attempt, host: Str, action: simulator.Action) -> Bool {
  stored.state.value.plan.steps.get(attempt.step) is some(step)
    and stored.hosts.value.get(step.host) is some(chosen)
    and chosen == host
    and if attempt.phase is :action { step.action == action } else { step.compensation == action }
}

// Whether `events` say that this attempt reached this stage, on which host, and no more.
spec fn tells(events: [Event], stored: RunRow, attempt: Attempt, stage: Stage) -> Bool {
  kinds: [history.Kind] = match (attempt.phase, stage) {
    (:action, :under_way) => [:action_began]
    (:action, :succeeded) => [:action_succeeded]
    (:action, :idle) => [:action_failed]
    (:action, :gave_up) => [:action_failed, :gave_up]
    (:compensation, :under_way) => [:compensation_began]
    (:compensation, :succeeded) => [:compensation_succeeded]
    (:compensation, :idle | :gave_up) => [:compensation_failed]
  }

  stored.state.value.plan.steps.get(attempt.step) is some(step)
    and events.size == kinds.size
    and every i, event in events {
      action = if attempt.phase is :action { some(step.action) } else { step.compensation }
      event.kind == kinds[i]
        and event.run_id == stored.id
        and event.step is some(name)
        and name == step.name
        and event.host == stored.hosts.value.get(step.host)
        and event.action == action.map(asked => simulator.type_of(asked))
        and event.attempt == attempt.number
    }
}
