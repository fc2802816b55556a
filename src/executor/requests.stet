// What engineers ask for: starting a run, running one again, answering a gate and aborting.
part of executor

// ## Starting a run

// Returns the new run's id.
pub fn start(edit tx: Tx, runbook_id: Int, take plan: Plan, cast: Cast, starter: Str) -> Int {
  claim before Run.new(planned, by, at) {
    planned == old plan and by == starter and Clock.now returned at
  }

  claim if succeeds {
    any history.record(_, events) returned _ {
      events is [event]
        and event == Event { run_id: result, at: event.at, kind: :run_started, engineer: starter }
        and Clock.now returned event.at
    }
  }

  claim if succeeds {
    last Run.new returned run and every task: Task {
      if run.is_due(task) { has_added_job(result, task) }
    }
  }

  now = Clock.now()
  add_run(edit tx, runbook_id, cast, Run(plan, starter, now), none, now)
}

// Returns the new run's id.
pub fn rerun(edit tx: Tx, run_id: Int, starter: Str) -> Int {
  // The new run is made from the old one's locked row, once that's been found to have no rerun.
  claim if succeeds { add_run returned result }
  claim before has_rerun(_, asked) {
    asked == run_id and last Tx.find_for_update<RunRow> returned some(_)
  }

  claim before add_run(_, runbook_id, cast, run, rerun_of, at) {
    not add_run called
      and rerun_of == run_id
      and last has_rerun returned false
      and last Clock.now returned at
      and last Tx.find_for_update<RunRow> returned some(locked)
      and runbook_id == locked.runbook_id
      and identical(cast, locked.hosts.value)
      and any Run.rerun(earlier, by, left_out, began) returned made {
        identical(earlier, locked.state.value)
          and by == starter
          and last accounts.hold_disabled returned disabled
          and identical(left_out, disabled)
          and began == at
          and identical(made, run)
      }
  }

  // It has no approval from anyone who was found to be disabled, after the wait for the old run.
  claim before accounts.hold_disabled { Tx.find_for_update<RunRow> returned _ }
  claim before add_run(_, _, _, run, _, _) {
    last accounts.hold_disabled returned disabled and every progress in run.progress {
      if progress.approver is some(name) { not disabled.has(name) }
    }
  }

  // The old run isn't changed. Its lock makes those who would rerun it take turns.
  stored = error.found(tx.find_for_update<RunRow>(Runs.rows(), run_id))
  if has_rerun(edit tx, run_id) {
    fail error.conflict("that run has been rerun", code: "already_rerun")
  }

  disabled = accounts.hold_disabled(edit tx)
  now = Clock.now()
  run = stored.state.value.rerun(starter, disabled, now) catch rejection {
    fail error_for(rejection)
  }

  add_run(edit tx, stored.runbook_id, stored.hosts.value, run, run_id, now)
}

fn has_rerun(edit tx: Tx, run_id: Int) -> Bool {
  tx.one<Int>("select id from {Runs.rows()} where rerun_of = {run_id}") is not none
}

// ## Gates and stops

pub fn approve(edit tx: Tx, run_id: Int, step_name: Str, approver: Str) {
  // An approval that's acknowledged has been saved, on the step that it names and no other.
  claim if succeeds { save returned _ }
  claim before save(_, stored, run, _) {
    any step in 0..run.progress.size {
      run.plan.steps[step].name == step_name
        and run.progress[step].approver == approver
        and every other, was in stored.state.value.progress {
          other == step or run.progress[other] == was
        }
    }
  }

  claim before save(_, stored, _, events) {
    events is [event]
      and event
        == Event { run_id, at: event.at, kind: :approved, step: step_name, engineer: approver }
      and is_in_time(stored, event.at)
  }

  // Time that's spent waiting for the lock counts against a deadline.
  claim before Clock.now { Tx.find_for_update<RunRow> returned _ }

  stored = error.found(tx.find_for_update<RunRow>(Runs.rows(), run_id))
  var run = copy stored.state.value
  step = error.found(run.plan.steps.find_where(each => each.name == step_name))
  now = Clock.now()
  run.approve(step, approver, now) catch rejection { fail error_for(rejection) }
  event = Event { run_id, at: now, kind: :approved, step: step_name, engineer: approver }
  save(edit tx, stored, run, [event])
}

pub fn refuse(edit tx: Tx, run_id: Int, step_name: Str, engineer: Str, reason: Str) {
  // A refusal that's acknowledged has been saved and recorded, and it's the run's only stop.
  claim if succeeds { save returned _ }
  claim before save(_, stored, run, _) {
    any step in 0..run.progress.size {
      run.plan.steps[step].name == step_name
        and engineer != run.starter
        and stops(stored.state.value, run, :refused(step))
    }
  }

  claim before save(_, stored, _, events) {
    events is [event]
      and event
        == Event { run_id, at: event.at, kind: :gate_refused, step: step_name, engineer, reason }
      and is_in_time(stored, event.at)
  }

  stored = error.found(tx.find_for_update<RunRow>(Runs.rows(), run_id))
  var run = copy stored.state.value
  step = error.found(run.plan.steps.find_where(each => each.name == step_name))
  now = Clock.now()
  run.refuse(step, engineer, now) catch rejection { fail error_for(rejection) }
  event = Event { run_id, at: now, kind: :gate_refused, step: step_name, engineer, reason }
  save(edit tx, stored, run, [event])
}

pub fn abort(edit tx: Tx, run_id: Int, engineer: Str, reason: Str) {
  // An abort that's acknowledged has been saved and recorded, and it's the run's only stop.
  claim if succeeds { save returned _ }
  claim before save(_, stored, run, events) {
    stops(stored.state.value, run, :aborted)
      and events is [event]
      and event == Event { run_id, at: event.at, kind: :aborted, engineer, reason }
      and is_in_time(stored, event.at)
  }

  stored = error.found(tx.find_for_update<RunRow>(Runs.rows(), run_id))
  var run = copy stored.state.value
  now = Clock.now()
  run.abort(now) catch rejection { fail error_for(rejection) }
  save(edit tx, stored, run, [Event { run_id, at: now, kind: :aborted, engineer, reason }])
}

fn error_for(rejection: engine.Rejection) -> error.Error {
  match rejection {
    :own_run => error.forbidden("someone else has to approve your run", code: "own_run")
    :not_gated => error.conflict("that step has no gate", code: "not_gated")
    :already_approved => error.conflict("that step has been approved", code: "already_approved")
    :stopped => error.conflict("that run has been stopped", code: "stopped")
    :given_up => error.conflict("a step of that run has given up", code: "given_up")
    :succeeded => error.conflict("that run has succeeded", code: "succeeded")
    :not_rolled_back => error.conflict("that run hasn't been rolled back", code: "not_rolled_back")
  }
}

// ## What the claims mean

// Whether the clock was last read at this time, when none of the run's gates was overdue.
spec fn is_in_time(stored: RunRow, at: Moment) -> Bool {
  last Clock.now returned at and not stored.state.value.has_late_gate(at)
}
