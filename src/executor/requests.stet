// What engineers ask for: starting a run, running one again, answering a gate and aborting.
part of executor

// ## Starting a run

// Returns the new run's id.
pub fn start(edit tx: Tx, runbook_id: Int, take plan: Plan, cast: Cast, starter: Str) -> Int {
  claim before Run.new(planned, by, at) {
    planned == old plan and by == starter and Clock.now returned at
  }

  claim if succeeds {
    any history.record(_, events) returned _ {
      events is [event]
        and event == Event { run_id: result, at: event.at, kind: :run_started, engineer: starter }
        and Clock.now returned event.at
    }
  }

  claim if succeeds {
    last Run.new returned run and every task: Task {
      if run.is_due(task) { has_added_job(result, task) }
    }
  }

  now = Clock.now()
  add_run(edit tx, runbook_id, cast, Run(plan, starter, now), none, now)
}

// Returns the new run's id.
pub fn rerun(edit tx: Tx, run_id: Int, starter: Str) -> Int {
  // The new run is made from the old one's locked row, once that's been found to have no rerun.
  claim if succeeds { add_run returned result }
  claim before has_rerun(_, asked) {
    asked == run_id and last Tx.find_for_update<RunRow> returned some(_)
  }

  claim before add_run(_, runbook_id, cast, run, rerun_of, at) {
    not add_run called
      and rerun_of == run_id
      and last has_rerun returned false
      and last Clock.now returned at
      and last Tx.find_for_update<RunRow> returned some(locked)
      and runbook_id == locked.runbook_id
      and identical(cast, locked.hosts.value)
      and any Run.rerun(earlier, by, left_out, began) returned made {
        identical(earlier, locked.state.value)
          and by == starter
          and last accounts.hold_disabled returned disabled
          and identical(left_out, disabled)
          and began == at
          and identical(made, run)
      }
  }

  // It has no approval from anyone who was found to be disabled, after the wait for the old run.
  claim before accounts.hold_disabled { Tx.find_for_update<RunRow> returned _ }
  claim before add_run(_, _, _, run, _, _) {
    last accounts.hold_disabled returned disabled and every progress in run.progress {
      if progress.approver is some(name) { not disabled.has(name) }
    }
  }

  // The old run isn't changed. Its lock makes those who would rerun it take turns.
  stored = error.found(tx.find_for_update<RunRow>(Runs.rows(), run_id))
  if has_rerun(edit tx, run_id) {
    fail error.conflict("that run has been rerun", code: "already_rerun")
  }

  disabled = accounts.hold_disabled(edit tx)
  now = Clock.now()
  run = stored.state.value.rerun(starter, disabled, now) catch rejection {
    fail error_for(rejection)
  }

  add_run(edit tx, stored.runbook_id, stored.hosts.value, run, run_id, now)
}

fn has_rerun(edit tx: Tx, run_id: Int) -> Bool {
  tx.one<Int>("select id from {Runs.rows()} where rerun_of = {run_id}") is not none
}

// ## Gates and stops

// What an engineer may decide about a run that's going on.
pub type Decision = approve(step: Text) | refuse(step: Text, reason: Text) | abort(reason: Text)

pub fn decide(edit tx: Tx, run_id: Int, engineer: Str, decision: Decision) {
  // A decision that's acknowledged has been saved and recorded.
  claim if succeeds { save returned _ }
  claim before save(_, stored, run, _) {
    follows_decision(stored.state.value, run, engineer, decision)
  }

  claim before save(_, stored, _, events) {
    events is [event]
      and tells_of_decision(event, run_id, engineer, decision)
      and is_in_time(stored, event.at)
  }

  // A deadline may pass during the wait for the lock. If the clock were read first, the decision
  // could then get ahead of that gate's expiry.
  claim before Clock.now { Tx.find_for_update<RunRow> returned _ }

  stored = error.found(tx.find_for_update<RunRow>(Runs.rows(), run_id))
  var run = copy stored.state.value
  at = Clock.now()
  event = apply_decision(edit run, run_id, engineer, decision, at) catch engine.Rejection(why) {
    fail error_for(why)
  }

  save(edit tx, stored, run, [event])
}

// Returns the event to record.
fn apply_decision(
  edit run: Run,
  run_id: Int,
  engineer: Str,
  decision: Decision,
  at: Moment,
) -> Event {
  match decision {
    :approve(step) => {
      run.approve(find_step(run, step), engineer, at)
      Event { run_id, at, kind: :approved, step, engineer }
    }
    :refuse(step, reason) => {
      run.refuse(find_step(run, step), engineer, at)
      Event { run_id, at, kind: :gate_refused, step, engineer, reason }
    }
    :abort(reason) => {
      run.abort(at)
      Event { run_id, at, kind: :aborted, engineer, reason }
    }
  }
}

fn find_step(run: Run, name: Str) -> Size {
  error.found(run.plan.steps.find_where(step => step.name == name))
}

fn error_for(rejection: engine.Rejection) -> error.Error {
  match rejection {
    :own_run => error.forbidden("someone else has to approve your run", code: "own_run")
    :not_gated => error.conflict("that step has no gate", code: "not_gated")
    :already_approved => error.conflict("that step has been approved", code: "already_approved")
    :stopped => error.conflict("that run has been stopped", code: "stopped")
    :given_up => error.conflict("a step of that run has given up", code: "given_up")
    :succeeded => error.conflict("that run has succeeded", code: "succeeded")
    :not_rolled_back => error.conflict("that run hasn't been rolled back", code: "not_rolled_back")
  }
}

// ## What the claims mean

// An approval is on the step that it names and no other. A refusal or an abort is the run's only
// stop.
spec fn follows_decision(was: Run, now: Run, engineer: Str, decision: Decision) -> Bool {
  match decision {
    :approve(name) => any step in 0..now.progress.size {
      now.plan.steps[step].name == name
        and now.progress[step].approver == engineer
        and every other, progress in was.progress {
          other == step or now.progress[other] == progress
        }
    }
    :refuse(name, _) => any step in 0..now.progress.size {
      now.plan.steps[step].name == name
        and engineer != now.starter
        and stops(was, now, :refused(step))
    }
    :abort(_) => stops(was, now, :aborted)
  }
}

// Whether `event` says who decided what, and no more.
spec fn tells_of_decision(event: Event, run_id: Int, engineer: Str, decision: Decision) -> Bool {
  at = event.at
  event == match decision {
    :approve(step) => Event { run_id, at, kind: :approved, step, engineer }
    :refuse(step, reason) => Event { run_id, at, kind: :gate_refused, step, engineer, reason }
    :abort(reason) => Event { run_id, at, kind: :aborted, engineer, reason }
  }
}

// Whether the clock was last read at this time, when none of the run's gates was overdue.
spec fn is_in_time(stored: RunRow, at: Moment) -> Bool {
  last Clock.now returned at and not stored.state.value.has_late_gate(at)
}
