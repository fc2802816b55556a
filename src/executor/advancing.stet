// What a job does to its run: it begins an attempt, ends one, or expires a gate.
part of executor

// Makes at most one change to a run, for one of its jobs.
fn advance(edit tx: Tx, work: Work) {
  // 1. What's saved. It's one change: either an expiry, with no host asked, or the job's own task.
  claim before save(_, stored, run, events) {
    not save called
      and if is_expiry(stored, run) {
        tells_of_expiry(events, stored, run) and hosts.perform never called
      } else {
        does_only(work.task, stored.state.value, run)
          and tells_of_task(events, stored, run, work.task)
      }
  }

  // A job that returns is removed, so its task has to have been done, or not be due, unless it's
  // been given a new job.
  claim if succeeds {
    any Tx.find_for_update<RunRow>(_, _, _) returned some(locked) {
      not locked.state.value.is_due(work.task) or any save(_, _, run, _) returned _ {
        not run.is_due(work.task) or has_added_job(work.run_id, work.task)
      }
    }
  }

  // 2. What a host is asked. That's once, at the end of an attempt, for what its step says.
  claim before hosts.perform(_, host, action) {
    not hosts.perform called
      and work.task is :end(attempt)
      and last Tx.find_for_update<RunRow> returned some(locked)
      and locked.state.value.is_due(work.task)
      and is_asked(locked, attempt, host, action)
  }

  // 3. When. The recorded times are the clock's, and a timeout counts from the one that's recorded.
  claim before save(_, _, _, events) {
    (every event in events { Clock.now returned event.at })
      and every Run.end(_, _, _, at) returned _ {
        every event in events { event.at == at }
      }
  }

  // No step starts once a gate is overdue.
  claim before Run.begin(run, attempt) {
    if attempt.phase is :action { last Clock.now returned now and not run.has_late_gate(now) }
  }

  // An attempt never ends between a deadline and its expiry, so no give-up gets ahead of that.
  claim before Run.end(run, _, _, at) { run.is_called_off() or not run.has_late_gate(at) }

  stored = tx.find_for_update<RunRow>(Runs.rows(), work.run_id) else panic("a run is never removed")
  var run = copy stored.state.value
  now = Clock.now()

  // Whichever of a run's jobs comes first after a deadline expires the gate. So no step gets ahead
  // of an expiry after an outage, and an expiry doesn't wait behind the run's other jobs.
  if run.expire(now) is some(step) { return save_expiry(edit tx, stored, run, step, work, now) }

  // The job is being repeated after a crash, or an approval, a stop or a give-up has overtaken it.
  if not run.is_due(work.task) { return }

  events = match work.task {
    :begin(attempt) => begin_attempt(stored, edit run, attempt, now)
    :end(attempt) => end_attempt(edit tx, stored, edit run, attempt)
    // The job is early by this server's clock.
    :expire(deadline) => fail jobs.again_in(deadline.at - now)
  }

  save(edit tx, stored, run, events)
}

// The expiry takes the place of `work`, which gets a new job if it's still due. That's so for the
// end of an attempt that's under way.
fn save_expiry(edit tx: Tx, stored: RunRow, run: Run, step: Size, work: Work, at: Moment) {
  if run.is_due(work.task) { add_job(edit tx, work, none) }
  event = Event { run_id: stored.id, at, kind: :gate_expired, step: run.plan.steps[step].name }
  save(edit tx, stored, run, [event])
}

fn begin_attempt(stored: RunRow, edit run: Run, attempt: Attempt, now: Moment) -> List<Event> {
  run.begin(attempt)
  stored.events_of(attempt, :under_way, now)
}

// The host changes in the transaction that saves the outcome, so neither happens alone.
fn end_attempt(edit tx: Tx, stored: RunRow, edit run: Run, attempt: Attempt) -> List<Event> {
  outcome = hosts.perform(edit tx, stored.host_of(attempt.step), run.action_of(attempt))
  now = Clock.now()

  // A deadline passed during the wait for the host's lock. This undoes the host's change, so that
  // the attempt ends after the expiry.
  if run.overdue_gate(now) is not none { fail jobs.again_in(0s) }
  stage = run.end(attempt, outcome, now)
  stored.events_of(attempt, stage, now)
}

// ## An attempt's events

fn RunRow.events_of(self, attempt: Attempt, stage: Stage, at: Moment) -> List<Event> {
  var events: List<Event> = [@event_of(attempt, kind_of(attempt.phase, stage), at)]
  if stage is :gave_up { events.push(@event_of(attempt, :gave_up, at)) }
  events
}

// What happened to an attempt, if it left its action or its compensation in this stage.
table kind_of(phase: Phase, stage: Stage) -> history.Kind {
  :action       | :under_way        => :action_began
  :action       | :succeeded        => :action_succeeded
  :action       | :idle or :gave_up => :action_failed
  :compensation | :under_way        => :compensation_began
  :compensation | :succeeded        => :compensation_succeeded
  :compensation | :idle or :gave_up => :compensation_failed
}

fn RunRow.event_of(self, attempt: Attempt, kind: history.Kind, at: Moment) -> Event {
  run = @state.value
  Event {
    run_id: @id,
    at,
    kind,
    step: run.plan.steps[attempt.step].name,
    host: @host_of(attempt.step),
    action: simulator.type_of(run.action_of(attempt)),
    attempt: attempt.number,
  }
}

// ## What the claims mean

// Whether a job's change is an expiry, which is the only way that a job stops a run.
spec fn is_expiry(stored: RunRow, run: Run) -> Bool { run.stop != stored.state.value.stop }

// Whether the gate whose time was up first has stopped the run, and `events` say so and no more.
spec fn tells_of_expiry(events: [Event], stored: RunRow, run: Run) -> Bool {
  run.stop is some(:expired(step))
    and stops(stored.state.value, run, :expired(step))
    and events is [event]
    and stored.state.value.is_late(step, event.at)
    and stored.state.value.has_first_deadline(step)
    and event == Event {
      run_id: stored.id,
      at: event.at,
      kind: :gate_expired,
      step: run.plan.steps[step].name,
    }
}

// Whether this task was due and is now done, with every other action and compensation as it was.
spec fn does_only(task: Task, was: Run, now: Run) -> Bool {
  was.is_due(task)
    and now.has_done(task)
    and task is :begin(attempt) | :end(attempt)
    and engine.differs_only_at(was.progress, now.progress, attempt)
}

// Whether the run and `events` both say what came of this task. An attempt ends as its host said.
spec fn tells_of_task(events: [Event], stored: RunRow, run: Run, task: Task) -> Bool {
  match task {
    :begin(attempt) =>
      run.stage_of(attempt) == :under_way and tells(events, stored, attempt, :under_way)
    :end(attempt) => last hosts.perform returned outcome
      and run.stage_of(attempt) is some(stage)
      and stage is not :under_way
      and (stage is :succeeded) == (outcome is :succeeded)
      and tells(events, stored, attempt, stage)
    :expire(_) => false
  }
}

// Whether these are the host and the action that the runbook has for this attempt.
spec fn is_asked(stored: RunRow, attempt: Attempt, host: Str, action: simulator.Action) -> Bool {
  stored.state.value.plan.steps.get(attempt.step) is some(step)
    and stored.hosts.value.get(step.host) is some(chosen)
    and chosen == host
    and if attempt.phase is :action { step.action == action } else { step.compensation == action }
}

// Whether `events` say that this attempt reached this stage, on which host, and no more.
spec fn tells(events: [Event], stored: RunRow, attempt: Attempt, stage: Stage) -> Bool {
  kinds: [history.Kind] = match (attempt.phase, stage) {
    (:action, :under_way) => [:action_began]
    (:action, :succeeded) => [:action_succeeded]
    (:action, :idle) => [:action_failed]
    (:action, :gave_up) => [:action_failed, :gave_up]
    (:compensation, :under_way) => [:compensation_began]
    (:compensation, :succeeded) => [:compensation_succeeded]
    (:compensation, :idle | :gave_up) => [:compensation_failed]
  }

  stored.state.value.plan.steps.get(attempt.step) is some(step)
    and events.size == kinds.size
    and every i, event in events {
      action = if attempt.phase is :action { some(step.action) } else { step.compensation }
      event.kind == kinds[i]
        and event.run_id == stored.id
        and event.step is some(name)
        and name == step.name
        and event.host == stored.hosts.value.get(step.host)
        and event.action == action.map(asked => simulator.type_of(asked))
        and event.attempt == attempt.number
    }
}
