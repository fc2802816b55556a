// What a job does to its run: it begins an attempt, ends one, or expires a gate.
part of executor

// Whichever of a run's jobs comes first after a deadline expires the gate. So no step gets ahead of
// an expiry after an outage, and an expiry doesn't wait behind the run's other jobs.
fn carry_out(edit tx: Tx, work: Work) {
  // A job that returns is removed, so its task has to have been done, or not be due, unless it's
  // been given a new job.
  claim if succeeds {
    any Tx.find_for_update<RunRow>(_, _, _) returned some(locked) {
      not locked.state.value.is_due(work.task) or any save(_, _, run, _) returned _ {
        not run.is_due(work.task) or has_added_job(work.run_id, work.task)
      }
    }
  }

  // It's only left undone for an expiry, which is all that a job whose task isn't due may save.
  claim before save(_, stored, run, _) {
    if run.stop == stored.state.value.stop {
      stored.state.value.is_due(work.task) and run.has_done(work.task)
    } else {
      hosts.perform never called
    }
  }

  // A host is only asked once, at the end of an attempt that's under way, for what its step says.
  claim before hosts.perform(_, host, action) {
    not hosts.perform called
      and work.task is :end(attempt)
      and last Tx.find_for_update<RunRow> returned some(locked)
      and locked.state.value.is_due(work.task)
      and is_asked(locked, attempt, host, action)
  }

  // What's saved and recorded is what happened.
  claim before save(_, stored, run, events) {
    if run.stop != stored.state.value.stop {
      tells_of_expiry(events, stored, run)
    } else {
      match work.task {
        :begin(attempt) =>
          run.stage_of(attempt) == :under_way and tells(events, stored, attempt, :under_way)
        :end(attempt) => last hosts.perform returned outcome
          and run.stage_of(attempt) is some(stage)
          and stage is not :under_way
          and (stage is :succeeded) == (outcome is :succeeded)
          and tells(events, stored, attempt, stage)
        :expire(_) => false
      }
    }
  }

  claim before save(_, stored, run, _) {
    not save called
      and if run.stop == stored.state.value.stop {
        work.task is :begin(attempt) | :end(attempt)
          and engine.differs_only_at(stored.state.value.progress, run.progress, attempt)
      }
  }

  claim before save(_, _, _, events) {
    every event in events { Clock.now returned event.at }
  }

  // No step starts once a gate is overdue, and a timeout counts from the time that's recorded.
  claim before Run.begin(run, attempt) {
    if attempt.phase is :action { last Clock.now returned now and not run.has_late_gate(now) }
  }

  // An attempt never ends between a deadline and its expiry, so no give-up gets ahead of that.
  claim before Run.end(run, _, _, at) { run.is_called_off() or not run.has_late_gate(at) }

  claim before save(_, _, _, events) {
    every Run.end(_, _, _, at) returned _ {
      every event in events { event.at == at }
    }
  }

  stored = tx.find_for_update<RunRow>(Runs.rows(), work.run_id) else panic("a run is never removed")
  var run = copy stored.state.value
  now = Clock.now()
  if run.expire(now) is some(step) {
    // An attempt that's under way still has to end.
    if run.is_due(work.task) { add_job(edit tx, work, none) }
    name = run.plan.steps[step].name
    event = Event { run_id: stored.id, at: now, kind: :gate_expired, step: name }
    return save(edit tx, stored, run, [event])
  }

  // The job is being repeated after a crash, or an approval, a stop or a give-up has overtaken it.
  if not run.is_due(work.task) { return }

  (attempt, stage, at) = match work.task {
    :begin(attempt) => {
      run.begin(attempt)
      (attempt, Stage.under_way, now)
    }
    :end(attempt) => {
      // The host changes in the transaction that saves the outcome, so neither happens alone.
      outcome = hosts.perform(edit tx, stored.host_of(attempt.step), run.action_of(attempt))
      ended_at = Clock.now()

      // A deadline passed during the wait for the host's lock. This undoes the host's change, so
      // that the attempt ends after the expiry.
      if run.overdue_gate(ended_at) is not none { fail jobs.again_in(0s) }
      (attempt, run.end(attempt, outcome, ended_at), ended_at)
    }
    // The job is early by this server's clock.
    :expire(deadline) => fail jobs.again_in(deadline.at - now)
  }

  var events: List<Event> = [stored.event_of(attempt, kind_of(attempt.phase, stage), at)]
  if stage is :gave_up { events.push(stored.event_of(attempt, :gave_up, at)) }
  save(edit tx, stored, run, events)
}

// What happened to an attempt, if it left its action or its compensation in this stage.
table kind_of(phase: Phase, stage: Stage) -> history.Kind {
  :action       | :under_way        => :action_began
  :action       | :succeeded        => :action_succeeded
  :action       | :idle or :gave_up => :action_failed
  :compensation | :under_way        => :compensation_began
  :compensation | :succeeded        => :compensation_succeeded
  :compensation | :idle or :gave_up => :compensation_failed
}

fn RunRow.event_of(self, attempt: Attempt, kind: history.Kind, at: Moment) -> Event {
  run = @state.value
  Event {
    run_id: @id,
    at,
    kind,
    step: run.plan.steps[attempt.step].name,
    host: @host_of(attempt.step),
    action: simulator.type_of(run.action_of(attempt)),
    attempt: attempt.number,
  }
}

// ## What the claims mean

// Whether the gate whose time was up first has stopped the run, and `events` say so and no more.
spec fn tells_of_expiry(events: [Event], stored: RunRow, run: Run) -> Bool {
  run.stop is some(:expired(step))
    and stops(stored.state.value, run, :expired(step))
    and events is [event]
    and stored.state.value.is_late(step, event.at)
    and stored.state.value.has_first_deadline(step)
    and event == Event {
      run_id: stored.id,
      at: event.at,
      kind: :gate_expired,
      step: run.plan.steps[step].name,
    }
}

// Whether these are the host and the action that the runbook has for this attempt.
spec fn is_asked(stored: RunRow, attempt: Attempt, host: Str, action: simulator.Action) -> Bool {
  stored.state.value.plan.steps.get(attempt.step) is some(step)
    and stored.hosts.value.get(step.host) is some(chosen)
    and chosen == host
    and if attempt.phase is :action { step.action == action } else { step.compensation == action }
}

// Whether `events` say that this attempt reached this stage, on which host, and no more.
spec fn tells(events: [Event], stored: RunRow, attempt: Attempt, stage: Stage) -> Bool {
  kinds: [history.Kind] = match (attempt.phase, stage) {
    (:action, :under_way) => [:action_began]
    (:action, :succeeded) => [:action_succeeded]
    (:action, :idle) => [:action_failed]
    (:action, :gave_up) => [:action_failed, :gave_up]
    (:compensation, :under_way) => [:compensation_began]
    (:compensation, :succeeded) => [:compensation_succeeded]
    (:compensation, :idle | :gave_up) => [:compensation_failed]
  }

  stored.state.value.plan.steps.get(attempt.step) is some(step)
    and events.size == kinds.size
    and every i, event in events {
      action = if attempt.phase is :action { some(step.action) } else { step.compensation }
      event.kind == kinds[i]
        and event.run_id == stored.id
        and event.step is some(name)
        and name == step.name
        and event.host == stored.hosts.value.get(step.host)
        and event.action == action.map(asked => simulator.type_of(asked))
        and event.attempt == attempt.number
    }
}
