// The rules of a run: what may happen next, given what has happened so far. It uses no port, and
// only its methods can change a Run.
//
// Begin with Run, whose claims hold for every run. Then come the ways to start one, the tasks that
// are due, the changes and the statuses. The last two sections are only for proofs: the terms that
// the claims use, and what follows from the rules.
import json { Json }
import sql
import ./plans { Plan }
import ./simulator { Action, Outcome }

pub type Phase = action | compensation

// An action or a compensation is `idle` before its first attempt, and between attempts.
pub type Stage = idle | under_way | succeeded | gave_up

// `attempts` counts those that have begun.
pub data Effort { stage: Stage = :idle, attempts: Size = 0 }

fn Effort.has_started(self) -> Bool { @attempts > 0 or @stage is not :idle }

pub data Progress {
  approver: Text? = none,
  action: Effort = Effort {},
  compensation: Effort = Effort {},
}

fn Progress.effort(self, phase: Phase) -> Effort {
  match phase {
    :action => @action
    :compensation => @compensation
  }
}

// What called a run off, with the step whose gate did.
pub type Stop = aborted | refused(Size) | expired(Size)

// Steps are known by their positions in the plan. `completed` lists them in the order that they
// completed. A run only has a `stop` if that came before any give-up. `deadlines` has the time
// limit of each gate whose timeout has begun to count.
pub type Run {
  pub readonly plan: Plan,
  pub readonly starter: Text,
  pub readonly progress: List<Progress>,
  completed: List<Size> = [],
  pub readonly stop: Stop? = none,
  deadlines: Map<Size, Moment> = Map(),
}
  claim @progress.size == @plan.steps.size
  claim every step in @completed {
    step < @progress.size and @progress[step].action.stage is :succeeded
  }
  // allow(slow-guard): a runbook has at most 500 steps
  claim every step, progress in @progress {
    if progress.action.stage is :succeeded { @completed.count(each => each == step) == 1 }
  }

  // A step never starts before all its prerequisites have completed.
  claim every step, progress in @progress {
    if progress.action.has_started() { has_needs_met(@plan, @progress, step) }
  }

  // A gated step never starts before its approval.
  claim every step, progress in @progress {
    if @plan.steps[step].is_gated and progress.action.has_started() {
      progress.approver is not none
    }
  }

  // A gate that stopped the run is never open.
  claim if @stop is some(:refused(step) | :expired(step)) {
    step < @progress.size and @plan.steps[step].is_gated and @progress[step].approver is none
  }

  // A timeout counts from when its step's prerequisites have all completed, and not before.
  claim every step, written in @plan.steps {
    @deadlines.has(step)
      == (written.gate_timeout_ms is not none and has_needs_met(@plan, @progress, step))
  }

  // Whoever started the run approves none of its gates.
  claim every progress in @progress { progress.approver != some(@starter) }

  // Once the run is stopped or a step has given up, no step starts or is tried again, no gate
  // opens, and no other stop counts.
  claim every method {
    if (old self).is_called_off() {
      @stop == old @stop and every step, progress in @progress {
        progress.action.attempts == (old @progress)[step].action.attempts
          and progress.approver == (old @progress)[step].approver
      }
    }
  }

  // A compensation only runs for a step that completed, after a stop or a give-up, when no action
  // is under way. It never gives up itself.
  // allow(slow-guard): a runbook has at most 500 steps
  claim every step, progress in @progress {
    if progress.compensation.has_started() {
      progress.action.stage is :succeeded
        and @plan.steps[step].compensation is not none
        and progress.compensation.stage is not :gave_up
        and (@stop is not none or any other in @progress { other.action.stage is :gave_up })
        and (every other in @progress { other.action.stage is not :under_way })
    }
  }

  // A compensation never starts until those of all the steps that completed later have succeeded.
  // allow(slow-guard): a runbook has at most 500 steps
  claim every i, earlier in @completed {
    if @progress[earlier].compensation.has_started() {
      every j, later in @completed {
        if i < j and @plan.steps[later].compensation is not none {
          @progress[later].compensation.stage is :succeeded
        }
      }
    }
  }

  // An action or a compensation that has succeeded is never tried again.
  claim every method {
    every step, was in old @progress {
      (if was.action.stage is :succeeded { @progress[step].action == was.action })
        and (if was.compensation.stage is :succeeded {
          @progress[step].compensation == was.compensation
        })
    }
  }

  // The past that those rules go by is never rewritten, and only `approve` opens a gate that
  // wasn't open at the start.
  claim every method {
    @plan == old @plan
      and @starter == old @starter
      and @completed.size >= (old @completed).size
      and (every i, step in old @completed { @completed[i] == step })
      and every step, was in old @progress {
        if was.action.stage is :gave_up { @progress[step].action == was.action }
      }
  }
  claim every method except [approve] {
    every step, was in old @progress { @progress[step].approver == was.approver }
  }

  // Nothing else stops a run, and a deadline is never moved.
  claim every method except [abort, refuse, expire] { @stop == old @stop }
  claim every method {
    every step, deadline in old @deadlines { @deadlines.get(step) == deadline }
  }

  // A task that's been done stays done, so a job that's repeated never finds its task due again.
  claim every method {
    every task: Task {
      if (old self).has_done(task) { @has_done(task) }
    }
  }

pub Run is Json { is_saved = true }

// ## Starting a run

pub fn Run.new(take plan: Plan, starter: Str, now: Moment) -> Run {
  claim result.plan == plan and result.starter == starter and result.stop is none
  claim every progress in result.progress { progress == Progress {} }
  claim every step in 0..result.progress.size {
    if result.deadlines.has(step) { result.counts_from(step, now) }
  }

  progress = List.filled(plan.steps.size, Progress {})
  var deadlines = Map<Size, Moment>()
  add_deadlines(edit deadlines, plan, progress, now)
  Run { plan, starter, progress, deadlines }
}

// A new run of the same plan, which keeps this one's approvals unless it was stopped. Those that
// `starter` gave are left behind, since nobody approves a run that they started. So are those of
// the engineers in `disabled`, whose accounts may have been stolen.
pub fn Run.rerun(self, starter: Str, disabled: Set<Text>, now: Moment) -> Run {
  claim if @status() is :rolled_back { succeeds } else { fails :not_rolled_back }
  claim if succeeds {
    result.plan == @plan and result.starter == starter and result.stop is none
  }

  claim if succeeds {
    every step, progress in result.progress {
      is_disabled = @progress[step].approver is some(name) and disabled.has(name)
      progress == Progress { approver: progress.approver }
        and if @stop is not none or @progress[step].approver == starter or is_disabled {
          progress.approver is none
        } else {
          progress.approver == @progress[step].approver
        }
    }
  }

  claim if succeeds {
    every step in 0..result.progress.size {
      if result.deadlines.has(step) { result.counts_from(step, now) }
    }
  }

  if @status() is not :rolled_back { fail Rejection.not_rolled_back }
  progress = @progress.map(was => {
    is_carried =
      @stop is none and was.approver is some(name) and name != starter and not disabled.has(name)
    Progress { approver: if is_carried { was.approver } else { none } }
  })

  var deadlines = Map<Size, Moment>()
  add_deadlines(edit deadlines, @plan, progress, now)
  Run { plan: @plan, starter, progress, deadlines }
}

// Starts the timeouts of the steps that have just been reached.
fn add_deadlines(edit deadlines: Map<Size, Moment>, plan: Plan, progress: [Progress], now: Moment) {
  require progress.size == plan.steps.size
  claim every step, deadline in old deadlines { deadlines.get(step) == deadline }
  claim every step in 0..plan.steps.size {
    if not (old deadlines).has(step) {
      deadlines.get(step) == new_deadline(plan, progress, step, now)
    }
  }

  for step, written in plan.steps {
    invariant every other, deadline in old deadlines { deadlines.get(other) == deadline }
    invariant every other in 0..plan.steps.size {
      if not (old deadlines).has(other) {
        deadlines.get(other)
          == if other < step { new_deadline(plan, progress, other, now) } else { none }
      }
    }

    if written.gate_timeout_ms is some(ms)
        and not deadlines.has(step)
        and have_completed(plan.prerequisites[step], progress) {
      deadlines[step] = now + Duration.from_ms(ms)
    }
  }
}

fn have_completed(steps: [Size], progress: [Progress]) -> Bool {
  every i in 0..steps.size { progress[steps[i]].action.stage is :succeeded }
}

// ## What's due

// The attempts at an action or a compensation are numbered from 1.
pub data Attempt { step: Size, phase: Phase, number: Int }

pub data Deadline { step: Size, at: Moment }

// A task is due until it's been done, and then never again, so a repeat of one can be told. An
// expiry is due for as long as its gate waits, though it can't be done before its time.
pub type Task = begin(Attempt) | end(Attempt) | expire(Deadline)

pub fn Run.due_tasks(self) -> List<Task> {
  claim every task: Task { result.has(task) == @is_due(task) }

  var tasks = List<Task>()
  for step in 0..@progress.size {
    if @next_task(step, :action) is some(task) { tasks.push(task) }
    if @next_task(step, :compensation) is some(task) { tasks.push(task) }
    if @expires_at(step) is some(at) { tasks.push(:expire(Deadline { step, at })) }
  }

  tasks
}

pub fn Run.is_due(self, task: Task) -> Bool {
  match task {
    :begin(attempt) | :end(attempt) =>
      attempt.step < @progress.size and @next_task(attempt.step, attempt.phase) == task
    :expire(deadline) =>
      deadline.step < @progress.size and @expires_at(deadline.step) == deadline.at
  }
}

fn Run.next_task(self, step: Size, phase: Phase) -> Task? {
  effort = @progress[step].effort(phase)
  match effort.stage {
    :idle if @may_begin(step, phase) => :begin(Attempt { step, phase, number: effort.attempts + 1 })
    :under_way => :end(Attempt { step, phase, number: effort.attempts })
    else => none
  }
}

fn Run.may_begin(self, step: Size, phase: Phase) -> Bool {
  match phase {
    :action => @is_reached(step) and not @lacks_approval(step) and not @is_undoing()
    // An action that's under way may yet complete, and would then be the first to undo.
    :compensation => @is_undoing() and not @is_acting() and @next_to_undo() == step
  }
}

fn Run.next_to_undo(self) -> Size? {
  @completed.last_where(step => {
    @plan.steps[step].compensation is not none
      and @progress[step].compensation.stage is not :succeeded
  })
}

fn Run.is_acting(self) -> Bool {
  @progress.any(progress => progress.action.stage is :under_way)
}

fn Run.lacks_approval(self, step: Size) -> Bool {
  @plan.steps[step].is_gated and @progress[step].approver is none
}

fn Run.is_reached(self, step: Size) -> Bool { have_completed(@plan.prerequisites[step], @progress) }

// The deadline of a gate that's waiting for its answer, if it has a timeout.
pub fn Run.expires_at(self, step: Size) -> Moment? {
  deadline = try @deadlines.get(step)
  if @lacks_approval(step) and not @is_undoing() { deadline } else { none }
}

// The gate whose time was up first. In a tie, it's the first in the plan.
pub fn Run.overdue_gate(self, now: Moment) -> Size? {
  claim (result is not none) == (@has_late_gate(now) and not @is_called_off())
  claim if result is some(step) { @is_late(step, now) and @has_first_deadline(step) }

  var first: Deadline? = none
  for step in 0..@progress.size {
    invariant if first is some(found) {
      found.step < step and @expires_at(found.step) == found.at and found.at <= now
    }

    invariant every other in 0..step {
      if @expires_at(other) is some(at) and at <= now {
        first is some(found) and (found.at < at or (found.at == at and found.step <= other))
      }
    }

    if @expires_at(step) is some(at) and at <= now {
      if first is some(earlier) and earlier.at <= at { continue }
      first = Deadline { step, at }
    }
  }

  first?.step
}

fn Run.has_given_up(self) -> Bool { @progress.any(progress => progress.action.stage is :gave_up) }

// Whether the run is being undone, or has been.
fn Run.is_undoing(self) -> Bool { @stop is not none or @has_given_up() }

// What the host is asked to do.
pub fn Run.action_of(self, attempt: Attempt) -> Action {
  step = @plan.steps[attempt.step]
  match attempt.phase {
    :action => step.action
    :compensation => step.compensation else panic("only a step that has a compensation is undone")
  }
}

// How long to wait before an attempt begins.
pub table wait_before(number: Int) -> Duration {
  1    => 0s
  2    => 1s
  3    => 2s
  4    => 5s
  5    => 15s
  else => 1m
}

// ## Changes

// Why a request is turned down, which changes nothing. To refuse is something else: that stops a
// run at a gate.
pub type Rejection =
  | own_run
  | not_gated
  | already_approved
  | stopped
  | given_up
  | succeeded
  | not_rolled_back

// A gate may be approved before the run reaches it.
pub fn Run.approve(edit self, step: Size, approver: Str, now: Moment) {
  require step < @progress.size
  claim succeeds == (old self).may_answer(step, approver, now)
  claim if succeeds {
    @progress[step] == Progress { ..(old @progress)[step], approver }
      and @completed == old @completed
  } else {
    identical(self, old self)
  }

  claim every other, was in old @progress {
    if other != step { @progress[other] == was }
  }

  @check_answer(step, approver, now)
  @progress[step].approver = approver
}

pub fn Run.refuse(edit self, step: Size, engineer: Str, now: Moment) {
  require step < @progress.size
  claim succeeds == (old self).may_answer(step, engineer, now)
  claim if succeeds {
    @stop == :refused(step) and @progress == old @progress and @completed == old @completed
  } else {
    identical(self, old self)
  }

  @check_answer(step, engineer, now)
  @stop = :refused(step)
}

fn Run.check_answer(self, step: Size, engineer: Str, now: Moment) {
  if engineer == @starter { fail Rejection.own_run }
  if not @plan.steps[step].is_gated { fail Rejection.not_gated }
  if @progress[step].approver is not none { fail Rejection.already_approved }
  @check_going_on(now)
}

pub fn Run.abort(edit self, now: Moment) {
  spec has_succeeded = every progress in old @progress { progress.action.stage is :succeeded }
  claim if (old @stop) is not none {
    fails :stopped
  } else if (old self).is_called_off() {
    fails :given_up
  } else if (old self).has_late_gate(now) {
    fails :stopped
  } else if has_succeeded {
    fails :succeeded
  } else {
    succeeds
  }

  claim if succeeds {
    @stop == :aborted and @progress == old @progress and @completed == old @completed
  } else {
    identical(self, old self)
  }

  @check_going_on(now)
  if @status() is :succeeded { fail Rejection.succeeded }
  @stop = :aborted
}

// Fails with whichever came first, if the run has been stopped or a step has given up. A gate
// that's overdue is as good as expired, since no other change can come before its expiry.
fn Run.check_going_on(self, now: Moment) {
  if @stop is not none { fail Rejection.stopped }
  if @has_given_up() { fail Rejection.given_up }
  if @overdue_gate(now) is not none { fail Rejection.stopped }
}

// Stops the run if a gate's time is up, and returns that gate's step.
pub fn Run.expire(edit self, now: Moment) -> Size? {
  claim (result is not none) == ((old self).has_late_gate(now) and not (old self).is_called_off())
  claim if result is some(step) {
    (old self).is_late(step, now)
      and (old self).has_first_deadline(step)
      and @stop == :expired(step)
      and @progress == old @progress
      and @completed == old @completed
  } else {
    identical(self, old self)
  }

  step = try @overdue_gate(now)
  @stop = :expired(step)
  step
}

pub fn Run.begin(edit self, attempt: Attempt) {
  require @is_due(:begin(attempt))
  claim @is_due(:end(attempt)) and @has_done(:begin(attempt))
  claim differs_only_at(old @progress, @progress, attempt) and @completed == old @completed
  claim @progress[attempt.step].effort(attempt.phase).attempts
    == (old @progress)[attempt.step].effort(attempt.phase).attempts + 1

  effort = Effort { stage: :under_way, attempts: attempt.number }
  match attempt.phase {
    :action => @progress[attempt.step].action = effort
    :compensation => @progress[attempt.step].compensation = effort
  }
}

// Returns the stage that this leaves the action or the compensation in.
pub fn Run.end(edit self, attempt: Attempt, outcome: Outcome, now: Moment) -> Stage {
  require @is_due(:end(attempt))
  spec is_last =
    attempt.phase is :action and attempt.number >= (old @plan).steps[attempt.step].max_attempts
  claim (result is :succeeded) == (outcome is :succeeded)
  claim (result is :gave_up) == (outcome is :failed and is_last)
  claim @progress[attempt.step].effort(attempt.phase)
    == Effort { stage: result, attempts: attempt.number }
  claim @has_done(:end(attempt)) and not @is_due(:end(attempt))
  claim differs_only_at(old @progress, @progress, attempt)
  claim @completed
    == if attempt.phase is :action and outcome is :succeeded {
      old @completed + [attempt.step]
    } else {
      old @completed
    }

  // A timeout that begins to count does so from now.
  claim every step in 0..@progress.size {
    if @deadlines.has(step) and not (old @deadlines).has(step) { @counts_from(step, now) }
  }

  stage: Stage = match outcome {
    :succeeded => :succeeded
    :failed if attempt.phase is :compensation => :idle
    :failed if attempt.number < @plan.steps[attempt.step].max_attempts => :idle
    :failed => :gave_up
  }

  match attempt.phase {
    :action => {
      @progress[attempt.step].action.stage = stage
      if stage is :succeeded {
        @completed.push(attempt.step)
        add_deadlines(edit @deadlines, @plan, @progress, now)
      }
    }
    :compensation => @progress[attempt.step].compensation.stage = stage
  }

  stage
}

// ## Status

// A run is `awaiting_approval` while any step waits only for its gate, though others may go on.
pub type Status = running | awaiting_approval | succeeded | rolling_back | rolled_back
pub Status is Json, sql.Row

pub fn Run.status(self) -> Status {
  if @is_undoing() {
    return if @is_acting() or @next_to_undo() is not none { :rolling_back } else { :rolled_back }
  }

  if @progress.all(progress => progress.action.stage is :succeeded) { return :succeeded }
  if any step in 0..@progress.size { @is_at_gate(step) } { :awaiting_approval } else { :running }
}

fn Run.is_at_gate(self, step: Size) -> Bool { @lacks_approval(step) and @is_reached(step) }

// A step is `canceled` if a stop or a give-up came before it could start, or be tried again.
pub type StepStatus =
  | waiting
  | awaiting_approval
  | running
  | retrying
  | completed
  | gave_up
  | refused
  | expired
  | canceled
  | compensating
  | compensated

pub fn Run.step_status(self, step: Size) -> StepStatus {
  Progress { action, compensation, .. } = @progress[step]
  match action.stage {
    :idle if @stop == :refused(step) => :refused
    :idle if @stop == :expired(step) => :expired
    :idle if @is_undoing() => :canceled
    :idle if action.has_started() => :retrying
    :idle if @is_at_gate(step) => :awaiting_approval
    :idle => :waiting
    :under_way => :running
    :succeeded if compensation.stage is :succeeded => :compensated
    :succeeded if compensation.has_started() => :compensating
    :succeeded => :completed
    :gave_up => :gave_up
  }
}

// ## What the claims mean
// Some of these look like the code above. They're kept apart, so that one slip can't change both.

// Whether all of this step's prerequisites have completed. The code has its own `have_completed`.
spec fn has_needs_met(plan: Plan, progress: [Progress], step: Size) -> Bool {
  require step < plan.steps.size, progress.size == plan.steps.size

  every need in plan.prerequisites[step] { progress[need].action.stage is :succeeded }
}

// The claims' own version of `is_undoing`.
pub spec fn Run.is_called_off(self) -> Bool {
  @stop is not none or any progress in @progress { progress.action.stage is :gave_up }
}

pub spec fn Run.stage_of(self, attempt: Attempt) -> Stage? {
  @progress.get(attempt.step).map(progress => progress.effort(attempt.phase).stage)
}

// Whether this task is in the run's past.
pub spec fn Run.has_done(self, task: Task) -> Bool {
  match task {
    :begin(attempt) => attempt.step < @progress.size
      and attempt.number <= @progress[attempt.step].effort(attempt.phase).attempts
    :end(attempt) => attempt.step < @progress.size and {
      effort = @progress[attempt.step].effort(attempt.phase)
      attempt.number < effort.attempts
        or (attempt.number == effort.attempts and effort.stage is not :under_way)
    }
    :expire(deadline) => @stop == :expired(deadline.step)
  }
}

// Whether every step is as it was, but for the action or the compensation that `attempt` is at.
pub spec fn differs_only_at(was: [Progress], now: [Progress], attempt: Attempt) -> Bool {
  now.size == was.size and every step, progress in now {
    progress.approver == was[step].approver
      and (progress.action == was[step].action
        or (step == attempt.step and attempt.phase is :action))
      and (progress.compensation == was[step].compensation
        or (step == attempt.step and attempt.phase is :compensation))
  }
}

// Whether this engineer may approve this step's gate, or refuse it.
spec fn Run.may_answer(self, step: Size, engineer: Str, now: Moment) -> Bool {
  step < @progress.size
    and engineer != @starter
    and @plan.steps[step].is_gated
    and @progress[step].approver is none
    and not @is_called_off()
    and not @has_late_gate(now)
}

// The deadline that this step would get if its timeout began now, if it has one and may begin.
spec fn new_deadline(plan: Plan, progress: [Progress], step: Size, now: Moment) -> Moment? {
  require step < plan.steps.size, progress.size == plan.steps.size

  ms = try plan.steps[step].gate_timeout_ms
  if has_needs_met(plan, progress, step) { now + Duration.from_ms(ms) } else { none }
}

// Whether this step's deadline is its timeout after `start`.
spec fn Run.counts_from(self, step: Size, start: Moment) -> Bool {
  @plan.steps.get(step)?.gate_timeout_ms is some(ms)
    and @deadlines.get(step) == start + Duration.from_ms(ms)
}

// Whether this step has a gate that wasn't approved by its deadline.
pub spec fn Run.is_late(self, step: Size, now: Moment) -> Bool {
  step < @progress.size
    and @plan.steps[step].is_gated
    and @progress[step].approver is none
    and @deadlines.get(step) is some(deadline)
    and deadline <= now
}

pub spec fn Run.has_late_gate(self, now: Moment) -> Bool {
  any step in 0..@progress.size { @is_late(step, now) }
}

// Whether no other unapproved gate has an earlier deadline, or the same one and an earlier place.
pub spec fn Run.has_first_deadline(self, step: Size) -> Bool {
  @deadlines.get(step) is some(deadline) and every other, progress in @progress {
    if @plan.steps[other].is_gated
        and progress.approver is none
        and @deadlines.get(other) is some(rival) {
      deadline < rival or (deadline == rival and step <= other)
    }
  }
}

// ## What follows from the rules

// A run's status is true, so a rollback that has ended has left nothing out.
pub proof fn endings_are_complete(run: Run) {
  claim if run.status() is :succeeded {
    every progress in run.progress { progress.action.stage is :succeeded }
  }

  claim if run.status() is :rolled_back {
    every step, progress in run.progress {
      progress.action.stage is not :under_way
        and if progress.action.stage is :succeeded
            and run.plan.steps[step].compensation is not none {
              progress.compensation.stage is :succeeded
            }
    }
  }
}

// A run is never shown as undone if nothing went wrong, or as going on if something did.
pub proof fn only_a_stop_or_a_give_up_rolls_back(run: Run) {
  claim (run.status() is :rolling_back | :rolled_back) == run.is_called_off()
}

pub proof fn done_tasks_are_not_due(run: Run, task: Task) {
  claim if run.has_done(task) { not run.is_due(task) }
}

// A run that has ended has no task and no gate left, so nothing changes it again.
pub proof fn endings_are_final(run: Run, task: Task) {
  claim if run.status() is :succeeded | :rolled_back { not run.is_due(task) }
  claim if run.status() is :succeeded | :rolled_back {
    run.is_called_off() or every step in 0..run.progress.size { not run.lacks_approval(step) }
  }
}

// A run only waits for approval if a step really has nothing left to wait for but its gate.
pub proof fn waits_only_at_a_gate(run: Run) {
  claim if run.status() is :awaiting_approval {
    not run.is_called_off() and any step in 0..run.progress.size {
      run.plan.steps[step].is_gated
        and run.progress[step].approver is none
        and has_needs_met(run.plan, run.progress, step)
    }
  }
}

// Approvers find runs by their status, so it never hides a step that waits only for its gate.
pub proof fn open_gates_are_shown(run: Run, step: Size) {
  require step < run.progress.size
  claim if run.plan.steps[step].is_gated
      and run.progress[step].approver is none
      and has_needs_met(run.plan, run.progress, step)
      and not run.is_called_off() {
    run.status() is :awaiting_approval and run.step_status(step) is :awaiting_approval
  }
}

// A gate that waits with a timeout shows its deadline and is due to expire, and no other does.
pub proof fn waiting_gates_expire(run: Run, step: Size) {
  require step < run.progress.size
  claim (run.expires_at(step) is not none)
    == (run.step_status(step) is :awaiting_approval
      and run.plan.steps[step].gate_timeout_ms is not none)
  claim if run.expires_at(step) is some(at) {
    run.deadlines.get(step) == at and run.is_due(:expire(Deadline { step, at }))
  }
}

// A step that's ready is due, whatever the others are waiting for.
pub proof fn ready_steps_are_due(run: Run, step: Size) {
  require step < run.progress.size

  spec progress = run.progress[step]
  claim if progress.action.stage is :idle
      and has_needs_met(run.plan, run.progress, step)
      and (not run.plan.steps[step].is_gated or progress.approver is not none)
      and not run.is_called_off() {
    run.next_task(step, :action) is some(:begin(_))
  }
}

// A run has something to do, unless it's at a gate or at its end.
pub proof fn never_stalls(run: Run) {
  claim if run.status() is :running | :rolling_back {
    any step in 0..run.progress.size {
      run.next_task(step, :action) is not none or run.next_task(step, :compensation) is not none
    }
  }

  // The first step that hasn't completed only needs steps that have.
  if run.progress.find_where(progress => progress.action.stage is not :succeeded) is some(first) {
    prove run.is_reached(first)
  }
}
