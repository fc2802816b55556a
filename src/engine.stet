// The rules of a run: what may happen next, given what has happened so far. It uses no port, and
// only its methods can change a Run.
import json { Json }
import sql
import ./plans { Plan }
import ./simulator { Outcome }

// An action is `idle` before its first attempt, and between attempts.
pub type Stage = idle | under_way | succeeded | gave_up

// `attempts` counts those that have begun.
pub data Effort { stage: Stage = :idle, attempts: Size = 0 }

fn Effort.has_started(self) -> Bool { @attempts > 0 or @stage is not :idle }

pub data Progress { approver: Text? = none, action: Effort = Effort {} }

// Steps are known by their positions in the plan.
pub type Run {
  pub readonly plan: Plan,
  pub readonly starter: Text,
  pub readonly progress: List<Progress>,
}
  claim @progress.size == @plan.steps.size

  // A step never starts before all its prerequisites have completed.
  claim every step, progress in @progress {
    if progress.action.has_started() {
      every need in @plan.prerequisites[step] { @progress[need].action.stage is :succeeded }
    }
  }

  // A gated step never starts before its approval.
  claim every step, progress in @progress {
    if @plan.steps[step].is_gated and progress.action.has_started() {
      progress.approver is not none
    }
  }

  // Whoever started the run approves none of its gates.
  claim every progress in @progress { progress.approver != some(@starter) }

  // Once a step has given up, no step starts, and none is tried again.
  claim every method {
    if any progress in old @progress { progress.action.stage is :gave_up } {
      every step, progress in @progress {
        progress.action.attempts == (old @progress)[step].action.attempts
      }
    }
  }

pub Run is Json { is_saved = true }

pub fn Run.new(take plan: Plan, starter: Str) -> Run {
  Run { progress: List.filled(plan.steps.size, Progress {}), plan, starter }
}

// ## What's due

// A step's attempts are numbered from 1.
pub data Attempt { step: Size, number: Int }

// A task is due until it's been done, and then never again, so a repeat of one can be told.
pub type Task = begin(Attempt) | end(Attempt)

pub fn Run.due_tasks(self) -> List<Task> {
  var tasks = List<Task>()
  for step in 0..@progress.size {
    if @next_task(step) is some(task) { tasks.push(task) }
  }

  tasks
}

pub fn Run.is_due(self, task: Task) -> Bool {
  match task {
    :begin(attempt) | :end(attempt) =>
      attempt.step < @progress.size and @next_task(attempt.step) == task
  }
}

fn Run.next_task(self, step: Size) -> Task? {
  effort = @progress[step].action
  match effort.stage {
    :idle if @may_begin(step) => :begin(Attempt { step, number: effort.attempts + 1 })
    :under_way => :end(Attempt { step, number: effort.attempts })
    else => none
  }
}

fn Run.may_begin(self, step: Size) -> Bool {
  @is_reached(step) and not @lacks_approval(step) and not @has_given_up()
}

fn Run.lacks_approval(self, step: Size) -> Bool {
  @plan.steps[step].is_gated and @progress[step].approver is none
}

fn Run.is_reached(self, step: Size) -> Bool {
  @plan.prerequisites[step].all(need => @progress[need].action.stage is :succeeded)
}

pub fn Run.has_given_up(self) -> Bool {
  @progress.any(progress => progress.action.stage is :gave_up)
}

// How long to wait before an attempt begins.
pub table wait_before(number: Int) -> Duration {
  1    => 0s
  2    => 1s
  3    => 2s
  4    => 5s
  5    => 15s
  else => 1m
}

// ## Changes

pub type Refusal = own_run | not_gated | already_approved | given_up

// A gate may be approved before the run reaches it.
pub fn Run.approve(edit self, step: Size, approver: Str) {
  require step < @progress.size
  claim succeeds
    == (approver != @starter and (old self).lacks_approval(step) and not (old self).has_given_up())
  claim if succeeds { @progress[step].approver == approver } else { identical(self, old self) }

  if approver == @starter { fail Refusal.own_run }
  if not @plan.steps[step].is_gated { fail Refusal.not_gated }
  if @progress[step].approver is not none { fail Refusal.already_approved }
  if @has_given_up() { fail Refusal.given_up }
  @progress[step].approver = approver
}

pub fn Run.begin(edit self, attempt: Attempt) {
  require @is_due(:begin(attempt))
  claim @is_due(:end(attempt))

  @progress[attempt.step].action = Effort { stage: :under_way, attempts: attempt.number }
}

// Returns the stage that this leaves the action in.
pub fn Run.end(edit self, attempt: Attempt, outcome: Outcome) -> Stage {
  require @is_due(:end(attempt))
  claim (result is :succeeded) == (outcome is :succeeded)
  claim (result is :gave_up)
    == (outcome is :failed and attempt.number >= @plan.steps[attempt.step].max_attempts)
  claim result == @progress[attempt.step].action.stage and not @is_due(:end(attempt))

  stage: Stage = match outcome {
    :succeeded => :succeeded
    :failed if attempt.number < @plan.steps[attempt.step].max_attempts => :idle
    :failed => :gave_up
  }

  @progress[attempt.step].action.stage = stage
  stage
}

// ## Status

// A run is `awaiting_approval` while any step waits only for its gate, though others may go on.
pub type Status = running | awaiting_approval | succeeded | rolling_back | rolled_back
pub Status is Json, sql.Row

pub fn Run.status(self) -> Status {
  if @has_given_up() {
    return if @is_acting() { :rolling_back } else { :rolled_back }
  }

  if @progress.all(progress => progress.action.stage is :succeeded) { return :succeeded }
  if any step in 0..@progress.size { @is_at_gate(step) } { :awaiting_approval } else { :running }
}

fn Run.is_at_gate(self, step: Size) -> Bool { @lacks_approval(step) and @is_reached(step) }

fn Run.is_acting(self) -> Bool {
  @progress.any(progress => progress.action.stage is :under_way)
}

// A step is `canceled` if another gave up before it could start, or be tried again.
pub type StepStatus =
  | waiting
  | awaiting_approval
  | running
  | retrying
  | completed
  | gave_up
  | canceled

pub fn Run.step_status(self, step: Size) -> StepStatus {
  action = @progress[step].action
  match action.stage {
    :idle if @has_given_up() => :canceled
    :idle if action.has_started() => :retrying
    :idle if @is_at_gate(step) => :awaiting_approval
    :idle => :waiting
    :under_way => :running
    :succeeded => :completed
    :gave_up => :gave_up
  }
}
