import random
import ./names { Name }
import ./plans { Step }
import ./scenes/helpers/samples { gated, timed }

const noon = Moment.epoch() + 12h

// Each of these tests' steps has a compensation, and two attempts.
fn step(name: Name, needs: List<Name> = []) -> Step {
  Step { ..samples.step(name, needs), compensation: :undrain, max_attempts: 2 }
}

fn start(steps: [Step]) -> Run { Run(Plan(steps), "ann", noon) }

fn attempt(at: Size, number: Int = 1) -> Attempt { Attempt { step: at, phase: :action, number } }

fn undo(at: Size, number: Int = 1) -> Attempt { Attempt { step: at, phase: :compensation, number } }

fn Run.make(edit self, made: Attempt, outcome: Outcome = :succeeded) {
  @begin(made)
  _ = @end(made, outcome, noon)
}

test "steps that don't need each other run side by side, and one that needs both waits" {
  var run = start([step("a"), step("b"), step("c", ["a", "b"])])
  expect run.due_tasks() == [:begin(attempt(0)), :begin(attempt(1))]
  run.begin(attempt(0))
  run.make(attempt(1))
  expect run.due_tasks() == [:end(attempt(0))]
  _ = run.end(attempt(0), :succeeded, noon)
  expect run.status() == :running
  run.make(attempt(2))
  expect run.status() == :succeeded and run.due_tasks().is_empty()
}

test "a failed step is tried again, until it gives up" {
  var run = start([step("a"), step("b", ["a"])])
  run.make(attempt(0), :failed)
  expect run.due_tasks() == [:begin(attempt(0, 2))]
  expect not run.is_due(:begin(attempt(0))) and not run.is_due(:end(attempt(0)))
  run.make(attempt(0, 2), :failed)
  expect run.status() == :rolled_back and run.due_tasks().is_empty()
}

test wait_before {
  1     => 0s
  2     => 1s
  3     => 2s
  4     => 5s
  5     => 15s
  6     => 1m
  1_000 => 1m
}

test "after a give-up, an attempt that's under way ends, but nothing else begins" {
  var run = start([step("bad"), step("slow"), step("ready")])
  run.begin(attempt(1))
  for number in 1..=2 { run.make(attempt(0, number), :failed) }
  expect run.status() == :rolling_back and run.due_tasks() == [:end(attempt(1))]
  _ = run.end(attempt(1), :failed, noon)
  expect run.status() == :rolled_back and run.due_tasks().is_empty()
}

test "a gate holds its step until someone else approves it" {
  var run = start([gated(step("a"))])
  expect run.approve(0, "ann", noon) fails :own_run
  expect run.status() == :awaiting_approval and run.due_tasks().is_empty()
  run.approve(0, "bo", noon)
  expect run.due_tasks() == [:begin(attempt(0))]
  expect run.approve(0, "cy", noon) fails :already_approved
}

test "a step that's approved early still waits for its prerequisites" {
  var run = start([step("a"), gated(step("b", ["a"]))])
  expect run.status() == :running
  expect run.approve(0, "bo", noon) fails :not_gated
  run.approve(1, "bo", noon)
  expect run.due_tasks() == [:begin(attempt(0))]
}

test "no gate is approved after a give-up" {
  var run = start([step("a"), gated(step("b"))])
  for number in 1..=2 { run.make(attempt(0, number), :failed) }
  expect run.approve(1, "bo", noon) fails :given_up
  expect run.status() == :rolled_back
}

test "steps are undone in the reverse of the order that they completed in, and not the plan's" {
  lasting = Step { ..step("lasting"), compensation: none }
  var run = start([step("a"), step("b"), step("c"), lasting, step("bad")])
  for at in [1, 3, 2, 0] { run.make(attempt(at)) }
  for number in 1..=2 { run.make(attempt(4, number), :failed) }
  for at in [0, 2, 1] {
    expect run.status() == :rolling_back and run.due_tasks() == [:begin(undo(at))]
    run.make(undo(at))
  }

  expect run.status() == :rolled_back and run.due_tasks().is_empty()
}

test "a step that completes after the give-up is waited for, and undone first" {
  var run = start([step("slow"), step("quick"), step("bad")])
  run.begin(attempt(0))
  run.make(attempt(1))
  for number in 1..=2 { run.make(attempt(2, number), :failed) }
  expect run.due_tasks() == [:end(attempt(0))]
  _ = run.end(attempt(0), :succeeded, noon)
  expect run.due_tasks() == [:begin(undo(0))]
}

test "a compensation outlasts its step's attempts, and holds up the earlier ones" {
  var run = start([step("a"), step("b"), step("bad")])
  for at in 0..2 { run.make(attempt(at)) }
  for number in 1..=2 { run.make(attempt(2, number), :failed) }
  for number in 1..=5 { run.make(undo(1, number), :failed) }
  expect run.due_tasks() == [:begin(undo(1, 6))]
}

test "after an abort, nothing begins or is tried again, and what completes is undone first" {
  var run = start([step("slow"), step("quick"), step("flaky"), step("ready"), gated(step("held"))])
  run.begin(attempt(0))
  run.make(attempt(1))
  run.make(attempt(2), :failed)
  run.abort(noon)
  expect run.status() == :rolling_back and run.due_tasks() == [:end(attempt(0))]
  expect run.abort(noon) fails :stopped
  expect run.approve(4, "bo", noon) fails :stopped
  for at in 2..5 { expect run.step_status(at) == :canceled }

  _ = run.end(attempt(0), :succeeded, noon)
  for at in [0, 1] {
    expect run.due_tasks() == [:begin(undo(at))]
    run.make(undo(at))
  }

  expect run.status() == :rolled_back and run.due_tasks().is_empty()
}

test "a gate that's refused never opens, and no other does" {
  var run = start([step("a"), gated(step("b", ["a"])), gated(step("c"))])
  run.refuse(1, "bo", noon)
  expect run.approve(each(1, 2), "cy", noon) fails :stopped
  expect run.refuse(each(1, 2), "cy", noon) fails :stopped
  expect [0, 1, 2].map(at => run.step_status(at)) == [:canceled, :refused, :canceled]
  expect run.status() == :rolled_back and run.due_tasks().is_empty()
}

test "a timeout counts from the last prerequisite, or from the start if there's none" {
  var run =
    start([step("a"), step("b"), timed(step("c", ["a", "b"]), 5_000), timed(step("d"), 5_000)])
  for at in 0..2 {
    expect run.expires_at(2) is none
    run.begin(attempt(at))
    _ = run.end(attempt(at), :succeeded, noon + 1s * (at + 1))
  }

  expect run.due_tasks()
    == [:expire(Deadline { step: 2, at: noon + 7s }), :expire(Deadline { step: 3, at: noon + 5s })]
}

test "a gate can be answered until its deadline, and expires from then on" {
  var run = start([timed(step("a"), 5_000), gated(step("b"))])
  deadline = noon + 5s
  expect run.approve(each(0, 1), "bo", deadline) fails :stopped
  expect run.refuse(each(0, 1), "bo", deadline) fails :stopped
  expect run.abort(deadline) fails :stopped
  expect run.approve(0, "ann", deadline) fails :own_run
  expect run.expire(deadline - 1us) is none

  if each(true, false) {
    run.approve(0, "bo", deadline - 1us)
    expect run.expires_at(0) is none and run.expire(deadline) is none
  } else {
    expect run.expire(deadline) == 0 and run.expire(deadline) is none
    expect run.step_status(0) == :expired and run.step_status(1) == :canceled
    expect run.approve(0, "bo", noon) fails :stopped
  }
}

test "a gate never expires once its run is being undone" {
  var run = start([step("bad"), timed(step("a"), 5_000)])
  for number in 1..=2 { run.make(attempt(0, number), :failed) }
  expect run.expire(noon + 1h) is none and run.due_tasks().is_empty()
  expect run.approve(1, "bo", noon + 1h) fails :given_up
}

test "a rerun keeps others' approvals after a give-up, and none after a stop that came first" {
  var run = start([step("bad"), timed(step("a"), 5_000), timed(step("b"), 5_000), gated(step("c"))])
  run.approve(1, "bo", noon)
  run.approve(2, "cy", noon)
  run.make(attempt(0), :failed)
  run.begin(attempt(0, 2))
  is_stopped = each(false, true)
  if is_stopped { run.refuse(3, "bo", noon) }
  expect run.rerun("cy", Set(), noon) fails :not_rolled_back
  expect run.end(attempt(0, 2), :failed, noon) == :gave_up

  next = run.rerun("cy", Set(), noon + 1h)
  expect next.progress[1] == Progress { approver: if is_stopped { none } else { "bo" } }
  for at in [0, 2, 3] { expect next.progress[at] == Progress {} }
  expect (next.expires_at(1) is not none) == is_stopped and next.expires_at(2) == noon + 1h + 5s
}

test "a gate whose approver is disabled waits in a rerun, and its timeout counts afresh" {
  var run = start([step("bad"), timed(step("a"), 5_000), timed(step("b"), 5_000)])
  run.approve(1, "bo", noon)
  run.approve(2, "cy", noon)
  for number in 1..=2 { run.make(attempt(0, number), :failed) }

  next = run.rerun("ann", Set.of([Text("bo")]), noon + 1h)
  expect next.progress[1].approver is none and next.expires_at(1) == noon + 1h + 5s
  expect next.progress[2].approver == "cy" and next.expires_at(2) is none
}

test "a saved run isn't read if a step or a timeout has got ahead of its prerequisites" {
  [first, second] = [step("a"), each(step("b", ["a"]), timed(step("b", ["a"]), 5_000))]
  var run = start([first, second])
  run.make(attempt(0))
  if not second.is_gated { run.begin(attempt(1)) }
  saved = json.encode(run)
  expect json.try_decode<Run>(saved) is not none

  // Now the first step is still under way.
  damaged = saved.replace("succeeded", "under_way").replace(`"completed":[0]`, `"completed":[]`)
  expect json.try_decode<Run>(damaged) is none
}

// ## Any runbook, in any order
// This plays a run to its end, and judges it only by what its hosts and approvers saw.

port Watcher {
  approved(name: Str)
  began(name: Str, phase: Phase)
  ended(name: Str, phase: Phase, outcome: Outcome)
  gave_up()
  stopped()
}

type Silent {}

Silent is Watcher {
  fn approved(self, _name: Str) {}
  fn began(self, _name: Str, _phase: Phase) {}
  fn ended(self, _name: Str, _phase: Phase, _outcome: Outcome) {}
  fn gave_up(self) {}
  fn stopped(self) {}
}

// Bit i of `needs` says whether a step needs the i-th of those before it.
data Shape { needs: u8, is_gated: Bool, has_timeout: Bool, has_compensation: Bool }

// The steps are written last first, so the plan has to sort them.
fn steps_of(shapes: [Shape], may_stop: Bool) -> List<Step> {
  var steps = List<Step>()
  for at, shape in shapes {
    var next = Step { ..step("s{at}"), is_gated: shape.is_gated }
    for i in 0..at {
      if ((shape.needs >> i) & 1) == 1 { next.needs.push("s{i}") }
    }

    if may_stop and shape.is_gated and shape.has_timeout { next = timed(next, 5_000) }
    if not shape.has_compensation { next.compensation = none }
    steps.push(next)
  }

  steps.reversed()
}

fn Run.play(edit self, task: Task, outcome: Outcome, now: Moment) {
  match task {
    :begin(made) => {
      Watcher.began(@plan.steps[made.step].name, made.phase)
      @begin(made)
    }
    :end(made) => {
      Watcher.ended(@plan.steps[made.step].name, made.phase, outcome)
      if @end(made, outcome, now) is :gave_up { Watcher.gave_up() }
    }
    :expire(_) => panic("only the clock expires a gate")
  }
}

// Takes tasks and approvals in an order that the seed decides. A third of the attempts fail.
fn play_out(steps: [Step], seed: u64, may_stop: Bool) -> Run {
  var run = start(steps), rng = random.new(seed), done = List<Task>(), now = noon
  while run.status() is not :succeeded | :rolled_back {
    now += 200ms
    if run.expire(now) is not none { Watcher.stopped() }
    tasks = run.due_tasks().filter(task => task is not :expire(_))
    expect not done.any(task => run.is_due(task))
    if may_stop and rng.below(30) == 0 {
      at = rng.below(steps.size + 1)
      (if at == steps.size { run.abort(now) } else { run.refuse(at, "bo", now) }) catch _ {
        continue
      }

      Watcher.stopped()
    } else if tasks.is_empty() or rng.below(4) == 0 {
      at = rng.below(steps.size)
      run.approve(at, "bo", now) catch _ { continue }
      Watcher.approved(run.plan.steps[at].name)
    } else {
      task = tasks[rng.below(tasks.size)]
      run.play(task, if rng.below(3) == 0 { :failed } else { :succeeded }, now)
      done.push(task)
    }
  }

  run
}

// The steps whose actions or compensations have succeeded, in that order.
fn successes(phase: Phase) -> List<Text> {
  Watcher.ended.calls
    .filter(call => call.args.phase == phase and call.args.outcome == :succeeded)
    .map(call => call.args.name)
}

test "a run keeps the spec's rules" (shapes: [Shape; 7], seed: u64) with Watcher = Silent {} {
  may_stop = each(false, true)
  steps = steps_of(shapes, may_stop)
  run = play_out(steps, seed, may_stop)

  expect before Watcher.stopped() {
    Watcher.stopped never called and Watcher.gave_up never called
  }

  expect before Watcher.approved(_) { Watcher.stopped never called }

  for each in steps {
    expect before Watcher.began(name, phase) {
      if name == each.name and phase == :action {
        each.needs.all(need => Watcher.ended(need, :action, :succeeded) called)
          and (not each.is_gated or Watcher.approved(name) called)
          and Watcher.gave_up never called
          and Watcher.stopped never called
      }
    }
  }

  owed = successes(:action)
    .filter(name => steps.any(each => each.name == name and each.compensation is not none))

  // A later step's compensation always runs before an earlier one's.
  for i, earlier in owed {
    expect before Watcher.began(name, phase) {
      if name == earlier and phase == :compensation {
        owed[i + 1..].all(later => Watcher.ended(later, :compensation, :succeeded) called)
      }
    }
  }

  undone = successes(:compensation)
  if Watcher.gave_up called or Watcher.stopped called {
    expect run.status() == :rolled_back and undone == owed.reversed()
  } else {
    expect successes(:action).size == steps.size and undone.is_empty()
  }
}
