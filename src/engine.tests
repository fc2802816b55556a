import ./names { Name }
import ./plans { Step }

fn step(name: Name, needs: List<Name> = []) -> Step {
  Step { name, host: "web", action: :drain, needs, max_attempts: 2 }
}

fn attempt(at: Size, number: Int = 1) -> Attempt { Attempt { step: at, number } }

fn Run.make(edit self, made: Attempt, outcome: Outcome = :succeeded) {
  @begin(made)
  _ = @end(made, outcome)
}

test "steps that don't need each other run side by side, and one that needs both waits" {
  var run = Run(Plan([step("a"), step("b"), step("c", ["a", "b"])]))
  expect run.due_tasks() == [:begin(attempt(0)), :begin(attempt(1))]
  run.begin(attempt(0))
  run.make(attempt(1))
  expect run.due_tasks() == [:end(attempt(0))]
  _ = run.end(attempt(0), :succeeded)
  expect run.status() == :running
  run.make(attempt(2))
  expect run.status() == :succeeded and run.due_tasks().is_empty()
}

test "a failed step is tried again, until it gives up" {
  var run = Run(Plan([step("a"), step("b", ["a"])]))
  run.make(attempt(0), :failed)
  expect run.due_tasks() == [:begin(attempt(0, 2))]
  expect not run.is_due(:begin(attempt(0))) and not run.is_due(:end(attempt(0)))
  run.make(attempt(0, 2), :failed)
  expect run.status() == :rolled_back and run.due_tasks().is_empty()
}

test "after a give-up, an attempt that's under way ends, but nothing else begins" {
  var run = Run(Plan([step("bad"), step("slow"), step("ready")]))
  run.begin(attempt(1))
  for number in 1..=2 { run.make(attempt(0, number), :failed) }
  expect run.status() == :rolling_back and run.due_tasks() == [:end(attempt(1))]
  _ = run.end(attempt(1), :failed)
  expect run.status() == :rolled_back and run.due_tasks().is_empty()
}
