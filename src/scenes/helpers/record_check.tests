// Checks the record of a run that has ended against SPEC.md and NOTES.md, for any scene that ends
// one. It shares no code with the engine, so that one slip can't change both.
import /src/history { Event }
import /src/plans { Step }
import /src/simulator

// How an attempt is told: the kinds of event for its beginning, its success and its failure.
data Kinds { began: history.Kind, succeeded: history.Kind, failed: history.Kind }

const acting = Kinds { began: :action_began, succeeded: :action_succeeded, failed: :action_failed }

const undoing = Kinds {
  began: :compensation_began,
  succeeded: :compensation_succeeded,
  failed: :compensation_failed,
}

const stops: [history.Kind] = [:aborted, :gate_refused, :gate_expired]

fn is_called_off(events: [Event]) -> Bool {
  events.any(event => event.kind == :gave_up or stops.has(event.kind))
}

pub fn steps_with(events: [Event], kind: history.Kind) -> List<Text> {
  events.filter(event => event.kind == kind).filter_map(event => event.step)
}

// `cast` has the host for each role.
pub fn check_record(events: [Event], steps: [Step], cast: Map<Text, Text>, starter: Str) {
  [first, .., last] = events else panic("a run has a start and an end")
  expect first.kind == :run_started and first.engineer == starter
  expect events.count(event => event.step is none and event.kind != :aborted) == 2

  for i, event in events {
    if stops.has(event.kind) { expect not is_called_off(events[..i]) }
    if event.kind == :aborted {
      expect event.engineer is not none and event.reason is not none and event.step is none
      expect steps_with(events[..i], :action_succeeded).size < steps.size
    }

    name = event.step else continue
    step = steps.first_where(each => each.name == name) else panic("the runbook has that step")
    expect_allowed(event, step, events[..i], starter)
  }

  for step in steps {
    own = events.filter(event => event.step == some(Text(step.name)))
    host = cast.get(step.host) else panic("each role has a host")
    expect_whole_attempts(own, acting, host, step.action)
    expect_whole_attempts(own, undoing, host, step.compensation)

    failures = own.count(event => event.kind == :action_failed)
    expect failures <= step.max_attempts
    expect own.count(event => event.kind == :gave_up) == failures / step.max_attempts
  }

  completed = steps_with(events, :action_succeeded)
  undone = steps_with(events, :compensation_succeeded)
  if is_called_off(events) {
    owed = completed.filter(
      name => steps.any(step => step.name == name and step.compensation is not none)
    )
    expect last.kind == :run_rolled_back and undone == owed.reversed()
  } else {
    expect last.kind == :run_succeeded and completed.size == steps.size and undone.is_empty()
  }
}

// Expects that what came `before` an event allows it.
fn expect_allowed(event: Event, step: Step, before: [Event], starter: Str) {
  is_undoing = is_called_off(before)
  is_approved =
    (steps_with(before, :approved) + steps_with(before, :approval_carried)).has(step.name)
  is_late = deadline_of(step, before) is some(deadline) and event.at >= deadline
  match event.kind {
    :approved | :gate_refused => {
      expect step.is_gated and not is_approved and not is_undoing and not is_late
      expect event.engineer is some(approver) and approver != starter
      expect (event.reason is not none) == (event.kind == :gate_refused)
    }
    :approval_carried => {
      expect step.is_gated and not is_approved and event.at == before[0].at
      expect event.engineer is some(approver) and approver != starter
      expect before[1..].all(earlier => earlier.kind == :approval_carried)
    }
    :gate_expired => {
      expect is_late and not is_approved and event.engineer is none and event.reason is none
    }
    :action_began => {
      expect step.needs.all(need => steps_with(before, :action_succeeded).has(need))
      expect is_approved == step.is_gated and not is_undoing
    }
    :gave_up => {
      expect before.last() is some(failure)
        and failure.kind == :action_failed
        and failure.step == event.step
    }
    :compensation_began => {
      expect is_undoing and is_quiet(before, acting) and is_quiet(before, undoing)
    }
    else => {}
  }
}

// When a step's gate runs out of time, if these events have started its timeout.
fn deadline_of(step: Step, events: [Event]) -> Moment? {
  timeout = Duration.from_ms(try step.gate_timeout_ms)
  var reached = events[0].at
  for need in step.needs {
    done = try events.first_where(
      event => event.kind == :action_succeeded and event.step == some(Text(need))
    )
    reached = max(reached, done.at)
  }

  reached + timeout
}

// Whether every attempt that has begun has ended.
fn is_quiet(events: [Event], kinds: Kinds) -> Bool {
  events.count(event => event.kind == kinds.began)
    == events.count(event => event.kind == kinds.succeeded or event.kind == kinds.failed)
}

// Expects that each of one step's attempts begins and then ends, on the right host, that they're
// numbered from 1, and that none follows a success.
fn expect_whole_attempts(own: [Event], kinds: Kinds, host: Str, action: simulator.Action?) {
  told = own.filter(event => [kinds.began, kinds.succeeded, kinds.failed].has(event.kind))
  expect told.size % 2 == 0
  for i, event in told {
    expect (event.kind == kinds.began) == (i % 2 == 0) and event.attempt == i / 2 + 1
    expect event.kind != kinds.succeeded or i == told.size - 1
    expect event.host == host and action is some(asked) and event.action == simulator.type_of(asked)
  }
}
