// How long delays, waits and timeouts take.
import json
import random
import server/scenarios { TestClient, becomes_true, count_writes_containing, set_peer, wait }
import /src/database
import /src/history
import /src/simulator
import ./helpers/engineers { engineer }
import ./helpers/requests { abort, on_call, set_up_host, start_run }
import ./helpers/samples { counted, gated, step, timed }
import ./helpers/setup { go_down_for, with_server }
import ./helpers/views { events_of, reaches, step_statuses, time_of }

with database

// A scene's trips to the database take up to about 100 ms for each task. test/timing.py holds the
// built server to 50 ms.
const scene_slack = 150ms

const retry_waits: [Duration] = [1s, 2s, 5s, 15s]

// How much longer than it should each attempt of a run took, and each wait before a retry.
fn overruns(events: [history.Event], delay: Duration) -> List<Duration> {
  var found = List<Duration>()
  for i, event in events {
    number = event.attempt else continue
    previous = events[..i].last_where(earlier => earlier.step == event.step) else continue
    match event.kind {
      :action_began | :compensation_began => if number > 1 {
        found.push(event.at - previous.at - retry_waits[number - 2])
      }
      :gave_up => {}
      else => found.push(event.at - previous.at - delay)
    }
  }

  found
}

// Starts a run on a host of its own, which fails its first restarts. It ends at a gate that
// expires.
fn start_timed_run(
  ann: TestClient,
  host: Str,
  delay_ms: Int,
  failures: Int,
  timeout_ms: Int,
) -> Text {
  fault = simulator.Fault { action: :restart, times: failures }
  set_up_host(ann, host, json.encode(simulator.Behavior { delay_ms, faults: [fault] }))
  steps = [counted("a"), counted("b", ["a"]), timed(step("c", ["b"]), timeout_ms)]
  start_run(ann, steps, json.object().put("web", host).finish())
}

type Upset = crash | outage | abort | expiry | slow_clock

test "whatever the delays and timeouts of runs that go on together, each ends on time" {
  set_time_limit(5m)
  with_server(() => {
    ann = engineer("ann")
    var rng = random.new(each(1, 2, 3))
    drawn = [100, 600, 1200, 4000].map(most => (rng.below(most), rng.below(3), 1 + rng.below(most)))
    runs = List.filled_by(drawn.size, i => {
      (delay_ms, failures, timeout_ms) = drawn[i]
      start_timed_run(ann, "web-{i}", delay_ms, failures, timeout_ms)
    })

    wait(35s)
    for i, (delay_ms, failures, timeout_ms) in drawn {
      events = events_of(ann, runs[i])
      var over = overruns(events, Duration.from_ms(delay_ms))
      reached = events.last_where(event => event.kind == :action_succeeded) else panic("b ends")
      over.push(time_of(ann, runs[i], :gate_expired) - reached.at - Duration.from_ms(timeout_ms))
      expect over.size == 5 + 2 * failures
      expect over.filter(by => not 0s <= by <= scene_slack) == []
    }
  })
}

test "a delay that began before the server started ends on time" {
  with_server(() => {
    delay_ms = each(10_000, 10_250)
    ann = on_call("\{\"delay_ms\":{delay_ms}}")
    run = start_run(ann, [step("a")])
    wait(2s)
    go_down_for(2s)
    expect reaches(ann, run, "succeeded")
    [over] = overruns(events_of(ann, run), Duration.from_ms(delay_ms)) else panic("there's one")
    expect 0s <= over <= scene_slack
  })
}

test "nothing cuts a delay or a wait short" {
  set_time_limit(5m)
  with_server(() => {
    (ann, upset) =
      (on_call(`{"delay_ms":1500,"faults":[{"action":"restart","times":1}]}`), each(Upset.all))

    // These come early and late in the first attempt, and then in the wait.
    after_ms = each(300, 1200, 2100)
    gate = if upset == :expiry { timed(step("b"), after_ms) } else { gated(step("b")) }
    run = start_run(ann, [counted("a"), gate])
    wait(Duration.from_ms(after_ms))
    match upset {
      :crash => go_down_for(0s)
      :outage => {
        set_peer("sql", :down)
        wait(100ms)
        set_peer("sql", :ok)
      }
      :abort => expect abort(ann, run).status() == 204
      :expiry => {}
      :slow_clock => scenarios.main_host().move_clock(-5s)
    }

    ending = if upset is :abort | :expiry { "canceled" } else { "completed" }
    expect becomes_true(1m, () => step_statuses(ann, run).starts_with(ending))
    over = overruns(events_of(ann, run), 1500ms)
    expect not over.is_empty() and over.filter(by => by < 0s) == []
  })
}

test "a server that's only waiting asks the database about twice a second" {
  with_server(() => {
    ann = on_call(`{"delay_ms":3600000}`)
    _ = start_run(ann, [step("a"), step("b"), timed(step("c"), 3_600_000)])
    wait(5s)
    before = count_writes_containing("")
    wait(20s)
    expect count_writes_containing("") - before <= 60
  })
}
