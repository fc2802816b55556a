// A run goes on to its end through crashes and a failing database. The same for an approval, a stop
// or a rerun is tested with its topic.
import json
import server/scenarios { TestClient, becomes_true, day, move_clock, wait }
import /src/database
import /src/plans { Step }
import ./helpers/engineers { signed_in }
import ./helpers/record_check { steps_with }
import ./helpers/requests { approve, on_call, post_run, save_runbook, start_run }
import ./helpers/samples { counted, doomed, gated, step, two_hosts, unhealthy }
import ./helpers/setup { Written, go_down_for, with_failing_writes, with_server }
import ./helpers/stories { branching, expect_branching_undone, on_call_for_branching }
import ./helpers/views { events_of, expect_true_record, reaches, step_statuses, story_of }

with database

fn chain() -> List<Step> { [counted("a"), counted("b", ["a"]), doomed(["b"])] }

fn expect_undone_once(client: TestClient, run: Str) {
  expect reaches(client, run, "rolled_back")
  expect_true_record(client, run, chain())
  restarts = client.get("/hosts/web-1").json_at("state.restarts")
  expect restarts == `{"a":1,"b":1,"undo-b":1,"undo-a":1}`
  expect steps_with(events_of(client, run), :action_succeeded) == ["a", "b"]
  expect steps_with(events_of(client, run), :compensation_succeeded) == ["b", "a"]
}

// `disturb` is given the part of the scene in which things may fail.
fn roll_back_under(disturb: fn(fn())) {
  with_server(() => {
    ann = on_call(unhealthy)
    id = save_runbook(ann, chain()).int_at("id")
    starter = ann.with_header("idempotency-key", "tonight")
    disturb(() => {
      _ = post_run(starter, id)
      wait(3s)
    })

    // The request may have been cut off, so it's sent again with the same key.
    expect_undone_once(ann, "/runs/{post_run(starter, id).int_at("id")}")
    expect ann.get("/runs").int_at("items.size") == 1
  })
}

// ## A chain of steps

test "whatever fails, each action and each compensation takes effect once" {
  set_time_limit(10m)
  roll_back_under(part => simulate(part))
}

test "a server that loses the database as it starts again doesn't exit" {
  faults = "random_fault(step, 1), random_fault(step, 7), random_fault(step, 8), order(3444491648), dice(324252)"
  roll_back_under(part => simulate(replay: faults, part))
}

test "a run goes on wherever the server is killed" {
  set_time_limit(5m)
  with_server(() => {
    ann = on_call(`{"delay_ms":1000,"faults":[{"action":"check_health"}]}`)
    run = start_run(ann, chain())
    wait(1s * each(0..6) + 300ms)
    expect ann.get(run).text_at("status") is "running" | "rolling_back"
    go_down_for(0s)
    expect_undone_once(ann, run)
  })
}

test "a crash costs a step no attempt" {
  with_server(() => {
    ann = on_call(`{"delay_ms":60000}`)
    run = start_run(ann, [Step { ..counted("a"), max_attempts: 1 }])
    for _ in 0..3 {
      wait(5s)
      expect step_statuses(ann, run) == "running"
      go_down_for(0s)
    }

    expect reaches(ann, run, "succeeded")
    expect ann.get(run).int_at("steps.0.attempts") == 1
    expect story_of(ann, run)
      == "run_started ann, action_began a, action_succeeded a, run_succeeded"
    expect ann.get("/hosts/web-1").json_at("state.restarts") == `{"a":1}`
  })
}

// ## A run with a gate, retries and steps side by side

test "whatever fails, a run with a gate, retries and steps side by side ends with a true record" {
  set_time_limit(10m)
  with_server(() => {
    (ann, root) = (on_call_for_branching(0), signed_in("root"))
    id = save_runbook(ann, branching()).int_at("id")
    starter = ann.with_header("idempotency-key", "tonight")
    simulate(() => {
      _ = post_run(starter, id, json.encode(two_hosts))
      wait(2s)
      _ = approve(root, "/runs/1", "c")
      wait(3s)
    })

    // Either request may have been cut off. A start that was rolled back has used up its id.
    run = "/runs/{post_run(starter, id, json.encode(two_hosts)).int_at("id")}"
    expect approve(root, run, "c").status() is 204 | 409
    expect_branching_undone(ann, run)
    expect ann.get("/runs").int_at("items.size") == 1
  })
}

test "a run with a gate, retries and steps side by side goes on wherever the server is killed" {
  set_time_limit(10m)
  with_server(() => {
    (ann, root) = (on_call_for_branching(1000), signed_in("root"))
    run = start_run(ann, branching(), json.encode(two_hosts))
    expect approve(root, run, "c").status() == 204
    wait(1s * each(0..11) + 300ms)
    expect ann.get(run).text_at("status") is "running" | "rolling_back"
    go_down_for(0s)
    expect_branching_undone(ann, run)
  })
}

// ## Writes that fail

test "nothing happens unless the run, its record and its jobs can all be saved" {
  with_server(() => {
    (ann, root) = (on_call(`{"delay_ms":2000}`), signed_in("root"))
    steps = [counted("a"), counted("b", ["a"]), gated(counted("c"))]
    run = start_run(ann, steps)
    expect becomes_true(1s, () => story_of(ann, run) == "run_started ann, action_began a")

    shown = ann.get(run).body
    with_failing_writes(each(Written.all), () => {
      expect post_run(ann, 1).status() == 500
      expect approve(root, run, "c").status() == 500
      wait(5s)
      expect ann.get(run).body == shown and ann.get("/runs").int_at("items.size") == 1
      expect story_of(ann, run) == "run_started ann, action_began a"
      expect ann.get("/hosts/web-1").json_at("state.restarts") == `{}`
    })

    expect approve(root, run, "c").status() == 204
    expect reaches(ann, run, "succeeded")
    expect_true_record(ann, run, steps)
    expect steps_with(events_of(ann, run), :action_began).sorted() == ["a", "b", "c"]
  })
}

test "a job is kept, however long the database refuses its change" {
  with_server(() => {
    run = start_run(on_call(`{"delay_ms":2000}`), [Step { ..step("a"), max_attempts: 1 }])
    with_failing_writes(:record, () => {
      wait(5m)
      move_clock(day * 100)
      wait(1m)
    })

    expect reaches(signed_in("ann"), run, "succeeded")
  })
}
