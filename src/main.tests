// These tests run the real server beside an empty database, on a simulated network and clock.
import error
import json
import random
import sql
import tasks
import server/db
import server/scenarios {
  TestClient, anonymous, becomes_true, checkpoint, consistently, day, move_clock, wait,
}
import server/test_db
import ./plans { Step }
import ./scenes/helpers/engineers {
  accounts_page, admin_of, disable, enable, engineer, id_of, signed_in,
}
import ./scenes/helpers/record_check { check_record, steps_with }
import ./scenes/helpers/requests {
  Way, abort, approve, ask_to_stop, is_conflict, on_call, post_run, refuse, rerun, run_again,
  run_id_of, save_runbook, set_up_host, start_run,
}
import ./scenes/helpers/samples {
  counted, doomed, fails_times, gated, safe_mode, safe_mode_within, step, timed, two_hosts,
  unhealthy,
}
import ./scenes/helpers/setup {
  Written, go_down_for, hold, runs_before_reruns, with_failing_writes, with_old_database,
  with_server,
}
import ./scenes/helpers/stories {
  branching, expect_branching_undone, expect_carried_through, give_up_before_gates,
  give_up_past_gate, on_call_for_branching,
}
import ./scenes/helpers/views {
  all_of, approvers_of, count_runs, events_of, expect_cause, expect_true_record, expires_at,
  has_field, reaches, step_statuses, steps_reach, story_of, time_of,
}

with database

// ## Running a run again

test "a rerun has the same runbook and hosts, its own starter, and all its attempts" {
  with_server(() => {
    (ann, cy) = (on_call(), engineer("cy"))
    set_up_host(ann, "db-1", fails_times(:check_health, 5))
    _ = save_runbook(ann, [step("unused")])
    steps = [counted("a"), Step { ..doomed(["a"]), host: "db", max_attempts: 3 }]
    first = start_run(ann, steps, json.encode(two_hosts))
    expect reaches(ann, first, "rolled_back")
    shown = all_of(ann, first)

    second = run_again(cy, first)
    expect reaches(ann, second, "succeeded")
    run = ann.get(second)
    expect run.int_at("runbook_id") == 2 and run.text_at("started_by") == "cy"
    expect run.int_at("rerun_of") == run_id_of(first) and not has_field(ann, second, "cause")
    expect run.int_at("steps.0.attempts") == 1 and run.int_at("steps.1.attempts") == 3
    check_record(events_of(ann, second), steps, two_hosts, "cy")
    expect ann.get("/hosts/web-1").json_at("state.restarts") == `{"a":2,"undo-a":1}`
    expect all_of(ann, first) == shown and not has_field(ann, first, "rerun_of")
    expect not has_field(ann, "/runs", "rerun_of")
  })
}

test "only a run that's rolled back is rerun, and only once" {
  with_server(() => {
    (ann, bo, cy) = (on_call(fails_times(:check_health, 3)), engineer("bo"), engineer("cy"))
    first = give_up_past_gate(ann, bo)
    expect rerun(anonymous(), first).status() == 401
    second = run_again(ann, first)
    expect reaches(ann, second, "succeeded")
    expect is_conflict(rerun(cy, first), "already_rerun")
    expect is_conflict(rerun(cy, second), "not_rolled_back")
    expect rerun(cy, "/runs/999999").status() == 404

    set_up_host(ann, "web-1", `{"delay_ms":5000}`)
    other = start_run(ann, safe_mode())
    for status in ["running", "awaiting_approval", "rolling_back"] {
      if status == "rolling_back" { expect abort(ann, other).status() == 204 }
      expect reaches(ann, other, status) and is_conflict(rerun(cy, other), "not_rolled_back")
    }

    expect count_runs(ann) == 3
  })
}

test "a rerun's gate waits as a new run's does, and its timeout counts afresh" {
  with_server(() => {
    (ann, bo) = (on_call(fails_times(:drain, 3)), engineer("bo"))
    first = start_run(ann, safe_mode_within(60_000))
    expect reaches(ann, first, "rolled_back") and expect_cause(ann, first, :gave_up).step == "drain"
    wait(70s)

    second = run_again(ann, first)
    expect steps_reach(ann, second, "completed awaiting_approval waiting")
    expect story_of(ann, second) == "run_started ann, action_began drain, action_succeeded drain"
    expect expires_at(ann, second, 1) == time_of(ann, second, :action_succeeded) + 60s
    expect approve(bo, second, "flip").status() == 204 and reaches(ann, second, "succeeded")
  })
}

test "a gate that expired has all its time again in a rerun, and may expire again" {
  with_server(() => {
    ann = on_call()
    first = start_run(ann, [timed(step("a"), 2000)])
    expect reaches(ann, first, "rolled_back")
    second = run_again(ann, first)
    expect expires_at(ann, second, 0) == time_of(ann, second, :run_started) + 2s
    expect reaches(ann, second, "rolled_back")
    expect story_of(ann, second) == "run_started ann, gate_expired a, run_rolled_back"
  })
}

test "after a give-up, an approval carries over, and is recorded and logged" {
  with_server(() => {
    (ann, bo) = (on_call(fails_times(:check_health, 3)), engineer("bo"))
    first = give_up_past_gate(ann, bo)
    (shown, since) = (all_of(ann, first), checkpoint())
    expect_carried_through(ann, first, run_again(ann, first))
    expect all_of(ann, first) == shown and not has_field(ann, first, "rerun_of")
    expect since.was_logged(`info: approval_carried run=2 step="flip" engineer="bo"`)
  })
}

test "an approval that was carried is carried again" {
  with_server(() => {
    (ann, bo) = (on_call(fails_times(:check_health, 6)), engineer("bo"))
    second = run_again(engineer("cy"), give_up_past_gate(ann, bo))
    expect reaches(ann, second, "rolled_back") and ann.get(second).text_at("started_by") == "cy"
    expect step_statuses(ann, second) == "compensated compensated gave_up"
    expect_carried_through(ann, second, run_again(ann, second))
  })
}

test "after a stop, no approval carries over" {
  with_server(() => {
    (ann, bo, way) = (on_call(`{"delay_ms":2000}`), engineer("bo"), each(Way.all))
    var steps = safe_mode()
    if way != :by_abort { steps.push(timed(step("c", ["drain"]), 1000)) }
    first = start_run(ann, steps)
    expect becomes_true(1s, () => step_statuses(ann, first).starts_with("running"))
    expect approve(bo, first, "flip").status() == 204
    _ = ask_to_stop(if way == :by_abort { ann } else { bo }, first, way)
    expect reaches(ann, first, "rolled_back")
    _ = expect_cause(ann, first, way.kind)

    second = run_again(ann, first)
    expect becomes_true(
      5s,
      () => step_statuses(ann, second).starts_with("completed awaiting_approval waiting"),
    )
    expect not has_field(ann, second, "approved_by")
    expect not story_of(ann, second).contains("approval_carried")
  })
}

test "whoever reruns a run loses the approvals that they gave it, and can't give them again" {
  with_server(() => {
    (ann, bo, cy) = (on_call(unhealthy), engineer("bo"), engineer("cy"))
    steps = [gated(step("a")), gated(step("b", ["a"])), doomed(["b"])]
    first = start_run(ann, steps)
    expect approve(cy, first, "a").status() == 204 and approve(bo, first, "b").status() == 204
    expect reaches(ann, first, "rolled_back")

    second = run_again(bo, first)
    expect steps_reach(ann, second, "completed awaiting_approval waiting")
    expect approve(bo, second, "b").text_at("code") == "own_run"
    wait(10s)
    expect story_of(ann, second)
      == "run_started bo, approval_carried a cy, action_began a, action_succeeded a"

    expect approve(ann, second, "b").status() == 204 and reaches(ann, second, "rolled_back")
    check_record(events_of(ann, second), steps, two_hosts, "bo")
    third = run_again(ann, second)
    expect steps_reach(ann, third, "completed awaiting_approval waiting")
    expect steps_with(events_of(ann, third), :approval_carried) == ["a"]
  })
}

test "carried approvals are in the steps' order, and stand though never used or their giver then goes" {
  with_server(() => {
    ann = on_call(`{"delay_ms":3000,"faults":[{"action":"check_health","times":1}]}`)
    root = admin_of(["bo"])
    steps = [timed(step("y", ["z"]), 1000), timed(step("z", ["check"]), 1000), doomed([])]
    first = start_run(ann, steps)
    expect approve(root, first, "y").status() == 204
    expect approve(signed_in("bo"), first, "z").status() == 204
    expect reaches(ann, first, "rolled_back")

    second = run_again(ann, first)
    disable(root, "bo")
    expect is_conflict(refuse(root, second, "z"), "already_approved")
    expect consistently(8s, () => not has_field(ann, second, "expires_at"))
    expect reaches(ann, second, "succeeded")
    expect story_of(ann, second)
      .starts_with("run_started ann, approval_carried z bo, approval_carried y root, action_began")
    check_record(events_of(ann, second), steps, two_hosts, "ann")
  })
}

test "a disabled engineer's approval doesn't carry over, and its gate waits" {
  with_server(() => {
    (ann, bo, cy) = (on_call(fails_times(:drain, 3)), engineer("bo"), engineer("cy"))
    first = give_up_before_gates(ann, bo, cy)
    disable(signed_in("root"), "bo")

    second = run_again(ann, first)
    expect approvers_of(ann, second) == ["-", "-", "cy"]
    expect steps_reach(ann, second, "completed awaiting_approval completed")
    expect story_of(ann, second).starts_with("run_started ann, approval_carried b cy, action_began")
    expect approvers_of(ann, first) == ["-", "bo", "cy"]
  })
}

test "an engineer whom an earlier build disabled loses their approvals too, until they're enabled" {
  bo: Sql = """
    insert into st_member (id, name, login_name, stamp, disabled)
    values ('m' || repeat('0', 32), 'bo', 'bo', '', true)
    """
  with_old_database(:before_reruns, [runs_before_reruns, bo], () => {
    is_enabled = each(false, true)
    if is_enabled { enable(signed_in("root"), "bo") }
    ann = engineer("ann")
    expect approvers_of(ann, run_again(ann, "/runs/1"))[1] == if is_enabled { "bo" } else { "-" }
  })
}

test "the database refuses to let a rerun's list of the disabled differ from the accounts" {
  with_server(() => {
    disable(admin_of(["ann", "bo"]), "bo")
    with db.Db = test_db.of_scene() {
      expect db.execute("delete from disabled_engineer") fails e
        and e.log_tag() == "disabled_are_listed"
    }
  })
}

test "an enabled engineer's approvals carry over, but not one that was already left behind" {
  with_server(() => {
    (ann, bo, cy) = (on_call(fails_times(:drain, 6)), engineer("bo"), engineer("cy"))
    root = signed_in("root")
    var run = give_up_before_gates(ann, bo, cy)
    disable(root, "bo")
    is_left_behind = each(true, false)
    if is_left_behind {
      run = run_again(ann, run)
      expect reaches(ann, run, "rolled_back")
    }

    enable(root, "bo")
    expect approvers_of(ann, run_again(ann, run))
      == ["-", if is_left_behind { "-" } else { "bo" }, "cy"]
  })
}

test "a rerun starts with just the approvals of others who aren't disabled, whatever came before" {
  set_time_limit(5m)
  with_server(() => {
    names: [Str] = ["bo", "Cy Ünal", "di@example.com", "ed", "flo", "gus", "root"]
    ann = on_call(`{"delay_ms":3000,"faults":[{"action":"check_health"}]}`)
    root = admin_of(names[..6])
    var clients = names.map(name => signed_in(name))
    gates = List.filled_by(5, i => gated(step("g{i}", ["check"])))
    var run = start_run(ann, [doomed([])] + gates), starter = "ann"
    var expected: List<Text> = List.filled(6, "-"), disabled = Set<Text>()
    var rng = random.new(each(1, 2, 3))
    for _ in 0..6 {
      for i, gate in gates {
        by = rng.below(names.size)
        if expected[i + 1] == "-" and names[by] != starter and not disabled.has(names[by]) {
          expect approve(clients[by], run, gate.name).status() == 204
          expected[i + 1] = names[by]
        }
      }

      // The run keeps what it has.
      chosen = names[rng.below(6)]
      disable(root, chosen)
      disabled.add(chosen)
      forgiven = rng.below(6)
      if disabled.has(names[forgiven]) {
        enable(root, names[forgiven])
        _ = disabled.swap_remove(names[forgiven])
        clients[forgiven] = signed_in(names[forgiven])
      }

      wait(3s)
      expect reaches(ann, run, "rolled_back") and approvers_of(ann, run) == expected

      var by = rng.below(names.size)
      while disabled.has(names[by]) { by += 1 }
      run = run_again(clients[by], run)
      starter = names[by]
      for edit name in expected {
        if name == starter or disabled.has(name) { name = "-" }
      }

      expect approvers_of(ann, run) == expected
      carried = events_of(ann, run).filter(event => event.kind == :approval_carried)
      expect carried.filter_map(event => event.engineer) == expected.filter(name => name != "-")
    }
  })
}

test "runs that were saved before there were reruns are rerun" {
  with_old_database(:before_reruns, [runs_before_reruns], () => {
    ann = engineer("ann")
    shown = all_of(ann, "/runs/1")
    expect_carried_through(ann, "/runs/1", run_again(ann, "/runs/1"))
    expect all_of(ann, "/runs/1") == shown and not has_field(ann, "/runs/1", "rerun_of")

    after_abort = run_again(ann, "/runs/2")
    expect steps_reach(ann, after_abort, "completed awaiting_approval waiting")
  })
}

// ## Crashes and races

fn chain() -> List<Step> { [counted("a"), counted("b", ["a"]), doomed(["b"])] }

fn expect_undone_once(client: TestClient, run: Str) {
  expect reaches(client, run, "rolled_back")
  expect_true_record(client, run, chain())
  restarts = client.get("/hosts/web-1").json_at("state.restarts")
  expect restarts == `{"a":1,"b":1,"undo-b":1,"undo-a":1}`
  expect steps_with(events_of(client, run), :action_succeeded) == ["a", "b"]
  expect steps_with(events_of(client, run), :compensation_succeeded) == ["b", "a"]
}

// `disturb` is given the part of the scene in which things may fail.
fn roll_back_under(disturb: fn(fn())) {
  with_server(() => {
    ann = on_call(unhealthy)
    id = save_runbook(ann, chain()).int_at("id")
    starter = ann.with_header("idempotency-key", "tonight")
    disturb(() => {
      _ = post_run(starter, id)
      wait(3s)
    })

    // The request may have been cut off, so it's sent again with the same key.
    expect_undone_once(ann, "/runs/{post_run(starter, id).int_at("id")}")
    expect ann.get("/runs").int_at("items.size") == 1
  })
}

test "whatever fails, each action and each compensation takes effect once" {
  set_time_limit(10m)
  roll_back_under(part => simulate(part))
}

test "a server that loses the database as it starts again doesn't exit" {
  faults = "random_fault(step, 1), random_fault(step, 7), random_fault(step, 8), order(3444491648), dice(324252)"
  roll_back_under(part => simulate(replay: faults, part))
}

test "a run goes on wherever the server is killed" {
  set_time_limit(5m)
  with_server(() => {
    ann = on_call(`{"delay_ms":1000,"faults":[{"action":"check_health"}]}`)
    run = start_run(ann, chain())
    wait(1s * each(0..6) + 300ms)
    expect ann.get(run).text_at("status") is "running" | "rolling_back"
    go_down_for(0s)
    expect_undone_once(ann, run)
  })
}

test "whatever fails, a run with a gate, retries and steps side by side ends with a true record" {
  set_time_limit(10m)
  with_server(() => {
    (ann, root) = (on_call_for_branching(0), signed_in("root"))
    id = save_runbook(ann, branching()).int_at("id")
    starter = ann.with_header("idempotency-key", "tonight")
    simulate(() => {
      _ = post_run(starter, id, json.encode(two_hosts))
      wait(2s)
      _ = approve(root, "/runs/1", "c")
      wait(3s)
    })

    // Either request may have been cut off. A start that was rolled back has used up its id.
    run = "/runs/{post_run(starter, id, json.encode(two_hosts)).int_at("id")}"
    expect approve(root, run, "c").status() is 204 | 409
    expect_branching_undone(ann, run)
    expect ann.get("/runs").int_at("items.size") == 1
  })
}

test "a run with a gate, retries and steps side by side goes on wherever the server is killed" {
  set_time_limit(10m)
  with_server(() => {
    (ann, root) = (on_call_for_branching(1000), signed_in("root"))
    run = start_run(ann, branching(), json.encode(two_hosts))
    expect approve(root, run, "c").status() == 204
    wait(1s * each(0..11) + 300ms)
    expect ann.get(run).text_at("status") is "running" | "rolling_back"
    go_down_for(0s)
    expect_branching_undone(ann, run)
  })
}

test "a crash costs a step no attempt" {
  with_server(() => {
    ann = on_call(`{"delay_ms":60000}`)
    run = start_run(ann, [Step { ..counted("a"), max_attempts: 1 }])
    for _ in 0..3 {
      wait(5s)
      expect step_statuses(ann, run) == "running"
      go_down_for(0s)
    }

    expect reaches(ann, run, "succeeded")
    expect ann.get(run).int_at("steps.0.attempts") == 1
    expect story_of(ann, run)
      == "run_started ann, action_began a, action_succeeded a, run_succeeded"
    expect ann.get("/hosts/web-1").json_at("state.restarts") == `{"a":1}`
  })
}

test "of ten reruns at once, one starts a run, and its key gets that run again" {
  set_time_limit(5m)
  with_server(() => {
    (ann, bo, cy) = (on_call(fails_times(:check_health, 3)), engineer("bo"), engineer("cy"))
    first = give_up_past_gate(ann, bo)
    (shown, since) = (all_of(ann, first), checkpoint())
    callers = List.filled_by(10, i => [ann, cy][i % 2].with_header("idempotency-key", "key-{i}"))
    replies = simulate(only: [], () => tasks.map(callers, by => rerun(by, first)))
    expect replies.count(reply => is_conflict(reply, "already_rerun")) == 9

    won = replies.find_where(reply => reply.status() == 201) else panic("one starts a run")
    second = run_again(callers[won], first)
    expect run_id_of(second) == replies[won].int_at("id") and count_runs(ann) == 2
    expect is_conflict(rerun(callers[won], second), "key_reused")
    expect reaches(ann, second, "succeeded") and all_of(ann, first) == shown
    expect since.log_lines().count(line => line.contains("approval_carried")) == 1
  })
}

// What a rerun may have to wait for, from first to last.
type Wait = for_old_run | for_new_run | for_record

// The admin takes Bo's being shut out as settled once they have the reply.
test "no rerun appears with an approval once its giver has been disabled, wherever it's held up" {
  set_time_limit(5m)
  with_server(() => {
    (ann, bo, cy) = (on_call(fails_times(:drain, 3)), engineer("bo"), engineer("cy"))
    (root, first) = (signed_in("root"), give_up_before_gates(ann, bo, cy))
    held_up = each(Wait.all)
    (_, second, runs_by_then) = tasks.all(
      () => hold(match held_up {
        :for_old_run => "select from run for update"
        :for_new_run => "select from runbook for update"
        :for_record => "lock table run_event in share mode"
      }),
      () => {
        wait(200ms)
        run_again(ann, first)
      },
      () => {
        wait(1s)
        disable(root, "bo")
        count_runs(root)
      },
    )

    expect approvers_of(ann, second) == ["-", if runs_by_then == 2 { "bo" } else { "-" }, "cy"]
  })
}

test "when reruns and disablings come at once, each gets its answer" {
  set_time_limit(5m)
  with_server(() => {
    (ann, bo, cy) = (on_call(fails_times(:drain, 6)), engineer("bo"), engineer("cy"))
    (root, di) = (signed_in("root"), engineer("di"))
    runs = List.filled_by(2, _ => give_up_before_gates(ann, bo, cy))
    ids = ["bo", "di"].map(name => id_of(root, name))
    (by_ann, by_di, disablings) = simulate(only: [], () => {
      tasks.all(
        () => rerun(ann, runs[0]).status(),
        () => rerun(di, runs[1]).status(),
        () => tasks.map(ids, id => root.post("/engineers/{id}/disable", "").status()),
      )
    })

    expect by_ann == 201 and disablings == [204, 204]
    expect by_di == if count_runs(ann) == 4 { 201 } else { 401 }
  })
}

test "an engineer who's disabled and enabled at once keeps their approvals just if they're enabled" {
  set_time_limit(5m)
  with_server(() => {
    (ann, bo, cy) = (on_call(fails_times(:drain, 3)), engineer("bo"), engineer("cy"))
    (root, first) = (signed_in("root"), give_up_before_gates(ann, bo, cy))
    id = id_of(root, "bo")
    if each(false, true) { disable(root, "bo") }
    statuses = simulate(only: [], () => {
      tasks.map(["disable", "enable"], verb => root.post("/engineers/{id}/{verb}", "").status())
    })

    expect statuses == [204, 204]
    is_disabled = accounts_page(root).items.any(account => account.disabled)
    expect approvers_of(ann, run_again(ann, first))[1] == if is_disabled { "-" } else { "bo" }
  })
}

test "the database refuses a second rerun, even by a statement that's sent straight to it" {
  with_server(() => {
    ann = on_call()
    first = start_run(ann, [gated(step("a"))])
    expect abort(ann, first).status() == 204 and rerun(ann, first).status() == 201
    with db.Db = test_db.of_scene() {
      expect db.execute("update run set rerun_of = 1") fails error.Error {
        cause: :duplicate(_),
        ..,
      }
    }
  })
}

test "whatever fails, a rerun is saved once, with its approvals and its jobs" {
  set_time_limit(10m)
  with_old_database(:before_reruns, [runs_before_reruns], () => {
    ann = engineer("ann")
    (shown, caller) = (all_of(ann, "/runs/1"), ann.with_header("idempotency-key", "tonight"))
    asked = simulate(() => rerun(caller, "/runs/1"))

    // The request may have been cut off, so it's sent again with the same key.
    second = run_again(caller, "/runs/1")
    if asked.end is :status(201) { expect asked.int_at("id") == run_id_of(second) }
    expect_carried_through(ann, "/runs/1", second)
    expect count_runs(ann) == 3 and all_of(ann, "/runs/1") == shown
  })
}

test "nothing happens unless the run, its record and its jobs can all be saved" {
  with_server(() => {
    (ann, root) = (on_call(`{"delay_ms":2000}`), signed_in("root"))
    steps = [counted("a"), counted("b", ["a"]), gated(counted("c"))]
    run = start_run(ann, steps)
    expect becomes_true(1s, () => story_of(ann, run) == "run_started ann, action_began a")

    shown = ann.get(run).body
    with_failing_writes(each(Written.all), () => {
      expect post_run(ann, 1).status() == 500
      expect approve(root, run, "c").status() == 500
      wait(5s)
      expect ann.get(run).body == shown and ann.get("/runs").int_at("items.size") == 1
      expect story_of(ann, run) == "run_started ann, action_began a"
      expect ann.get("/hosts/web-1").json_at("state.restarts") == `{}`
    })

    expect approve(root, run, "c").status() == 204
    expect reaches(ann, run, "succeeded")
    expect_true_record(ann, run, steps)
    expect steps_with(events_of(ann, run), :action_began).sorted() == ["a", "b", "c"]
  })
}

test "a rerun that can't be saved whole logs nothing, and can be asked for again" {
  with_server(() => {
    (ann, bo) = (on_call(fails_times(:check_health, 3)), engineer("bo"))
    first = give_up_past_gate(ann, bo)
    since = checkpoint()
    with_failing_writes(each(Written.all), () => { expect rerun(ann, first).status() == 500 })

    expect count_runs(ann) == 1 and not since.was_logged("info: approval_carried")
    expect_carried_through(ann, first, run_again(ann, first))
  })
}

test "a job is kept, however long the database refuses its change" {
  with_server(() => {
    run = start_run(on_call(`{"delay_ms":2000}`), [Step { ..step("a"), max_attempts: 1 }])
    with_failing_writes(:record, () => {
      wait(5m)
      move_clock(day * 100)
      wait(1m)
    })

    expect reaches(signed_in("ann"), run, "succeeded")
  })
}
