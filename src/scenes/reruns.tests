// Running a run again. Which approvals it keeps is in carried_approvals.tests.
import error
import json
import tasks
import server/db
import server/scenarios { anonymous, checkpoint, wait }
import server/test_db
import /src/database
import /src/plans { Step }
import ./helpers/engineers { engineer }
import ./helpers/record_check { check_record }
import ./helpers/requests {
  abort, approve, is_conflict, on_call, rerun, run_again, run_id_of, save_runbook, set_up_host,
  start_run,
}
import ./helpers/samples {
  counted, doomed, fails_times, gated, safe_mode, safe_mode_within, step, timed, two_hosts,
}
import ./helpers/setup {
  Written, runs_before_reruns, with_failing_writes, with_old_database, with_server,
}
import ./helpers/stories { expect_carried_through, give_up_past_gate }
import ./helpers/views {
  all_of, count_runs, events_of, expect_cause, expires_at, has_field, reaches, steps_reach,
  story_of, time_of,
}

with database

// ## A fresh start

test "a rerun has the same runbook and hosts, its own starter, and all its attempts" {
  with_server(() => {
    (ann, cy) = (on_call(), engineer("cy"))
    set_up_host(ann, "db-1", fails_times(:check_health, 5))
    _ = save_runbook(ann, [step("unused")])
    steps = [counted("a"), Step { ..doomed(["a"]), host: "db", max_attempts: 3 }]
    first = start_run(ann, steps, json.encode(two_hosts))
    expect reaches(ann, first, "rolled_back")
    shown = all_of(ann, first)

    second = run_again(cy, first)
    expect reaches(ann, second, "succeeded")
    run = ann.get(second)
    expect run.int_at("runbook_id") == 2 and run.text_at("started_by") == "cy"
    expect run.int_at("rerun_of") == run_id_of(first) and not has_field(ann, second, "cause")
    expect run.int_at("steps.0.attempts") == 1 and run.int_at("steps.1.attempts") == 3
    check_record(events_of(ann, second), steps, two_hosts, "cy")
    expect ann.get("/hosts/web-1").json_at("state.restarts") == `{"a":2,"undo-a":1}`
    expect all_of(ann, first) == shown and not has_field(ann, first, "rerun_of")
    expect not has_field(ann, "/runs", "rerun_of")
  })
}

test "only a run that's rolled back is rerun, and only once" {
  with_server(() => {
    (ann, bo, cy) = (on_call(fails_times(:check_health, 3)), engineer("bo"), engineer("cy"))
    first = give_up_past_gate(ann, bo)
    expect rerun(anonymous(), first).status() == 401
    second = run_again(ann, first)
    expect reaches(ann, second, "succeeded")
    expect is_conflict(rerun(cy, first), "already_rerun")
    expect is_conflict(rerun(cy, second), "not_rolled_back")
    expect rerun(cy, "/runs/999999").status() == 404

    set_up_host(ann, "web-1", `{"delay_ms":5000}`)
    other = start_run(ann, safe_mode())
    for status in ["running", "awaiting_approval", "rolling_back"] {
      if status == "rolling_back" { expect abort(ann, other).status() == 204 }
      expect reaches(ann, other, status) and is_conflict(rerun(cy, other), "not_rolled_back")
    }

    expect count_runs(ann) == 3
  })
}

test "a rerun's gate waits as a new run's does, and its timeout counts afresh" {
  with_server(() => {
    (ann, bo) = (on_call(fails_times(:drain, 3)), engineer("bo"))
    first = start_run(ann, safe_mode_within(60_000))
    expect reaches(ann, first, "rolled_back") and expect_cause(ann, first, :gave_up).step == "drain"
    wait(70s)

    second = run_again(ann, first)
    expect steps_reach(ann, second, "completed awaiting_approval waiting")
    expect story_of(ann, second) == "run_started ann, action_began drain, action_succeeded drain"
    expect expires_at(ann, second, 1) == time_of(ann, second, :action_succeeded) + 60s
    expect approve(bo, second, "flip").status() == 204 and reaches(ann, second, "succeeded")
  })
}

test "a gate that expired has all its time again in a rerun, and may expire again" {
  with_server(() => {
    ann = on_call()
    first = start_run(ann, [timed(step("a"), 2000)])
    expect reaches(ann, first, "rolled_back")
    second = run_again(ann, first)
    expect expires_at(ann, second, 0) == time_of(ann, second, :run_started) + 2s
    expect reaches(ann, second, "rolled_back")
    expect story_of(ann, second) == "run_started ann, gate_expired a, run_rolled_back"
  })
}

test "runs that were saved before there were reruns are rerun" {
  with_old_database(:before_reruns, [runs_before_reruns], () => {
    ann = engineer("ann")
    shown = all_of(ann, "/runs/1")
    expect_carried_through(ann, "/runs/1", run_again(ann, "/runs/1"))
    expect all_of(ann, "/runs/1") == shown and not has_field(ann, "/runs/1", "rerun_of")

    after_abort = run_again(ann, "/runs/2")
    expect steps_reach(ann, after_abort, "completed awaiting_approval waiting")
  })
}

// ## Races and crashes

test "of ten reruns at once, one starts a run, and its key gets that run again" {
  set_time_limit(5m)
  with_server(() => {
    (ann, bo, cy) = (on_call(fails_times(:check_health, 3)), engineer("bo"), engineer("cy"))
    first = give_up_past_gate(ann, bo)
    (shown, since) = (all_of(ann, first), checkpoint())
    callers = List.filled_by(10, i => [ann, cy][i % 2].with_header("idempotency-key", "key-{i}"))
    replies = simulate(only: [], () => tasks.map(callers, by => rerun(by, first)))
    expect replies.count(reply => is_conflict(reply, "already_rerun")) == 9

    won = replies.find_where(reply => reply.status() == 201) else panic("one starts a run")
    second = run_again(callers[won], first)
    expect run_id_of(second) == replies[won].int_at("id") and count_runs(ann) == 2
    expect is_conflict(rerun(callers[won], second), "key_reused")
    expect reaches(ann, second, "succeeded") and all_of(ann, first) == shown
    expect since.log_lines().count(line => line.contains("approval_carried")) == 1
  })
}

test "the database refuses a second rerun, even by a statement that's sent straight to it" {
  with_server(() => {
    ann = on_call()
    first = start_run(ann, [gated(step("a"))])
    expect abort(ann, first).status() == 204 and rerun(ann, first).status() == 201
    with db.Db = test_db.of_scene() {
      expect db.execute("update run set rerun_of = 1") fails error.Error {
        cause: :duplicate(_),
        ..,
      }
    }
  })
}

test "whatever fails, a rerun is saved once, with its approvals and its jobs" {
  set_time_limit(10m)
  with_old_database(:before_reruns, [runs_before_reruns], () => {
    ann = engineer("ann")
    (shown, caller) = (all_of(ann, "/runs/1"), ann.with_header("idempotency-key", "tonight"))
    asked = simulate(() => rerun(caller, "/runs/1"))

    // The request may have been cut off, so it's sent again with the same key.
    second = run_again(caller, "/runs/1")
    if asked.end is :status(201) { expect asked.int_at("id") == run_id_of(second) }
    expect_carried_through(ann, "/runs/1", second)
    expect count_runs(ann) == 3 and all_of(ann, "/runs/1") == shown
  })
}

test "a rerun that can't be saved whole logs nothing, and can be asked for again" {
  with_server(() => {
    (ann, bo) = (on_call(fails_times(:check_health, 3)), engineer("bo"))
    first = give_up_past_gate(ann, bo)
    since = checkpoint()
    with_failing_writes(each(Written.all), () => { expect rerun(ann, first).status() == 500 })

    expect count_runs(ann) == 1 and not since.was_logged("info: approval_carried")
    expect_carried_through(ann, first, run_again(ann, first))
  })
}
