// Gates that have a timeout.
import json
import tasks
import server/scenarios { becomes_true, checkpoint, consistently, day, move_clock, wait }
import /src/database
import /src/plans { Step }
import ./helpers/engineers { engineer, signed_in }
import ./helpers/record_check { check_record, steps_with }
import ./helpers/requests {
  approve, expect_rejection, is_conflict, on_call, save_runbook, set_up_host, start_run,
}
import ./helpers/samples {
  counted, doomed, gated, safe_mode, safe_mode_within, step, timed, two_hosts,
}
import ./helpers/setup { go_down_for, hold, with_server }
import ./helpers/views {
  events_of, expect_cause, expect_true_record, expires_at, has_field, reaches, state_of,
  step_statuses, steps_reach, story_of, time_of,
}

with database

// ## Deadlines

test "a timeout is from a millisecond to a week, and needs a gate" {
  with_server(() => {
    ann = engineer("ann")
    steps = safe_mode_within(777)
    usual = json.object().put("title", "Safe mode").put("steps", steps).finish()
    for (timeout_ms, status) in [(0, 400), (1, 201), (604_800_000, 201), (604_800_001, 400)] {
      expect ann.post("/runbooks", usual.replace("777", "{timeout_ms}")).status() == status
    }

    expect ann.get("/runbooks/2").int_at("steps.1.gate_timeout_ms") == 604_800_000

    var stray = safe_mode()
    stray[0].gate_timeout_ms = 1000
    expect_rejection(save_runbook(ann, stray), "timeout_without_gate", `["drain"]`)
    expect ann.get("/runbooks").int_at("items.size") == 2
  })
}

test "a gate expires if nobody answers, counting from when its prerequisite completed" {
  with_server(() => {
    (ann, since) = (on_call(`{"delay_ms":3000}`), checkpoint())
    run = start_run(ann, safe_mode_within(2000))
    expect steps_reach(ann, run, "running waiting waiting")
      and not has_field(ann, run, "expires_at")
    expect reaches(ann, run, "awaiting_approval")
    deadline = expires_at(ann, run, 1)
    expect deadline == time_of(ann, run, :action_succeeded) + 2s
    expect 5s <= deadline - time_of(ann, run, :run_started) < 6s

    expect reaches(ann, run, "rolled_back") and not has_field(ann, run, "expires_at")
    expect step_statuses(ann, run) == "compensated expired canceled"
    cause = expect_cause(ann, run, :gate_expired)
    expect cause.step == "flip" and cause.engineer is none and 0s <= cause.at - deadline < 1s
    expect since.was_logged(`warn: gate_expired run=1 step="flip"`)
    check_record(events_of(ann, run), safe_mode_within(2000), two_hosts, "ann")
  })
}

test "a gate that's approved in time never expires" {
  with_server(() => {
    (ann, bo) = (on_call(`{"delay_ms":3000}`), engineer("bo"))
    run = start_run(ann, safe_mode_within(2000))
    is_early = each(false, true)
    if not is_early {
      expect reaches(ann, run, "awaiting_approval")
      wait(1s)
    }

    expect approve(bo, run, "flip").status() == 204
    expect consistently(5s, () => not has_field(ann, run, "expires_at"))
    expect reaches(ann, run, "succeeded") and not story_of(ann, run).contains("gate_expired")
  })
}

test "a gate with no prerequisite may wait a week from the start, and one with no timeout for good" {
  with_server(() => {
    ann = on_call()
    run = start_run(ann, [timed(step("a"), 604_800_000)])
    patient = start_run(ann, [gated(step("a"))])
    expect expires_at(ann, run, 0) == time_of(ann, run, :run_started) + day * 7
    move_clock(day * 7 - 10s)
    wait(5s)
    later = signed_in("ann")
    expect step_statuses(later, run) == "awaiting_approval"
    wait(7s)
    expect story_of(later, run) == "run_started ann, gate_expired a, run_rolled_back"
    expect step_statuses(later, patient) == "awaiting_approval"
  })
}

test "of two gates whose time is up, the one with the first deadline expires, or in a tie the first" {
  with_server(() => {
    ann = on_call()
    (slow_ms, quick_ms, outage, cause, statuses) = each(
      (4000, 2000, true, "quick", "canceled expired"),
      (1001, 1000, false, "quick", "canceled expired"),
      (1000, 1000, false, "slow", "expired canceled"),
    )
    run = start_run(ann, [timed(step("slow"), slow_ms), timed(step("quick"), quick_ms)])
    if outage { go_down_for(5s) }
    expect reaches(ann, run, "rolled_back")
    expect expect_cause(ann, run, :gate_expired).step == cause
    expect step_statuses(ann, run) == statuses
  })
}

test "the first deadline may be that of the longer timeout" {
  with_server(() => {
    ann = on_call(`{"delay_ms":2000}`)
    drain = Step { ..step("drain"), action: :drain }
    run = start_run(ann, [drain, timed(step("late", ["drain"]), 4000), timed(step("early"), 5000)])
    wait(3500ms)
    go_down_for(5s)
    expect reaches(ann, run, "rolled_back")
    expect expect_cause(ann, run, :gate_expired).step == "early"
  })
}

// ## Races and outages

test "a gate's time goes on while the server is down" {
  with_server(() => {
    (ann, bo) = (on_call(), engineer("bo"))
    run = start_run(ann, safe_mode_within(5000))
    expect reaches(ann, run, "awaiting_approval")
    go_down_for(10s)
    expect is_conflict(approve(bo, run, "flip"), "stopped")
    expect reaches(ann, run, "rolled_back") and not state_of(ann, "web-1").is_drained
    events = events_of(ann, run)
    expect steps_with(events, :gate_expired) == ["flip"]
      and steps_with(events, :approved).is_empty()
  })
}

test "after an outage, an overdue gate expires before any step ends or is tried again" {
  with_server(() => {
    ann = on_call(`{"faults":[{"action":"restart","times":1}]}`)
    set_up_host(ann, "db-1", `{"delay_ms":3000}`)
    is_retrying = each(true, false)
    first = Step { ..counted("a"), host: if is_retrying { "web" } else { "db" } }
    gates = [timed(counted("b"), 5000), timed(Step { ..counted("c"), host: "db" }, 6000)]
    steps: List<Step> = [first, gates[0], gates[1]]
    run = start_run(ann, steps, json.encode(two_hosts))
    doing = if is_retrying { "retrying" } else { "running" }
    expect steps_reach(ann, run, "{doing} awaiting_approval awaiting_approval")
    go_down_for(10s)

    expect reaches(ann, run, "rolled_back")
    expect_true_record(ann, run, steps)
    expect story_of(ann, run).ends_with(
      if is_retrying {
        "action_failed a, gate_expired b, run_rolled_back"
      } else {
        "action_began a, gate_expired b, action_succeeded a, compensation_began a, compensation_succeeded a, run_rolled_back"
      }
    )
  })
}

test "a request that gets its turn after a deadline is too late, though the expiry comes later" {
  with_server(() => {
    (ann, bo) = (on_call(), engineer("bo"))
    run = start_run(ann, [timed(counted("a"), 1000), gated(counted("b"))])
    (path, body) = each(
      ("steps/a/approve", ""),
      ("steps/b/approve", ""),
      ("steps/a/refuse", `{"reason":"No"}`),
      ("abort", `{"reason":"No"}`),
    )
    (_, reply) = tasks.all(
      () => hold("select from run for update"),
      () => {
        wait(200ms)
        bo.post("{run}/{path}", body)
      },
    )

    expect is_conflict(reply, "stopped") and reaches(ann, run, "rolled_back")
    expect story_of(ann, run) == "run_started ann, gate_expired a, run_rolled_back"
  })
}

// If the give-up were the cause, a rerun would keep the approvals of a run that had been stopped.
test "an attempt that waits for its host until after a deadline ends after the expiry" {
  with_server(() => {
    ann = on_call(`{"delay_ms":1000,"faults":[{"action":"check_health","times":1}]}`)
    steps = [doomed([]), timed(counted("a"), 2500)]
    run = start_run(ann, steps)
    wait(900ms)
    hold("select from host for update")
    expect reaches(ann, run, "rolled_back")
    expect story_of(ann, run)
      .ends_with("gate_expired a, action_failed check, gave_up check, run_rolled_back")
    expect_true_record(ann, run, steps)
  })
}

test "an expiry whose job is early by the server's clock waits for its time" {
  with_server(() => {
    ann = on_call()
    steps = [timed(counted("a"), 1000)]
    run = start_run(ann, steps)

    // The clock is set back while the job waits for the run's lock.
    _ = tasks.all(
      () => hold("select from run for update"),
      () => {
        wait(1800ms)
        move_clock(-30s)
      },
    )

    expect consistently(25s, () => step_statuses(ann, run) == "awaiting_approval")
    expect becomes_true(6s, () => step_statuses(ann, run) == "expired")
    expect_true_record(ann, run, steps)
  })
}
