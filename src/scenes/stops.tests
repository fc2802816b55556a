// Aborting a run and refusing a gate, and what holds for a stop of any kind.
import tasks
import server/scenarios { TestClient, checkpoint, consistently, wait }
import /src/database
import /src/history
import /src/hosts
import /src/plans { Step }
import ./helpers/engineers { engineer, signed_in }
import ./helpers/record_check { check_record }
import ./helpers/requests {
  Way, abort, approve, ask_to_stop, because, is_conflict, on_call, refuse, start_run,
}
import ./helpers/samples { counted, doomed, gated, safe_mode, step, timed, two_hosts }
import ./helpers/setup { go_down_for, runs_before_stops, with_old_database, with_server }
import ./helpers/views {
  events_of, expect_cause, expect_true_record, expires_at, has_field, reaches, state_of,
  step_statuses, steps_reach, story_of,
}

with database

// Ann aborts a run of `safe_mode` that waits at its gate.
fn expect_abort_at_gate(ann: TestClient, run: Str) {
  expect step_statuses(ann, run) == "completed awaiting_approval waiting"
  expect not has_field(ann, run, "cause") and not has_field(ann, run, "expires_at")
  expect state_of(ann, "web-1").is_drained

  since = checkpoint()
  expect abort(ann, run).status() == 204
  expect reaches(ann, run, "rolled_back")
  expect step_statuses(ann, run) == "compensated canceled canceled"
  expect state_of(ann, "web-1") == hosts.State {}
  cause = expect_cause(ann, run, :aborted)
  expect cause.engineer == "ann" and cause.reason == "Wrong host" and cause.step is none
  expect since.was_logged(`warn: aborted run=1 engineer="ann" reason="Wrong host"`)

  expect is_conflict(approve(engineer("bo"), run, "flip"), "stopped")
  expect is_conflict(abort(ann, run), "stopped")
  expect story_of(ann, run).ends_with(
    "action_succeeded drain, aborted ann, compensation_began drain, compensation_succeeded drain, run_rolled_back"
  )
}

fn held_chain(way: Way) -> List<Step> {
  last = counted("c", ["b"])
  [
    counted("a"),
    counted("b", ["a"]),
    if way == :by_expiry { timed(last, 2000) } else { gated(last) },
  ]
}

fn expect_stopped_once(client: TestClient, run: Str, way: Way) {
  expect reaches(client, run, "rolled_back")
  expect_true_record(client, run, held_chain(way))
  _ = expect_cause(client, run, way.kind)
  restarts = client.get("/hosts/web-1").json_at("state.restarts")
  expect restarts == `{"a":1,"b":1,"undo-b":1,"undo-a":1}`
}

// ## Aborting

test "a run that's aborted at its gate is undone, and can't be approved" {
  with_server(() => {
    ann = on_call()
    run = start_run(ann, safe_mode())
    expect reaches(ann, run, "awaiting_approval")
    expect_abort_at_gate(ann, run)
    expect abort(ann, "/runs/2").status() == 404
  })
}

test "a run with nothing to wait for or undo is rolled back at once" {
  with_server(() => {
    ann = on_call()
    run = start_run(ann, [gated(step("a"))])
    expect abort(ann, run).status() == 204
    expect ann.get("/runs?status=rolled_back").int_at("items.size") == 1
    expect story_of(ann, run) == "run_started ann, aborted ann, run_rolled_back"
  })
}

test "an aborted run is undone though its last step succeeds, and one that has succeeded isn't" {
  with_server(() => {
    (ann, bo) = (on_call(`{"delay_ms":2000}`), engineer("bo"))
    run = start_run(ann, safe_mode()[..1])
    expect steps_reach(ann, run, "running") and abort(bo, run).status() == 204
    expect reaches(ann, run, "rolled_back") and not state_of(ann, "web-1").is_drained
    expect story_of(ann, run).ends_with(
      "aborted bo, action_succeeded drain, compensation_began drain, compensation_succeeded drain, run_rolled_back"
    )

    other = start_run(ann, safe_mode()[..1])
    expect reaches(ann, other, "succeeded") and is_conflict(abort(bo, other), "succeeded")
    expect consistently(5s, () => state_of(ann, "web-1").is_drained)
    expect story_of(ann, other).ends_with("action_succeeded drain, run_succeeded")
  })
}

test "of an abort and a give-up, the first is the cause" {
  with_server(() => {
    ann = on_call(`{"delay_ms":2000,"faults":[{"action":"check_health"}]}`)
    run = start_run(ann, [doomed([])])
    expect steps_reach(ann, run, "running") and abort(ann, run).status() == 204
    expect reaches(ann, run, "rolled_back") and step_statuses(ann, run) == "gave_up"
    expect is_conflict(abort(ann, run), "stopped")
    expect expect_cause(ann, run, :aborted).engineer == "ann"
    expect story_of(ann, run)
      .ends_with("aborted ann, action_failed check, gave_up check, run_rolled_back")

    other = start_run(ann, [doomed([])])
    expect reaches(ann, other, "rolled_back") and is_conflict(abort(ann, other), "given_up")
    expect expect_cause(ann, other, :gave_up).step == "check"
  })
}

test "an approval or an abort that's repeated gets 409, even with the same idempotency key" {
  with_server(() => {
    (ann, bo) = (on_call(), engineer("bo"))
    run = start_run(ann, [gated(step("a")), gated(step("b"))])
    approver = bo.with_header("idempotency-key", "one")
    expect approve(approver, run, "a").status() == 204
    expect is_conflict(approve(approver, run, "a"), "already_approved")

    aborter = bo.with_header("idempotency-key", "another")
    expect abort(aborter, run).status() == 204
    expect is_conflict(abort(aborter, run), "stopped")

    events = events_of(ann, run)
    expect events.count(event => event.kind == :approved) == 1
    expect events.count(event => event.kind == :aborted) == 1
  })
}

test "runs that were saved before there were stops have their causes, and can be aborted" {
  with_old_database(:before_stops, [runs_before_stops], () => {
    ann = engineer("ann")
    expect expect_cause(ann, "/runs/2", :gave_up).step == "check"
    expect is_conflict(abort(ann, "/runs/2"), "given_up")
    expect_abort_at_gate(ann, "/runs/1")
  })
}

// ## Refusing a gate

test "a gate is refused before the run reaches it, but not once it's approved" {
  with_server(() => {
    (ann, bo, since) = (on_call(`{"delay_ms":2000}`), engineer("bo"), checkpoint())
    run = start_run(ann, safe_mode())
    expect steps_reach(ann, run, "running waiting waiting")
    own = refuse(ann, run, "flip")
    expect own.status() == 403 and own.text_at("code") == "own_run"
    expect is_conflict(refuse(bo, run, "drain"), "not_gated")
    expect refuse(bo, run, "flip").status() == 204
    expect ann.get(run).text_at("status") == "rolling_back"
    expect step_statuses(ann, run) == "running refused canceled"

    expect reaches(ann, run, "rolled_back")
    expect step_statuses(ann, run) == "compensated refused canceled"
    cause = expect_cause(ann, run, :gate_refused)
    expect cause.engineer == "bo" and cause.step == "flip" and cause.reason == "Peak traffic"
    expect since.was_logged(`gate_refused run=1 step="flip" engineer="bo" reason="Peak traffic"`)
    check_record(events_of(ann, run), safe_mode(), two_hosts, "ann")

    other = start_run(ann, safe_mode())
    expect approve(bo, other, "flip").status() == 204
    expect is_conflict(refuse(bo, other, "flip"), "already_approved")
    expect reaches(ann, other, "succeeded")
  })
}

test "a refusal that's turned down gets the error that an approval does, and records nothing" {
  with_server(() => {
    (ann, bo) = (on_call(`{"delay_ms":2000,"faults":[{"action":"check_health"}]}`), engineer("bo"))
    run = start_run(ann, [doomed([]), gated(step("open", ["check"])), gated(step("shut"))])
    expect approve(bo, run, "open").status() == 204
    expect steps_reach(ann, run, "running waiting awaiting_approval")

    // The check gives up either way.
    first = each("stopped", "given_up")
    if first == "stopped" { expect refuse(bo, run, "shut").status() == 204 }
    expect reaches(ann, run, "rolled_back")
    story = story_of(ann, run)
    for (by, path, name, status, said) in [
      (bo, "/runs/2", "shut", 404, "it wasn't found"),
      (ann, run[..], "other", 404, "it wasn't found"),
      (ann, run[..], "check", 403, "own_run"),
      (bo, run[..], "check", 409, "not_gated"),
      (bo, run[..], "open", 409, "already_approved"),
      (bo, run[..], "shut", 409, first),
    ] {
      reply = refuse(by, path, name)
      expect reply.status() == status
      expect reply.text_at(if status == 404 { "error" } else { "code" }) == said
      expect approve(by, path, name).body == reply.body
    }

    expect story_of(ann, run) == story
  })
}

// ## Reasons

test "a reason has 1 to 500 characters, isn't blank, has no NUL, and is kept as it's written" {
  with_server(() => {
    (ann, root) = (on_call(), signed_in("root"))
    run = start_run(ann, safe_mode())
    expect reaches(ann, run, "awaiting_approval")
    story = story_of(ann, run)
    (by, path, kind) = each(
      (ann, "{run}/abort", history.Kind.aborted),
      (root, "{run}/steps/flip/refuse", history.Kind.gate_refused),
    )
    expect by.post(path, `{}`).status() == 400
    bad: List<Text> = ["", "   ", "\t\n\u{a0}\u{3000}", "a".repeat(501), "a\0"]
    for reason in bad { expect by.post(path, because(reason)).status() == 400 }
    expect reaches(ann, run, "awaiting_approval") and story_of(ann, run) == story

    good: List<Text> = ["x", "é".repeat(500), "🔥".repeat(500), " It's \"wrong\"\n\\ "]
    reason = good[each(0..4)]
    expect by.post(path, because(reason)).status() == 204
    expect expect_cause(ann, run, kind).reason == reason
  })
}

// ## Races and crashes

test "when stops and an approval race, one stop counts, and it's the one that was acknowledged" {
  set_time_limit(5m)
  with_server(() => {
    (ann, bo) = (on_call(), engineer("bo"))
    steps = [counted("a"), timed(counted("b", ["a"]), 2000), gated(counted("c", ["b"]))]
    run = start_run(ann, steps)
    expect reaches(ann, run, "awaiting_approval")
    wait(expires_at(ann, run, 1) - Clock.now() + each(-1s, -20ms, 0s))
    (aborts, refusal, approval) = simulate(only: [], () => {
      tasks.all(
        () => tasks.map([ann, bo], by => abort(by, run)),
        () => refuse(bo, run, "b"),
        () => approve(bo, run, "b"),
      )
    })

    expect reaches(ann, run, "rolled_back")
    expect_true_record(ann, run, steps)
    story = story_of(ann, run)
    is_approved = story.contains("approved b bo")
    for (reply, told, code) in [
      (aborts[0], "aborted ann", "stopped"),
      (aborts[1], "aborted bo", "stopped"),
      (refusal, "gate_refused b bo", if is_approved { "already_approved" } else { "stopped" }),
      (approval, "approved b bo", "stopped"),
    ] {
      expect if story.contains(told) { reply.status() == 204 } else { is_conflict(reply, code) }
    }
  })
}

test "whatever fails, a stop is saved once, and each completed step is undone once" {
  set_time_limit(10m)
  with_server(() => {
    (ann, root, way) = (on_call(), signed_in("root"), each(Way.all))
    run = start_run(ann, held_chain(way))
    expect reaches(ann, run, "awaiting_approval")
    asked = simulate(() => {
      reply = ask_to_stop(root, run, way)
      wait(3s)
      reply
    })

    // The request may have been cut off. One that was acknowledged has been saved.
    if asked is some(first) and ask_to_stop(root, run, way) is some(again) {
      if first.end is :status(204) or again.status() != 204 { expect is_conflict(again, "stopped") }
    }

    expect_stopped_once(ann, run, way)
  })
}

test "a stopped run is undone wherever the server is killed" {
  set_time_limit(5m)
  with_server(() => {
    (ann, root, way) = (on_call(`{"delay_ms":1000}`), signed_in("root"), each(Way.all))
    run = start_run(ann, held_chain(way))
    expect reaches(ann, run, "awaiting_approval")
    if ask_to_stop(root, run, way) is some(reply) { expect reply.status() == 204 }
    expect reaches(ann, run, "rolling_back")
    wait(500ms * each(0..4))
    expect ann.get(run).text_at("status") == "rolling_back"
    go_down_for(0s)
    expect_stopped_once(ann, run, way)
  })
}
