// Starting a run, carrying out its steps, and undoing them after a give-up.
import json
import server/scenarios { becomes_true, checkpoint, wait }
import /src/database
import /src/history
import /src/names { Name }
import /src/plans { Step }
import ./helpers/engineers { engineer }
import ./helpers/record_check { steps_with }
import ./helpers/requests {
  expect_rejection, on_call, post_run, save_runbook, set_up_host, start_run,
}
import ./helpers/samples { doomed, gated, numbered, step, undoable, unhealthy }
import ./helpers/setup { with_server }
import ./helpers/views { events_of, reaches, step_statuses }

with database

// The whole seconds from each event of the kind `failed` to the next one.
fn waits_after(events: [history.Event], failed: history.Kind) -> List<Int> {
  var waits = List<Int>()
  for i, event in events {
    if event.kind == failed { waits.push((events[i + 1].at - event.at).seconds()) }
  }

  waits
}

// ## Starting

test "a run needs a runbook, and a host for each of its roles" {
  with_server(() => {
    ann = on_call()
    id = save_runbook(ann, [step("a")]).int_at("id")
    expect post_run(ann, id + 1).text_at("code") == "unknown_runbook"
    expect_rejection(post_run(ann, id, `{}`), "missing_role", `["web"]`)
    expect_rejection(post_run(ann, id, `{"web":"web-1","db":"web-1"}`), "unknown_role", `["db"]`)
    expect_rejection(post_run(ann, id, `{"web":"web-2"}`), "unknown_host", `["web-2"]`)
    expect ann.get("/runs").int_at("items.size") == 0
  })
}

test "a missing role is reported before an unknown role, and that before an unknown host" {
  with_server(() => {
    ann = on_call()
    set_up_host(ann, "db-1")
    id = save_runbook(ann, [step("a"), Step { ..step("b"), host: "db" }]).int_at("id")
    for (cast, code, names) in [
      (`{"web":"nope","lb":"web-1"}`, "missing_role", `["db"]`),
      (`{"web":"nope","lb":"web-1","db":"db-1"}`, "unknown_role", `["lb"]`),
      (`{"web":"nope","db":"db-1"}`, "unknown_host", `["nope"]`),
    ] {
      expect_rejection(post_run(ann, id, cast), code, names)
    }
  })
}

test "a run is started with 500 roles, though they and their hosts have the longest names" {
  with_server(() => {
    (ann, host) = (engineer("ann"), numbered(1, 64))
    set_up_host(ann, host)
    steps = List.filled_by(500, i => gated(Step { ..step("s{i}"), host: numbered(i, 64) }))
    cast = Map.of(steps, each => (Text(each.host), Text(host)))
    expect post_run(ann, save_runbook(ann, steps).int_at("id"), json.encode(cast)).status() == 201
  })
}

// This goes by the limits as they are, so it fails if one is raised and another isn't.
test "whatever runbook is saved can be started, on whatever hosts" {
  set_time_limit(2m)
  var longest = 1
  while Name.of("a".repeat(longest + 1)) is not none { longest += 1 }

  with_server(() => {
    (ann, host) = (engineer("ann"), numbered(1, each(1, longest)))
    set_up_host(ann, host)
    (roles, role_size) = (each(1, plans.max_steps), each(1, longest))
    steps = List.filled_by(roles, i => gated(Step { ..step("s{i}"), host: numbered(i, role_size) }))
    cast = json.encode(Map.of(steps, one => (Text(one.host), Text(host))))
    written = if each(false, true) { json.pretty(cast, "        ") } else { cast }
    expect post_run(ann, save_runbook(ann, steps).int_at("id"), written).status() == 201
  })
}

// ## Steps and their attempts

test "steps run side by side on the run's hosts, each once its prerequisites have completed" {
  with_server(() => {
    ann = on_call(`{"delay_ms":10000}`)
    set_up_host(ann, "db-7")
    steps = [step("a"), step("b"), Step { ..step("c", ["a", "b"]), host: "db" }]
    run = start_run(ann, steps, `{"web":"web-1","db":"db-7"}`)
    wait(8s)
    expect step_statuses(ann, run) == "running running waiting"
    expect ann.get("/hosts/db-7").json_at("state.settings") == `{}`

    wait(5s)
    expect step_statuses(ann, run) == "completed completed completed"
    expect ann.get("/hosts/db-7").json_at("state.settings") == `{"c":"on"}`
    expect ann.get("/runs?status=succeeded").text_at("items.0.started_by") == "ann"
    expect ann.get("/runs?status=running").int_at("items.size") == 0
  })
}

test "a step is retried until it succeeds, or has had all its attempts" {
  with_server(() => {
    ann = on_call(`{"faults":[{"action":"set","times":2},{"action":"drain"}]}`)
    run = start_run(ann, [step("a"), Step { ..step("b", ["a"]), action: :drain }, step("c", ["b"])])
    expect becomes_true(5s, () => step_statuses(ann, run) == "retrying waiting waiting")
    expect reaches(ann, run, "rolled_back")
    expect step_statuses(ann, run) == "completed gave_up canceled"
    for i in 0..2 { expect ann.get(run).int_at("steps.{i}.attempts") == 3 }
  })
}

test "the waits between attempts are 1, 2, 5 and 15 seconds, and then a minute each" {
  with_server(() => {
    ann = on_call(
      `{"faults":[{"action":"set","times":6},{"action":"unset","times":6},{"action":"drain"}]}`
    )
    patient = Step { ..undoable(step("a")), max_attempts: 7 }
    run = start_run(ann, [patient, Step { ..doomed(["a"]), action: :drain }])
    wait(5m)
    expect reaches(ann, run, "rolled_back")

    events = events_of(ann, run).filter(event => event.step == "a")
    expect waits_after(events, :action_failed) == [1, 2, 5, 15, 60, 60]
    expect waits_after(events, :compensation_failed) == [1, 2, 5, 15, 60, 60]
  })
}

// ## Compensations

test "a give-up undoes the completed steps, last first, and leaves the hosts as they were" {
  with_server(() => {
    (ann, since) = (on_call(unhealthy), checkpoint())
    set_up_host(ann, "db-1", `{"delay_ms":5000}`)
    slow = Step { ..undoable(step("slow")), host: "db" }
    steps = [
      slow,
      undoable(step("a")),
      undoable(step("b", ["a"])),
      doomed(["b"]),
      step("z", ["slow"]),
    ]
    run = start_run(ann, steps, `{"web":"web-1","db":"db-1"}`)
    expect reaches(ann, run, "rolled_back")

    events = events_of(ann, run)
    expect steps_with(events, :action_succeeded) == ["a", "b", "slow"]
    expect steps_with(events, :compensation_succeeded) == ["slow", "b", "a"]
    expect step_statuses(ann, run) == "compensated compensated compensated gave_up canceled"
    for host in ["web-1", "db-1"] {
      expect ann.get("/hosts/{host}").json_at("state.settings") == `{}`
    }

    expect since.was_logged(`compensation_succeeded run=1 step="a" host="web-1" action=unset`)
  })
}

test "a compensation that fails is retried until its host is mended" {
  with_server(() => {
    ann = on_call(`{"faults":[{"action":"check_health"},{"action":"unset"}]}`)
    run = start_run(ann, [undoable(step("a")), undoable(step("b", ["a"])), doomed(["b"])])
    wait(40s)
    expect step_statuses(ann, run) == "completed compensating gave_up"
    expect steps_with(events_of(ann, run), :compensation_failed) == ["b", "b", "b", "b", "b"]

    set_up_host(ann, "web-1")
    expect reaches(ann, run, "rolled_back")
    expect steps_with(events_of(ann, run), :compensation_succeeded) == ["b", "a"]
  })
}
