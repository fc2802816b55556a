// Approving gates. Refusing one is in stops.tests, and timeouts are in expiry.tests.
import tasks
import server/scenarios {
  Reply, TestClient, as_user, becomes_true, checkpoint, consistently, kill, set_peer, start, wait,
}
import /src/database
import /src/names { Name }
import ./helpers/engineers { admin_of, disable, engineer, log_in, signed_in }
import ./helpers/requests { approve, on_call, set_up_host, start_run }
import ./helpers/samples { counted, doomed, gated, step }
import ./helpers/setup { hold, with_server }
import ./helpers/views { events_of, expect_true_record, reaches, step_statuses, story_of }

with database

// Expects that the approval of a run's only step was saved with its event and its job, or not at
// all, and that one which was acknowledged was saved.
fn finish_approval(root: TestClient, run: Str, name: Name, reply: Reply) {
  // A request whose client was cut off may still be running, so reading the run can't tell whether
  // it will be saved. A second approval waits for it, and changes nothing if it was.
  again = approve(root, run, name)
  if reply.end is :status(204) or again.status() != 204 {
    expect again.text_at("code") == "already_approved"
  }

  expect reaches(root, run, "succeeded")
  expect story_of(root, run)
    == "run_started ann, approved {name} root, action_began {name}, action_succeeded {name}, run_succeeded"
  expect root.get("/hosts/web-1").int_at("state.restarts.{name}") == 1
}

// ## Approvals

test "a run waits at a gate until a second person approves it" {
  with_server(() => {
    (ann, bo) = (on_call(), engineer("bo"))
    run = start_run(ann, [step("a"), gated(step("b", ["a"]))])
    expect reaches(ann, run, "awaiting_approval")
    expect approve(ann, run, "b").status() == 403
    shouting_ann = as_user("ann").with_login(log_in("ANN", "a long phrase of ann"))
    expect approve(shouting_ann, run, "b").status() == 403
    expect approve(bo, run, "a").text_at("code") == "not_gated"
    expect approve(bo, run, "c").status() == 404
    expect consistently(10s, () => step_statuses(ann, run) == "completed awaiting_approval")

    since = checkpoint()
    expect approve(bo, run, "b").status() == 204
    expect reaches(ann, run, "succeeded")
    expect ann.get(run).text_at("steps.1.approved_by") == "bo"
    expect story_of(ann, run).contains("action_succeeded a, approved b bo, action_began b")
    expect since.was_logged(`info: approved run=1 step="b" engineer="bo"`)
  })
}

test "an admin can't approve their own run either" {
  with_server(() => {
    root = signed_in("root")
    set_up_host(root, "web-1")
    expect approve(root, start_run(root, [gated(step("a"))]), "a").text_at("code") == "own_run"
  })
}

test "an approval stands, and a run goes on, once their engineers' accounts are disabled" {
  with_server(() => {
    root = admin_of(["ann", "bo"])
    (ann, bo) = (signed_in("ann"), signed_in("bo"))
    set_up_host(ann, "web-1", `{"delay_ms":10000}`)
    run = start_run(ann, [step("a"), gated(step("b", ["a"])), gated(step("c", ["b"]))])
    expect approve(bo, run, "b").status() == 204

    for name in ["ann", "bo"] { disable(root, name) }
    expect step_statuses(root, run) == "running waiting waiting"
    expect reaches(root, run, "awaiting_approval")
    expect step_statuses(root, run) == "completed completed awaiting_approval"
    expect root.get(run).text_at("steps.1.approved_by") == "bo"

    expect approve(bo, run, "c").status() == 401
    expect approve(root, run, "c").status() == 204
    expect reaches(root, run, "succeeded")
    expect story_of(root, run).starts_with("run_started ann")
    expect story_of(root, run).contains("approved b bo")
  })
}

// ## Races and crashes

test "when several approve at once, each gate gets one approval and its step runs once" {
  with_server(() => {
    (ann, approvers) = (on_call(), [engineer("bo"), engineer("cy")])
    run = start_run(ann, [gated(step("a")), gated(step("b"))])
    statuses = simulate(only: [], () => {
      tasks.map_index(4, i => approve(approvers[i % 2], run, ["a", "b"][i / 2]).status())
    })

    expect statuses[..2].sorted() == [204, 409] and statuses[2..].sorted() == [204, 409]
    expect reaches(ann, run, "succeeded")
    events = events_of(ann, run)
    expect events.count(event => event.kind == :approved) == 2
    expect events.count(event => event.kind == :action_succeeded) == 2
  })
}

test "an approval that races a give-up comes wholly before it, or is rejected" {
  with_server(() => {
    (ann, root) =
      (on_call(`{"delay_ms":1000,"faults":[{"action":"check_health"}]}`), signed_in("root"))
    steps = [doomed([]), gated(counted("a"))]
    run = start_run(ann, steps)
    expect becomes_true(2s, () => step_statuses(ann, run) == "running awaiting_approval")

    // The check ends, and joins the queue, between these two times.
    is_first = each(true, false)
    (_, reply) = tasks.all(
      () => hold("select from run for update"),
      () => {
        wait(if is_first { 200ms } else { 1800ms })
        expect step_statuses(ann, run) == "running awaiting_approval"
        approve(root, run, "a")
      },
    )

    expect if is_first { reply.status() == 204 } else { reply.text_at("code") == "given_up" }
    wait(5s)
    expect step_statuses(ann, run) == "gave_up canceled"
    expect_true_record(ann, run, steps)
    expect story_of(ann, run).contains("approved a root") == is_first
  })
}

test "whatever fails, an approval is saved whole or not at all" {
  set_time_limit(10m)
  with_server(() => {
    (ann, root) = (on_call(), signed_in("root"))
    run = start_run(ann, [gated(counted("a"))])
    finish_approval(root, run, "a", simulate(() => approve(root, run, "a")))
  })
}

test "an approval is saved whole or not at all, wherever a crash cuts it off" {
  set_time_limit(5m)
  with_server(() => {
    (ann, root) = (on_call(), signed_in("root"))

    // Each round trip to the database takes 100 ms, and each kill comes 50 ms later than the last.
    var cut_off = 0
    loop {
      name: Name = "s{cut_off}"
      run = start_run(ann, [gated(counted(name))])
      set_peer("sql", :slow(100ms))
      (reply, _) = tasks.all(
        () => approve(root, run, name),
        () => {
          wait(50ms * (cut_off + 1))
          kill()
        },
      )

      set_peer("sql", :ok)
      start([])
      finish_approval(root, run, name, reply)
      if reply.end is :status(204) { break }
      cut_off += 1
    }

    expect cut_off >= 10
  })
}
