// The log as a whole. The line for each kind of event is tested with its topic.
import json
import server/scenarios { checkpoint }
import /src/database
import ./helpers/engineers { engineer, signed_in }
import ./helpers/requests { abort, approve, on_call, run_again, start_run }
import ./helpers/samples { doomed, gated, step, two_hosts }
import ./helpers/setup { with_server }
import ./helpers/stories { branching, expect_branching_undone, on_call_for_branching }
import ./helpers/views { events_of, reaches }

with database

test "each event after a run's start is logged once, with its run and its step" {
  with_server(() => {
    (ann, root) = (on_call_for_branching(0), signed_in("root"))
    since = checkpoint()
    run = start_run(ann, branching(), json.encode(two_hosts))
    expect reaches(ann, run, "awaiting_approval")
    expect approve(root, run, "c").status() == 204
    expect_branching_undone(ann, run)

    lines = since.log_lines().filter(line => line.contains(" run=1"))
    events = events_of(ann, run)[1..]
    expect lines.size == events.size
    for i, event in events {
      named = event.step.map(name => " step=\"{name}\"") else ""
      expect lines[i].contains(": {event.kind} run=1{named}")
    }
  })
}

test "an approval and a carried one are logged alike, and a reason stays on its line" {
  with_server(() => {
    ann = on_call(`{"delay_ms":2000,"faults":[{"action":"check_health"}]}`)
    (bo, since) = (engineer("Bo Ünal"), checkpoint())
    first = start_run(ann, [doomed([]), gated(step("a", ["check"]))])
    expect approve(bo, first, "a").status() == 204 and reaches(ann, first, "rolled_back")
    _ = run_again(ann, first)
    expect abort(ann, start_run(ann, [gated(step("a"))]), "One\n\"two\"").status() == 204

    lines = since.log_lines()
    expect lines.has(`info: approved run=1 step="a" engineer="Bo Ünal"`)
    expect lines.has(`info: approval_carried run=2 step="a" engineer="Bo Ünal"`)
    expect lines.has(`warn: aborted run=3 engineer="ann" reason="One\x0a\x22two\x22"`)
  })
}

test "a reason is cut off at 1,000 bytes, before it's escaped" {
  with_server(() => {
    (ann, since) = (on_call(), checkpoint())
    reason = "\"".repeat(200) + "🔥".repeat(300)
    expect abort(ann, start_run(ann, [gated(step("a"))]), reason).status() == 204

    shown = `\x22`.repeat(200) + "🔥".repeat(200)
    expect since.log_lines().filter(line => line.contains("aborted"))
      == ["warn: aborted run=1 engineer=\"ann\" reason=\"{shown}...\""]
  })
}
