// The log as a whole. The line for each kind of event is tested with its topic.
import json
import server/scenarios { checkpoint }
import /src/database
import ./helpers/engineers { signed_in }
import ./helpers/requests { approve, start_run }
import ./helpers/samples { two_hosts }
import ./helpers/setup { with_server }
import ./helpers/stories { branching, expect_branching_undone, on_call_for_branching }
import ./helpers/views { events_of, reaches }

with database

test "each event after a run's start is logged once, with its run and its step" {
  with_server(() => {
    (ann, root) = (on_call_for_branching(0), signed_in("root"))
    since = checkpoint()
    run = start_run(ann, branching(), json.encode(two_hosts))
    expect reaches(ann, run, "awaiting_approval")
    expect approve(root, run, "c").status() == 204
    expect_branching_undone(ann, run)

    lines = since.log_lines().filter(line => line.contains(" run=1"))
    events = events_of(ann, run)[1..]
    expect lines.size == events.size
    for i, event in events {
      named = event.step.map(name => " step=\"{name}\"") else ""
      expect lines[i].contains(": {event.kind} run=1{named}")
    }
  })
}
