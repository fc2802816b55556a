// A run's record, and the cause that's taken from it.
import error
import json
import server/db
import server/scenarios { checkpoint }
import server/test_db
import /src/database
import /src/plans { Step }
import ./helpers/record_check { steps_with }
import ./helpers/requests { on_call, set_up_host, start_run }
import ./helpers/samples { doomed, step, two_hosts, unhealthy }
import ./helpers/setup { with_server }
import ./helpers/views { events_of, expect_cause, has_field, reaches, story_of }

with database

test "each attempt is recorded with its host and its times, and logged" {
  with_server(() => {
    ann = on_call(`{"delay_ms":10000,"faults":[{"action":"set","times":1}]}`)
    since = checkpoint()
    run = start_run(ann, [step("a")])
    expect reaches(ann, run, "succeeded")
    expect story_of(ann, run)
      == "run_started ann, action_began a, action_failed a, action_began a, action_succeeded a, run_succeeded"

    [_, _, _, began, ended, _] = events_of(ann, run) else panic("there are six")
    expect ended.host == "web-1" and ended.action == :set and ended.attempt == 2
    expect 10s <= ended.at - began.at < 12s
    expect since.was_logged(`warn: action_failed run=1 step="a" host="web-1" action=set attempt=1`)
    expect ann.get("/runs/2/events").status() == 404
  })
}

test "a give-up is recorded and logged" {
  with_server(() => {
    ann = on_call(`{"faults":[{"action":"set"}]}`)
    since = checkpoint()
    run = start_run(ann, [Step { ..step("a"), max_attempts: 1 }])
    expect reaches(ann, run, "rolled_back")
    expect story_of(ann, run).ends_with("action_failed a, gave_up a, run_rolled_back")
    expect since.was_logged(`error: gave_up run=1 step="a"`)
  })
}

test "a rollback's cause is its run's first give-up, and other runs have none" {
  with_server(() => {
    ann = on_call(unhealthy)
    set_up_host(ann, "db-1", `{"delay_ms":10000,"faults":[{"action":"check_health"}]}`)
    expect reaches(ann, start_run(ann, [doomed([])]), "rolled_back")

    steps = [Step { ..doomed([]), name: "slow", host: "db" }, doomed([])]
    run = start_run(ann, steps, json.encode(two_hosts))
    for status in ["rolling_back", "rolled_back"] {
      expect reaches(ann, run, status)
      expect expect_cause(ann, run, :gave_up).step == "check"
    }

    expect steps_with(events_of(ann, run), :gave_up) == ["check", "slow"]
    fine = start_run(ann, [step("a")])
    expect reaches(ann, fine, "succeeded") and not has_field(ann, fine, "cause")
  })
}

test "the record can't be changed, even by a statement that's sent straight to the database" {
  with_server(() => {
    ann = on_call()
    run = start_run(ann, [step("a")])
    expect reaches(ann, run, "succeeded")
    recorded = events_of(ann, run)
    with db.Db = test_db.of_scene() {
      expect db.execute("update run_event set engineer = 'bo'") fails e
        and e.log_tag() == "events_never_change"
      expect db.execute("delete from run_event where kind = 'action_began'") fails e
        and e.log_tag() == "events_are_kept"
      expect db.execute("delete from run") fails error.Error { cause: :foreign_key(_), .. }
      expect db.execute("truncate run_event") fails _
    }

    expect recorded.size == 4 and events_of(ann, run) == recorded
  })
}
