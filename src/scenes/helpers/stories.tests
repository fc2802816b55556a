// Runs that the scenes of several topics play out, and what has to come of them.
import server/scenarios { TestClient }
import /src/plans { Step }
import ./record_check { check_record, steps_with }
import ./requests { approve, on_call, run_id_of, set_up_host, start_run }
import ./samples { counted, doomed, gated, safe_mode, step, two_hosts }
import ./views { events_of, expect_cause, expect_true_record, reaches, story_of }

// ## Runs to rerun

// Ann starts `safe_mode` on a host that fails its next health checks, and Bo approves its gate.
pub fn give_up_past_gate(ann: TestClient, bo: TestClient) -> Text {
  run = start_run(ann, safe_mode())
  expect approve(bo, run, "flip").status() == 204 and reaches(ann, run, "rolled_back")
  expect expect_cause(ann, run, :gave_up).step == "check"
  run
}

// Expects that Ann's rerun of `first` has gone through on Bo's approval, with no further request.
pub fn expect_carried_through(client: TestClient, first: Str, second: Str) {
  expect reaches(client, second, "succeeded")
  run = client.get(second)
  expect run.int_at("rerun_of") == run_id_of(first) and run.text_at("steps.1.approved_by") == "bo"
  for i in 0..3 { expect run.int_at("steps.{i}.attempts") == 1 }
  expect story_of(client, second)
    .starts_with("run_started ann, approval_carried flip bo, action_began drain")
  expect steps_with(events_of(client, second), :approved).is_empty()
  check_record(events_of(client, second), safe_mode(), two_hosts, "ann")
  expect client.get("/hosts/web-1").json_at("state")
    == `{"is_drained":true,"settings":{"mode":"safe"},"restarts":{}}`
}

// Ann starts a run on a host that fails its next drains. Bo approves `a`, and Cy `b`.
pub fn give_up_before_gates(ann: TestClient, bo: TestClient, cy: TestClient) -> Text {
  drain = Step { ..step("drain"), action: :drain }
  run = start_run(ann, [drain, gated(step("a", ["drain"])), gated(step("b", ["drain"]))])
  expect approve(bo, run, "a").status() == 204 and approve(cy, run, "b").status() == 204
  expect reaches(ann, run, "rolled_back")
  run
}

// ## A run with a gate, retries and steps side by side

// a and b run side by side. The first attempt at a fails, as does the first to undo b. c needs both
// and has a gate, and the check that follows it gives up.
pub fn branching() -> List<Step> {
  b = Step { ..counted("b"), host: "db", action: :drain }
  [counted("a"), b, gated(counted("c", ["a", "b"])), doomed(["c"])]
}

// Returns Ann, who has set up the hosts for `branching`.
pub fn on_call_for_branching(delay_ms: Int) -> TestClient {
  fails_once = `{"action":"restart","times":1}`
  ann = on_call(
    "\{\"delay_ms\":{delay_ms},\"faults\":[{fails_once},\{\"action\":\"check_health\"}]}"
  )
  set_up_host(ann, "db-1", "\{\"delay_ms\":{delay_ms},\"faults\":[{fails_once}]}")
  ann
}

pub fn expect_branching_undone(client: TestClient, run: Str) {
  expect reaches(client, run, "rolled_back")
  expect_true_record(client, run, branching())
  events = events_of(client, run)
  expect steps_with(events, :approved) == ["c"]
  expect steps_with(events, :action_failed) == ["a", "check"]
  expect steps_with(events, :compensation_failed) == ["b"]
  expect steps_with(events, :compensation_succeeded).sorted() == ["a", "b", "c"]
}
