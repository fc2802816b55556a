// Requests that change hosts, runbooks and runs. A run is known by its path, such as "/runs/1".
import json
import server/scenarios { Reply, TestClient }
import /src/history
import /src/plans { Step }
import ./engineers { engineer }

pub fn set_up_host(by: TestClient, name: Str, behavior: Str = `{}`) {
  expect by.put("/hosts/{name}", behavior).status() == 204
}

// Returns an engineer, who has set up the host web-1.
pub fn on_call(behavior: Str = `{}`) -> TestClient {
  ann = engineer("ann")
  set_up_host(ann, "web-1", behavior)
  ann
}

pub fn save_runbook(by: TestClient, steps: [Step], title: Str = "Restore the site") -> Reply {
  by.post("/runbooks", json.object().put("title", title).put("steps", steps).finish())
}

pub fn post_run(by: TestClient, runbook_id: Int, cast: Str = `{"web":"web-1"}`) -> Reply {
  by.post("/runs", "\{\"runbook_id\":{runbook_id},\"hosts\":{cast}}")
}

// Returns the run's path.
pub fn start_run(by: TestClient, steps: [Step], cast: Str = `{"web":"web-1"}`) -> Text {
  "/runs/{post_run(by, save_runbook(by, steps).int_at("id"), cast).int_at("id")}"
}

pub fn run_id_of(run: Str) -> Int {
  run.trim_prefix("/runs/").to_int() else panic("it's a run's path")
}

pub fn approve(by: TestClient, run: Str, name: Str) -> Reply {
  by.post("{run}/steps/{name}/approve", "")
}

pub fn because(reason: Str) -> Text { json.object().put("reason", reason).finish() }

pub fn abort(by: TestClient, run: Str, reason: Str = "Wrong host") -> Reply {
  by.post("{run}/abort", because(reason))
}

pub fn refuse(by: TestClient, run: Str, name: Str, reason: Str = "Peak traffic") -> Reply {
  by.post("{run}/steps/{name}/refuse", because(reason))
}

// Each way to stop a run, with the event that it records.
pub table Way | kind: history.Kind {
  by_abort    | :aborted
  by_refusal  | :gate_refused
  by_expiry   | :gate_expired
}

// The gate that's refused is `c`. An expiry takes no request.
pub fn ask_to_stop(by: TestClient, run: Str, way: Way) -> Reply? {
  match way {
    :by_abort => abort(by, run)
    :by_refusal => refuse(by, run, "c")
    :by_expiry => none
  }
}

pub fn rerun(by: TestClient, run: Str) -> Reply { by.post("{run}/rerun", "") }

// Returns the new run's path.
pub fn run_again(by: TestClient, run: Str) -> Text {
  reply = rerun(by, run)
  expect reply.status() == 201
  "/runs/{reply.int_at("id")}"
}

// ## Their errors

pub fn is_conflict(reply: Reply, code: Str) -> Bool {
  reply.status() == 409 and reply.text_at("code") == code
}

// Expects a 422, with this code and this JSON list of names.
pub fn expect_rejection(reply: Reply, code: Str, names: Str) {
  expect reply.status() == 422 and reply.text_at("code") == code
  expect reply.json_at("names") == names
}
