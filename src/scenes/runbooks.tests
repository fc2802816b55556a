// Saving runbooks, and their limits.
import json
import /src/database
import /src/plans { Step }
import ./helpers/engineers { engineer }
import ./helpers/requests { expect_rejection, save_runbook }
import ./helpers/samples { action_on, step }
import ./helpers/setup { with_server }

with database

test "a runbook is saved, and shown with its steps in running order" {
  with_server(() => {
    ann = engineer("ann")
    id = save_runbook(ann, [step("b", ["a"]), step("a")]).int_at("id")
    shown = engineer("bo").get("/runbooks/{id}")
    expect shown.json_at("steps") == json.encode([step("a"), step("b", ["a"])])
    expect shown.text_at("saved_by") == "ann"
    expect ann.get("/runbooks").text_at("items.0.title") == "Restore the site"
    expect ann.get("/runbooks/{id + 1}").status() == 404
  })
}

test "a runbook that can't be run isn't saved, and the error names the steps at fault" {
  with_server(() => {
    ann = engineer("ann")
    cyclic = [step("a"), step("b", ["a", "d"]), step("c", ["b"]), step("d", ["c"])]
    expect_rejection(save_runbook(ann, cyclic), "cycle", `["b","d","c"]`)
    expect_rejection(save_runbook(ann, [step("a", ["b"])]), "unknown_step", `["b"]`)
    expect_rejection(save_runbook(ann, [step("a"), step("a")]), "repeated_name", `["a"]`)
    expect save_runbook(ann, []).status() == 400
    expect ann.get("/runbooks").int_at("items.size") == 0
  })
}

test "a repeated name is reported before an unknown step, and that before a cycle" {
  with_server(() => {
    ann = engineer("ann")
    steps = [step("a", ["b"]), step("b", ["a"]), step("c", ["z"]), step("a")]
    expect_rejection(save_runbook(ann, steps), "repeated_name", `["a"]`)
    expect_rejection(save_runbook(ann, steps[..3]), "unknown_step", `["z"]`)
  })
}

// The database can't keep one in a host's setting, so its step would never end.
test "a runbook that would set a value with a NUL isn't saved" {
  with_server(() => {
    with_nul = Step { ..step("a"), action: action_on("a", :set, "\0") }
    expect save_runbook(engineer("ann"), [with_nul]).status() == 400
  })
}

test "a saved runbook can't be edited or deleted" {
  with_server(() => {
    ann = engineer("ann")
    runbook = "/runbooks/{save_runbook(ann, [step("a")]).int_at("id")}"
    expect ann.call(each("PUT", "PATCH", "POST", "DELETE"), runbook, `{}`).status() == 405
  })
}

test "a step has 1 to 1,000 attempts, a delay is at most an hour, and a runbook at most 256 KiB" {
  with_server(() => {
    ann = engineer("ann")
    usual = `{"title":"Drain","steps":[{"name":"a","host":"web","action":{"type":"drain"},"max_attempts":3}]}`
    for (attempts, status) in [(0, 400), (1, 201), (1_000, 201), (1_001, 400)] {
      expect ann.post("/runbooks", usual.replace("3", "{attempts}")).status() == status
    }

    expect ann.post("/runbooks", usual.pad_end(256 * 1024)).status() == 201
    expect ann.post("/runbooks", usual.pad_end(256 * 1024 + 1)).status() == 413
    expect ann.put("/hosts/web-1", `{"delay_ms":3600000}`).status() == 204
    expect ann.put("/hosts/web-1", `{"delay_ms":3600001}`).status() == 400
  })
}

test "a title has 1 to 200 characters" {
  with_server(() => {
    ann = engineer("ann")
    expect save_runbook(ann, [step("a")], "").status() == 400
    expect save_runbook(ann, [step("a")], "é".repeat(201)).status() == 400
    expect save_runbook(ann, [step("a")], "x").status() == 201
    expect save_runbook(ann, [step("a")], "é".repeat(200)).status() == 201
  })
}
