// Who may call each route, and that no request breaks the server.
import json
import server/access_test { Customer }
import server/request_search
import server/scenarios { anonymous, as_user }
import server/test_db
import /src/database
import /src/plans { Step }
import ./helpers/engineers { add_account, disable, engineer, signed_in }
import ./helpers/requests {
  abort, approve, on_call, post_run, refuse, rerun, run_id_of, save_runbook, set_up_host, start_run,
}
import ./helpers/samples { gated, step, timed, two_hosts, unhealthy }
import ./helpers/setup { with_server }

with database

// Engineers share everything, so this tests their roles. A run waits at a gate for one of them.
fn set_up_team(name: Str) -> Customer {
  root = signed_in("root")
  (starter, second) = (engineer("{name}-starter"), engineer("{name}-second"))
  leaver = "{name}-leaver"
  expect add_account(root, leaver).status() == 201
  change =
    json.object().put("old_password", "a long phrase of {leaver}").put("password", "their own")
  disabled = as_user(leaver).with_login(signed_in(leaver).post("/password", change.finish()))
  disable(root, leaver)

  for host in two_hosts.values() { set_up_host(starter, host) }
  steps = [gated(step("a")), timed(Step { ..step("b"), host: "db" }, 604_800_000)]
  run = start_run(starter, steps, json.encode(two_hosts))
  expect approve(second, run, "a").status() == 204
  expect refuse(second, start_run(starter, steps, json.encode(two_hosts)), "b").status() == 204
  aborted = start_run(starter, steps, json.encode(two_hosts))
  expect abort(second, aborted).status() == 204
  expect rerun(starter, aborted).status() == 201
  Customer {
    people: [second, starter],
    staff: [root],
    staff_only: ["/engineers/*"],
    refused: [(disabled, "/* except /login /healthz")],
    never_changes: [
      ([starter], "select id from run_event where kind = 'approved' and run_id = {run_id_of(run)}"),
      ([starter], "select id from run_event where kind = 'gate_refused'"),
      ([second, starter], "select id, name, role from st_member"),
    ],
    never_sees: [([second, starter, root], "select stamp from st_member")],
  }
}

test "a stranger can neither see nor do anything" {
  with_server(() => {
    run = start_run(on_call(), [gated(step("a"))])
    for path in [
      "/engineers",
      "/hosts",
      "/hosts/web-1",
      "/runbooks",
      "/runbooks/1",
      "/runs",
      "{run}",
      "{run}/events",
    ] {
      expect anonymous().get(path).status() == 401
    }

    expect anonymous().put("/hosts/web-1", unhealthy).status() == 401
    expect save_runbook(anonymous(), [step("a")]).status() == 401
    expect post_run(anonymous(), 1).status() == 401
    expect approve(anonymous(), run, "a").status() == 401
    expect refuse(anonymous(), run, "a").status() == 401
    expect abort(anonymous(), run).status() == 401
    expect rerun(anonymous(), run).status() == 401
  })
}

test "each route keeps to its roles" {
  set_time_limit(5m)
  access_test.run(with_server, set_up_team, [:shared("/*")], read_rows: test_db.rows)
}

test "no request panics or gets a 500" (seed: request_search.Seed) {
  set_time_limit(5m)
  request_search.run(with_server, seed, set_up_team, requests: 150)
}
