// Setting up hosts, and what actions do to them.
import json
import random
import sql
import tasks
import server/scenarios { count_writes_containing, wait }
import /src/database
import /src/hosts
import /src/names { Name }
import /src/plans { Step }
import /src/simulator
import ./helpers/engineers { engineer, signed_in }
import ./helpers/requests { on_call, post_run, save_runbook, set_up_host, start_run }
import ./helpers/samples {
  action_on, counted, doomed, fails_times, numbered, step, two_hosts, unhealthy,
}
import ./helpers/setup { hold, with_old_database, with_server }
import ./helpers/views { reaches, state_of, step_statuses, time_of }

with database

// What each action should do to its host.
fn apply_to(edit state: hosts.State, action: simulator.Action) {
  match action {
    :drain => state.is_drained = true
    :undrain => state.is_drained = false
    :restart(restart) => state.restarts.increment(restart.process)
    :set(set) => state.settings[set.setting] = set.value
    :unset(unset) => _ = state.settings.swap_remove(unset.setting)
    :check_health => {}
  }
}

// ## Setting up

test "a host is added, and then given a fault" {
  with_server(() => {
    ann = engineer("ann")
    expect ann.get("/hosts/web-1").status() == 404
    set_up_host(ann, "web-1")
    set_up_host(ann, "web-1", `{"faults":[{"action":"drain","times":2}]}`)
    expect ann.get("/hosts/web-1").int_at("behavior.faults.0.times") == 2
    expect ann.get("/hosts").json_at("items") == `[{"name":"web-1"}]`
    expect ann.put("/hosts/web-1", `{"delay_ms":-1}`).status() == 400
  })
}

test "setting up a host again replaces its delay and its faults, and leaves its state alone" {
  with_server(() => {
    ann = on_call(`{"delay_ms":1000,"faults":[{"action":"undrain"}]}`)
    steps = [step("a"), counted("b"), Step { ..step("c"), action: :drain }]
    expect reaches(ann, start_run(ann, steps), "succeeded")

    set_up_host(ann, "web-1", `{"faults":[{"action":"set"}]}`)
    host = ann.get("/hosts/web-1")
    expect host.json_at("behavior") == `{"delay_ms":0,"faults":[{"action":"set"}]}`
    expect host.json_at("state") == `{"is_drained":true,"settings":{"a":"on"},"restarts":{"b":1}}`
  })
}

test "an attempt keeps the delay that it began with, but meets the faults that are there at its end" {
  with_server(() => {
    ann = on_call(`{"delay_ms":3000,"faults":[{"action":"drain"}]}`)
    run = start_run(ann, [Step { ..step("a"), action: :drain, max_attempts: 1 }])
    wait(1s)
    set_up_host(ann, "web-1")
    expect reaches(ann, run, "succeeded")
    took = time_of(ann, run, :action_succeeded) - time_of(ann, run, :action_began)
    expect 3s <= took < 3500ms
  })
}

test "a host that was saved as one row keeps its state and its behavior" {
  saved: Sql = """
    insert into host values ('web-1', '\{
      "state": \{"is_drained": true, "settings": \{"b": "1", "a": "\\"é\\n"}, "restarts": \{"api": 2}},
      "behavior": \{"delay_ms": 5, "faults": [\{"action": "set", "times": 1}]}}'),
      ('web-2', '\{
      "state": \{"is_drained": false, "settings": \{}, "restarts": \{}},
      "behavior": \{"delay_ms": 0, "faults": []}}')
    """
  with_old_database(:one_row_hosts, [saved], () => {
    root = signed_in("root")
    host = root.get("/hosts/web-1")
    expect host.json_at("state")
      == `{"is_drained":true,"settings":{"b":"1","a":"\"é\n"},"restarts":{"api":2}}`
    expect host.json_at("behavior") == `{"delay_ms":5,"faults":[{"action":"set","times":1}]}`
    expect state_of(root, "web-2") == hosts.State {}
  })
}

// ## Actions

test "each action changes its own part of its own host, and only if it succeeds" {
  set_time_limit(2m)
  with_server(() => {
    ann = engineer("ann")
    names: List<Text> = ["web-1", "web-2"]
    for name in names { set_up_host(ann, name) }

    var expected = List.filled(2, hosts.State {}), rng = random.new(each(1, 2, 3))
    for turn in 0..60 {
      (at, kind) = (rng.below(2), simulator.ActionType.all[rng.below(6)])
      action = action_on(numbered(rng.below(2), 1), kind, "'{turn}\" é")
      succeeds = rng.below(4) > 0
      set_up_host(ann, names[at], if succeeds { `{}` } else { fails_times(kind, 1) })

      cast = json.object().put("web", names[at]).finish()
      run = start_run(ann, [Step { ..step("a"), action, max_attempts: 1 }], cast)
      expect reaches(ann, run, if succeeds { "succeeded" } else { "rolled_back" })
      if succeeds { apply_to(edit expected[at], action) }
      expect names.map(name => state_of(ann, name)) == expected
    }
  })
}

test "two faults for one action add up, and are still shown once they're used up" {
  with_server(() => {
    ann = on_call(`{"faults":[{"action":"restart","times":1},{"action":"restart","times":1}]}`)
    run = start_run(ann, [Step { ..counted("a"), max_attempts: 4 }])
    expect reaches(ann, run, "succeeded") and ann.get(run).int_at("steps.0.attempts") == 3
    host = ann.get("/hosts/web-1")
    expect host.json_at("state.restarts") == `{"a":1}`
    expect host.json_at("behavior.faults")
      == `[{"action":"restart","times":0},{"action":"restart","times":0}]`
  })
}

// Nothing limits what runs leave on a host, so work that grew with it would one day fail for good.
test "no action, compensation or set-up writes again what others have left on its host" {
  with_server(() => {
    ann = on_call()
    left: List<Name> = ["left-setting", "left-process"]
    earlier = [step(left[0]), counted(left[1])]
    expect reaches(ann, start_run(ann, earlier), "succeeded")
    writes = left.map(name => count_writes_containing(name))
    expect writes.all(count => count > 0)

    kind = each(simulator.ActionType.all)
    set_up_host(ann, "web-1", fails_times(kind, 1))
    set_up_host(ann, "db-1", unhealthy)
    later = Step { ..step("a"), action: action_on("a", kind), compensation: action_on("b", kind) }
    run = start_run(ann, [later, Step { ..doomed(["a"]), host: "db" }], json.encode(two_hosts))
    expect reaches(ann, run, "rolled_back")
    expect step_statuses(ann, run) == "compensated gave_up"
    expect left.map(name => count_writes_containing(name)) == writes
  })
}

// ## Runs that share a host

test "runs that share a host don't wait for each other" {
  with_server(() => {
    ann = on_call(`{"delay_ms":10000}`)
    runs = [start_run(ann, [step("a")]), start_run(ann, [step("b")])]
    wait(12s)
    for run in runs { expect ann.get(run).text_at("status") == "succeeded" }
  })
}

test "runs that share a host at the same time lose none of each other's actions" {
  with_server(() => {
    ann = on_call()
    id = save_runbook(ann, [counted("a"), counted("b")]).int_at("id")
    runs = simulate(only: [], () => {
      started = tasks.map_index(3, _ => post_run(ann, id).int_at("id"))
      wait(2s)
      started
    })

    for run in runs { expect reaches(ann, "/runs/{run}", "succeeded") }
    host = ann.get("/hosts/web-1")
    expect host.int_at("state.restarts.a") == 3 and host.int_at("state.restarts.b") == 3
  })
}

test "runs that meet a host's fault at the same time each use up one of its failures" {
  with_server(() => {
    ann = on_call(`{"delay_ms":1000,"faults":[{"action":"restart","times":2}]}`)
    id = save_runbook(ann, [Step { ..counted("a"), max_attempts: 1 }]).int_at("id")
    for _ in 0..3 { expect post_run(ann, id).status() == 201 }

    // All three attempts end while the host's row is held, and so queue up for it.
    hold("select from host for update")
    wait(2s)
    expect ann.get("/runs?status=rolled_back").int_at("items.size") == 2
    expect ann.get("/runs?status=succeeded").int_at("items.size") == 1
    expect state_of(ann, "web-1").restarts.get("a") == 1
  })
}
