// Which of the old run's approvals a rerun starts with.
import random
import sql
import tasks
import server/db
import server/scenarios { becomes_true, checkpoint, consistently, wait }
import server/test_db
import /src/database
import ./helpers/engineers { accounts_page, admin_of, disable, enable, engineer, id_of, signed_in }
import ./helpers/record_check { check_record, steps_with }
import ./helpers/requests {
  Way, approve, ask_to_stop, is_conflict, on_call, refuse, rerun, run_again, start_run,
}
import ./helpers/samples {
  doomed, fails_times, gated, safe_mode, step, timed, two_hosts, unhealthy,
}
import ./helpers/setup { hold, runs_before_reruns, with_old_database, with_server }
import ./helpers/stories { expect_carried_through, give_up_before_gates, give_up_past_gate }
import ./helpers/views {
  all_of, approvers_of, count_runs, events_of, expect_cause, has_field, reaches, step_statuses,
  steps_reach, story_of,
}

with database

// What a rerun may have to wait for, from first to last.
type Wait = for_old_run | for_new_run | for_record

// ## After a give-up or a stop

test "after a give-up, an approval carries over, and is recorded and logged" {
  with_server(() => {
    (ann, bo) = (on_call(fails_times(:check_health, 3)), engineer("bo"))
    first = give_up_past_gate(ann, bo)
    (shown, since) = (all_of(ann, first), checkpoint())
    expect_carried_through(ann, first, run_again(ann, first))
    expect all_of(ann, first) == shown and not has_field(ann, first, "rerun_of")
    expect since.was_logged(`info: approval_carried run=2 step="flip" engineer="bo"`)
  })
}

test "an approval that was carried is carried again" {
  with_server(() => {
    (ann, bo) = (on_call(fails_times(:check_health, 6)), engineer("bo"))
    second = run_again(engineer("cy"), give_up_past_gate(ann, bo))
    expect reaches(ann, second, "rolled_back") and ann.get(second).text_at("started_by") == "cy"
    expect step_statuses(ann, second) == "compensated compensated gave_up"
    expect_carried_through(ann, second, run_again(ann, second))
  })
}

test "after a stop, no approval carries over" {
  with_server(() => {
    (ann, bo, way) = (on_call(`{"delay_ms":2000}`), engineer("bo"), each(Way.all))
    var steps = safe_mode()
    if way != :by_abort { steps.push(timed(step("c", ["drain"]), 1000)) }
    first = start_run(ann, steps)
    expect becomes_true(1s, () => step_statuses(ann, first).starts_with("running"))
    expect approve(bo, first, "flip").status() == 204
    _ = ask_to_stop(if way == :by_abort { ann } else { bo }, first, way)
    expect reaches(ann, first, "rolled_back")
    _ = expect_cause(ann, first, way.kind)

    second = run_again(ann, first)
    expect becomes_true(
      5s,
      () => step_statuses(ann, second).starts_with("completed awaiting_approval waiting"),
    )
    expect not has_field(ann, second, "approved_by")
    expect not story_of(ann, second).contains("approval_carried")
  })
}

test "whoever reruns a run loses the approvals that they gave it, and can't give them again" {
  with_server(() => {
    (ann, bo, cy) = (on_call(unhealthy), engineer("bo"), engineer("cy"))
    steps = [gated(step("a")), gated(step("b", ["a"])), doomed(["b"])]
    first = start_run(ann, steps)
    expect approve(cy, first, "a").status() == 204 and approve(bo, first, "b").status() == 204
    expect reaches(ann, first, "rolled_back")

    second = run_again(bo, first)
    expect steps_reach(ann, second, "completed awaiting_approval waiting")
    expect approve(bo, second, "b").text_at("code") == "own_run"
    wait(10s)
    expect story_of(ann, second)
      == "run_started bo, approval_carried a cy, action_began a, action_succeeded a"

    expect approve(ann, second, "b").status() == 204 and reaches(ann, second, "rolled_back")
    check_record(events_of(ann, second), steps, two_hosts, "bo")
    third = run_again(ann, second)
    expect steps_reach(ann, third, "completed awaiting_approval waiting")
    expect steps_with(events_of(ann, third), :approval_carried) == ["a"]
  })
}

test "carried approvals are in the steps' order, and stand though never used or their giver then goes" {
  with_server(() => {
    ann = on_call(`{"delay_ms":3000,"faults":[{"action":"check_health","times":1}]}`)
    root = admin_of(["bo"])
    steps = [timed(step("y", ["z"]), 1000), timed(step("z", ["check"]), 1000), doomed([])]
    first = start_run(ann, steps)
    expect approve(root, first, "y").status() == 204
    expect approve(signed_in("bo"), first, "z").status() == 204
    expect reaches(ann, first, "rolled_back")

    second = run_again(ann, first)
    disable(root, "bo")
    expect is_conflict(refuse(root, second, "z"), "already_approved")
    expect consistently(8s, () => not has_field(ann, second, "expires_at"))
    expect reaches(ann, second, "succeeded")
    expect story_of(ann, second)
      .starts_with("run_started ann, approval_carried z bo, approval_carried y root, action_began")
    check_record(events_of(ann, second), steps, two_hosts, "ann")
  })
}

// ## Engineers who are disabled

test "a disabled engineer's approval doesn't carry over, and its gate waits" {
  with_server(() => {
    (ann, bo, cy) = (on_call(fails_times(:drain, 3)), engineer("bo"), engineer("cy"))
    first = give_up_before_gates(ann, bo, cy)
    disable(signed_in("root"), "bo")

    second = run_again(ann, first)
    expect approvers_of(ann, second) == ["-", "-", "cy"]
    expect steps_reach(ann, second, "completed awaiting_approval completed")
    expect story_of(ann, second).starts_with("run_started ann, approval_carried b cy, action_began")
    expect approvers_of(ann, first) == ["-", "bo", "cy"]
  })
}

test "an engineer whom an earlier build disabled loses their approvals too, until they're enabled" {
  bo: Sql = """
    insert into st_member (id, name, login_name, stamp, disabled)
    values ('m' || repeat('0', 32), 'bo', 'bo', '', true)
    """
  with_old_database(:before_reruns, [runs_before_reruns, bo], () => {
    is_enabled = each(false, true)
    if is_enabled { enable(signed_in("root"), "bo") }
    ann = engineer("ann")
    expect approvers_of(ann, run_again(ann, "/runs/1"))[1] == if is_enabled { "bo" } else { "-" }
  })
}

test "an enabled engineer's approvals carry over, but not one that was already left behind" {
  with_server(() => {
    (ann, bo, cy) = (on_call(fails_times(:drain, 6)), engineer("bo"), engineer("cy"))
    root = signed_in("root")
    var run = give_up_before_gates(ann, bo, cy)
    disable(root, "bo")
    is_left_behind = each(true, false)
    if is_left_behind {
      run = run_again(ann, run)
      expect reaches(ann, run, "rolled_back")
    }

    enable(root, "bo")
    expect approvers_of(ann, run_again(ann, run))
      == ["-", if is_left_behind { "-" } else { "bo" }, "cy"]
  })
}

test "a rerun starts with just the approvals of others who aren't disabled, whatever came before" {
  set_time_limit(5m)
  with_server(() => {
    names: [Str] = ["bo", "Cy Ünal", "di@example.com", "ed", "flo", "gus", "root"]
    ann = on_call(`{"delay_ms":3000,"faults":[{"action":"check_health"}]}`)
    root = admin_of(names[..6])
    var clients = names.map(name => signed_in(name))
    gates = List.filled_by(5, i => gated(step("g{i}", ["check"])))
    var run = start_run(ann, [doomed([])] + gates), starter = "ann"
    var expected: List<Text> = List.filled(6, "-"), disabled = Set<Text>()
    var rng = random.new(each(1, 2, 3))
    for _ in 0..6 {
      for i, gate in gates {
        by = rng.below(names.size)
        if expected[i + 1] == "-" and names[by] != starter and not disabled.has(names[by]) {
          expect approve(clients[by], run, gate.name).status() == 204
          expected[i + 1] = names[by]
        }
      }

      // The run keeps what it has.
      chosen = names[rng.below(6)]
      disable(root, chosen)
      disabled.add(chosen)
      forgiven = rng.below(6)
      if disabled.has(names[forgiven]) {
        enable(root, names[forgiven])
        _ = disabled.swap_remove(names[forgiven])
        clients[forgiven] = signed_in(names[forgiven])
      }

      wait(3s)
      expect reaches(ann, run, "rolled_back") and approvers_of(ann, run) == expected

      var by = rng.below(names.size)
      while disabled.has(names[by]) { by += 1 }
      run = run_again(clients[by], run)
      starter = names[by]
      for edit name in expected {
        if name == starter or disabled.has(name) { name = "-" }
      }

      expect approvers_of(ann, run) == expected
      carried = events_of(ann, run).filter(event => event.kind == :approval_carried)
      expect carried.filter_map(event => event.engineer) == expected.filter(name => name != "-")
    }
  })
}

test "the database refuses to let a rerun's list of the disabled differ from the accounts" {
  with_server(() => {
    disable(admin_of(["ann", "bo"]), "bo")
    with db.Db = test_db.of_scene() {
      expect db.execute("delete from disabled_engineer") fails e
        and e.log_tag() == "disabled_are_listed"
    }
  })
}

// ## Races with disabling

// The admin takes Bo's being shut out as settled once they have the reply.
test "no rerun appears with an approval once its giver has been disabled, wherever it's held up" {
  set_time_limit(5m)
  with_server(() => {
    (ann, bo, cy) = (on_call(fails_times(:drain, 3)), engineer("bo"), engineer("cy"))
    (root, first) = (signed_in("root"), give_up_before_gates(ann, bo, cy))
    held_up = each(Wait.all)
    (_, second, runs_by_then) = tasks.all(
      () => hold(match held_up {
        :for_old_run => "select from run for update"
        :for_new_run => "select from runbook for update"
        :for_record => "lock table run_event in share mode"
      }),
      () => {
        wait(200ms)
        run_again(ann, first)
      },
      () => {
        wait(1s)
        disable(root, "bo")
        count_runs(root)
      },
    )

    expect approvers_of(ann, second) == ["-", if runs_by_then == 2 { "bo" } else { "-" }, "cy"]
  })
}

test "when reruns and disablings come at once, each gets its answer" {
  set_time_limit(5m)
  with_server(() => {
    (ann, bo, cy) = (on_call(fails_times(:drain, 6)), engineer("bo"), engineer("cy"))
    (root, di) = (signed_in("root"), engineer("di"))
    runs = List.filled_by(2, _ => give_up_before_gates(ann, bo, cy))
    ids = ["bo", "di"].map(name => id_of(root, name))
    (by_ann, by_di, disablings) = simulate(only: [], () => {
      tasks.all(
        () => rerun(ann, runs[0]).status(),
        () => rerun(di, runs[1]).status(),
        () => tasks.map(ids, id => root.post("/engineers/{id}/disable", "").status()),
      )
    })

    expect by_ann == 201 and disablings == [204, 204]
    expect by_di == if count_runs(ann) == 4 { 201 } else { 401 }
  })
}

test "an engineer who's disabled and enabled at once keeps their approvals just if they're enabled" {
  set_time_limit(5m)
  with_server(() => {
    (ann, bo, cy) = (on_call(fails_times(:drain, 3)), engineer("bo"), engineer("cy"))
    (root, first) = (signed_in("root"), give_up_before_gates(ann, bo, cy))
    id = id_of(root, "bo")
    if each(false, true) { disable(root, "bo") }
    statuses = simulate(only: [], () => {
      tasks.map(["disable", "enable"], verb => root.post("/engineers/{id}/{verb}", "").status())
    })

    expect statuses == [204, 204]
    is_disabled = accounts_page(root).items.any(account => account.disabled)
    expect approvers_of(ann, run_again(ann, first))[1] == if is_disabled { "-" } else { "bo" }
  })
}
