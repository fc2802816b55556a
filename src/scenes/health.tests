// The health check, which follows the database.
import tasks
import server/scenarios { anonymous, consistently, set_peer, wait }
import /src/database
import ./helpers/engineers { signed_in }
import ./helpers/requests { approve, on_call, start_run }
import ./helpers/samples { gated, step }
import ./helpers/setup { hold, with_server }

with database

fn health() -> Int { anonymous().get("/healthz").status() }

// Expects this status five seconds from now, whether or not anyone asks meanwhile.
fn expect_health_soon(status: Int, is_watched: Bool) {
  _ = tasks.map_index(6, second => {
    wait(1s * second)
    asked_at = Clock.now()
    if second == 5 { expect health() == status } else if is_watched { _ = health() }
    expect Clock.now() - asked_at < 5s
  })
}

// In a failover, the connections that were open stay silent after the database is back.
type Loss = refused | dropped | stalled | failover

test "the health check fails while the database is down" {
  with_server(() => {
    expect health() == 200
    set_peer("sql", :down)
    wait(5s)
    expect health() == 503
    set_peer("sql", :ok)
    wait(5s)
    expect health() == 200
  })
}

test "however the database is lost, the health check tells within five seconds, and of its return" {
  set_time_limit(5m)
  with_server(() => {
    (ann, loss, is_watched) = (on_call(), each(Loss.all), each(false, true))

    // This fills the pool with connections.
    _ = tasks.map_index(20, _ => ann.get("/runs/1"))
    expect health() == 200

    if loss == :failover { scenarios.silence_connections("sql") }
    set_peer("sql", match loss {
      :refused => :down
      :dropped => :drop
      :stalled | :failover => :stall
    })

    expect_health_soon(503, is_watched)
    wait(each(0s, 70s))
    set_peer("sql", :ok)
    expect_health_soon(200, is_watched)
  })
}

test "the health check passes five seconds after a failover that took no time" {
  with_server(() => {
    ann = on_call()
    _ = tasks.map_index(20, _ => ann.get("/runs/1"))
    scenarios.silence_connections("sql")
    expect_health_soon(200, each(false, true))
  })
}

test "the health check passes while requests wait for a lock with all the connections they can get" {
  with_server(() => {
    (ann, root) = (on_call(), signed_in("root"))
    run = start_run(ann, [gated(step("a"))])
    (_, _, is_healthy) = tasks.all(
      () => hold("select from run for update"),
      () => tasks.map_index(30, _ => approve(root, run, "a")),
      () => consistently(2s, () => health() == 200),
    )

    expect is_healthy
  })
}
