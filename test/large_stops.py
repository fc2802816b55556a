#!/usr/bin/env python3
# Stops runs of 500 steps in each way, on two copies of the built server that share a database.
from concurrent.futures import ThreadPoolExecutor
from datetime import datetime

from server import PASSWORD, PORT, call, log_in, start, wait_until

PORTS = [PORT, PORT + 1]
NAMES = [f"{i:064}" for i in range(500)]
REASON = "🔥" * 500


def step(name, **more):
    return {"name": name, "host": "web", "action": {"type": "restart", "process": name}, **more}


def save(steps):
    return call("POST", "/runbooks", {"title": "Large", "steps": steps}, ann)


def start_run(steps):
    new_run = {"runbook_id": save(steps)[1]["id"], "hosts": {"web": "web-1"}}
    return f"/runs/{call('POST', '/runs', new_run, ann)[1]['id']}"


def shown(run):
    return call("GET", run, token=ann)[1]


def events(run):
    return call("GET", f"{run}/events", token=ann)[1]["items"]


def check_stray_timeouts():
    status, error = save([step(name, gate_timeout_ms=1) for name in NAMES])
    assert status == 422 and error["names"] == NAMES, error


def check_race():
    run = start_run([step(name, is_gated=True, gate_timeout_ms=604_800_000) for name in NAMES])
    assert all("expires_at" in each for each in shown(run)["steps"])
    paths = [f"{run}/abort"] * 4 + [f"{run}/steps/{name}/refuse" for name in NAMES[-4:]]
    with ThreadPoolExecutor(len(paths)) as pool:
        replies = pool.map(lambda i: call("POST", paths[i], {"reason": REASON}, root, PORTS[i % 2]), range(len(paths)))
    assert sorted(body["code"] if body else "ok" for _, body in replies) == ["ok"] + ["stopped"] * 7
    _, stop, ending = events(run)
    assert shown(run)["cause"] == stop and stop["reason"] == REASON and ending["kind"] == "run_rolled_back"


def check_busy_expiry():
    """The expiry's job is behind those of 499 steps, and mustn't wait for them."""
    run = start_run([step(name) for name in NAMES[1:]] + [step(NAMES[0], is_gated=True, gate_timeout_ms=500)])
    wait_until(lambda: "cause" in shown(run), "the gate expires")
    cause, started = shown(run)["cause"], events(run)[0]
    took = (time_of(cause) - time_of(started)).total_seconds()
    assert cause["kind"] == "gate_expired" and 0.5 <= took < 5, (cause, took)

    wait_until(lambda: shown(run)["status"] == "rolled_back", "the run is rolled back")
    assert all(event["id"] < cause["id"] for event in events(run) if event["kind"] == "action_began")


def time_of(event):
    return datetime.fromisoformat(event["at"].replace("Z", "+00:00"))


servers = []
try:
    for port in PORTS:
        servers.append(start(port))
    root = log_in("root")
    assert call("POST", "/engineers", {"name": "ann", "password": PASSWORD}, root)[0] == 201
    ann = log_in("ann")
    assert call("PUT", "/hosts/web-1", {}, ann)[0] == 204
    check_stray_timeouts()
    check_race()
    check_busy_expiry()
finally:
    for server in servers:
        server.kill()
        server.wait()
